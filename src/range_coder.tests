import random

fn encode(events: [(Chance, Bool)]) -> List<u8> {
  var encoder = Encoder()
  for (chance, bit) in events { _ = encoder.code(chance, bit) }
  encoder.finish()
}

fn expect_round_trip(events: [(Chance, Bool)]) {
  encoded = encode(events)
  var decoder = Decoder(encoded)
  for (chance, bit) in events { expect decoder.code(chance, false) == bit }
  expect decoder.is_at_end()
}

test "every bit comes back, whatever its chance" (events: List<(Chance, Bool)>) {
  expect_round_trip(events)
}

// Clear bits that were thought unlikely keep to the top of the range, which makes long carries.
test "long runs of extreme chances come back" (seed: u32) {
  var rng = random.new(seed)
  chances: [Chance; 4] = [1, certain / 2, certain - 1, certain - 1]
  expect_round_trip(List.filled_by(2000, _ => (chances[rng.below(4)], rng.chance(0.2))))
}

test "the size is within a few bytes of the entropy" {
  // One bit in 16 is set, which takes 0.3373 bits for each, or 675 bytes.
  events = List.filled_by(16_000, i => (Chance(certain / 16), i % 16 == 0))
  expect 675 <= encode(events).size <= 679
}

test "a reader notices that its input was cut short" {
  encoded = encode(List.filled(100, (Chance(certain / 2), true)))
  var decoder = Decoder(encoded[..encoded.size - 1])
  for _ in 0..100 { _ = decoder.code(certain / 2, false) }
  expect decoder.has_overrun()
}
