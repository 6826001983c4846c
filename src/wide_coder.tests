import random

type Event = bit(Chance, Bool) | choice(Choice)

const uneven: Shares = [0, 1, 40_000, certain - 1, certain]

fn encode(events: [Event]) -> List<u8> {
  var writer = Writer()
  for event in events {
    match event {
      :bit(chance, bit) => _ = writer.code(chance, bit)
      :choice(choice) => _ = writer.choose(uneven, choice)
    }
  }

  writer.finish()
}

fn expect_round_trip(events: [Event]) {
  encoded = encode(events)
  var reader = Reader(encoded)
  for event in events {
    match event {
      :bit(chance, bit) => expect reader.code(chance, false) == bit
      :choice(choice) => expect reader.choose(uneven, 0) == choice
    }
  }

  expect reader.is_at_end()
}

test "every bit and choice comes back, whatever its chance" (events: List<Event>) {
  expect_round_trip(events)
}

// Clear bits that were thought unlikely keep to the top of the range, which makes long carries.
test "long runs of extreme chances come back" (seed: u32) {
  var rng = random.new(seed)
  chances: [Chance; 4] = [1, certain / 2, certain - 1, certain - 1]
  expect_round_trip(List.filled_by(2000, _ => Event.bit(chances[rng.below(4)], rng.chance(0.2))))
}

test "the size is within a word of the entropy" {
  // One bit in 16 is set, which takes 0.3373 bits for each, or 675 bytes.
  expect encode(List.filled_by(16_000, i => Event.bit(certain / 16, i % 16 == 0))).size == 676
}

test "a reader notices that its input was cut short" {
  encoded = encode(List.filled(100, Event.bit(certain / 2, true)))
  var reader = Reader(encoded[..encoded.size - 1])
  for _ in 0..100 { _ = reader.code(certain / 2, false) }
  expect reader.has_overrun()
}
