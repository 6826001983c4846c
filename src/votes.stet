// Predicts a bit from several contexts at once, using only integers. Each context has a vote, and
// the votes add up to the logarithm of the odds. That's much less work than weighing counters.
import random
import ./prediction
import ./range_coder { Channel, certain }

// `evidence` grows with each bit that was in doubt, and the more there is, the less `weight` moves.
pub type Vote { weight: i16 = 0, evidence: Evidence = 0 }

type Evidence = u16 where it <= max_evidence

pub fn Vote.new() -> Vote { Vote {} }

// A weight has this many more bits than a log odds does.
const extra_bits = 3
const max_weight = 32_767

// A bit that was evens adds 64 to the evidence.
const max_evidence = 16_383

// How far a weight moves for a bit that was thought impossible, for each 16 of evidence.
const rates = List.filled_by(max_evidence / 16 + 1, i => u16(1477 * 16 / (16 + i)))

// A bit that was this nearly certain teaches nothing.
const trivial_error = 600

// Codes a bit by the votes at the given places, and then teaches it to them all.
pub inline fn code<n>(
  edit channel: any Channel,
  edit table: [Vote],
  places: [Int; n],
  bit: Bool,
) -> Bool {
  var sum = 0
  for place in places { sum += table[place].weight }
  chance = prediction.chance_for(sum >> extra_bits)
  coded = channel.code(chance, bit)

  error = Int(coded) * certain - chance
  if error.abs() > trivial_error {
    doubt = (chance * (certain - chance)) >> 24
    for place in places {
      edit vote = table[place]
      change = (error * rates[vote.evidence >> 4] + certain / 2) >> 16
      vote.weight = i16((change + vote.weight).clamp(-max_weight, max_weight))
      vote.evidence = u16(min(doubt + vote.evidence, max_evidence))
    }
  }

  coded
}

test "the votes learn which context knows" {
  var rng = random.new(1), encoder = range_coder.Encoder(), table = List.filled(4, Vote())
  for _ in 0..8000 {
    bit = rng.chance(0.5)
    _ = code(edit encoder, edit table, [rng.below(2), 2 + Int(bit)], bit)
  }

  expect encoder.finish().size < 30
}
