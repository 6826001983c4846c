// Codes whole numbers, and learns which sizes are common.
import ./prediction { Counter }
import ./range_coder { Channel, certain }

const width_bits = 6
const max_learned_bits = 7

pub type LearnedBits = Int where 0 <= it <= max_learned_bits

// No bit is ever taken as surer than this. So each number uses up some input, and a forged file
// can't list strokes without end.
const min_chance = certain / 64

// A number is coded as its width in bits, and then the bits below its highest. The first
// `learned_bits` of those are predicted too, and the rest are taken to be even.
pub type NumberCoder { learned_bits: LearnedBits, widths: List<Counter>, leading: List<Counter> }
  where widths.size == 1 << width_bits and leading.size == widths.size << learned_bits

pub fn NumberCoder.new(learned_bits: LearnedBits) -> NumberCoder {
  NumberCoder {
    learned_bits,
    widths: prediction.counters(1 << width_bits),
    leading: prediction.counters((1 << width_bits) << learned_bits),
  }
}

// Returns the number that was coded. A reader ignores n.
pub fn NumberCoder.code(edit self, edit channel: any Channel, n: Int) -> Int {
  require n >= 0
  claim result >= 0

  var node = 1
  for step in 0..width_bits {
    invariant 1 << step <= node < 2 << step

    i = width_bits - 1 - step
    node = 2 * node + code_bit(edit channel, edit @widths[node], u64(n).bit_width() >> i)
  }

  width = node - (1 << width_bits)
  if width == 0 { return 0 }

  var value = 1
  for step in 0..width - 1 {
    invariant 1 <= value < 2 << step

    i = width - 2 - step
    bit = if value < 1 << @learned_bits {
      code_bit(edit channel, edit @leading[(value << width_bits) + width], n >> i)
    } else {
      Int(channel.code(certain / 2, (n >> i) & 1 == 1))
    }

    value = 2 * value + bit
  }

  value
}

// Codes the lowest bit of n.
fn code_bit(edit channel: any Channel, edit counter: Counter, n: Int) -> Int {
  bit = channel.code(counter.chance().clamp(min_chance, certain - min_chance), n & 1 == 1)
  counter.learn(bit)
  Int(bit)
}
