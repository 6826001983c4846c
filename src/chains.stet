// Follows one edge of some ink from row to row, and says where to expect it next. It keeps a line
// through the edge's last few places, to a fraction of a pixel, so it sees through raggedness.

const fraction_bits = 8
const whole = 1 << fraction_bits

// These stand in a history for the start of an edge, and for a pair that has just ended.
pub const born = 0
pub const died = 15

// This stands for the history of a settled edge, to the one beside it.
pub const settled = 0xfe

// The line is fitted to about this many places.
const memory = 9

// An edge is settled once it has gone this far without a sharp turn. A ragged one settles as soon
// as it's past the second age, since its steps say little.
const max_age = 100
const ragged_age = 6

// These are the shares of a miss, out of 256, that a least-squares line would add to its next place
// and to its slope. `maturity` says how far to trust the line, from 0 to 4.
data Gains { course: u16, slope: u16, maturity: u8 }

const gains_by_age = List.filled_by(max_age + 1, age => {
  places = age.clamp(1, memory)
  Gains {
    course: u16(256 * 4 / (places + 1)),
    slope: u16(256 * 6 / ((places + 1) * (places + 2))),
    maturity: u8([1, 2, 4, memory].count(least => age >= least)),
  }
})

// An edge can be just after a row's last pixel. A forged file can move one off the paper, where
// it's refused at the end of the row. So a chain's numbers wrap around, which no real edge makes
// them do.
pub type Column = Int where -(1 << 31) <= it < 1 << 31
type Age = u32 where it <= max_age

pub type Chain {
  pub readonly x: Column,
  pub readonly history: u32,  // Four bits for each of its steps, with the latest lowest.
  age: Age,                   // The number of rows since it last turned sharply.
  lead: i32,                  // How far the line is past the edge, in the next row.
  slope: i32,
}

pub inline fn Chain.new(x: Column) -> Chain {
  Chain { x, history: born, age: 0, lead: whole / 2, slope: 0 }
}

// Returns the step that it's expected to take.
pub inline fn Chain.expected(self) -> Int { Int(@lead) >> fraction_bits }

// Returns which eighth of the expected pixel the line passes through.
pub inline fn Chain.phase(self) -> Int { (Int(@lead) >> (fraction_bits - 3)) & 7 }

pub inline fn Chain.maturity(self) -> Int { gains_by_age[@age].maturity & 7 }

// Whether it has run smoothly for so long that its line says nearly all that there is to say.
pub inline fn Chain.is_settled(self) -> Bool { @age == max_age }

// Returns 0, 1 or 2 as the edge was last to the left of the line, on it or to the right.
pub inline fn Chain.lag(self) -> Int {
  behind = Int(@slope) - @lead + whole / 2
  Int(behind >= -whole / 4) + Int(behind >= whole / 4)
}

pub inline fn Chain.moved_to(self, x: Column) -> Chain {
  step = x - @x
  miss = step * whole + whole / 2 - @lead

  // After a sharp turn the line starts again, and after a leap it doesn't expect another.
  if miss.abs() > 3 * whole / 2 or step.abs() > 1 << 16 {
    slope = if step.abs() > 5 { 0 } else { step * whole }
    history = (@history <<% 4) | step_code(step, step - @expected())
    return Chain { x, history, age: 1, lead: i32(whole / 2 + slope), slope: i32(slope) }
  }

  // The steps of a smooth edge never differ by 2 from one row to the next.
  gains = gains_by_age[@age]
  is_ragged = (@age >= ragged_age) & ((step + 4 - (@history & 15)).abs() == 2)
  Chain {
    x,
    history: (@history <<% 4) | step_code(step, step - @expected()),
    age: if is_ragged { max_age } else { u32(min(max(Int(@age), 1) + 1, max_age)) },
    lead: i32.wrap(whole / 2 - miss + @slope + ((miss * gains.course) >> 8)),
    slope: i32.wrap(((miss * gains.slope) >> 8) + @slope),
  }
}

// Moves a settled edge to within a pixel of where it's expected. From here on, its history has just
// a bit for each step, which is set if that was a surprise.
pub inline fn Chain.glided(self, change: Int) -> Chain {
  require -1 <= change <= 1

  miss = change * whole + whole / 2 - (@lead & (whole - 1))
  Chain {
    x: i32.wrap(@x + @expected() + change),
    history: (@history <<% 1) | u32(change & 1),
    age: max_age,
    lead: i32.wrap(whole / 2 - miss + @slope + ((miss * gains_by_age[max_age].course) >> 8)),
    slope: i32.wrap(((miss * gains_by_age[max_age].slope) >> 8) + @slope),
  }
}

// Sums up a step in four bits: a short one exactly, and a long one by how it missed.
inline fn step_code(step: Int, change: Int) -> u32 {
  u32(if -3 <= step <= 3 { step + 4 } else { 9 + 3 * Int(step > 0) + change.sign() })
}

test "a straight edge is soon expected to within a pixel, and usually exactly" (tilt: i8) {
  var chain = Chain(1000), misses = 0
  for y in 1..120 {
    x = 1000 + (Int(tilt) * y).floor_div(50)
    if y >= 20 {
      expect (chain.x + chain.expected() - x).abs() <= 1
      misses += Int(chain.x + chain.expected() != x)
    }

    chain = chain.moved_to(x)
  }

  expect misses <= 40
}
