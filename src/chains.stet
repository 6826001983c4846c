// Follows one edge of some ink from row to row, and says where to expect it next. It keeps a line
// through the edge's last few places, to a fraction of a pixel, so it sees through raggedness.

const fraction_bits = 8
const whole = 1 << fraction_bits

// These stand in a history for the start of an edge, and for a pair that has just ended.
pub const born = 0
pub const died = 15

const max_age = 11

// For each age, these are the shares of a miss, out of 256, that a least-squares line would add to
// its next place and to its slope.
const course_gains = List.filled_by(max_age + 1, age => 256 * 4 / (age + 1))
const slope_gains = List.filled_by(max_age + 1, age => 256 * 6 / ((age + 1) * (age + 2)))

const maturities: [u8; max_age + 1] = [0, 1, 2, 2, 3, 3, 3, 3, 3, 3, 3, 4]

pub type Chain {
  pub readonly x: Int,
  pub readonly history: u32,  // Four bits for each of its steps, with the latest lowest.
  age: u32,                   // The number of places that the line is fitted to.
  course: Int,                // Where the line is in the next row.
  slope: Int,
}

pub inline fn Chain.new(x: Int) -> Chain {
  Chain { x, history: born, age: 1, course: center(x), slope: 0 }
}

inline fn center(x: Int) -> Int { x * whole + whole / 2 }

pub inline fn Chain.expected(self) -> Int { @course >> fraction_bits }

// Returns which eighth of the expected pixel the line passes through.
pub inline fn Chain.phase(self) -> Int { (@course >> (fraction_bits - 3)) & 7 }

// Says how far to trust the line, from 0 to 4.
pub inline fn Chain.maturity(self) -> Int {
  if @history == born { 0 } else { maturities[@age] }
}

// Returns 0, 1 or 2 as the edge was last to the left of the line, on it or to the right.
pub inline fn Chain.lag(self) -> Int {
  ((center(@x) - @course + @slope + whole / 4) >> (fraction_bits - 1)).clamp(-1, 1) + 1
}

pub inline fn Chain.moved_to(self, x: Int) -> Chain {
  (step, miss) = (x - @x, center(x) - @course)
  history = (@history <<% 4) | step_code(step, x - @expected())

  // After a sharp turn the line starts again, and after a leap it doesn't expect another.
  if miss.abs() > whole * 6 / 4 {
    slope = if step.abs() > 5 { 0 } else { step * whole }
    return Chain { x, history, age: 1, course: center(x) + slope, slope }
  }

  Chain {
    x,
    history,
    age: min(@age + 1, max_age),
    course: @course + @slope + ((miss * course_gains[@age]) >> 8),
    slope: @slope + ((miss * slope_gains[@age]) >> 8),
  }
}

// Sums up a step in four bits: a short one exactly, and a long one by how it missed.
inline fn step_code(step: Int, change: Int) -> u32 {
  u32(if -3 <= step <= 3 { step + 4 } else { 9 + 3 * Int(step > 0) + change.sign() })
}

test "a straight edge is soon expected to within a pixel, and usually exactly" (tilt: i8) {
  var chain = Chain(1000), misses = 0
  for y in 1..120 {
    x = 1000 + (Int(tilt) * y).floor_div(50)
    if y >= 20 {
      expect (chain.expected() - x).abs() <= 1
      misses += Int(chain.expected() != x)
    }

    chain = chain.moved_to(x)
  }

  expect misses <= 40
}
