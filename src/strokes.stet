// The strokes that a packed drawing records. Whole coordinates are the centers of pixels.
//
// A line is measured along the axis that it runs closer to, which is y for a steep one, and across
// the other.

// Positions that matter to an edge are recorded in this many steps to a pixel.
pub const fine = 64

// A slope is a number of pixels across for each one along, in units of 2^-slope_bits.
pub const slope_bits = 20
pub const max_slope = 2

pub const max_pen = 32 * fine
pub const max_radius = (1 << 22) * fine  // A line that a scanner has bowed is a very large arc.
const far = 1 << 32

// These ranges keep the arithmetic of redrawing within 64 bits, whatever a file says.
pub type Place = Int where -far <= it <= far
pub type FinePlace = Int where -far * fine <= it <= far * fine
pub type Length = Int where 1 <= it <= far
pub type Radius = Int where fine <= it <= max_radius

// Half of a stroke's width, in fine steps.
pub type Pen = Int where 1 <= it <= max_pen

// At `start`, the line is `offset` fine steps across. After `length` pixels it's `rise` more.
pub data Line {
  is_steep: Bool,
  start: Place,
  length: Length,
  offset: FinePlace,
  rise: FinePlace,
  pen: Pen,
} where -max_slope * fine * length <= rise <= max_slope * fine * length

// The center is in fine steps. `from` and `sweep` are bearings.
pub data Arc { x: FinePlace, y: FinePlace, radius: Radius, from: Size, sweep: Size, pen: Pen }
  where from < full_turn(radius) and sweep <= full_turn(radius)

pub type Slope = Int where -(max_slope << slope_bits) <= it <= max_slope << slope_bits
pub type Spacing = Int where -(1024 << slope_bits) <= it <= 1024 << slope_bits
pub type RuleIndex = Int where -(1 << 22) <= it <= 1 << 22

// A family of evenly spaced parallel lines. Line 0 is `offset` fine steps across at `start`, and
// each of the others is `spacing` further across than the one before, in the units of a slope.
pub data Hatch {
  is_steep: Bool,
  start: Place,
  offset: FinePlace,
  slope: Slope,
  spacing: Spacing,
  pen: Pen,
  rules: List<Rule>,
}

// A part of one of a hatch's lines that's inked.
pub data Rule { index: RuleIndex, start: Place, length: Length }

pub type Stroke = line(Line) | arc(Arc) | hatch(Hatch)

// Each rule of a hatch is a part, and any other stroke is a single one.
pub fn Stroke.part_count(self) -> Size {
  if self is :hatch(hatch) { hatch.rules.size } else { 1 }
}

// A bearing stands in for an angle, and needs no trigonometry. It counts pixels around the square
// that encloses a circle, clockwise from the top right corner.
pub fn full_turn(radius: Radius) -> Int { 8 * half_side(radius) }

fn half_side(radius: Radius) -> Int { radius / fine + 1 }

// Returns the bearing of a point from the center.
pub fn bearing(radius: Radius, dx: Int, dy: Int) -> Int {
  require dx.abs() <= 1 << 39, dy.abs() <= 1 << 39
  claim result.abs() <= 1 << 30
  claim never panics

  half = half_side(radius)
  if dx == 0 and dy == 0 { return 0 }
  if dx.abs() > dy.abs() {
    (if dx > 0 { half } else { 5 * half }) + (half * dy).floor_div(dx)
  } else {
    turned = (if dy > 0 { 3 * half } else { 7 * half }) + (-half * dx).floor_div(dy)
    turned % (8 * half)
  }
}

// Returns a vector that points along a bearing.
pub fn direction(radius: Radius, toward: Int) -> (Int, Int) {
  half = half_side(radius)
  along = toward.floor_mod(2 * half) - half
  match toward.floor_mod(8 * half) / (2 * half) {
    0 => (half, along)
    1 => (-along, half)
    2 => (-half, -along)
    else => (along, -half)
  }
}

pub fn Arc.is_circle(self) -> Bool { @sweep == full_turn(@radius) }

// Returns how far it is around from the arc's start to a bearing.
pub fn Arc.turn_to(self, toward: Int) -> Int { (toward - @from).floor_mod(full_turn(@radius)) }

test "a direction has the bearing that it came from" (radius: Radius, turn: u32) {
  toward = Int(turn) % full_turn(radius)
  (dx, dy) = direction(radius, toward)
  expect bearing(radius, dx, dy) == toward
}
