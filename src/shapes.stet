// Works out how deep each pixel lies in a stroke, for the first format and for shaded bands. This
// has to agree with their writer to the last bit, so it uses only integers.
import ./bitmap { Side }
import ./strip { Row }
import ./strokes { Arc, Hatch, Length, Line, Pen, Place, Rule, Slope, Stroke, fine, slope_bits }

// Depths are measured in this many steps to a pixel, and are negative outside the ink.
pub const depth_bits = 8
const depth_unit = 1 << depth_bits

// A stroke has something to say about pixels up to this far outside its edge.
pub const reach = 3 * depth_unit / 2

const unit_bits = 24
const to_depth = unit_bits - depth_bits

// A stroke that's ready to be drawn. It lies within the rows from `top` to `bottom`.
pub type Shape {
  pub readonly top: Scaled,
  pub readonly bottom: Scaled,
  half_width: HalfWidth,
  form: Form,
}

type Form = straight(across: Measure, along: Measure, length: Span) | round(Arc)

// A distance in one direction, in units of 2^-unit_bits of a pixel.
data Measure { per_x: Rate, per_y: Rate, at_origin: Scaled }

// These ranges hold for any strokes, and keep the arithmetic within 64 bits.
type Rate = Int where -(1 << 26) <= it <= 1 << 26
type Scaled = Int where -(1 << 62) <= it <= 1 << 62
type Span = Int where 0 <= it <= 1 << 60
type Offset = Int where -(1 << 55) <= it <= 1 << 55
type HalfWidth = Int where 0 <= it <= 32 * depth_unit

// Returns a shape for each of the stroke's parts.
fn of_stroke(stroke: Stroke) -> List<Shape> {
  match stroke {
    :line(line) => [of_line(line)]
    :arc(arc) => [of_arc(arc)]
    :hatch(hatch) => hatch.rules.map(rule => of_rule(hatch, rule))
  }
}

// A fine step, in the units of a slope.
const per_step = (1 << slope_bits) / fine

fn of_rule(hatch: Hatch, rule: Rule) -> Shape {
  shift = rule.index * hatch.spacing + (rule.start - hatch.start) * hatch.slope
  straight(
    hatch.is_steep,
    rule.start,
    rule.length,
    hatch.offset * per_step + shift,
    hatch.slope,
    hatch.pen,
  )
}

fn of_line(line: Line) -> Shape {
  slope = line.rise * per_step / line.length
  straight(line.is_steep, line.start, line.length, line.offset * per_step, slope, line.pen)
}

// `offset` is in the same units as `slope`.
fn straight(
  is_steep: Bool,
  start: Place,
  length: Length,
  offset: Offset,
  slope: Slope,
  pen: Pen,
) -> Shape {
  claim never panics

  secant = ((1 << (2 * slope_bits)) + slope * slope).isqrt()
  cosine = (1 << (unit_bits + slope_bits)) / secant
  sine = times(cosine, slope)
  across_origin = sine * start - times(cosine, offset)
  along_origin = -cosine * start - times(sine, offset)
  (across, along) = if is_steep {
    (
      Measure { per_x: cosine, per_y: -sine, at_origin: across_origin },
      Measure { per_x: sine, per_y: cosine, at_origin: along_origin },
    )
  } else {
    (
      Measure { per_x: -sine, per_y: cosine, at_origin: across_origin },
      Measure { per_x: cosine, per_y: sine, at_origin: along_origin },
    )
  }

  (first, last) = if is_steep {
    (start, start + length)
  } else {
    (offset >> slope_bits, (offset + slope * length) >> slope_bits)
  }

  form = Form.straight(across, along, length * secant * (1 << (unit_bits - slope_bits)))
  Shape.spanning(min(first, last), max(first, last), pen, form)
}

// Multiplies by a number that has slope_bits of fraction, without a wider product.
inline fn times(factor: Rate, scaled: Offset) -> Int {
  fraction = scaled.floor_mod(1 << slope_bits)
  factor * (scaled >> slope_bits) + ((factor * fraction) >> slope_bits)
}

fn of_arc(arc: Arc) -> Shape {
  claim never panics

  var top = Int(arc.radius), bottom = -arc.radius
  up = strokes.bearing(arc.radius, 0, -1)
  down = strokes.bearing(arc.radius, 0, 1)
  for toward in [Int(arc.from), arc.from + arc.sweep, up, down] {
    if arc.turn_to(toward) > arc.sweep { continue }
    (dx, dy) = strokes.direction(arc.radius, toward)
    y = dy * fine * arc.radius / ((dx * dx + dy * dy) * fine * fine).isqrt()
    (top, bottom) = (min(top, y), max(bottom, y))
  }

  rows = ((arc.y + top).floor_div(fine), (arc.y + bottom).floor_div(fine))
  Shape.spanning(rows.0, rows.1, arc.pen, :round(arc))
}

// Makes a shape whose center line goes from one row to another.
fn Shape.spanning(top: Int, bottom: Int, pen: Pen, form: Form) -> Shape {
  slack = pen / fine + 5
  Shape { top: top - slack, bottom: bottom + slack, half_width: pen * (depth_unit / fine), form }
}

// Visits each pixel of a row that's within reach, with its x, its depth, and whether it's near one
// of the stroke's ends. Nothing records what shape those are.
pub inline fn Shape.each_pixel(self, y: Int, width: Int, visit: fn(Int, Int, Bool)) {
  proved require 0 <= y <= bitmap.max_side

  outer = @half_width + reach
  tip = @half_width + depth_unit
  match @form {
    :straight(across, along, length) => {
      beside = across.columns(y, -outer * (1 << to_depth), outer << to_depth, (0, width))
      (left, right) = along.columns(y, 0, length, beside)
      for x in left..right {
        from_start = along.at(x, y)
        from_end = min(from_start, length - from_start) >> to_depth
        visit(x, @half_width - (across.at(x, y).abs() >> to_depth), from_end < tip)
      }
    }
    :round(arc) => {
      scale = depth_unit / fine
      dy = y * depth_unit - arc.y * scale
      for (left, right) in ring_columns(arc.x * scale, dy, arc.radius * scale, outer) {
        for x in max(left, 0)..min(right, width) {
          dx = x * depth_unit - arc.x * scale
          var is_tip = false
          if not arc.is_circle() {
            turn = arc.turn_to(strokes.bearing(arc.radius, dx, dy))
            if turn > arc.sweep { continue }
            is_tip = min(turn, arc.sweep - turn) * depth_unit < tip
          }

          visit(x, @half_width - (distance(dx, dy) - arc.radius * scale).abs(), is_tip)
        }
      }
    }
  }
}

// A pixel that an arc reaches is never further than this from its center.
type FromCenter = Int where -(3 << 29) <= it <= 3 << 29

fn distance(dx: FromCenter, dy: FromCenter) -> Size {
  claim never panics

  (dx * dx + dy * dy).isqrt()
}

inline fn Measure.at(self, x: Int, y: Int) -> Int { @per_x * x + @per_y * y + @at_origin }

// Narrows a range of columns to those where the measure is from `low` to `high`.
fn Measure.columns(self, y: Int, low: Int, high: Int, within: (Int, Int)) -> (Int, Int) {
  proved require 0 <= y <= bitmap.max_side and low.abs() <= 1 << 60 and high.abs() <= 1 << 60
  claim result.0 >= result.1 or (within.0 <= result.0 and result.1 <= within.1)
  claim never panics

  base = @at(0, y)
  if @per_x == 0 {
    return if low <= base <= high { within } else { (0, 0) }
  }

  (first, last) = if @per_x > 0 { (low - base, high - base) } else { (base - high, base - low) }
  step = @per_x.abs()
  (max(within.0, first.ceil_div(step)), min(within.1, last.floor_div(step) + 1))
}

// Returns the two ranges of columns where a row is within `outer` of a circle.
fn ring_columns(center_x: Int, dy: Int, radius: Int, outer: Int) -> [(Int, Int); 2] {
  proved require center_x.abs() <= 1 << 41 and dy.abs() <= 1 << 41
  proved require 0 <= radius <= 1 << 30 and 0 <= outer <= 1 << 14
  claim every (left, right) in result {
    if left < right {
      dy.abs() <= radius + outer
        and left * depth_unit >= center_x - radius - outer
        and (right - 1) * depth_unit <= center_x + radius + outer
    }
  }

  claim never panics

  outside = half_chord(radius + outer, dy)
  if outside == 0 { return [(0, 0), (0, 0)] }
  inside = half_chord(radius - outer, dy)
  [
    columns_between(center_x - outside, center_x - inside),
    columns_between(center_x + inside, center_x + outside),
  ]
}

fn columns_between(left: Int, right: Int) -> (Int, Int) {
  (left.ceil_div(depth_unit), right.ceil_div(depth_unit))
}

fn half_chord(radius: Int, dy: Int) -> Int {
  proved require radius.abs() <= 1 << 31 and dy.abs() <= 1 << 41
  claim 0 <= result <= max(radius, 0) and (result == 0 or dy.abs() < radius)
  claim never panics

  if dy.abs() < radius { (radius * radius - dy * dy).isqrt() } else { 0 }
}

type LastRow = Int where -1 <= it <= bitmap.max_side

// Goes down a picture, and keeps track of the shapes that cross the current row.
pub type Sweep {
  y: LastRow,
  waiting: List<Shape>,  // The next to begin is last.
  active: List<Shape> = [],
}

pub fn Sweep.new(all: [Stroke], top: Row = 0) -> Sweep {
  claim never panics

  var waiting = all.flat_map(stroke => of_stroke(stroke))
  waiting.sort_by_int(shape => -shape.top)
  Sweep { y: top - 1, waiting }
}

// Moves to the next row, and visits the pixels of each shape there.
pub inline fn Sweep.next_row(edit self, width: Side, visit: fn(Int, Int, Bool)) {
  y = min(@y + 1, bitmap.max_side)
  @y = y
  while @waiting.last() is some(next) and next.top <= y {
    if @waiting.pop() is some(shape) { @active.push(shape) }
  }

  @active.retain(shape => shape.bottom >= y)
  for shape in @active { shape.each_pixel(y, width, visit) }
}
