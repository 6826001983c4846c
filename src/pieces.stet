// Cuts strokes into pieces that each run closer to one axis, and redraws those a run at a time.
// Packing and unpacking have to agree on this to the last bit, so it uses only integers.
import ./strip { Row, Strip }
import ./strokes { Arc, Length, Pen, Place, Slope, Stroke, fine, slope_bits }

// The place of an edge is measured in this many steps to a pixel.
pub const unit_bits = 8
pub const unit = 1 << unit_bits

// The sine of 45 degrees, out of 65,536.
const diagonal = 46_341

// A piece is cut off square to its axis, which is y for a steep one. It goes along that from `from`
// to before `to`, and lies within the rows from `top` to before `bottom`.
pub data Piece { is_steep: Bool, from: Pixel, to: Pixel, top: Pixel, bottom: Pixel, form: Form }

// These ranges hold for any strokes, and keep the arithmetic within 64 bits.
pub type Pixel = Int where -(1 << 37) <= it <= 1 << 37
type Offset = Int where -(1 << 55) <= it <= 1 << 55
type Half = Int where 0 <= it <= 1 << 27
type Center = Int where -(1 << 40) <= it <= 1 << 40
pub type Sign = Int where -1 <= it <= 1
pub type Radius = Int where 0 <= it <= 1 << 31

pub type Form = straight(Bar) | round(Bow)

// At the piece's start, the bar's middle is `offset` across, and its edges are `half` to each side.
// These are in the units of a slope.
pub data Bar { offset: Offset, slope: Slope, half: Half }

// Up to a quarter of a ring, on the side of its center that `side` gives as 1 or -1.
pub data Bow { along: Center, across: Center, side: Sign, inner: Radius, outer: Radius }

pub fn of_strokes(all: [Stroke]) -> List<Piece> {
  claim never panics

  per_step = (1 << slope_bits) / fine
  var pieces = List<Piece>()
  for stroke in all {
    match stroke {
      :line(line) => {
        bar = Bar(line.offset * per_step, line.rise * per_step / line.length, line.pen)
        pieces.push(straight(line.is_steep, line.start, line.length, bar))
      }
      :arc(arc) => add_arc(edit pieces, arc)
      :hatch(hatch) => {
        first = Bar(hatch.offset * per_step, hatch.slope, hatch.pen)
        for rule in hatch.rules {
          shift = rule.index * hatch.spacing + (rule.start - hatch.start) * hatch.slope
          bar = Bar { ..first, offset: first.offset + shift }
          pieces.push(straight(hatch.is_steep, rule.start, rule.length, bar))
        }
      }
    }
  }

  pieces
}

fn Bar.new(offset: Offset, slope: Slope, pen: Pen) -> Bar {
  claim never panics

  Bar { offset, slope, half: pen * ((1 << (2 * slope_bits)) + slope * slope).isqrt() / fine }
}

fn straight(is_steep: Bool, from: Place, length: Length, bar: Bar) -> Piece {
  claim never panics

  (to, last) = (from + length + 1, bar.offset + bar.slope * length)
  (top, bottom) = if is_steep {
    (from, to)
  } else {
    (
      (min(bar.offset, last) - bar.half) >> slope_bits,
      ((max(bar.offset, last) + bar.half) >> slope_bits) + 2,
    )
  }

  Piece { is_steep, from, to, top, bottom, form: :straight(bar) }
}

// Adds a piece for each side of the enclosing square that an arc's bearings pass.
fn add_arc(edit pieces: List<Piece>, arc: Arc) {
  claim never panics

  scale = unit / fine
  (radius, pen) = (arc.radius * scale, arc.pen * scale)
  (inner, outer) = (max(radius - pen, 0), radius + pen)
  quarter = strokes.full_turn(arc.radius) / 4
  (first, last) = if arc.is_circle() { (0, 4 * quarter) } else { (arc.from, arc.from + arc.sweep) }
  for side in first / quarter..last.ceil_div(quarter) {
    // Where the arc carries on around a corner, its pieces overlap, so that they leave no gap.
    corner = octant(outer) + 1
    (start, end) = (first - side * quarter, last - side * quarter)
    (low, high) = if arc.is_circle() {
      (-corner, corner)
    } else {
      (-sideways(radius, quarter - start, quarter, corner), sideways(radius, end, quarter, corner))
    }

    is_steep = side % 2 == 0
    (along, across) = if is_steep { (arc.y, arc.x) } else { (arc.x, arc.y) }
    bow = Bow {
      along: along * scale,
      across: across * scale,
      side: if side % 4 < 2 { 1 } else { -1 },
      inner,
      outer,
    }

    (before, after) = if side % 4 is 0 | 3 { (low, high) } else { (-high, -low) }
    (from, to) = ((bow.along + before).ceil_div(unit), pixel_after(bow.along + after))
    (top, bottom) = if is_steep { (from, to) } else { bow.rows(before, after) }
    pieces.push(Piece { is_steep, from, to, top, bottom, form: :round(bow) })
  }
}

// Returns how far a circle goes along an axis before it runs closer to the other.
pub fn octant(radius: Radius) -> Int { (radius * diagonal) >> 16 }

// Returns how far a circle's point is to one side of its center, up to `limit`. Its bearing is
// counted from the start of a quarter, and may be past the end.
fn sideways(radius: Radius, bearing: Int, quarter: Int, limit: Radius) -> Int {
  require 4 <= quarter <= 10_000_000, 0 <= bearing <= 1 << 28
  claim -radius <= result <= limit
  claim never panics

  half = quarter / 2
  if bearing >= quarter + half { return limit }
  across = min(half, quarter + half - bearing) * unit
  along = min(bearing - half, half) * unit
  distance = (across * across + along * along).isqrt()
  prove along >= -distance
  min(radius * along / distance, limit)
}

// Returns the rows that a flat bow can touch, between two distances along from its center.
fn Bow.rows(self, before: Int, after: Int) -> (Int, Int) {
  nearest = @across + @side * half_chord(@inner, max(before.abs(), after.abs()))
  furthest = @across + @side * half_chord(@outer, max(max(before, -after), 0))
  (pixel_after(min(nearest, furthest)) - 1, pixel_after(max(nearest, furthest)) + 1)
}

pub inline fn half_chord(radius: Radius, distance: Int) -> Radius {
  within = min(distance.abs(), radius)
  (radius * radius - within * within).isqrt()
}

// Returns the first pixel whose center is past a place.
pub inline fn pixel_after(place: Int) -> Int { (place >> unit_bits) + 1 }

// Returns where one of a piece's two borders is at a step.
pub inline fn Piece.border_at(self, border: Int, step: Int) -> Int {
  match @form {
    :straight(bar) => @exact_border(bar, border, step) >> (slope_bits - unit_bits)
    :round(bow) => bow.border(border, step)
  }
}

// The same for a straight piece, in the units of a slope. An odd number is the lower border.
pub inline fn Piece.exact_border(self, bar: Bar, border: Int, step: Int) -> Int {
  half = if border & 1 == 0 { bar.half } else { -bar.half }
  bar.offset + half + bar.slope * (step - @from)
}

// An odd number is the inner border.
pub inline fn Bow.radius(self, border: Int) -> Int {
  if border & 1 == 0 { @outer } else { @inner }
}

pub inline fn Bow.border(self, border: Int, step: Int) -> Int {
  @across + @side * half_chord(@radius(border), step * unit - @along)
}

// Returns the range of a straight piece's steps in which its middle is from `low` to before `high`.
pub inline fn Piece.steps_between(self, bar: Bar, low: Int, high: Int) -> (Int, Int) {
  (first, last) = (low - bar.offset, high - bar.offset)
  (start, end) = if bar.slope > 0 {
    (first.ceil_div(bar.slope), last.ceil_div(bar.slope))
  } else if bar.slope < 0 {
    ((-last).floor_div(-bar.slope) + 1, (-first).floor_div(-bar.slope) + 1)
  } else {
    (0, if first <= 0 < last { @to - @from } else { 0 })
  }

  (@from + max(start, 0), min(@from + end, @to))
}

// Inks the part of a piece that's in a strip.
pub simd fn Piece.draw(self, edit strip: Strip) {
  claim never panics

  (top, bottom) = (max(@top, strip.top), min(@bottom, strip.bottom))
  if top >= bottom { return }
  match @form {
    :straight(bar) if @is_steep => {
      // This is one pixel further on, as `pixel_after` would have it.
      first = @exact_border(bar, 1, top) + (1 << slope_bits)
      strip.ink_slanted(top, bottom, first, 2 * bar.half, bar.slope)
    }
    :straight(bar) => for y in top..bottom {
      row = y << slope_bits
      (left, right) = @steps_between(bar, row - bar.half, row + bar.half)
      strip.ink_run(y, left, right)
    }
    :round(bow) if @is_steep => for y in top..bottom {
      (left, right) = bow.runs(bow.across, y * unit - bow.along)[Int(bow.side > 0)]
      strip.ink_run(y, left, right)
    }
    :round(bow) => for y in top..bottom {
      distance = bow.side * (y * unit - bow.across)
      if distance < 0 { continue }
      for (left, right) in bow.runs(bow.along, distance) {
        strip.ink_run(y, max(left, @from), min(right, @to))
      }
    }
  }
}

// Returns the two runs of a whole ring, in a row that's some distance from its center.
inline fn Bow.runs(self, center: Int, distance: Int) -> [(Int, Int); 2] {
  (inside, outside) = (half_chord(@inner, distance), half_chord(@outer, distance))
  [
    (pixel_after(center - outside), pixel_after(center - inside)),
    (pixel_after(center + inside), pixel_after(center + outside)),
  ]
}

// Goes down part of a picture, and keeps track of the pieces that cross the current strip, or come
// within `margin` rows of it.
pub type Redrawing {
  waiting: List<read Piece>,  // The next to begin is last.
  pub readonly active: List<read Piece> = [],
  margin: Margin,
}

type Margin = Int where 0 <= it <= strip.max_rows

pub fn Redrawing.new(all: [Piece], top: Row, bottom: Row, margin: Margin = 0) -> Redrawing {
  claim never panics

  var waiting = List<read Piece>()
  for piece in all {
    if piece.top - margin < bottom and piece.bottom + margin > top { waiting.push(piece) }
  }

  waiting.sort_by_int(piece => -max(piece.top - margin, top) / strip.max_rows)
  Redrawing { waiting, margin }
}

// Inks the strokes on a strip, which has to follow the last one.
pub fn Redrawing.draw(edit self, edit strip: Strip) {
  claim never panics

  while @waiting.last() is some(next) and next.top - @margin < strip.bottom {
    if @waiting.pop() is some(piece) { @active.push(piece) }
  }

  above = strip.top - @margin
  @active.retain(piece => piece.bottom > above)
  for piece in @active { piece.draw(edit strip) }
}
