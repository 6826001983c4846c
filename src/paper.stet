// Looks along a curve in a picture, and reports where the ink agrees with it.
import ./bitmap { Bitmap }
import ./curves { Curve, Edge, Point }

// How many pixels an edge may be from where a curve puts it, and still belong to that curve.
const tolerance = 1.1

// A stroke is given up after this many steps that miss it, or this many pixels under other ink.
const max_misses = 3
const max_hidden = 120.0

// A walk that has passed this many crossings without a sight of its stroke may be keeping time with
// a grid. It then goes a row or a column at a time.
const max_crossings = 4

// Returns the pixel that a coordinate is in. Any that's far off the paper will do for another.
pub inline fn pixel(place: F64) -> Int {
  (place + 0.5).floor().to_int(-(1 << 32), 1 << 32) else -(1 << 32)
}

// Moves along a curve in equal strides, which saves projecting onto it at each. A stride is `steps`
// rows or columns.
data Walker { point: Point, normal: Point, steps: Int, stride: F64, cosine: F64, sine: F64 }

// Negative steps go backward.
inline fn Walker.new(curve: Curve, from: Point, steps: Int) -> Walker {
  (point, normal) = curve.project(from)
  stride = stride_for(curve, steps)
  half_turn = curve.bend * stride
  scale = 1.0 / (1.0 + half_turn * half_turn)
  Walker { point, normal, steps, stride, cosine: 2.0 * scale - 1.0, sine: 2.0 * half_turn * scale }
}

inline fn Walker.advance(edit self) {
  normal = @normal * @cosine + @normal.turned() * @sine
  @point += (@normal + normal).turned() * (@stride / 2.0)
  @normal = normal
}

// Returns the stride that moves a line on by so many rows or columns. An arc may move by less.
inline fn stride_for(curve: Curve, steps: Int) -> F64 {
  if not curve.is_straight() { return F64(steps) }
  F64(steps) / max(curve.normal.x.abs(), curve.normal.y.abs())
}

// The run of ink from `first` to `last` that crosses a curve, in the row or column `along`. `least`
// and `most` are how far it goes past the curve's two edges. `facing` is the part of the curve's
// normal that lies in that row or column.
data Section {
  is_steep: Bool,
  along: F64,
  first: F64,
  last: F64,
  least: F64,
  most: F64,
  facing: F64,
}

// Measures the ink where a walker is, in whichever axis crosses the curve better.
inline fn Walker.section(self, picture: Bitmap, half_width: F64) -> Section {
  is_steep = @normal.x.abs() >= @normal.y.abs()
  (at, facing) = if is_steep { (@point, @normal) } else { (@point.flipped(), @normal.flipped()) }
  (row, secant) = ((at.y + 0.5).floor(), 1.0 / facing.x)
  middle = at.x - (row - at.y) * facing.y * secant
  var (start, end) = picture.run_at(is_steep, pixel(at.y), pixel(middle - 0.5))

  // A thin line that's nearly level can take a stair to either side, before a fit knows its slope.
  if start == end {
    aside = if F64(pixel(middle)) > middle { 1.0 } else { -1.0 }
    (start, end) = picture.run_at(is_steep, pixel(at.y), pixel(middle - 0.5 + aside))
  }

  (first, last, half) = (F64(start) - 0.5, F64(end) - 0.5, half_width * secant.abs())
  (before, after) = (middle - half - first, last - middle - half)
  Section {
    is_steep,
    along: row,
    first,
    last,
    least: if before < after { before } else { after },
    most: if before < after { after } else { before },
    facing: facing.x,
  }
}

inline fn Section.is_blank(self) -> Bool { @first == @last }

inline fn Section.is_missed(self) -> Bool { @is_blank() or @least < -tolerance }

// Whether other ink runs into the stroke here.
inline fn Section.is_hidden(self) -> Bool { @most > tolerance }

inline fn Section.point_at(self, across: F64) -> Point {
  if @is_steep { Point { x: across, y: @along } } else { Point { x: @along, y: across } }
}

// How far a walk got from the curve's origin, and the last point where it saw the stroke clearly.
pub data Reach { distance: F64, point: Point }

// Follows a stroke further from `reach`, so many rows or columns at a time, and backward if `steps`
// is negative. It passes the middle and the half width of each clear section to `accept`, which
// refuses ink that belongs to another stroke. That can be crossed, but can't be the end. Returns
// true once it has gone far `enough`, and false if the stroke ends or it comes to `limit`.
pub inline fn walk(
  picture: Bitmap,
  curve: Curve,
  edit reach: Reach,
  steps: Int,
  enough: F64,
  limit: F64,
  accept: fn(Point, F64) -> Bool,
) -> Bool {
  var walker = Walker(curve, reach.point, steps)
  var distance = reach.distance, clear_steps = 1, misses = 0, crossings = 0
  while misses < max_misses {
    walker.advance()
    distance += walker.stride.abs()
    if distance > limit or distance > reach.distance + max_hidden { break }

    section = walker.section(picture, curve.half_width)
    if section.is_missed() {
      // A long stride that lands on blank paper may have crossed the gap after a dash.
      (clear_steps, misses) = (0, misses + if section.is_blank() { walker.steps.abs() } else { 1 })
    } else if section.is_hidden() {
      (clear_steps, crossings) = (0, crossings + Int(clear_steps > 0))
      if crossings == max_crossings { walker = Walker(curve, walker.point, steps.sign()) }
    } else {
      clear_steps += 1
      middle = section.point_at((section.first + section.last) / 2.0)
      half_width = (section.last - section.first) * section.facing.abs() / 2.0
      if clear_steps >= 2 and accept(middle, half_width) {
        (reach, misses, crossings) = (Reach { distance, point: middle }, 0, 0)
        if distance >= enough { return true }
      }
    }
  }

  false
}

// Visits points along a curve, for some distance from one, so many rows or columns apart.
pub inline fn each_point(curve: Curve, from: Point, length: F64, steps: Int, visit: fn(Point)) {
  var walker = Walker(curve, from, steps)
  for _ in 0..=pixel(length / walker.stride) {
    visit(walker.point)
    walker.advance()
  }
}

// Visits both edges of a stroke wherever it's clear, for some distance from a point, so many rows
// or columns at a time.
pub inline fn each_edge(
  picture: Bitmap,
  curve: Curve,
  from: Point,
  length: F64,
  steps: Int,
  visit: fn(Edge),
) {
  var walker = Walker(curve, from, steps)
  for _ in 0..=pixel(length / walker.stride) {
    section = walker.section(picture, curve.half_width)
    if not (section.is_missed() or section.is_hidden()) {
      (side, slack) = (if section.facing < 0.0 { -1.0 } else { 1.0 }, section.facing.abs() / 2.0)
      visit(Edge { at: section.point_at(section.first), side: -side, slack })
      visit(Edge { at: section.point_at(section.last), side, slack })
    }

    walker.advance()
  }
}

// Returns where a stroke should end, from a point where it was clear, forward or backward as
// `heading` is 1 or -1. That's the last place where it's all inside the ink, since what's left of a
// rounded end is then one small mark. If it runs into another stroke, it ends well inside that.
pub simd fn tip(picture: Bitmap, curve: Curve, from: Point, heading: Int) -> Point {
  var walker = Walker(curve, from, heading)
  var last_clear = walker.point, last_inked = walker.point
  for _ in 0..pixel(4.0 * curve.half_width) + 24 {
    walker.advance()
    section = walker.section(picture, curve.half_width)
    if section.is_missed() { break }
    last_inked = walker.point
    if not section.is_hidden() { last_clear = walker.point }
  }

  last_inked * 0.75 + last_clear * 0.25
}
