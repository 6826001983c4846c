// Looks along a curve in a picture, and reports where the ink agrees with it.
import ./bitmap { Bitmap }
import ./curves { Curve, Edge, Point }

// How many pixels an edge may be from where a curve puts it, and still belong to that curve.
const tolerance = 1.1

// A stroke is given up after this many steps that miss it, or this many pixels under other ink.
const max_misses = 3
const max_hidden = 120.0

// `columns` is the transposed picture.
pub type Paper { pub readonly rows: read Bitmap, pub readonly columns: Bitmap }

pub fn Paper.new(picture: Bitmap) -> Paper {
  Paper { rows: picture, columns: picture.transposed() }
}

// Returns the pixel that a coordinate is in. Any that's far off the paper will do for another.
pub inline fn pixel(place: F64) -> Int { (place + 0.5).floor().to_int_clamped(-(1 << 32), 1 << 32) }

pub fn Paper.is_ink(self, point: Point) -> Bool { @rows.is_ink(pixel(point.x), pixel(point.y)) }

// A stroke is `hidden` where other ink runs into it.
type Section = clear(Edge, Edge) | hidden | missed

// Measures the run of ink that crosses a curve at a point, in whichever axis crosses it better.
inline fn Paper.section(self, curve: Curve, point: Point, normal: Point) -> Section {
  is_steep = normal.x.abs() >= normal.y.abs()
  picture = if is_steep { @rows } else { @columns }
  (at, facing) = if is_steep { (point, normal) } else { (point.flipped(), normal.flipped()) }
  y = pixel(at.y)
  middle = at.x - (F64(y) - at.y) * facing.y / facing.x

  var x = pixel(middle)
  if not picture.is_ink(x, y) {
    x += if middle > F64(x) { 1 } else { -1 }
    if not picture.is_ink(x, y) { return :missed }
  }

  (start, end) = picture.run_around(x, y)
  (side, slack) = (facing.x.sign(), facing.x.abs() / 2.0)
  (first, last) = (Point { x: F64(start) - 0.5, y: F64(y) }, Point { x: F64(end) - 0.5, y: F64(y) })
  left = Edge { at: if is_steep { first } else { first.flipped() }, side: -side, slack }
  right = Edge { at: if is_steep { last } else { last.flipped() }, side, slack }

  // These are how far the ink goes past each edge of the curve.
  (left_over, right_over) = (-side * curve.miss(left), side * curve.miss(right))
  limit = tolerance * 2.0 * slack
  if min(left_over, right_over) < -limit { return :missed }
  if max(left_over, right_over) > limit { :hidden } else { :clear(left, right) }
}

// How far a walk got from the curve's origin, and the last point where it saw the stroke clearly.
pub data Reach { distance: F64, point: Point }

// Follows a stroke from the curve's origin, forward or backward as `heading` is 1 or -1, and adds
// the edges that it sees. It stops at the first clear stretch after `enough`, and always by
// `limit`. Ink that `is_taken` belongs to another stroke, so it can be crossed but can't be the
// end.
pub inline fn Paper.walk(
  self,
  curve: Curve,
  heading: F64,
  enough: F64,
  limit: F64,
  edit edges: List<Edge>,
  is_taken: fn(Point) -> Bool,
) -> Reach {
  var reach = Reach { distance: 0.0, point: curve.origin }, kept = edges.size
  var next = curve.origin, distance = 0.0, clear_steps = 1, misses = 0
  while distance <= min(limit, reach.distance + max_hidden) and misses < max_misses {
    (point, normal) = curve.project(next)
    match @section(curve, point, normal) {
      :clear(left, right) => {
        edges.extend([left, right])
        clear_steps += 1
        if clear_steps >= 2 and not is_taken(point) {
          (reach, kept, misses) = (Reach { distance, point }, edges.size, 0)
          if distance >= enough and clear_steps >= 4 { break }
        }
      }
      :hidden => clear_steps = 0
      :missed => (clear_steps, misses) = (0, misses + 1)
    }

    // This moves on by one row or column.
    step = 1.0 / max(normal.x.abs(), normal.y.abs())
    next = point + normal.turned() * (heading * step)
    distance += step
  }

  edges.truncate(kept)
  reach
}

// Returns where a stroke ends, from the last point where it was clear. If it runs into another
// stroke, that's taken to be a little past the middle of the other.
pub fn Paper.tip(self, curve: Curve, from: Point, heading: F64) -> Point {
  (point, normal) = curve.project(from)
  ahead = normal.turned() * heading
  var inked = 0.0
  while inked < 4.0 * curve.half_width + 24.0 and @is_ink(point + ahead * (inked + 0.5)) {
    inked += 0.5
  }

  point + ahead * min(inked + 0.5, inked / 2.0 + curve.half_width + 0.5)
}
