// Rounds fitted curves to the integers that a file records. Each function returns none if the
// format can't hold its curve.
import ./curves { Curve, Point }
import ./following { Stretch }
import ./paper { Paper }
import ./strokes { Arc, FinePlace, Length, Line, Pen, Place, Radius, Stroke, fine, max_slope }

pub fn to_stroke(paper: Paper, stretch: Stretch) -> Stroke? {
  first = paper.tip(stretch.curve, stretch.behind.point, -1.0)
  last = paper.tip(stretch.curve, stretch.ahead.point, 1.0)
  if stretch.curve.is_straight() { return :line(try to_line(stretch.curve, first, last)) }
  :arc(try to_arc(stretch, first, last))
}

fn to_line(curve: Curve, first: Point, last: Point) -> Line? {
  is_steep = curve.normal.x.abs() >= curve.normal.y.abs()
  (start, length) = try extent(is_steep, first, last)
  offset = try FinePlace.of(try in_steps(curve.across_at(is_steep, F64(start)), fine))
  end = try FinePlace.of(try in_steps(curve.across_at(is_steep, F64(start + length)), fine))
  rise = try FinePlace.of(end - offset)
  if rise.abs() > max_slope * fine * length { return none }
  Line { is_steep, start, length, offset, rise, pen: try to_pen(curve.half_width) }
}

// Returns where a line between two points starts along its axis, and its length there.
fn extent(is_steep: Bool, first: Point, last: Point) -> (Place, Length)? {
  (a, b) = if is_steep { (first.y, last.y) } else { (first.x, last.x) }
  start = try Place.of(try in_steps(min(a, b), 1))
  end = try Place.of(try in_steps(max(a, b), 1))
  (start, try Length.of(end - start))
}

fn to_arc(stretch: Stretch, first: Point, last: Point) -> Arc? {
  center = stretch.curve.center()
  x = try FinePlace.of(try in_steps(center.x, fine))
  y = try FinePlace.of(try in_steps(center.y, fine))
  radius = try Radius.of(try in_steps(stretch.curve.radius(), fine))
  pen = try to_pen(stretch.curve.half_width)
  turn = strokes.full_turn(radius)
  if stretch.is_closed() { return Arc { x, y, radius, from: 0, sweep: turn, pen } }

  // A curve with a positive bend runs clockwise, as bearings do.
  (start, end) = if stretch.curve.bend > 0.0 { (first, last) } else { (last, first) }
  from = try to_bearing(radius, start - center)
  var sweep = ((try to_bearing(radius, end - center)) - from).floor_mod(turn)

  // The tips of a nearly closed arc may have passed each other.
  if F64(sweep) < stretch.length() / 2.0 { sweep = turn }
  Arc { x, y, radius, from, sweep, pen }
}

fn to_bearing(radius: Radius, toward: Point) -> Int? {
  unit = toward * (1.0 / toward.size())
  strokes.bearing(radius, try in_steps(unit.x, 1 << 24), try in_steps(unit.y, 1 << 24))
}

fn to_pen(half_width: F64) -> Pen? { Pen.of(try in_steps(half_width, fine)) }

fn in_steps(pixels: F64, steps_per_pixel: Int) -> Int? {
  (pixels * F64(steps_per_pixel)).round().to_int()
}
