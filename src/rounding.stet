// Rounds fitted curves to the integers that a file records. Each function returns none if the
// format can't hold its curve.
import ./bitmap { Bitmap }
import ./curves { Curve, Point }
import ./following { Stretch }
import ./hatching { Family }
import ./paper
import ./ribbons
import ./strokes {
  Arc, FinePlace, Hatch, Length, Line, Pen, Place, Radius, Rule, RuleIndex, Slope, Spacing, Stroke,
  fine, max_slope, slope_bits,
}

pub fn to_stroke(picture: Bitmap, stretch: Stretch) -> Stroke? {
  (first, last) = tips(picture, stretch)
  if stretch.curve.is_straight() { return :line(try to_line(stretch.curve, first, last)) }
  :arc(try to_arc(stretch, first, last))
}

fn tips(picture: Bitmap, stretch: Stretch) -> (Point, Point) {
  (
    paper.tip(picture, stretch.curve, stretch.behind.point, -1),
    paper.tip(picture, stretch.curve, stretch.ahead.point, 1),
  )
}

pub fn to_hatch(picture: Bitmap, family: Family) -> Stroke? {
  // The hatch is anchored at its lowest index, where its description will begin.
  lowest = (try family.members.min_by(member => member.index)).index
  line = family.lattice.line(lowest)
  is_steep = line.is_steep()
  var rules = List<Rule>()
  for member in family.members {
    (first, last) = tips(picture, member.line)
    (start, length) = try extent(is_steep, first, last)
    rules.push(Rule { index: try RuleIndex.of(member.index - lowest), start, length })
  }

  rules.sort_by(rule => (rule.index, rule.start))
  start = rules[0].start
  across = line.across_at(is_steep, F64(start))
  slope = line.across_at(is_steep, F64(start + 1)) - across
  spacing = family.lattice.line(lowest + 1).across_at(is_steep, F64(start)) - across
  :hatch(Hatch {
    is_steep,
    start,
    offset: try FinePlace.of(try in_steps(across, fine)),
    slope: try Slope.of(try in_steps(slope, 1 << slope_bits)),
    spacing: try Spacing.of(try in_steps(spacing, 1 << slope_bits)),
    pen: try to_pen(line.half_width),
    rules: ribbons.arrange(rules, try in_steps(spacing.abs(), 1)),
  })
}

fn to_line(curve: Curve, first: Point, last: Point) -> Line? {
  is_steep = curve.is_steep()
  (start, length) = try extent(is_steep, first, last)
  offset = try FinePlace.of(try in_steps(curve.across_at(is_steep, F64(start)), fine))
  end = try FinePlace.of(try in_steps(curve.across_at(is_steep, F64(start + length)), fine))
  rise = try FinePlace.of(end - offset)
  if rise.abs() > max_slope * fine * length { return none }
  Line { is_steep, start, length, offset, rise, pen: try to_pen(curve.half_width) }
}

// Returns where a line between two points starts along its axis, and its length there.
fn extent(is_steep: Bool, first: Point, last: Point) -> (Place, Length)? {
  (a, b) = if is_steep { (first.y, last.y) } else { (first.x, last.x) }
  start = try Place.of(try in_steps(min(a, b), 1))
  end = try Place.of(try in_steps(max(a, b), 1))
  (start, try Length.of(end - start))
}

fn to_arc(stretch: Stretch, first: Point, last: Point) -> Arc? {
  center = stretch.curve.center()
  x = try FinePlace.of(try in_steps(center.x, fine))
  y = try FinePlace.of(try in_steps(center.y, fine))
  radius = try Radius.of(try in_steps(stretch.curve.radius(), fine))
  pen = try to_pen(stretch.curve.half_width)
  turn = strokes.full_turn(radius)
  if stretch.is_closed() { return Arc { x, y, radius, from: 0, sweep: turn, pen } }

  // A curve with a positive bend runs clockwise, as bearings do.
  (start, end) = if stretch.curve.bend > 0.0 { (first, last) } else { (last, first) }
  from = try to_bearing(radius, start - center)
  var sweep = ((try to_bearing(radius, end - center)) - from).floor_mod(turn)

  // The tips of a nearly closed arc may have passed each other.
  if F64(sweep) < stretch.length() / 2.0 { sweep = turn }
  Arc { x, y, radius, from, sweep, pen }
}

fn to_bearing(radius: Radius, toward: Point) -> Int? {
  unit = toward * (1.0 / toward.size())
  strokes.bearing(radius, try in_steps(unit.x, 1 << 24), try in_steps(unit.y, 1 << 24))
}

fn to_pen(half_width: F64) -> Pen? { Pen.of(try in_steps(half_width, fine)) }

fn in_steps(pixels: F64, steps_per_pixel: Int) -> Int? {
  (pixels * F64(steps_per_pixel)).round().to_int()
}
