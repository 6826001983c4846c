// Grows traces into whole lines and arcs, by fitting a curve, looking further along it, and fitting
// again. That carries a stroke through the places where others cross it.
import math { tau }
import ./bitmap { Bitmap }
import ./curves { Curve, Edge, Point }
import ./paper { Paper, Reach, pixel }
import ./strokes { fine }
import ./traces { Trace, interval }

// Nothing shorter could pay for its description, even as part of a hatch.
const min_length = 12.0

const max_rounds = 40

// The part of a curve that was found in the picture.
pub data Stretch { curve: Curve, behind: Reach, ahead: Reach }

pub fn Stretch.length(self) -> F64 { @behind.distance + @ahead.distance }

// Returns the point that's a share of the way along a straight stretch.
pub fn Stretch.point_at(self, share: F64) -> Point {
  @curve.origin + @curve.normal.turned() * (share * @length() - @behind.distance)
}

// Whether it goes all the way around, apart from a gap where something may hide it.
pub fn Stretch.is_closed(self) -> Bool {
  not @curve.is_straight() and @length() > 0.9 * tau * @curve.radius()
}

pub fn find(paper: Paper) -> List<Stretch> {
  var all = List<(Bool, Trace)>()
  for trace in take traces.find(paper.rows) { all.push((true, trace)) }
  for trace in take traces.find(paper.columns) { all.push((false, trace)) }

  // The longest traces give the surest starts, so they get the first claim on the ink.
  all.sort_by_int(((_, trace)) => -trace.centers.size)

  var found = List<Stretch>(), edges = List<Edge>()
  var taken = Bitmap.blank(paper.rows.width, paper.rows.height)
  for (is_steep, trace) in all {
    // It's tried from its middle first, and then wherever else it's still unexplained.
    inner = trace.centers.size - 2
    for i in 0..inner {
      start = seed(trace, 1 + (i + inner / 2) % inner, is_steep) else continue
      if is_set(taken, start.origin) { continue }
      stretch = grow(paper, taken, start, edit edges) else continue
      mark(edit taken, edges)
      found.push(stretch)
    }
  }

  found
}

// Returns the line through one of a trace's centers, unless the trace is crooked there, or so flat
// that it's better followed the other way.
fn seed(trace: Trace, i: Int, is_steep: Bool) -> Curve? {
  [before, here, after] = trace.centers[i - 1..i + 2] else return none
  slope = (after - before) / F64(2 * interval)
  if slope.abs() > 1.2 or (before + after - 2.0 * here).abs() > 1.5 { return none }

  cosine = 1.0 / (1.0 + slope * slope).sqrt()
  origin = Point { x: (before + here + after) / 3.0, y: F64(trace.top + i * interval) }
  normal = Point { x: cosine, y: -slope * cosine }
  Curve {
    origin: if is_steep { origin } else { origin.flipped() },
    normal: if is_steep { normal } else { normal.flipped() },
    bend: 0.0,
    half_width: trace.run * cosine / 2.0,
  }
}

// Leaves the stretch's edges in `edges`.
fn grow(paper: Paper, taken: Bitmap, start: Curve, edit edges: List<Edge>) -> Stretch? {
  var curve = start, enough = (F64(interval), F64(interval)), last_length = 0.0
  var found: Stretch? = none
  for _ in 0..max_rounds {
    stretch = survey(paper, curve, enough, edit edges, point => is_set(taken, point))
    if edges.size < 10 { return none }
    curve = curve.refitted(edges)

    // Giving up here would mean following the same ink again from each of its other seeds.
    if not is_drawable(curve) { break }

    length = stretch.length()
    found = if length >= min_length { Stretch { ..stretch, curve } } else { none }
    if length < last_length + 1.0 { break }

    // A fit can be trusted for a distance that's in proportion to what it has seen.
    further = 0.75 * length + 2.0
    enough = (stretch.behind.distance + further, stretch.ahead.distance + further)
    last_length = length
  }

  found
}

// Walks both ways from the origin, and replaces `edges` with what it sees.
inline fn survey(
  paper: Paper,
  curve: Curve,
  enough: (F64, F64),
  edit edges: List<Edge>,
  is_taken: fn(Point) -> Bool,
) -> Stretch {
  edges.clear()
  around = if curve.is_straight() { F64.infinity() } else { tau * curve.radius() }
  ahead = paper.walk(curve, 1.0, enough.1, around, edit edges, is_taken)
  behind = paper.walk(curve, -1.0, enough.0, around - ahead.distance, edit edges, is_taken)
  Stretch { curve, behind, ahead }
}

// Looks up a stretch's edges again, which takes less memory than keeping them.
pub fn Stretch.edges(self, paper: Paper) -> List<Edge> {
  var edges = List<Edge>()
  _ = survey(paper, @curve, (@behind.distance, @ahead.distance), edit edges, _ => false)
  edges
}

pub fn Stretch.polished(self, paper: Paper) -> Stretch {
  curve = @curve.polished(@edges(paper))
  if is_drawable(curve) { Stretch { ..self, curve } } else { self }
}

// A fit to a few stray edges can come out as anything, including NaN, which fails these tests.
fn is_drawable(curve: Curve) -> Bool {
  is_thin = 0.2 < curve.half_width < F64(traces.max_run) / 2.0
  is_placed = curve.origin.size().is_finite() and curve.normal.size().is_finite()
  is_round = curve.half_width + 2.0 < curve.radius() < F64(strokes.max_radius / fine)
  is_thin and is_placed and (curve.is_straight() or is_round)
}

fn is_set(taken: Bitmap, point: Point) -> Bool { taken.is_ink(pixel(point.x), pixel(point.y)) }

// Marks the pixels around the middle of each pair of edges.
fn mark(edit taken: Bitmap, edges: [Edge]) {
  for i in 0..edges.size by 2 {
    middle = (edges[i].at + edges[i + 1].at) * 0.5
    for y in pixel(middle.y) - 1..=pixel(middle.y) + 1 {
      for x in pixel(middle.x) - 1..=pixel(middle.x) + 1 {
        if taken.contains(x, y) { taken.set_ink(x, y) }
      }
    }
  }
}
