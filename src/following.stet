// Grows seeds into whole lines and arcs, by fitting a curve, looking further along it, and fitting
// again. That carries a stroke through the places where others cross it.
import math { tau }
import parallel
import ./bands { Band }
import ./bitmap { Bitmap }
import ./curves { Curve, Edge, Point }
import ./fitting { Evidence }
import ./moments { Leaning, Moments }
import ./paper { Reach, pixel }
import ./strokes { fine }
import ./taken { Taken }
import ./traces { Seed, interval }

// Nothing shorter could pay for its description, even as part of a hatch. It's what a walk sees
// of a dash that's 12 pixels long.
const min_length = 10.0

const max_rounds = 40

// A seed that gives fewer points than this in its first round isn't on a stroke.
const min_points = 4.0

// More edges than this add little to a single stroke's fit.
const max_edges = 4000

// The part of a curve that was found in the picture.
pub data Stretch { curve: Curve, behind: Reach, ahead: Reach }

pub fn Stretch.length(self) -> F64 { @behind.distance + @ahead.distance }

// Returns the point that's a share of the way along a straight stretch.
pub fn Stretch.point_at(self, share: F64) -> Point {
  @curve.origin + @curve.normal.turned() * (share * @length() - @behind.distance)
}

// Returns what's left of a straight stretch after a share of it.
pub fn Stretch.after(self, share: F64) -> Stretch {
  distance = @behind.distance - share * @length()
  Stretch { ..self, behind: Reach { distance, point: @point_at(share) } }
}

// Whether it goes all the way around, apart from a gap where something may hide it.
pub fn Stretch.is_closed(self) -> Bool {
  not @curve.is_straight() and @length() > 0.9 * tau * @curve.radius()
}

// A stretch, and the corners of the box that it lies in.
data Found { stretch: Stretch, low: Point, high: Point }

// A stroke is followed from end to end in each region that it crosses. So their number mustn't grow
// with the picture, or the time for long strokes would grow with its square.
const max_regions = 4

// A region is some neighboring bands, whose seeds are followed on a core of their own. A stroke
// that crosses several regions is found by each, and only one of those is kept.
pub fn find(picture: Bitmap) -> List<Stretch> {
  plan = bands.plan(picture)
  count = min(plan.size, max_regions)
  regions =
    List.filled_by(count, i => copy plan[i * plan.size / count..(i + 1) * plan.size / count])
  var all = List<Stretch>(), crossing = List<Found>()
  for i, part in parallel.map(regions, region => find_from(picture, region)) {
    rows = rows_of(regions[i])
    for found in part {
      is_inside = F64(rows.top) <= found.low.y and found.high.y < F64(rows.bottom)
      if is_inside { all.push(found.stretch) } else { crossing.push(found) }
    }
  }

  all + without_repeats(crossing)
}

fn rows_of(region: [Band]) -> Band {
  Band { top: region[0].top, bottom: region[region.size - 1].bottom }
}

fn without_repeats(take all: List<Found>) -> List<Stretch> {
  all.sort_by_int(found => pixel(found.low.x))
  var is_repeat = List.filled(all.size, false), open = List<Int>()
  for i, found in all {
    open.retain(other => not is_repeat[other] and all[other].high.x >= found.low.x - box_slack)
    for other in open {
      (longer, shorter) = if found.stretch.length() > all[other].stretch.length() {
        (i, other)
      } else {
        (other, i)
      }

      if all[longer].covers(all[shorter]) { is_repeat[shorter] = true }
    }

    open.push(i)
  }

  var kept = List<Stretch>()
  for i, found in all {
    if not is_repeat[i] { kept.push(found.stretch) }
  }

  kept
}

// Two walks along the same stroke may stop about this many pixels apart.
const box_slack = 24.0

inline fn Found.covers(self, other: Found) -> Bool {
  (before, after) = (@low - other.low, other.high - @high)
  [before.y, after.y, before.x, after.x].all(overhang => overhang < box_slack)
    and [other.stretch.behind.point, other.stretch.curve.origin, other.stretch.ahead.point].all(
      point => @stretch.curve.distance(point).abs() < 1.5
    )
}

fn find_from(picture: Bitmap, region: [Band]) -> List<Found> {
  rows = rows_of(region)
  if picture.inked_tiles(rows.top, rows.bottom) == 0 { return [] }

  var all = List<Found>(), taken = Taken(picture.width, rows)
  for band in region {
    all.append(follow(picture, edit taken, traces.find(picture, band)))
  }

  all
}

simd fn follow(picture: Bitmap, edit taken: Taken, seeds: [Seed]) -> List<Found> {
  var all = List<Found>()
  for seed in seeds {
    if taken.has(origin_of(seed)) and runs_on_taken(taken, line_through(seed)) { continue }
    stretch = grow(picture, taken, line_through(seed)) else continue
    var low = stretch.curve.origin, high = low
    paper.each_point(stretch.curve, stretch.behind.point, stretch.length(), 2, point => {
      taken.add(point)
      if point.x < low.x { low.x = point.x }
      if point.y < low.y { low.y = point.y }
      if point.x > high.x { high.x = point.x }
      if point.y > high.y { high.y = point.y }
    })

    all.push(Found { stretch, low, high })
  }

  all
}

// A stroke that only crosses a seed leaves it free on one side. In a grid, one may cross them all.
inline fn runs_on_taken(taken: Taken, line: Curve) -> Bool {
  [-2.0, 2.0].all(distance => taken.has(line.origin + line.normal.turned() * distance))
}

inline fn origin_of(seed: Seed) -> Point {
  origin = Point { x: F64(seed.center) / 2.0, y: F64(seed.along) }
  if seed.is_steep { origin } else { origin.flipped() }
}

inline fn line_through(seed: Seed) -> Curve {
  slope = F64(seed.shift) / F64(4 * interval)
  cosine = 1.0 / (1.0 + slope * slope).sqrt()
  normal = Point { x: cosine, y: -slope * cosine }
  Curve {
    origin: origin_of(seed),
    normal: if seed.is_steep { normal } else { normal.flipped() },
    bend: 0.0,
    half_width: F64(seed.width) * cosine / 2.0,
  }
}

// Walks on and fits again in rounds. It stops once it's stuck and has no second guess left, or the
// fit is no stroke at all.
inline fn grow(picture: Bitmap, taken: Taken, start: Curve) -> Stretch? {
  var growth = Growth(start)
  for _ in 0..max_rounds {
    progress = growth.walk_on(picture, taken)
    if growth.moments.count < min_points { return none }

    leaning = match progress {
      :going => Leaning.neither
      :stuck => growth.second_guess() else break
    }

    growth.refit(leaning)
    if not is_drawable(growth.curve) { break }
  }

  [behind, ahead] = growth.ends
  stretch = Stretch { curve: growth.moments.fit(:neither), behind, ahead }
  if is_drawable(stretch.curve) and stretch.length() >= min_length { stretch } else { none }
}

// A stroke as far as it has been followed. The end behind comes first, and an end is open until a
// walk from it stops short.
type Growth {
  moments: Moments,
  curve: Curve,
  is_second_guess: Bool = false,
  ends: [Reach; 2],
  is_open: [Bool; 2] = [true; 2],
}

inline fn Growth.new(start: Curve) -> Growth {
  var moments = Moments(start)
  moments.add(start.origin, start.half_width)
  Growth { moments, curve: start, ends: [Reach { distance: 0.0, point: start.origin }; 2] }
}

inline fn Growth.length(self) -> F64 { @ends[0].distance + @ends[1].distance }

inline fn Growth.refit(edit self, leaning: Leaning) {
  (@curve, @is_second_guess) = (@moments.fit(leaning), leaning != :neither)
}

// A stroke is stuck if both ends had stopped, and trying them again found nothing.
type Progress = going | stuck

// Walks on from each open end. One that has stopped is tried again once the other has too, as the
// fit is better by then.
inline fn Growth.walk_on(edit self, picture: Bitmap, taken: Taken) -> Progress {
  (had_stopped, seen, length) = (not @is_open[0] and not @is_open[1], @moments.count, @length())
  for side in 0..2 {
    if @is_open[side] or had_stopped { @walk_from(side, length, picture, taken) }
  }

  if had_stopped and @moments.count == seen { :stuck } else { :going }
}

// `length` is what the curve was fitted to. A fit can be trusted for a distance that's in
// proportion to that, and a long stroke needn't be seen at every row.
inline fn Growth.walk_from(edit self, side: Int, length: F64, picture: Bitmap, taken: Taken) {
  var reach = @ends[side]
  steps = (2 * side - 1) * if length < 16.0 { 2 } else if length < 60.0 { 3 } else { 5 }
  around = if @curve.is_straight() { F64.infinity() } else { tau * @curve.radius() }
  (enough, limit) = (reach.distance + 1.25 * length + 6.0, around - @ends[1 - side].distance)
  @is_open[side] = paper.walk(picture, @curve, edit reach, steps, enough, limit, (point, half) => {
    if taken.has(point) { return false }
    @moments.add(point, half)
    true
  })

  @ends[side] = reach
}

// A short part of a circle passes for a line, and a line with one stair for an arc that bulges by
// under a pixel. Either then strays from its stroke, so before it's given up it's tried as the
// other, unless it's that guess which is stuck.
inline fn Growth.second_guess(self) -> Leaning? {
  if @is_second_guess { return none }

  length = @length()
  if @curve.is_straight() {
    return if length <= 200.0 { :to_arc } else { none }
  }

  if @curve.bend.abs() * length * length / 4.0 < 1.0 { :to_line } else { none }
}

// Visits a stretch's edges, or about `count` of them if it has more.
pub inline fn Stretch.each_edge(self, picture: Bitmap, count: Int, visit: fn(Edge)) {
  // An odd number of steps is less likely to keep in time with a line's stairs.
  steps = pixel(2.0 * @length() / F64(count)) | 1
  paper.each_edge(picture, @curve, @behind.point, @length(), steps, visit)
}

// Adjusts the curve to match as many pixels as it can.
pub simd fn Stretch.polished(self, picture: Bitmap) -> Stretch {
  var evidence = Evidence(min(2 * pixel(@length()), 2 * max_edges) + 4)
  @each_edge(picture, max_edges, edge => @curve.weigh(edge, edit evidence))
  curve = @curve.changed(evidence.polish())
  if is_drawable(curve) { Stretch { ..self, curve } } else { self }
}

// A fit to a few stray edges can come out as anything, including NaN, which fails these tests.
inline fn is_drawable(curve: Curve) -> Bool {
  is_thin = 0.2 < curve.half_width < F64(traces.max_run) / 2.0
  is_placed = (curve.origin.dot(curve.origin) + curve.normal.dot(curve.normal)).is_finite()
  is_round = curve.half_width + 2.0 < curve.radius() < F64(strokes.max_radius / fine)
  is_thin and is_placed and (curve.is_straight() or is_round)
}
