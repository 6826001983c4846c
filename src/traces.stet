// Links thin runs of ink in every fourth row, and in every fourth column. Each chain of them is a
// stretch of some stroke, between the places where others meet it or under the lines of a grid, and
// gives seeds from which that stroke can be followed.
import ./bands { Band }
import ./bitmap { Bitmap, Tile, tile_side }
import ./strip

// A longer run is a solid area, or a stroke that's better traced the other way.
pub const max_run = 60

pub const interval = 4
const lines_per_tile = tile_side / interval

// A stroke crosses the row or column `along` with a run of this width. The rest is in half pixels:
// the run's `center`, and how much that changes from the line before to the line after.
pub data Seed { along: u32, center: u32, width: u8, shift: i8, is_steep: Bool }

// The row or the column that's being looked at. A steep stroke crosses rows.
data Scan { along: Int, is_steep: Bool }

// The ink in a scan, from `start` to before `end`.
data Run { start: Int, end: Int }

inline fn Run.width(self) -> Int { @end - @start }

// This is in half pixels.
inline fn Run.center(self) -> Int { @start + @end - 1 }

// A run in the last line that was looked at, and what's known of the `count` runs in its chain.
// If other ink hid the run, `center` is a guess.
data Trace { center: Int, shift: Int, width: Int, count: Int, held: Seed, is_hidden: Bool = false }

// A stroke that shifts by more half pixels than this from one line to the next is better traced the
// other way, and one whose shift changes by more than the second is crooked.
const max_shift = 11
const max_bend = 4

// A run whose width differs from the last by more pixels than this isn't of the same stroke.
const max_width_change = 2

// A run that's at least this long, and covers this many chains, is taken for a line that crosses
// them. In a fine grid those come so often that no chain could grow between them.
const min_crossing = 12
const min_crossed = 3

// Lines that are 5 pixels apart change color at most 13 times across a tile. One that's busier than
// this is halftone or noise.
const max_changes = 14

// A seed is ranked by the length of its chain, and the higher ranks are each twice as long.
const rank_count = 10

type Tracer {
  ranks: List<List<Seed>>,
  above: List<Trace> = [],
  here: List<Trace> = [],

  // The tiles of one row or column of them, as their places and the lines that are looked at.
  lane: List<(Int, [u32; lines_per_tile])> = [],
  edges: List<Int> = [],
}

// Returns a band's seeds. Those from the longest chains are the surest, and come first.
pub simd fn find(picture: Bitmap, band: Band) -> List<Seed> {
  var tracer = Tracer { ranks: List.filled(rank_count, List<Seed>()) }
  first = band.top / tile_side
  shelves = picture.shelves[first..band.bottom.ceil_div(tile_side)]
  for i, shelf in shelves {
    for k, column in shelf.columns { tracer.add_tile(shelf.tiles[k + 1], true, column) }
    tracer.trace_lane(picture, true, first + i)
  }

  tracer.above.clear()
  for column in 0..picture.width.ceil_div(tile_side) {
    for i, shelf in shelves {
      number = shelf.number(column)
      if number != 0 { tracer.add_tile(shelf.tiles[number], false, first + i) }
    }

    tracer.trace_lane(picture, false, column)
  }

  // Halftones and noise are full of chains that have fewer than 8 runs.
  if bands.is_texture(picture, band) { tracer.ranks.remove_range(0, 2) }
  tracer.ranks.reverse()
  tracer.ranks.flatten()
}

inline fn Tracer.add_tile(edit self, tile: Tile, is_steep: Bool, across: Int) {
  var lines = [u32(0); lines_per_tile]
  for k in 0..lines_per_tile { lines[k] = bitmap.line_of(tile, is_steep, k * interval) }
  changes = lines.sum(line => ((line ^ (line >> 1)) <<% 1).count_ones())
  if changes > max_changes * lines_per_tile { return }
  @lane.push((across * tile_side, lines))
}

inline fn Tracer.trace_lane(edit self, picture: Bitmap, is_steep: Bool, lane_number: Int) {
  if @lane.is_empty() { return @above.clear() }

  @edges.grow_to((tile_side + 2) * (@lane.size + 1), 0)
  for k in 0..lines_per_tile {
    var count = 0, previous_end = -1, previous_pixel = 0
    for (start, lines) in @lane {
      // A run that goes on from the last tile takes back the end that it was given there.
      joined = previous_pixel & Int(lines[k] >> 31) & Int(start == previous_end)
      pixels = u64(lines[k]) <<% 32
      changes = pixels ^ (pixels >> 1) ^ (u64(joined) <<% 63)
      count = strip.list_bits(edit @edges, count - joined, 1, changes, start)
      (previous_end, previous_pixel) = (start + tile_side, Int(lines[k] & 1))
    }

    @link(picture, Scan { along: lane_number * tile_side + k * interval, is_steep }, count)
  }

  @lane.clear()
}

// Continues the chains with a line's runs, whose ends are the first `count` of `edges`.
inline fn Tracer.link(edit self, picture: Bitmap, scan: Scan, count: Int) {
  // The runs and the chains are both in order, so no later run can join a chain before this one.
  var next = 0
  for i in 0..count by 2 {
    run = Run { start: @edges[i], end: @edges[i + 1] }
    if @pass_under(edit next, run) or run.width() > max_run { continue }

    var trace = Trace(run)
    if @pick_chain(edit next, picture, scan, run) is some(last) {
      trace = last.extended(run)
      if trace.gives_seed() { @sow(edit trace, seed_between(last, trace, scan)) }
    }

    @here.push(trace)
  }

  swap(edit @above, edit @here)
  @here.clear()
}

// Returns whether a run is a line that crosses the chains, and if so carries them on under it. One
// that's hidden twice running is given up.
inline fn Tracer.pass_under(edit self, edit next: Int, run: Run) -> Bool {
  if run.width() < min_crossing { return false }

  @skip_to(edit next, 2 * run.start)
  var after = next
  @skip_to(edit after, 2 * run.end)
  if after - next < min_crossed { return false }

  for last in @above[next..after] {
    if last.is_hidden { continue }
    @here.push(Trace { ..last, center: last.center + last.shift, is_hidden: true })
  }

  next = after
  true
}

// Moves on to the first chain that isn't before a place, in half pixels.
inline fn Tracer.skip_to(self, edit next: Int, place: Int) {
  while next < @above.size and @above[next].center < place { next += 1 }
}

// Returns the chain that a run continues, if there is one.
inline fn Tracer.pick_chain(self, edit next: Int, picture: Bitmap, scan: Scan, run: Run) -> Trace? {
  center = run.center()
  @skip_to(edit next, center - max_shift)

  // In fine hatching, a run can be as near to the last one of the next line as to its own.
  while @above.get(next + 1) is some(rival) and rival.center <= center + max_shift {
    if is_joined(picture, scan, @above[next].center, center) { break }
    next += 1
  }

  last = try @above.get(next)
  if last.center <= center + max_shift and (run.width() - last.width).abs() <= max_width_change {
    last
  } else {
    none
  }
}

// Whether a stroke runs between two centers, which are in a scan and in the one before it.
inline fn is_joined(picture: Bitmap, scan: Scan, before: Int, center: Int) -> Bool {
  middle = (before + center) / 2
  (start, end) = picture.run_at(scan.is_steep, scan.along - interval / 2, (middle - 1) >> 1)
  start < end and (start + end - 1 - middle).abs() <= 2
}

const no_seed = Seed { along: 0, center: 0, width: 0, shift: 0, is_steep: false }

// Starts a chain.
inline fn Trace.new(run: Run) -> Trace {
  Trace { center: run.center(), shift: 0, width: run.width(), count: 1, held: no_seed }
}

// Where a chain turns sharply, its count starts again from its last two runs.
inline fn Trace.extended(self, run: Run) -> Trace {
  shift = run.center() - @center
  is_smooth = @count >= 2 and (shift - @shift).abs() <= max_bend
  count = if is_smooth { @count + 1 } else { 2 }
  Trace { center: run.center(), shift, width: run.width(), count, held: @held }
}

// A chain gives a seed at its third run, and at every fourth.
inline fn Trace.gives_seed(self) -> Bool { @count == 3 or @count & 3 == 0 }

// The seed is at the last run, whose shift is known on both sides, unless that run was hidden.
inline fn seed_between(last: Trace, trace: Trace, scan: Scan) -> Seed {
  Seed {
    along: u32(if last.is_hidden { scan.along } else { scan.along - interval }),
    center: u32(if last.is_hidden { trace.center } else { last.center }),
    width: u8(last.width),
    shift: i8(trace.shift + last.shift),
    is_steep: scan.is_steep,
  }
}

// A seed from the middle of a chain is the best, so each time that a chain doubles in length, it
// gives up the one that it held from the time before.
inline fn Tracer.sow(edit self, edit trace: Trace, seed: Seed) {
  if not trace.count.is_power_of_two() { return @ranks[Int(trace.count > 3)].push(seed) }

  if trace.count > 4 {
    @ranks[min(u64(trace.count).bit_width() - 2, rank_count - 1)].push(trace.held)
  }

  trace.held = seed
}
