// Codes rows of pixels by following the outlines of their ink. Each edge in a row is predicted from
// the way that it came down the rows above, and from the edge on its left. So the time goes with
// the number of edges, and blank paper takes none.
import ./chains { Chain, born, died, settled }
import ./hunches { Hunch, Hunches, Outcome, Setting, birth_step, death_step, max_repeats }
import ./prediction { Counter }
import ./range_coder { Channel, certain }
import ./strip { Strip }
import ./tallies { BitTally, ChoiceTally }
import ./wide_coder { Chooser, Reader, Writer }

// A number's width in bits is asked one bit at a time. No row has a number that's wider than this.
const max_width = 33

// Each kind of number has a row of counters for each of its contexts. These are where they start.
const change_numbers = 0
const distance_numbers = change_numbers + 32
const length_numbers = distance_numbers + 32
const number_contexts = length_numbers + 8

// The same goes for the other flags.
const end_flags = 0
const death_flags = end_flags + 8
const recalled_death_flags = death_flags + 256
const leap_flags = recalled_death_flags + 2
const side_flags = leap_flags + 4
const flag_contexts = side_flags + 4

// A settled edge is one pixel to the left of where it's expected, there, one to the right, or else
// it needs all the usual questions. These are by its phase and its lag, and whether it's been calm.
type Glides = [ChoiceTally; 64]
const no_glide = 3

pub type OutlineCoder {
  above: List<Chain> = [],
  here: List<Chain> = [],
  places: List<Int> = [],
  hunches: Hunches,
  habits: [BitTally; 8] = [BitTally(); 8],
  glides: Glides = [ChoiceTally(); 64],
  numbers: List<[Counter; 2 * max_width]>,
  flags: List<Counter>,
} where numbers.size == number_contexts and flags.size == flag_contexts

pub fn OutlineCoder.new() -> OutlineCoder {
  OutlineCoder {
    hunches: Hunches(),
    numbers: List.filled(number_contexts, [Counter(); 2 * max_width]),
    flags: prediction.counters(flag_contexts),
  }
}

// Writes the ink of a strip, which has to follow the last one.
pub simd fn OutlineCoder.write(edit self, edit out: Writer, strip: Strip) {
  claim out.size() >= (old out).size()

  var places = replace(edit @places, []), first = 0
  count = strip.find_runs(edit places)
  for y in strip.top..strip.bottom {
    (origin, limit) = (strip.place(0, y), strip.place(0, y + 1))
    var end = first
    while end < count and places[end] < limit {
      (places[end], places[end + 1]) = (places[end] - origin, places[end + 1] - origin)
      end += 2
    }

    _ = @code_row(edit out, true, places[first..end], strip.width)
    first = end
  }

  @places = places
}

// Flips the pixels of a strip that were written as ink. Returns false if the input is damaged.
pub simd fn OutlineCoder.read(edit self, edit input: Reader, edit strip: Strip) -> Bool {
  claim never panics

  for y in strip.top..strip.bottom {
    if not @code_row(edit input, false, [], strip.width) { return false }
    if input.has_overrun() { return false }
    var last = -1
    for i in 1..@above.size by 2 {
      (left, right) = (@above[i - 1].x, @above[i].x)
      if not (last < left < right <= strip.width) { return false }
      strip.flip_run(y, left, right)
      last = right
    }
  }

  true
}

// Codes a row's edges, which only a writer knows, and leaves them in `above`. Returns false if
// one is off the paper, or there are more than it has room for.
inline fn OutlineCoder.code_row<C: Channel + Chooser>(
  edit self,
  edit channel: C,
  is_writing: Bool,
  xs: [Int],
  width: Int,
) -> Bool {
  @here.clear()

  // The last edge in this row is at `last`. It has the history `beside`, and moved by
  // `beside_step`.
  var i = 0, last = -1, beside = u32(died), beside_step = 0
  loop {
    decreases max(@above.size - i, 0) + max(width - @here.size, 0)

    if @above.get(i) is some(first) and first.is_settled() {
      count = glide(
        edit channel,
        edit @glides,
        @above[i..],
        if is_writing { xs[@here.size..] } else { xs },
        edit @here,
      )
      if count > 0 {
        (i, last, beside) = (i + count, @here[@here.size - 1].x, settled)
        beside_step = last - @above[i - 1].x
      }
    }

    done = @here.size
    var bound = width + 1
    if @above.get(i) is some(found) {
      edge = copy found
      next = if i + 1 < @above.size { @above[i + 1].x } else { width + 1 }
      setting = Setting {
        color: i & 1,
        before: edge.x - last,
        after: next - edge.x,
        beside,
        beside_step,
      }

      // A run ends if nothing in this row touches it, and starts if nothing above does.
      x = if is_writing { xs.get(done) else (width + 2) } else { 0 }
      is_birth = is_writing and (xs.get(done + 1) else (width + 2)) < edge.x
      match @code_fate(edit channel, edge, setting, x, is_birth, next < x) {
        :moves(to) => {
          if not (0 <= to <= width) { return false }
          below = edge.moved_to(to)
          @here.push(below)
          (i, last, beside, beside_step) = (i + 1, to, below.history, to - edge.x)
          continue
        }
        :dies => {
          if next > width { return false }
          (i, beside, beside_step) = (i + 2, died, 0)
          continue
        }
        :follows_a_birth => bound = edge.x
      }
    } else {
      context = end_flags + Int(beside == born) * 4 + min(done / 2, 3)
      if not @flags[context].code(edit channel, done < xs.size) { break }
    }

    (left, right) = if is_writing { (xs[done], xs[done + 1]) } else { (0, 0) }
    (start, end) = @code_birth(edit channel, last, left, right, bound, beside, done & 1)
    if start <= last or start < 0 or end > width { return false }

    // Edges that move back could make room for new ones again and again.
    if done >= width { return false }
    @here.push(Chain(start))
    @here.push(Chain(end))
    (last, beside, beside_step) = (end, born, 0)
  }

  swap(edit @above, edit @here)
  true
}

// Codes the settled edges at the start of `above`, until one does anything else than glide on.
// Returns how many it has added to `here`.
simd fn glide(
  edit channel: any Chooser,
  edit glides: Glides,
  above: [Chain],
  xs: [Int],
  edit here: List<Chain>,
) -> Int {
  for i, edge in above {
    if not edge.is_settled() { return i }
    is_calm = edge.history & 0xffff == 0
    edit tally = glides[edge.phase() + 8 * edge.lag() + 32 * Int(is_calm)]
    known = if xs.get(i) is some(x) { u64.wrap(x - edge.x - edge.expected() + 1) } else { no_glide }
    choice = tally.code(edit channel, Int(min(known, no_glide)))
    if choice == no_glide { return i }
    here.push(edge.glided(choice - 1))
  }

  above.size
}

// An edge that dies takes the next one with it.
type Fate = moves(Int) | dies | follows_a_birth

// Codes what becomes of an edge. A reader ignores the last three arguments.
inline fn OutlineCoder.code_fate(
  edit self,
  edit channel: any Channel,
  edge: Chain,
  setting: Setting,
  x: Int,
  is_birth: Bool,
  is_death: Bool,
) -> Fate {
  recall = @hunches.recall(edge, setting)
  var to = edge.x + edge.expected()
  (change, is_event) = (x - to, is_birth | is_death)
  (is_steady, is_slight) = ((change == 0) & (not is_event), (change.abs() == 1) & (not is_event))

  // An edge that has always been steady here doesn't need the votes. A settled one only comes here
  // once it's known to be neither steady nor slight.
  is_habit =
    recall.repeats == max_repeats and recall.step == edge.expected() and not edge.is_settled()
  if is_habit and @habits[edge.maturity()].code(edit channel, is_steady) { return :moves(to) }

  hunch = Hunch(edge, setting, recall)
  if is_habit or edge.is_settled() or not @hunches.ask(edit channel, hunch, :is_steady, is_steady) {
    var size = 1
    if edge.is_settled() or not @hunches.ask(edit channel, hunch, :is_slight, is_slight) {
      outcome = recall.outcome(edge)
      if @hunches.ask(edit channel, hunch, :is_event, is_event) {
        dies = @flags[death_context(outcome, setting)].code(edit channel, is_death)
        @hunches.remember(recall, if dies { death_step } else { birth_step })
        return if dies { :dies } else { :follows_a_birth }
      }

      size = (recall.step - edge.expected()).abs()
      is_recalled = outcome == Int(Outcome.leap)
        and @flags[leap_flags + recall.repeats - 1].code(edit channel, change.abs() == size)
      if not is_recalled {
        context = change_numbers + Int(edge.history & 15) * 2 + setting.color
        size = 1 + @code_number(edit channel, context, change.abs() - 1)
      }
    }

    to += size * (2 * Int(@hunches.ask(edit channel, hunch, :is_rightward, change > 0)) - 1)
  }

  @hunches.remember(recall, i8((to - edge.x).clamp(-125, 125)))
  :moves(to)
}

inline fn death_context(outcome: Int, setting: Setting) -> Int {
  if outcome >= Int(Outcome.birth) { return recalled_death_flags + outcome - Int(Outcome.birth) }
  room = min(u64(max(setting.after, 0)).bit_width(), 7)
  death_flags + Int(setting.beside & 15) * 16 + room * 2 + setting.color
}

// Codes a new run that lies between two edges, by its distance from the nearer one and its length.
inline fn OutlineCoder.code_birth(
  edit self,
  edit channel: any Channel,
  low: Int,
  start: Int,
  end: Int,
  high: Int,
  beside: u32,
  color: Int,
) -> (Int, Int) {
  gap = min(u64(max(high - low, 0)).bit_width(), 15)
  is_chained = Int(beside == born)
  is_from_left =
    @flags[side_flags + is_chained * 2 + color].code(edit channel, start - low <= high - end)
  distance = @code_number(
    edit channel,
    distance_numbers + gap * 2 + is_chained,
    min(start - low, high - end),
  )
  length = @code_number(
    edit channel,
    length_numbers + min(u64(distance).bit_width() / 2, 3) * 2 + color,
    end - start,
  )
  if is_from_left {
    (low + distance, low + distance + length)
  } else {
    (high - distance - length, high - distance)
  }
}

// Codes a positive number as its width in bits, and then the bits below its highest. The first of
// those is predicted too.
inline fn OutlineCoder.code_number(
  edit self,
  edit channel: any Channel,
  context: Int,
  n: Int,
) -> Int {
  claim 1 <= result < 1 << max_width

  edit counters = @numbers[context]
  var width = 0
  while width < max_width - 1 and counters[width].code(edit channel, n >> width > 1) { width += 1 }
  if width == 0 { return 1 }

  var value = 2 + Int(counters[max_width + width].code(edit channel, (n >> (width - 1)) & 1 == 1))
  for i in reverse 0..width - 1 {
    invariant 2 <= value < 2 << (width - i)

    value = 2 * value + Int(channel.code(certain / 2, (n >> i) & 1 == 1))
  }

  value
}
