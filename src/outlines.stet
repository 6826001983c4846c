// Codes rows of pixels by following the outlines of their ink. Each edge in a row is predicted from
// the way that it came down the rows above, and from the edge on its left. So the time goes with
// the number of edges, and blank paper takes none.
import ./chains { Chain, born, died }
import ./prediction { Counter }
import ./range_coder { Channel, Decoder, Encoder, certain }
import ./strip { Strip }

// What an edge does is settled by asking these in turn. A change is from its expected place, and
// an event is a pair of edges that starts or ends.
type Question = is_steady | is_slight | is_rightward | is_event
type Answers = [Counter; 4]

const near_bits = 11
const far_bits = 12

// A number's width in bits is asked one bit at a time. No row has a number that's wider than this.
const max_width = 33

// Each kind of number has a row of counters for each of its contexts. These are where they start.
const change_numbers = 0
const distance_numbers = change_numbers + 32
const length_numbers = distance_numbers + 32
const number_contexts = length_numbers + 8

// The same goes for the other flags.
const end_flags = 0
const death_flags = end_flags + 8
const side_flags = death_flags + 256
const flag_contexts = side_flags + 16

pub type OutlineCoder {
  above: List<Chain> = [],
  here: List<Chain> = [],
  places: List<Int> = [],
  near: List<Answers>,  // By an edge's course.
  far: List<Answers>,   // By its last steps too. These start from what `near` has learned.
  numbers: List<[Counter; 2 * max_width]>,
  flags: List<Counter>,
}

pub fn OutlineCoder.new() -> OutlineCoder {
  OutlineCoder {
    near: List.filled(1 << near_bits, [Counter(); 4]),
    far: List.filled(1 << far_bits, [Counter(); 4]),
    numbers: List.filled(number_contexts, [Counter(); 2 * max_width]),
    flags: prediction.counters(flag_contexts),
  }
}

// Writes the ink of a strip, which has to follow the last one.
pub simd fn OutlineCoder.write(edit self, edit out: Encoder, strip: Strip) {
  var places = replace(edit @places, []), first = 0
  count = strip.find_runs(edit places)
  for y in strip.top..strip.bottom {
    (origin, limit) = (strip.place(0, y), strip.place(0, y + 1))
    var end = first
    while end < count and places[end] < limit {
      (places[end], places[end + 1]) = (places[end] - origin, places[end + 1] - origin)
      end += 2
    }

    _ = @code_row(edit out, true, places[first..end], strip.width)
    first = end
  }

  @places = places
}

// Flips the pixels of a strip that were written as ink. Returns false if the input is damaged.
pub simd fn OutlineCoder.read(edit self, edit input: Decoder, edit strip: Strip) -> Bool {
  for y in strip.top..strip.bottom {
    if not @code_row(edit input, false, [], strip.width) { return false }
    for i in 0..@above.size by 2 { strip.flip_run(y, @above[i].x, @above[i + 1].x) }
  }

  true
}

// Codes a row's edges, which only a writer knows, and leaves them in `above`. Returns false if
// they're out of order or off the paper.
inline fn OutlineCoder.code_row(
  edit self,
  edit channel: any Channel,
  is_writing: Bool,
  xs: [Int],
  width: Int,
) -> Bool {
  @here.clear()

  // `beside` is the history of the edge on the left, which is at `last`.
  var i = 0, last = -1, beside = u32(died)
  loop {
    done = @here.size
    var bound = width + 1
    if i < @above.size {
      edge = @above[i]
      has_next = i + 1 < @above.size
      next = if has_next { @above[i + 1].x } else { width + 1 }

      // A run ends if nothing in this row touches it, and starts if nothing above does.
      x = if is_writing { xs.get(done) else (width + 2) } else { 0 }
      is_death = is_writing and next < x
      is_birth = is_writing and (xs.get(done + 1) else (width + 2)) < edge.x
      is_event = is_death | is_birth
      change = x - edge.expected()

      room = min(u64(next - edge.x).bit_width(), 7)
      (near, far) = contexts(edge, beside, room, i & 1)
      var moved = edge.expected()
      if not @ask(edit channel, near, far, :is_steady, (not is_event) & (change == 0)) {
        var size = 1
        if not @ask(edit channel, near, far, :is_slight, (not is_event) & (change.abs() == 1)) {
          if @ask(edit channel, near, far, :is_event, is_event) {
            context = death_flags + Int(beside & 15) * 16 + room * 2 + (i & 1)
            if has_next and @flags[context].code(edit channel, is_death) {
              i += 2
              beside = died
              continue
            }

            size = 0
          } else {
            context = change_numbers + Int(edge.history & 15) * 2 + (i & 1)
            size = 1 + @code_number(edit channel, context, change.abs() - 1)
          }
        }

        if size == 0 {
          bound = edge.x
        } else {
          moved += size * (2 * Int(@ask(edit channel, near, far, :is_rightward, change > 0)) - 1)
        }
      }

      if bound > width {
        if not (last < moved <= width) { return false }
        below = edge.moved_to(moved)
        (last, beside) = (moved, below.history)
        @here.push(below)
        i += 1
        continue
      }
    } else {
      context = end_flags + Int(beside == born) * 4 + min(done / 2, 3)
      if not @flags[context].code(edit channel, done < xs.size) { break }
    }

    (left, right) = if is_writing { (xs[done], xs[done + 1]) } else { (0, 0) }
    (start, end) = @code_birth(edit channel, last, left, right, bound, beside, done & 1)
    if start <= last or end >= bound { return false }
    @here.push(Chain(start))
    @here.push(Chain(end))
    (last, beside) = (end, born)
  }

  swap(edit @above, edit @here)
  true
}

// `room` says how far off the next edge is, and `color` is 1 for an edge where ink ends.
inline fn contexts(edge: Chain, beside: u32, room: Int, color: Int) -> (Int, Int) {
  step = (edge.expected() - edge.x).clamp(-3, 3) + 3
  setting = min(room, 3) * 2 + color
  near = edge.phase() | (edge.maturity() << 3) | (edge.lag() << 6) | (setting << 8)
  far = Int(edge.history & 0xffff)
    | (Int(beside & 15) << 16)
    | (step << 20)
    | ((edge.phase() >> 1) << 23)
    | (setting << 25)
  (near, Int((u64(far) *% 0x9e37_79b9_7f4a_7c15) >> (64 - far_bits)))
}

inline fn OutlineCoder.ask(
  edit self,
  edit channel: any Channel,
  near: Int,
  far: Int,
  question: Question,
  answer: Bool,
) -> Bool {
  @far[far][Int(question)].code_with(edit channel, edit @near[near][Int(question)], answer)
}

// Codes a new run that lies between two edges, by its distance from the nearer one and its length.
inline fn OutlineCoder.code_birth(
  edit self,
  edit channel: any Channel,
  low: Int,
  start: Int,
  end: Int,
  high: Int,
  beside: u32,
  color: Int,
) -> (Int, Int) {
  gap = min(u64(max(high - low, 0)).bit_width(), 15)
  is_chained = Int(beside == born)
  is_from_left =
    @flags[side_flags + is_chained * 2 + color].code(edit channel, start - low <= high - end)
  distance = @code_number(
    edit channel,
    distance_numbers + gap * 2 + is_chained,
    min(start - low, high - end),
  )
  length = @code_number(
    edit channel,
    length_numbers + min(u64(distance).bit_width() / 2, 3) * 2 + color,
    end - start,
  )
  if is_from_left {
    (low + distance, low + distance + length)
  } else {
    (high - distance - length, high - distance)
  }
}

// Codes a positive number as its width in bits, and then the bits below its highest. The first of
// those is predicted too.
inline fn OutlineCoder.code_number(
  edit self,
  edit channel: any Channel,
  context: Int,
  n: Int,
) -> Int {
  edit counters = @numbers[context]
  var width = 0
  while width < max_width - 1 and counters[width].code(edit channel, n >> width > 1) { width += 1 }
  if width == 0 { return 1 }

  var value = 2 + Int(counters[max_width + width].code(edit channel, (n >> (width - 1)) & 1 == 1))
  for i in reverse 0..width - 1 {
    value = 2 * value + Int(channel.code(certain / 2, (n >> i) & 1 == 1))
  }

  value
}
