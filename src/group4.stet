// Group 4, the fax coding of ITU-T T.6, which codes each change of color in a row against the row
// above. Rows are as a raw PBM has them, and their spare bits are ignored.
import cursor/bits
import ./bitmap { Side }
import ./fax_codes { Code, CodeSize, max_multiple, max_shift, run_step }

pub type Problem = wrong_code | wrong_length | too_few_rows | uncompressed_mode

// Returns the first pixel from `start` on that isn't of a color, or `limit` if that comes first.
inline fn run_end(row: [u8], is_black: Bool, start: Int, limit: Int) -> Int {
  require 0 <= start <= limit <= 8 * row.size
  claim start <= result <= limit

  color = if is_black { u64.max_value() } else { u64(0) }
  var x = start
  while x < limit {
    others = (word_at(row, x >> 3) ^ color) <<% (x & 7)
    if others != 0 { return min(x + others.leading_zeros(), limit) }
    x += 64 - (x & 7)
  }

  limit
}

// Returns the eight bytes from `at` on, with zeros for any that are past the end.
inline fn word_at(bytes: [u8], at: Size) -> u64 {
  if bytes.be64(at) is some(word) { return word }

  var word = u64(0)
  for i in 0..8 { word = (word <<% 8) | (bytes.get(at + i) else 0) }
  word
}

// Returns the first pixel after `x` where a row changes from a color to the other, or `limit` if
// that comes first. A row starts with a white pixel at -1. The standard calls this b1.
inline fn next_change(row: [u8], is_black: Bool, x: Int, limit: Int) -> Int {
  require -1 <= x < limit <= 8 * row.size

  start = if x < 0 { 0 } else { run_end(row, not is_black, x, limit) }
  run_end(row, is_black, start, limit)
}

// Whole bytes, and then `count` more bits in `word`.
type Output { bytes: List<u8> = [], word: u64 = 0, count: PendingBits = 0 }
type PendingBits = Int where 0 <= it < 32

inline fn Output.put(edit self, code: Code) {
  var count = Int(@count)
  bits.append(edit @bytes, edit @word, edit count, code.bits, code.size)
  @count = count
}

// Codes one strip. It holds just a row, and a piece of its output.
pub type Encoder { width: Side, above: List<u8>, output: Output = Output {} }
  where above.size == bitmap.row_size(width)

pub fn Encoder.new(width: Side) -> Encoder {
  Encoder { width, above: List.filled(bitmap.row_size(width), u8(0)) }
}

// Output is passed on once there are this many bytes of it.
const piece_size = 1 << 16

// Codes some more whole rows.
pub fn Encoder.add_rows<E>(edit self, rows: [u8], add: fn([u8]) fails E) fails E {
  claim never panics

  step = bitmap.row_size(@width)
  for y in 0..rows.size / step {
    row = rows[y * step..][..step]
    @output.put_row(@above, row, @width)
    @above.copy_from(row)
    if @output.bytes.size >= piece_size {
      add(@output.bytes)
      @output.bytes.clear()
    }
  }
}

// Adds the end mark, and returns the rest of the output.
pub fn Encoder.finish(take self) -> List<u8> {
  claim never panics

  var output = take @output
  for _ in 0..2 { output.put(fax_codes.end_of_line) }
  var count = Int(output.count)
  bits.pad(edit output.bytes, edit output.word, edit count)
  output.bytes
}

fn Output.put_row(edit self, above: [u8], row: [u8], width: Side) {
  require above.size == row.size == bitmap.row_size(width)

  var x = -1, is_black = false, change = run_end(row, false, 0, width)
  while x < width {
    // Looking no further than this keeps a busy row under a blank one quick.
    limit = min(change + max_shift + 1, width)
    near = next_change(above, is_black, x, limit)
    far = run_end(above, not is_black, near, limit)
    if far < change {
      @put(fax_codes.pass)
      x = far
    } else if (change - near).abs() <= max_shift {
      @put(fax_codes.vertical[change - near + max_shift])
      (x, is_black) = (change, not is_black)
      change = run_end(row, is_black, x, width)
    } else {
      end = run_end(row, not is_black, change, width)
      @put(fax_codes.horizontal)
      @put_run(is_black, change - max(x, 0))
      @put_run(not is_black, end - change)
      x = end
      change = run_end(row, is_black, x, width)
    }
  }
}

fn Output.put_run(edit self, is_black: Bool, length: Size) {
  var left = length
  while left >= run_step {
    multiple = min(left - left % run_step, max_multiple)
    @put(fax_codes.of_run(is_black, multiple))
    left -= multiple
  }

  @put(fax_codes.of_run(is_black, left))
}

// Reads one strip. If `is_reversed`, each byte's lowest bit comes first.
pub type Decoder { strip: [u8], is_reversed: Bool, position: Int = 0 }
  where 0 <= position <= 8 * strip.size

pub fn Decoder.new(strip: [u8], is_reversed: Bool) -> Decoder { Decoder { strip, is_reversed } }

// Returns the next bits, from the highest. Those past the end are zeros.
inline fn Decoder.ahead(self) -> u64 {
  word = word_at(@strip, @position >> 3)
  ordered = if @is_reversed { word.reverse_bits().swap_bytes() } else { word }
  ordered <<% (@position & 7)
}

inline fn Decoder.skip(edit self, size: CodeSize) fails Problem {
  if @position + size > 8 * @strip.size { fail :too_few_rows }
  @position += size
}

// Says why the next bits aren't a mode's code.
fn Decoder.problem(self) -> Problem {
  if fax_codes.uncompressed.begins(@ahead()) { return :uncompressed_mode }
  is_over = 8 * @strip.size - @position < 8 or fax_codes.end_of_line.begins(@ahead())
  if is_over { :too_few_rows } else { :wrong_code }
}

// Reads the next row. The one above a strip's first is blank.
pub fn Decoder.read_row(edit self, above: [u8], edit row: [u8], width: Side) fails Problem {
  require above.size == row.size == bitmap.row_size(width)
  claim never panics
  claim terminates

  row.fill(0)
  var x = -1, is_black = false
  while x < width {
    decreases 8 * @strip.size - @position

    mode = fax_codes.mode_at(@ahead()) else fail @problem()
    @skip(mode.size)
    start = max(x, 0)
    match mode.step {
      :pass => {
        end = run_end(above, not is_black, next_change(above, is_black, x, width), width)
        if end == width { fail :wrong_code }
        if is_black { ink(edit row, start, end) }
        x = end
      }
      :vertical(shift) => {
        change = next_change(above, is_black, x, width) + shift
        if change <= x { fail :wrong_code }
        if change > width { fail :wrong_length }
        if is_black { ink(edit row, start, change) }
        (x, is_black) = (change, not is_black)
      }
      :horizontal => {
        change = @read_run(is_black, start, width)
        end = @read_run(not is_black, change, width)

        // Readers disagree on whether an empty run is a change for the row below.
        if change == x or change == end < width { fail :wrong_code }
        if is_black { ink(edit row, start, change) } else { ink(edit row, change, end) }
        x = end
      }
    }
  }
}

// Returns where the run ends.
inline fn Decoder.read_run(edit self, is_black: Bool, start: Int, width: Side) -> Int
    fails Problem {
  require 0 <= start <= width
  claim if succeeds { start <= result <= width }

  var end = start
  loop {
    run = fax_codes.run_at(is_black, @ahead()) else fail :wrong_code
    @skip(run.size)
    end += run.length
    if end > width { fail :wrong_length }
    if run.length < run_step { return end }
  }
}

inline fn ink(edit row: [u8], start: Int, end: Int) {
  require 0 <= start <= end <= 8 * row.size

  if start == end { return }
  (first, last) = (start >> 3, (end - 1) >> 3)
  (head, tail) = (u8(0xff) >> (start & 7), u8(0xff) <<% (7 - ((end - 1) & 7)))
  if first == last {
    row[first] |= head & tail
  } else {
    row[first] |= head
    row[first + 1..last].fill(0xff)
    row[last] |= tail
  }
}
