// Redraws strokes a row at a time. The copy is shaded: each pixel has a level, which says how far
// it is inside or outside the nearest edge, since that's what tells how sure to be of it.
import ./bitmap { Side }
import ./shapes { Sweep, reach }
import ./strip
import ./strokes { Stroke }

// Each row has this many spare items on both sides, so that its ends need no special case.
pub const margin = 8

// A level is 0 where no stroke reaches. Otherwise it's twice the grade of the pixel's depth, plus
// 1 unless the pixel is near the stroke's end.
pub const level_bits = 6

// Grades are closest together at the edge, where the chance of ink changes fastest.
const grade_limits = [0, 3, 7, 14, 24, 40, 60, 88, 124, 170, 240]
const grades = List.filled_by(2 * reach + 1, i => u8(grade(i - reach)))

fn grade(depth: Int) -> Int {
  if depth >= 0 {
    grade_limits.size + grade_limits.count(limit => depth >= limit)
  } else {
    1 + grade_limits.count(limit => -depth <= limit)
  }
}

pub data Row {
  levels: List<u8>,
  reached: List<u8>,  // A bit for each pixel that has a level.
  ink: List<u8>,      // A bit for each pixel that's inside a stroke.
  is_blank: Bool = true,
}

// Whether it has room for a row that's this wide.
pub fn Row.fits(self, width: Side) -> Bool {
  stride = bitmap.stride(width)
  @levels.size == 8 * stride + 2 * margin
    and @reached.size == stride + 2 * margin
    and @ink.size == stride + 2 * margin
}

fn Row.new(width: Side) -> Row {
  stride = bitmap.stride(width)
  Row {
    levels: List.filled(8 * stride + 2 * margin, u8(0)),
    reached: List.filled(stride + 2 * margin, u8(0)),
    ink: List.filled(stride + 2 * margin, u8(0)),
  }
}

fn Row.clear(edit self, width: Side) {
  proved require @fits(width)
  claim @fits(width)
  claim never panics

  if @is_blank { return }
  for at in 0..bitmap.stride(width) by 8 {
    if @reached.load_le64(margin + at) == 0 { continue }
    @levels[margin + 8 * at..][..64].fill(0)
    @reached.store_le64(margin + at, 0)
    @ink.store_le64(margin + at, 0)
  }

  @is_blank = true
}

// Where strokes overlap, the one that a pixel is deepest in decides its level.
inline fn Row.paint(edit self, x: Int, depth: Int, is_tip: Bool) {
  if depth < -reach { return }
  level = 2 * grades[min(depth, reach) + reach] + u8(Int(not is_tip))
  @levels[margin + x] = max(@levels[margin + x], level)
  bit = u8(0x80) >> (x & 7)
  @reached[margin + (x >> 3)] |= bit
  @ink[margin + (x >> 3)] |= if depth >= 0 { bit } else { 0 }
  @is_blank = false
}

pub type Canvas {
  pub readonly width: Side,
  sweep: Sweep,
  pub readonly rows: [Row; 3],  // The current row, and then the two above it.
}
  claim @rows[0].fits(@width) and @rows[1].fits(@width) and @rows[2].fits(@width)

pub fn Canvas.new(width: Side, strokes: [Stroke], top: strip.Row = 0) -> Canvas {
  claim result.width == width
  claim never panics

  Canvas { width, sweep: Sweep(strokes, top), rows: [Row(width), Row(width), Row(width)] }
}

pub fn Canvas.draw_row(edit self) {
  claim never panics

  for i in reverse 1..3 { @rows.swap(i, i - 1) }
  edit row = @rows[0]
  row.clear(@width)
  @sweep.next_row(@width, (x, depth, is_tip) => row.paint(x, depth, is_tip))
}

// Returns the current row in black and white, without padding.
pub fn Canvas.ink(self) -> [u8] { @rows[0].ink[margin..margin + bitmap.row_size(@width)] }
