// A few rows of a picture, laid out for drawing on. It's small enough to stay in a core's cache as
// it moves down the picture.
import masks
import ./bitmap { Side }
import ./strokes { Slope, slope_bits }

pub const max_rows = 64

// Ink is searched for in blocks of this many bytes.
const block = 256

type Stride = Int where 16 <= it <= 1 << 29

// It holds the rows from `top` to before `bottom`. A pixel's place is its bit's number in `bytes`.
// Rows are padded, and there's a spare one at each end, so every pixel has places all around it.
pub type Strip {
  pub readonly width: Side,
  pub readonly stride: Stride,
  pub readonly top: Row = 0,
  pub readonly bottom: Row = 0,
  pub bytes: List<u8>,
}
  where stride == bitmap.stride(width) + 8
    and 0 <= bottom - top <= max_rows
    and (bottom - top + 4) * stride + block <= bytes.size

// A row of a picture, or the one after its last.
pub type Row = Int where 0 <= it <= bitmap.max_side

// Whether it has room for any strip of a part of a picture that's this high.
pub fn Strip.fits(self, height: Int) -> Bool {
  (height.clamp(0, max_rows) + 4) * @stride + block <= @bytes.size
}

// Makes a strip that can be moved over a picture of this size.
pub fn Strip.new(width: Side, height: Side) -> Strip {
  claim result.width == width and result.fits(height)
  claim never panics

  stride = bitmap.stride(width) + 8
  Strip { width, stride, bytes: List.filled((min(height, max_rows) + 4) * stride + block, u8(0)) }
}

// Clears the strip, and has it hold as many rows as it can from `top` to before `limit`.
pub fn Strip.move_to(edit self, top: Row, limit: Row) {
  require top <= limit, @fits(limit - top)
  claim never panics

  (@top, @bottom) = (top, min(top + max_rows, limit))
  @bytes.fill(0)
}

// Returns a row without its padding.
pub fn Strip.row(self, y: Int) -> [u8] { @bytes[@row_start(y)..][..bitmap.row_size(@width)] }

// Returns a row that's padded to whole words.
pub fn Strip.padded_row(self, y: Int) -> [u8] { @bytes[@row_start(y)..][..bitmap.stride(@width)] }

// Flips each pixel where another strip of the same size has ink.
pub simd fn Strip.flip_by(edit self, other: Strip) {
  require other.bytes.size == @bytes.size

  for i, byte in other.bytes { @bytes[i] ^= byte }
}

// Counts the pixels of ink that are on another strip's, or straight above or below it.
pub simd fn Strip.count_near(self, other: Strip) -> Int {
  require other.bytes.size == @bytes.size

  var count = 0
  for at in @row_start(@top)..@row_start(@bottom) by 8 {
    near = other.bytes.load_le64(at - @stride)
      | other.bytes.load_le64(at)
      | other.bytes.load_le64(at + @stride)
    count += (@bytes.load_le64(at) & near).count_ones()
  }

  count
}

pub simd fn Strip.flip_row(edit self, y: Int, pixels: [u8]) {
  require @top <= y < @bottom, pixels.size == bitmap.row_size(@width)
  claim never panics

  start = @row_start(y)
  for i, byte in pixels { @bytes[start + i] ^= byte }
}

// Returns where a row starts in `bytes`.
pub inline fn Strip.row_start(self, y: Int) -> Int { (y - @top + 2) * @stride }

pub inline fn Strip.place(self, x: Int, y: Int) -> Int { 8 * @row_start(y) + x }

// Returns 1 for ink, and else 0.
pub inline fn Strip.pixel(self, place: Int) -> u8 { (@bytes[place >> 3] >> (7 - (place & 7))) & 1 }

pub inline fn Strip.flip(edit self, place: Int) { @bytes[place >> 3] ^= u8(0x80) >> (place & 7) }

// Inks a row from `left` to before `right`, as far as that's within the picture.
pub inline fn Strip.ink_run(edit self, y: Int, left: Int, right: Int) {
  @combine(@place(0, y), max(left, 0), min(right, @width), (word, run) => word | run)
}

// Inks a run in each of some rows. The first is `size` long from `left`, and each of the others is
// `slope` further on. Those are in the units of a slope, and the ends are rounded down.
pub inline fn Strip.ink_slanted(
  edit self,
  top: Int,
  bottom: Int,
  left: Int,
  size: Int,
  slope: Slope,
) {
  proved require @top <= top < bottom <= @bottom
  proved require left.abs() <= 1 << 61 and 0 <= size <= 1 << 61
  claim never panics

  last = left + slope * (bottom - top)
  is_inside = min(left, last) >= 0 and (max(left, last) + size) >> slope_bits <= @width
  if not is_inside or not (0 <= size < 55 << slope_bits) {
    for y in top..bottom {
      start = left + slope * (y - top)
      @ink_run(y, start >> slope_bits, (start + size) >> slope_bits)
    }

    return
  }

  var start = left, row = @row_start(top)
  step = @stride
  edit bytes = @bytes[..]
  for y in top..bottom {
    invariant start == left + slope * (y - top) and row == (y - @top + 2) * step

    prove min(left, last) <= start <= max(left, last)

    // Both ends are measured from the start of a byte, and are within a word of it.
    within = start & ((8 << slope_bits) - 1)
    (first, end) = (within >> slope_bits, (within + size) >> slope_bits)
    run = (u64.max_value() >> first) ^ (u64.max_value() >> end)
    at = row + (start >> (slope_bits + 3))
    bytes.store_le64(at, bytes.load_le64(at) | run.swap_bytes())
    (start, row) = (start + slope, row + step)
  }
}

pub inline fn Strip.flip_run(edit self, y: Int, left: Int, right: Int) {
  @combine(@place(0, y), left, right, (word, run) => word ^ run)
}

// One word holds 56 pixels, wherever in a byte they start.
inline fn Strip.combine(edit self, row: Int, left: Int, right: Int, f: fn(u64, u64) -> u64) {
  var x = left
  while x < right {
    run = ~(u64.max_value() >> min(right - x, 56)) >> (x & 7)
    at = (row + x) >> 3
    @bytes.store_be64(at, f(@bytes.load_be64(at), run))
    x += 56
  }
}

// Lists the place where each run of ink starts and the one after its end, in order, and returns how
// many there are. `places` only ever grows, and the rest of it means nothing.
pub simd fn Strip.find_runs(self, edit places: List<Int>) -> Size {
  var starts = 0, ends = 1
  for first in @row_start(@top)..@row_start(@bottom) by block {
    words = @bytes[first..first + block]
    var inked = u64(masks.bitmask_x32(k => words.load_le64(8 * k) != 0))
    while inked != 0 {
      at = first + 8 * masks.first_set_bit(inked)
      inked = masks.clear_first_set_bit(inked)
      if places.size < starts + 80 { places.grow_to(2 * starts + 80, 0) }
      word = @bytes.load_be64(at)
      before = (word >> 1) | (u64(@bytes[at - 1]) <<% 63)
      after = (word <<% 1) | u64(@bytes[at + 8] >> 7)
      starts = list_bits(edit places, starts, 2, word & ~before, 8 * at)
      ends = list_bits(edit places, ends, 2, word & ~after, 8 * at + 1)
    }
  }

  starts
}

// Writes the place of each set bit to the items `step` apart from `next` on, and returns the next
// free one. The first two are written whether or not they're there, which saves a branch that's
// hard to predict.
pub inline fn list_bits(
  edit places: [Int],
  next: Int,
  step: Int,
  bits: u64,
  first_place: Int,
) -> Int {
  end = next + step * bits.count_ones()
  var rest = bits, at = next
  loop {
    for _ in 0..2 {
      skipped = rest.leading_zeros()
      places[at] = first_place + skipped
      rest &= (u64.max_value() >> 1) >> (skipped & 63)
      at += step
    }

    if at >= end { return end }
  }
}
