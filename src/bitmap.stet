// A black-and-white picture, at one bit for each pixel.
import ./strip { Strip }

// This is the limit that Netpbm puts on a PBM's width and height.
pub const max_side = (1 << 31) - 1

pub type Side = Int where 1 <= it <= max_side

// A set bit is ink, and a byte's highest bit is its leftmost pixel, as in PBM. Each row is padded
// with blank pixels to whole words of 64, so that blank paper can be passed a word at a time.
pub type Bitmap { pub readonly width: Side, pub readonly height: Side, bytes: List<u8> }

// Returns the number of bytes that hold a row's pixels.
pub fn row_size(width: Side) -> Size { (width + 7) / 8 }

// Returns the number of bytes in a row with its padding.
pub fn stride(width: Side) -> Size { (width + 63) / 64 * 8 }

pub fn Bitmap.blank(width: Side, height: Side) -> Bitmap {
  Bitmap { width, height, bytes: List.filled(stride(width) * height, u8(0)) }
}

// Returns a row with its padding.
pub fn Bitmap.row(self, y: Int) -> [u8] { @bytes[y * stride(@width)..(y + 1) * stride(@width)] }

// Replaces a row. Any bits after its last pixel are ignored.
pub fn Bitmap.set_row(edit self, y: Int, pixels: [u8]) {
  require pixels.size == row_size(@width)

  start = y * stride(@width)
  @bytes[start..start + pixels.size].copy_from(pixels)
  @bytes[start + pixels.size - 1] &= u8(0xff) <<% (pixels.size * 8 - @width)
}

pub fn Bitmap.contains(self, x: Int, y: Int) -> Bool { 0 <= x < @width and 0 <= y < @height }

// The paper around the picture is blank.
pub fn Bitmap.is_ink(self, x: Int, y: Int) -> Bool {
  @contains(x, y) and @bytes[y * stride(@width) + x / 8] & (u8(0x80) >> (x % 8)) != 0
}

pub fn Bitmap.set_ink(edit self, x: Int, y: Int) {
  require @contains(x, y)

  @bytes[y * stride(@width) + x / 8] |= u8(0x80) >> (x % 8)
}

// Counts the squares of 32 pixels that have any ink, in some rows that start at a whole square.
pub fn Bitmap.inked_tiles(self, top: Int, bottom: Int) -> Int {
  var count = 0
  for first in top..bottom by 32 {
    for at in 0..stride(@width) by 4 {
      var ink = u32(0)
      for y in first..min(first + 32, bottom) { ink |= @row(y).load_le32(at) }
      count += Int(ink != 0)
    }
  }

  count
}

// Flips each of a strip's pixels where the picture has ink.
pub fn Bitmap.flip_onto(self, edit strip: Strip) {
  for y in strip.top..strip.bottom {
    start = strip.row_start(y)
    for i, byte in @row(y) { strip.bytes[start + i] ^= byte }
  }
}

// Visits each run of ink in a row, with its first pixel and the one after its last.
pub inline fn Bitmap.each_run(self, y: Int, visit: fn(Int, Int)) {
  row = @row(y)
  var start = 0, last_pixel = u64(0)
  for at in 0..row.size by 8 {
    word = row.load_be64(at)
    var changes = word ^ ((word >> 1) | (last_pixel <<% 63))
    last_pixel = word & 1
    while changes != 0 {
      bit = u64(1) << (63 - changes.leading_zeros())
      x = 8 * at + changes.leading_zeros()
      if word & bit != 0 { start = x } else { visit(start, x) }
      changes ^= bit
    }
  }

  if last_pixel != 0 { visit(start, @width) }
}

// Swaps rows and columns. This takes time only for the ink.
pub fn Bitmap.transposed(self) -> Bitmap {
  var turned = Bitmap.blank(@height, @width)
  for y in 0..@height {
    @each_run(y, (start, end) => {
      for x in start..end { turned.set_ink(y, x) }
    })
  }

  turned
}

// Returns the run of ink through a pixel as `each_run` would, though it may leave out any part
// that's more than 64 pixels away.
pub inline fn Bitmap.run_around(self, x: Int, y: Int) -> (Int, Int) {
  row = @row(y)
  (word, bit) = (x / 64 * 8, x % 64)
  here = row.load_be64(word)
  var before = (~(here >> (63 - bit))).trailing_zeros(), after = (~(here <<% bit)).leading_zeros()
  if before == bit + 1 and word > 0 { before += (~row.load_be64(word - 8)).trailing_zeros() }
  if after == 64 - bit and word + 8 < row.size {
    after += (~row.load_be64(word + 8)).leading_zeros()
  }

  (x + 1 - before, x + after)
}
