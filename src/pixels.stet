// Codes a picture a row at a time, predicting each pixel from those near it and from the
// redrawn strokes. The first format coded everything this way, and the others code only some bands.
//
// Where nothing nearby suggests ink, one flag stands for a whole row, a word of 64 pixels or a byte
// of 8. So blank paper costs almost no time and no space.
import ./bitmap { Side }
import ./canvas { Canvas, level_bits, margin }
import ./prediction { Counter, Mixer }
import ./range_coder { Channel }
import ./strip { Row }
import ./strokes { Stroke }

// Each kind of context has its own part of one table of counters. These are where they start.
const row_flags = 0
const word_flags = row_flags + 2
const byte_flags = word_flags + 4
const first_ink = byte_flags + 16
const small_contexts = first_ink + 8
const medium_contexts = small_contexts + (1 << 7)
const guided_medium_contexts = medium_contexts + (1 << 15)
const large_contexts = guided_medium_contexts + (1 << 15)
const level_contexts = large_contexts + (1 << hash_bits)
const level_pixel_contexts = level_contexts + (1 << (level_bits + 4))
const edge_contexts = level_pixel_contexts + (1 << (level_bits + 7))
const counter_count = edge_contexts + (1 << hash_bits)
const hash_bits = 18

pub type RowCoder {
  pub readonly width: Side,
  rows: [List<u8>; 4],  // The row that's being coded, and then the three above it.
  canvas: Canvas,
  counters: List<Counter>,
  plain_mixer: Mixer<3>,
  guided_mixers: [Mixer<5>; 2],  // The first is for pixels near a stroke's end.
}
  claim @canvas.width == @width and @counters.size == counter_count
  claim every i in 0..4 { @rows[i].size == bitmap.stride(@width) + 2 * margin }

// The first row that it codes is `top`.
pub fn RowCoder.new(width: Side, strokes: [Stroke], top: Row = 0) -> RowCoder {
  claim result.width == width
  claim never panics

  blank = List.filled(bitmap.stride(width) + 2 * margin, u8(0))
  RowCoder {
    width,
    rows: [blank, blank, blank, blank],
    canvas: Canvas(width, strokes, top),
    counters: prediction.counters(counter_count),
    plain_mixer: Mixer<3>.new(),
    guided_mixers: [Mixer<5>.new(); 2],
  }
}

// Returns the row that was coded last, without padding.
pub fn RowCoder.row(self) -> [u8] { @rows[0][margin..margin + bitmap.row_size(@width)] }

// Codes the next row. `source` is that row with its padding. A reader ignores what it holds.
pub fn RowCoder.code_row(edit self, edit channel: any Channel, source: [u8]) {
  require source.size == bitmap.stride(@width)

  for i in reverse 1..4 { @rows.swap(i, i - 1) }
  @rows[0].fill(0)
  @canvas.draw_row()

  if @canvas.rows[0].is_blank and not has_ink(@rows[1]) {
    context = Int(has_ink(@rows[2]))
    if not @counters[row_flags + context].code(edit channel, has_ink(source)) { return }
  }

  for at in 0..source.size by 8 { @code_word(edit channel, source, at) }
}

simd fn has_ink(row: [u8]) -> Bool {
  var ink = u8(0)
  for byte in row { ink |= byte }
  ink != 0
}

// Codes the 64 pixels that start at a byte of the row.
fn RowCoder.code_word(edit self, edit channel: any Channel, source: [u8], start: Int) {
  proved require 0 <= start
    and start + 8 <= bitmap.stride(@width)
    and source.size == bitmap.stride(@width)
  claim never panics

  here = margin + start
  above = @rows[1].load_be64(here - 1) | @rows[1].load_be64(here + 1)
  is_quiet = above | @canvas.rows[0].reached.load_be64(here) == 0 and @rows[0][here - 1] == 0
  if is_quiet {
    context = Int(@rows[1].load_be64(here + 8) != 0) * 2 + Int(@rows[2].load_be64(here) != 0)
    if not @counters[word_flags + context].code(edit channel, source.load_le64(start) != 0) {
      return
    }
  }

  var is_ink_due = is_quiet
  for at in start..min(start + 8, bitmap.row_size(@width)) {
    byte = @code_byte(edit channel, source[at], at, is_ink_due)
    @rows[0][margin + at] = byte
    if byte != 0 { is_ink_due = false }
  }
}

// Codes 8 pixels, and returns them. `is_ink_due` says that a word's flag has promised some ink.
inline fn RowCoder.code_byte(
  edit self,
  edit channel: any Channel,
  source: u8,
  at: Int,
  is_ink_due: Bool,
) -> u8 {
  proved require 0 <= at < bitmap.row_size(@width)
  claim never panics

  // Each of these has the byte before this one, this one, and the next two.
  here = margin + at
  above = [@rows[1].load_be32(here - 1), @rows[2].load_be32(here - 1), @rows[3].load_be32(here - 1)]
  var left = u32(@rows[0][here - 1])

  // A byte is quiet if there's no ink within three pixels before it or above it, and no stroke.
  is_quiet = above[0] & 0x07ff_e000 == 0 and left & 0x07 == 0 and @canvas.rows[0].reached[here] == 0
  if is_quiet {
    context = if is_ink_due {
      8 + at % 8
    } else {
      Int(above[0] & 0x1fff != 0) * 4 + Int(above[1] & 0x00ff_0000 != 0) * 2 + Int(left != 0)
    }

    if not @counters[byte_flags + context].code(edit channel, source != 0) { return 0 }
  }

  count = min(8, @width - at * 8)
  var is_first_due = is_quiet
  for i in 0..count {
    bit = source & (u8(0x80) >> i) != 0
    is_ink = if is_first_due {
      @counters[first_ink + i].code(edit channel, bit)
    } else {
      @code_pixel(edit channel, 8 * at + i, Neighbors(left, above, i), bit)
    }

    if is_ink { is_first_due = false }
    left = (left <<% 1) | u32(Int(is_ink))
  }

  u8.wrap(left <<% (8 - count))
}

inline fn RowCoder.code_pixel(
  edit self,
  edit channel: any Channel,
  x: Int,
  near: Neighbors,
  bit: Bool,
) -> Bool {
  proved require 0 <= x < @width
  claim never panics

  level = Int(@canvas.rows[0].levels[margin + x])
  first = if level == 0 {
    medium_contexts + near.medium()
  } else {
    level_pixel_contexts + (level << 7) + near.small()
  }

  // Most pixels are well inside or outside the ink, and one counter is enough for them.
  if @counters[first].is_sure() { return @counters[first].code(edit channel, bit) }

  if level == 0 {
    places = [first, small_contexts + near.small(), large_contexts + near.large()]
    return @plain_mixer.code(edit channel, edit @counters, places, bit)
  }

  places = [
    first,
    guided_medium_contexts + near.medium(),
    large_contexts + near.large(),
    level_contexts + (level << 4) + @misfit(x, near),
    edge_contexts + @edge(x, near),
  ]

  @guided_mixers[level & 1].code(edit channel, edit @counters, places, bit)
}

// Says how much ink the redrawing has lately missed near a pixel, and how much it has made up. That
// shows which way the real edge has strayed.
inline fn RowCoder.misfit(self, x: Int, near: Neighbors) -> Int {
  proved require 0 <= x < @width
  claim 0 <= result < 16
  claim never panics

  (at, shift) = (margin + (x >> 3) - 1, 15 - (x & 7))
  drawn = Neighbors {
    left: @canvas.rows[0].ink.load_be32(at) >> (shift + 9),
    up1: @canvas.rows[1].ink.load_be32(at) >> shift,
    up2: @canvas.rows[2].ink.load_be32(at) >> shift,
    up3: 0,
  }.wide()

  real = near.wide()
  min((real & ~drawn).count_ones(), 3) * 4 + min((drawn & ~real).count_ones(), 3)
}

// A hash of the pixel's level, with the levels and colors of the pixels before and above it.
inline fn RowCoder.edge(self, x: Int, near: Neighbors) -> Int {
  // The neighbors' levels lose their lowest two bits, so that each context is seen more often.
  before = @canvas.rows[0].levels.load_le16(margin + x - 1) & 0x3f3c
  above = @canvas.rows[1].levels[margin + x] & 0x3c
  hash(Int(before) | (Int(above) << 16) | (Int(near.left & 1) << 24) | (around(near.up1, 1) << 25))
}

// The pixels around the one that's being coded. The lowest bit of `left` is the pixel before it. In
// each row above, bit 8 is the pixel straight over it.
data Neighbors { left: u32, up1: u32, up2: u32, up3: u32 }

inline fn Neighbors.new(left: u32, above: [u32; 3], i: Int) -> Neighbors {
  shift = 15 - i
  Neighbors { left, up1: above[0] >> shift, up2: above[1] >> shift, up3: above[2] >> shift }
}

// Returns the pixels of a row above that are within `reach` of straight over.
inline fn around(row: u32, reach: Int) -> Int { Int(row >> (8 - reach)) & ((2 << (2 * reach)) - 1) }

// The nearest 7 pixels.
inline fn Neighbors.small(self) -> Int {
  Int(@left & 7) | (around(@up1, 1) << 3) | (around(@up2, 0) << 6)
}

// The nearest 15 pixels.
inline fn Neighbors.medium(self) -> Int {
  Int(@left & 15) | (around(@up1, 2) << 4) | (around(@up2, 2) << 9) | (around(@up3, 0) << 14)
}

// The 18 pixels within four to the left, and within three across in the two rows above.
inline fn Neighbors.wide(self) -> u32 {
  (@left & 15) | u32(around(@up1, 3) << 4) | u32(around(@up2, 3) << 11)
}

// A hash of the nearest 35 pixels.
inline fn Neighbors.large(self) -> Int {
  all = Int(@left & 255)
    | (around(@up1, 5) << 8)
    | (around(@up2, 4) << 19)
    | (around(@up3, 3) << 28)
  hash(all)
}

inline fn hash(context: Int) -> Int {
  claim 0 <= result < 1 << hash_bits

  Int((u64.wrap(context) *% 0x9e37_79b9_7f4a_7c15) >> (64 - hash_bits))
}
