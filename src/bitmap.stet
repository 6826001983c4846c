// A black-and-white picture. It's kept in square tiles, and only those with ink take any room.
import masks
import ./strip { Strip }

// This is the limit that Netpbm puts on a PBM's width and height.
pub const max_side = (1 << 31) - 1

pub type Side = Int where 1 <= it <= max_side

const tile_bits = 5
pub const tile_side = 1 << tile_bits

// A set bit is ink, and a word's highest bit is its leftmost pixel, as in PBM. The top row comes
// last, so that a column's highest bit is its top pixel.
pub type Tile = [u32; tile_side]

// A row of tiles. The first of `tiles` is blank, and `columns` says where each of the others is.
// `numbers` has each column's place in `tiles`, or nothing if they're all blank.
pub type Shelf {
  pub readonly tiles: List<Tile>,
  pub readonly columns: List<u32>,
  numbers: List<u32>,
}
  claim @tiles.size == @columns.size + 1 and @columns.all(column => column < @numbers.size)

// Returns a number of columns that has all of its tiles.
pub fn Shelf.across(self) -> Size { @numbers.size }

// Whether all of its tiles are within a picture that's this wide.
pub fn Shelf.fits(self, width: Side) -> Bool { @across() <= (width + tile_side - 1) / tile_side }

pub type Bitmap {
  pub readonly width: Side,
  pub readonly height: Side,
  pub readonly shelves: List<Shelf>,
} where shelves.size == (height + tile_side - 1) / tile_side
  claim @shelves.all(shelf => shelf.fits(@width))

// Returns the number of bytes that hold a row's pixels.
pub fn row_size(width: Side) -> Size { (width + 7) / 8 }

// Returns the number of bytes in a row that's padded to whole words of 64 pixels.
pub fn stride(width: Side) -> Size { (width + 63) / 64 * 8 }

// Rows are read and written four bytes at a time, so the last has to be followed by this many.
pub const slack = 3

pub fn Shelf.blank() -> Shelf { Shelf { tiles: [[0; tile_side]], columns: [], numbers: [] } }

// Takes the pixels from rows that start `step` bytes apart. Any bits after a row's last pixel are
// ignored.
pub simd fn Shelf.new(bytes: [u8], step: Size, count: Size, width: Side) -> Shelf {
  require 1 <= count <= tile_side, (count - 1) * step + row_size(width) + slack <= bytes.size
  claim result.fits(width)
  claim never panics

  across = (width + tile_side - 1) / tile_side
  var merged = List.filled(4 * across, u8(0))
  for y in 0..count {
    row = bytes[y * step..][..merged.size]
    for i in 0..merged.size { merged[i] |= row[i] }
  }

  last_mask = u32.max_value() <<% (across * tile_side - width)
  merged.store_be32(merged.size - 4, merged.load_be32(merged.size - 4) & last_mask)
  var numbers = List.filled(across, u32(0)), columns = List.filled(across, u32(0)), inked = 0
  for column in 0..across {
    invariant every k in 0..across { columns[k] < across }

    has_ink = Int(merged.load_le32(4 * column) != 0)
    columns[inked] = u32(column)
    inked += has_ink
    numbers[column] = u32(inked * has_ink)
  }

  if inked == 0 { return Shelf.blank() }
  var tiles = List.filled(inked + 1, [u32(0); tile_side])
  for i, column in columns[..inked] {
    mask = if column == across - 1 { last_mask } else { u32.max_value() }
    edit tile = tiles[i + 1]
    for y in 0..count {
      tile[tile_side - 1 - y] = bytes.load_be32(y * step + 4 * Int(column)) & mask
    }
  }

  Shelf { tiles, columns: copy columns[..inked], numbers }
}

// Flips each pixel of some rows that start `step` bytes apart, where the shelf has ink in its
// rows from `first` on.
pub simd fn Shelf.flip_onto(self, edit bytes: [u8], step: Size, first: Size, count: Size) {
  require 1 <= count <= tile_side - first, (count - 1) * step + 4 * @across() <= bytes.size
  claim never panics

  for i, column in @columns {
    tile = @tiles[i + 1]
    for y in 0..count {
      at = y * step + 4 * Int(column)
      bytes.store_le32(at, bytes.load_le32(at) ^ tile[tile_side - 1 - first - y].swap_bytes())
    }
  }
}

// Returns a column's place in `tiles`. The paper on either side is blank.
pub inline fn Shelf.number(self, column: Int) -> Int { Int(@numbers.get(column) else 0) }

// Returns a row of a tile if `is_steep`, and else a column.
pub inline fn line_of(tile: Tile, is_steep: Bool, along: Int) -> u32 {
  within = along & (tile_side - 1)
  if is_steep { return tile[tile_side - 1 - within] }
  masks.bitmask_x32(k => i32.wrap(tile[k] <<% within) < 0)
}

pub fn Bitmap.new(width: Side, height: Side, take shelves: List<Shelf>) -> Bitmap {
  require shelves.size == (height + tile_side - 1) / tile_side
  proved require shelves.all(shelf => shelf.fits(width))

  Bitmap { width, height, shelves }
}

pub fn Bitmap.blank(width: Side, height: Side) -> Bitmap {
  Bitmap(width, height, List.filled((height + tile_side - 1) / tile_side, Shelf.blank()))
}

// Takes the pixels from rows as a raw PBM has them.
pub fn Bitmap.of_rows(width: Side, height: Side, rows: [u8]) -> Bitmap {
  require rows.size == row_size(width) * height

  step = row_size(width)
  Bitmap(width, height, List.filled_by((height + tile_side - 1) / tile_side, i => {
    count = min(tile_side, height - i * tile_side)
    Shelf(concat([rows[i * tile_side * step..][..count * step], [0; slack]]), step, count, width)
  }))
}

// Passes on the rows as a raw PBM has them, a shelf at a time, or a few if they're very long.
pub fn Bitmap.write_rows<E>(self, add: fn([u8]) fails E) fails E {
  claim never panics

  step = row_size(@width)
  at_once = if step < 1 << 15 { tile_side } else { 4 }
  var rows = List.filled(min(@height, at_once) * step + slack, u8(0)), is_clear = false
  for i, shelf in @shelves {
    size = min(tile_side, @height - i * tile_side)
    for first in 0..size by at_once {
      count = min(at_once, size - first)
      if not is_clear { rows.fill(0) }
      shelf.flip_onto(edit rows, step, first, count)
      is_clear = shelf.columns.is_empty()
      add(rows[..count * step])
    }
  }
}

// Returns a row that's padded to whole words.
pub fn Bitmap.row(self, y: Int) -> List<u8> {
  var row = List.filled(stride(@width), u8(0))
  for at in 0..row.size by 4 { row.store_be32(at, @line(true, y, at / 4)) }
  row
}

// Flips each of a strip's pixels where the picture has ink.
pub fn Bitmap.flip_onto(self, edit strip: Strip) {
  step = strip.stride
  for y in strip.top..strip.bottom by tile_side {
    (start, count) = (strip.row_start(y), min(tile_side, strip.bottom - y))
    @shelves[y / tile_side].flip_onto(edit strip.bytes[start..], step, 0, count)
  }
}

// Returns the shelves of some rows that start at one.
pub fn Bitmap.shelves_of(self, top: Int, bottom: Int) -> [Shelf] {
  @shelves[top / tile_side..bottom.ceil_div(tile_side)]
}

// Counts the tiles that have any ink, in some rows that start at a shelf.
pub fn Bitmap.inked_tiles(self, top: Int, bottom: Int) -> Int {
  @shelves_of(top, bottom).sum(shelf => Int(shelf.columns.size))
}

// Estimates how often the color changes along the rows of an inked tile, from two rows of each.
pub simd fn Bitmap.edges_per_tile(self, top: Int, bottom: Int) -> Int {
  var changes = 0
  for shelf in @shelves_of(top, bottom) {
    for tile in shelf.tiles {
      for row in [tile[8], tile[25]] { changes += ((row ^ (row >> 1)) <<% 1).count_ones() }
    }
  }

  changes * (tile_side / 2) / max(@inked_tiles(top, bottom), 1)
}

// Returns the pixels of a row if `is_steep`, and else of a column, in the tile that's so many
// across. The paper around the picture is blank.
inline fn Bitmap.line(self, is_steep: Bool, along: Int, across: Int) -> u32 {
  (row, column) = if is_steep { (along >> tile_bits, across) } else { (across, along >> tile_bits) }
  shelf = @shelves.get(row) else return 0
  line_of(shelf.tiles[shelf.number(column)], is_steep, along)
}

pub inline fn Bitmap.is_ink(self, x: Int, y: Int) -> Bool {
  (@line(true, y, x >> tile_bits) <<% (x & (tile_side - 1))) >> 31 == 1
}

// Returns the first pixel and the one after the last, of the run of ink that crosses a steep or a
// flat stroke. It's the run through a pixel, or else through the one after it. The ends are equal
// if there's none, and may leave out any part that's more than 47 pixels away.
pub inline fn Bitmap.run_at(self, is_steep: Bool, along: Int, across: Int) -> (Int, Int) {
  first = (across - tile_side / 2) >> tile_bits
  pixels = (u64(@line(is_steep, along, first)) <<% 32) | @line(is_steep, along, first + 1)

  // Both counts start from the gap between the two pixels.
  gap = ((across - tile_side / 2) & (tile_side - 1)) + tile_side / 2 + 1
  var before = (~(pixels >> (64 - gap))).trailing_zeros()
  var after = (~(pixels <<% gap)).leading_zeros()
  if before == gap {
    before += (~@line(is_steep, along, first - 1)).trailing_zeros()
  }

  if after == 64 - gap {
    after += (~@line(is_steep, along, first + 2)).leading_zeros()
  }

  (across + 1 - before, across + 1 + after)
}
