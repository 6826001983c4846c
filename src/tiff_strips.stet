// Reads the pixels of a TIFF's page.
import ./bitmap { Bitmap, Shelf, tile_side }
import ./checksums
import ./group4
import ./pbm { Original }
import ./tiff { TiffPage }
import ./tiff_fields { Problem }

// Only a shelf's worth of rows is ever in memory, besides the tiles that have ink.
pub fn decode(page: TiffPage) -> Original fails Problem {
  claim never panics
  claim terminates
  claim if succeeds {
    result.picture.width == page.width and result.picture.height == page.height
  }

  (width, height, step) = (page.width, page.height, bitmap.row_size(page.width))
  var rows = List.filled(min(tile_side, height) * step + bitmap.slack, u8(0))
  var above = List.filled(step, u8(0)), strip = StripReader(page, 0)
  var shelves = List<Shelf>(), checksum = u64(0)
  for i in 0..height.ceil_div(tile_side) {
    count = min(tile_side, height - i * tile_side)
    for k in 0..count {
      y = i * tile_side + k
      if y % page.rows_per_strip == 0 {
        strip = StripReader(page, u32(y / page.rows_per_strip))
        above.fill(0)
      }

      strip.read_row(page, edit above, edit rows[k * step..][..step])
    }

    if page.is_zero_black {
      for edit byte in rows { byte = ~byte }
    }

    shelves.push(Shelf(rows, step, count, width))
    checksum = checksums.add_rows(checksum, width, rows[..count * step])
  }

  Original { picture: Bitmap(width, height, shelves), checksum }
}

// What's left of a strip.
type StripReader = uncompressed([u8]) | pack_bits([u8]) | group4(group4.Decoder)

fn StripReader.new(page: TiffPage, number: u32) -> StripReader fails Problem {
  bytes = page.strip(number)
  match page.compression {
    :uncompressed => :uncompressed(bytes)
    :pack_bits => :pack_bits(bytes)
    :group4 => :group4(group4.Decoder(bytes, page.is_reversed))
  }
}

// Group 4 keeps the row that it read last in `above`.
fn StripReader.read_row(edit self, page: TiffPage, edit above: [u8], edit row: [u8]) fails Problem {
  require above.size == row.size == bitmap.row_size(page.width)

  match edit self {
    :uncompressed(rest) => {
      copy_bytes(edit row, rest.slice(0, row.size) else fail :too_few_rows, page.is_reversed)
      rest = rest[row.size..]
    }
    :pack_bits(rest) => rest = rest[unpack_bits(rest, page.is_reversed, edit row)..]
    :group4(decoder) => {
      decoder.read_row(above, edit row, page.width) catch problem {
        fail match problem {
          :uncompressed_mode if page.may_leave_group4 => Problem.other_compression
          :uncompressed_mode | :wrong_code => Problem.wrong_code
          :wrong_length => Problem.wrong_length
          :too_few_rows => Problem.too_few_rows
        }
      }

      above.copy_from(row)
    }
  }
}

// Reads a row of PackBits, and returns the number of bytes that it took.
fn unpack_bits(input: [u8], is_reversed: Bool, edit row: [u8]) -> Size fails Problem {
  claim if succeeds { result <= input.size }

  var at = 0, filled = 0
  while filled < row.size {
    decreases input.size - at

    head = Int(i8.wrap(in_order(input.get(at) else fail :too_few_rows, is_reversed)))
    at += 1
    if head == -128 { continue }

    count = head.abs() + 1
    if count > row.size - filled { fail :wrong_length }
    bytes = input.slice(at, at + if head < 0 { 1 } else { count }) else fail :too_few_rows
    edit run = row[filled..][..count]
    if head < 0 {
      run.fill(in_order(bytes[0], is_reversed))
    } else {
      copy_bytes(edit run, bytes, is_reversed)
    }

    (at, filled) = (at + bytes.size, filled + count)
  }

  at
}

inline fn copy_bytes(edit to: [u8], from: [u8], is_reversed: Bool) {
  require to.size == from.size

  for i, byte in from { to[i] = in_order(byte, is_reversed) }
}

// The fill order is that of a strip's own bytes, however it's compressed.
inline fn in_order(byte: u8, is_reversed: Bool) -> u8 {
  if is_reversed { byte.reverse_bits() } else { byte }
}
