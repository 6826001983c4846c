import crc
import ./samples { Density, SmallWidth }
import ./tiff { Compression }
import ./tiff_samples { Draft, draft, file_of, long, short, three_pages }

fn read(page: Draft) -> Original { decode(tiff.pages(file_of([page]))[0]) }

test "another program's pages are read exactly" {
  checksums_of_pbms = tiff.pages(three_pages).map(page => {
    var checksum = crc.crc32(0, pbm.header(page.width, page.height))
    decode(page).picture.write_rows(rows => { checksum = crc.crc32(checksum, rows) })
    checksum
  })

  expect checksums_of_pbms == [0xea0ff1a7, 0x8174dfec, 0x536c0b05]
}

// Some of these take several shelves.
type Height = Int where 1 <= it <= 80

fn compress(rows: [List<u8>], width: SmallWidth, compression: Compression) -> List<u8> {
  match compression {
    :uncompressed => rows.flatten()
    :pack_bits => rows.flat_map(row => row.chunks(3).list().flat_map(part => {
      is_repeat = part.size > 1 and part.all(byte => byte == part[0])
      if is_repeat {
        concat([[0x80, u8.wrap(1 - part.size), part[0]]])
      } else {
        concat([[u8(part.size - 1)], part])
      }
    }))
    :group4 => {
      var encoder = group4.Encoder(width), strip = List<u8>()
      encoder.add_rows(rows.flatten(), piece => strip.extend(piece))
      strip + encoder.finish()
    }
  }
}

test "a page has the same pixels and checksum however it's stored" (
  width: SmallWidth,
  height: Height,
  rows_per_strip: Height,
  density: Density,
  seed: u32,
  compression: Compression,
  is_zero_black: Bool,
  is_reversed: Bool,
  is_big_endian: Bool,
) {
  picture = samples.noise(width, height, density, seed)
  rows = List.filled_by(height, y => {
    picture.row(y)[..bitmap.row_size(width)].map(byte => if is_zero_black { ~byte } else { byte })
  })

  strips = rows.chunks(rows_per_strip).map(part => {
    compress(part, width, compression)
      .map(byte => if is_reversed { byte.reverse_bits() } else { byte })
  })

  page = draft(u32(width), u32(height), strips).setting([
    short(259, compression.number),
    short(262, u32(Int(is_zero_black))),
    short(266, u32(1 + Int(is_reversed))),
    short(278, u32(rows_per_strip)),
  ])
  expect decode(tiff.pages(file_of([page], is_big_endian))[0]) == samples.original(picture)
}

test "whatever follows a strip's last row is ignored, and so are spare strips" {
  expect read(draft(8, 1, [[1, 2], [3]])) == pbm.parse("P1 8 1 00000001")
}

test "a page with too few rows or strips is damaged" {
  expect read(draft(9, 2, [[1, 2, 3]])) fails Problem.too_few_rows
  expect read(draft(8, 2, [[1, 2]]).setting([short(278, 1)])) fails Problem.too_few_rows
  expect read(draft(8, 1, [])) fails Problem.too_few_rows
}

test "so is one whose strip leaves the file" {
  outside = long(each(273, 279), each(1000, 4_294_967_295))
  expect read(draft(8, 1, [[1]]).setting([outside])) fails Problem.outside_file
}

fn packed_bits(take strip: List<u8>) -> Draft {
  draft(16, 2, [strip]).setting([short(259, 32_773)])
}

test "each row of PackBits has to be whole" {
  expect read(packed_bits([0xff, 'a', 0x80, 1, 'b', 'c'])) == pbm.parse("P4 16 2\naabc")
  expect read(packed_bits([0xfd, 'a'])) fails Problem.wrong_length
  expect read(packed_bits([0xff, 'a', 2, 'b', 'c', 'd'])) fails Problem.wrong_length
  expect read(packed_bits([0xff, 'a', 1, 'b'])) fails Problem.too_few_rows
  expect read(packed_bits([0xff, 'a', 0xff])) fails Problem.too_few_rows
  expect read(packed_bits([0xff, 'a', 0x80, 0x80])) fails Problem.too_few_rows
}

test "Group 4's uncompressed mode is unsupported, or a wrong code if the page didn't allow it" {
  page = draft(8, 1, [[0b0000_0011, 0b1100_0000]]).setting([short(259, 4)])
  expect read(page) fails Problem.wrong_code
  expect read(page.setting([long(293, 2)])) fails Problem.other_compression
}
