data Given { width: Side, height: Side, tags: Tags, strip: List<u8> }

fn file_of(all: [Given], room: Size, max_size: u32 = u32.max_value()) -> List<u8> {
  var layout = TiffLayout(room, max_size)
  for page in all {
    layout.add_page(page.width, page.height, page.tags, add => {
      for piece in page.strip.chunks(3) { add(piece) }
    })
  }

  expect layout.pages.sum(page => page.strip?.size else 0) <= room
  var file = List<u8>()
  layout.write(bytes => file.extend(bytes), (i, add) => add(all[i].strip))
  file
}

test "the pages read back, however many of their strips were kept" (
  first: Given,
  others: List<Given>,
  room: u8,
) {
  all = [first] + others
  file = file_of(all, room)
  expect file == file_of(all, 1 << 20) and file.starts_with("II")

  found = tiff.pages(file)
  expect found.size == all.size
  for i, page in found {
    strip = copy page.strip(0)
    expect Given { width: page.width, height: page.height, tags: page.tags, strip } == all[i]
    expect page.compression == :group4 and page.rows_per_strip == page.height
    expect not page.is_zero_black and not page.is_reversed
  }
}

test "a file is refused just if it would pass the limit" (first: Given, others: List<Given>) {
  all = [first] + others
  size = u32(file_of(all, 0).size)
  expect file_of(all, 0, size).size == size
  expect file_of(all, 0, size - 1) fails TooLarge {}
}

test "the limit is what a TIFF's offsets can reach" {
  megabyte = List.filled(1 << 20, u8(0))
  var layout = TiffLayout(0)
  layout.add_page(1, 1, Tags {}, add => for _ in 0..4095 { add(megabyte) })
  expect layout.add_page(1, 1, Tags {}, add => add(megabyte)) fails TooLarge {}
}
