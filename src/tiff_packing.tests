import ./tiff_samples { three_pages }
import ./pbm

test "each page is packed just as its PBM would be, and keeps its tags" {
  no_strokes = each(false, true)
  file = pack(copy three_pages, no_strokes)
  (given, packed) = (tiff.pages(three_pages), pages.open(file))
  expect packed.map(page => page.tags) == given.map(page => page.tags)
  for i, page in given {
    var picture = copy pbm.header(page.width, page.height).bytes
    tiff_strips.decode(page).picture.write_rows(rows => picture.extend(rows))
    original = pbm.parse(picture)
    expect packed[i].drawing
      == if no_strokes { packing.pack_without_strokes(original) } else { packing.pack(original) }
  }
}

test "an office's sheets are packed on all cores" {
  expect most_to_decode(20_000, 28_000) < 1 << 28
  expect most_to_pack(Bitmap.blank(4960, 7016)) < 1 << 25
}
