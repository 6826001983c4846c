import ./bitmap { Bitmap }
import ./tiff_samples { resolution }

test "every page comes back in order, with its tags" (
  first: (Tags, List<u8>),
  others: List<(Tags, List<u8>)>,
) {
  all = [first] + others
  given = all.map(each => PackedPage { tags: each.0, drawing: each.1 })
  file = bind(given)
  expect open(file) == given
  expect file.size <= given.sum(page => page.drawing.size + 40)
}

test "a packed PBM is one page with no resolution, if its checksum is right" {
  file = archive.encode(Bitmap.blank(9, 2), [])
  expect open(file) == [PackedPage { tags: Tags {}, drawing: file }]
  expect open(file[..file.size - 1]) fails :damaged
  expect open("P4 8 1\na") fails :not_packed
}

fn two_pages(first: [u8], second: [u8]) -> List<u8> {
  sideways = Tags { orientation: 6, resolution: resolution((300, 1), (237, 2), :centimeter) }
  bind([
    PackedPage { tags: sideways, drawing: first },
    PackedPage { tags: Tags {}, drawing: second },
  ])
}

test "a file is refused if any bit is flipped, or if it's cut short or added to" {
  file = two_pages("one", "two")
  for at in 0..file.size {
    expect open(file[..at]) fails _
    for bit in 0..8 {
      var flipped = copy file
      flipped[at] ^= u8(1) << bit
      expect open(flipped) fails _
    }
  }

  expect open(file + [0]) fails :damaged
}

test "the checksum notices drawings that have changed places" {
  (a, b) = (archive.encode(Bitmap.blank(9, 2), []), archive.encode(Bitmap.blank(2, 9), []))
  (right, swapped) = (two_pages(a, b), two_pages(b, a))
  expect open(concat([swapped[..swapped.size - 4], right[right.size - 4..]])) fails :damaged
}

fn sealed(take content: List<u8>) -> List<u8> {
  content.put_le32(crc.crc32c(0, content))
  content
}

test "a right checksum doesn't excuse no pages, a part of one, or a meaningless resolution" {
  file = two_pages("one", "two")
  var content = copy file[..file.size - 4]
  expect open(sealed(copy content[..each(4, 5, content.size - 1)])) fails :damaged

  (at, byte) = each((6, u8(4)), (11, u8(0)))
  content[at] = byte
  expect open(sealed(content)) fails :damaged
}

test "the check rejects another order, and other tags" {
  (a, b) = (
    PackedPage { tags: Tags {}, drawing: "a" },
    PackedPage { tags: Tags { orientation: 3 }, drawing: "a" },
  )
  file = bind([a, b])
  expect not reads_as(file, [b, a]) and not reads_as(file, [a, a]) and not reads_as(file, [a])
}

test "a joined file has the pages of one file, and then those of the other" (
  first: (Tags, List<u8>),
  others: List<(Tags, List<u8>)>,
  last: (Tags, List<u8>),
  place: u8,
) {
  all = [first] + others + [last]
  given = all.map(each => PackedPage { tags: each.0, drawing: each.1 })
  cut = 1 + Int(place) % (given.size - 1)
  file = join(bind(given[..cut]), bind(given[cut..]))
  expect open(file) == given
  expect file.size <= given.sum(page => page.drawing.size + 40)
}

test "a packed PBM is joined at either end, and takes no tags from the other pages" {
  (single, several) = (archive.encode(Bitmap.blank(9, 2), []), two_pages("one", "two"))
  page = PackedPage { tags: Tags {}, drawing: single }
  expect open(join(single, several)) == [page] + open(several)
  expect open(join(several, single)) == open(several) + [page]
  expect open(join(single, single)) == [page, page]
}

test "joining never gives damage a right checksum" {
  single = archive.encode(Bitmap.blank(9, 2), [])
  file = each(single, two_pages("one", "two"))
  for at in 0..file.size {
    var flipped = copy file
    flipped[at] ^= 1
    expect join(flipped, single) fails _
    expect join(file[..at], single) fails _
  }
}
