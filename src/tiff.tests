import random
import ./tiff_samples {
  Draft, Entry, draft, file_of, long, rational, resolution, short, three_pages,
}

fn small() -> Draft { draft(8, 1, [[0x55]]) }

fn tags_with(entries: [Entry]) -> Tags {
  file = file_of([small().setting(entries)], each(false, true))
  pages(file)[0].tags
}

// Returns what's wrong with a file whose second page has these entries.
fn problem_with(entries: [Entry]) -> Problem? {
  file = file_of([small(), small().setting(entries), small()], each(false, true))
  _ = pages(file) catch refusal {
    expect refusal.page == 2
    return refusal.problem
  }

  none
}

test "another program's pages are found" {
  all = pages(three_pages)
  expect all.map(page => (page.width, page.height)) == [(5403, 216), (403, 301), (701, 500)]
  expect all.map(page => page.tags.orientation) == [1, 6, 1]
  expect all[1].tags.resolution == resolution((118, 1), (237, 2), :centimeter)
  expect all[2].tags.resolution is none
}

test "a resolution is exact, and in inches unless it says otherwise" {
  both: List<Entry> = [rational(282, 600, 2), rational(283, 4_294_967_295, 7)]
  expect tags_with(both).resolution == resolution((600, 2), (4_294_967_295, 7), :inch)
  expect tags_with(both + [short(296, 1)]).resolution?.unit == :relative
  expect tags_with([short(282, 72), long(283, 96)]).resolution
    == resolution((72, 1), (96, 1), :inch)
}

test "a page has no resolution if a fraction is missing or has a zero" {
  good = rational(282, 300, 1)
  other = each(short(296, 3), rational(283, 0, 1), rational(283, 300, 0), short(296, 9))
  expect tags_with([good, other]) == Tags {}
}

test "gray, color, tiles and other compressions are unsupported" {
  expect problem_with([each(short(258, 8), short(277, 3), short(262, 3))]) == :gray_or_color
  expect problem_with([short(322, 16), short(323, 16)]) == :tiles
  expect problem_with([short(259, each(0, 2, 3, 5, 8))]) == :other_compression
  expect pages(each("II+\u{0}", "MM\u{0}+")) fails Refusal { page: none, problem: :big_tiff }
}

test "a page with tag 330 is unsupported, whatever the tag holds" (
  first: Entry,
  more: List<Entry>,
) {
  children = ([first] + more).map(entry => Entry { ..entry, tag: 330 })
  expect (problem_with(children)?.message else "").starts_with("is unsupported")
}

test "of a child directory and a tag with two values, the one that's listed first is named" {
  (child, twice) = (long(330, 8), [short(262, 0), short(262, 1)])
  expect problem_with([child, twice[0], twice[1]]) == :child_directory
  expect problem_with([twice[0], twice[1], child]) == :bad_field
}

test "any other tag that isn't known is dropped" {
  for tag in u16(0)..=u16.max_value() {
    if tag == 330 or tiff_fields.Field.all.any(field => field.number == tag) { continue }
    expect pages(file_of([small().setting([long(tag, 8)])])).size == 1
  }
}

test "a side has to be one that a drawing can have" {
  tag = each(u16(256), 257)
  expect problem_with([long(tag, 0)]) == :zero_side
  expect problem_with([long(tag, 1 << 31)]) == :long_side
  expect problem_with([long(tag, (1 << 31) - 1)]) is none
}

test "nothing that's needed is guessed" {
  expect problem_with([
    each(
      short(266, 3),
      short(278, 0),
      long(274, 1 << 16),
      rational(256, 8, 1),
      Entry { tag: 256, kind: 11, values: [8] },
      Entry { tag: 256, kind: 3, values: [8, 9] },
      Entry { tag: 262, kind: 3, values: [] },
    ),
  ]) == :bad_field
  expect problem_with([short(262, 0), short(262, 1)]) == :bad_field
  expect problem_with([rational(282, 1, 1), rational(283, 1, 1), short(296, 4)]) == :bad_field
  unsure = Draft { ..small(), entries: [long(256, 8), long(257, 1)] }
  expect pages(file_of([unsure])) fails Refusal { page: 1, problem: :missing_field }
}

test "a tag that's dropped may point anywhere, and one that's needed may not" {
  // This makes the last entry a thousand rationals.
  tag = each(u16(270), 283)
  var file = file_of([small().setting([rational(282, 1, 1), rational(tag, 1, 1)])])
  file.store_le32(file.size - 12, 1000)
  if tag == 270 {
    expect pages(file).size == 1
  } else {
    expect pages(file) fails Refusal { page: 1, problem: :outside_file }
  }
}

test "a needed tag whose type isn't read is unclear, even if it also leads out of the file" {
  var file = file_of([small().setting([Entry { tag: 274, kind: each(2, 9, 16, 99), values: [1] }])])
  file.store_le32(file.size - 12, 1000)
  expect pages(file) fails Refusal { page: 1, problem: :bad_field }
}

test "a file with no pages, or whose pages loop or leave it, is damaged" {
  expect pages(file_of([])) fails Refusal { page: none, problem: :no_pages }
  expect pages("II*\u{0}") fails Refusal { page: none, problem: :outside_file }

  var file = file_of([small(), small()])
  expect pages(file[..file.size - 1]) fails Refusal { page: 2, problem: :outside_file }
  file.store_le32(file.size - 4, file.load_le32(4))
  expect pages(file) fails Refusal { page: 3, problem: :looping }
  file.store_le32(file.size - 4, u32(file.size))
  expect pages(file) fails Refusal { page: 3, problem: :outside_file }
}

test "so is one whose pages share most of a directory" {
  // The second page begins two bytes before the first one's second entry, and has all the rest.
  page = small().setting([long(273, 8), long(279, 1)])
  var file = file_of([Draft { ..page, entries: [long(999, 5 << 16)] + page.entries }])
  file.store_le32(file.size - 4, file.load_le32(4) + 12)
  expect pages(file) fails Refusal { page: 2, problem: :looping }
}

// Each type of value that TIFF or BigTIFF has, with its size.
const types = [
  (1, 1),
  (2, 1),
  (3, 2),
  (4, 4),
  (5, 8),
  (6, 1),
  (7, 1),
  (8, 2),
  (9, 4),
  (10, 8),
  (11, 4),
  (12, 8),
  (13, 4),
  (16, 8),
  (17, 8),
  (18, 8),
]

fn words(numbers: [Int]) -> List<u8> { numbers.flat_map(n => copy u32(n).le_bytes()[..]) }

fn entry_of(tag: Int, kind: Int, count: Int, value: Int) -> List<u8> {
  words([tag + (kind << 16), count, value])
}

// Returns a TIFF whose directories, strips and values are in any order, and which ends with the
// last of them. Each page has two strips, and may need only one. Its pixels, and the tag that's
// dropped, begin as a drawing does.
fn scattered(seed: u32) -> List<u8> {
  var rng = random.new(seed)
  (page_count, parts_per_page) = (rng.between(1, 3), 6)
  var places = List.filled_by(page_count * parts_per_page, i => 8 + 100 * i)
  rng.shuffle(edit places)
  decoy = ["P4 ", "II*\u{0}"][rng.below(2)].repeat(25).into_bytes()
  var parts = List<List<u8>>()
  for page in 0..page_count {
    at = places[page * parts_per_page..]
    (kind, size) = types[rng.below(types.size)]
    (count, length) = (rng.between(5, 9), rng.between(1, 9))
    directory = concat([
      [7, 0],
      entry_of(256, 4, 1, 8),
      entry_of(257, 4, 1, rng.between(1, 2)),
      entry_of(262, 4, 1, 0),
      entry_of(273, 4, 2, at[1]),
      entry_of(278, 4, 1, 1),
      entry_of(279, 4, 2, at[2]),
      entry_of(rng.between(400, 65_535), kind, count, at[3]),
      words([at.get(parts_per_page) else 0]),
    ])
    parts += [directory, words(at[4..6]), words([length, length]), copy decoy[..count * size]]
    parts += List.filled(2, copy decoy[..length])
  }

  var file = concat(["II*\u{0}", words([places[0]])])
  for i, part in parts {
    file.grow_to(places[i] + part.size, 0)
    file[places[i]..][..part.size].copy_from(part)
  }

  file
}

fn has_more_after(file: [u8]) -> Bool {
  _ = pages(file) catch refusal {
    expect refusal.page is none and refusal.message().contains("more after")
    return true
  }

  false
}

test "a TIFF is refused just when a drawing follows it, whichever of its parts is last" (
  seed: u32,
) {
  file = scattered(seed)
  for gap in ["", "\u{0}", " \t\r\n\u{0}\u{b}\u{c}\u{0}"] {
    for start in ["II*\u{0}", "MM\u{0}*", "II+\u{0}", "MM\u{0}+", "P1\n", "P4 ", "P4\r", "P1\t"] {
      expect has_more_after(concat([file, gap, start]))
    }

    for start in ["", "II*", "MM*\u{0}", "P4", "P4#\n", "P1\u{0}", "P5\n", "on P4 paper"] {
      expect not has_more_after(concat([file, gap, start]))
    }
  }
}

test "a dropped tag that leads out of the file doesn't hide a drawing" {
  // This changes the last entry's count or its offset.
  var file = file_of([small().setting([rational(270, 1, 1)])])
  file.store_le32(file.size - each(12, 8), u32.max_value())
  expect not has_more_after(file) and has_more_after(file + file)
}

test "nor does a spare strip that does" {
  file = file_of([
    small().setting([
      Entry { tag: 273, kind: 4, values: [8, 8] },
      Entry { tag: 279, kind: 4, values: [1, 1000] },
    ]),
  ])
  expect not has_more_after(file) and has_more_after(file + file)
}
