// TIFFs for the tests of several modules. This shares no code with the program's own writer.
import ./tags { Fraction, Resolution, Tags, Unit }

// Another program wrote this. It's big-endian, and its pages are:
// 1. Group 4, with every length of run that has a code, in both colors.
// 2. PackBits in five strips, with zero as black, and orientation 6.
// 3. Group 4 in four strips, in the other fill order.
pub const three_pages: [u8] = embed "../test/golden/three-pages.tif"

// A tag's number, its type and its values. A rational takes two.
pub data Entry { tag: u16, kind: u16, values: List<u32> }

pub fn short(tag: u16, value: u32) -> Entry { Entry { tag, kind: 3, values: [value] } }
pub fn long(tag: u16, value: u32) -> Entry { Entry { tag, kind: 4, values: [value] } }

pub fn rational(tag: u16, numerator: u32, denominator: u32) -> Entry {
  Entry { tag, kind: 5, values: [numerator, denominator] }
}

pub data Draft { entries: List<Entry>, strips: List<List<u8>> }

// Returns a page that's uncompressed and has zero as white, until that's changed.
pub fn draft(width: u32, height: u32, take strips: List<List<u8>>) -> Draft {
  Draft { entries: [long(256, width), long(257, height), short(262, 0)], strips }
}

// Adds some entries, in place of any that have the same tags.
pub fn Draft.setting(self, entries: [Entry]) -> Draft {
  kept = @entries.filter(old_entry => entries.all(entry => entry.tag != old_entry.tag))
  Draft { entries: kept + copy entries, strips: @strips }
}

// Each page's strips come first, then its long values, and then its directory. So a file ends with
// the four bytes that say there's no next page.
pub fn file_of(drafts: [Draft], is_big_endian: Bool = false) -> List<u8> {
  var file = concat([if is_big_endian { "MM\u{0}*" } else { "II*\u{0}" }, [0; 4]]), link = 4
  for page in drafts {
    var offsets = Entry { tag: 273, kind: 4, values: [] }
    var sizes = Entry { tag: 279, kind: 4, values: [] }
    for strip in page.strips {
      offsets.values.push(u32(file.size))
      sizes.values.push(u32(strip.size))
      file.extend(strip)
    }

    entries = Draft { entries: [offsets, sizes], strips: [] }.setting(page.entries).entries
    var directory = number(entries.size, 2, is_big_endian)
    for entry in entries {
      size = match entry.kind {
        1 | 2 => 1
        3 => 2
        else => 4
      }

      values = entry.values.flat_map(value => number(value, size, is_big_endian))
      count = if entry.kind == 5 { entry.values.size / 2 } else { entry.values.size }
      directory += number(entry.tag, 2, is_big_endian) + number(entry.kind, 2, is_big_endian)
      directory += number(count, 4, is_big_endian)
      if values.size <= 4 {
        directory += values + List.filled(4 - values.size, u8(0))
      } else {
        directory += number(file.size, 4, is_big_endian)
        file.extend(values)
      }
    }

    file[link..link + 4].copy_from(number(file.size, 4, is_big_endian))
    file += directory + [0, 0, 0, 0]
    link = file.size - 4
  }

  file
}

fn number(value: Int, size: Int, is_big_endian: Bool) -> List<u8> {
  bytes = List.filled_by(size, i => u8.wrap(value >> (8 * i)))
  if is_big_endian { bytes.reversed() } else { bytes }
}

pub fn resolution(across: (u32, u32), down: (u32, u32), unit: Unit) -> Resolution {
  Resolution {
    across: Fraction { numerator: across.0, denominator: across.1 },
    down: Fraction { numerator: down.0, denominator: down.1 },
    unit,
  }
}
