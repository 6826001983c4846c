// Writes a little-endian TIFF, in which each page is a directory and then one strip of Group 4.
//
// A directory has its strip's size and the output may be a pipe, so every strip is measured first.
// Strips are kept while there's room, and the rest are coded again as they're written.
import ./bitmap { Side }
import ./tags { Tags }
import ./tiff { Compression }
import ./tiff_fields { Field, Kind, entry_size, header_size }

// The file would be too large for its own offsets.
pub type TooLarge {}

// `size` is that of the file so far, and `room` is how many more bytes of strips may be kept.
pub type TiffLayout {
  pages: List<PlacedPage> = [],
  size: u32 = header_size,
  room: Int,
  max_size: u32,
}

// Its directory is at `start`.
data PlacedPage {
  width: Side,
  height: Side,
  tags: Tags,
  start: u32,
  strip_start: u32,
  strip_size: u32,
  strip: List<u8>?,
} where start + head_size(tags) == strip_start

pub fn TiffLayout.new(room: Int, max_size: u32 = u32.max_value()) -> TiffLayout {
  TiffLayout { room, max_size }
}

// `code` passes on the page's strip, a piece at a time.
pub fn TiffLayout.add_page<E>(
  edit self,
  width: Side,
  height: Side,
  tags: Tags,
  code: fn(fn([u8]) fails TooLarge) fails E | TooLarge,
) fails E | TooLarge {
  // A directory has to be at an even offset.
  start = @offset(Int(@size) + @size % 2)
  strip_start = @offset(Int(start) + head_size(tags))
  var strip_size = u32(0), kept = List<u8>()
  code(piece => {
    strip_size = @offset(Int(strip_start) + strip_size + piece.size) - strip_start
    if strip_size <= @room { kept.extend(piece) }
  })

  @size = @offset(Int(strip_start) + strip_size)
  is_kept = strip_size <= @room
  if is_kept {
    @room -= strip_size
    kept.shrink_to_fit()
  }

  strip = if is_kept { some(kept) } else { none }
  @pages.push(PlacedPage { width, height, tags, start, strip_start, strip_size, strip })
}

fn TiffLayout.offset(self, at: Size) -> u32 fails TooLarge {
  if at > @max_size { fail TooLarge {} }
  u32(at)
}

// `code_again` has to pass on the same strip as before, for the page with that index.
pub fn TiffLayout.write<E>(
  self,
  add: fn([u8]) fails E,
  code_again: fn(Int, fn([u8]) fails E) fails E,
) fails E {
  add(concat(["II*\u{0}", u32(header_size).le_bytes()]))
  for i, page in @pages {
    next = @pages.get(i + 1)?.start else 0
    add(page.head(next))
    if page.strip is some(strip) { add(strip) } else { code_again(i, add) }
    if next != 0 and page.strip_size % 2 == 1 { add([0]) }
  }
}

const plain_entries = 11
const resolution_entries = 3
const fractions_size = 16

fn head_size(tags: Tags) -> Size {
  plain = 2 + plain_entries * entry_size + 4
  if tags.resolution is none {
    plain
  } else {
    plain + resolution_entries * entry_size + fractions_size
  }
}

// Returns its directory, and then any fractions.
fn PlacedPage.head(self, next: u32) -> List<u8> {
  claim result.size == head_size(@tags)

  var head = List<u8>()
  head.put_le16(
    if @tags.resolution is none { plain_entries } else { plain_entries + resolution_entries }
  )
  put_entry(edit head, :width, :long, u32(@width))
  put_entry(edit head, :height, :long, u32(@height))
  put_entry(edit head, :bits_per_sample, :short, 1)
  put_entry(edit head, :compression, :short, Compression.group4.number)
  put_entry(edit head, :photometric, :short, 0)
  put_entry(edit head, :fill_order, :short, 1)
  put_entry(edit head, :strip_offsets, :long, @strip_start)
  put_entry(edit head, :orientation, :short, @tags.orientation)
  put_entry(edit head, :samples_per_pixel, :short, 1)
  put_entry(edit head, :rows_per_strip, :long, u32(@height))
  put_entry(edit head, :strip_sizes, :long, @strip_size)
  resolution = @tags.resolution else {
    head.put_le32(next)
    return head
  }

  put_entry(edit head, :x_resolution, :rational, @strip_start - fractions_size)
  put_entry(edit head, :y_resolution, :rational, @strip_start - fractions_size / 2)
  put_entry(edit head, :resolution_unit, :short, resolution.unit.number)
  head.put_le32(next)
  head.put_le32(resolution.across.numerator)
  head.put_le32(resolution.across.denominator)
  head.put_le32(resolution.down.numerator)
  head.put_le32(resolution.down.denominator)
  head
}

// The field has one value. For a rational, `value` is its offset.
fn put_entry(edit head: List<u8>, field: Field, kind: Kind, value: u32) {
  claim head.size == (old head).size + entry_size

  head.put_le16(field.number)
  head.put_le16(kind.number)
  head.put_le32(1)
  head.put_le32(value)
}
