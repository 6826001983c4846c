// The format of a packed TIFF, or of a file that has been appended to. Its numbers have their
// lowest byte first.
//
//   4 bytes   "RDCP"
//   for each page, of which there's at least one:
//     2 bytes   its orientation
//     1 byte    its resolution's unit, or 0 if it has no resolution
//     16 bytes  the numerator and the denominator across, and then down, or zeros
//     8 bytes   the size of its drawing
//     its drawing, as a whole file of the kind that archive.stet describes
//   4 bytes   the CRC-32C of all that came before
//
// The checksum isn't the kind that ends each drawing, as that would be the same with any other
// drawing of the same size in its place.
import crc
import ./archive { Problem }
import ./formats
import ./tags { Resolution, Tags, Unit }

const signature = "RDCP"
const tags_size = 19
const head_size = tags_size + 8
const checksum_size = 4

// `drawing` is what the page would pack to as a PBM, in the format that it was packed in.
pub data PackedPage { tags: Tags, drawing: [u8] }

// The original may be thrown away, so the file is read back before it's returned.
pub fn bind(pages: [PackedPage]) -> List<u8> {
  require pages.size > 0
  claim reads_as(result, pages)

  // What's added doesn't depend on the drawings, and is under 40 bytes a page.
  claim result.size == 8 + 27 * pages.size + pages.sum(page => page.drawing.size)

  file = encode(pages)
  if not reads_as(file, pages) { panic("the packed file doesn't restore the pages") }
  file
}

// Returns one file with the pages of two. Their drawings are copied, and never opened.
pub fn join(earlier: [u8], later: [u8]) -> List<u8> fails Problem {
  // Any two files that open are joined, and nothing else is, so damage never gets a right checksum.
  claim succeeds == (open(earlier) returns _ and open(later) returns _)
  claim if open(earlier) returns first and open(later) returns second {
    succeeds
      and open(result) returns all
      and all == first + second
      and result.size <= 40 * all.size + all.sum(page => page.drawing.size)
  }

  bind(open(earlier) + open(later))
}

fn reads_as(file: [u8], pages: [PackedPage]) -> Bool {
  found = open(file) catch _ { return false }
  found == pages
}

fn encode(pages: [PackedPage]) -> List<u8> {
  var file = copy signature.bytes
  file.reserve(pages.sum(page => head_size + page.drawing.size) + checksum_size)
  for page in pages {
    put_tags(edit file, page.tags)
    file.put_le64(u64(page.drawing.size))
    file.extend(page.drawing)
  }

  file.put_le32(crc.crc32c(0, file))
  file
}

fn put_tags(edit file: List<u8>, kept: Tags) {
  claim file.size == (old file).size + tags_size

  file.put_le16(kept.orientation)
  resolution = kept.resolution else return file.grow_by(tags_size - 2, 0)
  file.push(resolution.unit.number)
  file.put_le32(resolution.across.numerator)
  file.put_le32(resolution.across.denominator)
  file.put_le32(resolution.down.numerator)
  file.put_le32(resolution.down.denominator)
}

pub fn is_bound(file: [u8]) -> Bool { file.starts_with(signature) }

// Whether a file's first bytes are those of a packed file, in any format.
pub fn has_signature(file: [u8]) -> Bool { is_bound(file) or formats.of_drawing(file) is not none }

// Returns the pages of any packed file, without opening their drawings. A packed PBM is one page.
pub fn open(file: [u8]) -> List<PackedPage> fails Problem {
  claim never panics
  claim if succeeds { result.size > 0 and has_right_checksum(file) }

  if not is_bound(file) {
    _ = archive.check(file)
    return [PackedPage { tags: Tags {}, drawing: file }]
  }

  if file.size <= signature.size + checksum_size { fail :damaged }
  content = file[..file.size - checksum_size]
  if crc.crc32c(0, content) != file.load_le32(content.size) { fail :damaged }

  var pages = List<PackedPage>(), rest = content[signature.size..]
  while not rest.is_empty() {
    page = first_page(rest) else fail :damaged
    pages.push(page)
    rest = rest[head_size + page.drawing.size..]
  }

  pages
}

spec fn has_right_checksum(file: [u8]) -> Bool {
  if file.size < 8 { return false }
  content = file[..file.size - 4]
  file.le32(content.size)
    == if file.starts_with("RDCP") { crc.crc32c(0, content) } else { crc.crc32(0, content) }
}

fn first_page(bytes: [u8]) -> PackedPage? {
  size = try Size.of(try bytes.le64(tags_size))
  drawing = try bytes.slice(head_size, head_size + size)
  resolution = if bytes[2] == 0 {
    none
  } else {
    some(Resolution {
      unit: try Unit.numbered(bytes[2]),
      across: try tags.fraction(bytes.load_le32(3), bytes.load_le32(7)),
      down: try tags.fraction(bytes.load_le32(11), bytes.load_le32(15)),
    })
  }

  PackedPage { tags: Tags { orientation: bytes.load_le16(0), resolution }, drawing }
}
