// The format of a packed drawing:
//
//   4 bytes   "RDC3"
//   varints   the width and the height, in LEB128
//   a section the strokes, range-coded, or nothing if there are none
//   for each band, from the top:
//     a varint  the number of strips that it takes
//     a section its pixels, range-coded
//   4 bytes   the CRC-32 of all that came before, lowest byte first
//
// A section is a varint and that many bytes. The second format began with "RDC2", and coded a band
// another way. The first began with "RDC1", and between its height and its checksum had one
// range-coded stream, of the strokes and then the pixels. formats.stet lists all three.
import crc
import leb128
import parallel
import ./bands { Band, Sketch }
import ./bitmap { Bitmap, Side, tile_side }
import ./canvas { Canvas }
import ./checksums
import ./description
import ./formats { BandedFormat, Format, signature_size }
import ./pieces { Redrawing }
import ./pixels { RowCoder }
import ./range_coder { Decoder, Encoder }
import ./strip { Strip, max_rows }
import ./strokes { Stroke }
import ./wide_coder

const checksum_size = 4

// This many bands are decoded at a time.
const batch_size = 4

pub table Problem | message: Str {
  not_packed      | "it isn't a packed drawing"
  damaged         | "it's damaged"
}

// Any strokes will do, since they only affect the size.
pub fn encode(picture: Bitmap, strokes: [Stroke]) -> List<u8> {
  // A file is at least as large as its bands are.
  spec parts = bands.plan(picture)
  spec drawn = Sketch(strokes)
  claim every band in parts { bands.encode(picture, band, drawn) returns _ }
  claim result.size >= parts.sum(band => bands.encode(picture, band, drawn).size)

  (plan, sketch) = (bands.plan(picture), Sketch(strokes))
  sections = parallel.filled_by(plan.size + 1, i => {
    if i < plan.size { bands.encode(picture, plan[i], sketch) } else { describe(strokes) }
  })

  seal(formats.current, picture.width, picture.height, join(plan, sections))
}

// `sections` has one for each band, and then the strokes.
fn join(plan: [Band], sections: [List<u8>]) -> List<u8> {
  require sections.size == plan.size + 1
  claim result.size >= sections[..plan.size].sum(section => section.size)

  var body = List<u8>()
  put_section(edit body, sections[plan.size])
  for i, band in plan {
    leb128.put(edit body, u64(band.strip_count()))
    put_section(edit body, sections[i])
  }

  body
}

// Whether coding a picture with no strokes would surely take more bytes than a file does. Each band
// is coded only until it has passed its share of the file, so a no may be wrong.
pub fn beats_no_strokes(file: [u8], picture: Bitmap) -> Bool {
  claim if result and encode(picture, []) returns plain { file.size < plain.size }

  packed = open(file) catch _ { return false }
  :in_bands(coded) = packed.pixels else return false
  plan = bands.plan(picture)
  if coded.size != plan.size { return false }

  // A band with few strokes may not reach its share, so the others go a little past theirs.
  total = 1 + coded.sum(each => Int(each.body.size))
  sizes = parallel.filled_by(plan.size, i => {
    share = i128(file.size) * coded[i].body.size / total
    bands.least_size(picture, plan[i], Int(share + share / 50))
  })

  file.size < sizes.sum(size => Int(size))
}

fn describe(strokes: [Stroke]) -> List<u8> {
  if strokes.is_empty() { return [] }
  var encoder = Encoder()
  description.write(edit encoder, strokes)
  encoder.finish()
}

fn put_section(edit body: List<u8>, section: [u8]) {
  leb128.put(edit body, u64(section.size))
  body.extend(section)
}

fn seal(format: Format, width: Side, height: Side, body: [u8]) -> List<u8> {
  var file = copy format.signature.bytes
  leb128.put(edit file, u64(width))
  leb128.put(edit file, u64(height))
  file.extend(body)
  file.put_le32(crc.crc32(0, file))
  file
}

// A packed drawing whose checksum is right, and which has been read as far as its pixels.
pub type Archive {
  format: Format,
  pub readonly width: Side,
  pub readonly height: Side,
  pub readonly strokes: List<Stroke>,
  pixels: CodedPixels,
}

// What's still to be decoded. A stream's decoder has just read the strokes.
type CodedPixels = in_bands(List<CodedBand>) | in_one_stream(Decoder)

// A band, with all that a core needs to know of its bytes to decode them.
data CodedBand { format: BandedFormat, band: Band, body: [u8] }

// Checks a file's signature and checksum, and reads nothing else.
pub fn check(file: [u8]) -> Format fails Problem {
  format = formats.of_drawing(file) else fail :not_packed
  if file.size < signature_size + checksum_size { fail :damaged }
  content = file[..file.size - checksum_size]
  if crc.crc32(0, content) != file.load_le32(content.size) { fail :damaged }
  format
}

pub fn open(file: [u8]) -> Archive fails Problem {
  claim never panics
  claim if succeeds {
    file.size >= 8 and file.le32(file.size - 4) == crc.crc32(0, file[..file.size - 4])
  }

  format = check(file)
  content = file[..file.size - checksum_size]
  var at = signature_size
  width = read_side(content, edit at) else fail :damaged
  height = read_side(content, edit at) else fail :damaged
  if format == :first {
    var decoder = Decoder(content[at..])
    strokes = description.read(edit decoder) else fail :damaged
    return Archive { format, width, height, strokes, pixels: :in_one_stream(decoder) }
  }

  section = read_section(content, edit at) else fail :damaged
  strokes = read_strokes(section) else fail :damaged
  coded = read_bands(content, format, at, width, height) else fail :damaged
  Archive { format, width, height, strokes, pixels: :in_bands(coded) }
}

// Returns more bytes than it could take to unpack or redraw a file, whatever follows its header.
pub fn most_memory(file: [u8]) -> Int {
  claim never panics

  // A forged page may have no signature. All of it may then be strokes, as in the first format.
  format = formats.of_drawing(file) else :first
  var at = signature_size
  width = read_side(file, edit at) else return 0
  height = read_side(file, edit at) else return 0
  strokes = if format == :first { file } else { read_section(file, edit at) else file }

  // In each band of a batch, every pixel of a row may be an edge, and every tile may have ink.
  bands = 1024 * width + 64 * height + min(width * height / 2, 1 << 28)
  (1 << 25) + bands + most_per_byte_of_strokes(format) * min(strokes.size, 1 << 40)
}

// A byte has room for at most 20 of a hatch's rules, and in the third format each band may have a
// shape for each.
table most_per_byte_of_strokes(format: Format) -> u16 {
  :first or :second => 8192
  :third            => 32_768
}

fn read_side(content: [u8], edit at: Int) -> Side? { Side.of(try leb128.read(content, edit at)) }

fn read_section(content: [u8], edit at: Int) -> [u8]? {
  size = try Size.of(try leb128.read(content, edit at))
  section = try content.slice(at, at + size)
  at += size
  section
}

fn read_strokes(section: [u8]) -> List<Stroke>? {
  if section.is_empty() { return [] }
  var decoder = Decoder(section)
  strokes = try description.read(edit decoder)
  if decoder.is_at_end() { strokes } else { none }
}

fn read_bands(
  content: [u8],
  format: BandedFormat,
  start: Int,
  width: Side,
  height: Side,
) -> List<CodedBand>? {
  var coded = List<CodedBand>(), at = start, top: Size = 0
  while top < height {
    strips = try read_side(content, edit at)
    if strips > min(bands.max_strips(width), (height - top).ceil_div(max_rows)) { return none }
    band = Band { top, bottom: min(top + strips * max_rows, height) }
    body = try read_section(content, edit at)
    if body.size % wide_coder.word_size != 0 { return none }
    coded.push(CodedBand { format, band, body })
    top = band.bottom
  }

  if at == content.size { coded } else { none }
}

// Passes on the rows from the top, one or more at a time. Only a few bands are ever in memory, or
// if `is_frugal`, only one.
pub fn Archive.write_rows<E>(self, add: fn([u8]) fails E, is_frugal: Bool = false)
    fails Problem | E {
  claim never panics

  match @pixels {
    :in_one_stream(start) => {
      var decoder = start, coder = RowCoder(@width, @strokes)
      unknown = List.filled(bitmap.stride(@width), u8(0))
      for _ in 0..@height {
        coder.code_row(edit decoder, unknown)
        if decoder.has_overrun() { fail Problem.damaged }
        add(coder.row())
      }

      if not decoder.is_at_end() { fail Problem.damaged }
    }
    :in_bands(coded) => @each_band(coded, is_frugal, (_, rows) => rows.write_rows(add))
  }
}

// Passes on the number and the rows of each band in turn.
inline fn Archive.each_band<E>(
  self,
  coded: [CodedBand],
  is_frugal: Bool,
  visit: fn(Int, Bitmap) fails E,
) fails Problem | E {
  sketch = Sketch(@strokes)
  at_once = if is_frugal { 1 } else { batch_size }
  for first in 0..coded.size by at_once {
    batch = coded[first..min(first + at_once, coded.size)]
    for i, part in unpack_batch(batch, @width, sketch) {
      visit(first + i, part else fail Problem.damaged)
    }
  }
}

fn unpack_batch(batch: [CodedBand], width: Side, sketch: Sketch) -> List<Bitmap?> {
  claim result.size == batch.size
  claim every i in 0..batch.size {
    result[i] == bands.unpack(batch[i].body, batch[i].format, width, batch[i].band, sketch)
  }

  parallel.map(batch, each => bands.unpack(each.body, each.format, width, each.band, sketch))
}

// Passes on each row of the strokes alone, as the file's format redraws them.
pub fn Archive.each_redrawn_row<E>(self, visit: fn([u8]) fails E) fails E {
  claim never panics

  if @format == :first {
    var canvas = Canvas(@width, @strokes)
    for _ in 0..@height {
      canvas.draw_row()
      visit(canvas.ink())
    }

    return
  }

  all = pieces.of_strokes(@strokes)
  var redrawing = Redrawing(all, 0, @height), strip = Strip(@width, @height)
  for top in 0..@height by max_rows {
    strip.move_to(top, @height)
    redrawing.draw(edit strip)
    for y in top..strip.bottom { visit(strip.row(y)) }
  }
}

// Whether it's in bands, and unpacks to just this picture. This goes the way that
// `write_rows` does, and the rows that come out have to have the given CRC-64.
pub fn Archive.restores(self, picture: Bitmap, checksum: u64) -> Bool {
  claim if result { @holds(picture) }

  :in_bands(coded) = @pixels else return false
  if @width != picture.width or @height != picture.height { return false }

  var done = 0, top = 0, sum = u64(0)
  @each_band(coded, false, (number, rows) => {
    invariant 0 <= done <= coded.size and top == end_of(coded, done)
    invariant every i in 0..done { @holds_band(coded, i, picture) }

    band = coded[number].band
    if number != done or band.top != top { fail Problem.damaged }
    if rows.shelves != picture.shelves_of(band.top, band.bottom) { fail Problem.damaged }
    (done, top) = (done + 1, band.bottom)
    rows.write_rows(part => { sum = checksums.add(sum, part) })
  }) catch _ {
    return false
  }

  done == coded.size and top == @height and sum == checksum
}

// Whether its bands go from the top of a picture to the bottom, and each decodes to what's there.
pub spec fn Archive.holds(self, picture: Bitmap) -> Bool {
  @width == picture.width
    and @height == picture.height
    and @pixels is :in_bands(coded)
    and end_of(coded, coded.size) == picture.height
    and every i in 0..coded.size { @holds_band(coded, i, picture) }
}

spec fn Archive.holds_band(self, coded: [CodedBand], i: Int, picture: Bitmap) -> Bool {
  band = coded[i].band
  band.top == end_of(coded, i)
    and bands.unpack(coded[i].body, coded[i].format, @width, band, Sketch(@strokes)) is some(rows)
    and picture.shelves.slice(band.top / tile_side, band.bottom.ceil_div(tile_side)) is some(part)
    and rows.shelves == part
}

// Returns the row where the first few bands end.
spec fn end_of(coded: [CodedBand], count: Int) -> Int {
  if count == 0 { 0 } else { coded[count - 1].band.bottom }
}
