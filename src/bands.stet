// Codes a picture in bands of rows, which don't depend on each other, so that each core can take
// one. For each strip of a band, the strokes are redrawn, the pixels along their borders are coded,
// and then the outlines of whatever is still wrong. A band of fine texture is coded pixel by pixel.
import ./bitmap { Bitmap, Shelf, Side, tile_side }
import ./borders { BorderCoder }
import ./outlines { OutlineCoder }
import ./pieces { Piece, Redrawing }
import ./pixels { RowCoder }
import ./range_coder { Channel, certain }
import ./strip { Row, Strip, max_rows }
import ./wide_coder { Reader, Writer }

// The rows from `top` to before `bottom`. A band starts at a whole number of strips.
pub data Band { top: Row, bottom: Row } where top < bottom

pub fn Band.strip_count(self) -> Int { (@bottom - @top).ceil_div(max_rows) }

// A reader holds a few bands at once, so none has more pixels than this, unless it's one strip.
const max_area = 1 << 28

pub fn max_strips(width: Side) -> Int { max(max_area / max_rows / width, 1) }

// Each band has to learn its chances afresh, so one isn't started for less ink than the first of
// these. Past four bands, they have about the second. They're counts of inked tiles.
const min_ink = 300
const usual_ink = 4000

// Divides a picture into bands that take about the same time.
pub fn plan(picture: Bitmap) -> List<Band> {
  inks = List.filled_by(picture.height.ceil_div(max_rows), i => {
    picture.inked_tiles(i * max_rows, min((i + 1) * max_rows, picture.height))
  })

  total = inks.sum()
  count = (total / min_ink).clamp(1, 4 * (1 + total / (4 * usual_ink)))
  var all = List<Band>(), first = 0, seen = 0, shares = 1
  for i, ink in inks {
    has_its_share = shares < count and (2 * seen + ink) * count >= 2 * shares * total
    if i > first and (has_its_share or i - first == max_strips(picture.width)) {
      all.push(Band { top: first * max_rows, bottom: i * max_rows })
      (first, shares) = (i, shares + Int(has_its_share))
    }

    seen += ink
  }

  all.push(Band { top: first * max_rows, bottom: picture.height })
  all
}

// Whether a band is mostly halftone or noise, which has no strokes and no outlines worth following.
// Hatching has fewer edges than this, unless its lines are under 9 pixels apart along a row.
pub fn is_texture(picture: Bitmap, band: Band) -> Bool {
  picture.edges_per_tile(band.top, band.bottom) > 230
}

const texture_chance = certain / 16

// Returns a band's bytes, which are none at all if it's blank.
pub fn encode(picture: Bitmap, band: Band, all: [Piece]) -> List<u8> {
  if picture.inked_tiles(band.top, band.bottom) == 0 { return [] }
  if is_texture(picture, band) { return encode_texture(picture, band) }

  var coder = StripWriter(picture, band, all)
  for i in 0..band.strip_count() { coder.write(picture, band, i) }
  coder.writer.finish()
}

// Returns a size that a band's bytes would reach, by coding it until it has more than `enough`.
pub fn least_size(picture: Bitmap, band: Band, all: [Piece], enough: Int) -> Size {
  claim if encode(picture, band, all) returns whole { result <= whole.size }

  if picture.inked_tiles(band.top, band.bottom) == 0 { return 0 }
  if is_texture(picture, band) { return encode_texture(picture, band).size }

  var coder = StripWriter(picture, band, all)
  for i in 0..band.strip_count() {
    invariant if encode(picture, band, all) returns _ {
      identical(coder, encode.given(picture, band, all).after(i).coder)
    }

    if coder.writer.size() > enough {
      // No later strip would take any bytes back.
      prove if encode(picture, band, all) returns _ {
        every later in i..band.strip_count() + 1 {
          coder.writer.size() <= encode.given(picture, band, all).after(later).coder.writer.size()
        }
      }

      return coder.writer.size()
    }

    coder.write(picture, band, i)
  }

  coder.writer.finish().size
}

fn encode_texture(picture: Bitmap, band: Band) -> List<u8> {
  var writer = Writer(), coder = RowCoder(picture.width, [])
  _ = writer.code(texture_chance, true)
  for y in band.top..band.bottom { coder.code_row(edit writer, picture.row(y)) }
  writer.finish()
}

// Codes the strips of a band that isn't a texture.
type StripWriter {
  writer: Writer,
  redrawing: Redrawing,
  borders: BorderCoder,
  outlines: OutlineCoder,
  strip: Strip,
}

fn StripWriter.new(picture: Bitmap, band: Band, all: [Piece]) -> StripWriter {
  var writer = Writer()
  _ = writer.code(texture_chance, false)
  StripWriter {
    writer,
    redrawing: Redrawing(all, band.top, band.bottom),
    borders: BorderCoder(),
    outlines: OutlineCoder(),
    strip: Strip(picture.width, picture.height),
  }
}

fn StripWriter.write(edit self, picture: Bitmap, band: Band, number: Size) {
  claim @writer.size() >= (old @writer).size()

  @strip.move_to(band.top + number * max_rows, band.bottom)
  @redrawing.draw(edit @strip)
  picture.flip_onto(edit @strip)
  @borders.write(edit @writer, edit @strip, @redrawing.active)
  @outlines.write(edit @writer, @strip)
}

// Returns a band's rows, or none if its bytes are damaged.
pub fn unpack(body: [u8], width: Side, band: Band, all: [Piece]) -> Bitmap? {
  claim never panics

  if body.is_empty() { return Bitmap.blank(width, band.bottom - band.top) }

  var reader = Reader(body)
  rows = if reader.code(texture_chance, false) {
    var coder = RowCoder(width, [])
    unknown = List.filled(bitmap.stride(width), u8(0))
    from_strips(width, band, (edit strip) => {
      for y in strip.top..strip.bottom {
        coder.code_row(edit reader, unknown)
        strip.set_row(y, coder.row())
      }

      not reader.has_overrun()
    })
  } else {
    var redrawing = Redrawing(all, band.top, band.bottom)
    var borders = BorderCoder(), outlines = OutlineCoder()
    from_strips(width, band, (edit strip) => {
      redrawing.draw(edit strip)
      borders.read(edit reader, edit strip, redrawing.active)
      outlines.read(edit reader, edit strip)
    })
  }

  if reader.is_at_end() { rows } else { none }
}

// Has each of a band's strips filled in turn, unless `fill` gives up.
inline fn from_strips(width: Side, band: Band, fill: fn(edit Strip) -> Bool) -> Bitmap? {
  height = band.bottom - band.top
  var strip = Strip(width, height), shelves = List<Shelf>()
  for i in 0..band.strip_count() {
    invariant shelves.size == min(i * max_rows, height).ceil_div(tile_side)

    strip.move_to(band.top + i * max_rows, band.bottom)
    if not fill(edit strip) { return none }
    add_shelves(edit shelves, strip)
  }

  Bitmap(width, height, shelves)
}

fn add_shelves(edit shelves: List<Shelf>, strip: Strip) {
  claim shelves.size == (old shelves).size + (strip.bottom - strip.top).ceil_div(tile_side)
  claim if (old shelves).all(shelf => shelf.fits(strip.width)) {
    shelves.all(shelf => shelf.fits(strip.width))
  }

  claim never panics

  for i in 0..(strip.bottom - strip.top).ceil_div(tile_side) {
    y = strip.top + i * tile_side
    count = min(tile_side, strip.bottom - y)
    shelves.push(Shelf(strip.bytes[strip.row_start(y)..], strip.stride, count, strip.width))
  }
}
