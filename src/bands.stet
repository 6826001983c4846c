// Codes a picture in bands of rows, which don't depend on each other, so that each core can take
// one. For each strip of a band, the strokes are redrawn, the pixels along their borders and at
// their tips are coded, and then the outlines of whatever is still wrong. In a band of fine
// texture, that's coded pixel by pixel. Some bands are smaller by another method, and use that.
import ./bitmap { Bitmap, Shelf, Side, tile_side }
import ./formats { BandedFormat }
import ./outlines { OutlineCoder }
import ./pieces { Piece, Redrawing }
import ./pixels { RowCoder }
import ./range_coder { Channel, certain }
import ./second_format_borders { SecondBorderCoder }
import ./strip { Row, Strip, max_rows }
import ./strokes { Stroke }
import ./third_format_borders { ThirdBorderCoder }
import ./tips { TipCoder }
import ./wide_coder { Reader, Writer }

// The rows from `top` to before `bottom`. A band starts at a whole number of strips.
pub data Band { top: Row, bottom: Row } where top < bottom

pub fn Band.strip_count(self) -> Int { (@bottom - @top).ceil_div(max_rows) }

// A reader holds a few bands at once, so none has more pixels than this, unless it's one strip.
const max_area = 1 << 28

pub fn max_strips(width: Side) -> Int { max(max_area / max_rows / width, 1) }

// Each band has to learn its chances afresh, so one isn't started for less ink than the first of
// these. Past four bands, they have about the second. They're counts of inked tiles.
const min_ink = 300
const usual_ink = 4000

// Divides a picture into bands that take about the same time.
pub fn plan(picture: Bitmap) -> List<Band> {
  inks = List.filled_by(picture.height.ceil_div(max_rows), i => {
    picture.inked_tiles(i * max_rows, min((i + 1) * max_rows, picture.height))
  })

  total = inks.sum()
  count = (total / min_ink).clamp(1, 4 * (1 + total / (4 * usual_ink)))
  var all = List<Band>(), first = 0, seen = 0, shares = 1
  for i, ink in inks {
    has_its_share = shares < count and (2 * seen + ink) * count >= 2 * shares * total
    if i > first and (has_its_share or i - first == max_strips(picture.width)) {
      all.push(Band { top: first * max_rows, bottom: i * max_rows })
      (first, shares) = (i, shares + Int(has_its_share))
    }

    seen += ink
  }

  all.push(Band { top: first * max_rows, bottom: picture.height })
  all
}

// Whether a band is mostly halftone, noise, or hatching whose lines are under 9 pixels apart along
// a row. What strokes don't explain of it has no outlines worth following.
pub fn is_texture(picture: Bitmap, band: Band) -> Bool {
  picture.edges_per_tile(band.top, band.bottom) > 230
}

const texture_chance = certain / 16

// A drawing's strokes, and the pieces that they're redrawn in.
pub type Sketch { strokes: List<Stroke>, pieces: List<Piece> }

pub fn Sketch.new(strokes: [Stroke]) -> Sketch {
  Sketch { strokes: copy strokes, pieces: pieces.of_strokes(strokes) }
}

// How a band uses the strokes. A guided one corrects their redrawing, and then codes the rest. A
// shaded one codes every pixel with the strokes as context, as the first format did, which is slow.
type Method = plain | guided | shaded

// Returns a band's bytes, which are none at all if it's blank.
pub fn encode(picture: Bitmap, band: Band, sketch: Sketch) -> List<u8> {
  if picture.inked_tiles(band.top, band.bottom) == 0 { return [] }
  if sketch.pieces.is_empty() {
    return encode_by(picture, band, sketch, :plain).writer.finish()
  }

  coder = encode_by(picture, band, sketch, :guided)
  var others = List<Method>()

  // Strokes explain fine hatching, but only get in the way of a halftone.
  if is_texture(picture, band) { others.push(:plain) }

  // Pinholes in the strokes, or close lines that cross them, leave very many small marks.
  if coder.blemishes * max_blemish_share > coder.redrawn { others.push(:shaded) }

  var best = coder.writer.finish()
  for method in others {
    body = encode_by(picture, band, sketch, method).writer.finish()
    if body.size <= best.size { best = body }
  }

  best
}

// Shading is tried if more than one redrawn pixel in this many has a wrong one left on or by it.
const max_blemish_share = 128

fn encode_by(picture: Bitmap, band: Band, sketch: Sketch, method: Method) -> StripWriter {
  var coder = StripWriter(picture, band, sketch, method)
  for i in 0..band.strip_count() { coder.write(picture, band, i) }
  coder
}

// Returns a size that a band's bytes would reach with no strokes, by coding it until it has more
// than `enough`.
pub fn least_size(picture: Bitmap, band: Band, enough: Int) -> Size {
  claim if encode(picture, band, Sketch([])) returns whole { result <= whole.size }

  if picture.inked_tiles(band.top, band.bottom) == 0 { return 0 }

  sketch = Sketch([])
  var coder = StripWriter(picture, band, sketch, :plain)
  for i in 0..band.strip_count() {
    invariant if encode_by(picture, band, sketch, :plain) returns _ {
      identical(coder, encode_by.given(picture, band, sketch, :plain).after(i).coder)
    }

    if coder.writer.size() > enough {
      // No later strip would take any bytes back.
      prove if encode_by(picture, band, sketch, :plain) returns _ {
        every later in i..band.strip_count() + 1 {
          coder.writer.size()
            <= encode_by.given(picture, band, sketch, :plain).after(later).coder.writer.size()
        }
      }

      return coder.writer.size()
    }

    coder.write(picture, band, i)
  }

  coder.writer.finish().size
}

// Codes what the strokes leave unexplained.
type RestCoder = outlines(OutlineCoder) | pixels(RowCoder)

spec fn RestCoder.fits(self, width: Side) -> Bool {
  if self is :pixels(coder) { coder.width == width } else { true }
}

fn RestCoder.new(width: Side, band: Band, is_fine: Bool, shading: [Stroke]) -> RestCoder {
  claim result.fits(width)

  if is_fine { :pixels(RowCoder(width, shading, band.top)) } else { :outlines(OutlineCoder()) }
}

// Redraws the strokes, and corrects their borders and their tips.
type Guide { redrawing: Redrawing, borders: ThirdBorderCoder, tips: TipCoder }

fn Guide.new(all: [Piece], band: Band) -> Guide {
  Guide {
    redrawing: Redrawing(all, band.top, band.bottom, tips.reach),
    borders: ThirdBorderCoder(),
    tips: TipCoder(),
  }
}

// A guided writer has a second strip, for what the reader will have guessed. It counts that strip's
// ink, and the pixels on or by it that are left wrong.
type StripWriter {
  writer: Writer,
  guided: (Guide, Strip)?,
  rest: RestCoder,
  strip: Strip,
  redrawn: Int = 0,
  blemishes: Int = 0,
}

fn StripWriter.new(picture: Bitmap, band: Band, sketch: Sketch, method: Method) -> StripWriter {
  var writer = Writer()
  is_fine = writer.code(texture_chance, method == :shaded or is_texture(picture, band))
  _ = code_method(edit writer, formats.current, sketch, is_fine, method)
  StripWriter {
    writer,
    guided: if method == :guided {
      (Guide(sketch.pieces, band), Strip(picture.width, picture.height))
    } else {
      none
    },
    rest: RestCoder(
      picture.width,
      band,
      is_fine,
      if method == :shaded { sketch.strokes } else { [] },
    ),
    strip: Strip(picture.width, picture.height),
  }
}

// Codes a band's method, where there's a choice, and returns it. A reader ignores `method`.
inline fn code_method(
  edit channel: any Channel,
  format: BandedFormat,
  sketch: Sketch,
  is_fine: Bool,
  method: Method,
) -> Method {
  if sketch.pieces.is_empty() { return :plain }
  if not is_fine { return :guided }
  if format == :second or channel.code(certain / 2, method == :plain) { return :plain }
  if channel.code(certain / 2, method == :shaded) { :shaded } else { :guided }
}

fn StripWriter.write(edit self, picture: Bitmap, band: Band, number: Size) {
  claim @writer.size() >= (old @writer).size()

  @strip.move_to(band.top + number * max_rows, band.bottom)
  picture.flip_onto(edit @strip)
  if edit @guided is some((guide, guess)) {
    guess.move_to(@strip.top, band.bottom)
    guide.redrawing.draw(edit guess)
    guide.borders.write(edit @writer, edit guess, @strip, guide.redrawing.active)
    guide.tips.write(edit @writer, edit guess, @strip, guide.redrawing.active)
    @strip.flip_by(guess)
    @redrawn += guess.count_near(guess)
    @blemishes += @strip.count_near(guess)
  }

  match edit @rest {
    :outlines(coder) => coder.write(edit @writer, @strip)
    :pixels(coder) => for y in @strip.top..@strip.bottom {
      coder.code_row(edit @writer, @strip.padded_row(y))
    }
  }
}

// Returns a band's rows, or none if its bytes are damaged.
pub fn unpack(
  body: [u8],
  format: BandedFormat,
  width: Side,
  band: Band,
  sketch: Sketch,
) -> Bitmap? {
  claim never panics

  if body.is_empty() { return Bitmap.blank(width, band.bottom - band.top) }

  var reader = Reader(body)
  is_fine = reader.code(texture_chance, false)
  method = code_method(edit reader, format, sketch, is_fine, :plain)
  var rest = RestCoder(width, band, is_fine, if method == :shaded { sketch.strokes } else { [] })
  rows = if method != :guided {
    from_strips(width, band, (edit strip) => rest.read(edit reader, edit strip))
  } else if format == :second {
    var redrawing = Redrawing(sketch.pieces, band.top, band.bottom), borders = SecondBorderCoder()
    from_strips(width, band, (edit strip) => {
      redrawing.draw(edit strip)
      borders.read(edit reader, edit strip, redrawing.active)
      rest.read(edit reader, edit strip)
    })
  } else {
    var guide = Guide(sketch.pieces, band)
    from_strips(width, band, (edit strip) => {
      guide.redrawing.draw(edit strip)
      guide.borders.read(edit reader, edit strip, guide.redrawing.active)
      guide.tips.read(edit reader, edit strip, guide.redrawing.active)
      rest.read(edit reader, edit strip)
    })
  }

  if reader.is_at_end() { rows } else { none }
}

// Flips the pixels of a strip that were written as ink. Returns false if the input is damaged.
inline fn RestCoder.read(edit self, edit input: Reader, edit strip: Strip) -> Bool {
  proved require @fits(strip.width)
  claim @fits(strip.width)
  claim never panics

  match edit self {
    :outlines(coder) => coder.read(edit input, edit strip)
    :pixels(coder) => {
      unknown = List.filled(bitmap.stride(strip.width), u8(0))
      for y in strip.top..strip.bottom {
        coder.code_row(edit input, unknown)
        strip.flip_row(y, coder.row())
      }

      not input.has_overrun()
    }
  }
}

// Has each of a band's strips filled in turn, unless `fill` gives up.
inline fn from_strips(width: Side, band: Band, fill: fn(edit Strip) -> Bool) -> Bitmap? {
  height = band.bottom - band.top
  var strip = Strip(width, height), shelves = List<Shelf>()
  for i in 0..band.strip_count() {
    invariant shelves.size == min(i * max_rows, height).ceil_div(tile_side)

    strip.move_to(band.top + i * max_rows, band.bottom)
    if not fill(edit strip) { return none }
    add_shelves(edit shelves, strip)
  }

  Bitmap(width, height, shelves)
}

fn add_shelves(edit shelves: List<Shelf>, strip: Strip) {
  claim shelves.size == (old shelves).size + (strip.bottom - strip.top).ceil_div(tile_side)
  claim if (old shelves).all(shelf => shelf.fits(strip.width)) {
    shelves.all(shelf => shelf.fits(strip.width))
  }

  claim never panics

  for i in 0..(strip.bottom - strip.top).ceil_div(tile_side) {
    y = strip.top + i * tile_side
    count = min(tile_side, strip.bottom - y)
    shelves.push(Shelf(strip.bytes[strip.row_start(y)..], strip.stride, count, strip.width))
  }
}
