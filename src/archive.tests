import ./recovery
import ./samples { Density, SmallHeight, SmallWidth, unpack }
import ./strokes { Arc, Hatch, Rule, fine }

// Packs a picture as the first version did, a pixel at a time.
fn first_encode(picture: Bitmap, strokes: [Stroke]) -> List<u8> {
  var encoder = Encoder(), coder = RowCoder(picture.width, strokes)
  description.write(edit encoder, strokes)
  for y in 0..picture.height { coder.code_row(edit encoder, picture.row(y)) }
  seal(:first, picture.width, picture.height, encoder.finish())
}

test "every pixel and stroke comes back" (
  width: SmallWidth,
  height: SmallHeight,
  density: Density,
  seed: u32,
) {
  picture = samples.noise(width, height, density, seed)
  strokes = samples.stray_strokes(seed)
  for file in [encode(picture, strokes), first_encode(picture, strokes)] {
    expect unpack(file) == picture and open(file).strokes == strokes
  }
}

test "a file is refused if any bit is flipped, or if it's cut short or added to" {
  file = encode(samples.noise(20, 8, :half, 1), samples.stray_strokes(1))
  for at in 0..file.size {
    expect open(file[..at]) fails _
    for bit in 0..8 {
      var flipped = copy file
      flipped[at] ^= u8(1) << bit
      expect open(flipped) fails _
    }
  }

  expect open(file + [0]) fails :damaged
}

test "a right checksum doesn't excuse a body of the wrong length" {
  picture = samples.noise(20, 8, :half, 1)
  file =
    each(encode(picture, samples.stray_strokes(1)), first_encode(picture, samples.stray_strokes(1)))
  (format, body) = (check(file), file[6..file.size - checksum_size])
  expect unpack(seal(format, 20, 8, body)) == picture
  expect unpack(seal(format, 20, 8, body[..body.size - 1])) fails :damaged
  expect unpack(seal(format, 20, 8, concat([body, [0]]))) fails :damaged
}

// Returns a file with one band and no strokes.
fn with_band(width: Side, height: Side, strips: u8, pixels: [u8]) -> List<u8> {
  var body: List<u8> = [0, strips]
  put_section(edit body, pixels)
  seal(:third, width, height, body)
}

test "nor does it excuse a band of the wrong length or height" {
  picture = samples.noise(20, 8, :half, 1)
  pixels = bands.encode(picture, Band { top: 0, bottom: 8 }, Sketch([]))
  expect unpack(with_band(20, 8, 1, pixels)) == picture
  expect unpack(with_band(20, 8, 1, pixels[..pixels.size - 1])) fails :damaged
  expect unpack(with_band(20, 8, 1, pixels + [0])) fails :damaged
  expect open(with_band(20, 8, each(0, 2), pixels)) fails :damaged
  expect open(with_band(20, 65, 1, pixels)) fails :damaged
  expect open(with_band(1 << 22, 128, 2, [])) fails :damaged
}

test "no forged body crashes the reader" (width: SmallWidth, height: SmallHeight, body: List<u8>) {
  for file in [
    seal(:first, width, height, body),
    seal(:second, width, height, body),
    seal(:third, width, height, body),
    with_band(width, height, 1, body),
  ] {
    _ = unpack(file) catch problem { expect problem == :damaged }
  }
}

// Part of a scanned sheet, as the first version of this program packed it.
const wheel: [u8] = embed "../test/golden/wheel.rdc"

// If this fails, files that people have kept can't be read any more. A change to the format, the
// redrawing or the predictions needs a new signature, and has to keep the old reader.
test "a file from the first version still unpacks" {
  packed = open(wheel)
  expect packed.strokes.any(stroke => stroke is :line(_))
  expect packed.strokes.any(stroke => stroke is :hatch(_))
  expect packed.strokes.any(stroke => stroke is :arc(arc) and arc.is_circle())
  expect packed.strokes.any(stroke => stroke is :arc(arc) and not arc.is_circle())

  var checksum = u32(0)
  packed.write_rows(rows => { checksum = crc.crc32(checksum, rows) })
  expect packed.width == 800 and packed.height == 600 and checksum == 0xe7a4d202
}

// Some figures and lettering, once clean and once ragged, as the second format first packed them.
const figures: [u8] = embed "../test/golden/figures.rdc"

test "a file from the second version still unpacks" {
  packed = open(figures)
  expect packed.pixels is :in_bands(coded) and coded.size > 1
  expect packed.strokes.any(stroke => stroke is :line(_))
  expect packed.strokes.any(stroke => stroke is :hatch(_))
  expect packed.strokes.any(stroke => stroke is :arc(arc) and arc.is_circle())
  expect packed.strokes.any(stroke => stroke is :arc(arc) and not arc.is_circle())

  var checksum = u32(0)
  packed.write_rows(rows => { checksum = crc.crc32(checksum, rows) })
  expect packed.width == 1000 and packed.height == 2200 and checksum == 0x0601c734
}

test "the first version's scan comes back from the third format, and is nearly as small" {
  picture = unpack(wheel)
  file = encode(picture, recovery.find_strokes(picture))
  expect unpack(file) == picture and 100 * file.size < 115 * wheel.size
}

test "a forged band with real strokes doesn't crash the reader" (
  format: BandedFormat,
  at: u8,
  byte: u8,
) {
  packed = open(figures)
  :in_bands([first, ..]) = packed.pixels else panic("it has bands")
  var body = copy first.body
  body[Int(at) % body.size] = byte
  _ = bands.unpack(body, format, 300, Band { top: 0, bottom: 128 }, Sketch(packed.strokes))
}

test "a forged file with real strokes doesn't crash the reader" (at: u8, byte: u8) {
  var body = copy wheel[8..wheel.size - checksum_size]
  body[at] = byte
  _ = unpack(seal(:first, 200, 100, body)) catch problem { expect problem == :damaged }
}

test "even the most extreme strokes lose no pixels" (strokes: List<Stroke>, seed: u32) {
  picture = samples.noise(70, 9, :half, seed)
  expect unpack(encode(picture, strokes)) == picture
  expect unpack(first_encode(picture, strokes)) == picture
}

test "a file beats no strokes only if it's smaller" {
  picture = samples.drawing(300, 300, [:ring(150.25, 149.5, 140.0, 4.0)])
  circle = Arc { x: 9616, y: 9568, radius: 140 * fine, from: 0, sweep: 8 * 141, pen: 2 * fine }
  expect beats_no_strokes(encode(picture, [:arc(circle)]), picture)
  expect not beats_no_strokes(encode(picture, [:arc(Arc { ..circle, x: 9000 })]), picture)
  expect not beats_no_strokes(encode(picture, []), picture)
}

test "a band that isn't whole words is refused before any memory is taken for it" {
  expect open(with_band(bitmap.max_side, 64, 1, [0x55])) fails :damaged
}

test "an office's sheets are known to fit in memory" {
  expect most_memory(each(figures, wheel)) < 1 << 26
  expect most_memory(with_band(20_000, 28_000, 1, [])) < 1 << 29
}

test "the memory that a byte of strokes may take depends on the format" {
  // The body has a section of three bytes, and the whole file has fourteen.
  (signature, strokes) =
    each(("RDC3", 3 * 32_768), ("RDC2", 3 * 8192), ("RDC1", 14 * 8192), ("JUNK", 14 * 8192))
  file = concat([signature, seal(:third, 2, 1, [3, 0, 0, 0])[signature_size..]])
  expect most_memory(file) == (1 << 25) + 2 * 1024 + 64 + 1 + strokes
}

test "even the cheapest rules take more than a twentieth of a byte" {
  rules = List.filled(50_000, Rule { index: 0, start: 0, length: 1 })
  hatch = Hatch { is_steep: true, start: 0, offset: 0, slope: 0, spacing: 0, pen: 1, rules }
  expect 20 * describe([:hatch(hatch)]).size > rules.size
}
