import ./samples { Density, SmallWidth }
import ./strokes { Arc, Hatch, Rule, fine }

type Height = Int where 1 <= it <= 70

fn restores(body: [u8], picture: Bitmap, band: Band, sketch: Sketch) -> Bool {
  rows = unpack(body, :third, picture.width, band, sketch) else return false
  rows.shelves == picture.shelves_of(band.top, band.bottom)
}

test "a band comes back, however wrong the strokes are" (
  width: SmallWidth,
  height: Height,
  density: Density,
  seed: u32,
) {
  picture = samples.noise(width, height, density, seed)
  (band, sketch) = (Band { top: 0, bottom: height }, Sketch(samples.stray_strokes(seed)))
  expect restores(encode(picture, band, sketch), picture, band, sketch)
}

test "a band doesn't restore a picture that differs by one pixel" {
  (odd_x, odd_y) = (each(0, 69), each(64, 127, 128, 139))
  is_blank = each(false, true)
  picture = samples.picture_of(70, 140, (x, y) => not is_blank and x + y < 150)
  other = samples.picture_of(70, 140, (x, y) => picture.is_ink(x, y) != (x == odd_x and y == odd_y))
  band = Band { top: 64, bottom: 140 }
  body = encode(picture, band, Sketch([]))
  expect restores(body, picture, band, Sketch([])) and not restores(body, other, band, Sketch([]))
}

test "a band that's given up has more than enough, and no more than the whole" (enough: u8) {
  (picture, band) = (samples.noise(40, 300, :specks, 1), Band { top: 0, bottom: 300 })
  (whole, part) = (encode(picture, band, Sketch([])).size, least_size(picture, band, enough))
  expect part == whole or enough < part <= whole
  expect 2 * least_size(picture, band, 5) < whole
}

test "bands share the ink evenly, and cover every row" {
  picture = samples.picture_of(32, 60_000, (x, y) => x == 0 and y >= 8800)
  expect plan(picture).map(band => (band.top, band.bottom))
    == [(0, 21_568), (21_568, 34_368), (34_368, 47_168), (47_168, 60_000)]
}

test "a halftone is coded pixel by pixel, and hatching isn't" {
  band = Band { top: 0, bottom: 128 }
  checked = samples.picture_of(128, 128, (x, y) => (x + y) % 2 == 0)
  body = encode(checked, band, Sketch([]))
  expect is_texture(checked, band) and body.size < 30 and restores(body, checked, band, Sketch([]))
  expect not is_texture(samples.picture_of(128, 128, (x, y) => (x + y) % 10 < 3), band)
}

test "a band of fine hatching and noise uses its strokes, unless they're no help" {
  (band, grain) = (Band { top: 0, bottom: 128 }, samples.noise(200, 128, :half, 1))
  picture = samples.picture_of(200, 128, (x, y) => {
    if x >= 190 { grain.is_ink(x, y) } else { (1000 * x - 317 * y).floor_mod(6130) < 2000 }
  })

  rules = List.filled_by(32, i => Rule { index: i - 7, start: 0, length: 127 })
  hatch = Hatch {
    is_steep: true,
    start: 0,
    offset: 64,
    slope: 332_399,
    spacing: 6_427_771,
    pen: 61,
    rules,
  }

  right = Sketch([:hatch(hatch)])
  wrong = Sketch([:hatch(Hatch { ..hatch, spacing: 5_000_000 })])
  (helped, unhelped) = (encode(picture, band, right), encode(picture, band, wrong))
  plain = encode(picture, band, Sketch([]))
  expect is_texture(picture, band) and helped.size < plain.size
  expect unhelped.size <= plain.size + wide_coder.word_size
  expect restores(helped, picture, band, right) and restores(unhelped, picture, band, wrong)
}

test "a stroke that's full of pinholes is shaded, in a band that starts part of the way down it" {
  picture = samples.picture_of(420, 420, (x, y) => {
    (a, b) = ((x - 210).abs(), (y - 210).abs())
    [199, 200, 201].any(r => F64(max(a, b)) == F64(r * r - min(a, b) * min(a, b)).sqrt().round())
  })

  ring = Arc { x: 210 * fine, y: 210 * fine, radius: 200 * fine, from: 0, sweep: 8 * 201, pen: 93 }
  (band, sketch) = (Band { top: 64, bottom: 420 }, Sketch([:arc(ring)]))
  body = encode(picture, band, sketch)
  expect body == encode_by(picture, band, sketch, :shaded).writer.finish()
  expect body.size < encode_by(picture, band, sketch, :plain).writer.finish().size
  expect restores(body, picture, band, sketch)
}

test "a band comes back by any method" (
  method: Method,
  width: SmallWidth,
  density: Density,
  seed: u32,
) {
  // Only a texture has a choice of all three.
  grain = samples.noise(width, 9, density, seed)
  picture = samples.picture_of(256, 9, (x, y) => grain.is_ink(x, y) != (x % 2 == 0))
  (band, sketch) = (Band { top: 0, bottom: 9 }, Sketch(samples.stray_strokes(seed)))
  if sketch.pieces.is_empty() { return }
  expect restores(encode_by(picture, band, sketch, method).writer.finish(), picture, band, sketch)
}
