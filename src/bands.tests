import ./samples { Density, SmallWidth }
import ./strokes { Hatch, Rule }

type Height = Int where 1 <= it <= 70

fn restores(body: [u8], picture: Bitmap, band: Band, all: [Piece]) -> Bool {
  rows = unpack(body, :third, picture.width, band, all) else return false
  rows.shelves == picture.shelves_of(band.top, band.bottom)
}

test "a band comes back, however wrong the strokes are" (
  width: SmallWidth,
  height: Height,
  density: Density,
  seed: u32,
) {
  picture = samples.noise(width, height, density, seed)
  (band, all) = (Band { top: 0, bottom: height }, pieces.of_strokes(samples.stray_strokes(seed)))
  expect restores(encode(picture, band, all), picture, band, all)
}

test "a band doesn't restore a picture that differs by one pixel" {
  (odd_x, odd_y) = (each(0, 69), each(64, 127, 128, 139))
  is_blank = each(false, true)
  picture = samples.picture_of(70, 140, (x, y) => not is_blank and x + y < 150)
  other = samples.picture_of(70, 140, (x, y) => picture.is_ink(x, y) != (x == odd_x and y == odd_y))
  band = Band { top: 64, bottom: 140 }
  body = encode(picture, band, [])
  expect restores(body, picture, band, []) and not restores(body, other, band, [])
}

test "a band that's given up has more than enough, and no more than the whole" (enough: u8) {
  (picture, band) = (samples.noise(40, 300, :specks, 1), Band { top: 0, bottom: 300 })
  (whole, part) = (encode(picture, band, []).size, least_size(picture, band, enough))
  expect part == whole or enough < part <= whole
  expect 2 * least_size(picture, band, 5) < whole
}

test "bands share the ink evenly, and cover every row" {
  picture = samples.picture_of(32, 60_000, (x, y) => x == 0 and y >= 8800)
  expect plan(picture).map(band => (band.top, band.bottom))
    == [(0, 21_568), (21_568, 34_368), (34_368, 47_168), (47_168, 60_000)]
}

test "a halftone is coded pixel by pixel, and hatching isn't" {
  band = Band { top: 0, bottom: 128 }
  checked = samples.picture_of(128, 128, (x, y) => (x + y) % 2 == 0)
  body = encode(checked, band, [])
  expect is_texture(checked, band) and body.size < 30 and restores(body, checked, band, [])
  expect not is_texture(samples.picture_of(128, 128, (x, y) => (x + y) % 10 < 3), band)
}

test "a band of fine hatching and noise uses its strokes, unless they're no help" {
  (band, grain) = (Band { top: 0, bottom: 128 }, samples.noise(200, 128, :half, 1))
  picture = samples.picture_of(200, 128, (x, y) => {
    if x >= 190 { grain.is_ink(x, y) } else { (1000 * x - 317 * y).floor_mod(6130) < 2000 }
  })

  rules = List.filled_by(32, i => Rule { index: i - 7, start: 0, length: 127 })
  hatch = Hatch {
    is_steep: true,
    start: 0,
    offset: 64,
    slope: 332_399,
    spacing: 6_427_771,
    pen: 61,
    rules,
  }

  right = pieces.of_strokes([:hatch(hatch)])
  wrong = pieces.of_strokes([:hatch(Hatch { ..hatch, spacing: 5_000_000 })])
  (helped, unhelped) = (encode(picture, band, right), encode(picture, band, wrong))
  plain = encode(picture, band, [])
  expect is_texture(picture, band) and helped.size < plain.size
  expect unhelped.size <= plain.size + wide_coder.word_size
  expect restores(helped, picture, band, right) and restores(unhelped, picture, band, wrong)
}
