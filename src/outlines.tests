import ./bitmap { Bitmap }
import ./samples { Density, SmallWidth }

fn encode(picture: Bitmap) -> List<u8> {
  var writer = Writer(), coder = OutlineCoder(), moving = Strip(picture.width, picture.height)
  samples.sweep(edit moving, 0, picture.height, (edit strip) => {
    picture.flip_onto(edit strip)
    coder.write(edit writer, strip)
    true
  })

  writer.finish()
}

fn expect_round_trip(picture: Bitmap) {
  encoded = encode(picture)
  var reader = Reader(encoded), coder = OutlineCoder()
  var moving = Strip(picture.width, picture.height)
  samples.sweep(edit moving, 0, picture.height, (edit strip) => {
    expect coder.read(edit reader, edit strip)
    picture.flip_onto(edit strip)
    expect strip.bytes.all(byte => byte == 0)
    true
  })

  expect reader.is_at_end()
}

type Height = Int where 1 <= it <= 70

test "every pixel comes back" (width: SmallWidth, height: Height, density: Density, seed: u32) {
  expect_round_trip(samples.noise(width, height, density, seed))
}

test "every picture of three rows of three comes back" {
  for bits in 0..512 {
    expect_round_trip(samples.picture_of(3, 3, (x, y) => (bits >> (3 * y + x)) & 1 == 1))
  }
}

test "a slanted line soon costs almost nothing" {
  picture = samples.picture_of(400, 1000, (x, y) => 0 <= 3 * x - y < 12)
  expect_round_trip(picture)
  expect encode(picture).size < 25
}

test "no input makes a reader draw off the paper" (width: SmallWidth, input: List<u8>) {
  var reader = Reader(input), coder = OutlineCoder(), moving = Strip(width, 9)
  samples.sweep(edit moving, 0, 9, (edit strip) => {
    _ = coder.read(edit reader, edit strip)
    for y in 0..9 {
      for x in Int(width)..8 * strip.stride { expect strip.pixel(strip.place(x, y)) == 0 }
    }

    true
  })
}

test "a mark that repeats costs little after the first" {
  mark = samples.noise(16, 16, :half, 1)
  (one, many) =
    (encode(mark), encode(samples.picture_of(16, 2000, (x, y) => mark.is_ink(x, y % 20))))
  expect many.size < 50 * one.size
}

test "an edge that has settled can speed off the left of the paper" {
  // Each edge moves a little faster in every row, and then the run ends.
  last = each(400, 420, 440)
  expect_round_trip(samples.picture_of(2000, 442, (x, y) => {
    y <= last and 0 <= x - (last * last - y * y) / 100 < 40
  }))
}
