import ./samples { Density, SmallHeight, SmallWidth }

fn decode(file: [u8]) -> Bitmap {
  archive = open(file)
  var picture = Bitmap.blank(archive.width, archive.height)
  archive.each_row((y, row) => picture.set_row(y, row))
  picture
}

test "every pixel and stroke comes back" (
  width: SmallWidth,
  height: SmallHeight,
  density: Density,
  seed: u32,
) {
  picture = samples.noise(width, height, density, seed)
  strokes = samples.stray_strokes(seed)
  file = encode(picture, strokes)
  expect decode(file) == picture and open(file).strokes == strokes
}

test "a file is refused if any bit is flipped, or if it's cut short or added to" {
  file = encode(samples.noise(20, 8, :half, 1), samples.stray_strokes(1))
  for at in 0..file.size {
    expect open(file[..at]) fails _
    for bit in 0..8 {
      var flipped = copy file
      flipped[at] ^= u8(1) << bit
      expect open(flipped) fails _
    }
  }

  expect open(file + [0]) fails :damaged
}

test "a right checksum doesn't excuse a body of the wrong length" {
  file = encode(samples.noise(20, 8, :half, 1), samples.stray_strokes(1))
  body = file[6..file.size - checksum_size]
  expect decode(seal(20, 8, body[..body.size - 1])) fails :damaged
  expect decode(seal(20, 8, concat([body, [0]]))) fails :damaged
}

test "no forged body crashes the reader" (width: SmallWidth, height: SmallHeight, body: List<u8>) {
  _ = decode(seal(width, height, body)) catch problem { expect problem == :damaged }
}
