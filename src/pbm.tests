import ./samples { Density, SmallHeight, SmallWidth }

test "a plain picture is read pixel by pixel" {
  picture = parse("P1\n# a comment\n3 2\n1 0 0\n011\n").picture
  expect picture.width == 3 and picture.height == 2
  expect picture.row(0)[0] == 0b1000_0000 and picture.row(1)[0] == 0b0110_0000
  expect picture.is_ink(0, 0) and not picture.is_ink(1, 0) and not picture.is_ink(-1, 0)
}

test "a raw picture is the same as a plain one, whatever its spare bits are" {
  raw = concat([header(3, 2), [0b1001_1111, 0b0110_0001]])
  expect parse(raw) == parse("P1 3 2 100011")
}

test "raw pixels may look like whitespace or a comment" {
  expect parse("P4 8 2\n\n#") == parse("P1 8 2 00001010 00100011")
  expect parse("P4#a\r8 1#b\n \n") == parse("P1 8 1 00100000")
}

test "what isn't one whole picture is refused" {
  expect parse("") fails :not_pbm
  expect parse("P5 1 1 255 a") fails :not_pbm
  expect parse("P4 0 1\n") fails :bad_size
  expect parse("P4 -1 1\n") fails :bad_size
  expect parse("P4 8 1xa") fails :bad_size
  expect parse("P4 2147483648 1\n") fails :bad_size
  expect parse("P4 99999999999999999999 1\n") fails :bad_size
  expect parse("P4 8") fails :truncated
  expect parse("P4 9 1\na") fails :truncated
  expect parse("P1 2 2 1 0 1") fails :truncated
  expect parse("P1 1 1 2") fails :bad_pixel
  expect parse("P1 1 1 11") fails :trailing_data
  expect parse("P4 8 1\naP4 8 1\nb") fails :trailing_data
}

test "a huge size in a short file is refused before any memory is taken" {
  expect parse("P4 2147483647 2147483647\nab") fails :truncated
  expect parse("P1 2147483647 2147483647\n01") fails :truncated
}

test "either kind is read with its own pixels, and their checksum" (
  width: SmallWidth,
  height: SmallHeight,
  density: Density,
  seed: u32,
) {
  picture = samples.noise(width, height, density, seed)
  var plain = copy "P1 {width} {height}\n".bytes, raw = copy header(width, height).bytes
  for y in 0..height {
    for x in 0..width {
      plain.push(if picture.is_ink(x, y) { '1' } else { '0' })
    }

    // The spare bits are all set.
    for x in 0..width by 8 {
      bits = List.filled_by(8, i => Int(x + i >= width or picture.is_ink(x + i, y)) << (7 - i))
      raw.push(u8(bits.sum()))
    }
  }

  expect parse(plain) == samples.original(picture) and parse(raw) == samples.original(picture)
}
