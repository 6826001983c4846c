import ./bitmap { Bitmap }
import ./samples { Density, SmallHeight, SmallWidth }

fn encode(picture: Bitmap) -> List<u8> {
  var encoder = Encoder(picture.width), strip = List<u8>()
  picture.write_rows(rows => encoder.add_rows(rows, piece => strip.extend(piece)))
  strip + encoder.finish()
}

fn decode(strip: [u8], width: Side, height: Side, is_reversed: Bool = false) -> Bitmap {
  var decoder = Decoder(strip, is_reversed), rows = List<u8>()
  var above = List.filled(bitmap.row_size(width), u8(0)), row = copy above
  for _ in 0..height {
    decoder.read_row(above, edit row, width)
    rows.extend(row)
    swap(edit above, edit row)
  }

  Bitmap.of_rows(width, height, rows)
}

// Returns the bytes that some binary digits fill.
fn from_digits(text: Str) -> List<u8> {
  digits = text.replace(" ", "")
  digits.pad_end(digits.size.round_up(8), '0').bytes
    .chunks(8)
    .map(byte => { u8(byte.parse_digits(2) else panic("they're binary")) })
}

const end_mark = "000000000001 000000000001"

test "a picture is coded as another program codes it" {
  picture = Bitmap.of_rows(21, 4, [0x07, 0, 0, 0x07, 0x08, 0, 0, 0x08, 0, 0, 0x1e, 0])
  expect encode(picture) == [0x39, 0x73, 0x6a, 0x3d, 0x07, 0x00, 0x10, 0x01]
}

test "a row may start and end with ink" {
  expect encode(samples.picture_of(9, 2, (_, _) => true))
    == from_digits("001 00110101 000100  1 1 {end_mark}")
}

test "a very long run takes several multiples" {
  expect encode(samples.picture_of(5190, 1, (x, _) => x == 5185))
    == from_digits("001 000000011111 000000011111 11011 000111 010  1 {end_mark}")
}

test "spare bits aren't coded" {
  var encoder = Encoder(3)
  encoder.add_rows([0b0001_0101, 0b0000_1111], _ => {})
  expect encoder.finish() == from_digits("1 1 {end_mark}")
}

test "every pixel comes back, in either order of bits" (
  width: SmallWidth,
  height: SmallHeight,
  density: Density,
  seed: u32,
) {
  picture = samples.noise(width, height, density, seed)
  strip = encode(picture)
  expect decode(strip, width, height) == picture
  expect decode(strip.map(byte => byte.reverse_bits()), width, height, true) == picture
}

test "so does a picture whose output takes several pieces" {
  picture = samples.noise(1000, 600, :half, 1)
  strip = encode(picture)
  expect strip.size > 2 * piece_size and decode(strip, 1000, 600) == picture
}

test "a strip with all its rows needs no end mark" {
  expect decode([0xff], 5, 8) == Bitmap.blank(5, 8)
  expect decode([0xff], 5, 9) fails :too_few_rows
  expect decode(from_digits("1 1 {end_mark}"), 5, 3) fails :too_few_rows
  expect decode([], 5, 1) fails :too_few_rows
}

test "a code isn't finished with zeros from past the end" {
  expect decode(from_digits("001 0111 10"), 5, 1) == samples.picture_of(5, 1, (x, _) => x >= 2)
  expect decode(from_digits("001 0111 1"), 5, 1) fails :too_few_rows
}

test "a row that runs past its width is refused" {
  expect decode(from_digits("001 1110 0000110111"), 5, 1) fails :wrong_length
  expect decode(from_digits("001 0111 011"), 5, 1) fails :wrong_length
  expect decode(from_digits("011"), 5, 1) fails :wrong_length
}

test "a wrong code is refused" {
  digits = each(
    "0000001000",           // no such mode
    "001 000000001",        // no such run
    "0001",                 // a pass with nothing to pass under
    "010 0000010",          // a change to the left of the last
    "010 010",              // or on it
    "001 0111 0000110111",  // an empty run in the middle of a row
    "000010 001 0000110111 0111",
  )
  expect decode(from_digits("{digits} 11111111"), 5, 1) fails :wrong_code
  expect decode(from_digits("0000001111"), 5, 1) fails :uncompressed_mode
}
