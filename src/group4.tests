import ./bitmap { Bitmap }
import ./samples

fn encode(picture: Bitmap) -> List<u8> {
  var encoder = Encoder(picture.width), strip = List<u8>()
  picture.write_rows(rows => encoder.add_rows(rows, piece => strip.extend(piece)))
  strip + encoder.finish()
}

// Returns the bytes that some binary digits fill.
fn from_digits(text: Str) -> List<u8> {
  digits = text.replace(" ", "")
  digits.pad_end(digits.size.round_up(8), '0').bytes
    .chunks(8)
    .map(byte => { u8(byte.parse_digits(2) else panic("they're binary")) })
}

const end_mark = "000000000001 000000000001"

test "a picture is coded as another program codes it" {
  picture = Bitmap.of_rows(21, 4, [0x07, 0, 0, 0x07, 0x08, 0, 0, 0x08, 0, 0, 0x1e, 0])
  expect encode(picture) == [0x39, 0x73, 0x6a, 0x3d, 0x07, 0x00, 0x10, 0x01]
}

test "a row may start and end with ink" {
  expect encode(samples.picture_of(9, 2, (_, _) => true))
    == from_digits("001 00110101 000100  1 1 {end_mark}")
}

test "a very long run takes several multiples" {
  expect encode(samples.picture_of(5190, 1, (x, _) => x == 5185))
    == from_digits("001 000000011111 000000011111 11011 000111 010  1 {end_mark}")
}

test "spare bits aren't coded" {
  var encoder = Encoder(3)
  encoder.add_rows([0b0001_0101, 0b0000_1111], _ => {})
  expect encoder.finish() == from_digits("1 1 {end_mark}")
}
