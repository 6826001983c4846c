import ./bitmap { Bitmap }
import ./range_coder { Chance, Decoder, Encoder }
import ./samples { Density, SmallHeight, SmallWidth }
import ./strokes { Arc, fine }

fn code_picture(edit channel: any Channel, picture: Bitmap, guides: [Stroke]) {
  var coder = RowCoder(picture.width, guides)
  for y in 0..picture.height { coder.code_row(edit channel, picture.row(y)) }
}

fn encode(picture: Bitmap, guides: [Stroke]) -> List<u8> {
  var encoder = Encoder()
  code_picture(edit encoder, picture, guides)
  encoder.finish()
}

fn expect_round_trip(picture: Bitmap, guides: [Stroke]) {
  encoded = encode(picture, guides)
  var decoder = Decoder(encoded), coder = RowCoder(picture.width, guides)
  unknown = List.filled(bitmap.stride(picture.width), u8(0))
  for y in 0..picture.height {
    coder.code_row(edit decoder, unknown)
    expect picture.row(y).starts_with(coder.row())
  }

  expect decoder.is_at_end()
}

test "every pixel comes back, however wrong the strokes are" (
  width: SmallWidth,
  height: SmallHeight,
  density: Density,
  seed: u32,
) {
  expect_round_trip(samples.noise(width, height, density, seed), samples.stray_strokes(seed))
}

test "a lone speck comes back from the edge of any byte or word" {
  speck = each(0, 7, 8, 63, 64, 127, 128, 129)
  expect_round_trip(samples.picture_of(130, 3, (x, y) => x == speck and y == 1), [])
}

test "a circle takes far fewer bytes when it's been redrawn" {
  picture = samples.drawing(300, 300, [:ring(150.25, 149.5, 140.0, 4.0)])
  circle = Arc { x: 9616, y: 9568, radius: 140 * fine, from: 0, sweep: 8 * 141, pen: 2 * fine }
  expect 2 * encode(picture, [:arc(circle)]).size < encode(picture, []).size
}

type Tally { bits: Int = 0 }

Tally is Channel {
  fn code(edit self, _chance: Chance, bit: Bool) -> Bool {
    @bits += 1
    bit
  }

  fn turn_to(edit self, _subject: Int) {}
}

fn decisions(picture: Bitmap) -> Int {
  var tally = Tally {}
  code_picture(edit tally, picture, [])
  tally.bits
}

test "a blank row takes one decision" { expect decisions(Bitmap.blank(6400, 50)) == 50 }

test "blank paper beside a line takes one decision for 64 pixels" {
  picture = samples.picture_of(6400, 50, (x, _) => x == 100)
  expect decisions(picture) < 50 * (100 + 24)
}
