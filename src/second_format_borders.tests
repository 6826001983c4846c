import random
import ./bitmap { Bitmap }
import ./pieces { Redrawing }
import ./samples { Density, SmallHeight, SmallWidth }
import ./strokes { Arc, Line, Stroke, fine }

// Codes a picture's borders, and checks that a reader ends up with just the pixels wrong that the
// writer left over. Returns the number of those, and of bytes.
fn left_over(picture: Bitmap, strokes: [Stroke]) -> (Int, Int) {
  all = pieces.of_strokes(strokes)
  var writer = Writer(), coder = SecondBorderCoder(), redrawing = Redrawing(all, 0, picture.height)
  var moving = Strip(picture.width, picture.height), written = List<u8>(), read = List<u8>()
  samples.sweep(edit moving, 0, picture.height, (edit strip) => {
    redrawing.draw(edit strip)
    picture.flip_onto(edit strip)
    coder.write(edit writer, edit strip, redrawing.active)
    written.extend(strip.bytes)
    true
  })

  encoded = writer.finish()
  var reader = Reader(encoded)
  (coder, redrawing) = (SecondBorderCoder(), Redrawing(all, 0, picture.height))
  samples.sweep(edit moving, 0, picture.height, (edit strip) => {
    redrawing.draw(edit strip)
    coder.read(edit reader, edit strip, redrawing.active)
    picture.flip_onto(edit strip)
    read.extend(strip.bytes)
    true
  })

  expect read == written and reader.is_at_end()
  (written.sum(byte => byte.count_ones()), encoded.size)
}

test "a reader flips what the writer did, however wrong the strokes are" (
  width: SmallWidth,
  height: SmallHeight,
  density: Density,
  seed: u32,
) {
  _ = left_over(samples.noise(width, height, density, seed), samples.stray_strokes(seed))
}

fn ragged(mark: samples.Mark) -> Bitmap {
  var rng = random.new(1)
  samples.picture_of(200, 200, (x, y) => {
    samples.covers(mark, F64(x) + 0.5 * rng.float() - 0.25, F64(y) + 0.5 * rng.float() - 0.25)
  })
}

const circle = Arc { x: 6416, y: 6368, radius: 90 * fine, from: 0, sweep: 8 * 91, pen: 2 * fine }

test "the ragged edges of a circle leave almost nothing over" {
  (pixels, bytes) = left_over(ragged(:ring(100.25, 99.5, 90.0, 4.0)), [:arc(circle)])
  expect pixels <= 4 and bytes < 130
}

test "those of a line leave nothing over, whichever way it runs" {
  (is_steep, rise) = (each(false, true), each(-150, 7))
  (a, b) = (170.0, 170.0 + F64(rise))
  picture = ragged(if is_steep { :bar(a, 0.0, b, 200.0, 5.0) } else { :bar(0.0, a, 200.0, b, 5.0) })
  line = Line { is_steep, start: 0, length: 200, offset: 170 * fine, rise: rise * fine, pen: 160 }
  expect left_over(picture, [:line(line)]).0 <= 2  // These are at the corners of its ends.
}

test "exact borders take one flag for each block" {
  picture = samples.picture_of(20, 2000, (x, _) => 9 <= x <= 11)
  line = Line { is_steep: true, start: 0, length: 2000, offset: 10 * fine, rise: 0, pen: 96 }
  (pixels, bytes) = left_over(picture, [:line(line)])
  expect pixels == 0 and bytes <= 6
}
