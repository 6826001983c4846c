import ./bitmap { Bitmap }
import ./samples { Density, Mark, SmallHeight, SmallWidth }
import ./strokes { Hatch, Line, Rule, Stroke, fine }

// Returns the number of pixels that are still wrong once the tips are coded, and of bytes.
fn left_over(picture: Bitmap, strokes: [Stroke]) -> (Int, Int) {
  var writing = TipCoder(), reading = TipCoder()
  samples.correct(
    picture,
    strokes,
    (edit out, edit guess, real, all) => writing.write(edit out, edit guess, real, all),
    (edit input, edit guess, all) => reading.read(edit input, edit guess, all),
  )
}

test "a reader flips what the writer did, however wrong the strokes are" (
  width: SmallWidth,
  height: SmallHeight,
  density: Density,
  seed: u32,
) {
  _ = left_over(samples.noise(width, height, density, seed), samples.stray_strokes(seed))
}

test "round ends leave nothing over, even where they cross into another strip" {
  (is_steep, start) = (each(false, true), each(20, 62, 63, 64, 65))
  (a, b, c, d) = (F64(start) + 0.25, F64(start), F64(start) + 20.25, F64(start) + 64.0)
  mark = if is_steep { Mark.bar(a, b, c, d, 5.0) } else { :bar(b, a, d, c, 5.0) }
  line = Line { is_steep, start, length: 64, offset: start * fine + 16, rise: 20 * fine, pen: 160 }
  expect left_over(samples.drawing(140, 140, [mark]), [:line(line)]).0 == 0
}

test "ends that are all alike soon cost next to nothing" {
  picture = samples.picture_of(2000, 40, (x, y) => {
    samples.covers(:bar(5.0, 10.0, 5.0, 30.0, 5.0), F64(x % 10), F64(y))
  })

  rules = List.filled_by(200, index => Rule { index, start: 10, length: 20 })
  hatch = Hatch {
    is_steep: true,
    start: 10,
    offset: 5 * fine,
    slope: 0,
    spacing: 10 << 20,
    pen: 160,
    rules,
  }

  (pixels, bytes) = left_over(picture, [:hatch(hatch)])
  expect pixels == 0 and bytes <= 30
}

test "an end that runs into another mark is left to be coded with that" {
  picture = samples.picture_of(40, 60, (x, y) => 9 <= x <= 11 or y >= 40)
  line = Line { is_steep: true, start: 0, length: 39, offset: 10 * fine, rise: 0, pen: 96 }
  expect left_over(picture, [:line(line)]).0 == 40 * 20
}
