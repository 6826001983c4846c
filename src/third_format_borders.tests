import random
import ./bitmap { Bitmap }
import ./samples { Density, SmallHeight, SmallWidth }
import ./strokes { Arc, Hatch, Line, Rule, Stroke, fine }

// Returns the number of pixels that are still wrong once the edges are coded, and of bytes.
fn left_over(picture: Bitmap, strokes: [Stroke]) -> (Int, Int) {
  var writing = ThirdBorderCoder(), reading = ThirdBorderCoder()
  samples.correct(
    picture,
    strokes,
    (edit out, edit guess, real, all) => writing.write(edit out, edit guess, real, all),
    (edit input, edit guess, all) => reading.read(edit input, edit guess, all),
  )
}

test "a reader flips what the writer did, however wrong the strokes are" (
  width: SmallWidth,
  height: SmallHeight,
  density: Density,
  seed: u32,
) {
  _ = left_over(samples.noise(width, height, density, seed), samples.stray_strokes(seed))
}

fn circle(radius: Int, pen: Int) -> Stroke {
  center = (radius + 10) * fine
  :arc(Arc { x: center, y: center, radius: radius * fine, from: 0, sweep: 8 * (radius + 1), pen })
}

test "the ragged edges of a circle leave almost nothing over" {
  var rng = random.new(1)
  picture = samples.picture_of(200, 200, (x, y) => {
    (dx, dy) = (0.5 * rng.float() - 0.25, 0.5 * rng.float() - 0.25)
    samples.covers(:ring(100.0, 100.0, 90.0, 4.0), F64(x) + dx, F64(y) + dy)
  })

  (pixels, bytes) = left_over(picture, [circle(90, 2 * fine)])
  expect pixels <= 8 and bytes < 100  // Its four pieces have eight tips, which aren't coded here.
}

test "so does a plotted circle, though it isn't a ring" {
  picture = samples.picture_of(420, 420, (x, y) => {
    (a, b) = ((x - 210).abs(), (y - 210).abs())
    F64(max(a, b)) == F64(200 * 200 - min(a, b) * min(a, b)).sqrt().round()
  })

  (pixels, bytes) = left_over(picture, [circle(200, 29)])
  expect pixels <= 8 and bytes < 50
}

test "a one-pixel line that's redrawn a little to one side costs a few bytes" {
  is_steep = each(false, true)
  picture = samples.picture_of(600, 600, (x, y) => {
    (along, across) = if is_steep { (y, x) } else { (x, y) }
    across == (317 * along + 10_800) / 1000
  })

  line = Line { is_steep, start: -100, length: 1000, offset: -1389, rise: 317 * fine, pen: 31 }
  (pixels, bytes) = left_over(picture, [:line(line)])
  expect pixels <= 2 and bytes <= 20
}

test "what's learned from one rule of a hatch serves for the others" {
  picture =
    samples.picture_of(1500, 64, (x, y) => (1000 * x - 317 * y + 200).floor_mod(7130) < 3000)
  hatch = Hatch {
    is_steep: true,
    start: 0,
    offset: 96,
    slope: 332_399,
    spacing: 7_476_347,
    pen: 92,
    rules: List.filled_by(220, i => Rule { index: i - 5, start: -5, length: 75 }),
  }

  (pixels, bytes) = left_over(picture, [:hatch(hatch)])
  expect pixels <= 16 and bytes < 50
}
