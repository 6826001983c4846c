import ./archive
import ./samples
import ./strokes { Arc, Line, fine }

const circle =
  Stroke.arc(Arc { x: 4808, y: 4784, radius: 140 * fine, from: 0, sweep: 8 * 141, pen: 2 * fine })

const stray =
  Stroke.line(Line { is_steep: true, start: 90, length: 99, offset: 4000, rise: 700, pen: fine })

fn ring() -> Bitmap {
  samples.drawing(300, 300, [:ring(150.25, 149.5, 140.0, 4.0)])
}

test "a stroke that's in the picture pays, and one that isn't doesn't" {
  estimates = estimate(ring(), [stray, circle])
  expect estimates[0].saving < 0
  expect keep_paying([stray, circle], estimates) == [circle]
}

test "an estimate is close to what the file really gains" {
  picture = ring()
  [only] = estimate(picture, [circle]) else panic("not one")
  gained = archive.encode(picture, []).size - archive.encode(picture, [circle]).size
  expect ((only.saving - only.description) / (8 * bit) - gained).abs() <= gained / 8
}

test "of two copies of a stroke, one saves nothing" {
  expect estimate(ring(), [circle, circle]).count(each => each.saving == 0) == 1
}

test "a stroke that only breaks even is dropped" {
  expect keep_paying([circle], [Estimate { saving: 5, description: 5 }]).is_empty()
}
