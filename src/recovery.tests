import ./canvas { Canvas }
import ./samples { Density }

// Returns the share of a picture's ink that its redrawing gets wrong.
fn misdrawn(picture: Bitmap, all: [Stroke]) -> F64 {
  var canvas = Canvas(picture.width, all), wrong = 0, ink = 0
  for y in 0..picture.height {
    canvas.draw_row()
    for i, byte in canvas.ink() {
      wrong += (byte ^ picture.row(y)[i]).count_ones()
      ink += picture.row(y)[i].count_ones()
    }
  }

  F64(wrong) / F64(ink)
}

test "lines and circles are redrawn almost exactly" {
  picture = samples.drawing(200, 200, [
    :ring(100.4, 99.1, 71.7, 4.2),
    :bar(5.0, 30.0, 195.0, 141.0, 3.0),
    :bar(125.0, 5.0, 60.0, 195.0, 5.5),
  ])

  all = find_strokes(picture)
  expect all.size == 3 and misdrawn(picture, all) < 0.02
}

test "an arc is redrawn on the right side of its circle" {
  (dx, dy) = (each(-1.0, 1.0), each(-0.4, 2.0))
  picture = samples.picture_of(140, 140, (x, y) => {
    (F64(x) - 70.0) * dx + (F64(y) - 70.0) * dy > 15.0
      and samples.covers(:ring(70.2, 69.7, 60.0, 4.0), F64(x), F64(y))
  })

  all = find_strokes(picture)
  expect all is [:arc(_)] and misdrawn(picture, all) < 0.04
}

test "cross-hatching in a circle is redrawn as two families and the circle" {
  picture = samples.picture_of(240, 240, (column, row) => {
    (x, y) = (F64(column) - 120.3, F64(row) - 119.8)
    is_shaded =
      (0.8 * x + 0.6 * y).floor_mod(23.7) < 2.6 or (0.9 * y - 0.436 * x).floor_mod(23.7) < 2.6
    samples.covers(:ring(0.0, 0.0, 110.0, 5.0), x, y) or (is_shaded and x.hypot(y) < 110.0)
  })

  all = find_strokes(picture)
  expect all.count(stroke => stroke is :hatch(_)) == 2 and all.size == 3
  expect misdrawn(picture, all) < 0.03
}

test "noise doesn't crash the search" (density: Density, seed: u32) {
  _ = find_strokes(samples.noise(70, 60, density, seed))
}

test "a clean hatch's slope is right to a hundredth of a pixel, even if its stairs are all alike" {
  (slope, spacing) = each((0.577, 12.3), (0.0035, 12.0))
  picture =
    samples.picture_of(600, 600, (x, y) => (F64(x) - slope * F64(y)).floor_mod(spacing) < 2.57)
  [:hatch(hatch)] = find_strokes(picture) else panic("not one hatch")
  expect (600.0 * F64(hatch.slope) / F64(1 << strokes.slope_bits)).is_near(600.0 * slope, 0.01)
}

test "hatching that fills the sheet is found at any angle, down to 5 pixels apart" (
  turn: u16,
  gap: u8,
  weight: u8,
) {
  angle = F64(turn) * 0.618
  (cosine, sine) = (angle.cos(), angle.sin())
  (spacing, width) = (5.0 + F64(gap % 16) / 4.0, 1.0 + F64(weight % 16) / 7.0)
  picture = samples.picture_of(192, 192, (x, y) => {
    (F64(x) * cosine + F64(y) * sine + 0.3).floor_mod(spacing) < width
  })

  all = find_strokes(picture)
  expect misdrawn(picture, all) < 0.3

  // A line that has only a few stairs can't be told from a slight arc.
  stairs = 192.0 * min(cosine.abs(), sine.abs())
  if not (0.0 < stairs < 5.0) {
    expect all.any(stroke => stroke is :hatch(_)) and misdrawn(picture, all) < 0.1
  }
}

test "upright lines are a hatch even if their spacing isn't a whole number of pixels" {
  picture = samples.picture_of(192, 192, (x, _) => (F64(x) + 0.3).floor_mod(5.5) < 1.0)
  expect find_strokes(picture) is [:hatch(_)]
}

test "one-pixel lines that are nearly upright are followed past their stairs" {
  picture =
    samples.picture_of(192, 192, (x, y) => (F64(x) + 0.0171 * F64(y) + 0.3).floor_mod(6.0) < 1.0)
  expect misdrawn(picture, find_strokes(picture)) < 0.1
}

test "both families of a fine grid are found, wherever it lies" (
  gap: u8,
  left: u8,
  top: u8,
  turn: u8,
) {
  (spacing, slope) = (F64(6 + gap % 9), [0.0, 0.0052, -0.0052][turn % 3])
  picture = samples.picture_of(448, 448, (column, row) => {
    (x, y) = (F64(column + left % 16), F64(row + top % 16))
    (x + slope * y).floor_mod(spacing) < 2.0 or (y - slope * x).floor_mod(spacing) < 2.0
  })

  expect misdrawn(picture, find_strokes(picture)) < 0.03
}
