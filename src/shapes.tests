import math { tau }

const side = 48

type Near = Int where -10 <= it <= side
type FineNear = Int where -10 * fine <= it <= side * fine
type Short = Int where 1 <= it <= side
type Thin = Pen where it <= 5 * fine

// Compares a shape with plain geometry, which gives a pixel's depth, and how far it is inside the
// nearer end.
fn expect_like(shape: Shape, geometry: fn(F64, F64) -> (F64, F64)) {
  for y in 0..side {
    var depths = Map<Int, Int>()
    if shape.top <= y <= shape.bottom {
      shape.each_pixel(y, side, (x, depth, _) => { depths[x] = depth })
    }

    for x in 0..side {
      (exact, inside) = geometry(F64(x), F64(y))
      if depths.get(x) is some(depth) {
        expect (F64(depth) / F64(depth_unit)).is_near(exact, 0.01) and inside > -0.01
      } else {
        expect exact < -1.48 or inside < 0.01
      }
    }
  }
}

test "a line's depths are those of plain geometry" (
  is_steep: Bool,
  start: Near,
  length: Short,
  offset: FineNear,
  tilt: i8,
  pen: Thin,
) {
  rise = Int(tilt) * length / 2
  angle = (F64(rise) / F64(fine)).atan2(F64(length))
  expect_like(of_line(Line { is_steep, start, length, offset, rise, pen }), (x, y) => {
    along = (if is_steep { y } else { x }) - F64(start)
    across = (if is_steep { x } else { y }) - F64(offset) / F64(fine)
    from_start = along * angle.cos() + across * angle.sin()
    depth = F64(pen) / F64(fine) - (across * angle.cos() - along * angle.sin()).abs()
    (depth, min(from_start, F64(length) / angle.cos() - from_start))
  })
}

test "an arc's depths are those of plain geometry" (
  x: FineNear,
  y: FineNear,
  size: Short,
  start: u16,
  extent: u16,
  pen: Thin,
) {
  radius = 8 * fine + size * 17
  turn = strokes.full_turn(radius)
  arc = Arc { x, y, radius, from: Int(start) % turn, sweep: Int(extent) % (turn + 1), pen }
  first = angle_of(arc, arc.from)

  // The arc takes in all of its last bearing.
  last = angle_of(arc, arc.from + arc.sweep + 1)
  sweep = if arc.sweep + 1 >= turn { tau } else { (last - first).floor_mod(tau) }
  expect_like(of_arc(arc), (px, py) => {
    (dx, dy) = (px - F64(x) / F64(fine), py - F64(y) / F64(fine))
    depth = (F64(pen) - (dx.hypot(dy) * F64(fine) - F64(radius)).abs()) / F64(fine)
    from_middle = (dy.atan2(dx) - first - sweep / 2.0 + tau / 2.0).floor_mod(tau) - tau / 2.0
    (depth, sweep / 2.0 - from_middle.abs())
  })
}

fn angle_of(arc: Arc, toward: Int) -> F64 {
  (dx, dy) = strokes.direction(arc.radius, toward)
  F64(dy).atan2(F64(dx))
}

test "a hatch's rule is drawn as the same line would be" {
  rule = Rule { index: -3, start: 18, length: 40 }
  (slope, spacing) = (1 << (slope_bits - 2), 10 << slope_bits)
  hatch = Hatch {
    is_steep: each(false, true),
    start: 10,
    offset: 50 * fine,
    slope,
    spacing,
    pen: 40,
    rules: [rule],
  }

  line = Line {
    is_steep: hatch.is_steep,
    start: 18,
    length: 40,
    offset: 22 * fine,
    rise: 10 * fine,
    pen: 40,
  }

  expect of_stroke(:hatch(hatch)) == [of_line(line)]
}

test "no stroke overflows, or draws outside its row" (stroke: Stroke) {
  for shape in of_stroke(stroke) {
    for y in [0, shape.top, shape.bottom, (1 << 31) - 2] {
      if y < 0 or y >= 1 << 31 { continue }
      shape.each_pixel(y, side, (x, _, _) => { expect 0 <= x < side })
    }
  }
}
