import math { tau }
import ./strokes { Hatch, Line, Rule }
import ./samples

// This takes two strips.
const side = 72

type Near = Int where -10 <= it <= side
type FineNear = Int where -10 * fine <= it <= side * fine
type Short = Int where 1 <= it <= side
type Thin = Pen where it <= 5 * fine

fn each_pixel(stroke: Stroke, visit: fn(Int, Int, Bool)) {
  all = of_strokes([stroke])
  var redrawing = Redrawing(all, 0, side), moving = Strip(side, side)
  samples.sweep(edit moving, 0, side, (edit strip) => {
    redrawing.draw(edit strip)
    for y in strip.top..strip.bottom {
      for x in 0..side { visit(x, y, strip.pixel(strip.place(x, y)) == 1) }
    }

    true
  })
}

// Compares a redrawing with plain geometry, which gives how far a pixel is inside the stroke's
// edges, and how far inside its ends.
fn expect_like(stroke: Stroke, geometry: fn(F64, F64) -> (F64, F64)) {
  each_pixel(stroke, (x, y, is_ink) => {
    (depth, inside) = geometry(F64(x), F64(y))
    expect if is_ink { depth > -0.01 and inside > -0.01 } else { depth < 0.01 or inside < 0.01 }
  })
}

test "a line is drawn where plain geometry puts it" (
  is_steep: Bool,
  start: Near,
  length: Short,
  offset: FineNear,
  tilt: i8,
  pen: Thin,
) {
  rise = Int(tilt) * length / 2
  slope = F64(rise) / F64(fine * length)
  expect_like(:line(Line { is_steep, start, length, offset, rise, pen }), (x, y) => {
    along = (if is_steep { y } else { x }) - F64(start)
    across = (if is_steep { x } else { y }) - F64(offset) / F64(fine) - slope * along
    (F64(pen) / F64(fine) - across.abs() / slope.hypot(1.0), min(along, F64(length) - along) + 0.5)
  })
}

test "an arc is drawn where plain geometry puts it" (
  x: FineNear,
  y: FineNear,
  size: Short,
  start: u16,
  extent: u16,
  pen: Thin,
  is_circle: Bool,
) {
  radius = 12 * fine + size * 17
  turn = strokes.full_turn(radius)
  sweep = if is_circle { turn } else { Int(extent) % turn }
  expect_like_arc(Arc { x, y, radius, from: Int(start) % turn, sweep, pen })
}

test "a small, thick arc whose end is cut along a row that grazes its inner edge" {
  expect_like_arc(Arc { x: 0, y: 0, radius: 1397, from: 81, sweep: 8, pen: 245 })
}

fn expect_like_arc(arc: Arc) {
  (x, y, radius, sweep, pen) = (arc.x, arc.y, arc.radius, arc.sweep, arc.pen)
  first = angle_of(arc, arc.from)
  angle = (angle_of(arc, arc.from + sweep) - first).floor_mod(tau)
  expect_like(:arc(arc), (px, py) => {
    (dx, dy) = (px - F64(x) / F64(fine), py - F64(y) / F64(fine))
    depth = (F64(pen) - (dx.hypot(dy) * F64(fine) - F64(radius)).abs()) / F64(fine)
    from_middle = (dy.atan2(dx) - first - angle / 2.0 + tau / 2.0).floor_mod(tau) - tau / 2.0
    inside = (angle / 2.0 - from_middle.abs()) * dx.hypot(dy)

    // An end is cut square to an axis and not to the arc, so it can be out by the stroke's width.
    is_at_end = inside.abs() < 2.0 * F64(pen) / F64(fine) + 2.0

    // The cut nearest to a diagonal is at the outer edge. It goes further than that around the
    // inner edge of a small, thick arc, which it may only graze.
    cut = F64(radius + pen) / F64(fine) * (tau / 8.0).sin() + 0.01
    overshoot = (min(cut / dx.hypot(dy), 1.0).asin() - tau / 8.0) * dx.hypot(dy)
    is_cut = is_at_end or -overshoot < inside < 0.0
    (depth, if arc.is_circle() { 1.0 } else if is_cut { 0.0 } else { inside })
  })
}

fn angle_of(arc: Arc, toward: Int) -> F64 {
  (dx, dy) = strokes.direction(arc.radius, toward)
  F64(dy).atan2(F64(dx))
}

test "a hatch's rule is drawn as the same line would be" {
  (is_steep, rules) = (each(false, true), [Rule { index: -3, start: 18, length: 40 }])
  (slope, spacing) = (1 << (slope_bits - 2), 10 << slope_bits)
  hatch = Hatch { is_steep, start: 10, offset: 50 * fine, slope, spacing, pen: 40, rules }
  line = Line { is_steep, start: 18, length: 40, offset: 22 * fine, rise: 10 * fine, pen: 40 }
  expect of_strokes([:hatch(hatch)]) == of_strokes([:line(line)])
}

test "no stroke overflows, in any row that a picture can have" (stroke: Stroke) {
  var moving = Strip(side, 1)
  for piece in of_strokes([stroke]) {
    for y in [0, piece.top, piece.bottom - 1, (1 << 31) - 2] {
      if y < 0 or y >= (1 << 31) - 1 { continue }
      samples.sweep(edit moving, y, y + 1, (edit strip) => {
        piece.draw(edit strip)
        true
      })
    }
  }
}
