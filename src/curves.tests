import ./moments { Moments }

const guess = Curve {
  origin: Point { x: 0.4, y: 0.0 },
  normal: Point { x: 1.0, y: 0.0 },
  bend: 0.0,
  half_width: 1.0,
}

// The edges in each row of the line x = 0.2 + 0.137y, whose runs are 3.3 long, as pixels show them.
fn line_edges() -> List<Edge> {
  var edges = List<Edge>()
  for y in -100..100 {
    for side in [-1.0, 1.0] {
      x = (0.2 + 0.137 * F64(y) + 1.65 * side).floor() + 0.5
      edges.push(Edge { at: Point { x, y: F64(y) }, side, slack: 0.495 })
    }
  }

  edges
}

// Fits a curve to the middles of pairs of edges.
fn fitted(edges: [Edge]) -> Curve {
  var moments = Moments(guess)
  for pair in edges.chunks(2) {
    moments.add((pair[0].at + pair[1].at) * 0.5, (pair[0].at - pair[1].at).size() * pair[0].slack)
  }

  moments.fit(:neither)
}

fn Curve.polished(self, edges: [Edge]) -> Curve {
  var evidence = Evidence(edges.size)
  for edge in edges { @weigh(edge, edit evidence) }
  @changed(evidence.polish())
}

fn error_at(curve: Curve, y: F64) -> F64 { curve.distance(Point { x: 0.2 + 0.137 * y, y }).abs() }

test "a line is found to a small part of a pixel" {
  line = fitted(line_edges())
  expect line.is_straight() and line.half_width.is_near(1.635, 0.02)
  expect error_at(line, -100.0) < 0.03 and error_at(line, 100.0) < 0.03
}

test "polishing undoes the pull of a blot at one end" {
  var edges = line_edges()
  for i in 0..12 { edges[2 * i + 1].at.x += 3.0 }
  rough = fitted(line_edges()).changed([-0.1, 0.003, 0.05, 0.0])
  expect error_at(rough, -100.0) > 0.3
  expect error_at(rough.polished(edges), -100.0) < 0.15
}

test "a whole circle is found from a line that touches it" {
  edges = List.filled_by(200, i => {
    side = if i % 2 == 0 { 1.0 } else { -1.0 }
    (angle, radius) = (F64(i / 2) / 16.0, 30.0 + 2.0 * side)
    Edge { at: Point { x: radius * angle.cos() - 30.0, y: radius * angle.sin() }, side, slack: 0.5 }
  })

  circle = fitted(edges)
  expect circle.radius().is_near(30.0, 0.01) and circle.half_width.is_near(2.0, 0.01)
  expect (circle.center() - Point { x: -30.0, y: 0.0 }).size() < 0.01
}

test "no edges leave a line as it was" { expect guess.polished([]) == guess }
