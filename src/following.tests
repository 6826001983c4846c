import ./samples { Mark }

fn found_in(marks: [Mark]) -> List<Stretch> {
  picture = samples.drawing(160, 160, marks)
  find(picture)
}

fn passes(stretch: Stretch, x: F64, y: F64) -> Bool {
  stretch.curve.distance(Point { x, y }).abs() < 0.5
}

test "a line at any angle is found once, from end to end" {
  angle = F64(each(0..12)) * tau / 24.0
  (dx, dy) = (70.0 * angle.cos(), 70.0 * angle.sin())
  picture = samples.drawing(160, 160, [:bar(80.2 - dx, 80.4 - dy, 80.2 + dx, 80.4 + dy, 3.3)])
  [line] = find(picture) else panic("not one")
  span = paper.tip(picture, line.curve, line.ahead.point, 1)
    - paper.tip(picture, line.curve, line.behind.point, -1)
  expect line.curve.is_straight() and span.size().is_near(140.0, 4.0)
  expect passes(line, 80.2 - dx, 80.4 - dy) and passes(line, 80.2 + dx, 80.4 + dy)
}

test "a circle is found whole" {
  (radius, width) = (each(12.0, 33.3, 70.0), each(1.5, 5.0))
  [circle] = found_in([:ring(80.3, 79.6, radius, width)]) else panic("not one")
  expect circle.is_closed() and circle.curve.radius().is_near(radius, 0.1)
  expect (circle.curve.center() - Point { x: 80.3, y: 79.6 }).size() < 0.1
}

test "strokes are followed through their crossings" {
  found = found_in([
    :ring(80.0, 80.0, 50.0, 4.0),
    :bar(5.0, 30.0, 155.0, 120.0, 3.0),
    :bar(95.0, 5.0, 60.0, 155.0, 6.0),
  ])

  expect found.size == 3 and found.count(stretch => stretch.is_closed()) == 1
  expect found.all(stretch => stretch.length() > 150.0)
}

test "each line of a fine grid is followed nearly from side to side" {
  (spacing, top) = (each(6, 8, 10), each(1, 2))
  picture =
    samples.picture_of(240, 240, (x, y) => (x + 3) % spacing < 2 or (y + top + 1) % spacing < 2)
  expect find(picture).count(line => line.length() > 200.0) == 2 * 240 / spacing
}

test "a long line that's slightly bowed is one arc" {
  picture = samples.picture_of(3000, 20, (x, y) => {
    (F64(y) - 5.0 - 0.001 * F64(x) - F64((x - 1500) * (x - 1500)) / 400_000.0).abs() < 2.2
  })

  [arc] = find(picture) else panic("not one")
  expect arc.length() > 2990.0 and arc.curve.radius().is_near(200_000.0, 5000.0)
}

test "a stroke that crosses several bands is found once" {
  picture = samples.picture_of(64, 24_000, (x, y) => 0 <= 1000 * (x - 10) - y / 6 < 4000)
  expect bands.plan(picture).size == 2
  [line] = find(picture) else panic("not one")
  expect line.length() > 23_980.0
}

test "so is one that crosses more bands than there are regions" {
  // Each tile has one upright line.
  rows = List.filled_by(16 * 130_000, i => if i % 4 == 1 { u8(0x38) } else { 0 })
  picture = Bitmap.of_rows(128, 130_000, rows)
  expect bands.plan(picture).size > max_regions
  found = find(picture)
  expect found.size == 4 and found.all(line => line.length() > 129_980.0)
}

test "a nearly level line isn't given up as an arc after its first stair" {
  top = 8.0 + F64(each(0..20)) / 20.0
  picture =
    samples.picture_of(700, 24, (x, y) => 0.0 <= F64(y) - top - 0.0052 * F64(x) < 2.0 or x % 10 < 2)
  [line] = find(picture).filter(found => found.length() > 40.0) else panic("not one")
  expect line.curve.is_straight() and line.length() > 690.0
}
