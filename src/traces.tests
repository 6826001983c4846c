import ./samples

fn seeds(width: Int, height: Int, is_ink: fn(Int, Int) -> Bool) -> List<Seed> {
  find(samples.picture_of(width, height, is_ink), Band { top: 0, bottom: height })
}

test "a slanted line gives a seed in its middle, whichever way it runs" {
  expect seeds(50, 10, (x, y) => 28 <= x - y / 2 < 31)
    == [Seed { along: 4, center: 62, width: 3, shift: 8, is_steep: true }]
  expect seeds(10, 50, (x, y) => 28 <= y - x / 2 < 31)
    == [Seed { along: 4, center: 62, width: 3, shift: 8, is_steep: false }]
}

test "lines side by side are traced apart" {
  expect seeds(21, 9, (x, _) => x % 7 == 0).map(seed => seed.center) == [0, 14, 28]
}

test "a crossing cuts a trace in two" {
  expect seeds(20, 25, (x, y) => x == 5 or y == 12)
      .filter(seed => seed.is_steep)
      .map(seed => seed.along)
    == [4, 20]
}

test "but a grid's lines are traced through theirs, and seeded where they're clear" {
  found = seeds(20, 25, (x, y) => x % 8 == 1 or y % 8 == 4).filter(seed => seed.is_steep)
  expect found.map(seed => (seed.along, seed.center)) == [(16, 2), (16, 18), (16, 34)]
}

test "the first seed is from the middle of the longest trace" {
  first = seeds(40, 128, (x, y) => (x == 5 and y < 60) or x == 30)[0]
  expect first.center == 60 and first.along == 56
}

test "solid areas and specks aren't traced" {
  expect seeds(100, 70, (x, y) => x < 70 or (x == 90 and y < 6)).is_empty()
}

test "fine diagonal lines are each traced along themselves" {
  // At the paper's edge, a run may have only the next line's to join.
  found = seeds(40, 40, (x, y) => (x - y).floor_mod(7) < 2).filter(seed => 12 < seed.center < 66)
  expect not found.is_empty() and found.all(seed => seed.shift == 16)
}
