import ./samples

test "a slanted line makes one trace down its middle" {
  picture = samples.picture_of(20, 10, (x, y) => y <= x < y + 3)
  expect find(picture) == [Trace { top: 0, centers: [1.0, 4.0, 7.0, 10.0], run: 3.0 }]
}

test "lines side by side are traced apart" {
  picture = samples.picture_of(9, 7, (x, _) => x % 3 == 0)
  expect find(picture).map(trace => trace.centers[2]) == [0.0, 3.0, 6.0]
}

test "a crossing cuts a trace in two" {
  picture = samples.picture_of(20, 21, (x, y) => x == 5 or y == 10)
  expect find(picture).map(trace => trace.top) == [0, 11]
}

test "solid areas and specks aren't traced" {
  expect find(samples.picture_of(100, 20, (x, y) => x < 70 or (x == 90 and y < 6))).is_empty()
}
