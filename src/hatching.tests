import ./samples { Mark }

// Groups slanted lines that start at these places along the top of a picture.
fn grouped(starts: [F64], slope: F64, others: [Mark] = []) -> (List<Family>, List<Stretch>) {
  marks = starts.map(x => Mark.bar(x, 10.0, x + 100.0 * slope, 110.0, 2.7)) + others
  picture = samples.drawing(240, 120, marks)
  group(picture, following.find(picture))
}

test "evenly spaced lines make one family, even with one missing" {
  slope = each(0.0, 0.37, 1.0)
  (families, singles) = grouped([0, 1, 2, 3, 5, 6, 7].map(i => 10.2 + 15.3 * F64(i)), slope)
  expect families.size == 1 and families[0].members.size == 7 and singles.is_empty()

  lattice = families[0].lattice
  gap = lattice.line(1).across_at(true, 60.0) - lattice.line(0).across_at(true, 60.0)
  expect gap.abs().is_near(15.3, 0.06)
}

test "a line that's out of step, askew or thicker is left out" {
  odd = each(
    Mark.bar(76.0, 10.0, 113.0, 110.0, 2.7),
    :bar(70.0, 10.0, 112.0, 110.0, 2.7),
    :bar(70.0, 10.0, 107.0, 110.0, 5.0),
  )
  (families, singles) = grouped([10.0, 25.0, 40.0, 55.0], 0.37, [odd])
  expect families.size == 1 and families[0].members.size == 4 and singles.size == 1
}

test "two lines, or uneven ones, aren't a family" {
  expect grouped([10.0, 25.0], 0.37).0.is_empty()
  expect grouped([10.0, 25.0, 47.0, 82.0], 0.37).0.is_empty()
}

test "a family stays together at any angle" {
  slope = F64(each(370..400)) / 1000.0
  (families, singles) = grouped(List.filled_by(9, i => 10.2 + 15.3 * F64(i)), slope)
  expect families.size == 1 and singles.is_empty()
}
