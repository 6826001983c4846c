import ./samples { Density, SmallHeight, SmallWidth }

test "a row's runs are as long as they can be, and are all of its ink" (
  width: SmallWidth,
  density: Density,
  seed: u32,
) {
  picture = samples.noise(width, 1, density, seed)
  var redrawn = Bitmap.blank(width, 1)
  picture.each_run(0, (start, end) => {
    expect start < end and not picture.is_ink(start - 1, 0) and not picture.is_ink(end, 0)
    for x in start..end {
      redrawn.set_ink(x, 0)
      (first, last) = picture.run_around(x, 0)
      expect start <= first <= max(start, x - 64) and min(end, x + 64) <= last <= end
    }
  })

  expect redrawn == picture
}

test "transposing swaps x and y" (
  width: SmallWidth,
  height: SmallHeight,
  density: Density,
  seed: u32,
) {
  picture = samples.noise(width, height, density, seed)
  expect picture.transposed() == samples.picture_of(height, width, (x, y) => picture.is_ink(y, x))
}
