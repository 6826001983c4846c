import ./samples { Density, SmallHeight, SmallWidth }

test "the runs that are found are the ink, and flipping them clears it" (
  width: SmallWidth,
  height: SmallHeight,
  density: Density,
  seed: u32,
) {
  picture = samples.noise(width, height, density, seed)
  var moving = Strip(width, height), places = List<Int>()
  samples.sweep(edit moving, 0, height, (edit strip) => {
    picture.flip_onto(edit strip)
    var expected = List<Int>()
    for y in 0..height {
      for x in 0..=width {
        expect (strip.pixel(strip.place(x, y)) == 1) == picture.is_ink(x, y)
        if picture.is_ink(x, y) != picture.is_ink(x - 1, y) { expected.push(strip.place(x, y)) }
      }
    }

    count = strip.find_runs(edit places)
    expect places[..count] == expected
    for i in 0..count by 2 {
      y = places[i] / (8 * strip.stride) - 2
      strip.flip_run(y, places[i] - strip.place(0, y), places[i + 1] - strip.place(0, y))
    }

    expect strip.bytes.all(byte => byte == 0)
    true
  })
}

test "a run is inked only within the picture" (width: SmallWidth, left: i8, length: u8) {
  var moving = Strip(width, 1)
  samples.sweep(edit moving, 70, 71, (edit strip) => {
    strip.ink_run(70, left, Int(left) + length)
    for place in 0..8 * strip.bytes.size {
      x = place - strip.place(0, 70)
      expect (strip.pixel(place) == 1) == (0 <= x < width and left <= x < Int(left) + length)
    }

    true
  })
}
