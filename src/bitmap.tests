import random
import ./samples { Density, SmallWidth }

type Height = Int where 1 <= it <= 70

test "tiles hold the same pixels as plain rows do" (
  width: SmallWidth,
  height: Height,
  density: Density,
  seed: u32,
) {
  // The spare bits at the end of each row are set at random too.
  var rng = random.new(seed), step = row_size(width)
  var rows = List.filled_by(step * height, _ => {
    u8([1, 2, 4, 8, 16, 32, 64, 128].sum(bit => bit * Int(rng.chance(density.chance))))
  })

  picture = Bitmap.of_rows(width, height, rows)
  for y in -1..=height {
    for x in -1..=width {
      is_inside = 0 <= x < width and 0 <= y < height
      expect picture.is_ink(x, y)
        == (is_inside and (rows[y * step + x / 8] >> (7 - x % 8)) & 1 == 1)
    }
  }

  for y in 1..=height { rows[y * step - 1] &= u8(0xff) <<% (8 * step - width) }
  var written = List<u8>()
  picture.write_rows(part => written.extend(part))
  expect written == rows and picture == Bitmap.of_rows(width, height, rows)
}

test "a run is as long as it can be, in a row or a column" (
  length: SmallWidth,
  is_steep: Bool,
  density: Density,
  seed: u32,
) {
  picture = if is_steep {
    samples.noise(length, 2, density, seed)
  } else {
    samples.noise(2, length, density, seed)
  }

  ink = List.filled_by(length, i => if is_steep {
    picture.is_ink(i, 1)
  } else {
    picture.is_ink(1, i)
  })

  for at in -2..=length {
    var start = at + 1, end = at + 1
    while ink.get(start - 1) == true { start -= 1 }
    while ink.get(end) == true { end += 1 }
    (first, last) = picture.run_at(is_steep, 1, at)
    expect start <= first <= max(start, at - 47) and min(end, at + 48) <= last <= end
  }
}

test "only the tiles with ink are kept" {
  picture = samples.picture_of(100, 100, (x, y) => x == y)
  expect picture.inked_tiles(0, 100) == 4 and picture.inked_tiles(32, 64) == 1
}
