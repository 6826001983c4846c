import random
import ./bands
import ./samples { Density, Mark, original, unpack }

// Random lines and circles, some of which run off the paper, with some pixels flipped.
fn scribble(seed: u32, flips: Density) -> Bitmap {
  var rng = random.new(seed)
  (width, height) = (rng.between(16, 130), rng.between(16, 130))
  marks = List.filled_by(rng.below(6), _ => {
    (x, y, pen) = (130.0 * rng.float(), 130.0 * rng.float(), 0.8 + 6.0 * rng.float())
    if rng.chance(0.4) {
      Mark.ring(x, y, 90.0 * rng.float(), pen)
    } else {
      Mark.bar(x, y, 200.0 * rng.float() - 40.0, 200.0 * rng.float() - 40.0, pen)
    }
  })

  clean = samples.drawing(width, height, marks)
  samples.picture_of(width, height, (x, y) => clean.is_ink(x, y) != rng.chance(flips.chance))
}

test "every pixel comes back, and strokes never make a file larger" (seed: u32, flips: Density) {
  picture = scribble(seed, flips)
  file = pack(original(picture))
  expect unpack(file) == picture
  expect file.size <= pack_without_strokes(original(picture)).size
}

test "a circle is kept, and a dash that costs more than it saves is dropped" {
  picture = samples.drawing(300, 300, [
    :ring(150.2, 149.7, 140.3, 4.1),
    :bar(150.0, 100.0, 150.0, 200.0, 3.0),
  ])
  expect recovery.find_strokes(picture).size == 2
  file = pack(original(picture))
  expect archive.open(file).strokes is [:arc(_)]
  expect 2 * file.size < pack_without_strokes(original(picture)).size
}

test "the check rejects another picture's file, and a damaged one" {
  picture = Bitmap.blank(9, 2)
  file = archive.encode(picture, [])
  expect restores(file, original(picture)) and not restores(file[1..], original(picture))
  other = each(
    Bitmap.blank(10, 2),
    Bitmap.blank(9, 3),
    samples.picture_of(9, 2, (x, y) => x == 8 and y == 1),
  )
  expect not restores(file, original(other))
}

test "one wrong pixel fails the check, whether it's in the tiles or just in the input" {
  (odd_x, odd_y) = (each(0, 69), each(0, 63, 64, 139))
  is_blank = each(false, true)
  picture = samples.picture_of(70, 140, (x, y) => not is_blank and x + y < 150)
  other = samples.picture_of(70, 140, (x, y) => picture.is_ink(x, y) != (x == odd_x and y == odd_y))
  (file, right, wrong) = (archive.encode(picture, []), original(picture), original(other))
  expect restores(file, right)
  expect not restores(file, Original { ..right, picture: other })
  expect not restores(file, Original { ..right, checksum: wrong.checksum })
}

test "the check follows a file through several batches of bands" {
  picture = samples.picture_of(8, 600_000, (x, y) => x == y / 1000 % 8)
  expect bands.plan(picture).size > 4
  expect unpack(pack(original(picture))) == picture
}
