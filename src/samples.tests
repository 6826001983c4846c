// Pictures for the tests of several modules.
import random
import ./bitmap { Bitmap, Side }

// These are wide enough to cross the edges of bytes and words.
pub type SmallWidth = Int where 1 <= it <= 140
pub type SmallHeight = Int where 1 <= it <= 12

pub table Density | chance: F64 {
  blank           | 0.0
  specks          | 0.005
  half            | 0.5
  holes           | 0.99
  solid           | 1.0
}

pub fn picture_of(width: Side, height: Side, is_ink: fn(Int, Int) -> Bool) -> Bitmap {
  var picture = Bitmap.blank(width, height)
  for y in 0..height {
    for x in 0..width {
      if is_ink(x, y) { picture.set_ink(x, y) }
    }
  }

  picture
}

pub fn noise(width: Side, height: Side, density: Density, seed: u32) -> Bitmap {
  var rng = random.new(seed)
  picture_of(width, height, (_, _) => rng.chance(density.chance))
}
