// Pictures for the tests of several modules.
import crc
import random
import ./archive
import ./bitmap { Bitmap, Side }
import ./pbm { Original }
import ./pieces { Piece, Redrawing }
import ./strip { Row, Strip, max_rows }
import ./strokes { Arc, Hatch, Line, Rule, Stroke, fine }
import ./tips
import ./wide_coder { Reader, Writer }

// These are wide enough to cross the edges of bytes and words.
pub type SmallWidth = Int where 1 <= it <= 140
pub type SmallHeight = Int where 1 <= it <= 12

pub table Density | chance: F64 {
  blank           | 0.0
  specks          | 0.005
  half            | 0.5
  holes           | 0.99
  solid           | 1.0
}

pub fn picture_of(width: Side, height: Side, is_ink: fn(Int, Int) -> Bool) -> Bitmap {
  step = bitmap.row_size(width)
  var rows = List.filled(step * height, u8(0))
  for y in 0..height {
    for x in 0..width {
      if is_ink(x, y) { rows[y * step + x / 8] |= u8(0x80) >> (x % 8) }
    }
  }

  Bitmap.of_rows(width, height, rows)
}

// Works out the checksum from the pixels, a byte at a time.
pub fn original(picture: Bitmap) -> Original {
  var checksum = u64(0)
  for y in 0..picture.height {
    for x in 0..picture.width by 8 {
      byte = List.filled_by(8, i => Int(picture.is_ink(x + i, y)) << (7 - i)).sum()
      checksum = crc.crc64(checksum, [u8(byte)])
    }
  }

  Original { picture, checksum }
}

pub fn unpack(file: [u8]) -> Bitmap {
  packed = archive.open(file)
  var rows = List<u8>()
  packed.write_rows(part => rows.extend(part))
  Bitmap.of_rows(packed.width, packed.height, rows)
}

// Moves a strip to each part of some rows in turn, for as long as `visit` says to.
pub fn sweep(edit strip: Strip, top: Row, bottom: Row, visit: fn(edit Strip) -> Bool) {
  for y in top..bottom by max_rows {
    strip.move_to(y, bottom)
    if not visit(edit strip) { return }
  }
}

// Has a writer and then a reader correct each strip of a redrawing, and checks that they end up
// with the same pixels. Returns the number that are still wrong, and the number of bytes.
pub fn correct(
  picture: Bitmap,
  strokes: [Stroke],
  write: fn(edit Writer, edit Strip, Strip, [read Piece]),
  read: fn(edit Reader, edit Strip, [read Piece]),
) -> (Int, Int) {
  (all, height) = (pieces.of_strokes(strokes), picture.height)
  var moving = Strip(picture.width, height), real = Strip(picture.width, height)
  var writer = Writer(), redrawing = Redrawing(all, 0, height, tips.reach)
  var written = List<u8>(), restored = List<u8>(), wrong = 0
  sweep(edit moving, 0, height, (edit guess) => {
    real.move_to(guess.top, height)
    picture.flip_onto(edit real)
    redrawing.draw(edit guess)
    write(edit writer, edit guess, real, redrawing.active)
    written.extend(guess.bytes)
    for i, byte in guess.bytes { wrong += (byte ^ real.bytes[i]).count_ones() }
    true
  })

  encoded = writer.finish()
  var reader = Reader(encoded)
  redrawing = Redrawing(all, 0, height, tips.reach)
  sweep(edit moving, 0, height, (edit guess) => {
    redrawing.draw(edit guess)
    read(edit reader, edit guess, redrawing.active)
    restored.extend(guess.bytes)
    true
  })

  expect restored == written and reader.is_at_end()
  (wrong, encoded.size)
}

pub fn noise(width: Side, height: Side, density: Density, seed: u32) -> Bitmap {
  var rng = random.new(seed)
  picture_of(width, height, (_, _) => rng.chance(density.chance))
}

// Strokes that cross a small picture, but have nothing to do with what it shows.
pub fn stray_strokes(seed: u32) -> List<Stroke> {
  var rng = random.new(seed)
  List.filled_by(rng.below(6), _ => {
    (x, y, pen) = (rng.below(140 * fine), rng.below(12 * fine), rng.between(1, 4 * fine))
    if rng.chance(0.5) {
      radius = rng.between(fine, 60 * fine)
      turn = strokes.full_turn(radius)
      Stroke.arc(Arc { x, y, radius, from: rng.below(turn), sweep: rng.between(0, turn), pen })
    } else if rng.chance(0.3) {
      rules = List.filled_by(rng.below(9), index => Rule {
        index,
        start: rng.below(9),
        length: rng.between(1, 99),
      })

      (slope, spacing) = (rng.between(-(1 << 20), 1 << 20), rng.below(9 << 20))
      Stroke.hatch(Hatch {
        is_steep: rng.chance(0.5),
        start: 0,
        offset: y,
        slope,
        spacing,
        pen,
        rules,
      })
    } else {
      (is_steep, length) = (rng.chance(0.5), rng.between(1, 150))
      (offset, rise) = (if is_steep { x } else { y }, rng.between(-fine * length, fine * length))
      Stroke.line(Line { is_steep, start: rng.between(-5, 5), length, offset, rise, pen })
    }
  })
}

// Marks on paper, given by plain geometry that shares nothing with the code under test.
pub type Mark =
  | bar(x0: F64, y0: F64, x1: F64, y1: F64, width: F64)
  | ring(x: F64, y: F64, radius: F64, width: F64)

pub fn drawing(width: Side, height: Side, marks: [Mark]) -> Bitmap {
  picture_of(width, height, (x, y) => marks.any(mark => covers(mark, F64(x), F64(y))))
}

pub fn covers(mark: Mark, x: F64, y: F64) -> Bool {
  match mark {
    :bar(x0, y0, x1, y1, width) => {
      (dx, dy) = (x1 - x0, y1 - y0)
      t = (((x - x0) * dx + (y - y0) * dy) / (dx * dx + dy * dy)).clamp(0.0, 1.0)
      norm(x - x0 - t * dx, y - y0 - t * dy) < width / 2.0
    }
    :ring(cx, cy, radius, width) => (norm(x - cx, y - cy) - radius).abs() < width / 2.0
  }
}

fn norm(x: F64, y: F64) -> F64 { (x * x + y * y).sqrt() }
