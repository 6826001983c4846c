// Estimates the bits that a piece of a stroke saves, by trying both coders' predictions on parts of
// its borders. Each edge that an outline wouldn't have expected is a saving, and each that the
// redrawing gets wrong is a cost.
import ./bitmap { Bitmap }
import ./chains { Chain }
import ./pieces { Piece, pixel_after }
import ./strokes { slope_bits }

// A part that's tried has this many steps. With only a few parts, a lucky one could have a long
// rule kept that doesn't pay.
const part_size = 28
const max_parts = 16

// These are rough costs in bits, as measured on drawings. The first three are for an edge that
// isn't where it was expected, which costs less if the one before was off in the same way.
const outline_miss = 4.0
const redrawing_miss = 4.6
const repeated_miss = 2.4

// This is for a step where the stroke isn't there at all.
const false_ink = 4.0

// An outline has to stop and start again where another stroke crosses it. The second cost is for
// each step, and allows for the crossings that a trial doesn't see.
const crossing = 20.0
const unseen_crossings = 0.15

// In a stroke that's no longer than this, what looks like a crossing is usually part of a letter.
const letter_size = 150

// A stroke's end saves an outline's if it's under other ink, or is cut off just as the redrawing
// is. Any other has a tip to be coded.
const hidden_end = 5
const square_end = 1
pub const bare_end = -8

// Returns the first pixel that a piece inks at a step, and the one after the last.
inline fn redrawn_run(piece: Piece, step: Int) -> (Int, Int) {
  (a, b) = (piece.border_at(0, step), piece.border_at(1, step))
  (pixel_after(min(a, b)), pixel_after(max(a, b)))
}

// Returns the run that's really there, and how far it goes past each end of the redrawn one.
inline fn real_run(picture: Bitmap, piece: Piece, step: Int) -> ((Int, Int), (Int, Int)) {
  (low, high) = redrawn_run(piece, step)
  (start, end) = picture.run_at(piece.is_steep, step, (low + high - 2) >> 1)
  ((start, end), (low - start, end - high))
}

// Returns what a piece saves, apart from its ends.
pub simd fn saving(picture: Bitmap, piece: Piece) -> Int {
  length = piece.to - piece.from
  parts = min(length.ceil_div(part_size), max_parts)
  var total = 0.0, tried = 0
  for part in 0..parts {
    first = piece.from + max((2 * part + 1) * length / (2 * parts) - part_size / 2, 0)
    var left = Chain(0), right = Chain(0), clear_steps = 0
    var surprises = 0, errors = 0, repeats = 0, crossings = 0, absences = 0, last = (0, 0)
    for step in first..min(first + part_size, piece.to) {
      ((start, end), (before, after)) = real_run(picture, piece, step)
      if start == end or min(before, after) < -1 {
        (absences, clear_steps) = (absences + 1, 0)
      } else if max(before, after) > 1 {
        (crossings, clear_steps) = (crossings + Int(clear_steps > 2 and length > letter_size), 0)
      } else if clear_steps == 0 {
        (left, right, clear_steps) = (Chain(start), Chain(end), 1)
      } else {
        // A new outline is expected to be surprised at first, which `crossing` allows for.
        if clear_steps >= 3 {
          surprises += Int(left.x + left.expected() != start)
            + Int(right.x + right.expected() != end)
          errors += before.abs() + after.abs()
          repeats += Int(before * last.0 > 0) + Int(after * last.1 > 0)
        } else {
          tried -= 1
        }

        (left, right, clear_steps) = (left.moved_to(start), right.moved_to(end), clear_steps + 1)
      }

      (tried, last) = (tried + 1, (before, after))
    }

    total += outline_miss * F64(surprises) + crossing * F64(crossings)
    total -= redrawing_miss * F64(errors - repeats)
      + repeated_miss * F64(repeats)
      + false_ink * F64(absences)
  }

  ((total / F64(max(tried, 1)) + unseen_cost(piece)) * F64(length)).to_int_clamped()
}

// Returns what a trial is likely to miss, for each step: crossings that fall between its parts, and
// the stairs of a line that's nearly level or diagonal, which are rare and cost a lot each.
fn unseen_cost(piece: Piece) -> F64 {
  :straight(bar) = piece.form else return unseen_crossings
  slope = F64(bar.slope) / F64(1 << slope_bits)
  stairs = (slope - slope.round()).abs()
  unseen_crossings + if stairs < 0.02 { 8.0 * stairs } else { 0.0 }
}

// Returns what the two ends of a straight piece save.
pub simd fn end_saving(picture: Bitmap, piece: Piece) -> Int {
  [(piece.from, piece.from - 1), (piece.to - 1, piece.to)].sum(((step, beyond)) => {
    (_, (before, after)) = real_run(picture, piece, step)
    if max(before, after) > 1 { return hidden_end }
    ((start, end), _) = real_run(picture, piece, beyond)
    if before == 0 and after == 0 and start == end { square_end } else { bare_end }
  })
}
