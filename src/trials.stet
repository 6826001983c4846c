// Estimates the bits that a piece of a stroke saves, by trying both coders' predictions on parts of
// its borders. Each edge that an outline wouldn't have expected is a saving, and each that the
// redrawing gets wrong is a cost.
import ./bitmap { Bitmap }
import ./chains { Chain }
import ./pieces { Piece, pixel_after }
import ./strokes { slope_bits }

// A part that's tried has this many steps. With only a few parts, a lucky one could have a long
// rule kept that doesn't pay.
const part_size = 28
const max_parts = 16

// These are rough costs in bits, as measured on drawings. The first three are for an edge that
// isn't where it was expected, which costs less if the one before was off in the same way.
const outline_miss = 4.0
const redrawing_miss = 4.6
const repeated_miss = 2.4

// This is for a step where the stroke isn't there at all.
const false_ink = 4.0

// An outline has to stop and start again where another stroke crosses it. The second cost is for
// each step, and allows for the crossings that a trial doesn't see.
const crossing = 20.0
const unseen_crossings = 0.15

// In a stroke that's no longer than this, what looks like a crossing is usually part of a letter.
const letter_size = 150

// A stroke's end saves an outline's if it's under other ink, or is cut off just as the redrawing
// is. Any other has a tip to be coded.
const hidden_end = 5
const square_end = 1
pub const bare_end = -8

// Returns the first pixel that a piece inks at a step, and the one after the last.
inline fn redrawn_run(piece: Piece, step: Int) -> (Int, Int) {
  (a, b) = (piece.border_at(0, step), piece.border_at(1, step))
  (pixel_after(min(a, b)), pixel_after(max(a, b)))
}

// The ink that's really there at a step, from `start` to before `end`. `before` and `after` are how
// far it goes past each end of the redrawn run, and are negative where it falls short.
data RealRun { start: Int, end: Int, before: Int, after: Int }

inline fn RealRun.new(picture: Bitmap, piece: Piece, step: Int) -> RealRun {
  (low, high) = redrawn_run(piece, step)
  (start, end) = picture.run_at(piece.is_steep, step, (low + high - 2) >> 1)
  RealRun { start, end, before: low - start, after: end - high }
}

inline fn RealRun.is_blank(self) -> Bool { @start == @end }

inline fn RealRun.is_missed(self) -> Bool { @is_blank() or min(@before, @after) < -1 }

// Whether other ink runs into the stroke here.
inline fn RealRun.is_hidden(self) -> Bool { max(@before, @after) > 1 }

// Returns what a piece saves, apart from its ends.
pub simd fn saving(picture: Bitmap, piece: Piece) -> Int {
  length = piece.to - piece.from
  parts = min(length.ceil_div(part_size), max_parts)
  var total = 0.0, tried = 0
  for part in 0..parts {
    first = piece.from + max((2 * part + 1) * length / (2 * parts) - part_size / 2, 0)
    var left = Chain(0), right = Chain(0), clear_steps = 0
    var surprises = 0, errors = 0, repeats = 0, crossings = 0, absences = 0
    var last = RealRun { start: 0, end: 0, before: 0, after: 0 }
    for step in first..min(first + part_size, piece.to) {
      run = RealRun(picture, piece, step)
      if run.is_missed() {
        (absences, clear_steps) = (absences + 1, 0)
      } else if run.is_hidden() {
        (crossings, clear_steps) = (crossings + Int(clear_steps > 2 and length > letter_size), 0)
      } else if clear_steps == 0 {
        (left, right, clear_steps) = (Chain(run.start), Chain(run.end), 1)
      } else {
        // A new outline is expected to be surprised at first, which `crossing` allows for.
        if clear_steps >= 3 {
          surprises += Int(left.x + left.expected() != run.start)
            + Int(right.x + right.expected() != run.end)
          errors += run.before.abs() + run.after.abs()
          repeats += Int(run.before * last.before > 0) + Int(run.after * last.after > 0)
        } else {
          tried -= 1
        }

        (left, right) = (left.moved_to(run.start), right.moved_to(run.end))
        clear_steps += 1
      }

      (tried, last) = (tried + 1, run)
    }

    total += outline_miss * F64(surprises) + crossing * F64(crossings)
    total -= redrawing_miss * F64(errors - repeats)
      + repeated_miss * F64(repeats)
      + false_ink * F64(absences)
  }

  ((total / F64(max(tried, 1)) + unseen_cost(piece)) * F64(length)).to_int_clamped()
}

// Returns what a trial is likely to miss, for each step: crossings that fall between its parts, and
// the stairs of a line that's nearly level or diagonal, which are rare and cost a lot each.
fn unseen_cost(piece: Piece) -> F64 {
  :straight(bar) = piece.form else return unseen_crossings
  slope = F64(bar.slope) / F64(1 << slope_bits)
  stairs = (slope - slope.round()).abs()
  unseen_crossings + if stairs < 0.02 { 8.0 * stairs } else { 0.0 }
}

// Returns what the two ends of a straight piece save.
pub simd fn end_saving(picture: Bitmap, piece: Piece) -> Int {
  [(piece.from, piece.from - 1), (piece.to - 1, piece.to)].sum(((step, beyond)) => {
    run = RealRun(picture, piece, step)
    if run.is_hidden() { return hidden_end }
    is_square = run.before == 0 and run.after == 0 and RealRun(picture, piece, beyond).is_blank()
    if is_square { square_end } else { bare_end }
  })
}
