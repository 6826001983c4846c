// Codes the pixels along the borders of redrawn strokes, which is where a redrawing is least sure.
// This is for the second format, whose writer is only kept for tests.
//
// Each step along a border passes between two pixels. The chance that either is wrong depends on
// how near the border is to the closer one, and on whether the step before had a wrong one.
//
// A writer's strip holds the pixels that the redrawing got wrong, and a reader's holds the
// redrawing. Both flip the pixels that are coded as wrong, and any that are left over are coded
// some other way.
import masks
import ./blocks { Block, border_count, max_steps, steps_in }
import ./pieces { Piece, unit, unit_bits }
import ./prediction { Counter }
import ./range_coder { Channel }
import ./strip { Strip }
import ./strokes { slope_bits }
import ./tallies { BitTally }
import ./wide_coder { Reader, Writer }

// Grades are closest together where a border passes through a pixel's center, since the chance
// changes fastest there.
const grade_limits = [2, 5, 10, 20, 36, 56, 80, 104]

// For each place between two pixels, this has a grade for how near it is to the closer one,
// times 4.
const grades = List.filled_by(unit, at => {
  u8(4 * grade_limits.count(limit => min(at, unit - 1 - at) >= limit))
})

inline fn grade_at(position: i32) -> Int {
  grades[(Int(position) >> (slope_bits - unit_bits)) & (unit - 1)]
}

pub type SecondBorderCoder {
  block_flags: [Counter; 32] = [Counter(); 32],

  // By a step's grade, whether it's on the same side as the last, and whether that was wrong.
  wrong_flags: [BitTally; 256] = [BitTally(); 256],

  // By a wrong step's grade: whether its further pixel is wrong, and then whether both are.
  further_flags: [BitTally; 256] = [BitTally(); 256],
  recent_blocks: u8 = 0,  // A bit for each, which is set if it had a wrong pixel.
}

pub fn SecondBorderCoder.new() -> SecondBorderCoder { SecondBorderCoder {} }

pub simd fn SecondBorderCoder.write(
  edit self,
  edit out: Writer,
  edit strip: Strip,
  all: [read Piece],
) {
  claim out.size() >= (old out).size()

  @code(edit out, true, edit strip, all)
}

pub simd fn SecondBorderCoder.read(
  edit self,
  edit input: Reader,
  edit strip: Strip,
  all: [read Piece],
) {
  claim never panics

  @code(edit input, false, edit strip, all)
}

inline fn SecondBorderCoder.code(
  edit self,
  edit channel: any Channel,
  is_writing: Bool,
  edit strip: Strip,
  all: [read Piece],
) {
  var block = Block()
  for piece in all {
    for border in 0..border_count(piece) {
      (first, end) = steps_in(strip, piece, border)
      for start in first..end by max_steps {
        size = min(end - start, max_steps)
        if is_writing { block.follow(strip, piece, border, start, size) }
        (closer, further) = if is_writing { wrong_pixels(block, strip) } else { (u64(0), u64(0)) }
        context = Int(@recent_blocks & 7) * 4 + min(size / 16, 3)
        has_wrong = @block_flags[context].code(edit channel, closer | further != 0)
        @recent_blocks = (@recent_blocks <<% 1) | u8(Int(has_wrong))
        if not has_wrong { continue }

        if not is_writing { block.follow(strip, piece, border, start, size) }
        wrong = code_steps(edit channel, edit @wrong_flags, block, closer | further)
        @flip_wrong(edit channel, edit strip, block, wrong, closer, further)
      }
    }
  }
}

// Returns a bit for each step whose closer pixel is wrong, and the same for the further one. A
// pixel doesn't count if the one beyond it is wrong too, since it's then part of some other mark.
simd fn wrong_pixels(block: Block, strip: Strip) -> (u64, u64) {
  var either = u64(0), closer = u64(0), further = u64(0)
  (bytes, positions) = (strip.bytes[..], block.positions[..block.size])
  if block.across == 1 {
    var row = block.origin + block.size * block.along
    for position in reverse positions {
      row -= block.along
      at = row + (Int(position) >> slope_bits)
      either = (either <<% 1) | u64(Int((u32(bytes.load_be16(at >> 3)) << (at & 7)) & 0xc000 != 0))
    }
  } else {
    stride = strip.stride
    for i, position in reverse positions {
      column = block.origin + i
      at = (column >> 3) + (Int(position) >> slope_bits) * stride
      either = (either <<% 1) | ((u64(bytes[at] | bytes[at + stride]) >> (7 - (column & 7))) & 1)
    }
  }

  while either != 0 {
    i = masks.first_set_bit(either)
    either = masks.clear_first_set_bit(either)
    (at, way) = block.closer(i)
    closer |= u64(strip.pixel(at) & ~strip.pixel(at - way)) << i
    further |= u64(strip.pixel(at + way) & ~strip.pixel(at + 2 * way)) << i
  }

  (closer, further)
}

// Codes which of a block's steps have a wrong pixel, and returns a bit for each.
simd fn code_steps(
  edit channel: any Channel,
  edit flags: [BitTally; 256],
  block: Block,
  known: u64,
) -> u64 {
  proved require block.size > 0
  claim block.size == max_steps or result >> block.size == 0

  var wrong = u64(0), rest = known, last_position = i32(0), was_wrong = 0
  for position in block.positions[..block.size] {
    has_turned = Int((position ^ last_position) >> (slope_bits - 2)) & 2
    edit flag = flags[grade_at(position) | has_turned | was_wrong]
    was_wrong = Int(flag.code(edit channel, rest & 1 == 1))
    (wrong, rest, last_position) = ((wrong >> 1) | (u64(was_wrong) <<% 63), rest >> 1, position)
  }

  wrong >> ((max_steps - block.size) & 63)
}

// Codes which pixel is wrong at each step that has one, or that both are, and flips them.
inline fn SecondBorderCoder.flip_wrong(
  edit self,
  edit channel: any Channel,
  edit strip: Strip,
  block: Block,
  wrong: u64,
  closer: u64,
  further: u64,
) {
  proved require block.lies_in(strip) and (block.size == max_steps or wrong >> block.size == 0)

  var rest = wrong
  while rest != 0 {
    invariant block.size == max_steps or rest >> block.size == 0

    i = masks.first_set_bit(rest)
    rest = masks.clear_first_set_bit(rest)
    (at, way) = block.closer(i)
    grade = grade_at(block.positions[i])
    if @further_flags[grade].code(edit channel, (further >> i) & 1 == 1) {
      strip.flip(at + way)
      if not @further_flags[grade | 1].code(edit channel, (closer >> i) & 1 == 1) { continue }
    }

    strip.flip(at)
  }
}
