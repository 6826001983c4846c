// Codes the pixels along the borders of redrawn strokes, which is where a redrawing is least sure.
// Each step along a border passes between two pixels. The chance that either is wrong depends on
// how near the border is to the closer one, and on whether the step before had a wrong one.
//
// A writer's strip holds the pixels that the redrawing got wrong, and a reader's holds the
// redrawing. Both flip the pixels that are coded as wrong, and any that are left over are coded
// some other way.
import masks
import ./pieces { Piece, half_chord, octant, pixel_after, unit, unit_bits }
import ./prediction { Counter }
import ./range_coder { Channel }
import ./strip { Strip }
import ./strokes { slope_bits }
import ./tallies { BitTally }
import ./wide_coder { Reader, Writer }

// One flag can say that this many steps are all right.
const max_steps = 64

// Grades are closest together where a border passes through a pixel's center, since the chance
// changes fastest there.
const grade_limits = [2, 5, 10, 20, 36, 56, 80, 104]

// For each place between two pixels, this has a grade for how near it is to the closer one,
// times 4.
const grades = List.filled_by(unit, at => {
  u8(4 * grade_limits.count(limit => min(at, unit - 1 - at) >= limit))
})

// Some steps along one border. Step i passes between the pixel at `origin` + i * `along` + k *
// `across` and the one that's `across` after it, where k is the whole part of its position.
data Block { size: Steps, origin: Origin, along: Way, across: Way, positions: [i32; max_steps] }

type Origin = Int where 0 <= it <= 1 << 40
type Way = Int where 0 <= it <= 1 << 32
type Steps = Int where 0 <= it <= max_steps

pub type BorderCoder {
  block_flags: [Counter; 32] = [Counter(); 32],

  // By a step's grade, whether it's on the same side as the last, and whether that was wrong.
  wrong_flags: [BitTally; 256] = [BitTally(); 256],

  // By a wrong step's grade: whether its further pixel is wrong, and then whether both are.
  further_flags: [BitTally; 256] = [BitTally(); 256],
  recent_blocks: u8 = 0,  // A bit for each, which is set if it had a wrong pixel.
}

pub fn BorderCoder.new() -> BorderCoder { BorderCoder {} }

pub simd fn BorderCoder.write(edit self, edit out: Writer, edit strip: Strip, all: [read Piece]) {
  claim out.size() >= (old out).size()

  @code(edit out, true, edit strip, all)
}

pub simd fn BorderCoder.read(edit self, edit input: Reader, edit strip: Strip, all: [read Piece]) {
  claim never panics

  @code(edit input, false, edit strip, all)
}

inline fn BorderCoder.code(
  edit self,
  edit channel: any Channel,
  is_writing: Bool,
  edit strip: Strip,
  all: [read Piece],
) {
  var block = Block { size: 0, origin: 0, along: 0, across: 0, positions: [0; max_steps] }
  for piece in all {
    for border in 0..border_count(piece) {
      (first, end) = steps_in(strip, piece, border)
      for start in first..end by max_steps {
        size = min(end - start, max_steps)
        if is_writing { block.follow(strip, piece, border, start, size) }
        (closer, further) = if is_writing { block.wrong_pixels(strip) } else { (u64(0), u64(0)) }
        context = Int(@recent_blocks & 7) * 4 + min(size / 16, 3)
        has_wrong = @block_flags[context].code(edit channel, closer | further != 0)
        @recent_blocks = (@recent_blocks <<% 1) | u8(Int(has_wrong))
        if not has_wrong { continue }

        if not is_writing { block.follow(strip, piece, border, start, size) }
        wrong = code_steps(edit channel, edit @wrong_flags, block, closer | further)
        @flip_wrong(edit channel, edit strip, block, wrong, closer, further)
      }
    }
  }
}

// A flat bow can cross a strip twice, so its left and right halves count separately.
inline fn border_count(piece: Piece) -> Int {
  if piece.form is :round(_) and not piece.is_steep { 4 } else { 2 }
}

// Returns the range of steps in which a border is within a strip.
inline fn steps_in(strip: Strip, piece: Piece, border: Int) -> (Int, Int) {
  claim if result.0 < result.1 { has_steps(strip, piece, result.0, result.1) }

  (top, bottom) = (strip.top * unit - unit / 2, strip.bottom * unit - unit / 2)
  (first, end) = match piece.form {
    :straight(_) if piece.is_steep => (piece.from, piece.to)
    :straight(bar) => {
      half = if border == 0 { bar.half } else { -bar.half }
      scale = 1 << (slope_bits - unit_bits)
      piece.steps_between(bar, top * scale - half, bottom * scale - half)
    }
    :round(bow) => {
      radius = bow.radius(border)
      (a, b) = (bow.side * (top - bow.across), bow.side * (bottom - bow.across))
      furthest = min(octant(radius), half_chord(radius, max(min(a, b), 0)))
      nearest = half_chord(radius, max(max(a, b), 0))
      (low, high) = if piece.is_steep {
        (-octant(radius), octant(radius))
      } else if border < 2 {
        (-furthest, -nearest)
      } else {
        (nearest, furthest)
      }

      (max(piece.from, pixel_after(bow.along + low)), min(piece.to, pixel_after(bow.along + high)))
    }
  }

  if piece.is_steep {
    (max(first, strip.top), min(end, strip.bottom))
  } else {
    (max(first, 0), min(end, strip.width))
  }
}

// A border that leaves the strip is followed along the strip's margin.
inline fn Block.follow(
  edit self,
  strip: Strip,
  piece: Piece,
  border: Int,
  start: Int,
  size: Steps,
) {
  proved require size > 0 and has_steps(strip, piece, start, start + size)
  claim @size == size and @lies_in(strip)
  claim never panics

  row = 8 * strip.stride
  (low, high) = if piece.is_steep {
    (-1, Int(strip.width))
  } else {
    (strip.top - 1, Int(strip.bottom))
  }

  first = piece.border_at(border, start) >> unit_bits
  base = first.clamp(low, high - 1)
  (@size, @origin, @along, @across) = if piece.is_steep {
    (size, strip.place(base, start), row, 1)
  } else {
    (size, strip.place(start, base), 1, row)
  }

  // No border moves this far within a block.
  far = 1 << 9
  (least, most) = (i32(max(low - base, -far) * unit), i32(min(high - base, far) * unit - 1))
  match piece.form {
    :straight(bar) => {
      exact = piece.exact_border(bar, border, start) - (base << slope_bits)
      (offset, slope) = (i32(exact.clamp(-far << slope_bits, far << slope_bits)), i32(bar.slope))
      for i in 0..max_steps {
        @positions[i] = min(max((offset + slope * i32(i)) >> (slope_bits - unit_bits), least), most)
      }
    }
    :round(bow) => for i in 0..size {
      @positions[i] = i32(min(max(bow.border(border, start + i) - base * unit, least), most))
    }
  }

  // Each step stays within the strip and its margin.
  prove every i in 0..size { low <= base + (Int(@positions[i]) >> unit_bits) < high }
}

// Whether a strip has the rows or the columns for some steps along a piece.
spec fn has_steps(strip: Strip, piece: Piece, first: Int, end: Int) -> Bool {
  if piece.is_steep {
    strip.top <= first and end <= strip.bottom
  } else {
    0 <= first and end <= strip.width
  }
}

// Whether a strip has both pixels of each step.
spec fn Block.lies_in(self, strip: Strip) -> Bool {
  every i in 0..@size {
    0 <= @place(i) and @place(i) + @across < 8 * strip.bytes.size
  }
}

inline fn Block.place(self, i: Int) -> Int {
  @origin + i * @along + (Int(@positions[i]) >> unit_bits) * @across
}

// Returns the place of a step's closer pixel, and the way from that to the further one.
inline fn Block.closer(self, i: Int) -> (Int, Int) {
  shift = @across * ((@positions[i] >> (unit_bits - 1)) & 1)
  (@place(i) + shift, @across - 2 * shift)
}

// Returns a bit for each step whose closer pixel is wrong, and the same for the further one. A
// pixel doesn't count if the one beyond it is wrong too, since it's then part of some other mark.
simd fn Block.wrong_pixels(self, strip: Strip) -> (u64, u64) {
  var either = u64(0), closer = u64(0), further = u64(0)
  (bytes, positions) = (strip.bytes[..], @positions[..@size])
  if @across == 1 {
    var row = @origin + @size * @along
    for position in reverse positions {
      row -= @along
      at = row + (Int(position) >> unit_bits)
      either = (either <<% 1) | u64(Int((u32(bytes.load_be16(at >> 3)) << (at & 7)) & 0xc000 != 0))
    }
  } else {
    stride = strip.stride
    for i, position in reverse positions {
      column = @origin + i
      at = (column >> 3) + (Int(position) >> unit_bits) * stride
      either = (either <<% 1) | ((u64(bytes[at] | bytes[at + stride]) >> (7 - (column & 7))) & 1)
    }
  }

  while either != 0 {
    i = masks.first_set_bit(either)
    either = masks.clear_first_set_bit(either)
    (at, way) = @closer(i)
    closer |= u64(strip.pixel(at) & ~strip.pixel(at - way)) << i
    further |= u64(strip.pixel(at + way) & ~strip.pixel(at + 2 * way)) << i
  }

  (closer, further)
}

// Codes which of a block's steps have a wrong pixel, and returns a bit for each.
simd fn code_steps(
  edit channel: any Channel,
  edit flags: [BitTally; 256],
  block: Block,
  known: u64,
) -> u64 {
  proved require block.size > 0
  claim block.size == max_steps or result >> block.size == 0

  var wrong = u64(0), rest = known, last_position = i32(0), was_wrong = 0
  for position in block.positions[..block.size] {
    has_turned = Int((position ^ last_position) >> (unit_bits - 2)) & 2
    edit flag = flags[Int(grades[Int(position) & (unit - 1)]) | has_turned | was_wrong]
    was_wrong = Int(flag.code(edit channel, rest & 1 == 1))
    (wrong, rest, last_position) = ((wrong >> 1) | (u64(was_wrong) <<% 63), rest >> 1, position)
  }

  wrong >> ((max_steps - block.size) & 63)
}

// Codes which pixel is wrong at each step that has one, or that both are, and flips them.
inline fn BorderCoder.flip_wrong(
  edit self,
  edit channel: any Channel,
  edit strip: Strip,
  block: Block,
  wrong: u64,
  closer: u64,
  further: u64,
) {
  proved require block.lies_in(strip) and (block.size == max_steps or wrong >> block.size == 0)

  var rest = wrong
  while rest != 0 {
    invariant block.size == max_steps or rest >> block.size == 0

    i = masks.first_set_bit(rest)
    rest = masks.clear_first_set_bit(rest)
    (at, way) = block.closer(i)
    grade = Int(grades[Int(block.positions[i]) & (unit - 1)])
    if @further_flags[grade].code(edit channel, (further >> i) & 1 == 1) {
      strip.flip(at + way)
      if not @further_flags[grade | 1].code(edit channel, (closer >> i) & 1 == 1) { continue }
    }

    strip.flip(at)
  }
}
