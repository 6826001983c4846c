// Codes the pixels along the borders of redrawn strokes, which is where a redrawing is least sure.
// Each step along a border passes between two pixels. The chance that either is wrong depends on
// how near the border is to the closer one, and on which pixels before them were wrong.
//
// A writer's strip holds the pixels that the redrawing got wrong, and a reader's holds the
// redrawing. Both flip the pixels that are coded as wrong, and any that are left over are coded
// some other way.
import masks
import ./pieces { Piece, half_chord, octant, pixel_after, unit, unit_bits }
import ./prediction { Counter }
import ./range_coder { Channel, Decoder, Encoder }
import ./strip { Strip }
import ./strokes { slope_bits }

// One flag can say that this many steps are all right.
const max_steps = 64

// Grades are closest together where a border passes through a pixel's center, since the chance
// changes fastest there.
const grade_limits = [2, 5, 10, 20, 36, 56, 80, 104]
const grade_count = 9

// The grade for each place between two pixels.
const grades = List.filled_by(unit, at => {
  u8(grade_limits.count(limit => min(at, unit - 1 - at) >= limit))
})

// A history has two bits for each of the last few steps, which say which way the border strayed.
const history_bits = 8
const trend_count = 9

// The trend for each history, when the closer pixel is before the border and when it's after.
const trends = List.filled_by(2 << history_bits, i => u8(trend(i >> 1, i & 1)))

fn trend(history: Int, side: Int) -> Int {
  var earlier = 0
  for age in 1..history_bits / 2 { earlier += lean(history >> (2 * age), side) }
  (lean(history, side) + 1) * 3 + earlier / 2 + 1
}

// Returns 1 if the latest step strayed in the way that would make this side wrong, and -1 if it
// strayed the other way.
fn lean(history: Int, side: Int) -> Int { ((history >> side) & 1) - ((history >> (1 - side)) & 1) }

// Some steps along one border. At each, `places` has the pixel before the border, and `fractions`
// has how far past that the border is. The pixel after it is `across` further on.
data Block { size: Int, across: Int, places: [Int; max_steps], fractions: [u8; max_steps] }

pub type BorderCoder {
  block_flags: [Counter; 32] = [Counter(); 32],
  wrong_flags: [Counter; grade_count * trend_count] = [Counter(); grade_count * trend_count],
  further_flags: [Counter; 2 * grade_count] = [Counter(); 2 * grade_count],
  recent_blocks: Int = 0,  // A bit for each, which is set if it had a wrong pixel.
}

pub fn BorderCoder.new() -> BorderCoder { BorderCoder {} }

pub simd fn BorderCoder.write(edit self, edit out: Encoder, edit strip: Strip, all: [read Piece]) {
  @code(edit out, true, edit strip, all)
}

pub simd fn BorderCoder.read(edit self, edit input: Decoder, edit strip: Strip, all: [read Piece]) {
  @code(edit input, false, edit strip, all)
}

inline fn BorderCoder.code(
  edit self,
  edit channel: any Channel,
  is_writing: Bool,
  edit strip: Strip,
  all: [read Piece],
) {
  var block = Block { size: 0, across: 0, places: [0; max_steps], fractions: [0; max_steps] }
  for piece in all {
    for border in 0..border_count(piece) {
      (first, end) = steps_in(strip, piece, border)
      for start in first..end by max_steps {
        block.follow(strip, piece, border, start, min(end - start, max_steps))
        @code_block(edit channel, is_writing, edit strip, block)
      }
    }
  }
}

// A flat bow can cross a strip twice, so its left and right halves count separately.
inline fn border_count(piece: Piece) -> Int {
  if piece.form is :round(_) and not piece.is_steep { 4 } else { 2 }
}

// Returns the range of steps in which a border is within a strip.
inline fn steps_in(strip: Strip, piece: Piece, border: Int) -> (Int, Int) {
  (top, bottom) = (strip.top * unit - unit / 2, strip.bottom * unit - unit / 2)
  (first, end) = match piece.form {
    :straight(_) if piece.is_steep => (piece.from, piece.to)
    :straight(bar) => {
      half = if border == 0 { bar.half } else { -bar.half }
      scale = 1 << (slope_bits - unit_bits)
      piece.steps_between(bar, top * scale - half, bottom * scale - half)
    }
    :round(bow) => {
      radius = bow.radius(border)
      (a, b) = (bow.side * (top - bow.across), bow.side * (bottom - bow.across))
      furthest = min(octant(radius), half_chord(radius, max(min(a, b), 0)))
      nearest = half_chord(radius, max(max(a, b), 0))
      (low, high) = if piece.is_steep {
        (-octant(radius), octant(radius))
      } else if border < 2 {
        (-furthest, -nearest)
      } else {
        (nearest, furthest)
      }

      (max(piece.from, pixel_after(bow.along + low)), min(piece.to, pixel_after(bow.along + high)))
    }
  }

  if piece.is_steep {
    (max(first, strip.top), min(end, strip.bottom))
  } else {
    (max(first, 0), min(end, strip.width))
  }
}

// A border that leaves the strip is followed along the strip's margin.
inline fn Block.follow(edit self, strip: Strip, piece: Piece, border: Int, start: Int, size: Int) {
  row = 8 * strip.stride
  (origin, along, across, low, high) = if piece.is_steep {
    (strip.place(0, start), row, 1, -unit, strip.width * unit - 1)
  } else {
    (strip.place(start, 0), 1, row, (strip.top - 1) * unit, strip.bottom * unit - 1)
  }

  (@size, @across) = (size, across)
  match piece.form {
    :straight(bar) =>
      @fill(origin, along, i => piece.bar_border(bar, border, start + i).clamp(low, high))
    :round(bow) => @fill(origin, along, i => bow.border(border, start + i).clamp(low, high))
  }
}

inline fn Block.fill(edit self, origin: Int, along: Int, position_at: fn(Int) -> Int) {
  for i in 0..@size {
    position = position_at(i)
    @places[i] = origin + i * along + (position >> unit_bits) * @across
    @fractions[i] = u8.wrap(position)
  }
}

// Returns the place of a step's closer pixel, and the way from that to the further one.
inline fn Block.closer(self, i: Int) -> (Int, Int) {
  side = Int(@fractions[i] >> 7)
  (@places[i] + side * @across, @across * (1 - 2 * side))
}

// Returns a bit for each step whose closer pixel is wrong, and the same for the further one. A
// pixel doesn't count if the one beyond it is wrong too, since it's then part of some other mark.
inline fn Block.wrong_pixels(self, strip: Strip) -> (u64, u64) {
  var either = u64(0), closer = u64(0), further = u64(0)
  for i in 0..@size {
    either |= u64(strip.pixel(@places[i]) | strip.pixel(@places[i] + @across)) << i
  }

  while either != 0 {
    i = masks.first_set_bit(either)
    either = masks.clear_first_set_bit(either)
    (at, way) = @closer(i)
    closer |= u64(strip.pixel(at) & ~strip.pixel(at - way)) << i
    further |= u64(strip.pixel(at + way) & ~strip.pixel(at + 2 * way)) << i
  }

  (closer, further)
}

inline fn BorderCoder.code_block(
  edit self,
  edit channel: any Channel,
  is_writing: Bool,
  edit strip: Strip,
  block: Block,
) {
  (closer, further) = if is_writing { block.wrong_pixels(strip) } else { (u64(0), u64(0)) }
  context = (@recent_blocks & 7) * 4 + min(block.size / 16, 3)
  has_wrong = @block_flags[context].code(edit channel, closer | further != 0)
  @recent_blocks = (@recent_blocks & 3) * 2 + Int(has_wrong)
  if not has_wrong { return }

  var wrong = u64(0), history = 0
  for i in 0..block.size {
    fraction = block.fractions[i]
    side = Int(fraction >> 7)
    edit flag = @wrong_flags[Int(grades[fraction]) * trend_count + trends[2 * history + side]]
    bit = Int(flag.code(edit channel, ((closer | further) >> i) & 1 == 1))
    wrong |= u64(bit) << i
    history = ((history << 2) | (bit << side)) & ((1 << history_bits) - 1)
  }

  while wrong != 0 {
    i = masks.first_set_bit(wrong)
    wrong = masks.clear_first_set_bit(wrong)
    (at, way) = block.closer(i)
    flags = 2 * Int(grades[block.fractions[i]])
    if @further_flags[flags].code(edit channel, (further >> i) & 1 == 1) {
      strip.flip(at + way)
      if not @further_flags[flags + 1].code(edit channel, (closer >> i) & 1 == 1) { continue }
    }

    strip.flip(at)
  }
}
