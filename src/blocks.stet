// Follows the borders of a redrawn piece through a strip, a block of steps at a time. Each step
// passes between two pixels.
import ./pieces { Piece, half_chord, octant, pixel_after, unit, unit_bits }
import ./strip { Strip }
import ./strokes { slope_bits }

pub const max_steps = 64

// A pixel, in the units of a slope.
const whole = 1 << slope_bits

// Some steps along one border. Step i passes between the pixel at `origin` + i * `along` + k *
// `across` and the one that's `across` after it, where k is the whole part of its position.
// Positions are in the units of a slope.
pub data Block { size: Steps, origin: Origin, along: Way, across: Way, positions: [i32; max_steps] }

type Origin = Int where 0 <= it <= 1 << 40
type Way = Int where 0 <= it <= 1 << 32
pub type Steps = Int where 0 <= it <= max_steps

pub fn Block.new() -> Block {
  Block { size: 0, origin: 0, along: 0, across: 0, positions: [0; max_steps] }
}

// A flat bow can cross a strip twice, so its left and right halves count separately.
pub inline fn border_count(piece: Piece) -> Int {
  if piece.form is :round(_) and not piece.is_steep { 4 } else { 2 }
}

// Returns the range of steps in which a border is within a strip.
pub inline fn steps_in(strip: Strip, piece: Piece, border: Int) -> (Int, Int) {
  claim if result.0 < result.1 { has_steps(strip, piece, result.0, result.1) }

  (top, bottom) = (strip.top * unit - unit / 2, strip.bottom * unit - unit / 2)
  (first, end) = match piece.form {
    :straight(_) if piece.is_steep => (piece.from, piece.to)
    :straight(bar) => {
      half = if border == 0 { bar.half } else { -bar.half }
      scale = 1 << (slope_bits - unit_bits)
      piece.steps_between(bar, top * scale - half, bottom * scale - half)
    }
    :round(bow) => {
      radius = bow.radius(border)
      (a, b) = (bow.side * (top - bow.across), bow.side * (bottom - bow.across))
      furthest = min(octant(radius), half_chord(radius, max(min(a, b), 0)))
      nearest = half_chord(radius, max(max(a, b), 0))
      (low, high) = if piece.is_steep {
        (-octant(radius), octant(radius))
      } else if border < 2 {
        (-furthest, -nearest)
      } else {
        (nearest, furthest)
      }

      (max(piece.from, pixel_after(bow.along + low)), min(piece.to, pixel_after(bow.along + high)))
    }
  }

  if piece.is_steep {
    (max(first, strip.top), min(end, strip.bottom))
  } else {
    (max(first, 0), min(end, strip.width))
  }
}

// A border that leaves the strip is followed along the strip's margin.
pub inline fn Block.follow(
  edit self,
  strip: Strip,
  piece: Piece,
  border: Int,
  start: Int,
  size: Steps,
) {
  proved require size > 0 and has_steps(strip, piece, start, start + size)
  claim @size == size and @lies_in(strip)
  claim never panics

  row = 8 * strip.stride
  (low, high) = if piece.is_steep {
    (-1, Int(strip.width))
  } else {
    (strip.top - 1, Int(strip.bottom))
  }

  first = piece.border_at(border, start) >> unit_bits
  base = first.clamp(low, high - 1)
  (@size, @origin, @along, @across) = if piece.is_steep {
    (size, strip.place(base, start), row, 1)
  } else {
    (size, strip.place(start, base), 1, row)
  }

  // No border moves this far within a block.
  far = 1 << 9
  (least, most) = (i32(max(low - base, -far) * whole), i32(min(high - base, far) * whole - 1))
  match piece.form {
    :straight(bar) => {
      exact = piece.exact_border(bar, border, start) - (base << slope_bits)
      (offset, slope) = (i32(exact.clamp(-far << slope_bits, far << slope_bits)), i32(bar.slope))
      for i in 0..max_steps {
        @positions[i] = min(max(offset + slope * i32(i), least), most)
      }
    }
    :round(bow) => for i in 0..size {
      exact = (bow.border(border, start + i) - base * unit) * (whole / unit)
      @positions[i] = i32(min(max(exact, least), most))
    }
  }

  // Each step stays within the strip and its margin.
  prove every i in 0..size { low <= base + (Int(@positions[i]) >> slope_bits) < high }
}

// Whether a strip has the rows or the columns for some steps along a piece.
pub spec fn has_steps(strip: Strip, piece: Piece, first: Int, end: Int) -> Bool {
  if piece.is_steep {
    strip.top <= first and end <= strip.bottom
  } else {
    0 <= first and end <= strip.width
  }
}

// Whether a strip has both pixels of each step, and the one beyond each.
pub spec fn Block.lies_in(self, strip: Strip) -> Bool {
  every i in 0..@size {
    0 <= @place(i) - @across and @place(i) + 2 * @across < 8 * strip.bytes.size
  }
}

inline fn Block.place(self, i: Int) -> Int {
  @origin + i * @along + (Int(@positions[i]) >> slope_bits) * @across
}

// Returns the place of a step's closer pixel, and the way from that to the further one.
pub inline fn Block.closer(self, i: Int) -> (Int, Int) {
  shift = @across * ((@positions[i] >> (slope_bits - 1)) & 1)
  (@place(i) + shift, @across - 2 * shift)
}
