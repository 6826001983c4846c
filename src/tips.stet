// Codes the pixels around the ends of redrawn pieces, for the third format. A piece is cut off
// square to a row or a column, but a real stroke may end in any shape, and its hatch's other rules
// or its pen's other strokes usually end in the same one.
//
// As along the edges, the writer and the reader each flip the pixels that are coded as wrong.
import ./pieces { Piece, Sign, pixel_after, unit }
import ./prediction { Counter, Mixer, hash }
import ./range_coder { Channel }
import ./strip { Strip }
import ./strokes { max_slope }
import ./wide_coder { Reader, Writer }

// A tip has this many of its piece's steps, and goes on for at most this many more.
pub const inset = 2
const max_overshoot = 20

// A tip is only looked for in strips that are within this many rows of the piece's end.
pub const reach = 31

const hash_bits = 15
const flag_count = 12 * 2 * 4

// These divide pixels by how deep they'd be in the stroke if it went on, in the units of a piece.
const depth_limits = [-128, -32, 0, 32, 128, 384]

pub type TipCoder {
  flags: [Counter; flag_count],
  counters: Box<[Counter; 1 << hash_bits]>,
  mixers: [Mixer<4>; 4],
}

pub fn TipCoder.new() -> TipCoder {
  TipCoder {
    flags: [Counter(); flag_count],
    counters: Box.of([Counter(); 1 << hash_bits]),
    mixers: [Mixer<4>.new(); 4],
  }
}

pub simd fn TipCoder.write(
  edit self,
  edit out: Writer,
  edit guess: Strip,
  real: Strip,
  all: [read Piece],
) {
  claim out.size() >= (old out).size()

  for piece in all {
    for heading in [-1, 1] {
      tip = Tip(piece, heading)
      flag = tip.flag_in(guess) else continue
      if @flags[flag].code(edit out, tip.is_worth_coding(edit guess, real)) {
        @code(edit out, edit guess, tip, at => real.pixel(at) == 1)
      }
    }
  }
}

pub simd fn TipCoder.read(edit self, edit input: Reader, edit guess: Strip, all: [read Piece]) {
  claim never panics

  for piece in all {
    for heading in [-1, 1] {
      tip = Tip(piece, heading)
      flag = tip.flag_in(guess) else continue
      if @flags[flag].code(edit input, false) { @code(edit input, edit guess, tip, _ => false) }
    }
  }
}

// One end of a piece, at the step `end`, where its middle is in the pixel `middle` across. A step
// outward adds `heading` along, and `slope` times `side` across. The two ends of a rule are mirror
// images, so they're alike when they're measured in those directions.
data Tip {
  piece: Piece,
  end: End,
  middle: Int,
  heading: Sign,
  side: Sign,
  slope: Steepness,
  width: Size,
}

type End = Int where -(1 << 38) <= it <= 1 << 38
type Steepness = Int where 0 <= it <= max_slope * unit

inline fn Tip.new(piece: Piece, heading: Sign) -> Tip {
  end = if heading > 0 { piece.to - 1 } else { piece.from }
  (a, b) = (piece.border_at(0, end), piece.border_at(1, end))
  slope = (piece.border_at(0, end + heading) + piece.border_at(1, end + heading) - a - b) / 2
  Tip {
    piece,
    end,
    middle: pixel_after((a + b - unit) / 2),
    heading,
    side: if slope < 0 { -1 } else { 1 },
    slope: min(slope.abs(), max_slope * unit),
    width: (a - b).abs() / unit,
  }
}

// Returns what to add to a place, to go a step outward and to go a pixel across.
inline fn Tip.ways(self, strip: Strip) -> (Int, Int) {
  row = 8 * strip.stride
  if @piece.is_steep { (@heading * row, @side) } else { (@heading, @side * row) }
}

// Returns the context of the flag which says whether a tip is coded in a strip, if it's near
// enough.
inline fn Tip.flag_in(self, guess: Strip) -> Int? {
  claim if result is some(flag) { 0 <= flag < flag_count }

  (x, y) = if @piece.is_steep { (@middle, Int(@end)) } else { (Int(@end), @middle) }
  gap = max(max(guess.top - y, y + 1 - guess.bottom), 0)
  if gap > reach { return none }

  situation = if gap > 0 {
    is_facing = (y < guess.top) == ((if @piece.is_steep { @heading } else { @side }) > 0)
    2 * u64(gap).bit_width() + Int(is_facing)
  } else {
    // An end that's under other ink has no shape of its own.
    Int(0 <= x < guess.width and guess.pixel(guess.place(x, y) + @ways(guess).0) == 1)
  }

  (situation * 2 + Int(@piece.form is :round(_))) * 4 + min(@width / 2, 3)
}

// A pixel of a tip, which is `past` steps beyond the end. In the units of a piece, it's `offset`
// from the stroke's middle, and would be `depth` inside it.
data Cell { at: Int, past: Int, offset: Int, depth: Int }

// Visits a tip's pixels that are in a strip, and those within `margin` around it, going outward.
// It stops after a step beyond the end where `visit` finds nothing wrong.
inline fn Tip.walk(self, edit strip: Strip, margin: Int, visit: fn(edit Strip, Cell) -> Bool) {
  for past in 1 - inset..max_overshoot + 2 * margin {
    along = @end + @heading * past
    (a, b) = (@piece.border_at(0, along), @piece.border_at(1, along))
    (first, last) = (pixel_after(min(a, b)) - 1 - margin, pixel_after(max(a, b)) + margin)
    var goes_on = past <= 0
    for k in 0..last + 1 - first {
      across = if @side > 0 { first + k } else { last - k }
      (x, y) = if @piece.is_steep { (across, along) } else { (along, across) }
      if not (strip.top <= y < strip.bottom) {
        goes_on = true
      } else if 0 <= x < strip.width {
        offset = @side * (across * unit - (a + b) / 2)
        cell = Cell { at: strip.place(x, y), past, offset, depth: (a - b).abs() / 2 - offset.abs() }
        if visit(edit strip, cell) { goes_on = true }
      }
    }

    if not goes_on { return }
  }
}

// Whether a tip has wrong pixels, and they aren't just the start of some larger mark.
inline fn Tip.is_worth_coding(self, edit guess: Strip, real: Strip) -> Bool {
  var counts = [0; 2]
  for margin in 0..2 {
    @walk(edit guess, margin, (edit strip, cell) => {
      is_wrong = strip.pixel(cell.at) != real.pixel(cell.at)
      counts[margin] += Int(is_wrong)
      is_wrong
    })

    if counts[0] == 0 { return false }
  }

  counts[1] - counts[0] <= 1
}

// Only a writer knows which pixels are ink.
inline fn TipCoder.code(
  edit self,
  edit channel: any Channel,
  edit guess: Strip,
  tip: Tip,
  is_ink: fn(Int) -> Bool,
) {
  (outward, sideways) = tip.ways(guess)
  secant = (unit * unit + tip.slope * tip.slope).isqrt()
  family = match tip.piece.form {
    :straight(bar) => (bar.slope << 28) + bar.half
    :round(bow) => (bow.outer - bow.inner) * unit + tip.slope / 32
  }

  var has_flipped = false
  tip.walk(edit guess, 0, (edit strip, cell) => {
    var near = 0
    for back in [
      0,
      outward,
      sideways,
      outward + sideways,
      outward - sideways,
      2 * outward,
      2 * sideways,
    ] {
      near = ((near << 1) & 0x7f) | Int(strip.pixel(cell.at - back))
    }

    // These are measured along the stroke and square to it, in halves of a pixel.
    ahead = (cell.past * secant + cell.offset * tip.slope / secant) >> 7
    aside = 2 * cell.offset.abs() / secant
    pen = (4 * (cell.depth + cell.offset.abs()) + secant / 2) / secant
    grade = depth_limits.count(limit => cell.depth >= limit)
    (was_ink, is_inside) = (near >> 6, Int(cell.depth > 0))
    keys = [
      hash([0, near >> 2, grade, cell.past.clamp(0, 2)]),
      hash([1, family, cell.past, cell.offset >> 7, was_ink, min(grade / 2, 2)]),
      hash([2, pen, ahead, aside, was_ink, min(grade / 2, 2)]),
      hash([3, family, near, Int(cell.offset > 0), is_inside, Int(has_flipped)]),
    ]

    var places = [0; 4]
    for i, key in keys { places[i] = Int(key >> (64 - hash_bits)) }
    coded = @mixers[2 * is_inside + Int(cell.past > 0)].code(
      edit channel,
      edit @counters[..],
      places,
      is_ink(cell.at),
    )
    is_wrong = Int(coded) != was_ink
    if is_wrong {
      strip.flip(cell.at)
      has_flipped = true
    }

    is_wrong
  })
}
