// Codes the pixels along the borders of redrawn strokes, for the third format. Each step along a
// border passes between two pixels, and whether the closer one is wrong mostly depends on where the
// real edge has been running, both on this border and on others like it.
//
// The writer and the reader each start with the redrawing, and flip the pixels that are coded as
// wrong. Any that are left over are coded some other way.
import ./blocks { Block, border_count, max_steps, steps_in }
import ./pieces { Piece, unit, unit_bits }
import ./prediction { Counter, Mixer, hash }
import ./range_coder { Channel }
import ./strip { Strip }
import ./strokes { slope_bits }
import ./tips
import ./tracks { Distance, Track, half_pixel, opinion_count }
import ./wide_coder { Reader, Writer }

// Grades are closest together where a border passes through a pixel's center, since the chance
// changes fastest there. These are in the units of a piece.
const grade_limits = [1, 2, 4, 8, 16, 28, 44, 64, 84, 104]
const grades = List.filled_by(unit / 2 + 1, at => u8(grade_limits.count(limit => at >= limit)))

// Each kind of context has its own part of one table of counters. These are where they start.
const own_contexts = 0
const shared_contexts = own_contexts + 8 * opinion_count
const ragged_contexts = shared_contexts + opinion_count
const covered_contexts = ragged_contexts + 4 * 16
const further_contexts = covered_contexts + 16
const context_count = further_contexts + 16 * 4 * 2

// Tracks are found by a hash, and one that's in the way is forgotten.
const slot_bits = 14

data Slot { tag: u32, track: Track }

pub type ThirdBorderCoder {
  slots: Box<[Slot; 1 << slot_bits]>,
  counters: [Counter; context_count],
  mixer: Mixer<3>,
}

pub fn ThirdBorderCoder.new() -> ThirdBorderCoder {
  ThirdBorderCoder {
    slots: Box.of([Slot { tag: 0, track: Track() }; 1 << slot_bits]),
    counters: [Counter(); context_count],
    mixer: Mixer<3>.new(),
  }
}

pub simd fn ThirdBorderCoder.write(
  edit self,
  edit out: Writer,
  edit guess: Strip,
  real: Strip,
  all: [read Piece],
) {
  claim out.size() >= (old out).size()

  @code(edit out, edit guess, all, (strip, at) => strip.pixel(at) != real.pixel(at))
}

pub simd fn ThirdBorderCoder.read(
  edit self,
  edit input: Reader,
  edit guess: Strip,
  all: [read Piece],
) {
  claim never panics

  @code(edit input, edit guess, all, (_, _) => false)
}

// Only a writer knows which pixels are wrong.
inline fn ThirdBorderCoder.code(
  edit self,
  edit channel: any Channel,
  edit guess: Strip,
  all: [read Piece],
  is_wrong: fn(Strip, Int) -> Bool,
) {
  var block = Block()
  for piece in all {
    for border in 0..border_count(piece) {
      (from, to) = steps_in(guess, piece, border)
      (first, end) = (max(from, piece.from + tips.inset), min(to, piece.to - tips.inset))
      if first >= end { continue }

      // A border that's new starts from what's known of its family.
      key = own_key(piece, border)
      var own = @recall(key) else (@recall(family_key(piece, border, first)) else Track())
      var last = Step { at: 0, way: 0, distance: 0, has_further: false, setting: 0 }
      var was_wrong = false
      for start in first..end by max_steps {
        block.follow(guess, piece, border, start, min(end - start, max_steps))
        for i in 0..block.size {
          here = Step(guess, piece, border, block, i)
          family = family_key(piece, border, start + i)
          var shared = @recall(family) else Track()
          past = 2 * Int(here.is_inside() == last.is_inside()) + Int(was_wrong)
          places = [
            own_contexts + 8 * own.opinion(here.distance) + here.surroundings(),
            shared_contexts + shared.opinion(here.distance),
            ragged_contexts + 4 * here.grade() + past,
          ]

          was_wrong = @code_step(edit channel, edit guess, here, places, is_wrong)
          last = here
          if here.is_hidden() { continue }

          is_ink = guess.pixel(here.at) == 1
          own.learn(here.distance, is_ink)
          shared.learn(here.distance, is_ink)
          @remember(family, shared)
        }
      }

      @remember(key, own)
    }
  }
}

inline fn ThirdBorderCoder.recall(self, key: u64) -> Track? {
  slot = @slots[Int(key >> (64 - slot_bits))]
  if slot.tag == u32.wrap(key >> 16) { slot.track } else { none }
}

inline fn ThirdBorderCoder.remember(edit self, key: u64, track: Track) {
  @slots[Int(key >> (64 - slot_bits))] = Slot { tag: u32.wrap(key >> 16), track }
}

inline fn own_key(piece: Piece, border: Int) -> u64 {
  match piece.form {
    :straight(bar) => hash([bar.offset, piece.from, border])
    :round(bow) => hash([bow.along, bow.across, bow.side * bow.outer, border])
  }
}

// The rules of a hatch are a family. So are the parts of any arcs that have the same pen and the
// same slant, since a plotter's pen isn't round, and strays from a ring in the same way each time.
inline fn family_key(piece: Piece, border: Int, along: Int) -> u64 {
  match piece.form {
    :straight(bar) => hash([bar.slope, bar.half, 2 * border + Int(piece.is_steep)])
    :round(bow) => {
      slant = 64 * (along * unit - bow.along).abs() / (bow.outer + 1)
      hash([bow.outer - bow.inner, slant, border & 1])
    }
  }
}

// The closer pixel of a step is `at` a place and a `distance` outside the border, and the further
// one is `way` after it. `setting` has a bit for each of these that isn't as this stroke alone
// would have it: the closer pixel, the further one and the one behind. A fourth says that it's
// inside.
data Step { at: Int, way: Int, distance: Distance, has_further: Bool, setting: Setting }

type Setting = Int where 0 <= it < 16

inline fn Step.new(guess: Strip, piece: Piece, border: Int, block: Block, i: Int) -> Step {
  (at, way) = block.closer(i)
  past_center = ((Int(block.positions[i]) + half_pixel) & (2 * half_pixel - 1)) - half_pixel
  (is_last, half_width) = match piece.form {
    :straight(bar) => (border == 0, Int(bar.half))
    :round(bow) =>
      ((border & 1 == 0) == (bow.side > 0), (bow.outer - bow.inner) * half_pixel / unit)
  }

  distance = if is_last { -1 - past_center } else { past_center }
  inside = u8(Int(distance < 0))
  Step {
    at,
    way,
    distance: i32(distance),

    // In a thin stroke, the further pixel may be nearer to the other border, which then codes it.
    has_further: (distance < 0) | (2 * half_pixel - distance < half_width),
    setting: Int(
      (guess.pixel(at) ^ inside)
        | ((guess.pixel(at + way) ^ inside ^ 1) << 1)
        | ((guess.pixel(at - way) ^ inside) << 2)
        | (inside << 3)
    ),
  }
}

inline fn Step.is_inside(self) -> Bool { @distance < 0 }

inline fn Step.grade(self) -> Int {
  grades[Int(@distance).abs() >> (slope_bits - unit_bits)] & 15
}

// Whether there's other ink just outside the border.
inline fn Step.is_hidden(self) -> Bool {
  @setting & (if @is_inside() { 2 } else { 1 }) != 0
}

inline fn Step.surroundings(self) -> Int { (@setting >> 1) * Int(@setting & 6 != 0) }

// Codes and flips a step's wrong pixels, and returns whether the closer one was.
inline fn ThirdBorderCoder.code_step(
  edit self,
  edit channel: any Channel,
  edit guess: Strip,
  here: Step,
  places: [Int; 3],
  is_wrong: fn(Strip, Int) -> Bool,
) -> Bool {
  closer = is_stray(guess, here.at, -here.way, is_wrong)
  further = here.has_further and is_stray(guess, here.at + here.way, here.way, is_wrong)
  has_wrong = if here.is_hidden() or here.setting & 1 != 0 {
    @counters[covered_contexts + here.setting].code(edit channel, closer or further)
  } else if @counters[places[0]].is_sure() {
    @counters[places[0]].code(edit channel, closer or further)
  } else {
    @mixer.code(edit channel, edit @counters, places, closer or further)
  }

  if not has_wrong { return false }

  context = further_contexts + 2 * (4 * here.setting + here.grade() / 4)
  if here.has_further and @counters[context].code(edit channel, further) {
    guess.flip(here.at + here.way)
    if not @counters[context + 1].code(edit channel, closer) { return false }
  }

  guess.flip(here.at)
  true
}

// Whether a pixel is wrong, unless the one beyond it is wrong in the same way. It's then part of
// some other mark.
inline fn is_stray(guess: Strip, at: Int, way: Int, is_wrong: fn(Strip, Int) -> Bool) -> Bool {
  is_wrong(guess, at)
    and not (is_wrong(guess, at + way) and guess.pixel(at + way) == guess.pixel(at))
}
