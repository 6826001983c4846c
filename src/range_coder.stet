// A binary range coder, which spends about log2(1 / p) bits on an event whose chance was p.

pub const chance_bits = 16
pub const certain = 1 << chance_bits

// The chance that a bit is set, out of `certain`.
pub type Chance = Int where 0 < it < certain

// Code that describes a format is written once, against this trait, so that writing and reading
// can't drift apart.
pub trait Channel {
  // A writer records the bit and returns it. A reader ignores it, and returns the recorded one.
  code(edit self, chance: Chance, bit: Bool) -> Bool

  // Says what the next bits are about, such as a stroke, for a channel that counts costs.
  turn_to(edit self, subject: Int)
}

// The range is topped up a byte at a time whenever it falls below this.
const min_range = 1 << 24
const full_range = (1 << 32) - 1

type Range = Int where min_range <= it <= full_range

// Returns the part of the range that stands for a set bit.
fn share(range: Range, chance: Chance) -> Int {
  // Both values of the bit keep some room, so even the least expected pixel can be coded.
  claim 256 <= result <= range - 256

  (range * chance) >> chance_bits
}

pub type Encoder { output: List<u8> = [], low: Int = 0, range: Range = full_range }

pub fn Encoder.new() -> Encoder { Encoder {} }

pub Encoder is Channel {
  inline fn code(edit self, chance: Chance, bit: Bool) -> Bool {
    split = share(@range, chance)
    var range = if bit { split } else { @range - split }
    if not bit { @low += split }
    while range < min_range {
      @shift_out()
      range <<= 8
    }

    @range = range
    bit
  }

  fn turn_to(edit self, _subject: Int) {}
}

// Writes the highest of low's four bytes, after adding any carry to the bytes before it.
fn Encoder.shift_out(edit self) {
  if @low > full_range {
    for edit byte in reverse @output {
      byte = byte +% 1
      if byte != 0 { break }
    }
  }

  @output.push(u8.wrap(@low >> 24))
  @low = (@low & 0xff_ffff) << 8
}

pub fn Encoder.finish(take self) -> List<u8> {
  for _ in 0..4 { @shift_out() }
  @output
}

// `offset` is how far the recorded number lies above the bottom of the range.
pub type Decoder { input: [u8], position: Size = 0, offset: u32 = 0, range: Range = full_range }

pub fn Decoder.new(input: [u8]) -> Decoder {
  var decoder = Decoder { input }
  for _ in 0..4 { decoder.shift_in() }
  decoder
}

pub Decoder is Channel {
  inline fn code(edit self, chance: Chance, _bit: Bool) -> Bool {
    split = share(@range, chance)
    bit = @offset < split
    var range = if bit { split } else { @range - split }
    if not bit { @offset -= u32(split) }
    while range < min_range {
      @shift_in()
      range <<= 8
    }

    @range = range
    bit
  }

  fn turn_to(edit self, _subject: Int) {}
}

pub fn Decoder.has_overrun(self) -> Bool { @position > @input.size }

// This reads zeros past the end, so that callers can ask `has_overrun` once in a while, and not
// after every bit.
fn Decoder.shift_in(edit self) {
  @offset = (@offset <<% 8) | u32(@input.get(@position) else 0)
  if not @has_overrun() { @position += 1 }
}

// A reader uses exactly the bytes that the writer made.
pub fn Decoder.is_at_end(self) -> Bool { @position == @input.size }
