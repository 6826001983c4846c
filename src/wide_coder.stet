// A range coder that works in 64 bits and moves four bytes at a time, so it seldom has to branch.
// It can code a choice of four in one step.
import ./range_coder { Chance, Channel, certain, chance_bits }

// A writer always makes a whole number of words.
pub const word_size = 4

// The range is topped up whenever it falls below this.
const min_range = 1 << 32

// Choice i takes the part of `certain` from item i to item i + 1, which can't be empty.
pub type Shares = [Share; 5] where it[0] == 0 and it[0] < it[1] < it[2] < it[3] < it[4]
pub type Share = u32 where it <= certain
pub type Choice = Int where 0 <= it < 4

pub trait Chooser {
  // A writer records the choice and returns it. A reader ignores it, and returns the recorded one.
  choose(edit self, shares: Shares, choice: Choice) -> Choice
}

// `low` wraps around when there's a carry, and then is less than `base`, where it started.
pub type Writer { output: List<u8> = [], low: u64 = 0, base: u64 = 0, range: u64 = u64.max_value() }

pub fn Writer.new() -> Writer { Writer {} }

pub Writer is Channel {
  inline fn code(edit self, chance: Chance, bit: Bool) -> Bool {
    split = (@range >> chance_bits) * u64(chance)
    rest = @range - split
    @narrow(split & (u64(Int(bit)) -% 1), if bit { split } else { rest })
    bit
  }

  fn turn_to(edit self, _subject: Int) {}
}

pub Writer is Chooser {
  inline fn choose(edit self, shares: Shares, choice: Choice) -> Choice {
    step = @range >> chance_bits
    @narrow(step * u64(shares[choice]), step * u64(shares[choice + 1] - shares[choice]))
    choice
  }
}

inline fn Writer.narrow(edit self, start: u64, size: u64) {
  (@low, @range) = (@low +% start, size)
  if size < min_range {
    put_word(edit @output, @low, @low < @base)
    (@low, @range) = (@low <<% 32, size << 32)
    @base = @low
  }
}

// Writes the top half of `low`, after adding any carry to the bytes before it.
fn put_word(edit output: List<u8>, low: u64, has_carry: Bool) {
  carry = u8(Int(has_carry))
  for edit byte in reverse output {
    byte = byte +% carry
    if byte != 0 or carry == 0 { break }
  }

  output.put_be32(u32(low >> 32))
}

// Returns the number of bytes so far.
pub fn Writer.size(self) -> Size { @output.size }

// The last word is rounded up, so that it's in the range when a reader takes zeros to follow it.
pub fn Writer.finish(take self) -> List<u8> {
  claim result.size == (old self).size() + word_size

  last = @low +% (min_range - 1)
  put_word(edit @output, last, last < @base)
  @output
}

// `offset` is how far the recorded number lies above the bottom of the range.
pub type Reader { input: [u8], position: Position = 8, offset: u64, range: u64 = u64.max_value() }

type Position = Int where 0 <= it <= 1 << 57

pub fn Reader.new(input: [u8]) -> Reader {
  Reader { input, offset: (word_at(input, 0) << 32) | word_at(input, 4) }
}

// This reads zeros past the end, so that callers can ask `has_overrun` once in a while, and not
// after every bit.
inline fn word_at(input: [u8], at: Int) -> u64 { input.be32(at) else 0 }

pub Reader is Channel {
  inline fn code(edit self, chance: Chance, _bit: Bool) -> Bool {
    split = (@range >> chance_bits) * u64(chance)
    (bit, rest) = (@offset < split, @range - split)
    @narrow(split & (u64(Int(bit)) -% 1), if bit { split } else { rest })
    bit
  }

  fn turn_to(edit self, _subject: Int) {}
}

pub Reader is Chooser {
  inline fn choose(edit self, shares: Shares, _choice: Choice) -> Choice {
    step = @range >> chance_bits
    choice = Int(@offset >= step * u64(shares[1]))
      + Int(@offset >= step * u64(shares[2]))
      + Int(@offset >= step * u64(shares[3]))
    @narrow(step * u64(shares[choice]), step * u64(shares[choice + 1] - shares[choice]))
    choice
  }
}

inline fn Reader.narrow(edit self, start: u64, size: u64) {
  (@offset, @range) = (@offset - start, size)
  if size < min_range {
    (@offset, @range) = ((@offset <<% 32) | word_at(@input, @position), size << 32)
    @position = min(@position, @input.size + 4) + 4
  }
}

// A reader looks one word past the last that the writer made.
pub fn Reader.has_overrun(self) -> Bool { @position > @input.size + 4 }

pub fn Reader.is_at_end(self) -> Bool { @position == @input.size + 4 }
