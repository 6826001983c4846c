// The codes of Group 4, from ITU-T T.4 and T.6.

// No code has more bits than this.
pub const max_code_size = 13

pub type CodeSize = u8 where 1 <= it <= max_code_size

pub data Code { bits: u16, size: CodeSize }

// Each of these says how the next change of color lies against the row above. A vertical one is at
// most `max_shift` pixels to the right or the left of a change there.
pub const max_shift = 3
pub const vertical = codes_of("0000010 000010 010 1 011 000011 0000011")
pub const horizontal = code_of("001")
pub const pass = code_of("0001")

// This switches to uncompressed pixels, in a strip that's allowed to.
pub const uncompressed = code_of("0000001111")

// Two of these end a strip.
pub const end_of_line = code_of("000000000001")

// A run is coded as multiples of `run_step`, which are at most `max_multiple` each, and then what's
// left.
pub const run_step = 64
pub const max_multiple = 2560

// Each color has a code for the runs from 0 to 63, and then for the multiples of 64.
const white = codes_of("""
  00110101 000111 0111 1000 1011 1100 1110 1111
  10011 10100 00111 01000 001000 000011 110100 110101
  101010 101011 0100111 0001100 0001000 0010111 0000011 0000100
  0101000 0101011 0010011 0100100 0011000 00000010 00000011 00011010
  00011011 00010010 00010011 00010100 00010101 00010110 00010111 00101000
  00101001 00101010 00101011 00101100 00101101 00000100 00000101 00001010
  00001011 01010010 01010011 01010100 01010101 00100100 00100101 01011000
  01011001 01011010 01011011 01001010 01001011 00110010 00110011 00110100

  11011 10010 010111 0110111 00110110 00110111 01100100 01100101 01101000
  01100111 011001100 011001101 011010010 011010011 011010100 011010101 011010110 011010111
  011011000 011011001 011011010 011011011 010011000 010011001 010011010 011000 010011011
  {longest_runs}
  """)

const black = codes_of("""
  0000110111 010 11 10 011 0011 0010 00011
  000101 000100 0000100 0000101 0000111 00000100 00000111 000011000
  0000010111 0000011000 0000001000 00001100111 00001101000 00001101100 00000110111 00000101000
  00000010111 00000011000 000011001010 000011001011 000011001100 000011001101 000001101000
  000001101001 000001101010 000001101011 000011010010 000011010011 000011010100 000011010101
  000011010110 000011010111 000001101100 000001101101 000011011010 000011011011 000001010100
  000001010101 000001010110 000001010111 000001100100 000001100101 000001010010 000001010011
  000000100100 000000110111 000000111000 000000100111 000000101000 000001011000 000001011001
  000000101011 000000101100 000001011010 000001100110 000001100111

  0000001111 000011001000 000011001001 000001011011 000000110011 000000110100 000000110101
  0000001101100 0000001101101 0000001001010 0000001001011 0000001001100 0000001001101 0000001110010
  0000001110011 0000001110100 0000001110101 0000001110110 0000001110111 0000001010010 0000001010011
  0000001010100 0000001010101 0000001011010 0000001011011 0000001100100 0000001100101
  {longest_runs}
  """)

// The multiples from 1792 on are the same in both colors.
const longest_runs = """
  00000001000 00000001100 00000001101 000000010010 000000010011 000000010100 000000010101
  000000010110 000000010111 000000011100 000000011101 000000011110 000000011111
  """

fn code_of(digits: Str) -> Code {
  Code { bits: u16(digits.parse_digits(2) else panic("it's binary")), size: u8(digits.size) }
}

fn codes_of(text: Str) -> List<Code> { text.words().map(digits => code_of(digits)) }

// Returns the code for a run that's under `run_step`, or for a multiple of that.
pub inline fn of_run(is_black: Bool, length: Int) -> Code {
  require 0 <= length <= max_multiple

  i = if length < run_step { length } else { run_step - 1 + length / run_step }
  if is_black { black[i] } else { white[i] }
}

// Whether the highest bits of a word are this code.
pub inline fn Code.begins(self, ahead: u64) -> Bool {
  ahead >> (64 - max_code_size) >> (max_code_size - @size) == @bits
}

// What a code stands for, and the number of its bits.
pub data Run { length: u16, size: CodeSize }
pub data Mode { step: Step, size: CodeSize }
pub type Step = vertical(i8) | horizontal | pass

// Each of these tables has an entry for every way that the next bits could go.
const mode_bits = 7
const modes = List.filled_by(1 << mode_bits, i => find_mode(u64(i) << (64 - mode_bits)))
const white_runs = runs_by_bits(white)
const black_runs = runs_by_bits(black)

fn find_mode(ahead: u64) -> Mode? {
  if pass.begins(ahead) { return Mode { step: :pass, size: pass.size } }
  if horizontal.begins(ahead) { return Mode { step: :horizontal, size: horizontal.size } }
  i = try vertical.find_where(code => code.begins(ahead))
  Mode { step: :vertical(i8(i - max_shift)), size: vertical[i].size }
}

fn runs_by_bits(codes: [Code]) -> List<Run?> {
  var runs = List<Run?>()
  runs.grow_to(1 << max_code_size, none)
  for i, code in codes {
    length = if i < run_step { i } else { (i - run_step + 1) * run_step }
    spare = max_code_size - Int(code.size)
    runs[Int(code.bits) << spare..][..1 << spare].fill(Run { length: u16(length), size: code.size })
  }

  runs
}

// Returns the mode that the highest bits of a word stand for, if any.
pub inline fn mode_at(ahead: u64) -> Mode? { modes[Int(ahead >> (64 - mode_bits))] }

// The same for a run, or a part of one.
pub inline fn run_at(is_black: Bool, ahead: u64) -> Run? {
  i = Int(ahead >> (64 - max_code_size))
  if is_black { black_runs[i] } else { white_runs[i] }
}

test "no code for a run begins another, and only eight zeros begin none" {
  codes = each(white, black)
  expect codes.size == run_step + max_multiple / run_step
  for ahead in 0..1 << max_code_size {
    count = codes.count(code => ahead >> (max_code_size - code.size) == Int(code.bits))
    expect count == Int(ahead >> (max_code_size - 8) != 0)
  }
}
