// Learns chances by counting. It works them out again only now and then, so it's quicker than a
// counter for a context that's seen very often. Each outcome is taken to have been seen a third of
// a time more than it has.
import ./range_coder { Channel, certain }
import ./wide_coder { Choice, Chooser, Shares }

// Past this, the counts are halved, so that a tally can follow a change.
const max_total = 6000
const max_wait = 255

// Returns how many more outcomes to count before the chances are worked out again.
inline fn wait(total: Int) -> u32 { u32(min(total / 4 + 1, max_wait)) }

type SmallChance = u32 where 0 < it < certain

// `total` includes the bits that are `left` to wait for.
pub type BitTally { chance: SmallChance = certain / 2, set: u32 = 0, total: u32 = 1, left: u32 = 1 }
  claim 1 <= @left and @set + @left <= @total <= max_total + max_wait

pub fn BitTally.new() -> BitTally { BitTally {} }

pub inline fn BitTally.code(edit self, edit channel: any Channel, bit: Bool) -> Bool {
  coded = channel.code(Int(@chance), bit)
  (set, left) = (@set + u32(Int(coded)), @left - 1)
  if left == 0 { self = BitTally.of(set, @total) } else { (@set, @left) = (set, left) }
  coded
}

fn BitTally.of(set: u32, total: u32) -> BitTally {
  proved require set <= total <= max_total + max_wait
  claim never panics

  chance = u32(1 + (certain - 2) * (3 * Int(set) + 1) / (3 * Int(total) + 2))
  shift = Int(total > max_total)
  left = wait(total >> shift)
  BitTally { chance, set: set >> shift, total: (total >> shift) + left, left }
}

pub type ChoiceTally {
  shares: Shares = [0, certain / 4, certain / 2, 3 * certain / 4, certain],
  counts: [u32; 4] = [0; 4],
  left: u32 = 1,
}
  claim 1 <= @left and total_of(@counts) + @left <= 3 * max_total

fn total_of(counts: [u32; 4]) -> Int { Int(counts[0]) + counts[1] + counts[2] + counts[3] }

pub fn ChoiceTally.new() -> ChoiceTally { ChoiceTally {} }

pub inline fn ChoiceTally.code(edit self, edit channel: any Chooser, choice: Choice) -> Choice {
  coded = channel.choose(@shares, choice)
  @counts[coded] += 1
  @left -= 1
  if @left == 0 { self = ChoiceTally.of(@counts) }
  coded
}

fn ChoiceTally.of(counts: [u32; 4]) -> ChoiceTally {
  proved require total_of(counts) <= 3 * max_total
  claim never panics

  total = total_of(counts)
  scale = ((certain - 4) << 16) / (3 * total + 4)
  [a, b, c, d] = counts
  first = (3 * Int(a) + 1) * scale
  second = first + (3 * Int(b) + 1) * scale
  third = second + (3 * Int(c) + 1) * scale
  ChoiceTally {
    shares: [0, u32(1 + (first >> 16)), u32(2 + (second >> 16)), u32(3 + (third >> 16)), certain],
    counts: if total > max_total { [a / 2, b / 2, c / 2, d / 2] } else { counts },
    left: wait(total),
  }
}

test "tallies settle near the true rates, and leave room for what they have never seen" {
  var writer = wide_coder.Writer(), choices = ChoiceTally(), bits = BitTally(), unset = BitTally()
  for i in 0..20_000 {
    _ = choices.code(edit writer, if i % 4 == 0 { 1 } else { 2 })
    _ = bits.code(edit writer, i % 4 == 0)
    _ = unset.code(edit writer, false)
  }

  [zero, a, b, c, all] = choices.shares
  expect zero == 0 and 0 < a < 10 and (Int(b) - certain / 4).abs() < 50 and certain - 10 < c < all
  expect (Int(bits.chance) - certain / 4).abs() < 50 and unset.chance < 10
}
