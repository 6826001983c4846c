// Learns chances by counting. It works them out again only now and then, so it's quicker than a
// counter for a context that's seen very often. Each outcome is taken to have been seen a third of
// a time more than it has.
import ./range_coder { Channel, certain }
import ./wide_coder { Choice, Chooser, Shares }

// Past this, the counts are halved, so that a tally can follow a change.
const max_total = 6000

// Returns how many more outcomes to count before the chances are worked out again.
inline fn wait(total: Int) -> u32 { u32(min(total / 4 + 1, 255)) }

type SmallChance = u32 where 0 < it < certain

// `total` includes the bits that are `left` to wait for.
pub type BitTally { chance: SmallChance = certain / 2, set: u32 = 0, total: u32 = 1, left: u32 = 1 }

pub fn BitTally.new() -> BitTally { BitTally {} }

pub inline fn BitTally.code(edit self, edit channel: any Channel, bit: Bool) -> Bool {
  coded = channel.code(Int(@chance), bit)
  @set += u32(Int(coded))
  @left -= 1
  if @left == 0 { @refresh() }
  coded
}

fn BitTally.refresh(edit self) {
  @chance = u32(1 + (certain - 2) * (3 * Int(@set) + 1) / (3 * Int(@total) + 2))
  if @total > max_total { (@set, @total) = (@set / 2, @total / 2) }
  @left = wait(@total)
  @total += @left
}

pub type ChoiceTally {
  shares: Shares = [0, certain / 4, certain / 2, 3 * certain / 4, certain],
  counts: [u32; 4] = [0; 4],
  left: u32 = 1,
}

pub fn ChoiceTally.new() -> ChoiceTally { ChoiceTally {} }

pub inline fn ChoiceTally.code(edit self, edit channel: any Chooser, choice: Choice) -> Choice {
  coded = channel.choose(@shares, choice)
  @counts[coded] += 1
  @left -= 1
  if @left == 0 { @refresh() }
  coded
}

fn ChoiceTally.refresh(edit self) {
  total = @counts.sum(count => Int(count))
  scale = ((certain - 4) << 16) / (3 * total + 4)
  var below = 0
  for i in 1..4 {
    below += 3 * Int(@counts[i - 1]) + 1
    @shares[i] = u32(i + ((below * scale) >> 16))
  }

  @left = wait(total)
  if total > max_total {
    for edit count in @counts { count /= 2 }
  }
}

test "tallies settle near the true rates, and leave room for what they have never seen" {
  var writer = wide_coder.Writer(), choices = ChoiceTally(), bits = BitTally(), unset = BitTally()
  for i in 0..20_000 {
    _ = choices.code(edit writer, if i % 4 == 0 { 1 } else { 2 })
    _ = bits.code(edit writer, i % 4 == 0)
    _ = unset.code(edit writer, false)
  }

  [zero, a, b, c, all] = choices.shares
  expect zero == 0 and 0 < a < 10 and (Int(b) - certain / 4).abs() < 50 and certain - 10 < c < all
  expect (Int(bits.chance) - certain / 4).abs() < 50 and unset.chance < 10
}
