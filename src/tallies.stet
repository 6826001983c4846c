// Learns the chances of a few choices by counting them. It works the chances out again only now and
// then, so it's quicker than a counter for a context that's seen very often.
import hint
import ./range_coder { Chance, certain }
import ./wide_coder { Share }

// `shares` divides `certain` among the first n - 1 of `counts`. It's due to be worked out again
// after `left` more choices.
pub type Tally<n> { pub readonly shares: [Share; n], counts: [u16; n], left: u16 }

// Past this, the counts are halved, so that a tally can follow a change.
const max_total = 6000
const max_wait = 255

pub fn Tally.new<n>() -> Tally<n> {
  var tally = Tally<n> { shares: [0; n], counts: [0; n], left: 0 }
  tally.refresh()
  tally
}

pub inline fn Tally.count<n>(edit self, choice: Int) {
  require 0 <= choice < n - 1

  @counts[choice] += 1
  @left -= 1
  if @left == 0 { @refresh() }
}

// Each choice is taken to have been seen a third of a time more than it has.
fn Tally.refresh<n>(edit self) {
  hint.no_inline()
  total = @counts.sum(count => Int(count))
  scale = ((certain - n) << 16) / (3 * total + n - 1)
  var below = 0
  for i in 1..n - 1 {
    below += 3 * Int(@counts[i - 1]) + 1
    @shares[i] = u32(i + ((below * scale) >> 16))
  }

  @shares[n - 1] = certain
  @left = u16(min(total / 4 + 1, max_wait))
  if total > max_total {
    for edit count in @counts { count /= 2 }
  }
}

// Returns the chance of choice 0.
pub inline fn Tally.first_chance<n>(self) -> Chance { Int(@shares[1]) }

test "a tally settles near the true rates, and leaves room for what it has never seen" {
  var tally = Tally<5>.new()
  for i in 0..20_000 {
    tally.count(if i % 4 == 0 { 1 } else { 2 })
  }

  [zero, a, b, c, all] = tally.shares
  expect zero == 0 and 0 < a < 10 and (Int(b) - certain / 4).abs() < 50 and certain - 10 < c < all
}
