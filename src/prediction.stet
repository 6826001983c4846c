// Learns the chance of a bit from the bits before it, using only integers.
import ./range_coder { Chance, Channel, certain }

// The history of one context: its chance in the high 22 bits, and in the low 10, the number of
// bits that it has seen. It follows their average at first, and later favors the recent ones.
pub type Counter { state: u32 }

const max_count = 1023
const count_bits = 10
const fine_certain = 1 << 22
const sure_below = certain / 1024

// The share of its error that a counter makes up, out of 65,536, for each count.
const rates = List.filled_by(max_count + 1, count => u16(2 * 65_536 / (2 * count + 3)))

pub fn Counter.new() -> Counter { Counter { state: 1 << 31 } }

pub fn counters(count: Size) -> List<Counter> { List.filled(count, Counter()) }

pub fn Counter.chance(self) -> Chance { max(Int(@state >> 16), 1) }

// Whether it has been wrong so seldom that other opinions wouldn't be worth their time.
pub inline fn Counter.is_sure(self) -> Bool {
  not (sure_below <= @chance() <= certain - sure_below)
}

pub inline fn Counter.learn(edit self, bit: Bool) {
  count = Int(@state & max_count)
  chance = Int(@state >> count_bits)

  // The step is rounded up, so that a long run keeps adding to the counter's certainty.
  error = if bit { fine_certain - 1 - chance } else { chance }
  step = (error * rates[count] + 0xffff) >> 16
  moved = if bit { chance + step } else { chance - step }
  @state = u32((moved << count_bits) | min(count + 1, max_count))
}

// Codes a bit by this counter alone.
pub inline fn Counter.code(edit self, edit channel: any Channel, bit: Bool) -> Bool {
  coded = channel.code(@chance(), bit)
  @learn(coded)
  coded
}

// Odds are mixed as their logarithms, with this many steps to each doubling.
const steps_per_doubling = 128
const max_log_odds = 16 * steps_per_doubling - 1

// The chance for each log odds, from the lowest to the highest.
const chances = tabulate_chances()

// The log odds for each chance.
const log_odds = tabulate_log_odds()

pub inline fn chance_for(odds: Int) -> Chance {
  chances[odds.clamp(-max_log_odds, max_log_odds) + max_log_odds]
}

fn tabulate_chances() -> List<u16> {
  one = 1 << 30
  step = 1_067_942_999  // This is 2^(-1/128) times `one`.
  var table = List.filled(2 * max_log_odds + 1, u16(0)), odds = one
  for i in 0..=max_log_odds {
    chance = max((odds * certain + (odds + one) / 2) / (odds + one), 1)
    table[max_log_odds - i] = u16(chance)
    table[max_log_odds + i] = u16(certain - chance)
    odds = odds * step / one
  }

  table
}

fn tabulate_log_odds() -> List<i16> {
  var table = List.filled(certain, i16(-max_log_odds)), i = 0
  for chance in 1..=certain / 2 {
    while chances[i] < chance { i += 1 }
    table[chance] = i16(i - max_log_odds)
    table[certain - chance] = i16(max_log_odds - i)
  }

  table
}

// Weighs the opinions of n counters, and learns which of them to trust.
pub type Mixer<n> { weights: [i32; n] }

const weight_bits = 16
const max_weight = 8 << weight_bits
const learning_shift = 15

pub fn Mixer.new<n>() -> Mixer<n> { Mixer { weights: [i32((1 << weight_bits) / n); n] } }

// Codes a bit by the counters at the given places, and then teaches it to them all.
pub inline fn Mixer.code<n>(
  edit self,
  edit channel: any Channel,
  edit table: [Counter],
  places: [Int; n],
  bit: Bool,
) -> Bool {
  proved require every i in 0..n { 0 <= places[i] < table.size }

  var opinions = [i16(0); n], sum = 0
  for i in 0..n {
    opinions[i] = log_odds[table[places[i]].chance()]
    sum += Int(opinions[i]) * @weights[i]
  }

  chance = chance_for(sum >> weight_bits)
  coded = channel.code(chance, bit)

  error = (if coded { certain } else { 0 }) - chance
  for i in 0..n {
    change = (error * opinions[i] + (1 << (learning_shift - 1))) >> learning_shift
    @weights[i] = i32((change + @weights[i]).clamp(-max_weight, max_weight))
    table[places[i]].learn(coded)
  }

  coded
}

// Mixes some numbers into one, whose highest bits can pick a context.
pub inline fn hash<n>(numbers: [Int; n]) -> u64 {
  var mixed = u64(0)
  for number in numbers {
    mixed = ((mixed ^ (mixed >> 32)) +% u64.wrap(number) +% 1) *% 0x9e37_79b9_7f4a_7c15
  }

  mixed
}
