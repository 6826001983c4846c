// Fits a model with four parameters to the edges that were seen in a picture.

// The sums that a least-squares fit needs.
pub type Sums { products: [[F64; 4]; 4] = [[0.0; 4]; 4], pulls: [F64; 4] = [0.0; 4] }

pub fn Sums.new() -> Sums { Sums {} }

pub inline fn Sums.add(edit self, effects: [F64; 4], miss: F64) {
  for i in 0..4 {
    for j in 0..4 { @products[i][j] += effects[i] * effects[j] }
    @pulls[i] += effects[i] * miss
  }
}

// Returns the best change in each parameter. One that the edges say nothing about is left alone.
pub fn Sums.solve(self) -> [F64; 4] {
  var rows = @products, pulls = @pulls, change = [0.0; 4]
  var is_known = [false; 4]
  for i in 0..4 {
    is_known[i] = rows[i][i] > 1e-5 * @products[i][i]
    if not is_known[i] { continue }
    for below in i + 1..4 {
      factor = rows[below][i] / rows[i][i]
      for j in 0..4 { rows[below][j] -= factor * rows[i][j] }
      pulls[below] -= factor * pulls[i]
    }
  }

  for i in reverse 0..4 {
    if not is_known[i] { continue }
    var pull = pulls[i]
    for j in i + 1..4 { pull += rows[i][j] * change[j] }
    change[i] = -pull / rows[i][i]
  }

  change
}

// What some edges say of a model, laid out for vectors. An edge is its `miss` away from where the
// model puts it. A change in the first parameter adds to that, and one in each of the others adds
// its `effects`. The pixels only place an edge to within its `slack`.
pub type Evidence { groups: List<Group> = [], count: Size = 0 }

const lanes = 8
type Row = [F32; lanes]
data Group { misses: Row, slacks: Row, effects: [Row; 3] }

// A lane that has no edge agrees with any model.
const empty_group = Group { misses: [0.0; lanes], slacks: [1e9; lanes], effects: [[0.0; lanes]; 3] }

pub fn Evidence.new(room: Size) -> Evidence {
  var evidence = Evidence {}
  evidence.groups.reserve(room / lanes + 1)
  evidence
}

// The last three arguments are the edge's effects.
pub inline fn Evidence.add(edit self, miss: F64, slack: F64, second: F64, third: F64, fourth: F64) {
  lane = @count % lanes
  if lane == 0 { @groups.push(empty_group) }
  edit group = @groups[@count / lanes]
  (group.misses[lane], group.slacks[lane]) = (F32(miss), F32(slack))
  group.effects[0][lane] = F32(second)
  group.effects[1][lane] = F32(third)
  group.effects[2][lane] = F32(fourth)
  @count += 1
}

const polishing_rounds = 2

// A ramp is the width of the band, in pixels, over which an edge goes from agreeing with a model to
// not. A wide one finds the way, and narrower ones then use the few edges that tell the most.
const ramps: [F32; 4] = [0.1, 0.02, 0.004, 0.001]

// Returns the change that puts the most edges within their slack, starting from a least-squares
// fit. Least squares alone is pulled aside by every edge that another stroke has touched. Here an
// edge that agrees doesn't pull at all, and the others all pull equally.
pub simd fn Evidence.polish(self) -> [F64; 4] {
  var sums = Sums { products: @products() }, best = [0.0; 4]
  for ramp in ramps {
    // A ramp that hardly any edges are on has nothing to add.
    if ramp < ramps[0] and F64(ramp) * F64(@count) < 4.0 { break }

    var (least, pulls) = @assess(best, ramp), gain = 1.0
    for _ in 0..polishing_rounds {
      sums.pulls = pulls
      var tried = sums.solve()
      for i in 0..4 { tried[i] = best[i] + gain * tried[i] }
      (loss, next_pulls) = @assess(tried, ramp)
      if loss < least { (best, least, pulls) = (tried, loss, next_pulls) } else { gain /= 3.0 }
    }
  }

  best
}

inline fn total(row: Row) -> F64 {
  F64(((row[0] + row[4]) + (row[1] + row[5])) + ((row[2] + row[6]) + (row[3] + row[7])))
}

inline fn Evidence.products(self) -> [[F64; 4]; 4] {
  var singles = [[F32(0); lanes]; 3], pairs = [[[F32(0); lanes]; 3]; 3]
  for group in @groups {
    for i in 0..3 {
      for k in 0..lanes { singles[i][k] += group.effects[i][k] }
      for j in 0..3 {
        for k in 0..lanes { pairs[i][j][k] += group.effects[i][k] * group.effects[j][k] }
      }
    }
  }

  var products = [[F64(@count); 4]; 4]
  for i in 0..3 {
    (products[0][i + 1], products[i + 1][0]) = (total(singles[i]), total(singles[i]))
    for j in 0..3 { products[i + 1][j + 1] = total(pairs[i][j]) }
  }

  products
}

// Returns how badly the edges disagree after a change, and how hard they pull on each parameter.
inline fn Evidence.assess(self, change: [F64; 4], ramp: F32) -> (F64, [F64; 4]) {
  (a, b, c, d) = (F32(change[0]), F32(change[1]), F32(change[2]), F32(change[3]))
  var losses = [F32(0); lanes], pulls = [[F32(0); lanes]; 4]
  for group in @groups {
    for k in 0..lanes {
      effects = [group.effects[0][k], group.effects[1][k], group.effects[2][k]]
      miss = group.misses[k] + a + b * effects[0] + c * effects[1] + d * effects[2]
      excess = miss.abs() - group.slacks[k] + ramp / 2.0
      inside = if excess > 0.0 { excess } else { 0.0 }
      capped = if inside < ramp { inside } else { ramp }
      losses[k] += capped * (excess - capped / 2.0)
      pull = (group.slacks[k] * capped * (2.0 / ramp)).copysign(miss)
      pulls[0][k] += pull
      pulls[1][k] += pull * effects[0]
      pulls[2][k] += pull * effects[1]
      pulls[3][k] += pull * effects[2]
    }
  }

  (total(losses), [total(pulls[0]), total(pulls[1]), total(pulls[2]), total(pulls[3])])
}
