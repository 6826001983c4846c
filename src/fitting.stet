// Fits a model with four parameters to the edges that were seen in a picture.

// What one edge says of a model. The edge is `miss` away from where the model puts it, and a change
// in each parameter adds its `effects` to that. The pixels only place an edge to within `slack`.
pub data Evidence { miss: F64, slack: F64, effects: [F64; 4] }

// The sums that a least-squares fit needs.
pub type Sums {
  products: [[F64; 4]; 4] = [[0.0; 4]; 4],
  pulls: [F64; 4] = [0.0; 4],
  squares: F64 = 0.0,
}

pub fn Sums.new() -> Sums { Sums {} }

pub inline fn Sums.add(edit self, effects: [F64; 4], miss: F64) {
  for i in 0..4 {
    for j in 0..4 { @products[i][j] += effects[i] * effects[j] }
    @pulls[i] += effects[i] * miss
  }

  @squares += miss * miss
}

// Returns the best change in each parameter, and the sum of the squared misses that it leaves. A
// parameter that the edges say nothing about is left alone.
pub fn Sums.solve(self) -> ([F64; 4], F64) {
  var rows = @products, pulls = @pulls, change = [0.0; 4], squares = @squares
  var is_known = [false; 4]
  for i in 0..4 {
    is_known[i] = rows[i][i] > 1e-10 * @products[i][i]
    if not is_known[i] { continue }
    for below in i + 1..4 {
      factor = rows[below][i] / rows[i][i]
      for j in 0..4 { rows[below][j] -= factor * rows[i][j] }
      pulls[below] -= factor * pulls[i]
    }
  }

  for i in reverse 0..4 {
    if not is_known[i] { continue }
    var pull = pulls[i]
    for j in i + 1..4 { pull += rows[i][j] * change[j] }
    change[i] = -pull / rows[i][i]
    squares += change[i] * @pulls[i]
  }

  (change, squares)
}

const polishing_rounds = 4

// The width of the band, in pixels, over which an edge goes from agreeing with a model to not.
const ramp = 0.06

// Returns the change that puts the most edges within their slack, starting from a least-squares
// fit. Least squares alone is pulled aside by every edge that another stroke has touched. Here an
// edge that agrees doesn't pull at all, and the others all pull equally.
pub fn polish(edges: [Evidence]) -> [F64; 4] {
  var best = [0.0; 4], gain = 1.0
  var (least, step) = assess(edges, best)
  for _ in 0..polishing_rounds {
    var tried = best
    for i in 0..4 { tried[i] += gain * step[i] }
    (loss, next_step) = assess(edges, tried)
    if loss < least { (best, least, step) = (tried, loss, next_step) } else { gain /= 3.0 }
  }

  best
}

// Returns how badly the edges disagree after a change, and a further change that should help.
simd fn assess(edges: [Evidence], change: [F64; 4]) -> (F64, [F64; 4]) {
  var sums = Sums(), loss = 0.0
  for edge in edges {
    var miss = edge.miss
    for i in 0..4 { miss += edge.effects[i] * change[i] }
    excess = miss.abs() - edge.slack + ramp / 2.0
    pull = (excess / ramp).clamp(0.0, 1.0)
    loss += pull * (excess - pull * ramp / 2.0)
    sums.add(edge.effects, (2.0 * edge.slack * pull).copysign(miss))
  }

  (loss, sums.solve().0)
}
