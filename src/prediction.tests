import random
import ./range_coder { Encoder }

test "a counter settles near the true rate" {
  var counter = Counter()
  for i in 0..4000 { counter.learn(i % 4 == 0) }
  expect (counter.chance() - certain / 4).abs() < 100
}

test "a counter that sees only one value grows almost certain of it" {
  var blank = Counter(), ink = Counter()
  for _ in 0..20_000 {
    blank.learn(false)
    ink.learn(true)
  }

  expect blank.chance() == 1 and ink.chance() == certain - 1
}

test "the integer tables agree with the logistic function" {
  for i, chance in chances {
    odds = (F64(i - max_log_odds) / F64(steps_per_doubling)).exp2()
    expect F64(chance).is_near(F64(certain) * odds / (1.0 + odds), 1.0)
  }

  for chance in 100..certain - 100 by 7 {
    exact = (F64(chance) / F64(certain - chance)).log2() * F64(steps_per_doubling)
    expect F64(log_odds[chance]).is_near(exact, 2.0)
  }
}

test "a mixer learns to trust the counter that knows" {
  var rng = random.new(1), encoder = Encoder(), table = counters(4), mixer = Mixer<2>.new()
  for _ in 0..8000 {
    bit = rng.chance(0.5)
    _ = mixer.code(edit encoder, edit table, [rng.below(2), 2 + Int(bit)], bit)
  }

  expect encoder.finish().size < 20
}
