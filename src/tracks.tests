import random

// Shows a track some pixels around an edge that's at a distance for each step. Returns how many of
// them it would have guessed wrongly.
fn misses(edit track: Track, seed: u32, count: Int, edge_at: fn(Int) -> Int) -> Int {
  var rng = random.new(seed), missed = 0
  for i in 0..count {
    pixel = i32(rng.between(-half_pixel, half_pixel))
    (is_ink, is_redrawn) = (pixel < edge_at(i), pixel < 0)
    missed += Int((track.opinion(pixel) >= 8) != (is_ink != is_redrawn))
    track.learn(pixel, is_ink)
  }

  missed
}

test "an edge that keeps its distance is soon known, wherever it is" {
  edge = each(-9..=9) * half_pixel / 10
  var track = Track()
  _ = misses(edit track, 1, 500, _ => edge)
  expect misses(edit track, 2, 2000, _ => edge) <= 8
}

test "an edge that drifts is followed" {
  var track = Track()
  expect misses(edit track, 1, 2000, i => (i - 1000) * half_pixel / 1200) < 60
}

test "a stray pixel is soon forgotten" {
  var track = Track()
  _ = misses(edit track, 1, 500, _ => 0)
  track.learn(half_pixel, true)
  expect misses(edit track, 2, 500, _ => 0) < 20
}

test "no pixels take a track out of its ranges" (pixels: List<(Distance, Bool)>) {
  var track = Track()
  for (pixel, is_ink) in pixels {
    expect 0 <= track.opinion(pixel) < opinion_count
    track.learn(pixel, is_ink)
  }
}
