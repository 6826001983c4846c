import ./pieces

// Each of 40 level lines has 30 dashes, which match those that are `period` lines on.
fn shading(period: Int) -> Hatch {
  rules = List.filled_by(40 * 30, i => {
    Rule { index: i / 30, start: 47 * (i % 30) + 47 * (i / 30 % period) / period, length: 35 }
  })

  Hatch { is_steep: false, start: 0, offset: 99, slope: 0, spacing: 47 << 19, pen: fine, rules }
}

fn drawn(all: [Stroke]) -> List<pieces.Piece> {
  pieces.of_strokes(all).sorted_by(piece => (piece.top, piece.from))
}

test "shading is regrouped into the same dashes, which take under 3 bits each" {
  hatch = shading(each(1..=4))
  all = regrouped(:hatch(hatch))
  expect drawn(all) == drawn([:hatch(hatch)])
  expect savings.total_cost(all) < 3 * savings.bit * hatch.rules.size
}

test "no stroke loses a part, or costs more, for being regrouped" (stroke: Stroke) {
  all = regrouped(stroke)
  expect all.sum(each => Int(each.part_count())) == stroke.part_count()
  expect savings.total_cost(all) <= savings.total_cost([stroke])
}

test "that goes for any dashed hatch" (hatch: Hatch, first: Rule) {
  rules = List.filled_by(24, i => Rule { ..first, index: i % 6 - 3, start: 9 * i })
  all = regrouped(:hatch(Hatch { ..hatch, rules }))
  expect all.sum(each => Int(each.part_count())) == 24
}
