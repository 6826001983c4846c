import random
import ./archive
import ./recovery
import ./samples
import ./strokes { Arc, Line, Rule, fine }

const circle =
  Stroke.arc(Arc { x: 9616, y: 9568, radius: 140 * fine, from: 0, sweep: 8 * 141, pen: 2 * fine })

const stray =
  Stroke.line(Line { is_steep: true, start: 90, length: 99, offset: 8000, rise: 1400, pen: fine })

fn ring() -> Bitmap {
  samples.drawing(300, 300, [:ring(150.25, 149.5, 140.0, 4.0)])
}

test "a stroke that's in the picture pays, and one that isn't doesn't" {
  appraised = appraise(ring(), [stray, circle])
  expect appraised[0].saving < 0
  expect keep_paying(appraised).map(kept => kept.item) == [circle]
}

test "an estimate is close to what the file really gains" {
  picture = ring()
  net = appraise(picture, [circle])[0].saving - description_costs([circle])[0].sum()
  gained = archive.encode(picture, []).size - archive.encode(picture, [circle]).size
  expect (net / (8 * bit) - gained).abs() <= gained / 8
}

test "a dash's end costs nothing if it's just as it's redrawn, and has a tip if it isn't" {
  dash = Line { is_steep: false, start: 10, length: 35, offset: 9 * fine + 32, rise: 0, pen: fine }
  (end, is_square) = each((46, true), (47, false), (45, false))
  picture = samples.picture_of(60, 20, (x, y) => 10 <= x < end and 9 <= y < 11)
  expect (appraise(picture, [:line(dash)])[0].saving > 0) == is_square
}

test "a stroke that only breaks even is dropped" {
  price = description_costs([circle])[0].sum()
  expect keep_paying([Appraised { item: circle, saving: price }]).is_empty()
  expect keep_paying([Appraised { item: circle, saving: price + 1 }]).size == 1
}

test "a hatch loses a rule that isn't in the picture, and later strokes keep their own costs" {
  marks = [0.0, 20.0, 60.0].map(x => samples.Mark.bar(100.0 + x, 60.0, 155.8 + x, 240.0, 3.0))
  picture = samples.drawing(300, 300, marks + [:ring(150.25, 149.5, 140.0, 4.0)])
  rules = List.filled_by(4, index => Rule { index, start: 59, length: 182 })
  hatch = Hatch {
    is_steep: true,
    start: 60,
    offset: 100 * fine,
    slope: 325_059,
    spacing: 20 << 20,
    pen: 3 * fine / 2,
    rules,
  }

  kept = keep_paying(appraise(picture, [:hatch(hatch), stray, circle]))
  expect kept.map(each => each.item)
    == [:hatch(Hatch { ..hatch, rules: [rules[0], rules[1], rules[3]] }), circle]
  expect 70 * bit < description_costs(kept.map(each => each.item))[1].sum() < 130 * bit
}

test "the costs of the descriptions add up to what's written" (seed: u32) {
  all = samples.stray_strokes(seed)
  var encoder = range_coder.Encoder()
  description.write(edit encoder, all)

  // The rest is the end of the list, and the coder's last bytes.
  rest = encoder.finish().size - description_costs(all).flatten().sum() / (8 * bit)
  expect 3 <= rest <= 8
}

test "a stroke's price is what it takes in the whole list" (seed: u32) {
  all = samples.stray_strokes(seed)
  var fields = Fields()
  for i, written in description_costs(all) {
    (price, after) = describe(fields, all[i])
    expect price == written.sum()
    fields = after
  }
}

// Returns what each stroke that's kept saves, less what it takes in the list that's written.
fn net_savings(picture: Bitmap) -> List<Int> {
  kept = keep_paying(appraise(picture, recovery.find_strokes(picture))).map(each => each.item)
  written = description_costs(kept)
  List.filled_by(kept.size, i => part_savings(picture, kept[i..i + 1]).sum() - written[i].sum())
}

test "a stroke isn't kept for being cheap to describe after one that's dropped" {
  marks =
    [10.0, 23.0, 41.0, 65.0, 96.0, 133.0].map(x => samples.Mark.bar(x, 10.0, x + 37.74, 112.0, 3.0))
  expect net_savings(samples.drawing(200, 130, marks)).filter(net => net <= 0) == []
}

// Groups of like lines, evenly spaced or not, that are about as short as a line can be and pay.
fn short_lines(seed: u32) -> Bitmap {
  var rng = random.new(seed)
  marks = List.filled_by(rng.between(1, 3), _ => {
    (length, slope, width) =
      (60.0 + 120.0 * rng.float(), rng.float() - 0.5, 2.0 + 2.0 * rng.float())
    (top, spacing, jitter) = (10.0 * rng.float(), 12.0 + 20.0 * rng.float(), F64(8 * rng.below(2)))
    List.filled_by(rng.between(2, 6), i => {
      x = 40.0 + spacing * F64(i) + jitter * rng.float()
      samples.Mark.bar(x, top, x + slope * length, top + length, width)
    })
  })

  samples.drawing(200, 200, marks.flatten())
}

test "every stroke that's kept saves more than it takes in the file" (seed: u32) {
  expect net_savings(short_lines(seed)).filter(net => net <= 0) == []
}
