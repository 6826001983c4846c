// Estimates what each stroke saves, by coding the picture with all of them and with none, and
// charging each pixel's bits to the stroke that it's deepest in.
import parallel
import ./bitmap { Bitmap }
import ./description
import ./pixels { RowCoder }
import ./range_coder { Chance, Channel, certain }
import ./shapes { Sweep }
import ./strokes { Hatch, Stroke }

// Costs are counted in these parts of a bit.
pub const bit = 1 << 16

// The cost of an event, for each chance that it might have had.
const costs = List.filled_by(certain, chance => {
  u32(
    (F64(bit) * (F64(certain) / F64(max(chance, 1))).log2()).round().to_int() else panic("finite")
  )
})

fn cost(chance: Chance, is_set: Bool) -> Int {
  costs[if is_set { chance } else { certain - chance }]
}

pub data Estimate { saving: Int, description: Int }

// A stroke, or one rule of a hatch, with what it's thought to be worth.
pub data Appraised<T> { item: T, estimate: Estimate }

// Returns an estimate for each stroke. A hatch has lost the rules that don't pay for themselves,
// and its estimate is for what's left.
pub fn appraise(picture: Bitmap, all: [Stroke]) -> List<Appraised<Stroke>> {
  (without, with_all) = parallel.both_complete(
    () => pixel_costs(picture, all, []),
    () => pixel_costs(picture, all, all),
  )

  var ledger = Ledger { totals: List.filled(all.size + without.size + 1, 0) }
  description.write(edit ledger, all)

  var appraised = List<Appraised<Stroke>>(), part = 0, subject = 0
  for stroke in all {
    savings = List.filled_by(stroke.part_count(), i => without[part + i] - with_all[part + i])
    descriptions = ledger.totals[subject..]
    appraised.push(
      if stroke is :hatch(hatch) {
        thinned(hatch, savings, descriptions)
      } else {
        Appraised {
          item: stroke,
          estimate: Estimate { saving: savings[0], description: descriptions[0] },
        }
      }
    )

    part += savings.size
    subject += if stroke is :hatch(_) { 1 + savings.size } else { 1 }
  }

  appraised
}

// `descriptions` starts with the cost of what the rules share, and then has each one's own.
fn thinned(hatch: Hatch, savings: [Int], descriptions: [Int]) -> Appraised<Stroke> {
  claim result.item is :hatch(thin) and every rule in thin.rules {
    any i in 0..hatch.rules.size { hatch.rules[i] == rule and savings[i] > descriptions[1 + i] }
  }

  kept = keep_paying(List.filled_by(hatch.rules.size, i => {
    Appraised {
      item: hatch.rules[i],
      estimate: Estimate { saving: savings[i], description: descriptions[1 + i] },
    }
  }))

  Appraised {
    item: :hatch(Hatch { ..hatch, rules: kept.map(rule => rule.item) }),
    estimate: Estimate {
      saving: kept.sum(rule => rule.estimate.saving),
      description: descriptions[0] + kept.sum(rule => rule.estimate.description),
    },
  }
}

// Returns those that pay for themselves, in their order.
pub fn keep_paying<T: Copy>(all: [Appraised<T>]) -> List<Appraised<T>> {
  claim every kept in result { kept.estimate.saving > kept.estimate.description }
  claim result.size == all.count(each => each.estimate.saving > each.estimate.description)

  all.filter(each => each.estimate.saving > each.estimate.description)
}

// Adds up the cost of each subject.
type Ledger { totals: List<Int>, subject: Int = 0 }

Ledger is Channel {
  fn code(edit self, chance: Chance, is_set: Bool) -> Bool {
    @totals[@subject] += cost(chance, is_set)
    is_set
  }

  fn turn_to(edit self, subject: Int) { @subject = subject }
}

// The part that a pixel is deepest in. There's one for each column, and it's out of date unless
// `y` is the current row.
data Owner { y: i32, depth: i32, number: Int }

// Charges each pixel to its owner.
type PixelLedger { totals: List<Int>, owners: List<Owner>, y: Int = 0, x: Int = 0 }

PixelLedger is Channel {
  inline fn code(edit self, chance: Chance, is_set: Bool) -> Bool {
    owner = @owners[@x]
    if owner.y == @y { @totals[owner.number] += cost(chance, is_set) }
    is_set
  }

  inline fn turn_to(edit self, x: Int) { @x = x }
}

// Returns what the pixels of each of the owners' parts cost, when the coder is guided by `guides`.
fn pixel_costs(picture: Bitmap, owners: [Stroke], guides: [Stroke]) -> List<Int> {
  var sweep = Sweep(owners), coder = RowCoder(picture.width, guides)
  var ledger = PixelLedger {
    totals: List.filled(owners.sum(stroke => Int(stroke.part_count())), 0),
    owners: List.filled(picture.width, Owner { y: -1, depth: 0, number: 0 }),
  }

  for y in 0..picture.height {
    ledger.y = y
    sweep.next_row(picture.width, (number, x, depth, _) => {
      edit owner = ledger.owners[x]
      if owner.y != y or depth > owner.depth {
        owner = Owner { y: i32(y), depth: i32(depth), number }
      }
    })

    coder.code_row(edit ledger, picture.row(y))
  }

  ledger.totals
}
