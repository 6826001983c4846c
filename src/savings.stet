// Estimates what each stroke saves and what its description costs, and keeps those that pay.
import parallel
import ./bitmap { Bitmap }
import ./description
import ./pieces
import ./range_coder { Chance, Channel, certain }
import ./strokes { Hatch, Stroke }
import ./trials

// Costs are counted in these parts of a bit.
pub const bit = 1 << 16

// The cost of an event, for each chance that it might have had.
const costs = List.filled_by(certain, chance => {
  u32(
    (F64(bit) * (F64(certain) / F64(max(chance, 1))).log2()).round().to_int() else panic("finite")
  )
})

fn cost(chance: Chance, is_set: Bool) -> Int {
  costs[if is_set { chance } else { certain - chance }]
}

pub data Estimate { saving: Int, description: Int }

// A stroke, or one rule of a hatch, with what it's thought to be worth.
pub data Appraised<T> { item: T, estimate: Estimate }

// Returns an estimate for each stroke. A hatch has lost the rules that don't pay for themselves,
// and its estimate is for what's left.
pub fn appraise(picture: Bitmap, all: [Stroke]) -> List<Appraised<Stroke>> {
  parts = all.sum(stroke => Int(stroke.part_count()))
  var ledger = Ledger { totals: List.filled(all.size + parts + 1, 0) }
  (_, gains) = parallel.both_complete(
    () => description.write(edit ledger, all),
    () => parallel.filled_by(all.size, i => part_savings(picture, all[i..i + 1])),
  )

  var appraised = List<Appraised<Stroke>>(), subject = 0
  for i, stroke in all {
    savings = gains[i]
    descriptions = ledger.totals[subject..]
    appraised.push(
      if stroke is :hatch(hatch) {
        thinned(hatch, savings, descriptions)
      } else {
        Appraised {
          item: stroke,
          estimate: Estimate { saving: savings[0], description: descriptions[0] },
        }
      }
    )

    subject += if stroke is :hatch(_) { 1 + savings.size } else { 1 }
  }

  appraised
}

// Returns the saving for each of one stroke's parts.
fn part_savings(picture: Bitmap, only: [Stroke]) -> List<Int> {
  all = pieces.of_strokes(only)
  match only[0] {
    :line(_) => [bit * (trials.saving(picture, all[0], 4) + trials.end_saving(picture, all[0]))]
    :hatch(_) => all.map(piece => {
      // Most rules plainly pay, and only the others get a longer trial.
      (glance, ends) = (trials.saving(picture, piece, 1), trials.end_saving(picture, piece))
      bit * (ends + if glance + ends > 30 { glance } else { trials.saving(picture, piece, 4) })
    })
    :arc(arc) => {
      ends = if arc.is_circle() { 0 } else { trials.bare_end }
      [bit * (all.sum(piece => trials.saving(picture, piece, 2)) + ends)]
    }
  }
}

// `descriptions` starts with the cost of what the rules share, and then has each one's own.
fn thinned(hatch: Hatch, savings: [Int], descriptions: [Int]) -> Appraised<Stroke> {
  claim result.item is :hatch(thin) and every rule in thin.rules {
    any i in 0..hatch.rules.size { hatch.rules[i] == rule and savings[i] > descriptions[1 + i] }
  }

  kept = keep_paying(List.filled_by(hatch.rules.size, i => {
    Appraised {
      item: hatch.rules[i],
      estimate: Estimate { saving: savings[i], description: descriptions[1 + i] },
    }
  }))

  Appraised {
    item: :hatch(Hatch { ..hatch, rules: kept.map(rule => rule.item) }),
    estimate: Estimate {
      saving: kept.sum(rule => rule.estimate.saving),
      description: descriptions[0] + kept.sum(rule => rule.estimate.description),
    },
  }
}

// Returns those that pay for themselves, in their order.
pub fn keep_paying<T: Copy>(all: [Appraised<T>]) -> List<Appraised<T>> {
  claim every kept in result { kept.estimate.saving > kept.estimate.description }
  claim result.size == all.count(each => each.estimate.saving > each.estimate.description)

  all.filter(each => each.estimate.saving > each.estimate.description)
}

// Adds up the cost of each subject.
type Ledger { totals: List<Int>, subject: Int = 0 }

Ledger is Channel {
  fn code(edit self, chance: Chance, is_set: Bool) -> Bool {
    @totals[@subject] += cost(chance, is_set)
    is_set
  }

  fn turn_to(edit self, subject: Int) { @subject = subject }
}
