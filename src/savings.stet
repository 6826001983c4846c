// Estimates what each stroke saves and what its description costs, and keeps those that pay.
import parallel
import ./bitmap { Bitmap }
import ./description { Fields }
import ./pieces
import ./range_coder { Chance, Channel, certain }
import ./strokes { Hatch, Rule, Stroke }
import ./trials

// Costs are counted in these parts of a bit.
pub const bit = 1 << 16

// The cost of an event, for each chance that it might have had.
const costs = List.filled_by(certain, chance => {
  u32(
    (F64(bit) * (F64(certain) / F64(max(chance, 1))).log2()).round().to_int() else panic("finite")
  )
})

fn cost(chance: Chance, is_set: Bool) -> Int {
  costs[if is_set { chance } else { certain - chance }]
}

// A stroke, with what it's thought to save.
pub data Appraised { item: Stroke, saving: Int }

// Returns an estimate for each stroke. A hatch has lost the rules that wouldn't pay even if all the
// proposed ones were kept, and its estimate is for what's left.
pub fn appraise(picture: Bitmap, all: [Stroke]) -> List<Appraised> {
  claim result.size == all.size
  claim every i in 0..all.size {
    is_fair(result[i], all[i], part_savings(picture, all[i..i + 1]), description_costs(all)[i])
  }

  (descriptions, gains) = parallel.both_complete(
    () => description_costs(all),
    () => parallel.filled_by(all.size, i => part_savings(picture, all[i..i + 1])),
  )

  List.filled_by(all.size, i => weigh(all[i], gains[i], descriptions[i]))
}

// What a stroke's appraisal has to be, given each part's saving and the costs of its description.
spec fn is_fair(found: Appraised, stroke: Stroke, savings: [Int], descriptions: [Int]) -> Bool {
  if savings.size < stroke.part_count() or descriptions.size < subject_count(stroke) {
    return false
  }

  :hatch(hatch) = stroke else return found.item == stroke and found.saving == savings[0]

  passed = range_list(0, hatch.rules.size).filter(i => savings[i] > descriptions[1 + i])
  found.item is :hatch(thin)
    and thin == Hatch { ..hatch, rules: thin.rules }
    and thin.rules == passed.map(i => hatch.rules[i])
    and found.saving == passed.sum(i => savings[i])
}

// Returns what each stroke's description costs. For a hatch, that's the cost of what its rules
// share, and then each one's own.
fn description_costs(all: [Stroke]) -> List<List<Int>> {
  var ledger = Ledger { totals: List.filled(all.sum(stroke => subject_count(stroke)) + 1, 0) }
  description.write(edit ledger, all)

  var first = 0
  all.map(stroke => {
    first += subject_count(stroke)
    copy ledger.totals[first - subject_count(stroke)..first]
  })
}

// Returns what it costs to describe some strokes, if the file has no others.
pub fn total_cost(all: [Stroke]) -> Int {
  var meter = Meter {}
  description.write(edit meter, all)
  meter.total
}

fn subject_count(stroke: Stroke) -> Int {
  if stroke is :hatch(hatch) { 1 + hatch.rules.size } else { 1 }
}

// Returns the saving for each of one stroke's parts.
fn part_savings(picture: Bitmap, only: [Stroke]) -> List<Int> {
  all = pieces.of_strokes(only)
  match only[0] {
    :line(_) | :hatch(_) =>
      all.map(piece => bit * (trials.saving(picture, piece) + trials.end_saving(picture, piece)))
    :arc(arc) => {
      ends = if arc.is_circle() { 0 } else { trials.bare_end }
      [bit * (all.sum(piece => trials.saving(picture, piece)) + ends)]
    }
  }
}

fn weigh(stroke: Stroke, savings: [Int], descriptions: [Int]) -> Appraised {
  require savings.size >= stroke.part_count(), descriptions.size >= subject_count(stroke)
  claim is_fair(result, stroke, savings, descriptions)

  :hatch(hatch) = stroke else return Appraised { item: stroke, saving: savings[0] }

  var rules = List<Rule>(), saving = 0
  for i, rule in hatch.rules {
    spec passed = range_list(0, i).filter(k => savings[k] > descriptions[1 + k])

    invariant rules == passed.map(k => hatch.rules[k])
    invariant saving == passed.sum(k => savings[k])

    if savings[i] <= descriptions[1 + i] { continue }
    rules.push(rule)
    saving += savings[i]
  }

  Appraised { item: :hatch(Hatch { ..hatch, rules }), saving }
}

// Returns those that pay for themselves, in their order. A description is cheaper after others like
// it, so each is priced where it would stand in the file, after just those that were kept.
pub fn keep_paying(all: [Appraised]) -> List<Appraised> {
  claim result == paying(all)
  claim every i in 0..result.size { pays_after(result[..i], result[i]) }

  var kept = List<Appraised>(), fields = Fields()
  for i, each in all {
    invariant kept == paying(all[..i]) and identical(fields, learned_from(kept))

    (price, after) = describe(fields, each.item)
    if each.saving <= price { continue }
    kept.push(each)
    fields = after
  }

  kept
}

// Whether a stroke saves more than its description takes, when it's written after some others.
pub spec fn pays_after(earlier: [Appraised], each: Appraised) -> Bool {
  each.saving > describe(learned_from(earlier), each.item).0
}

spec fn learned_from(written: [Appraised]) -> Fields {
  last = written.last() else return Fields()
  describe(learned_from(written[..written.size - 1]), last.item).1
}

pub spec fn paying(all: [Appraised]) -> [Appraised] {
  last = all.last() else return []
  earlier = paying(all[..all.size - 1])
  if pays_after(earlier, last) { earlier + [last] } else { earlier }
}

// Returns what a stroke's description would cost next, and what would have been learned by then.
fn describe(before: Fields, stroke: Stroke) -> (Int, Fields) {
  var fields = copy before, meter = Meter {}
  fields.put_stroke(edit meter, stroke)
  (meter.total, fields)
}

// Adds up the cost of all that's coded.
type Meter { total: Int = 0 }

Meter is Channel {
  fn code(edit self, chance: Chance, is_set: Bool) -> Bool {
    @total += cost(chance, is_set)
    is_set
  }

  fn turn_to(edit self, _subject: Int) {}
}

// Adds up the cost of each subject.
type Ledger { totals: List<Int>, subject: Int = 0 }

Ledger is Channel {
  fn code(edit self, chance: Chance, is_set: Bool) -> Bool {
    @totals[@subject] += cost(chance, is_set)
    is_set
  }

  fn turn_to(edit self, subject: Int) { @subject = subject }
}
