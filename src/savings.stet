// Estimates what each stroke saves, by coding the picture with all of them and with none, and
// charging each pixel's bits to the stroke that it's deepest in.
import parallel
import ./bitmap { Bitmap }
import ./description
import ./pixels { RowCoder }
import ./range_coder { Chance, Channel, certain }
import ./shapes { Sweep }
import ./strokes { Stroke }

// Costs are counted in these parts of a bit.
pub const bit = 1 << 16

// The cost of an event, for each chance that it might have had.
const costs = List.filled_by(certain, chance => {
  u32(
    (F64(bit) * (F64(certain) / F64(max(chance, 1))).log2()).round().to_int() else panic("finite")
  )
})

fn cost(chance: Chance, is_set: Bool) -> Int {
  costs[if is_set { chance } else { certain - chance }]
}

pub data Estimate { saving: Int, description: Int }

pub fn Estimate.pays(self) -> Bool { @saving > @description }

// Returns an estimate for each stroke.
pub fn estimate(picture: Bitmap, all: [Stroke]) -> List<Estimate> {
  (without, with_all) = parallel.both_complete(
    () => pixel_costs(picture, all, []),
    () => pixel_costs(picture, all, all),
  )
  var ledger = Ledger { totals: List.filled(all.size + 1, 0) }
  description.write(edit ledger, all)
  List.filled_by(all.size, i => Estimate {
    saving: without[i] - with_all[i],
    description: ledger.totals[i],
  })
}

// Returns the strokes that pay for themselves, in their order.
pub fn keep_paying(all: [Stroke], estimates: [Estimate]) -> List<Stroke> {
  require estimates.size == all.size

  var kept = List<Stroke>()
  for i, stroke in all {
    if estimates[i].pays() { kept.push(stroke) }
  }

  kept
}

// Adds up the cost of each subject.
type Ledger { totals: List<Int>, subject: Int = 0 }

Ledger is Channel {
  fn code(edit self, chance: Chance, is_set: Bool) -> Bool {
    @totals[@subject] += cost(chance, is_set)
    is_set
  }

  fn turn_to(edit self, subject: Int) { @subject = subject }
}

// The stroke that a pixel is deepest in. There's one for each column, and it's out of date unless
// `y` is the current row.
data Owner { y: i32, depth: i32, number: Int }

// Charges each pixel to its owner.
type PixelLedger { totals: List<Int>, owners: List<Owner>, y: Int = 0, x: Int = 0 }

PixelLedger is Channel {
  inline fn code(edit self, chance: Chance, is_set: Bool) -> Bool {
    owner = @owners[@x]
    if owner.y == @y { @totals[owner.number] += cost(chance, is_set) }
    is_set
  }

  inline fn turn_to(edit self, x: Int) { @x = x }
}

// Returns what each owner's pixels cost, when the coder is guided by `guides`.
fn pixel_costs(picture: Bitmap, owners: [Stroke], guides: [Stroke]) -> List<Int> {
  var sweep = Sweep(owners), coder = RowCoder(picture.width, guides)
  var ledger = PixelLedger {
    totals: List.filled(owners.size, 0),
    owners: List.filled(picture.width, Owner { y: -1, depth: 0, number: 0 }),
  }

  for y in 0..picture.height {
    ledger.y = y
    sweep.next_row(picture.width, (number, x, depth, _) => {
      edit owner = ledger.owners[x]
      if owner.y != y or depth > owner.depth {
        owner = Owner { y: i32(y), depth: i32(depth), number }
      }
    })

    coder.code_row(edit ledger, picture.row(y))
  }

  ledger.totals
}
