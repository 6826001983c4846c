// Groups parallel, evenly spaced lines of the same width into families.
import parallel
import ./bitmap { Bitmap }
import ./curves { Point }
import ./fitting { Evidence }
import ./following { Stretch }
import ./lattice { Lattice, Member }
import ./paper { pixel }

const min_members = 3

// These are how far a line's ends, and its half width, may be from its family's, in pixels. Level
// lines from the same pen can differ in width, and in spacing, by a whole pixel.
const place_tolerance = 1.1
const width_tolerance = 0.55

// Neighbors can be this many spacings apart, so a family can skip two lines that weren't found.
const max_gap = 3.5

// More edges than this wouldn't improve a fit.
const max_evidence = 40_000

// This many of a line's edges show whether it fits its family.
const trial_edges = 30

pub data Family { lattice: Lattice, members: List<Member> }

// Returns the families, and the lines that are in none.
pub fn group(picture: Bitmap, take lines: List<Stretch>) -> (List<Family>, List<Stretch>) {
  // A long line gives the truest direction to start from.
  lines.sort_by_int(line => -pixel(line.length()))
  grid = Grid(picture, lines)
  var is_grouped = List.filled(lines.size, false), gathered = List<Family>()
  for first in 0..lines.size {
    if is_grouped[first] { continue }
    if gather(lines, grid, edit is_grouped, first) is some(family) { gathered.push(family) }
  }

  var families = List<Family>(), singles = List<Stretch>()
  for i, line in lines {
    if not is_grouped[i] { singles.push(line) }
  }

  for (family, misfits) in take parallel.map(gathered, family => refined(picture, family)) {
    singles.extend(misfits)
    if family.members.size >= min_members {
      families.push(family)
    } else {
      singles.append(family.members.map(member => member.line))
    }
  }

  (families, singles)
}

// Starts from a line and its nearest parallel, and spreads to their neighbors, and to theirs.
simd fn gather(lines: [Stretch], grid: Grid, edit is_grouped: [Bool], first: Int) -> Family? {
  second = try nearest_parallel(lines, grid, is_grouped, first)
  var lattice = Lattice(lines[first], lines[second])
  var found: List<(Int, Int)> = [(first, 0), (second, 1)], visited = 0
  (is_grouped[first], is_grouped[second]) = (true, true)
  while visited < found.size {
    (number, _) = found[visited]
    visited += 1
    grid.each_near(lines[number], other => {
      if is_grouped[other] { return }
      line = lines[other]
      gap = lines[number].curve.distance(line.curve.origin).abs()
      if gap > max_gap * lattice.spacing().abs() or not is_as_wide(line, lattice.half_width()) {
        return
      }

      index = lattice.index_of(line, place_tolerance) else return
      lattice.add(Member { line, index })
      found.push((other, index))
      is_grouped[other] = true
    })
  }

  if found.size < min_members {
    for (number, _) in found { is_grouped[number] = false }
    return none
  }

  Family { lattice, members: found.map(((number, index)) => Member { line: lines[number], index }) }
}

inline fn nearest_parallel(lines: [Stretch], grid: Grid, is_grouped: [Bool], first: Int) -> Int? {
  curve = lines[first].curve
  var nearest: Int? = none, least = F64.infinity()
  grid.each_near(lines[first], other => {
    line = lines[other]
    if is_grouped[other] or not is_as_wide(line, curve.half_width) { return }
    (a, b) = (curve.distance(line.point_at(0.0)), curve.distance(line.point_at(1.0)))
    gap = (a + b).abs() / 2.0
    if (a - b).abs() < place_tolerance and 2.0 * curve.half_width < gap < least {
      (nearest, least) = (other, gap)
    }
  })

  nearest
}

fn is_as_wide(line: Stretch, half_width: F64) -> Bool {
  line.curve.half_width.is_near(half_width, width_tolerance)
}

// Fits a family to its pixels, and returns it with the lines that turn out to be better off alone.
simd fn refined(picture: Bitmap, family: Family) -> (Family, List<Stretch>) {
  length = family.members.sum(member => member.line.length())
  var lattice = family.lattice, evidence = Evidence(min(2 * pixel(length), max_evidence))
  for member in family.members {
    share = 1 + pixel(F64(max_evidence) * member.line.length() / length)

    // The lines may all have their stairs in the same places, so each is sampled in different ones.
    lead = 2.0 * (0.618 * F64(member.index)).floor_mod(1.0) / F64(share + 2)
    member.line.after(lead)
      .each_edge(picture, share, edge => lattice.weigh(member, edge, edit evidence))
  }

  lattice.polish(evidence)

  var members = List<Member>(), misfits = List<Stretch>()
  for member in family.members {
    var seen = 0, alone = 0, together = 0
    member.line.each_edge(picture, trial_edges, edge => {
      seen += 1
      alone += Int(member.line.curve.miss(edge).abs() > edge.slack)
      together += Int(lattice.edge_miss(member, edge).abs() > edge.slack)
    })

    // A line of its own costs about as much as 16 edges that are out of place. A sample is
    // given the benefit of the doubt.
    allowance = 16.0 * F64(seen) / (2.0 * member.line.length()) + 6.0
    if F64(together - alone - alone / 4) <= allowance {
      members.push(member)
    } else {
      misfits.push(member.line)
    }
  }

  (Family { lattice, members }, misfits)
}

// Finds the lines near a place. Its squares are 2^square_bits pixels wide, so that's the widest
// spacing that's sure to be found. `numbers` has the lines in each square, a row at a time, and
// `starts` has where each square's begin.
type Grid { columns: Size, rows: Size, starts: List<u32>, numbers: List<u32> }

const square_bits = 7

fn Grid.new(picture: Bitmap, lines: [Stretch]) -> Grid {
  // There's a spare square on each side.
  (columns, rows) = ((picture.width >> square_bits) + 3, (picture.height >> square_bits) + 3)
  var grid = Grid { columns, rows, starts: List.filled(columns * rows + 1, u32(0)), numbers: [] }
  var entries = List<(Int, u32)>()
  for number, line in lines {
    steps = 1 + (pixel(line.length()) >> (square_bits - 1))
    for step in 0..=steps {
      entry = (grid.square_of(line.point_at(F64(step) / F64(steps))), u32(number))
      if entries.last() != entry { entries.push(entry) }
    }
  }

  for (square, _) in entries { grid.starts[square] += 1 }
  for i in 1..grid.starts.size { grid.starts[i] += grid.starts[i - 1] }
  grid.numbers = List.filled(entries.size, u32(0))
  for (square, number) in reverse entries {
    grid.starts[square] -= 1
    grid.numbers[grid.starts[square]] = number
  }

  grid
}

inline fn Grid.square_of(self, point: Point) -> Int {
  column = min(max(pixel(point.x) >> square_bits, 0), @columns - 3)
  row = min(max(pixel(point.y) >> square_bits, 0), @rows - 3)
  (row + 1) * @columns + column + 1
}

// Visits the lines that pass near a line's middle, or near the ends of a long one. Some of them are
// visited more than once.
inline fn Grid.each_near(self, line: Stretch, visit: fn(Int)) {
  shares = [0.5, 0.0, 1.0]
  for share in shares[..if line.length() < F64(1 << square_bits) { 1 } else { 3 }] {
    square = @square_of(line.point_at(share))
    for middle in [square - @columns, square, square + @columns] {
      for number in @numbers[@starts[middle - 1]..@starts[middle + 2]] { visit(number) }
    }
  }
}
