// Lists a hatch's rules in ribbons, in which every rule follows the one beside it, so that its ends
// can be predicted. Where a hole splits a hatch, each side is a ribbon by itself.
import ./strokes { Rule }

// Reorders rules that are sorted by index and start. Those of neighboring lines are beside each
// other if they come within `slack` pixels of overlapping.
pub fn arrange(rules: [Rule], slack: Int) -> List<Rule> {
  var ribbons = List<List<Rule>>(), open = List<Int>()
  for pieces in rules.chunks_by(rule => rule.index) {
    var extended = List<Int>(), next = 0
    for rule in pieces {
      var ribbon = Int(ribbons.size)
      while next < open.size and ribbons[open[next]].last() is some(beside) {
        if beside.start > rule.start + rule.length + slack { break }
        next += 1
        if beside.start + beside.length + slack >= rule.start {
          ribbon = open[next - 1]
          break
        }
      }

      if ribbon == ribbons.size { ribbons.push([]) }
      ribbons[ribbon].push(rule)
      extended.push(ribbon)
    }

    open = extended
  }

  ribbons.flatten()
}

test "the rules on each side of a hole are listed together" {
  rules = [(0, 0, 90), (1, 0, 30), (1, 60, 30), (2, 0, 25), (2, 65, 25)].map(
    ((index, start, length)) => Rule { index, start, length }
  )
  expect arrange(rules, 5) == [rules[0], rules[1], rules[3], rules[2], rules[4]]
}
