// Lists the rules of dashed shading so that they take little room. A description predicts each
// rule's ends from the line before, but in shading the dashes that match are often some lines
// apart.
import ./ribbons
import ./savings
import ./strokes { FinePlace, Hatch, Rule, Spacing, Stroke, fine, slope_bits }

// A hatch is dashed if its lines have this many rules each.
const min_dashes = 4

// Shading is tried as repeating after each number of lines up to this.
const max_period = 6

// Returns the strokes that describe the same rules best. They're just the one that's given, unless
// it's a dashed hatch.
pub fn regrouped(stroke: Stroke) -> List<Stroke> {
  :hatch(hatch) = stroke else return [stroke]
  if hatch.rules.size < min_dashes * Set.of(hatch.rules.map(rule => rule.index)).size {
    return [stroke]
  }

  var best: List<Stroke> = [stroke], least = savings.total_cost(best)
  for period in 1..=max_period {
    parts = interleaved(hatch, period) else continue
    cost = savings.total_cost(parts)
    if cost < least { (best, least) = (parts, cost) }
  }

  best
}

// Deals a hatch's lines out to so many hatches, and lists each one's dashes a column at a time.
// Returns none if the format can't hold those.
fn interleaved(hatch: Hatch, period: Int) -> List<Stroke>? {
  var parts = List<Stroke>()
  for phase in 0..period {
    var rules = hatch.rules
      .filter(rule => rule.index.floor_mod(period) == phase)
      .map(rule => Rule { ..rule, index: rule.index.floor_div(period) })
    if rules.is_empty() { continue }

    rules.sort_by(rule => (rule.index, rule.start))
    parts.push(:hatch(Hatch {
      ..hatch,
      offset: try FinePlace.of(hatch.offset + ((phase * hatch.spacing * fine) >> slope_bits)),
      spacing: try Spacing.of(period * hatch.spacing),
      rules: ribbons.arrange(rules, 0),
    }))
  }

  parts
}
