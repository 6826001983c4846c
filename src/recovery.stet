// Recovers the strokes of a drawing. They're only proposals, and a bad one can do no harm.
import parallel
import ./bitmap { Bitmap }
import ./description
import ./following { Stretch }
import ./hatching
import ./paper { Paper }
import ./rounding
import ./strokes { Stroke }

// A narrower picture is left alone, since its transposed copy would be mostly padding.
const min_side = 16

// Returns the strokes in the order that describes them best.
pub fn find_strokes(picture: Bitmap) -> List<Stroke> {
  if min(picture.width, picture.height) < min_side { return [] }
  paper = Paper(picture)
  stretches = parallel.map(following.find(paper), stretch => stretch.polished(paper))
  (families, lines) =
    hatching.group(paper, stretches.filter(stretch => stretch.curve.is_straight()))
  arcs = stretches.filter(stretch => not stretch.curve.is_straight())
  var all = (lines + arcs).filter_map(stretch => rounding.to_stroke(paper, stretch))
  all.append(families.filter_map(family => rounding.to_hatch(paper, family)))
  all.sort_by_int(stroke => description.anchor_row(stroke))
  all
}
