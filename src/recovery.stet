// Recovers the strokes of a drawing. They're only proposals, and a bad one can do no harm.
import parallel
import ./bitmap { Bitmap }
import ./description
import ./following { Stretch }
import ./hatching
import ./rounding
import ./strokes { Stroke }

// A narrower picture is left alone, since its strokes would be too short to pay.
const min_side = 16

// Returns the strokes in the order that describes them best.
pub fn find_strokes(picture: Bitmap) -> List<Stroke> {
  if min(picture.width, picture.height) < min_side { return [] }
  stretches = parallel.map(following.find(picture), stretch => stretch.polished(picture))
  (families, lines) =
    hatching.group(picture, stretches.filter(stretch => stretch.curve.is_straight()))
  arcs = stretches.filter(stretch => not stretch.curve.is_straight())
  var all = (lines + arcs).filter_map(stretch => rounding.to_stroke(picture, stretch))
  all.append(families.filter_map(family => rounding.to_hatch(picture, family)))
  all.sort_by_int(stroke => description.anchor_row(stroke))
  all
}
