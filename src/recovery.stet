// Recovers the strokes of a drawing. They're only proposals, and a bad one can do no harm.
import parallel
import ./bitmap { Bitmap }
import ./dashes
import ./description
import ./following { Stretch }
import ./hatching
import ./rounding
import ./strokes { Stroke }

// A narrower picture is left alone, since its strokes would be too short to pay.
const min_side = 16

// A shorter stroke hardly ever pays unless it's part of a hatch.
const min_single_length = 80.0

// Returns the strokes in the order that describes them best.
pub fn find_strokes(picture: Bitmap) -> List<Stroke> {
  if min(picture.width, picture.height) < min_side { return [] }
  stretches = following.find(picture)
  (families, lines) =
    hatching.group(picture, stretches.filter(stretch => stretch.curve.is_straight()))
  arcs = stretches.filter(stretch => not stretch.curve.is_straight())
  singles = (lines + arcs).filter(stretch => stretch.length() >= min_single_length)
  var all = parallel
    .filled_by(families.size + singles.size, i => {
      if i < families.size { return rounding.to_hatch(picture, families[i]) }
      rounding.to_stroke(picture, singles[i - families.size].polished(picture))
    })
    .filter_map(stroke => stroke)
    .flat_map(stroke => dashes.regrouped(stroke))
  all.sort_by_int(stroke => description.anchor_row(stroke))
  all
}
