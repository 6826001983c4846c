// Recovers the strokes of a drawing. They're only proposals, and a bad one can do no harm.
import parallel
import ./bitmap { Bitmap }
import ./description
import ./following { Stretch }
import ./paper { Paper }
import ./rounding
import ./strokes { Stroke }

// A narrower picture is left alone, since its transposed copy would be mostly padding.
const min_side = 16

// Returns the strokes in the order that describes them best.
pub fn find_strokes(picture: Bitmap) -> List<Stroke> {
  if min(picture.width, picture.height) < min_side { return [] }
  paper = Paper(picture)
  stretches = parallel.map(following.find(paper), stretch => stretch.polished(paper))
  var all = stretches.filter_map(stretch => rounding.to_stroke(paper, stretch))
  all.sort_by_int(stroke => description.anchor_row(stroke))
  all
}
