// Packs a drawing: proposes strokes, keeps those that pay, and checks the result.
import parallel
import ./archive
import ./bitmap { Bitmap }
import ./pbm { Original }
import ./recovery
import ./savings
import ./strokes { Stroke }

pub fn pack(original: Original) -> List<u8> {
  spec drawing = original.picture
  claim holds(result, drawing) and restores(result, original)

  // The file is never larger than with no strokes, and has the chosen ones exactly when they make
  // it smaller.
  claim if archive.encode(drawing, []) returns without {
    result.size <= without.size
      and if archive.encode(drawing, choose_strokes(drawing)) returns with_chosen {
        result == if with_chosen.size < without.size { with_chosen } else { without }
      }
  }

  picture = original.picture
  kept = choose_strokes(picture)
  if kept.is_empty() { return checked(original, archive.encode(picture, [])) }

  // The estimates may have been wrong, so the real sizes decide.
  guided = archive.encode(picture, kept)
  (is_restored, is_smaller) = parallel.both_complete(
    () => restores(guided, original),
    () => archive.beats_no_strokes(guided, picture),
  )
  if is_restored and is_smaller { return guided }

  plain = archive.encode(picture, [])
  if guided.size < plain.size { checked(original, guided) } else { checked(original, plain) }
}

pub fn pack_without_strokes(original: Original) -> List<u8> {
  claim holds(result, original.picture) and restores(result, original)
  claim result == archive.encode(original.picture, [])

  checked(original, archive.encode(original.picture, []))
}

fn choose_strokes(picture: Bitmap) -> List<Stroke> {
  spec weighed = savings.appraise(picture, recovery.find_strokes(picture))

  // No stroke is chosen that doesn't pay, and none is left out that does.
  claim result == savings.paying(weighed).map(each => each.item)

  proposed = recovery.find_strokes(picture)
  if proposed.is_empty() { return [] }
  savings.keep_paying(savings.appraise(picture, proposed)).map(kept => kept.item)
}

// The original may be thrown away once it's packed, so no file leaves without being unpacked first.
fn checked(original: Original, take file: List<u8>) -> List<u8> {
  if not restores(file, original) { panic("the packed file doesn't restore the drawing") }
  file
}

fn restores(file: [u8], original: Original) -> Bool {
  claim if result { holds(file, original.picture) }

  packed = archive.open(file) catch _ { return false }
  packed.restores(original.picture, original.checksum)
}

spec fn holds(file: [u8], picture: Bitmap) -> Bool {
  packed = archive.open(file) catch _ { return false }
  packed.holds(picture)
}
