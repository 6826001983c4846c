// Packs a drawing: proposes strokes, keeps those that pay, and checks the result.
import parallel
import ./archive
import ./bitmap { Bitmap }
import ./recovery
import ./savings
import ./strokes { Stroke }

pub fn pack(picture: Bitmap) -> List<u8> {
  claim restores(result, picture)

  // The file is never larger than with no strokes, and has the chosen ones exactly when they make
  // it smaller.
  claim if archive.encode(picture, []) returns without {
    result.size <= without.size
      and if archive.encode(picture, choose_strokes(picture)) returns with_chosen {
        result == if with_chosen.size < without.size { with_chosen } else { without }
      }
  }

  kept = choose_strokes(picture)
  if kept.is_empty() { return checked(picture, archive.encode(picture, [])) }

  // The estimates may have been wrong, so the real sizes decide.
  guided = archive.encode(picture, kept)
  (is_restored, is_smaller) = parallel.both_complete(
    () => restores(guided, picture),
    () => archive.beats_no_strokes(guided, picture),
  )
  if is_restored and is_smaller { return guided }

  plain = archive.encode(picture, [])
  if guided.size < plain.size { checked(picture, guided) } else { checked(picture, plain) }
}

pub fn pack_without_strokes(picture: Bitmap) -> List<u8> {
  claim restores(result, picture) and result == archive.encode(picture, [])

  checked(picture, archive.encode(picture, []))
}

fn choose_strokes(picture: Bitmap) -> List<Stroke> {
  spec weighed = savings.appraise(picture, recovery.find_strokes(picture))

  // No stroke is chosen that doesn't pay, and none is left out that does.
  claim result == weighed
    .filter(each => each.estimate.saving > each.estimate.description)
    .map(each => each.item)

  proposed = recovery.find_strokes(picture)
  if proposed.is_empty() { return [] }
  savings.keep_paying(savings.appraise(picture, proposed)).map(kept => kept.item)
}

// The original may be thrown away once it's packed, so no file leaves without being unpacked first.
fn checked(picture: Bitmap, take file: List<u8>) -> List<u8> {
  if not restores(file, picture) { panic("the packed file doesn't restore the drawing") }
  file
}

fn restores(file: [u8], picture: Bitmap) -> Bool {
  packed = archive.open(file) catch _ { return false }
  packed.restores(picture)
}
