// Finds where a TIFF ends, and whether another drawing follows it. A TIFF doesn't give its own size
// and may have unused bytes, so its end is the last byte that any of its parts uses.
import ./pbm
import ./tiff { TiffPage }

// This may lie between one drawing and the next.
const padding = ascii_set_where(byte => byte == 0 or pbm.whitespace.has(byte))

// `end_of_directories` is the furthest of their ends, each of which counts its values too.
pub fn has_drawing_after(file: [u8], end_of_directories: Size, all: [TiffPage]) -> Bool {
  require end_of_directories <= file.size

  rest = file[max(end_of_directories, end_of_strips(all, file.size))..]
  head = rest[rest.skip(0, padding)..]
  tiff.is_tiff(head) or pbm.is_pbm(head)
}

// Returns the place after the last byte of any strip that's wholly in the file.
fn end_of_strips(all: [TiffPage], file_size: Size) -> Size {
  var end: Size = 0, listed_so_far = i128(0)
  for page in all {
    // Lists that take more room than the file has must overlap. Past that, the strips that a page
    // doesn't need are left out, or the time could grow with the square of the file's size.
    listed = page.listed_strips()
    listed_so_far += listed
    counted = if listed_so_far > file_size { min(listed, page.needed_strips()) } else { listed }
    for number in 0..counted {
      (start, size) = page.place_of_strip(u32(number)) catch _ { continue }
      if size > 0 and start + size <= file_size { end = max(end, start + size) }
    }
  }

  end
}
