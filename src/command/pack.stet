// Carries out `ruled pack`.
part of main

import ../packing
import ../tiff_packing

// There's no page's number if the drawing is a PBM.
type TooLargeToUnpack { page: Int? }

fn pack(from: Path?, to: Path?, options: Pack) {
  // The original may be thrown away, so no file is written that the other commands would refuse.
  claim before io.save_or_print(_, _) {
    memory.rehearse_unpacking returned _ and memory.rehearse_redrawing returned _
  }

  file = read_and_pack(from, to, options)
  if memory.find_too_large(file) is some(page) {
    fail TooLargeToUnpack { page: if pages.is_bound(file) { page } else { none } }
  }

  io.save_or_print(to, add => add(file))
}

// The drawing is gone once this returns, so it takes no memory from a rehearsal.
fn read_and_pack(from: Path?, to: Path?, options: Pack) -> List<u8> {
  match take read_picture(from, to) {
    :pbm(original) => if options.no_strokes {
      packing.pack_without_strokes(original)
    } else {
      packing.pack(original)
    }
    :tiff(file) => tiff_packing.pack(file, options.no_strokes)
  }
}
