// Carries out `ruled unpack`, `ruled redraw` and `ruled info`, which each read a packed file.
part of main

import ../archive { Archive }
import ../group4
import ../pages { PackedPage }

type NoSuchPage { number: Int, count: Size }
type SeveralPages { count: Size }

// What's written of each page.
type View = pixels | strokes

fn write_pages(view: View, from: Path?, to: Path?, wanted: Int?, is_tiff: Bool) {
  claim never panics

  file = read_packed(from, to)
  chosen = choose(pages.open(file), wanted)
  if not is_tiff and chosen.size > 1 { fail SeveralPages { count: chosen.size } }
  match view {
    :pixels => memory.rehearse_unpacking(chosen, file.size)
    :strokes => memory.rehearse_redrawing(chosen, file.size)
  }

  if is_tiff { write_tiff(view, chosen, to) } else { write_pbm(view, chosen[0], to) }
}

fn choose(take all: List<PackedPage>, wanted: Int?) -> List<PackedPage> {
  claim succeeds == (wanted is not some(number) or 1 <= number <= (old all).size)
  claim if succeeds {
    result == if wanted is some(number) { [(old all)[number - 1]] } else { old all }
  }

  number = wanted else return all
  if not (1 <= number <= all.size) { fail NoSuchPage { number, count: all.size } }
  [all[number - 1]]
}

fn write_pbm(view: View, page: PackedPage, to: Path?) {
  packed = archive.open(page.drawing)
  io.save_or_print(to, add => {
    add(pbm.header(packed.width, packed.height))
    write_rows(view, page, packed, add)
  })
}

fn write_tiff(view: View, chosen: [PackedPage], to: Path?) {
  var layout = tiff_writer.TiffLayout(memory.room_for_strips())
  for page in chosen {
    packed = archive.open(page.drawing)
    layout.add_page(
      packed.width,
      packed.height,
      page.tags,
      add => write_strip(view, page, packed, add),
    )
  }

  io.save_or_print(to, add => layout.write(add, (i, add_piece) => {
    write_strip(view, chosen[i], archive.open(chosen[i].drawing), add_piece)
  }))
}

fn write_strip<E>(view: View, page: PackedPage, packed: Archive, add: fn([u8]) fails E) {
  var encoder = group4.Encoder(packed.width)
  write_rows(view, page, packed, rows => encoder.add_rows(rows, add))
  add(encoder.finish())
}

fn write_rows<E>(view: View, page: PackedPage, packed: Archive, add: fn([u8]) fails E) {
  match view {
    :pixels => packed.write_rows(add, is_frugal: memory.might_not_fit(page))
    :strokes => packed.each_redrawn_row(add)
  }
}

fn list_pages(from: Path?) {
  claim never panics

  file = read_packed(from, none)
  all = pages.open(file)
  memory.rehearse_opening(all, file.size)

  var listing = ""
  for i, page in all {
    packed = archive.open(page.drawing)
    listing.add("{i + 1} {packed.width} {packed.height}")
    if page.tags.resolution is some(resolution) { listing.add(" {resolution.listed()}") }
    listing.add("\n")
  }

  io.save_or_print(none, add => add(listing))
}
