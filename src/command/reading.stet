// Reads a command's input.
part of main

import cores
import ../bitmap { Bitmap, Shelf, tile_side }
import ../checksums
import ../pbm { Original }
import ../tiff

fn read_packed(from: Path?, to: Path?) -> List<u8> {
  check_distinct(from, to)
  io.reader_or_stdin(from).read_all()
}

// A TIFF's pages are only decoded as they're packed.
type Input = pbm(Original) | tiff(List<u8>)

fn Input.of(take bytes: List<u8>) -> Input {
  if tiff.is_tiff(bytes) { :tiff(bytes) } else { :pbm(pbm.parse(bytes)) }
}

fn read_picture(from: Path?, to: Path?) -> Input {
  claim never panics

  check_distinct(from, to)
  opened = if from is some(path) { io.open(path) } else { io.open_stdin() }
  file = take opened else return Input.of(io.read_stdin())
  if file.stat().kind != :file { return Input.of(file.into_reader().read_all()) }
  file.fail_if_changed(() => read_regular(file))
}

// A raw picture is read on all cores, and is never all in memory as it is in the file. Anything
// else is read whole.
fn read_regular(file: io.File) -> Input {
  size = file.size()
  var head = List.filled(min(size, head_size), u8(0))
  count = file.read_at(0, edit head)

  // A BigTIFF's first bytes are enough to refuse it, and the rest may not fit in memory.
  if tiff.is_big_tiff(head[..count]) { return :tiff(head) }
  layout = pbm.raw_layout(head[..count]) else return Input.of(file.read_all())
  :pbm(read_raw(file, size, layout))
}

// A header that's longer than this has a long comment.
const head_size = 1024

// Each core reads about this many bytes at a turn.
const turn_size = 1 << 18

fn read_raw(file: io.File, size: Size, layout: pbm.RawLayout) -> Original {
  claim never panics

  if size - layout.start < layout.size() { fail pbm.Problem.truncated }
  file.read_with(at: layout.start + layout.size(), rest => pbm.check_ending(rest))

  count = layout.height.ceil_div(tile_side)
  per_turn = max(turn_size / (tile_side * bitmap.row_size(layout.width)), 1)
  firsts = List.filled_by(count.ceil_div(per_turn), i => i * per_turn)
  parts = cores.map(firsts, first => read_part(file, layout, first, min(first + per_turn, count)))

  // Each part ends where the next begins.
  prove every i in 0..firsts.size {
    min(firsts[i] + per_turn, count) == (firsts.get(i + 1) else count)
  }

  prove every i in 0..firsts.size {
    parts[i].0.size == min(firsts[i] + per_turn, count) - firsts[i]
  }

  var shelves = List<Shelf>(), checksum = u64(0)
  for i, (part, share) in take parts {
    invariant shelves.size == (firsts.get(i) else count)

    shelves.append(part)
    checksum ^= share
  }

  Original { picture: Bitmap(layout.width, layout.height, shelves), checksum }
}

// Returns the shelves from `first` to before `end`, and their share of the checksum.
fn read_part(file: io.File, layout: pbm.RawLayout, first: Int, end: Int) -> (List<Shelf>, u64) {
  require 0 <= first <= end <= layout.height.ceil_div(tile_side), Size.of(layout.size()) is not none
  claim if succeeds {
    result.0.size == end - first and result.0.all(shelf => shelf.fits(layout.width))
  }

  claim never panics

  step = bitmap.row_size(layout.width)
  var bytes = List.filled(min(tile_side, layout.height) * step + bitmap.slack, u8(0))
  var shelves = List<Shelf>(), checksum = u64(0)
  for i in first..end {
    count = min(tile_side, layout.height - i * tile_side)
    if file.read_at(layout.start + i * tile_side * step, edit bytes[..count * step])
        < count * step {
      fail pbm.Problem.truncated
    }

    shelves.push(Shelf(bytes, step, count, layout.width))
    checksum = checksums.add_rows(checksum, layout.width, bytes[..count * step])
  }

  (shelves, checksums.share(checksum, max(layout.height - end * tile_side, 0) * step))
}
