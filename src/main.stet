// The `ruled` command, which packs and unpacks black-and-white drawings.
import cli
import cores
import io
import system
import ./archive
import ./bitmap { Bitmap, Shelf, tile_side }
import ./checksums
import ./packing
import ./pbm { Original }

// Packs black-and-white technical drawings without loss. A file can be - for standard input or
// output.
data Options { command: Command }

type Command =
  | pack(drawing: cli.FileOrDash, packed: cli.FileOrDash, Pack)  // pack a PBM picture
  | unpack(packed: cli.FileOrDash, drawing: cli.FileOrDash)      // restore it, as a raw PBM
  | redraw(packed: cli.FileOrDash, drawing: cli.FileOrDash)      // draw just its strokes

data Pack {
  no_strokes: Bool,  // code the pixels alone, to compare sizes
}

Options is cli.Cli { command as "COMMAND" }
Pack is cli.Cli { no_strokes as "--no-strokes" }

type SameFile {}

fn pack(from: Path?, to: Path?, options: Pack) {
  original = read_picture(from, to)
  file = if options.no_strokes {
    packing.pack_without_strokes(original)
  } else {
    packing.pack(original)
  }

  io.save_or_print(to, add => add(file))
}

fn unpack(from: Path?, to: Path?) {
  file = read_input(from, to)
  packed = archive.open(file)
  io.save_or_print(to, add => {
    add(pbm.header(packed.width, packed.height))
    packed.write_rows(add)
  })
}

fn redraw(from: Path?, to: Path?) {
  file = read_input(from, to)
  packed = archive.open(file)
  io.save_or_print(to, add => {
    add(pbm.header(packed.width, packed.height))
    packed.each_redrawn_row(row => add(row))
  })
}

fn read_input(from: Path?, to: Path?) -> List<u8> {
  check_distinct(from, to)
  io.reader_or_stdin(from).read_all()
}

fn check_distinct(from: Path?, to: Path?) {
  if from is some(input) and to is some(output) and io.is_same_file(input, output) {
    fail SameFile {}
  }
}

// A raw picture in a file is read on all cores, and is never all in memory as it is in the file.
// Anything else is read whole.
fn read_picture(from: Path?, to: Path?) -> Original {
  check_distinct(from, to)
  opened = if from is some(path) { io.open(path) } else { io.open_stdin() }
  file = take opened else return pbm.parse(io.read_stdin())
  stat = file.stat()
  if stat.kind == :file {
    var head = List.filled(min(stat.size, head_size), u8(0))
    size = file.read_at(0, edit head)
    if pbm.raw_layout(head[..size]) is some(layout) { return read_raw(file, stat.size, layout) }
  }

  pbm.parse(file.into_reader().read_all())
}

// A header that's longer than this has a long comment.
const head_size = 1024

// Each core reads about this many bytes at a turn.
const turn_size = 1 << 18

fn read_raw(file: io.File, size: Size, layout: pbm.Layout) -> Original {
  if size - layout.start < layout.size() { fail pbm.Problem.truncated }
  file.read_with(at: layout.start + layout.size(), rest => pbm.check_ending(rest))

  step = bitmap.row_size(layout.width)
  rows = max(turn_size / (tile_side * step), 1) * tile_side
  tops = List.filled_by(layout.height.ceil_div(rows), i => i * rows)
  parts = cores.map(tops, top => {
    var bytes = List.filled(min(tile_side, layout.height) * step + bitmap.slack, u8(0))
    var shelves = List<Shelf>(), checksum = u64(0), end = 0
    for y in top..min(top + rows, layout.height) by tile_side {
      (start, count) = (y * step, min(tile_side, layout.height - y))
      if file.read_at(layout.start + start, edit bytes[..count * step]) < count * step {
        fail pbm.Problem.truncated
      }

      shelves.push(Shelf(bytes, step, count, layout.width))
      checksum = checksums.add_rows(checksum, layout.width, bytes[..count * step])
      end = start + count * step
    }

    (shelves, checksums.share(checksum, layout.size() - end))
  })

  var shelves = List<Shelf>(), checksum = u64(0)
  for (part, share) in take parts {
    shelves.append(part)
    checksum ^= share
  }

  Original { picture: Bitmap(layout.width, layout.height, shelves), checksum }
}

fn run(command: Command) {
  match command {
    :pack(drawing, packed, options) => pack(drawing.path(), packed.path(), options)
    :unpack(packed, drawing) => unpack(packed.path(), drawing.path())
    :redraw(packed, drawing) => redraw(packed.path(), drawing.path())
  }
}

fn report_error(exit_code: u8, message: Str) -> u8 {
  io.report(exit_code, "ruled: {system.unquoted_line(message)}")
}

fn main() -> u8 {
  options = cli.read<Options>("ruled") catch e { return cli.report(e) }
  run(options.command) catch failure {
    return match failure {
      pbm.Problem(problem) => report_error(1, "can't read the drawing: {problem.message}")
      archive.Problem(problem) => report_error(1, "can't unpack the file: {problem.message}")
      SameFile(_) => report_error(2, "the output would replace the input")
      io.Error(error) => report_error(2, "{error}")
    }
  }

  0
}
