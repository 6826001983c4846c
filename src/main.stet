// The `ruled` command, which packs and unpacks black-and-white drawings.
import cli
import io
import system
import ./archive
import ./packing
import ./pbm

// Packs black-and-white technical drawings without loss. A file can be - for standard input or
// output.
data Options { command: Command }

type Command =
  | pack(drawing: cli.FileOrDash, packed: cli.FileOrDash, Pack)  // pack a PBM picture
  | unpack(packed: cli.FileOrDash, drawing: cli.FileOrDash)      // restore it, as a raw PBM
  | redraw(packed: cli.FileOrDash, drawing: cli.FileOrDash)      // draw just its strokes

data Pack {
  no_strokes: Bool,  // code the pixels alone, to compare sizes
}

Options is cli.Cli { command as "COMMAND" }
Pack is cli.Cli { no_strokes as "--no-strokes" }

type SameFile {}

fn pack(from: Path?, to: Path?, options: Pack) {
  picture = pbm.parse(read_input(from, to))
  file = if options.no_strokes {
    packing.pack_without_strokes(picture)
  } else {
    packing.pack(picture)
  }

  io.save_or_print(to, add => add(file))
}

fn unpack(from: Path?, to: Path?) {
  file = read_input(from, to)
  packed = archive.open(file)
  io.save_or_print(to, add => {
    add(pbm.header(packed.width, packed.height))
    packed.write_rows(add)
  })
}

fn redraw(from: Path?, to: Path?) {
  file = read_input(from, to)
  packed = archive.open(file)
  io.save_or_print(to, add => {
    add(pbm.header(packed.width, packed.height))
    packed.each_redrawn_row(row => add(row))
  })
}

// Reads the input, unless the output would replace it.
fn read_input(from: Path?, to: Path?) -> List<u8> {
  if from is some(input) and to is some(output) and io.is_same_file(input, output) {
    fail SameFile {}
  }

  io.reader_or_stdin(from).read_all()
}

fn run(command: Command) {
  match command {
    :pack(drawing, packed, options) => pack(drawing.path(), packed.path(), options)
    :unpack(packed, drawing) => unpack(packed.path(), drawing.path())
    :redraw(packed, drawing) => redraw(packed.path(), drawing.path())
  }
}

fn report_error(exit_code: u8, message: Str) -> u8 {
  io.report(exit_code, "ruled: {system.unquoted_line(message)}")
}

fn main() -> u8 {
  options = cli.read<Options>("ruled") catch e { return cli.report(e) }
  run(options.command) catch failure {
    return match failure {
      pbm.Problem(problem) => report_error(1, "can't read the drawing: {problem.message}")
      archive.Problem(problem) => report_error(1, "can't unpack the file: {problem.message}")
      SameFile(_) => report_error(2, "the output would replace the input")
      io.Error(error) => report_error(2, "{error}")
    }
  }

  0
}
