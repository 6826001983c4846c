// The `ruled` command, which packs and unpacks black-and-white drawings. This file has its command
// line and its messages. The work is done in command/, whose files are parts of this module, since
// package.stet lets no other use files.
import cli
import io
import system
import ./archive
import ./memory { Stopped }
import ./pbm
import ./tiff
import ./tiff_writer

part command/append, command/pack, command/reading, command/same_file, command/unpack

// Packs black-and-white technical drawings without loss. A file can be - for standard input or
// output.
data Options { command: Command }

type Command =
  | pack(drawing: cli.FileOrDash, packed: cli.FileOrDash, Pack)  // pack a PBM, or all of a TIFF
  | unpack(packed: cli.FileOrDash, drawing: cli.FileOrDash, Output)  // restore it, as a PBM or TIFF
  | redraw(packed: cli.FileOrDash, drawing: cli.FileOrDash, Output)  // draw just its strokes
  | info(packed: cli.FileOrDash)  // list its pages, with their sizes and resolutions

data Pack {
  append: Bool,      // add the pages after those that the packed file already has
  no_strokes: Bool,  // code the pixels alone, to compare sizes
}

data Output {
  page: Int?,  // write this page alone, counting from 1
  tiff: Bool,  // write a TIFF, as for a name that ends in .tif or .tiff
}

Options is cli.Cli { command as "COMMAND" }
Pack is cli.Cli { append as "--append", no_strokes as "--no-strokes" }
Output is cli.Cli { page as "--page N", tiff as "--tiff" }

fn Output.is_tiff(self, name: Str) -> Bool {
  lower = name.lower_ascii()
  @tiff or lower.ends_with(".tif") or lower.ends_with(".tiff")
}

fn run(command: Command) {
  match command {
    :pack(drawing, packed, options) if options.append =>
      append(drawing.path(), packed.path(), options)
    :pack(drawing, packed, options) => pack(drawing.path(), packed.path(), options)
    :unpack(packed, drawing, options) | :redraw(packed, drawing, options) => {
      view: View = if command is :redraw(_, _, _) { :strokes } else { :pixels }
      is_tiff = options.is_tiff(drawing.text())
      write_pages(view, packed.path(), drawing.path(), options.page, is_tiff)
    }
    :info(packed) => list_pages(packed.path())
  }
}

// Whether standard error leads to an ordinary file that's the command's input, or the case that it
// adds to.
fn would_spoil_by_complaining(command: Command) -> Bool {
  match command {
    :pack(drawing, packed, options) if options.append =>
      takes_errors(input_path(drawing.path())) or takes_errors(output_path(packed.path()))
    :pack(input, _, _) | :unpack(input, _, _) | :redraw(input, _, _) | :info(input) =>
      takes_errors(input_path(input.path()))
  }
}

fn report_error(exit_code: u8, message: Str) -> u8 {
  io.report(exit_code, "ruled: {system.unquoted_line(message)}")
}

fn main() -> u8 {
  // The runtime may report on a command too, so it isn't even begun.
  claim before run(command) { would_spoil_by_complaining(command) returned false }
  claim before report_error(_, _) { would_spoil_by_complaining returned false }

  options = cli.read<Options>("ruled") catch e { return cli.report(e) }
  if would_spoil_by_complaining(options.command) { return 2 }
  run(options.command) catch failure {
    return match failure {
      pbm.Problem(problem) => report_error(1, "can't read the drawing: {problem.message}")
      tiff.Refusal(refusal) => report_error(1, "can't read the TIFF: {refusal.message()}")
      archive.Problem(problem) => report_error(1, "can't unpack the file: {problem.message}")
      Stopped(stopped) => report_error(1, "can't unpack the file: {stopped.report}")
      TooLargeToUnpack(large) => {
        subject = if large.page is some(number) { "page {number}" } else { "the drawing" }
        report_error(1, "can't pack {subject}: there wouldn't be enough memory to unpack it")
      }
      CantAppend(:not_ordinary) => report_error(2, "--append needs an ordinary file to add to")
      CantAppend(:bad_file(problem)) => report_error(1, "can't add to the file: {problem.message}")
      CantAppend(:too_large(page)) => report_error(
        1,
        "can't add to the file: there wouldn't be enough memory to unpack its page {page}",
      )
      tiff_writer.TooLarge(_) => report_error(1, "can't write the TIFF: it would pass 4 GB")
      NoSuchPage(asked) => report_error(
        2,
        "there's no page {asked.number}: the file has {asked.count.with_noun("page", "pages")}",
      )
      SeveralPages(file) =>
        report_error(2, "a PBM can't hold the file's {file.count} pages: choose one with --page")
      SameFile(_) => report_error(2, "the output would replace the input")
      io.Error(error) => report_error(2, "{error}")
    }
  }

  0
}
