// The `ruled` command, which packs and unpacks black-and-white drawings.
import cli
import io
import system
import ./archive { Archive }
import ./group4
import ./memory { Stopped }
import ./pages { Page }
import ./pbm
import ./tiff
import ./tiff_writer

part command/append, command/pack, command/reading, command/same_file

// Packs black-and-white technical drawings without loss. A file can be - for standard input or
// output.
data Options { command: Command }

type Command =
  | pack(drawing: cli.FileOrDash, packed: cli.FileOrDash, Pack)  // pack a PBM, or all of a TIFF
  | unpack(packed: cli.FileOrDash, drawing: cli.FileOrDash, Output)  // restore it, as a PBM or TIFF
  | redraw(packed: cli.FileOrDash, drawing: cli.FileOrDash, Output)  // draw just its strokes
  | info(packed: cli.FileOrDash)  // list its pages, with their sizes and resolutions

data Pack {
  append: Bool,      // add the pages after those that the packed file already has
  no_strokes: Bool,  // code the pixels alone, to compare sizes
}

data Output {
  page: Int?,  // write this page alone, counting from 1
  tiff: Bool,  // write a TIFF, as for a name that ends in .tif or .tiff
}

Options is cli.Cli { command as "COMMAND" }
Pack is cli.Cli { append as "--append", no_strokes as "--no-strokes" }
Output is cli.Cli { page as "--page N", tiff as "--tiff" }

type NoSuchPage { number: Int, count: Size }
type SeveralPages { count: Size }

// What's written of each page.
type View = pixels | strokes

fn write_pages(view: View, from: Path?, to: Path?, wanted: Int?, is_tiff: Bool) {
  claim never panics

  file = read_packed(from, to)
  chosen = choose(pages.open(file), wanted)
  if not is_tiff and chosen.size > 1 { fail SeveralPages { count: chosen.size } }
  match view {
    :pixels => memory.rehearse_unpacking(chosen, file.size)
    :strokes => memory.rehearse_redrawing(chosen, file.size)
  }

  if is_tiff { write_tiff(view, chosen, to) } else { write_pbm(view, chosen[0], to) }
}

fn Output.is_tiff(self, name: Str) -> Bool {
  lower = name.lower_ascii()
  @tiff or lower.ends_with(".tif") or lower.ends_with(".tiff")
}

fn write_pbm(view: View, page: Page, to: Path?) {
  packed = archive.open(page.drawing)
  io.save_or_print(to, add => {
    add(pbm.header(packed.width, packed.height))
    write_rows(view, page, packed, add)
  })
}

fn write_tiff(view: View, chosen: [Page], to: Path?) {
  var layout = tiff_writer.Layout(memory.room_for_strips())
  for page in chosen {
    packed = archive.open(page.drawing)
    layout.add_page(
      packed.width,
      packed.height,
      page.tags,
      add => write_strip(view, page, packed, add),
    )
  }

  io.save_or_print(to, add => layout.write(add, (i, add_piece) => {
    write_strip(view, chosen[i], archive.open(chosen[i].drawing), add_piece)
  }))
}

fn write_strip<E>(view: View, page: Page, packed: Archive, add: fn([u8]) fails E) {
  var encoder = group4.Encoder(packed.width)
  write_rows(view, page, packed, rows => encoder.add_rows(rows, add))
  add(encoder.finish())
}

fn choose(take all: List<Page>, wanted: Int?) -> List<Page> {
  claim succeeds == (wanted is not some(number) or 1 <= number <= (old all).size)
  claim if succeeds {
    result == if wanted is some(number) { [(old all)[number - 1]] } else { old all }
  }

  number = wanted else return all
  if not (1 <= number <= all.size) { fail NoSuchPage { number, count: all.size } }
  [all[number - 1]]
}

fn write_rows<E>(view: View, page: Page, packed: Archive, add: fn([u8]) fails E) {
  match view {
    :pixels => packed.write_rows(add, is_frugal: memory.might_not_fit(page))
    :strokes => packed.each_redrawn_row(add)
  }
}

fn list_pages(from: Path?) {
  claim never panics

  file = read_packed(from, none)
  all = pages.open(file)
  memory.rehearse_opening(all, file.size)

  var listing = ""
  for i, page in all {
    packed = archive.open(page.drawing)
    listing.add("{i + 1} {packed.width} {packed.height}")
    if page.tags.resolution is some(resolution) { listing.add(" {resolution.listed()}") }
    listing.add("\n")
  }

  io.save_or_print(none, add => add(listing))
}

fn run(command: Command) {
  match command {
    :pack(drawing, packed, options) if options.append =>
      append(drawing.path(), packed.path(), options)
    :pack(drawing, packed, options) => pack(drawing.path(), packed.path(), options)
    :unpack(packed, drawing, options) => write_pages(
      :pixels,
      packed.path(),
      drawing.path(),
      options.page,
      options.is_tiff(drawing.text()),
    )
    :redraw(packed, drawing, options) => write_pages(
      :strokes,
      packed.path(),
      drawing.path(),
      options.page,
      options.is_tiff(drawing.text()),
    )
    :info(packed) => list_pages(packed.path())
  }
}

// Whether standard error leads to an ordinary file that's the command's input, or the case that it
// adds to.
fn would_spoil_by_complaining(command: Command) -> Bool {
  match command {
    :pack(drawing, packed, options) if options.append =>
      takes_errors(input_path(drawing.path())) or takes_errors(output_path(packed.path()))
    :pack(input, _, _) | :unpack(input, _, _) | :redraw(input, _, _) | :info(input) =>
      takes_errors(input_path(input.path()))
  }
}

fn report_error(exit_code: u8, message: Str) -> u8 {
  io.report(exit_code, "ruled: {system.unquoted_line(message)}")
}

fn main() -> u8 {
  // The runtime may report on a command too, so it isn't even begun.
  claim before run(command) { would_spoil_by_complaining(command) returned false }
  claim before report_error(_, _) { would_spoil_by_complaining returned false }

  options = cli.read<Options>("ruled") catch e { return cli.report(e) }
  if would_spoil_by_complaining(options.command) { return 2 }
  run(options.command) catch failure {
    return match failure {
      pbm.Problem(problem) => report_error(1, "can't read the drawing: {problem.message}")
      tiff.Refusal(refusal) => report_error(1, "can't read the TIFF: {refusal.message()}")
      archive.Problem(problem) => report_error(1, "can't unpack the file: {problem.message}")
      Stopped(stopped) => report_error(1, "can't unpack the file: {stopped.report}")
      TooLargeToUnpack(large) => {
        subject = if large.page is some(number) { "page {number}" } else { "the drawing" }
        report_error(1, "can't pack {subject}: there wouldn't be enough memory to unpack it")
      }
      CantAppend(:not_ordinary) => report_error(2, "--append needs an ordinary file to add to")
      CantAppend(:bad_file(problem)) => report_error(1, "can't add to the file: {problem.message}")
      CantAppend(:too_large(page)) => report_error(
        1,
        "can't add to the file: there wouldn't be enough memory to unpack its page {page}",
      )
      tiff_writer.TooLarge(_) => report_error(1, "can't write the TIFF: it would pass 4 GB")
      NoSuchPage(asked) => report_error(
        2,
        "there's no page {asked.number}: the file has {asked.count.with_noun("page", "pages")}",
      )
      SeveralPages(file) =>
        report_error(2, "a PBM can't hold the file's {file.count} pages: choose one with --page")
      SameFile(_) => report_error(2, "the output would replace the input")
      io.Error(error) => report_error(2, "{error}")
    }
  }

  0
}
