// Finds the pages of a TIFF, and what each says about itself.
import ./bitmap { Side }
import ./tags { Resolution, Tags, Unit }
import ./tiff_ending
import ./tiff_fields { Directory, Numbers, Problem, Values }

// Pages are counted from 1. There's none for a problem with the whole file.
pub data Refusal { page: Int?, problem: Problem }

pub fn Refusal.message(self) -> Text {
  subject = if @page is some(number) { "page {number}" } else { "the file" }
  "{subject} {@problem.message}"
}

// The numbers are TIFF's.
pub table Compression | number: u16 {
  uncompressed        | 1
  group4              | 4
  pack_bits           | 32_773
}

// A page whose strips haven't been looked at yet.
pub data TiffPage {
  file: [u8],
  width: Side,
  height: Side,
  tags: Tags,
  compression: Compression,
  may_leave_group4: Bool,
  is_zero_black: Bool,
  is_reversed: Bool,
  rows_per_strip: Side,
  offsets: Values,
  sizes: Values,
}

pub fn TiffPage.strip(self, number: u32) -> [u8] fails Problem {
  (start, size) = @place_of_strip(number)
  @file.slice(start, start + size) else fail :outside_file
}

// Returns where a strip is said to start, and its size.
pub fn TiffPage.place_of_strip(self, number: u32) -> (Int, Int) fails Problem {
  if number >= @listed_strips() { fail :too_few_rows }
  (Int(@offsets.integer(number)), Int(@sizes.integer(number)))
}

// A page may list more strips than its rows need.
pub fn TiffPage.listed_strips(self) -> u32 { min(@offsets.count, @sizes.count) }
pub fn TiffPage.needed_strips(self) -> Int { @height.ceil_div(@rows_per_strip) }

pub fn is_tiff(head: [u8]) -> Bool {
  head.starts_with("II*\u{0}") or head.starts_with("MM\u{0}*") or is_big_tiff(head)
}

pub fn is_big_tiff(head: [u8]) -> Bool {
  head.starts_with("II+\u{0}") or head.starts_with("MM\u{0}+")
}

pub fn pages(bytes: [u8]) -> List<TiffPage> fails Refusal {
  claim never panics
  claim terminates
  claim if succeeds { result.size > 0 }

  if is_big_tiff(bytes) { fail Refusal { page: none, problem: :big_tiff } }
  file = Numbers { bytes, is_big_endian: bytes.starts_with("MM") }
  var at = file.long(4) catch problem { fail Refusal { page: none, problem } }
  if at == 0 { fail Refusal { page: none, problem: :no_pages } }

  // Directories that take more room than the file has must overlap. Reading those could take a time
  // that grows with the square of its size.
  var all = List<TiffPage>(), seen = Set<u32>(), room = Int(bytes.size)
  var end: Size = 0
  while at != 0 {
    decreases room

    number = all.size + 1
    {
      directory = Directory.at(file, at)
      if not seen.add(at) or directory.size > room { fail Problem.looping }
      all.push(page_of(bytes, directory))
      (at, room, end) = (directory.next, room - directory.size, max(end, directory.end()))
    } catch problem {
      fail Refusal { page: number, problem }
    }
  }

  // A drawing that follows the TIFF would be lost.
  if tiff_ending.has_drawing_after(bytes, end, all) {
    fail Refusal { page: none, problem: :trailing_drawing }
  }

  all
}

fn page_of(file: [u8], directory: Directory) -> TiffPage fails Problem {
  if not is_bilevel(directory) { fail :gray_or_color }
  if directory.has(:tile_width) or directory.has(:tile_offsets) { fail :tiles }
  method = directory.integer_or(:compression, 1)
  compression =
    Compression.all.first_where(each => each.number == method) else fail :other_compression

  (width, height) = (directory.integer(:width), directory.integer(:height))
  if width == 0 or height == 0 { fail :zero_side }
  fill_order = directory.integer_or(:fill_order, 1)
  if fill_order is not 1 | 2 { fail :bad_field }
  TiffPage {
    file,
    width: Side.of(width) else fail :long_side,
    height: Side.of(height) else fail :long_side,
    tags: Tags {
      orientation: u16.of(directory.integer_or(:orientation, 1)) else fail :bad_field,
      resolution: resolution_of(directory),
    },
    compression,
    may_leave_group4: (directory.integer_or(:group4_options, 0) catch _ { 0 }) & 2 != 0,
    is_zero_black: directory.integer(:photometric) == 1,
    is_reversed: fill_order == 2,
    rows_per_strip: Side.of(min(directory.integer_or(:rows_per_strip, height), height))
      else fail :bad_field,
    offsets: directory.values(:strip_offsets),
    sizes: directory.values(:strip_sizes),
  }
}

fn is_bilevel(directory: Directory) -> Bool fails Problem {
  directory.integer_or(:samples_per_pixel, 1) == 1
    and directory.integer_or(:photometric, 0) <= 1
    and (not directory.has(:bits_per_sample) or directory.values(:bits_per_sample).integer(0) == 1)
}

fn resolution_of(directory: Directory) -> Resolution? fails Problem {
  if not directory.has(:x_resolution) or not directory.has(:y_resolution) { return none }
  (x, y) = (directory.rational(:x_resolution), directory.rational(:y_resolution))
  (across, down) = (try tags.fraction(x.0, x.1), try tags.fraction(y.0, y.1))
  unit = directory.integer_or(:resolution_unit, Unit.inch.number)
  Resolution { across, down, unit: Unit.numbered(unit) else fail :bad_field }
}
