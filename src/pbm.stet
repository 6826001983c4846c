// Reads and writes Netpbm's format for one-bit pictures.
import ./bitmap { Bitmap, Side }
import ./checksums

pub table Problem | message: Str {
  not_pbm         | "it isn't a PBM picture"
  bad_size        | "its width and height have to be from 1 to 2,147,483,647"
  truncated       | "it ends before its last pixel"
  bad_pixel       | "it has a pixel that isn't 0 or 1"
  trailing_data   | "there's more after its last pixel, and a file can hold only one drawing"
}

pub const whitespace = ascii_set(" \t\n\r\u{b}\u{c}")
const line_ends = ascii_set("\n\r")
const digits = ascii_set("0123456789")

// A drawing as it was read. `checksum` is the CRC-64 of the rows that unpacking has to give back.
// It's taken from the input and not from the tiles, so it shows up any slip in making those.
pub data Original { picture: Bitmap, checksum: u64 }

fn Original.of_rows(width: Side, height: Side, rows: [u8]) -> Original {
  require rows.size == bitmap.row_size(width) * height

  checksum = checksums.add_rows(0, width, rows)
  Original { picture: Bitmap.of_rows(width, height, rows), checksum }
}

// Whether some bytes begin with a picture's signature, and then whitespace.
pub fn is_pbm(head: [u8]) -> Bool { head is ['P', '1' | '4', next, ..] and whitespace.has(next) }

// Reads a raw (P4) or plain (P1) picture.
pub fn parse(input: [u8]) -> Original fails Problem {
  claim never panics

  is_raw = input.starts_with("P4")
  if not is_raw and not input.starts_with("P1") { fail :not_pbm }
  if not is_raw {
    (width, height, rest) = parse_sides(input)
    return parse_plain(rest, width, height)
  }

  layout = parse_layout(input)
  (rows, size) = (input[layout.start..], layout.size())
  if rows.size < size { fail :truncated }
  check_ending(rows[size..])
  Original.of_rows(layout.width, layout.height, rows[..size])
}

// A raw picture's rows begin at `start`.
pub data RawLayout { width: Side, height: Side, start: Size }

// Returns the number of bytes in its rows.
pub fn RawLayout.size(self) -> Int { bitmap.row_size(@width) * @height }

// Returns the layout of a raw picture from its first bytes, if they have all of a valid header.
pub fn raw_layout(head: [u8]) -> RawLayout? {
  if not head.starts_with("P4") { return none }
  parse_layout(head) catch _ { none }
}

// Checks some of what follows a raw picture's last row.
pub fn check_ending(bytes: [u8]) fails Problem {
  if bytes.skip(0, whitespace) < bytes.size { fail :trailing_data }
}

// Returns what comes before the rows of a raw picture.
pub fn header(width: Side, height: Side) -> Text { "P4\n{width} {height}\n" }

// Returns the number at the start of the input, and what follows it.
fn parse_side(input: [u8]) -> (Side, [u8]) fails Problem {
  text = skip_blanks(input)
  if text.is_empty() { fail :truncated }
  end = text.skip(0, digits)
  number = text[..end].parse_digits(10) else fail :bad_size
  side = Side.of(number) else fail :bad_size
  (side, text[end..])
}

// Returns the width and the height, and what follows them.
fn parse_sides(input: [u8]) -> (Side, Side, [u8]) fails Problem {
  require input.size >= 2

  (width, after_width) = parse_side(input[2..])
  (height, rest) = parse_side(after_width)
  (width, height, rest)
}

fn parse_layout(input: [u8]) -> RawLayout fails Problem {
  require input.size >= 2

  // Just one whitespace character ends the header, as the first pixels may look like another.
  (width, height, after_sides) = parse_sides(input)
  rest = skip_comment(after_sides)
  separator = rest.first() else fail :truncated
  if not whitespace.has(separator) { fail :bad_size }
  RawLayout { width, height, start: input.size - rest.size + 1 }
}

fn parse_plain(input: [u8], width: Side, height: Side) -> Original fails Problem {
  // This comes first so that a short file can't ask for a lot of memory.
  if input.size < width * height { fail :truncated }

  row_size = bitmap.row_size(width)
  var rows = List.filled(row_size * height, u8(0)), rest = input
  for y in 0..height {
    for x in 0..width {
      rest = skip_blanks(rest)
      pixel = rest.first() else fail :truncated
      if pixel is not '0' | '1' { fail :bad_pixel }
      if pixel == '1' { rows[y * row_size + x / 8] |= u8(0x80) >> (x % 8) }
      rest = rest[1..]
    }
  }

  if not skip_blanks(rest).is_empty() { fail :trailing_data }
  Original.of_rows(width, height, rows)
}

// Skips whitespace and comments.
fn skip_blanks(input: [u8]) -> [u8] {
  var rest = input
  loop {
    rest = rest[rest.skip(0, whitespace)..]
    if not rest.starts_with("#") { return rest }
    rest = skip_comment(rest)
  }
}

// Skips a comment if there is one, but not the line ending after it.
fn skip_comment(input: [u8]) -> [u8] {
  if input.starts_with("#") { input[input.find_in_or_end(line_ends)..] } else { input }
}
