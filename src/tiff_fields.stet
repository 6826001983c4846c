// The structure of a TIFF: a chain of directories, one for each page, which list its fields.

// The fields that this program knows, in the order that a directory lists them.
pub table Field     | number: u16 {
  width             | 256
  height            | 257
  bits_per_sample   | 258
  compression       | 259
  photometric       | 262
  fill_order        | 266
  strip_offsets     | 273
  orientation       | 274
  samples_per_pixel | 277
  rows_per_strip    | 278
  strip_sizes       | 279
  x_resolution      | 282
  y_resolution      | 283
  group4_options    | 293
  resolution_unit   | 296
  tile_width        | 322
  tile_offsets      | 324
  child_directories | 330
}

fn Field.numbered(number: u16) -> Field? { Field.all.first_where(field => field.number == number) }

// Each type of value that TIFF or BigTIFF has. Those that aren't read still take room in the file.
// A rational is two longs.
pub table Kind    | number: u16 | size: u8 | is_read: Bool {
  byte            | 1           | 1        | true
  ascii           | 2           | 1        | false
  short           | 3           | 2        | true
  long            | 4           | 4        | true
  rational        | 5           | 8        | true
  signed_byte     | 6           | 1        | false
  undefined       | 7           | 1        | false
  signed_short    | 8           | 2        | false
  signed_long     | 9           | 4        | false
  signed_rational | 10          | 8        | false
  single          | 11          | 4        | false
  double          | 12          | 8        | false
  directory       | 13          | 4        | false
  long8           | 16          | 8        | false
  signed_long8    | 17          | 8        | false
  directory8      | 18          | 8        | false
}

fn Kind.numbered(number: u16) -> Kind? { Kind.all.first_where(kind => kind.number == number) }

pub const header_size = 8

// An entry has a field's number, the kind and the count of its values, and then their offset. If
// they take no more room than an offset does, they're there in its place.
pub const entry_size = 12
const offset_size = 4

pub table Problem   | message: Str {
  big_tiff          | "is unsupported: it's a BigTIFF"
  gray_or_color     | "is unsupported: it's gray or in color"
  tiles             | "is unsupported: it's in tiles"
  other_compression | "is unsupported: it's compressed, and not by PackBits or plain Group 4"
  child_directory   | "is unsupported: it has a child directory"
  trailing_drawing  | "has more after its last page, like a second drawing"
  no_pages          | "is damaged: it has no pages"
  looping           | "is damaged: it loops back to an earlier page, or overlaps one"
  zero_side         | "is damaged: it has a side of zero"
  outside_file      | "is damaged: data that it needs is outside the file"
  missing_field     | "is damaged: a tag that it needs is missing"
  bad_field         | "is damaged: a tag that it needs has no clear meaning"
  wrong_code        | "is damaged: it has a wrong code"
  wrong_length      | "is damaged: it has a row of the wrong length"
  too_few_rows      | "is damaged: it has too few rows"
  too_large         | "needs more memory than there is"
  long_side         | "can't be held in memory: a side over 2,147,483,647 is unsupported"
}

// Some bytes of a file, and the order of the bytes in its numbers.
pub data Numbers { bytes: [u8], is_big_endian: Bool }

pub fn Numbers.short(self, at: Int) -> u16 fails Problem {
  (if @is_big_endian { @bytes.be16(at) } else { @bytes.le16(at) }) else fail :outside_file
}

pub fn Numbers.long(self, at: Int) -> u32 fails Problem {
  (if @is_big_endian { @bytes.be32(at) } else { @bytes.le32(at) }) else fail :outside_file
}

fn Numbers.part(self, at: Size, size: Size) -> Numbers fails Problem {
  bytes = @bytes.slice(at, at + size) else fail :outside_file
  Numbers { bytes, is_big_endian: @is_big_endian }
}

// A field's values, which are all within the file.
pub type Values { kind: Kind, pub readonly count: u32, numbers: Numbers }

pub fn Values.integer(self, i: u32) -> u32 fails Problem {
  if i >= @count { fail :bad_field }
  match @kind {
    :byte => u32(@numbers.bytes.get(i) else fail :outside_file)
    :short => u32(@numbers.short(2 * Int(i)))
    :long => @numbers.long(4 * Int(i))
    else => fail :bad_field
  }
}

// `entries` has the bytes of all its entries, and `places` has where each known field's is among
// them. `next` is the place of the next directory, or 0 after the last.
pub type Directory {
  file: Numbers,
  start: u32,
  entries: Numbers,
  places: Map<Field, Size>,
  pub readonly size: u32,
  pub readonly next: u32,
} where size > 0

pub fn Directory.at(file: Numbers, start: u32) -> Directory fails Problem {
  // The entries come after their count, and before the next directory's offset.
  (first, length) = (Int(start) + 2, Int(file.short(start)) * entry_size)
  (entries, next) = (file.part(first, length), file.long(first + length))
  size = u32(2 + length + offset_size)
  Directory { file, start, entries, places: index_fields(entries), size, next }
}

fn index_fields(entries: Numbers) -> Map<Field, Size> fails Problem {
  var places = Map<Field, Size>()
  for at in 0..entries.bytes.size by entry_size {
    field = Field.numbered(entries.short(at)) else continue
    earliest = places.get_or_insert(field, at)
    check_entry(field, entries.part(at, entry_size), entries.part(earliest, entry_size))
  }

  places
}

// Refuses an entry whose page can't be kept, whether or not its field is ever asked for.
fn check_entry(field: Field, entry: Numbers, earliest: Numbers) fails Problem {
  // Child directories aren't in the chain, so their pictures would be lost.
  if field == :child_directories { fail :child_directory }
  if entry != earliest { fail :bad_field }
}

// Returns the place after the last byte of the directory and of all its values, known or not, apart
// from any that run out of the file.
pub fn Directory.end(self) -> Size fails Problem {
  var end: Size = Int(@start) + @size
  for at in 0..@entries.bytes.size by entry_size {
    entry = @entries.part(at, entry_size)
    kind = Kind.numbered(entry.short(2)) else continue
    size = Int(entry.long(4)) * kind.size
    after = entry.long(8) + size
    if size > offset_size and after <= @file.bytes.size { end = max(end, after) }
  }

  end
}

pub fn Directory.has(self, field: Field) -> Bool { @places.has(field) }

// Only a field that's asked for is looked at, so the others may be broken.
pub fn Directory.values(self, field: Field) -> Values fails Problem {
  at = @places.get(field) else fail :missing_field
  entry = @entries.part(at, entry_size)
  kind = Kind.numbered(entry.short(2)) else fail :bad_field
  if not kind.is_read { fail :bad_field }

  count = entry.long(4)
  size = Int(count) * kind.size
  numbers = if size <= offset_size { entry.part(8, size) } else { @file.part(entry.long(8), size) }
  Values { kind, count, numbers }
}

// Returns a field's only value.
pub fn Directory.integer(self, field: Field) -> u32 fails Problem {
  values = @values(field)
  if values.count != 1 { fail :bad_field }
  values.integer(0)
}

pub fn Directory.integer_or(self, field: Field, default: u32) -> u32 fails Problem {
  if @has(field) { @integer(field) } else { default }
}

// Returns a field's only value, as a numerator and a denominator.
pub fn Directory.rational(self, field: Field) -> (u32, u32) fails Problem {
  values = @values(field)
  if values.count != 1 { fail :bad_field }
  if values.kind != :rational { return (values.integer(0), 1) }
  (values.numbers.long(0), values.numbers.long(4))
}
