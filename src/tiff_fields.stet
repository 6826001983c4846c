// The structure of a TIFF: a chain of directories, one for each page, which list its fields.

// The fields that this program knows, in the order that a directory lists them.
pub table Field     | number: u16 {
  width             | 256
  height            | 257
  bits_per_sample   | 258
  compression       | 259
  photometric       | 262
  fill_order        | 266
  strip_offsets     | 273
  orientation       | 274
  samples_per_pixel | 277
  rows_per_strip    | 278
  strip_sizes       | 279
  x_resolution      | 282
  y_resolution      | 283
  group4_options    | 293
  resolution_unit   | 296
  tile_width        | 322
  tile_offsets      | 324
}

// This tag leads to directories that aren't in the chain, whose pictures would be lost.
const children_tag = 330

// The types of value that they have. A rational is two longs.
pub table Kind | number: u16 | size: u8 {
  byte         | 1           | 1
  short        | 3           | 2
  long         | 4           | 4
  rational     | 5           | 8
}

// Returns the size of a value of any type, or 0 for a type that neither TIFF nor BigTIFF has.
table value_size(kind: u16) -> u8 {
  1 or 2 or 6 or 7                => 1
  3 or 8                          => 2
  4 or 9 or 11 or 13              => 4
  5 or 10 or 12 or 16 or 17 or 18 => 8
  else                            => 0
}

pub const header_size = 8
pub const entry_size = 12

pub table Problem   | message: Str {
  big_tiff          | "is unsupported: it's a BigTIFF"
  gray_or_color     | "is unsupported: it's gray or in color"
  tiles             | "is unsupported: it's in tiles"
  other_compression | "is unsupported: it's compressed, and not by PackBits or plain Group 4"
  child_directory   | "is unsupported: it has a child directory"
  trailing_drawing  | "has more after its last page, like a second drawing"
  no_pages          | "is damaged: it has no pages"
  looping           | "is damaged: it loops back to an earlier page, or overlaps one"
  zero_side         | "is damaged: it has a side of zero"
  outside_file      | "is damaged: data that it needs is outside the file"
  missing_field     | "is damaged: a tag that it needs is missing"
  bad_field         | "is damaged: a tag that it needs has no clear meaning"
  wrong_code        | "is damaged: it has a wrong code"
  wrong_length      | "is damaged: it has a row of the wrong length"
  too_few_rows      | "is damaged: it has too few rows"
  too_large         | "needs more memory than there is"
  long_side         | "can't be held in memory: a side over 2,147,483,647 is unsupported"
}

// Some bytes of a file, and the order of the bytes in its numbers.
pub data Numbers { bytes: [u8], is_big_endian: Bool }

pub fn Numbers.short(self, at: Int) -> u16 fails Problem {
  (if @is_big_endian { @bytes.be16(at) } else { @bytes.le16(at) }) else fail :outside_file
}

pub fn Numbers.long(self, at: Int) -> u32 fails Problem {
  (if @is_big_endian { @bytes.be32(at) } else { @bytes.le32(at) }) else fail :outside_file
}

fn Numbers.part(self, at: Size, size: Size) -> Numbers fails Problem {
  bytes = @bytes.slice(at, at + size) else fail :outside_file
  Numbers { bytes, is_big_endian: @is_big_endian }
}

// A field's values, which are all within the file.
pub type Values { kind: Kind, pub readonly count: u32, numbers: Numbers }

pub fn Values.integer(self, i: u32) -> u32 fails Problem {
  if i >= @count { fail :bad_field }
  match @kind {
    :byte => u32(@numbers.bytes.get(i) else fail :outside_file)
    :short => u32(@numbers.short(2 * Int(i)))
    :long => @numbers.long(4 * Int(i))
    :rational => fail :bad_field
  }
}

// `entries` has the place of each known field's entry. `next` is the place of the next directory,
// or 0 after the last. `end` is the place after the last byte of the directory and of all its
// values, known or not, apart from any that run out of the file.
pub type Directory {
  file: Numbers,
  entries: Map<Field, Size>,
  pub readonly size: u32,
  pub readonly next: u32,
  pub readonly end: Size,
} where size > 0

pub fn Directory.at(file: Numbers, start: u32) -> Directory fails Problem {
  count = Int(file.short(start))
  first = Int(start) + 2
  next = file.long(first + count * entry_size)
  size = u32(6 + count * entry_size)
  var entries = Map<Field, Size>(), end: Size = Int(start) + size
  for i in 0..count {
    at = first + i * entry_size
    length = Int(file.long(at + 4)) * value_size(file.short(at + 2))
    after = file.long(at + 8) + length
    if length > 4 and after <= file.bytes.size { end = max(end, after) }

    number = file.short(at)
    if number == children_tag { fail :child_directory }
    field = Field.all.first_where(each => each.number == number) else continue
    earlier = entries.get_or_insert(field, at)
    if file.part(earlier, entry_size) != file.part(at, entry_size) { fail :bad_field }
  }

  Directory { file, entries, size, next, end }
}

pub fn Directory.has(self, field: Field) -> Bool { @entries.has(field) }

// Only a field that's asked for is looked at, so the others may be broken.
pub fn Directory.values(self, field: Field) -> Values fails Problem {
  at = @entries.get(field) else fail :missing_field
  entry = @file.part(at, entry_size)
  (number, count) = (entry.short(2), entry.long(4))
  kind = Kind.all.first_where(each => each.number == number) else fail :bad_field
  size = Int(count) * kind.size
  numbers = if size <= 4 { entry.part(8, size) } else { @file.part(entry.long(8), size) }
  Values { kind, count, numbers }
}

// Returns a field's only value.
pub fn Directory.integer(self, field: Field) -> u32 fails Problem {
  values = @values(field)
  if values.count != 1 { fail :bad_field }
  values.integer(0)
}

pub fn Directory.integer_or(self, field: Field, default: u32) -> u32 fails Problem {
  if @has(field) { @integer(field) } else { default }
}

// Returns a field's only value, as a numerator and a denominator.
pub fn Directory.rational(self, field: Field) -> (u32, u32) fails Problem {
  values = @values(field)
  if values.count != 1 { fail :bad_field }
  if values.kind != :rational { return (values.integer(0), 1) }
  (values.numbers.long(0), values.numbers.long(4))
}
