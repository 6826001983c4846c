// The CRC-64 of a picture's rows, by which packing compares what would be unpacked with its input.
import crc
import ./bitmap { Side }

const table = crc.Crc64.of(0xc96c_5795_d787_0f42)

// Adds some bytes to a checksum. Blank paper takes just the time to see that it's blank.
pub fn add(checksum: u64, bytes: [u8]) -> u64 {
  if is_blank(bytes) { ~share(~checksum, bytes.size) } else { crc.crc64(checksum, bytes) }
}

// The same for rows from a raw PBM, as if the spare bits at their ends were clear.
pub fn add_rows(checksum: u64, width: Side, rows: [u8]) -> u64 {
  if width % 8 == 0 or is_blank(rows) { return add(checksum, rows) }

  var sum = checksum
  for row in rows.chunks(bitmap.row_size(width)) {
    last = row[row.size - 1] & ~(u8(0xff) >> (width % 8))
    sum = crc.crc64(crc.crc64(sum, row[..row.size - 1]), [last])
  }

  sum
}

// Returns what some bytes add to the checksum of a whole picture, given their own and the number
// after them. The shares can be joined in any order, by an exclusive or.
pub fn share(checksum: u64, after: Size) -> u64 { table.combine(checksum, 0, after) }

const blank = List.filled(4096, u8(0))

fn is_blank(bytes: [u8]) -> Bool {
  for block in bytes.chunks(blank.size) {
    if block != blank[..block.size] { return false }
  }

  true
}

test "blank paper has the checksum that it would have a byte at a time" (start: u64, size: u16) {
  var bytes = List.filled(Int(size) + 1, u8(0))
  expect add(start, bytes) == crc.crc64(start, bytes)
  bytes[size] = 1
  expect add(start, bytes) == crc.crc64(start, bytes)
}

test "the shares of some bytes add up to their checksum" (before: List<u8>, after: List<u8>) {
  expect share(add(0, before), after.size) ^ share(add(0, after), 0) == add(0, before + after)
}
