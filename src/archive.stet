// The format of a packed drawing:
//
//   4 bytes   "RDC1"
//   varints   the width and the height, in LEB128
//   the body  one range-coded stream, which has the strokes and then the pixels
//   4 bytes   the CRC-32 of all that came before, lowest byte first
import crc
import leb128
import ./bitmap { Bitmap, Side }
import ./description
import ./pixels { RowCoder }
import ./range_coder { Channel, Decoder, Encoder }
import ./strokes { Stroke }

const signature = "RDC1"
const checksum_size = 4

pub table Problem | message: Str {
  not_packed      | "it isn't a packed drawing"
  damaged         | "it's damaged"
}

// Any strokes will do, since they only affect the size.
pub fn encode(picture: Bitmap, strokes: [Stroke]) -> List<u8> {
  var encoder = Encoder(), coder = RowCoder(picture.width, strokes)
  description.write(edit encoder, strokes)
  for y in 0..picture.height { coder.code_row(edit encoder, picture.row(y)) }
  seal(picture.width, picture.height, encoder.finish())
}

fn seal(width: Side, height: Side, body: [u8]) -> List<u8> {
  var file = copy signature.bytes
  leb128.put(edit file, u64(width))
  leb128.put(edit file, u64(height))
  file.extend(body)
  file.put_le32(crc.crc32(0, file))
  file
}

// A packed drawing whose checksum is right, and which has been read as far as its pixels.
pub type Archive {
  pub readonly width: Side,
  pub readonly height: Side,
  pub readonly strokes: List<Stroke>,
  decoder: Decoder,
}

pub fn open(file: [u8]) -> Archive fails Problem {
  claim never panics
  claim if succeeds {
    file.size >= 8 and file.le32(file.size - 4) == crc.crc32(0, file[..file.size - 4])
  }

  if not file.starts_with(signature) { fail :not_packed }
  if file.size < signature.size + checksum_size { fail :damaged }
  content = file[..file.size - checksum_size]
  if crc.crc32(0, content) != file.load_le32(content.size) { fail :damaged }

  var at = Int(signature.size)
  width = read_side(content, edit at) else fail :damaged
  height = read_side(content, edit at) else fail :damaged
  var decoder = Decoder(content[at..])
  strokes = description.read(edit decoder) else fail :damaged
  Archive { width, height, strokes, decoder }
}

fn read_side(content: [u8], edit at: Int) -> Side? { Side.of(try leb128.read(content, edit at)) }

// Passes on each row's pixels, from the top. Only a few rows are ever in memory.
pub fn Archive.each_row<E>(self, visit: fn(Int, [u8]) fails E) fails Problem | E {
  var decoder = @decoder, coder = RowCoder(@width, @strokes)
  unknown = List.filled(bitmap.stride(@width), u8(0))
  for y in 0..@height {
    coder.code_row(edit decoder, unknown)
    if decoder.has_overrun() { fail Problem.damaged }
    visit(y, coder.row())
  }

  if not decoder.is_at_end() { fail Problem.damaged }
}
