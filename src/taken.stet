// Notes roughly where the strokes that have been found run, within some rows of a picture.
import ./bands { Band }
import ./bitmap { Side }
import ./curves { Point }

// It has a bit for each square of this many pixels each way. A larger one would take in the next
// line of a fine hatch.
const cell = 2.0

// There's a spare cell on every side.
pub type Taken { top: F64, columns: Size, rows: Size, stride: Size, bytes: List<u8> }

pub fn Taken.new(width: Side, band: Band) -> Taken {
  (columns, rows) = (width / 2 + 3, (band.bottom - band.top) / 2 + 3)
  stride = columns / 8 + 2
  Taken {
    top: F64(band.top),
    columns,
    rows,
    stride,
    bytes: List.filled(stride * (rows + 1), u8(0)),
  }
}

// Returns the byte and the bit for the cell that's `lead` pixels further on than a point, each way.
inline fn Taken.find(self, point: Point, lead: F64) -> (Int, Int)? {
  (x, y) = ((point.x + lead + cell) / cell, (point.y - @top + lead + cell) / cell)
  if not (0.0 <= x < F64(@columns) and 0.0 <= y < F64(@rows)) { return none }
  (column, row) = (x.to_int_clamped(0, 1 << 32), y.to_int_clamped(0, 1 << 32))
  (row * @stride + (column >> 3), column & 7)
}

// Nothing outside its rows is ever taken.
pub inline fn Taken.has(self, point: Point) -> Bool {
  (at, bit) = @find(point, 0.0) else return false
  (@bytes[at] >> bit) & 1 == 1
}

// Takes the four cells that are nearest to a point.
pub inline fn Taken.add(edit self, point: Point) {
  (first, bit) = @find(point, -cell / 2.0) else return
  for at in [first, first + @stride] {
    @bytes.store_le16(at, @bytes.load_le16(at) | (u16(3) << bit))
  }
}

test "what's within a pixel of a point is taken, and nothing over three away" (x: u8, y: u8) {
  var taken = Taken(256, Band { top: 64, bottom: 320 })
  point = Point { x: F64(x), y: F64(y) + 64.0 }
  taken.add(point)
  for (dx, dy) in [(-1.0, -1.0), (-1.0, 1.0), (1.0, -1.0), (1.0, 1.0), (0.0, 1.0), (-1.0, 0.0)] {
    way = Point { x: dx, y: dy }
    expect taken.has(point + way * 0.9) and not taken.has(point + way * 3.1)
  }
}
