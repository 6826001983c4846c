// Writes and reads a list of strokes.
import leb128
import ./numbers { NumberCoder }
import ./range_coder { Channel, Decoder }
import ./strokes { Arc, FinePlace, Length, Line, Pen, Place, Radius, Stroke, fine, max_slope }

// Each kind of number has statistics of its own.
table Field | is_signed: Bool | learned_bits: Int {
  kind      | false           | 2
  row_step  | true            | 1
  column    | true            | 3
  fraction  | false           | 0
  pen       | false           | 7
  length    | false           | 2
  rise      | true            | 1
  radius    | false           | 4
  gap       | false           | 1
  bearing   | false           | 1
}

type Kind = end | flat_line | steep_line | arc

type Fields { coders: List<NumberCoder>, last_row: Int = 0 }

fn Fields.new() -> Fields {
  Fields { coders: Field.all.map(field => NumberCoder(field.learned_bits)) }
}

// Strokes can be in any order, but take the least room when they're sorted by this.
pub fn anchor_row(stroke: Stroke) -> Int {
  match stroke {
    :line(line) => if line.is_steep { line.start } else { line.offset.floor_div(fine) }
    :arc(arc) => arc.y.floor_div(fine)
  }
}

pub fn write(edit out: any Channel, all: [Stroke]) {
  var fields = Fields()
  for i, stroke in all {
    out.turn_to(i)
    match stroke {
      :line(line) => fields.put_line(edit out, line)
      :arc(arc) => fields.put_arc(edit out, arc)
    }
  }

  out.turn_to(all.size)
  fields.put(edit out, :kind, Int(Kind.end))
}

// Returns none if the input ends too soon, or has a stroke that no writer could have written.
pub fn read(edit input: Decoder) -> List<Stroke>? {
  var fields = Fields(), all = List<Stroke>()
  loop {
    kind = try Kind.all.get(try fields.get(edit input, :kind))
    all.push(match kind {
      :end => return all
      :flat_line | :steep_line => :line(try fields.get_line(edit input, kind == :steep_line))
      :arc => :arc(try fields.get_arc(edit input))
    })
  }
}

fn Fields.put_line(edit self, edit out: any Channel, line: Line) {
  @put(edit out, :kind, Int(if line.is_steep { Kind.steep_line } else { Kind.flat_line }))
  @put_start(edit out, line.is_steep, line.start, line.offset)
  @put(edit out, :pen, line.pen)
  @put(edit out, :length, line.length)
  @put(edit out, :rise, line.rise)
}

fn Fields.get_line(edit self, edit input: Decoder, is_steep: Bool) -> Line? {
  (start, offset) = try @get_start(edit input, is_steep)
  pen = try Pen.of(try @get(edit input, :pen))
  length = try Length.of(try @get(edit input, :length))
  rise = try FinePlace.of(try @get(edit input, :rise))
  if rise.abs() > max_slope * fine * length { return none }
  Line { is_steep, start, length, offset, rise, pen }
}

fn Fields.put_arc(edit self, edit out: any Channel, arc: Arc) {
  @put(edit out, :kind, Int(Kind.arc))
  @put_start(edit out, true, arc.y.floor_div(fine), arc.x)
  @put(edit out, :fraction, fine + arc.y.floor_mod(fine))
  @put(edit out, :pen, arc.pen)
  @put(edit out, :radius, arc.radius)
  @put(edit out, :gap, strokes.full_turn(arc.radius) - arc.sweep)
  @put(edit out, :bearing, arc.from)
}

fn Fields.get_arc(edit self, edit input: Decoder) -> Arc? {
  (row, x) = try @get_start(edit input, true)
  y = try FinePlace.of(row * fine + try @get(edit input, :fraction) - fine)
  pen = try Pen.of(try @get(edit input, :pen))
  radius = try Radius.of(try @get(edit input, :radius))
  turn = strokes.full_turn(radius)
  sweep = try Size.of(turn - try @get(edit input, :gap))
  from = try Size.of(try @get(edit input, :bearing))
  if from >= turn or sweep > turn { return none }
  Arc { x, y, radius, from, sweep, pen }
}

// Writes a point that's a whole number of pixels along, and a number of fine steps across.
fn Fields.put_start(edit self, edit out: any Channel, is_steep: Bool, along: Int, across: Int) {
  whole = across.floor_div(fine)
  (column, row) = if is_steep { (whole, along) } else { (along, whole) }
  @put(edit out, :row_step, row - @last_row)
  @put(edit out, :column, column)

  // Adding `fine` gives every fraction the same width, which soon costs nothing.
  @put(edit out, :fraction, fine + across.floor_mod(fine))
  @last_row = row
}

fn Fields.get_start(edit self, edit input: Decoder, is_steep: Bool) -> (Place, FinePlace)? {
  row = try Place.of(@last_row + try @get(edit input, :row_step))
  column = try Place.of(try @get(edit input, :column))
  fraction = (try @get(edit input, :fraction)) - fine
  @last_row = row
  (along, whole) = if is_steep { (row, column) } else { (column, row) }
  (along, try FinePlace.of(whole * fine + fraction))
}

fn Fields.put(edit self, edit out: any Channel, field: Field, n: Int) {
  _ = @coders[Int(field)].code(edit out, if field.is_signed { Int(leb128.zigzag(n)) } else { n })
}

// No field needs more bits than this, and it leaves room to add a few together.
type Number = Int where -(1 << 48) <= it <= 1 << 48

fn Fields.get(edit self, edit input: Decoder, field: Field) -> Number? {
  n = @coders[Int(field)].code(edit input, 0)
  if input.has_overrun() { return none }
  Number.of(if field.is_signed { leb128.from_zigzag(u64(n)) } else { n })
}
