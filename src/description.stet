// Writes and reads a list of strokes.
import leb128
import ./numbers { LearnedBits, NumberCoder }
import ./range_coder { Channel, Decoder }
import ./strokes {
  Arc, FinePlace, Hatch, Length, Line, Pen, Place, Radius, Rule, RuleIndex, Slope, Spacing, Stroke,
  fine, max_slope,
}

// Each kind of number has statistics of its own.
table Field  | is_signed: Bool | learned_bits: LearnedBits {
  kind       | false           | 2
  row_step   | true            | 1
  column     | true            | 3
  fraction   | false           | 0
  pen        | false           | 7
  length     | false           | 2
  rise       | true            | 1
  radius     | false           | 4
  gap        | false           | 1
  bearing    | false           | 1
  slope      | true            | 0
  spacing    | true            | 0
  rule_count | false           | 0
  index_step | true            | 2
  jump       | true            | 1
  drift      | true            | 2
}

type Kind = end | flat_line | steep_line | arc | flat_hatch | steep_hatch

// What has been learned from the strokes so far, which decides what the next one costs.
pub type Fields { coders: List<NumberCoder>, last_row: Place = 0, subject: Int = 0 }
  where coders.size == Field.all.size

pub fn Fields.new() -> Fields {
  Fields { coders: Field.all.map(field => NumberCoder(field.learned_bits)) }
}

// Strokes can be in any order, but take the least room when they're sorted by this.
pub fn anchor_row(stroke: Stroke) -> Int {
  match stroke {
    :line(line) => if line.is_steep { line.start } else { line.offset.floor_div(fine) }
    :arc(arc) => arc.y.floor_div(fine)
    :hatch(hatch) => if hatch.is_steep { hatch.start } else { hatch.offset.floor_div(fine) }
  }
}

// The channel's subjects count up from 0. There's one for each stroke, which for a hatch is
// followed by one for each of its rules, and a last one for the end of the list.
pub fn write(edit out: any Channel, all: [Stroke]) {
  var fields = Fields()
  for stroke in all { fields.put_stroke(edit out, stroke) }
  fields.next_subject(edit out)
  fields.put(edit out, :kind, Int(Kind.end))
}

// Returns none if the input ends too soon, or has a stroke that no writer could have written.
pub fn read(edit input: Decoder) -> List<Stroke>? {
  var fields = Fields(), all = List<Stroke>()
  loop {
    kind = try Kind.all.get(try fields.get(edit input, :kind))
    all.push(match kind {
      :end => return all
      :flat_line | :steep_line => :line(try fields.get_line(edit input, kind == :steep_line))
      :arc => :arc(try fields.get_arc(edit input))
      :flat_hatch | :steep_hatch => :hatch(try fields.get_hatch(edit input, kind == :steep_hatch))
    })
  }
}

pub fn Fields.put_stroke(edit self, edit out: any Channel, stroke: Stroke) {
  @next_subject(edit out)
  match stroke {
    :line(line) => @put_line(edit out, line)
    :arc(arc) => @put_arc(edit out, arc)
    :hatch(hatch) => @put_hatch(edit out, hatch)
  }
}

fn Fields.put_line(edit self, edit out: any Channel, line: Line) {
  @put(edit out, :kind, Int(if line.is_steep { Kind.steep_line } else { Kind.flat_line }))
  @put_start(edit out, line.is_steep, line.start, line.offset)
  @put(edit out, :pen, line.pen)
  @put(edit out, :length, line.length)
  @put(edit out, :rise, line.rise)
}

fn Fields.get_line(edit self, edit input: Decoder, is_steep: Bool) -> Line? {
  (start, offset) = try @get_start(edit input, is_steep)
  pen = try Pen.of(try @get(edit input, :pen))
  length = try Length.of(try @get(edit input, :length))
  rise = try FinePlace.of(try @get(edit input, :rise))
  if rise.abs() > max_slope * fine * length { return none }
  Line { is_steep, start, length, offset, rise, pen }
}

fn Fields.put_arc(edit self, edit out: any Channel, arc: Arc) {
  @put(edit out, :kind, Int(Kind.arc))
  @put_start(edit out, true, arc.y.floor_div(fine), arc.x)
  @put(edit out, :fraction, fine + arc.y.floor_mod(fine))
  @put(edit out, :pen, arc.pen)
  @put(edit out, :radius, arc.radius)
  @put(edit out, :gap, strokes.full_turn(arc.radius) - arc.sweep)
  @put(edit out, :bearing, arc.from)
}

fn Fields.get_arc(edit self, edit input: Decoder) -> Arc? {
  (row, x) = try @get_start(edit input, true)
  y = try FinePlace.of(row * fine + try @get(edit input, :fraction) - fine)
  pen = try Pen.of(try @get(edit input, :pen))
  radius = try Radius.of(try @get(edit input, :radius))
  turn = strokes.full_turn(radius)
  sweep = try Size.of(turn - try @get(edit input, :gap))
  from = try Size.of(try @get(edit input, :bearing))
  if from >= turn or sweep > turn { return none }
  Arc { x, y, radius, from, sweep, pen }
}

fn Fields.put_hatch(edit self, edit out: any Channel, hatch: Hatch) {
  @put(edit out, :kind, Int(if hatch.is_steep { Kind.steep_hatch } else { Kind.flat_hatch }))
  @put_start(edit out, hatch.is_steep, hatch.start, hatch.offset)
  @put(edit out, :pen, hatch.pen)
  @put(edit out, :slope, hatch.slope)
  @put(edit out, :spacing, hatch.spacing)
  @put(edit out, :rule_count, hatch.rules.size)

  var outline = Outline(hatch.start)
  for rule in hatch.rules {
    @next_subject(edit out)
    @put(edit out, :index_step, rule.index - outline.last.index)
    (field, start, end) = outline.predict(rule.index)
    @put(edit out, field, rule.start - start)
    @put(edit out, field, rule.start + rule.length - end)
    outline.add(rule)
  }
}

fn Fields.get_hatch(edit self, edit input: Decoder, is_steep: Bool) -> Hatch? {
  (start, offset) = try @get_start(edit input, is_steep)
  pen = try Pen.of(try @get(edit input, :pen))
  slope = try Slope.of(try @get(edit input, :slope))
  spacing = try Spacing.of(try @get(edit input, :spacing))
  count = try @get(edit input, :rule_count)

  var outline = Outline(start), rules = List<Rule>()
  for _ in 0..count {
    index = try RuleIndex.of(outline.last.index + try @get(edit input, :index_step))
    (field, likely_start, likely_end) = outline.predict(index)
    first = try Place.of(likely_start + try @get(edit input, field))
    length = try Length.of(likely_end - first + try @get(edit input, field))
    rule = Rule { index, start: first, length }
    outline.add(rule)
    rules.push(rule)
  }

  Hatch { is_steep, start, offset, slope, spacing, pen, rules }
}

// A hatch fills some shape, so each rule's ends usually continue the trend of the two before it.
type Outline { before: Rule, last: Rule }

fn Outline.new(start: Place) -> Outline {
  rule = Rule { index: 0, start, length: 1 }
  Outline { before: rule, last: rule }
}

// Returns the field that corrects a prediction, and the likely start and end of the next rule.
fn Outline.predict(self, index: RuleIndex) -> (Field, Int, Int) {
  (start, end) = (@last.start, @last.start + @last.length)
  if index != @last.index + 1 or @last.index != @before.index + 1 { return (:jump, start, end) }
  (:drift, 2 * start - @before.start, 2 * end - @before.start - @before.length)
}

fn Outline.add(edit self, rule: Rule) { (@before, @last) = (@last, rule) }

fn Fields.next_subject(edit self, edit out: any Channel) {
  out.turn_to(@subject)
  @subject += 1
}

// Writes a point that's a whole number of pixels along, and a number of fine steps across.
fn Fields.put_start(edit self, edit out: any Channel, is_steep: Bool, along: Int, across: Int) {
  whole = across.floor_div(fine)
  (column, row) = if is_steep { (whole, along) } else { (along, whole) }
  @put(edit out, :row_step, row - @last_row)
  @put(edit out, :column, column)

  // Adding `fine` gives every fraction the same width, which soon costs nothing.
  @put(edit out, :fraction, fine + across.floor_mod(fine))
  @last_row = row
}

fn Fields.get_start(edit self, edit input: Decoder, is_steep: Bool) -> (Place, FinePlace)? {
  row = try Place.of(@last_row + try @get(edit input, :row_step))
  column = try Place.of(try @get(edit input, :column))
  fraction = (try @get(edit input, :fraction)) - fine
  @last_row = row
  (along, whole) = if is_steep { (row, column) } else { (column, row) }
  (along, try FinePlace.of(whole * fine + fraction))
}

fn Fields.put(edit self, edit out: any Channel, field: Field, n: Int) {
  _ = @coders[Int(field)].code(edit out, if field.is_signed { Int(leb128.zigzag(n)) } else { n })
}

// No field needs more bits than this, and it leaves room to add a few together.
type Number = Int where -(1 << 48) <= it <= 1 << 48

fn Fields.get(edit self, edit input: Decoder, field: Field) -> Number? {
  n = @coders[Int(field)].code(edit input, 0)
  if input.has_overrun() { return none }
  Number.of(if field.is_signed { leb128.from_zigzag(u64(n)) } else { n })
}
