import ./range_coder { Encoder }
import ./samples

fn encode(all: [Stroke]) -> List<u8> {
  var encoder = Encoder()
  write(edit encoder, all)
  encoder.finish()
}

fn decode(encoded: [u8]) -> List<Stroke>? {
  var decoder = Decoder(encoded)
  read(edit decoder)
}

test "any strokes are read as they were written" (all: List<Stroke>, seed: u32) {
  mixed = all + samples.stray_strokes(seed)
  expect decode(encode(mixed)) == mixed
}

test "a description that's cut short is refused" (seed: u32) {
  encoded = encode(samples.stray_strokes(seed))
  for size in 0..encoded.size { expect decode(encoded[..size]) is none }
}

test "a damaged description never crashes the reader" (seed: u32, at: u8, byte: u8) {
  var encoded = encode(samples.stray_strokes(seed))
  encoded[Int(at) % encoded.size] = byte
  expect (decode(encoded) else []).size <= encoded.size * 8
}

test "even a stroke that repeats takes some room" {
  line = Line { is_steep: true, start: 0, length: 1, offset: 0, rise: 0, pen: 1 }
  expect encode(List.filled(800, Stroke.line(line))).size > 100
}

test "a hatch that fills a triangle takes a bit or two for each rule" {
  rules = List.filled_by(200, i => Rule { index: i, start: 900 - 3 * i, length: 20 + 7 * i })
  hatch = Hatch {
    is_steep: true,
    start: 900,
    offset: 77,
    slope: 1000,
    spacing: 9 << 20,
    pen: 40,
    rules,
  }

  encoded = encode([:hatch(hatch)])
  expect encoded.size < 60 and decode(encoded) == [Stroke.hatch(hatch)]
}
