import ./strokes { Arc, Line, fine }

fn sketch(width: Side, height: Int, all: [Stroke]) -> List<Text> {
  var canvas = Canvas(width, all), lines = List<Text>()
  for _ in 0..height {
    canvas.draw_row()
    var line = ""
    for x in 0..width {
      line.add(if canvas.ink()[x / 8] & (u8(0x80) >> (x % 8)) != 0 { "#" } else { "." })
    }

    lines.push(line)
  }

  lines
}

test "a line and a circle are redrawn" {
  line = Line { is_steep: false, start: 8, length: 7, offset: fine, rise: 4 * fine, pen: fine / 2 }
  circle = Arc { x: 3 * fine, y: 3 * fine, radius: 3 * fine, from: 0, sweep: 32, pen: fine / 2 }

  // The pixel at (15, 5) is exactly on the line's end, and is rounded to the outside.
  expect sketch(17, 8, [:line(line), :arc(circle)]) == [
    "..###............",
    ".#...#..##.......",
    "#.....#..##......",
    "#.....#....##....",
    "#.....#......##..",
    ".#...#........#..",
    "..###............",
    ".................",
  ]
}

test "levels rise toward the middle of a stroke, and are cleared after its end" {
  line = Line {
    is_steep: true,
    start: -9,
    length: 19,
    offset: 64 * fine,
    rise: 0,
    pen: 3 * fine / 2,
  }

  var canvas = Canvas(70, [:line(line)])
  canvas.draw_row()
  expect canvas.rows[0].levels[margin + 60..margin + 69] == [0, 3, 7, 41, 45, 41, 7, 3, 0]

  for _ in 0..20 { canvas.draw_row() }
  expect canvas.rows.all(row => row == Row(70))
}

test "every level fits its bits" { expect grades.all(g => 2 * Int(g) + 1 < 1 << level_bits) }
