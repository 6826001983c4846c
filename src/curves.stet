// A stroke as it's being fitted: a line or a circle, in floating point.
import ./fitting { Evidence }

pub data Point { x: F64, y: F64 }

pub Point is vector

pub fn Point.dot(self, other: Point) -> F64 { @x * other.x + @y * other.y }

pub fn Point.size(self) -> F64 { @dot(self).sqrt() }

// Turns a normal into the direction of travel.
pub fn Point.turned(self) -> Point { Point { x: -@y, y: @x } }

// Swaps x and y.
pub fn Point.flipped(self) -> Point { Point { x: @y, y: @x } }

// A place where ink meets paper. `side` is 1 on the side that the normal points to, and else -1.
pub data Edge { at: Point, side: F64, slack: F64 }

// The curve passes through `origin`, and bends away from its normal there. `bend` is half of the
// curvature, so a line is just a circle whose bend is 0, and a fit can pass from one to the other.
pub data Curve { origin: Point, normal: Point, bend: F64, half_width: F64 }

pub fn Curve.is_straight(self) -> Bool { @bend == 0.0 }

pub fn Curve.is_steep(self) -> Bool { @normal.x.abs() >= @normal.y.abs() }

pub fn Curve.radius(self) -> F64 { 0.5 / @bend.abs() }

pub fn Curve.center(self) -> Point { @origin - @normal * (0.5 / @bend) }

// Returns how far a point is from the middle of the stroke, toward the normal.
pub inline fn Curve.distance(self, point: Point) -> F64 {
  offset = point - @origin
  level = offset.dot(@normal) + @bend * offset.dot(offset)
  if @is_straight() {
    level
  } else {
    2.0 * level / (1.0 + (1.0 + 4.0 * @bend * level).abs().sqrt())
  }
}

// Returns the nearest point of the curve, and the normal there.
pub inline fn Curve.project(self, point: Point) -> (Point, Point) {
  slope = @normal + (point - @origin) * (2.0 * @bend)
  normal = if @is_straight() { @normal } else { slope * (1.0 / slope.size()) }
  (point - normal * @distance(point), normal)
}

// Returns how far across a line is, at a place along its axis.
pub fn Curve.across_at(self, is_steep: Bool, along: F64) -> F64 {
  (origin, normal) = if is_steep {
    (@origin, @normal)
  } else {
    (@origin.flipped(), @normal.flipped())
  }

  origin.x - (along - origin.y) * normal.y / normal.x
}

pub inline fn Curve.miss(self, edge: Edge) -> F64 { @distance(edge.at) - edge.side * @half_width }

// The parameters are a shift, a turn, the half width and the bend.
pub inline fn Curve.changed(self, change: [F64; 4]) -> Curve {
  [shift, turn, widening, bending] = change
  bend = @bend + bending
  scale = 1.0 / (1.0 + turn * turn - 4.0 * bend * shift).sqrt()
  normal = (@normal + @normal.turned() * turn) * (1.0 / (1.0 + turn * turn).sqrt())
  distance = 2.0 * shift * scale / (1.0 + (1.0 + 4.0 * bend * shift * scale * scale).sqrt())
  Curve {
    origin: @origin - normal * distance,
    normal,
    bend: bend * scale,
    half_width: @half_width + widening,
  }
}

// Adds what an edge says of the curve's parameters. A line is to stay a line.
pub inline fn Curve.weigh(self, edge: Edge, edit evidence: Evidence) {
  (x, y) = (edge.at.x - @origin.x, edge.at.y - @origin.y)
  (across, along) = (x * @normal.x + y * @normal.y, y * @normal.x - x * @normal.y)
  square = if @is_straight() { 0.0 } else { x * x + y * y }

  // This is the start of the series for `distance`, which is enough so near to the curve.
  level = across + @bend * square
  bent = @bend * level
  miss = level * (1.0 - bent + 2.0 * bent * bent) - edge.side * @half_width
  evidence.add(miss, edge.slack, along, -edge.side, square)
}
