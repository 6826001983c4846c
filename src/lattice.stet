// Evenly spaced parallel lines, as they're being fitted to the lines of a hatch.
import ./curves { Curve, Edge, Point }
import ./fitting { Evidence, Sums }
import ./following { Stretch }

// A line that was found in the picture, and which of the lattice's lines it lies on.
pub data Member { line: Stretch, index: Int }

// The lattice is measured from `frame`, which is the line that it began with. Its parameters are a
// shift and a turn from that, the half width and the spacing. As `frame` never moves, the sums can
// be kept, and each new member refines the fit in constant time.
pub type Lattice { frame: Curve, parameters: [F64; 4], sums: Sums }

// The two lines get the indexes 0 and 1.
pub fn Lattice.new(first: Stretch, second: Stretch) -> Lattice {
  var lattice = Lattice { frame: first.curve, parameters: [0.0; 4], sums: Sums() }
  lattice.add(Member { line: first, index: 0 })
  lattice.add(Member { line: second, index: 1 })
  lattice
}

pub fn Lattice.half_width(self) -> F64 { @parameters[2] }

pub fn Lattice.spacing(self) -> F64 { @parameters[3] }

inline fn Lattice.along(self, point: Point) -> F64 {
  (point.y - @frame.origin.y) * @frame.normal.x - (point.x - @frame.origin.x) * @frame.normal.y
}

// Returns how far a point is from one side of a line, or from its middle if `side` is 0.
inline fn Lattice.miss(self, point: Point, side: F64, index: Int) -> F64 {
  [shift, turn, half_width, spacing] = @parameters
  @frame.distance(point) + shift + turn * @along(point) - side * half_width - F64(index) * spacing
}

// Returns the index of the line that both ends of a stretch are within `tolerance` of.
pub fn Lattice.index_of(self, line: Stretch, tolerance: F64) -> Int? {
  index = try (@miss(line.point_at(0.5), 0.0, 0) / @spacing()).round().to_int(-(1 << 22), 1 << 22)
  is_near = [0.0, 1.0].all(end => @miss(line.point_at(end), 0.0, index).abs() < tolerance)
  if is_near { index } else { none }
}

pub fn Lattice.add(edit self, member: Member) {
  // For a straight line, these two points weigh on a fit just as all of its length would.
  weight = member.line.length().sqrt()
  for share in [0.211, 0.789] {
    for side in [-1.0, 1.0] {
      point = member.line.point_at(share) + @frame.normal * (side * member.line.curve.half_width)
      var effects = [1.0, @along(point), -side, -F64(member.index)]
      for edit effect in effects { effect *= weight }
      @sums.add(effects, @frame.distance(point) * weight)
    }
  }

  @parameters = @sums.solve()
}

// Returns which side of the lattice's line one of a member's edges is on.
inline fn Lattice.side_of(self, member: Member, edge: Edge) -> F64 {
  edge.side * if member.line.curve.normal.dot(@frame.normal) < 0.0 { -1.0 } else { 1.0 }
}

pub inline fn Lattice.edge_miss(self, member: Member, edge: Edge) -> F64 {
  @miss(edge.at, @side_of(member, edge), member.index)
}

// Adds what one of a member's edges says of the lattice.
pub inline fn Lattice.weigh(self, member: Member, edge: Edge, edit evidence: Evidence) {
  side = @side_of(member, edge)
  evidence.add(@edge_miss(member, edge), edge.slack, @along(edge.at), -side, -F64(member.index))
}

pub fn Lattice.polish(edit self, evidence: Evidence) {
  for i, change in evidence.polish() { @parameters[i] += change }
}

// Returns one of the lattice's lines.
pub fn Lattice.line(self, index: Int) -> Curve {
  [shift, turn, half_width, spacing] = @parameters
  normal = @frame.normal + @frame.normal.turned() * turn
  origin = @frame.origin + @frame.normal * (F64(index) * spacing - shift)
  Curve { origin, normal: normal * (1.0 / normal.size()), bend: 0.0, half_width }
}
