// Fits a line or a circle to points along the middle of a stroke. It keeps only their sums, so a
// fit takes the same short time however many there are.
import ./curves { Curve, Point }

// For each point, u is how far it is along `frame`, v is how far across, and q is u * u + v * v.
pub type Moments {
  frame: Curve,
  pub readonly count: F64 = 0.0,
  half_widths: F64 = 0.0,
  sums: [F64; 3] = [0.0; 3],  // Of u, q and v.
  by_u: [F64; 3] = [0.0; 3],  // Of each of those times u.
  by_q: [F64; 3] = [0.0; 3],
}

// The frame has to be a line, and roughly a tangent to the stroke.
pub inline fn Moments.new(frame: Curve) -> Moments { Moments { frame } }

pub inline fn Moments.add(edit self, point: Point, half_width: F64) {
  offset = point - @frame.origin
  (u, q, v) = (offset.dot(@frame.normal.turned()), offset.dot(offset), offset.dot(@frame.normal))
  terms = [u, q, v]
  for i in 0..3 {
    @sums[i] += terms[i]
    @by_u[i] += terms[i] * u
    @by_q[i] += terms[i] * q
  }

  @count += 1.0
  @half_widths += half_width
}

pub type Leaning = neither | to_arc | to_line

// Returns the line that fits best, unless a circle fits better by more than chance would explain.
// With a leaning to an arc any gain at all will do, and with one to a line none will.
pub inline fn Moments.fit(self, leaning: Leaning) -> Curve {
  share = 1.0 / @count
  [u, q, v] = @sums
  (uu, uq, uv) = (@by_u[0] - u * u * share, @by_u[1] - u * q * share, @by_u[2] - u * v * share)
  (q_per_u, v_per_u) = (uq / uu, uv / uu)

  // These leave out what a line would account for.
  (qq, qv) = (@by_q[1] - q * q * share - uq * q_per_u, @by_q[2] - q * v * share - uq * v_per_u)

  // The stairs of a nearly level line can look like a slight bend, however many points there are.
  least_gain = match leaning {
    :neither => 0.35 + 0.015 * @count
    :to_arc => 0.01
    :to_line => F64.infinity()
  }

  bend = if qq > 0.0 and qv * qv > least_gain * qq { -qv / qq } else { 0.0 }
  turn = -v_per_u - bend * q_per_u
  shift = -(v + turn * u + bend * q) * share
  @frame.changed([shift, turn, @half_widths * share - @frame.half_width, bend])
}
