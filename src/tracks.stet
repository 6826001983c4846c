// Learns how far a stroke's real edge lies from its redrawn border. Each pixel that's coded there
// shows that the edge is to one side of it, so the range that the edge can be in soon gets narrow.
import ./strokes { slope_bits }

// How far something is outside a border, in the units of a slope. It's negative inside the stroke.
pub type Distance = i32 where -half_pixel <= it <= half_pixel

pub const half_pixel = 1 << (slope_bits - 1)

// A new track takes the edge to be within this of the border.
const first_doubt = half_pixel / 4

// A surprise fades away over about 2^memory_bits steps.
const memory_bits = 6

type Surprise = i32 where 0 <= it <= half_pixel << (memory_bits + 2)

// The edge is thought to be from `low` to `high`. `surprise` adds up how far outside that range it
// has lately turned out to be.
pub type Track {
  low: Distance = -first_doubt,
  high: Distance = first_doubt,
  surprise: Surprise = 0,
}

pub fn Track.new() -> Track { Track {} }

pub const opinion_count = 16

// Says whether the redrawing is likely to have a pixel wrong, and how sure that is.
pub inline fn Track.opinion(self, pixel: Distance) -> Int {
  claim 0 <= result < opinion_count

  middle = (Int(@low) + @high) >> 1
  doubt = ((Int(@high) - @low).abs() + @surprise) / 2 + 1
  sureness = u64(2 * (pixel - middle).abs() / doubt).bit_width()
  8 * Int((pixel < middle) != (pixel < 0)) + min(sureness, 7)
}

pub inline fn Track.learn(edit self, pixel: Distance, is_ink: Bool) {
  // Ink shows that the edge is further out, and paper that it's further in. Either is as likely, so
  // this has no branch.
  paper = (Int(is_ink) - 1) & (4 * half_pixel)
  var low = max(pixel - paper, @low), high = min(pixel + 4 * half_pixel - paper, @high), miss = 0

  // After a surprise, only the end that was wrong moves, so that one stray pixel does little harm.
  if low >= high {
    miss = low - high
    (low, high) = if is_ink {
      (Int(@low), pixel + (Int(pixel) - @low) * 3 / 8 + 1)
    } else {
      (pixel - (Int(@high) - pixel) * 3 / 8 - 1, Int(@high))
    }
  }

  // An edge that has been surprising is likely to move on.
  @surprise = i32(miss + @surprise - Int(@surprise).ceil_div(1 << memory_bits))
  drift = Int(@surprise) >> (memory_bits + 1)
  @low = i32((low - drift).clamp(-half_pixel, half_pixel))
  @high = i32((high + drift).clamp(-half_pixel, half_pixel))
}
