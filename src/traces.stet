// Links thin runs of ink in successive rows. Each chain is a clear stretch of some steep stroke,
// between the places where others meet it. Flat strokes are traced in the transposed picture.
import ./bitmap { Bitmap }

// A longer run is a solid area, or a stroke that's better traced the other way.
pub const max_run = 60

// A trace notes its center once in this many rows.
pub const interval = 3

// Three centers are the fewest that give a direction and show that it holds.
const min_centers = 3

// `run` is the average length of its runs.
pub data Trace { top: Int, centers: List<F64>, run: F64 }

// A trace that reached the row above, where its run was from `start` to before `end`.
data Chain {
  top: Int,
  start: Int,
  end: Int,
  shortest: Int,
  longest: Int,
  total: Int = 0,
  centers: List<F64> = [],
}

pub fn find(picture: Bitmap) -> List<Trace> {
  var traces = List<Trace>(), above = List<Chain>(), current = List<Chain>()

  // The extra row is blank, and ends the chains that reach the bottom.
  for y in 0..=picture.height {
    // Chains are taken from the end of the list, so the leftmost goes last.
    swap(edit above, edit current)
    above.reverse()
    if y < picture.height {
      picture.each_run(y, (start, end) => {
        if end - start <= max_run {
          var chain = take_chain(edit above, edit traces, y, start, end)
          chain.add(y, start, end)
          current.push(chain)
        }
      })
    }

    while above.pop() is some(chain) { finish(edit traces, chain, y) }
  }

  traces
}

// Returns the chain that a run continues, or a new one. Chains to the left of it are finished.
inline fn take_chain(
  edit above: List<Chain>,
  edit traces: List<Trace>,
  y: Int,
  start: Int,
  end: Int,
) -> Chain {
  while above.last() is some(next) and next.start <= start + 2 {
    chain = above.pop() else break
    if chain.accepts(start, end) { return chain }
    finish(edit traces, chain, y)
  }

  Chain { top: y, start, end, shortest: end - start, longest: end - start }
}

// A run has to touch the last one, and be about as long as all the others.
fn Chain.accepts(self, start: Int, end: Int) -> Bool {
  touches = start <= @end and @start <= end
  is_aligned = (start - @start).abs() <= 2 and (end - @end).abs() <= 2
  touches and is_aligned and max(@longest, end - start) - min(@shortest, end - start) <= 2
}

fn Chain.add(edit self, y: Int, start: Int, end: Int) {
  (@start, @end) = (start, end)
  (@shortest, @longest) = (min(@shortest, end - start), max(@longest, end - start))
  @total += end - start
  if (y - @top) % interval == 0 { @centers.push(F64(start + end - 1) / 2.0) }
}

// `y` is the first row that the chain doesn't reach.
fn finish(edit traces: List<Trace>, take chain: Chain, y: Int) {
  if chain.centers.size < min_centers { return }
  run = F64(chain.total) / F64(y - chain.top)
  traces.push(Trace { top: chain.top, centers: take chain.centers, run })
}
