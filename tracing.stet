// Finds the pixels that a lap's line crosses.

import ./view { Grid }

// One channel of one lap, such as the brake pressure `ys[i]` at each distance `xs[i]`. A sample
// with a NaN in it is a dropout. `id` is any number by which the caller knows the lap.
pub data Lap { id: Int, xs: [F32], ys: [F32] }

// Two of these hold the index of the first sample that's at fault.
pub type Flaw = sizes_differ | infinite(Int) | goes_backward(Int)
pub data BadLap { id: Int, flaw: Flaw }

BadLap is Shown {
  fn text(self) -> Text {
    match @flaw {
      :sizes_differ => "lap {@id} doesn't have one y for each x"
      :infinite(at) => "sample {at} of lap {@id} is infinite"
      :goes_backward(at) => "sample {at} of lap {@id} has a smaller x than an earlier one"
    }
  }
}

// The rows, from `low` to `high`, that an unbroken piece of line crosses in one column.
pub data Span { column: u16, low: u16, high: u16 }

// Returns the spans from left to right. A column has several if there's a dropout inside it.
pub fn spans_of(grid: Grid, lap: Lap) -> List<Span> fails BadLap {
  Lap { id, xs, ys } = lap
  if xs.size != ys.size { fail BadLap { id, flaw: :sizes_differ } }

  var spans = List<Span>(), at: Size = 0, furthest = -F32.infinity()
  spans.reserve(grid.view.width)
  while at < xs.size {
    decreases xs.size - at

    (x, y) = (xs[at], ys[at])
    if x.is_nan() or y.is_nan() {
      at += 1
      continue
    }

    if not x.is_finite() or not y.is_finite() { fail BadLap { id, flaw: :infinite(at) } }
    if x < furthest { fail BadLap { id, flaw: :goes_backward(at) } }

    end = at + unbroken_size(xs[at..], ys[at..], grid.view.max_gap)
    trace_line(grid, xs[at..end], ys[at..end], edit spans)
    (at, furthest) = (end, xs[end - 1])
  }

  spans
}

// Counts the samples before the first dropout or flaw. The first sample has to be good.
simd fn unbroken_size(xs: [F32], ys: [F32], max_gap: F32) -> Size {
  require xs.size == ys.size, xs.size > 0
  claim 1 <= result <= xs.size

  for at in 1..xs.size {
    step = xs[at] - xs[at - 1]
    is_near = (0.0 <= step) & (step <= max_gap)
    if not (is_near & xs[at].is_finite() & ys[at].is_finite()) { return at }
  }

  xs.size
}

// Columns are traced this many at a time: one pass walks their samples, and then two more do all of
// their divisions in vectors.
const batch = 64

// Adds a span for each column that an unbroken line passes through.
simd fn trace_line(grid: Grid, xs: [F32], ys: [F32], edit spans: List<Span>) {
  require xs.size == ys.size, xs.size > 0

  first = max(grid.column_of(xs[0]), 0)
  end = min(grid.column_of(xs[xs.size - 1]) + 1, grid.view.width)
  if first >= end { return }

  // For each column of a batch: its samples' extremes, and the samples beside its right edge.
  var lows = [F32(0); batch], highs = [F32(0); batch]
  var x0 = [F32(0); batch], y0 = [F32(0); batch], x1 = [F32(0); batch], y1 = [F32(0); batch]

  // The line's y at each edge of those columns.
  var crossings = [0.0; batch + 1]
  var low_rows = [u16(0); batch], high_rows = [u16(0); batch]

  shown = grid.view
  var at = xs.partition_point(x => x < grid.starts[first])
  outside = max(at - 1, 0)
  crossings[0] = crossing(xs[outside], ys[outside], xs[at], ys[at], grid.edges[first])
  for start in first..end by batch {
    size = min(batch, end - start)
    limits = grid.starts[start + 1..start + 1 + size]
    edges = grid.edges[start + 1..start + 1 + size]
    for k in 0..size {
      var low = F32.infinity(), high = -F32.infinity()
      while at < xs.size and xs[at] < limits[k] {
        y = ys[at]
        (low, high) = (if low < y { low } else { y }, if high > y { high } else { y })
        at += 1
      }

      next = min(at, xs.size - 1)
      (lows[k], highs[k]) = (low, high)
      (x0[k], y0[k], x1[k], y1[k]) = (xs[at - 1], ys[at - 1], xs[next], ys[next])
    }

    for k in 0..size {
      crossings[k + 1] = crossing(x0[k], y0[k], x1[k], y1[k], edges[k])
    }

    for k in 0..size {
      (left, right) = (crossings[k], crossings[k + 1])
      low_rows[k] = shown.row_of(min(F64(lows[k]), min(left, right)))
      high_rows[k] = shown.row_of(max(F64(highs[k]), max(left, right)))
    }

    for k in 0..size {
      spans.push(Span { column: u16(start + k), low: low_rows[k], high: high_rows[k] })
    }

    crossings[0] = crossings[size]
  }
}

// Returns the line's y at a column's edge that lies between two samples. At either end of the line,
// both samples are the same one.
inline fn crossing(x0: F64, y0: F64, x1: F64, y1: F64, edge: F64) -> F64 {
  y = if x0 < x1 { y0 + (y1 - y0) * (edge - x0) / (x1 - x0) } else { y0 }

  // If one y is vastly larger than the other, rounding can carry the answer past the smaller.
  min(max(y, min(y0, y1)), max(y0, y1))
}
