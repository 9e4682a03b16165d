// Finds the pixels that a lap's line crosses.

import ./view { Grid }

// One channel of one lap, such as the brake pressure `ys[i]` at each distance `xs[i]`. A sample
// with a NaN in it is a dropout. `id` is any number by which the caller knows the lap.
pub data Lap { id: Int, xs: [F32], ys: [F32] }

// Two of these hold the index of the first sample that's at fault.
pub type Flaw = sizes_differ | infinite(Int) | goes_backward(Int)
pub data BadLap { id: Int, flaw: Flaw }

BadLap is Shown {
  fn text(self) -> Text {
    match @flaw {
      :sizes_differ => "lap {@id} doesn't have one y for each x"
      :infinite(at) => "sample {at} of lap {@id} is infinite"
      :goes_backward(at) => "sample {at} of lap {@id} has a smaller x than an earlier one"
    }
  }
}

// The rows, from `low` to `high`, that an unbroken piece of line crosses in one column.
pub data Span { column: u16, low: u16, high: u16 }

// Returns the spans from left to right. A column has several if there's a dropout inside it.
pub fn spans_of(grid: Grid, lap: Lap) -> List<Span> fails BadLap {
  Lap { id, xs, ys } = lap
  if xs.size != ys.size { fail BadLap { id, flaw: :sizes_differ } }

  var spans = List<Span>(), at: Size = 0, furthest = -F32.infinity()
  while at < xs.size {
    decreases xs.size - at

    (x, y) = (xs[at], ys[at])
    if x.is_nan() or y.is_nan() {
      at += 1
      continue
    }

    if not x.is_finite() or not y.is_finite() { fail BadLap { id, flaw: :infinite(at) } }
    if x < furthest { fail BadLap { id, flaw: :goes_backward(at) } }

    end = at + unbroken_size(xs[at..], ys[at..], grid.view.max_gap)
    trace_line(grid, xs[at..end], ys[at..end], edit spans)
    (at, furthest) = (end, xs[end - 1])
  }

  spans
}

// Counts the samples before the first dropout or flaw. The first sample has to be good.
fn unbroken_size(xs: [F32], ys: [F32], max_gap: F32) -> Size {
  require xs.size == ys.size, xs.size > 0
  claim 1 <= result <= xs.size

  for at in 1..xs.size {
    step = xs[at] - xs[at - 1]
    if not (0.0 <= step <= max_gap and xs[at].is_finite() and ys[at].is_finite()) { return at }
  }

  xs.size
}

// Adds a span for each column that an unbroken line passes through.
fn trace_line(grid: Grid, xs: [F32], ys: [F32], edit spans: List<Span>) {
  require xs.size == ys.size, xs.size > 0

  first = max(grid.column_of(xs[0]), 0)
  last = min(grid.column_of(xs[xs.size - 1]), grid.view.width - 1)
  if first > last { return }

  var at = xs.partition_point(x => x < grid.starts[first])
  var entry = if at == 0 { F64(ys[0]) } else { crossing(xs, ys, at, grid.edges[first]) }
  for column in first..=last {
    var low = entry, high = entry
    while at < xs.size and xs[at] < grid.starts[column + 1] {
      (low, high) = (min(low, F64(ys[at])), max(high, F64(ys[at])))
      at += 1
    }

    if at < xs.size {
      entry = crossing(xs, ys, at, grid.edges[column + 1])
      (low, high) = (min(low, entry), max(high, entry))
    }

    spans.push(Span {
      column: u16(column),
      low: grid.view.row_of(low),
      high: grid.view.row_of(high),
    })
  }
}

// Returns the line's y at a column's edge, which lies between sample `at` and the one before it.
fn crossing(xs: [F32], ys: [F32], at: Int, edge: F64) -> F64 {
  (x0, x1, y0, y1) = (F64(xs[at - 1]), F64(xs[at]), F64(ys[at - 1]), F64(ys[at]))

  // If one y is vastly larger than the other, rounding can carry the answer past the smaller.
  (y0 + (y1 - y0) * (edge - x0) / (x1 - x0)).clamp(min(y0, y1), max(y0, y1))
}
