// Finds the pixels that a lap's line crosses.

import masks

import ./view { Grid, lanes }

// One channel of one lap, such as the brake pressure `ys[i]` at each distance `xs[i]`. A sample
// with a NaN in it is a dropout. `id` is any number by which the caller knows the lap.
pub data Lap { id: Int, xs: [F32], ys: [F32] }

// Two of these hold the index of the first sample that's at fault.
pub type Flaw = sizes_differ | infinite(Int) | goes_backward(Int)
pub data BadLap { id: Int, flaw: Flaw }

BadLap is Shown {
  fn text(self) -> Text {
    match @flaw {
      :sizes_differ => "lap {@id} doesn't have one y for each x"
      :infinite(at) => "sample {at} of lap {@id} is infinite"
      :goes_backward(at) => "sample {at} of lap {@id} has a smaller x than an earlier one"
    }
  }
}

// The rows, from `low` to `high`, that an unbroken piece of line crosses in one column.
pub data Span { column: u16, low: u16, high: u16 }

// Returns the spans from left to right. A column has several if there's a dropout inside it.
pub fn spans_of(grid: Grid, lap: Lap) -> List<Span> fails BadLap {
  Lap { id, xs, ys } = lap
  if xs.size != ys.size { fail BadLap { id, flaw: :sizes_differ } }

  var spans = List<Span>(), at: Size = 0, furthest = -F32.infinity()
  spans.reserve(grid.view.width)
  while at < xs.size {
    decreases xs.size - at

    (x, y) = (xs[at], ys[at])
    if x.is_nan() or y.is_nan() {
      at += 1
      continue
    }

    if not x.is_finite() or not y.is_finite() { fail BadLap { id, flaw: :infinite(at) } }
    if x < furthest { fail BadLap { id, flaw: :goes_backward(at) } }

    end = at + unbroken_size(xs[at..], ys[at..], grid.view.max_gap)
    trace_line(grid, xs[at..end], ys[at..end], edit spans)
    (at, furthest) = (end, xs[end - 1])
  }

  spans
}

// Samples are checked this many at a time.
const stretch = 64

// Counts the samples before the first dropout or flaw. The first sample has to be good.
simd fn unbroken_size(xs: [F32], ys: [F32], max_gap: F32) -> Size {
  require xs.size == ys.size, xs.size > 0
  claim 1 <= result <= xs.size

  // After a finite step, x is finite too. A stretch with any other step is left to the second loop.
  finite_gap = min(max_gap, F32.max_value())
  var good: Size = 1
  while good + stretch <= xs.size {
    invariant good >= 1

    var doubts = [u32(0); lanes]
    for part in 0..stretch / lanes {
      at = good + part * lanes
      for k in 0..lanes {
        step = xs[at + k] - xs[at + k - 1]
        is_good = (0.0 <= step) & (step <= finite_gap) & ys[at + k].is_finite()
        doubts[k] = if is_good { doubts[k] } else { 1 }
      }
    }

    if masks.bitmask_x16(k => doubts[k] != 0) != 0 { break }
    good += stretch
  }

  for at in good..xs.size {
    step = xs[at] - xs[at - 1]
    is_near = (0.0 <= step) & (step <= max_gap)
    if not (is_near & xs[at].is_finite() & ys[at].is_finite()) { return at }
  }

  xs.size
}

// Samples are held in registers this many at a time, where each column can pick out its own. The
// last sample of one window is the first of the next.
const window = 32

type Window = [F32; window]

// Adds a span for each column that an unbroken line passes through.
simd fn trace_line(grid: Grid, xs: [F32], ys: [F32], edit spans: List<Span>) {
  require xs.size == ys.size, xs.size > 0

  first = max(grid.column_of(xs[0]), 0)
  end = min(grid.column_of(xs[xs.size - 1]) + 1, grid.view.width)
  if first >= end { return }

  shown = grid.view
  inside = xs.partition_point(x => x < grid.starts[first])
  var at: Size = max(inside - 1, 0)
  entry = if inside == 0 {
    F64(ys[0])
  } else {
    crossing(xs[at], ys[at], xs[inside], ys[inside], grid.edges[first])
  }

  // The line's y at each column's right edge, and how many of the window's samples are left of it.
  // The last lane of each carries over to the next group of columns.
  var rights = [entry; lanes]
  var ends = [u32(inside - at); lanes]
  for column in first..end by lanes {
    limits = row_of<lanes>(grid.starts, column + 1)
    var lows = [F32.infinity(); lanes], highs = [-F32.infinity(); lanes]

    // The samples on each side of each column's right edge.
    var x0 = [F32(0); lanes], y0 = [F32(0); lanes], x1 = [F32(0); lanes], y1 = [F32(0); lanes]
    loop {
      decreases xs.size - at

      // Past its last sample, the line is level and never reaches another column.
      window_xs = window_of(xs, at, F32.infinity())
      window_ys = window_of(ys, at, ys[ys.size - 1])
      new_ends = counts_below(window_xs, limits)
      starts = shifted(ends, new_ends)
      ends = new_ends
      widen(edit lows, edit highs, window_ys, starts, ends)
      for k in 0..lanes {
        (before, after) = (Int((max(ends[k], 1) - 1) % window), Int(ends[k] % window))
        x0[k] = if ends[k] != 0 { window_xs[before] } else { x0[k] }
        y0[k] = if ends[k] != 0 { window_ys[before] } else { y0[k] }
        x1[k] = if ends[k] != 0 { window_xs[after] } else { x1[k] }
        y1[k] = if ends[k] != 0 { window_ys[after] } else { y1[k] }
      }

      next = at + window - 1
      if next >= xs.size or xs[next] >= grid.starts[column + lanes] { break }
      (at, ends) = (next, [u32(0); lanes])
    }

    edges = grid.edges[column + 1..column + 1 + lanes]
    var new_rights = [0.0; lanes], low_rows = [u16(0); lanes], high_rows = [u16(0); lanes]
    for k in 0..lanes {
      new_rights[k] = crossing(x0[k], y0[k], x1[k], y1[k], edges[k])
    }

    lefts = shifted(rights, new_rights)
    rights = new_rights
    for k in 0..lanes {
      low_rows[k] = shown.row_of(lesser(F64(lows[k]), lesser(lefts[k], rights[k])))
      high_rows[k] = shown.row_of(greater(F64(highs[k]), greater(lefts[k], rights[k])))
    }

    for k in 0..min(lanes, end - column) {
      spans.push(Span { column: u16(column + k), low: low_rows[k], high: high_rows[k] })
    }
  }
}

inline fn row_of<n>(values: [F32], at: Int) -> [F32; n] {
  part = values[at..at + n]
  var row = [F32(0); n]
  for k in 0..n { row[k] = part[k] }
  row
}

inline fn window_of(samples: [F32], at: Size, padding: F32) -> Window {
  if at + window <= samples.size { return row_of<window>(samples, at) }

  var padded = [padding; window]
  padded[..samples.size - at].copy_from(samples[at..])
  row_of<window>(padded, 0)
}

// Counts the xs that are below each limit, by a binary search in every lane. It leaves out the
// last x, which the next window counts.
inline fn counts_below(xs: Window, limits: [F32; lanes]) -> [u32; lanes] {
  var counts = [u32(0); lanes]
  for level in 0..5 {
    step = u32(window / 2) >> level
    for k in 0..lanes {
      probe = xs[Int((counts[k] | (step - 1)) % window)]
      counts[k] = if probe < limits[k] { counts[k] | step } else { counts[k] }
    }
  }

  counts
}

// Moves each lane up by one, and brings in the last lane of `earlier`.
inline fn shifted<T: Plain>(earlier: [T; lanes], row: [T; lanes]) -> [T; lanes] {
  var moved = row
  for k in 0..lanes {
    moved[k] = if k >= 1 { row[k - 1] } else { earlier[k + lanes - 1] }
  }

  moved
}

// Few columns have more samples than this, so the test for more is well predicted.
const usual_samples = 8

// Widens each lane's extremes to take in `ys[starts[k]..ends[k]]`.
inline fn widen(
  edit lows: [F32; lanes],
  edit highs: [F32; lanes],
  ys: Window,
  starts: [u32; lanes],
  ends: [u32; lanes],
) {
  // A lane that has run out of samples repeats its last one.
  var lasts = [u32(0); lanes], least = copy lows, most = copy highs
  for k in 0..lanes { lasts[k] = max(ends[k], 1) - 1 }
  for done in 0..window by usual_samples {
    for step in 0..usual_samples {
      for k in 0..lanes {
        y = ys[Int(min(starts[k] % window + u32(done + step), lasts[k]) % window)]
        (least[k], most[k]) = (lesser(least[k], y), greater(most[k], y))
      }
    }

    reached = u32(done + usual_samples)
    if masks.bitmask_x16(k => starts[k] % window + reached < ends[k]) == 0 { break }
  }

  for k in 0..lanes {
    lows[k] = if starts[k] < ends[k] { least[k] } else { lows[k] }
    highs[k] = if starts[k] < ends[k] { most[k] } else { highs[k] }
  }
}

// These take one instruction each, where `min` and `max` also look for a NaN.
inline fn lesser<T: Ordered + Plain>(a: T, b: T) -> T {
  if a < b { a } else { b }
}

inline fn greater<T: Ordered + Plain>(a: T, b: T) -> T {
  if a > b { a } else { b }
}

// Returns the line's y at a column's edge that lies between two samples.
inline fn crossing(x0: F32, y0: F32, x1: F32, y1: F32, edge: F64) -> F64 {
  y = F64(y0) + (F64(y1) - F64(y0)) * (edge - F64(x0)) / (F64(x1) - F64(x0))

  // If one y is vastly larger than the other, rounding can carry the answer past the smaller.
  lesser(greater(y, F64(lesser(y0, y1))), F64(greater(y0, y1)))
}
