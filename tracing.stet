// Finds the pixels that a lap's line crosses in one band of columns.

import masks

import ./line { Section, lookahead, prefetch }
import ./view { Grid, band_width, lanes }

// The rows, from `low` to `high`, that an unbroken piece of line crosses in one of a band's
// columns.
pub data Span { column: u16, low: u16, high: u16 }

pub spec fn Span.covers(self, column: Int, row: Int) -> Bool {
  column == @column and @low <= row <= @high
}

pub spec fn cover(spans: [Span], column: Int, row: Int) -> Bool {
  any span in spans { span.covers(column, row) }
}

// One span for each of a band's columns, as its lowest row and its size. A size of 0 means none.
// There's room after the last column for a vector to hang over.
pub data Ribbon {
  rows: [u16; band_width + lanes] = [0; band_width + lanes],
  sizes: [u16; band_width + lanes] = [0; band_width + lanes],
}

pub fn Ribbon.span(self, column: Int) -> Span {
  Span { column: u16(column), low: @rows[column], high: @rows[column] + @sizes[column] - 1 }
}

pub spec fn Ribbon.covers(self, column: Int, row: Int) -> Bool {
  0 <= column < band_width and @rows[column] <= row < @rows[column] + @sizes[column]
}

pub spec fn Ribbon.fits(self, width: Int, height: Int) -> Bool {
  every column in 0..band_width {
    @sizes[column] == 0 or (column < width and @rows[column] + @sizes[column] <= height)
  }
}

pub spec fn Ribbon.is_within(self, tallest: Int) -> Bool {
  every column in 0..band_width { @sizes[column] <= tallest }
}

// The spans are in order of their columns, and the ribbon has one more in each of those.
pub spec fn Ribbon.follows(self, spans: [Span], height: Int) -> Bool {
  every at, span in spans {
    span.column < band_width
      and @sizes[span.column] > 0
      and span.low <= span.high < height
      and every before in 0..at { spans[before].column <= span.column }
  }
}

// Draws a section into an empty ribbon. A column has several spans if there's a dropout inside it.
// The ribbon then gets the last, and the earlier ones are returned, from left to right.
pub fn trace_section(grid: Grid, band: Size, section: Section, edit ribbon: Ribbon) -> List<Span> {
  spec width = grid.view.width_of(band)

  proved require section.suits(grid, band), every size in ribbon.sizes { size == 0 }
  claim ribbon.fits(width, grid.view.height) and ribbon.follows(result, grid.view.height)

  // No column is skipped, and none inside a dropout is drawn.
  claim every column in 0..width {
    (ribbon.sizes[column] > 0)
      == line.has_data(grid, section.xs, section.ys, band * band_width + column)
  }

  Section { xs, ys, .. } = section
  left = band * band_width
  right = min(left + band_width, grid.view.width)
  var earlier = List<Span>(), at: Size = 0
  spec var reached = 0
  while at < xs.size {
    invariant at <= xs.size and 0 <= reached < width
    invariant ribbon.fits(reached + 1, grid.view.height)
      and ribbon.follows(earlier, grid.view.height)
    invariant reached == 0 or every later in at..xs.size {
      line.is_lost(xs, ys, later) or grid.starts[left + reached] <= xs[later]
    }

    invariant every column in 0..width {
      (ribbon.sizes[column] > 0)
        == any done in 0..at { line.touches(grid, xs, ys, done, left + column) }
    }

    invariant not line.is_joined(xs, ys, at, grid.view.max_gap)
    decreases xs.size - at

    if line.is_dropout(xs[at], ys[at]) {
      at += 1
      continue
    }

    next = section.piece_end(at, grid.view.max_gap)
    (from, to) = (xs[at], if section.is_broken { xs[next - 1] } else { section.last_x })
    prove from <= to
      and to == xs[next - 1]
      and from < grid.starts[right]
      and grid.starts[left] <= to
    first = if from < grid.starts[left] { left } else { grid.column_of(from) }
    end = if to >= grid.starts[right] { right } else { grid.column_of(to) + 1 }
    prove every column in left..right {
      (first <= column < end) == any own in at..next { line.touches(grid, xs, ys, own, column) }
    } by {
      line.piece_touches(grid, xs, ys, at, next, column)
    }

    if ribbon.sizes[first - left] > 0 { earlier.push(ribbon.span(first - left)) }
    trace_piece(grid, xs[at..next], ys[at..next], first, end, edit ribbon)
    spec reached = end - 1 - left
    at = next
  }

  earlier
}

// Samples are held in registers this many at a time, where each column can pick out its own. The
// last sample of one window is the first of the next.
const window = 32

type Window = [F32; window]

// Draws an unbroken piece in the columns `first..end`, which are all in one band. Only its first
// sample may be left of them.
simd fn trace_piece(grid: Grid, xs: [F32], ys: [F32], first: Size, end: Size, edit ribbon: Ribbon) {
  spec start = first % band_width
  spec stop = start + end - first

  require xs.size == ys.size, xs.size > 0

  // This is the only code that joins samples with a line, and it's never given a dropout.
  proved require line.is_unbroken(xs, ys, 0, xs.size, grid.view.max_gap)
  proved require start < stop <= band_width, ribbon.fits(stop, grid.view.height)
  claim ribbon.fits(stop, grid.view.height)
  claim every column in start..stop { ribbon.sizes[column] > 0 }
  claim every column in 0..start {
    ribbon.sizes[column] == old ribbon.sizes[column]
      and ribbon.rows[column] == old ribbon.rows[column]
  }

  shown = grid.view
  comes_in = xs[0] < grid.starts[first]
  entry = if comes_in {
    crossing(xs[0], ys[0], xs[1], ys[1], grid.edges[first])
  } else {
    F64(ys[0])
  }

  // The line's y at each column's right edge, and how many of the window's samples are left of it.
  // The last lane of each carries over to the next group of columns.
  var rights = [entry; lanes]
  var ends = [u32(comes_in); lanes], at: Size = 0
  for column in first..end by lanes {
    invariant every done in start..start + column - first {
      ribbon.sizes[done] > 0 and ribbon.rows[done] + ribbon.sizes[done] <= shown.height
    }

    invariant every other in 0..band_width {
      start <= other < start + column - first
        or (ribbon.sizes[other] == old ribbon.sizes[other]
          and ribbon.rows[other] == old ribbon.rows[other])
    }

    limits = loaded<lanes>(grid.starts, column + 1)
    var lows = [F32.infinity(); lanes], highs = [-F32.infinity(); lanes]

    // The samples on each side of each column's right edge.
    var x0 = [F32(0); lanes], y0 = [F32(0); lanes], x1 = [F32(0); lanes], y1 = [F32(0); lanes]
    loop {
      decreases xs.size - at

      prefetch(xs, ys, at + lookahead, window)

      // Past its last sample, the line is level and never reaches another column.
      window_xs = window_of(xs, at, () => F32.infinity())
      window_ys = window_of(ys, at, () => ys[ys.size - 1])
      new_ends = counts_below(window_xs, limits)
      starts = shifted(ends, new_ends)
      ends = new_ends
      widen(edit lows, edit highs, window_ys, starts, ends)
      for k in 0..lanes {
        (before, after) = (Int((max(ends[k], 1) - 1) % window), Int(ends[k] % window))
        x0[k] = if ends[k] != 0 { window_xs[before] } else { x0[k] }
        y0[k] = if ends[k] != 0 { window_ys[before] } else { y0[k] }
        x1[k] = if ends[k] != 0 { window_xs[after] } else { x1[k] }
        y1[k] = if ends[k] != 0 { window_ys[after] } else { y1[k] }
      }

      next = at + window - 1
      if next >= xs.size or xs[next] >= grid.starts[column + lanes] { break }
      (at, ends) = (next, [u32(0); lanes])

      // A column with many windows of samples needs only their extremes.
      x = xs[at]
      lane = masks.bitmask_x16(k => limits[k] <= x).count_ones()
      limit = grid.starts[column + 1 + lane]
      if at + 2 * window < xs.size and xs[at + 2 * window] < limit {
        (low, high, passed) = extremes_before(limit, xs[at..], ys[at..])
        for k in 0..lanes {
          lows[k] = if u32(k) == u32(lane) { lesser(lows[k], low) } else { lows[k] }
          highs[k] = if u32(k) == u32(lane) { greater(highs[k], high) } else { highs[k] }
        }

        at += passed
      }
    }

    edges = grid.edges[column + 1..column + 1 + lanes]
    var new_rights = [0.0; lanes]
    for k in 0..lanes {
      new_rights[k] = crossing(x0[k], y0[k], x1[k], y1[k], edges[k])
    }

    lefts = shifted(rights, new_rights)
    rights = new_rights
    var low_rows = [u16(0); lanes], high_rows = [u16(0); lanes]
    for k in 0..lanes {
      low_rows[k] = shown.row_of(lesser(F64(lows[k]), lesser(lefts[k], rights[k])))
      high_rows[k] = shown.row_of(greater(F64(highs[k]), greater(lefts[k], rights[k])))
    }

    place = column % band_width
    for k in 0..lanes { ribbon.rows[place + k] = low_rows[k] }
    for k in 0..lanes { ribbon.sizes[place + k] = high_rows[k] - low_rows[k] + 1 }
  }

  ribbon.sizes[(end - 1) % band_width + 1..][..lanes].fill(0)
}

// Returns the lowest and highest y of some of the first samples, and how many those were. It stops
// while the next x is still below `limit`.
inline fn extremes_before(limit: F32, xs: [F32], ys: [F32]) -> (F32, F32, Size) {
  require xs.size == ys.size, xs.size > 0
  claim result.2 < xs.size

  var lows = [F32.infinity(); lanes], highs = [-F32.infinity(); lanes], at: Size = 0
  while at + lanes < xs.size and xs[at + lanes] < limit {
    for k in 0..lanes {
      (lows[k], highs[k]) = (lesser(lows[k], ys[at + k]), greater(highs[k], ys[at + k]))
    }

    at += lanes
  }

  var low = lows[0], high = highs[0]
  for k in 1..lanes {
    (low, high) = (lesser(low, lows[k]), greater(high, highs[k]))
  }

  (low, high, at)
}

inline fn loaded<n>(values: [F32], at: Int) -> [F32; n] {
  part = values[at..at + n]
  var row = [F32(0); n]
  for k in 0..n { row[k] = part[k] }
  row
}

inline fn window_of(samples: [F32], at: Size, padding: fn() -> F32) -> Window {
  if at + window <= samples.size { return loaded<window>(samples, at) }

  var padded = [padding(); window]
  padded[..samples.size - at].copy_from(samples[at..])
  loaded<window>(padded, 0)
}

// Counts the xs that are below each limit, by a binary search in every lane. It leaves out the
// last x, which the next window counts.
inline fn counts_below(xs: Window, limits: [F32; lanes]) -> [u32; lanes] {
  var counts = [u32(0); lanes]
  for level in 0..5 {
    step = u32(window / 2) >> level
    for k in 0..lanes {
      probe = xs[Int((counts[k] | (step - 1)) % window)]
      counts[k] = if probe < limits[k] { counts[k] | step } else { counts[k] }
    }
  }

  counts
}

// Moves each lane up by one, and brings in the last lane of `earlier`.
inline fn shifted<T: Plain>(earlier: [T; lanes], row: [T; lanes]) -> [T; lanes] {
  var moved = row
  for k in 0..lanes {
    moved[k] = if k >= 1 { row[k - 1] } else { earlier[k + lanes - 1] }
  }

  moved
}

// Few columns have more samples than this, so the test for more is well predicted.
const usual_samples = 8

// Widens each lane's extremes to take in `ys[starts[k]..ends[k]]`.
inline fn widen(
  edit lows: [F32; lanes],
  edit highs: [F32; lanes],
  ys: Window,
  starts: [u32; lanes],
  ends: [u32; lanes],
) {
  // A lane that has run out of samples repeats its last one.
  var lasts = [u32(0); lanes], least = copy lows, most = copy highs
  for k in 0..lanes { lasts[k] = max(ends[k], 1) - 1 }
  for done in 0..window by usual_samples {
    for step in 0..usual_samples {
      for k in 0..lanes {
        y = ys[Int(min(starts[k] % window + u32(done + step), lasts[k]) % window)]
        (least[k], most[k]) = (lesser(least[k], y), greater(most[k], y))
      }
    }

    reached = u32(done + usual_samples)
    if masks.bitmask_x16(k => starts[k] % window + reached < ends[k]) == 0 { break }
  }

  for k in 0..lanes {
    lows[k] = if starts[k] < ends[k] { least[k] } else { lows[k] }
    highs[k] = if starts[k] < ends[k] { most[k] } else { highs[k] }
  }
}

// These take one instruction each, where `min` and `max` also look for a NaN.
inline fn lesser<T: Ordered + Plain>(a: T, b: T) -> T {
  if a < b { a } else { b }
}

inline fn greater<T: Ordered + Plain>(a: T, b: T) -> T {
  if a > b { a } else { b }
}

// Returns the line's y at a column's edge that lies between two samples.
inline fn crossing(x0: F64, y0: F64, x1: F64, y1: F64, edge: F64) -> F64 {
  // Any two finite F32 samples meet this, if the second is further right.
  spec are_samples = x1 - x0 >= 1e-45 and [x0, y0, x1, y1].all(part => part.abs() <= 1e39)

  // The line goes through both samples, however large the other is.
  claim if are_samples and edge == x0 { result == y0 }
  claim if are_samples and edge == x1 { result == y1 }

  // It starts from the nearer sample, since starting from a huge one would round the other away.
  (x, y) = if edge - x0 <= x1 - edge { (x0, y0) } else { (x1, y1) }
  y + (y1 - y0) * (edge - x) / (x1 - x0)
}
