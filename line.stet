// Checks a lap's samples, and finds those that each band of columns needs.

part proofs/line

import masks
import parallel

import ./view { Grid, band_width, lanes }

// One channel of one lap, such as the brake pressure `ys[i]` at each distance `xs[i]`. A sample
// with a NaN in it is a dropout. `id` is any number by which the caller knows the lap.
pub data Lap { id: Int, xs: [F32], ys: [F32] }

// Leaving out its dropouts, the lap's samples are finite, and x never goes backward.
pub spec fn Lap.is_valid(self) -> Bool { @xs.size == @ys.size and are_valid(@xs, @ys, @xs.size) }

pub spec fn are_valid(xs: [F32], ys: [F32], end: Int) -> Bool {
  require end <= xs.size, end <= ys.size

  every at in 0..end {
    is_lost(xs, ys, at)
      or (is_sample(xs, ys, at)
        and every earlier in 0..at { is_lost(xs, ys, earlier) or xs[earlier] <= xs[at] })
  }
}

pub spec fn is_lost(xs: [F32], ys: [F32], at: Int) -> Bool {
  0 <= at < min(xs.size, ys.size) and (xs[at].is_nan() or ys[at].is_nan())
}

pub spec fn is_sample(xs: [F32], ys: [F32], at: Int) -> Bool {
  0 <= at < min(xs.size, ys.size) and xs[at].is_finite() and ys[at].is_finite()
}

// A line runs to sample `at` from the one before it.
pub spec fn is_joined(xs: [F32], ys: [F32], at: Int, max_gap: F32) -> Bool {
  is_sample(xs, ys, at - 1)
    and is_sample(xs, ys, at)
    and xs[at - 1] <= xs[at]
    and xs[at] - xs[at - 1] <= max_gap
}

// None of the samples `start..end` is lost, and no gap comes between them.
pub spec fn is_unbroken(xs: [F32], ys: [F32], start: Int, end: Int, max_gap: F32) -> Bool {
  start < end
    and is_sample(xs, ys, start)
    and is_sample(xs, ys, end - 1)
    and every at in start + 1..end { is_joined(xs, ys, at, max_gap) }
}

// A sample is in the column, or it's joined to the next by a line that passes through the column.
pub spec fn touches(grid: Grid, xs: [F32], ys: [F32], at: Int, column: Int) -> Bool {
  last = if is_joined(xs, ys, at + 1, grid.view.max_gap) { at + 1 } else { at }
  0 <= column < grid.view.width
    and is_sample(xs, ys, at)
    and xs[at] < grid.starts[column + 1]
    and grid.starts[column] <= xs[last]
}

pub spec fn has_data(grid: Grid, xs: [F32], ys: [F32], column: Int) -> Bool {
  any at in 0..xs.size { touches(grid, xs, ys, at, column) }
}

// Two of these hold the index of the first sample that's at fault.
pub type Flaw = sizes_differ | infinite(Int) | goes_backward(Int)
pub data BadLap { id: Int, flaw: Flaw }

BadLap is Shown {
  fn text(self) -> Text {
    match @flaw {
      :sizes_differ => "lap {@id} doesn't have one y for each x"
      :infinite(at) => "sample {at} of lap {@id} is infinite"
      :goes_backward(at) => "sample {at} of lap {@id} has a smaller x than an earlier one"
    }
  }
}

// The samples `start..end` hold every piece of line that passes through a band. A piece runs from
// one dropout to the next, and the first is trimmed to leave at most one sample before the band.
data Extent { start: Size, end: Size, last_x: F32, band: u16, is_broken: Bool }

// A lap that has been checked, so that drawing it can't fail.
pub type Line { pub readonly xs: [F32], pub readonly ys: [F32], extents: List<Extent> }

// Its extents are right for this grid.
pub spec fn Line.suits(self, grid: Grid) -> Bool {
  opaque
  @xs.size == @ys.size
    and are_valid(@xs, @ys, @xs.size)
    and are_noted(grid, @xs, @ys, @xs.size, @extents)
}

pub spec fn Line.is_of(self, grid: Grid, lap: Lap) -> Bool {
  @suits(grid) and identical(@xs, lap.xs) and identical(@ys, lap.ys)
}

// Checking the lap again gives the same line.
pub spec fn Line.is_repeatable(self, grid: Grid, lap: Lap) -> Bool {
  opaque
  if Line(grid, lap) returns again { identical(again, self) }
}

// A band's samples. `is_broken` says whether they have a dropout. `last_x` is the last of `xs`,
// which may be far past the band and so out of the cache.
pub data Section { xs: [F32], ys: [F32], last_x: F32, is_broken: Bool }

// Each piece of the section reaches the band, and its fields agree with its samples.
pub spec fn Section.suits(self, grid: Grid, band: Int) -> Bool {
  @xs.size == @ys.size
    and are_valid(@xs, @ys, @xs.size)
    and pieces_reach(grid, @xs, @ys, 0, @xs.size, band)
    and (@is_broken
      or (is_unbroken(@xs, @ys, 0, @xs.size, grid.view.max_gap) and @last_x == @xs[@xs.size - 1]))
}

// Among the samples `start..end`, no piece begins right of the band, or ends left of it.
spec fn pieces_reach(grid: Grid, xs: [F32], ys: [F32], start: Int, end: Int, band: Int) -> Bool {
  (left, max_gap) = (band * band_width, grid.view.max_gap)
  0 <= left < grid.view.width and every at in start..end {
    if is_sample(xs, ys, at) {
      (xs[at] < grid.starts[left + grid.view.width_of(band)]
          or (at > start and is_joined(xs, ys, at, max_gap)))
        and (grid.starts[left] <= xs[at] or (at + 1 < end and is_joined(xs, ys, at + 1, max_gap)))
    }
  }
}

pub fn Line.new(grid: Grid, lap: Lap) -> Line fails BadLap {
  from lap
  claim succeeds == lap.is_valid()
  claim if succeeds { result.is_of(grid, lap) }

  Lap { id, xs, ys } = lap
  if xs.size != ys.size { fail BadLap { id, flaw: :sizes_differ } }

  var extents = List<Extent>(), at: Size = 0, furthest = -F32.infinity()
  while at < xs.size {
    invariant are_valid(xs, ys, at) and are_noted(grid, xs, ys, at, extents)
    invariant every earlier in 0..at { is_lost(xs, ys, earlier) or xs[earlier] <= furthest }

    invariant furthest == -F32.infinity()
      or any earlier in 0..at { is_sample(xs, ys, earlier) and xs[earlier] == furthest }
    decreases xs.size - at

    (x, y) = (xs[at], ys[at])
    if is_dropout(x, y) {
      at += 1
      continue
    }

    if not x.is_finite() or not y.is_finite() { fail BadLap { id, flaw: :infinite(at) } }
    if x < furthest { fail BadLap { id, flaw: :goes_backward(at) } }

    end = unbroken_end(xs, ys, at, grid.view.max_gap)
    proof joined_samples_rise(xs, ys, at, end, grid.view.max_gap)
    note_piece(grid, xs, ys, at, end, edit extents)
    (at, furthest) = (end, xs[end - 1])
  }

  Line { xs, ys, extents }
}

// Checks many laps, on all cores. It fails with the first that's refused.
pub fn check_all(grid: Grid, laps: [Lap]) -> List<Line> fails BadLap {
  from laps
  claim succeeds == every lap in laps { lap.is_valid() }
  claim if succeeds {
    result.size == laps.size and every at, line in result { line.is_of(grid, laps[at]) }
  }

  claim if succeeds {
    every at, line in result { line.is_repeatable(grid, laps[at]) }
  }

  parallel.map(laps, lap => Line(grid, lap))
}

// Adds the unbroken piece `start..end` to the extent of each band that it reaches.
fn note_piece(
  grid: Grid,
  xs: [F32],
  ys: [F32],
  start: Size,
  end: Size,
  edit extents: List<Extent>,
) {
  require start < end <= xs.size, xs.size == ys.size
  proved require is_piece(grid, xs, ys, start, end), are_noted(grid, xs, ys, start, extents)
  claim are_noted(grid, xs, ys, end, extents)

  last_x = xs[end - 1]
  first = max(grid.column_of(xs[start]), 0)
  last = min(grid.column_of(last_x), grid.view.width - 1)
  prove every column in 0..grid.view.width {
    every at in start..end {
      if touches(grid, xs, ys, at, column) { first <= column <= last }
    }
  } by {
    piece_touches(grid, xs, ys, start, end, column)
  }

  if first > last { return }

  extents.reserve(last / band_width - first / band_width + 1)

  for band in first / band_width..last / band_width + 1 {
    invariant are_in_order(grid, xs, ys, end, extents)
    invariant every extent in extents {
      extent.band < band or (extent.band == band and extent.end <= start)
    }

    invariant every at in 0..end {
      every column in 0..grid.view.width {
        if touches(grid, xs, ys, at, column) and (at < start or column / band_width < band) {
          is_held(extents, column / band_width, at)
        }
      }
    }

    if edit extents.last() is some(extent) and extent.band == band {
      proof extent_grows(grid, xs, ys, start, end, extent)
      (extent.end, extent.last_x, extent.is_broken) = (end, last_x, true)
    } else {
      left_edge = grid.starts[band * band_width]
      skipped = max(xs[start..end].partition_point(x => x < left_edge) - 1, 0)
      proof extent_begins(grid, xs, ys, start, end, band, start + skipped)
      extents.push(Extent {
        start: start + skipped,
        end,
        last_x,
        band: u16(band),
        is_broken: false,
      })
    }
  }
}

// Returns none if the lap has no data in the band.
pub fn Line.section(self, grid: Grid, band: Int) -> Section? {
  spec left = band * band_width

  proved require @suits(grid)
  claim if result is some(section) { section.suits(grid, band) }
  claim every column in left..left + band_width {
    has_data(grid, @xs, @ys, column)
      == (result is some(section) and has_data(grid, section.xs, section.ys, column))
  }

  proof unfold @suits(grid)
  extent = try @extents.get(@extents.partition_point(each => each.band < band))
  if extent.band != band { return none }

  Extent { start, end, last_x, is_broken, .. } = extent
  proof extent_is_a_section(grid, @xs, @ys, extent)
  Section { xs: @xs[start..end], ys: @ys[start..end], last_x, is_broken }
}

// Returns where the unbroken piece that begins at sample `start` ends.
pub inline fn Section.piece_end(self, start: Size, max_gap: F32) -> Size {
  proved require @xs.size == @ys.size, is_sample(@xs, @ys, start)
  proved require @is_broken or is_unbroken(@xs, @ys, 0, @xs.size, max_gap)
  claim result <= @xs.size and is_unbroken(@xs, @ys, start, result, max_gap)
  claim not is_joined(@xs, @ys, result, max_gap)

  if @is_broken { unbroken_end(@xs, @ys, start, max_gap) } else { @xs.size }
}

inline fn unbroken_end(xs: [F32], ys: [F32], start: Size, max_gap: F32) -> Size {
  proved require xs.size == ys.size, is_sample(xs, ys, start)
  claim result <= xs.size and is_unbroken(xs, ys, start, result, max_gap)
  claim not is_joined(xs, ys, result, max_gap)

  end = start + unbroken_size(xs[start..], ys[start..], max_gap)
  end
}

// A section is too short for the processor to learn to fetch it, so it's told this many samples
// early.
pub const lookahead = 128

pub inline fn prefetch(xs: [F32], ys: [F32], start: Size, count: Size) {
  for ahead in 0..count by lanes {
    xs.prefetch(start + ahead)
    ys.prefetch(start + ahead)
  }
}

pub fn is_dropout(x: F32, y: F32) -> Bool { x.is_nan() or y.is_nan() }

// Samples are checked this many at a time.
const block_size = 64

// Counts the samples before the first dropout or flaw. The first sample has to be good.
simd fn unbroken_size(xs: [F32], ys: [F32], max_gap: F32) -> Size {
  require xs.size == ys.size, xs.size > 0
  claim 1 <= result <= xs.size
  claim if is_sample(xs, ys, 0) {
    every at in 1..result { is_joined(xs, ys, at, max_gap) }
  }

  claim not is_joined(xs, ys, result, max_gap)

  // After a finite step, x is finite too. A block with any other step is left to the second loop.
  finite_gap = min(max_gap, F32.max_value())
  var good: Size = 1
  while good + block_size <= xs.size {
    invariant if is_sample(xs, ys, 0) {
      every at in 1..good { is_joined(xs, ys, at, max_gap) }
    }

    prefetch(xs, ys, good + 4 * lookahead, block_size)
    var doubts = [u32(0); lanes]
    for part in 0..block_size / lanes {
      invariant every n in good..good + part * lanes {
        doubts[(n - good) % lanes] != 0 or is_short_step(xs, ys, n, finite_gap)
      }

      at = good + part * lanes
      for k in 0..lanes {
        step = xs[at + k] - xs[at + k - 1]
        is_good = (0.0 <= step) & (step <= finite_gap) & ys[at + k].is_finite()
        doubts[k] = if is_good { doubts[k] } else { 1 }
      }
    }

    if masks.bitmask_x16(k => doubts[k] != 0) != 0 { break }
    proof if is_sample(xs, ys, 0) {
      short_steps_are_joined(xs, ys, good, good + block_size, max_gap)
    }

    good += block_size
  }

  for at in good..xs.size {
    step = xs[at] - xs[at - 1]
    is_near = (0.0 <= step) & (step <= max_gap)
    if not (is_near & xs[at].is_finite() & ys[at].is_finite()) { return at }
  }

  xs.size
}
