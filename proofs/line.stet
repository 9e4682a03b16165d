// Lemmas about a lap's samples.

part of line

// What `unbroken_size` tests in each lane.
spec fn is_short_step(xs: [F32], ys: [F32], at: Int, finite_gap: F32) -> Bool {
  0 < at < min(xs.size, ys.size) and 0.0 <= xs[at] - xs[at - 1] <= finite_gap and ys[at].is_finite()
}

proof fn short_steps_are_joined(xs: [F32], ys: [F32], start: Int, end: Int, max_gap: F32) {
  require every at in start..end { is_short_step(xs, ys, at, min(max_gap, F32.max_value())) }
  require is_sample(xs, ys, start - 1)
  claim every at in start..end { is_joined(xs, ys, at, max_gap) }
}

pub proof fn joined_samples_rise(xs: [F32], ys: [F32], start: Int, end: Int, max_gap: F32) {
  require is_sample(xs, ys, start),
    end <= xs.size,
    every at in start + 1..end { is_joined(xs, ys, at, max_gap) }
  decreases end - start
  claim every at in start..end {
    every earlier in start..at + 1 { xs[earlier] <= xs[at] }
  }

  if end > start + 1 { joined_samples_rise(xs, ys, start, end - 1, max_gap) }
}

// A piece touches all of the columns from its first sample's to its last's, and no others.
pub proof fn piece_touches(grid: Grid, xs: [F32], ys: [F32], start: Int, end: Int, column: Int) {
  require is_unbroken(xs, ys, start, end, grid.view.max_gap)
  require not is_joined(xs, ys, end, grid.view.max_gap), 0 <= column < grid.view.width
  decreases end - start
  claim (any at in start..end { touches(grid, xs, ys, at, column) })
    == (xs[start] < grid.starts[column + 1] and grid.starts[column] <= xs[end - 1])

  joined_samples_rise(xs, ys, start, end, grid.view.max_gap)
  if start + 1 < end { piece_touches(grid, xs, ys, start + 1, end, column) }
}

// The samples `start..end` run up to a dropout or the lap's end, and the lap is valid so far.
spec fn is_piece(grid: Grid, xs: [F32], ys: [F32], start: Int, end: Int) -> Bool {
  is_unbroken(xs, ys, start, end, grid.view.max_gap)
    and not is_joined(xs, ys, end, grid.view.max_gap)
    and are_valid(xs, ys, end)
}

spec fn Extent.suits(self, grid: Grid, xs: [F32], ys: [F32]) -> Bool {
  @start < @end
    and is_sample(xs, ys, @end - 1)
    and not is_joined(xs, ys, @end, grid.view.max_gap)
    and @last_x == xs[@end - 1]
    and pieces_reach(grid, xs, ys, @start, @end, @band)
    and grid.starts[@band * band_width] <= @last_x
    and (@is_broken or is_unbroken(xs, ys, @start, @end, grid.view.max_gap))
}

spec fn are_in_order(grid: Grid, xs: [F32], ys: [F32], end: Int, extents: [Extent]) -> Bool {
  every at, extent in extents {
    extent.suits(grid, xs, ys)
      and extent.end <= end
      and every before in 0..at { extents[before].band < extent.band }
  }
}

spec fn is_held(extents: [Extent], band: Int, at: Int) -> Bool {
  any extent in extents { extent.band == band and extent.start <= at < extent.end }
}

// Each sample before `end` is in the extent of every band that it touches.
spec fn are_noted(grid: Grid, xs: [F32], ys: [F32], end: Int, extents: [Extent]) -> Bool {
  are_in_order(grid, xs, ys, end, extents) and every at in 0..end {
    every column in 0..grid.view.width {
      if touches(grid, xs, ys, at, column) { is_held(extents, column / band_width, at) }
    }
  }
}

// Any samples between an extent and a later piece in its band are in that band too.
proof fn extent_grows(grid: Grid, xs: [F32], ys: [F32], start: Int, end: Int, extent: Extent) {
  require is_piece(grid, xs, ys, start, end), extent.suits(grid, xs, ys), extent.end <= start
  require xs[start] < grid.starts[extent.band * band_width + grid.view.width_of(extent.band)]
  claim pieces_reach(grid, xs, ys, extent.start, end, extent.band)

  prove every at in extent.end..start {
    if is_sample(xs, ys, at) { xs[at] <= xs[start] }
  }
}

// A band doesn't need the samples before `kept`, if that one is still left of it.
proof fn extent_begins(
  grid: Grid,
  xs: [F32],
  ys: [F32],
  start: Int,
  end: Int,
  band: Int,
  kept: Int,
) {
  spec left = band * band_width

  require is_piece(grid, xs, ys, start, end), start <= kept < end, 0 <= left < grid.view.width
  require grid.starts[left] <= xs[end - 1], xs[start] < grid.starts[left + grid.view.width_of(band)]
  require kept == start or xs[kept] < grid.starts[left]

  claim pieces_reach(grid, xs, ys, kept, end, band)
    and is_unbroken(xs, ys, kept, end, grid.view.max_gap)
  claim every at in start..kept {
    every column in left..grid.view.width { not touches(grid, xs, ys, at, column) }
  }

  joined_samples_rise(xs, ys, start, end, grid.view.max_gap)
}

// Cutting an extent's samples out of the lap changes nothing about them.
proof fn extent_is_a_section(grid: Grid, xs: [F32], ys: [F32], extent: Extent) {
  spec own_xs = xs[extent.start..extent.end]
  spec own_ys = ys[extent.start..extent.end]

  require xs.size == ys.size, are_valid(xs, ys, xs.size), extent.suits(grid, xs, ys)

  claim are_valid(own_xs, own_ys, own_xs.size)
  claim pieces_reach(grid, own_xs, own_ys, 0, own_xs.size, extent.band)
  claim extent.is_broken or is_unbroken(own_xs, own_ys, 0, own_xs.size, grid.view.max_gap)
  claim every column: Int {
    has_data(grid, own_xs, own_ys, column)
      == any at in extent.start..extent.end { touches(grid, xs, ys, at, column) }
  }
}
