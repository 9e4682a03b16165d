// Which samples an overlay joins, and which gaps show in its counters.

import random

import ./examples { level, overlay_of, ten_by_twenty, through }
import ./laps { Axis, Lap, Overlay, View }

// Expects each column to have one lap's weight in row 5 and nothing else, unless it's listed.
fn expect_level(overlay: Overlay, empty: [Int]) {
  for column in 0..10 {
    expect overlay.column(column)
      == List.filled_by(20, row => u32(if row == 5 and not empty.has(column) { 55_440 } else { 0 }))
  }
}

test "a dropout that leaves data in every column doesn't show in a level line" {
  narrow = through([(0.0, 11.0), (41.0, 11.0), (50.0, F32.nan()), (59.0, 11.0), (100.0, 11.0)])
  expect_level(overlay_of([narrow]), empty: [])
  expect_level(overlay_of([level(11.0)]), empty: [])
}

test "a sample with a NaN is never refused, even if it's infinite or goes backward" {
  (nan, infinity) = (F32.nan(), F32.infinity())
  lap = through([
    (0.0, 11.0),
    (35.0, 11.0),
    (-5.0, nan),
    (infinity, nan),
    (nan, infinity),
    (55.0, 11.0),
    (100.0, 11.0),
  ])

  expect_level(overlay_of([lap]), empty: [4])
}

// Counts the columns that a level lap misses, in a view that runs from its first sample to its
// last.
fn empty_columns(xs: [F32], max_gap: F32) -> Int {
  x = Axis { from: xs[0], to: xs[xs.size - 1] }
  var overlay = Overlay(View { ..ten_by_twenty, width: 1920, x, max_gap })
  overlay.add(Lap { id: 1, xs, ys: List.filled(xs.size, F32(11)) })
  List.filled_by(1920, column => overlay.column(column).sum()).count(total => total == 0)
}

test "a max_gap of just the step loses the steps that round up" {
  xs = List.filled_by(1001, at => F32(at) / 10.0)
  expect empty_columns(xs, max_gap: 0.1) == 377
  expect empty_columns(xs, max_gap: 0.15) == 0
}

test "a max_gap of 1.5 steps joins every step and no missing sample, out to 4 million steps" (
  seed: u32,
) {
  var rng = random.new(seed)
  step = F64(10).pow(6.0 * rng.float() - 4.0)
  last = [100, 100 + rng.below(3_999_900), 4_000_000][rng.below(3)]
  var xs = List.filled_by(101, at => F32(F64(last - 100 + at) * step))
  expect empty_columns(xs, max_gap: F32(1.5 * step)) == 0
  _ = xs.remove(1 + rng.below(99))
  expect empty_columns(xs, max_gap: F32(1.5 * step)) > 0
}
