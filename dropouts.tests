// Which samples an overlay joins, and which gaps show in its counters.

import random

import ./examples { ten_by_twenty }
import ./laps { Axis, Lap, Overlay, View }

// Counts the columns that a level lap misses, in a view that runs from its first sample to its
// last.
fn empty_columns(xs: [F32], max_gap: F32) -> Int {
  x = Axis { from: xs[0], to: xs[xs.size - 1] }
  var overlay = Overlay(View { ..ten_by_twenty, width: 1920, x, max_gap })
  overlay.add(Lap { id: 1, xs, ys: List.filled(xs.size, F32(11)) })
  List.filled_by(1920, column => overlay.column(column).sum()).count(total => total == 0)
}

test "a max_gap of just the step loses the steps that round up" {
  xs = List.filled_by(1001, at => F32(at) / 10.0)
  expect empty_columns(xs, max_gap: 0.1) == 377
  expect empty_columns(xs, max_gap: 0.15) == 0
}

test "a max_gap of 1.5 steps joins every step and no missing sample, out to 4 million steps" (
  seed: u32,
) {
  var rng = random.new(seed)
  step = F64(10).pow(6.0 * rng.float() - 4.0)
  last = [100, 100 + rng.below(3_999_900), 4_000_000][rng.below(3)]
  var xs = List.filled_by(101, at => F32(F64(last - 100 + at) * step))
  expect empty_columns(xs, max_gap: F32(1.5 * step)) == 0
  _ = xs.remove(1 + rng.below(99))
  expect empty_columns(xs, max_gap: F32(1.5 * step)) > 0
}
