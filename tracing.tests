import random

import ./model { Move, channel_of, small_view }
import ./view { Axis, View }

const ten = Axis { from: 0.0, to: 10.0 }
const nan = F32.nan()

// Traces a lap on ten columns and ten rows, and writes each span as "column:low-high".
fn traced(xs: [F32], ys: [F32], max_gap: F32 = F32.infinity()) -> Text {
  grid = Grid(View { width: 10, height: 10, x: ten, y: ten, max_gap })
  spans_of(grid, Lap { id: 7, xs, ys }).map(s => "{s.column}:{s.low}-{s.high}").join(" ")
}

test "a line is followed through columns that have no sample" {
  expect traced([0.5, 3.5], [0.5, 9.5]) == "0:0-2 1:2-5 2:5-8 3:8-9"
}

test "a spike inside one column is kept" {
  expect traced([2.1, 2.2, 2.3], [1.0, 8.0, 1.0]) == "2:1-8"
}

test "a NaN breaks the line, even inside one column" {
  expect traced([0.5, 2.0, 3.5], [1.0, nan, 8.0]) == "0:1-1 3:8-8"
  expect traced([2.1, nan, 2.3], [1.0, 5.0, 8.0]) == "2:1-1 2:8-8"
}

test "a gap breaks the line only if it's longer than max_gap" {
  expect traced([0.5, 2.5], [1.0, 1.0], max_gap: 2.0) == "0:1-1 1:1-1 2:1-1"
  expect traced([0.5, 2.5], [1.0, 1.0], max_gap: 1.99) == "0:1-1 2:1-1"
}

test "only the part of a line that's between the view's sides is drawn" {
  expect traced([-5.0, -1.0, 1.0], [9.0, 0.0, 4.0]) == "0:2-4 1:4-4"
  expect traced([9.0, 11.0, 12.0], [4.0, 0.0, 9.0]) == "9:2-4"
  expect traced([-2.0, -1.0, nan, 11.0, 12.0], [1.0, 1.0, nan, 1.0, 1.0]) == ""
}

test "a logger's huge placeholder doesn't drag the line past the next sample" {
  expect traced([0.5, 1.0], [F32.max_value(), 5.0]) == "0:5-9 1:5-5"
}

test "a flawed lap is refused, with the sample that's at fault" {
  expect traced([1.0], []) fails BadLap { id: 7, flaw: :sizes_differ }
  expect traced([1.0, 2.0], [1.0, -F32.infinity()]) fails BadLap { id: 7, flaw: :infinite(1) }
  expect traced([1.0, F32.infinity()], [1.0, 1.0]) fails BadLap { id: 7, flaw: :infinite(1) }
  expect traced([2.0, 1.0], [1.0, 1.0]) fails BadLap { id: 7, flaw: :goes_backward(1) }
  expect traced([2.0, nan, 1.0], [1.0, 1.0, 1.0]) fails BadLap { id: 7, flaw: :goes_backward(2) }
}

test "the spans cover just the pixels that the model crosses" (moves: List<Move>) {
  channel = channel_of(moves)
  spans = spans_of(Grid(small_view), Lap { id: 0, xs: channel.xs, ys: channel.ys })
  expect spans.is_sorted_by(span => span.column)
  for column in 0..model.columns {
    crossed = channel.rows_crossed(column)
    for row in 0..model.rows {
      expect spans.any(s => s.column == column and s.low <= row <= s.high) == crossed.has(row)
    }
  }
}

// The plain version of `trace_line`, which takes one column at a time.
fn plain_trace_line(grid: Grid, xs: [F32], ys: [F32], edit spans: List<Span>) {
  require xs.size == ys.size, xs.size > 0

  first = max(grid.column_of(xs[0]), 0)
  last = min(grid.column_of(xs[xs.size - 1]), grid.view.width - 1)
  if first > last { return }

  var at = xs.partition_point(x => x < grid.starts[first])
  var entry = if at == 0 { F64(ys[0]) } else { plain_crossing(xs, ys, at, grid.edges[first]) }
  for column in first..=last {
    var low = entry, high = entry
    while at < xs.size and xs[at] < grid.starts[column + 1] {
      (low, high) = (min(low, F64(ys[at])), max(high, F64(ys[at])))
      at += 1
    }

    if at < xs.size {
      entry = plain_crossing(xs, ys, at, grid.edges[column + 1])
      (low, high) = (min(low, entry), max(high, entry))
    }

    spans.push(Span {
      column: u16(column),
      low: grid.view.row_of(low),
      high: grid.view.row_of(high),
    })
  }
}

// Returns the line's y at a column's edge, which lies between sample `at` and the one before it.
fn plain_crossing(xs: [F32], ys: [F32], at: Int, edge: F64) -> F64 {
  (x0, x1, y0, y1) = (F64(xs[at - 1]), F64(xs[at]), F64(ys[at - 1]), F64(ys[at]))

  // If one y is vastly larger than the other, rounding can carry the answer past the smaller.
  (y0 + (y1 - y0) * (edge - x0) / (x1 - x0)).clamp(min(y0, y1), max(y0, y1))
}

test "long lines are traced as the plain version traces them" (seed: u32, width: u8, reach: u8) {
  var rng = random.new(seed), xs = List<F32>(), ys = List<F32>(), x = 2.0 * rng.normal()
  for _ in 0..=rng.below(600) {
    x += rng.float() * rng.float() * F64(1 + reach % 16) / 20.0
    xs.push(F32(x))
    ys.push(F32(5.0 + 3.0 * rng.normal()))
  }

  grid = Grid(View { width: 60 + Int(width), height: 1000, x: ten, y: ten, max_gap: 1.0 })
  var fast = List<Span>(), plain = List<Span>()
  trace_line(grid, xs, ys, edit fast)
  plain_trace_line(grid, xs, ys, edit plain)
  expect fast == plain
}
