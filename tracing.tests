import random

import ./line { BadLap, Flaw, Lap, Line }
import ./model { Channel, Move, Power, channel_of, small_view }
import ./plain
import ./view { Axis, View }

const nan = F32.nan()

// Returns the spans of every band from left to right, with their columns in the whole view.
fn spans_of(grid: Grid, lap: Lap) -> List<Span> {
  checked = Line(grid, lap)
  var all = List<Span>()
  for band in 0..grid.view.width.ceil_div(band_width) {
    var ribbon = Ribbon {}
    var spans = trace_section(grid, band, checked.section(grid, band) else continue, edit ribbon)
    expect spans.is_sorted_by(span => span.column)
    for column, size in ribbon.sizes {
      if size > 0 { spans.push(ribbon.span(column)) }
    }

    all.append(spans.map(span => Span { ..span, column: u16(band * band_width + span.column) }))
  }

  all.sorted_by(span => span.column)
}

// Traces a lap on ten columns and ten rows, and writes each span as "column:low-high".
fn traced(xs: [F32], ys: [F32], max_gap: F32 = F32.infinity()) -> Text {
  grid = Grid(plain.view_of(10, 10, max_gap))
  spans_of(grid, Lap { id: 7, xs, ys }).map(s => "{s.column}:{s.low}-{s.high}").join(" ")
}

test "a line is followed through columns that have no sample" {
  expect traced([0.5, 3.5], [0.5, 9.5]) == "0:0-2 1:2-5 2:5-8 3:8-9"
}

test "a spike inside one column is kept" {
  expect traced([2.1, 2.2, 2.3], [1.0, 8.0, 1.0]) == "2:1-8"
}

test "a NaN breaks the line, even inside one column" {
  expect traced([0.5, 2.0, 3.5], [1.0, nan, 8.0]) == "0:1-1 3:8-8"
  expect traced([2.1, nan, 2.3], [1.0, 5.0, 8.0]) == "2:1-1 2:8-8"
}

test "a gap breaks the line only if it's longer than max_gap" {
  expect traced([0.5, 2.5], [1.0, 1.0], max_gap: 2.0) == "0:1-1 1:1-1 2:1-1"
  expect traced([0.5, 2.5], [1.0, 1.0], max_gap: 1.99) == "0:1-1 2:1-1"
}

test "only the part of a line that's between the view's sides is drawn" {
  expect traced([-5.0, -1.0, 1.0], [9.0, 0.0, 4.0]) == "0:2-4 1:4-4"
  expect traced([9.0, 11.0, 12.0], [4.0, 0.0, 9.0]) == "9:2-4"
  expect traced([-2.0, -1.0, nan, 11.0, 12.0], [1.0, 1.0, nan, 1.0, 1.0]) == ""
}

test "a logger's huge placeholder doesn't drag the line past the next sample" {
  expect traced([0.5, 1.0], [F32.max_value(), 5.0]) == "0:5-9 1:5-5"
}

test "a huge negative placeholder doesn't keep the line from reaching the next sample" {
  expect traced([0.5, 1.0, 1.5], [-F32.max_value(), 5.0, 5.0]) == "0:0-5 1:5-5"
  expect traced([-1.0, 0.0, 0.5], [-F32.max_value(), 5.0, 5.0]) == "0:5-5"
}

test "a line from far outside the view keeps its slope" {
  expect traced([-1e30, 2.5], [-1e30, 8.0]) == "0:5-6 1:6-7 2:7-8"
}

test "a line never overshoots its samples" (xs: [F32; 3], y0: F32, y1: F32) {
  [x0, edge, x1] = xs.sorted() else panic("sorting keeps the size")
  if x0 < x1 and [x0, edge, x1, y0, y1].all(part => part.is_finite()) {
    expect min(y0, y1) <= crossing(x0, y0, x1, y1, edge) <= max(y0, y1)
  }
}

test "a flawed lap is refused, with the sample that's at fault" {
  expect traced([1.0], []) fails BadLap { id: 7, flaw: :sizes_differ }
  expect traced([1.0, 2.0], [1.0, -F32.infinity()]) fails BadLap { id: 7, flaw: :infinite(1) }
  expect traced([1.0, F32.infinity()], [1.0, 1.0]) fails BadLap { id: 7, flaw: :infinite(1) }
  expect traced([2.0, 1.0], [1.0, 1.0]) fails BadLap { id: 7, flaw: :goes_backward(1) }
  expect traced([2.0, nan, 1.0], [1.0, 1.0, 1.0]) fails BadLap { id: 7, flaw: :goes_backward(2) }
}

test "the spans cover just the pixels that the model crosses" (moves: List<Move>) {
  channel = channel_of(moves)
  spans = spans_of(Grid(small_view), channel.as_lap(0))
  for column in 0..model.columns {
    crossed = channel.rows_crossed(column)
    for row in 0..model.rows {
      expect spans.any(s => s.column == column and s.low <= row <= s.high) == crossed.has(row)
    }
  }
}

test "a straight line looks the same however far away one of its ends is" (
  slope: i8,
  power: Power,
) {
  // The line goes through the origin, and so meets each column's edge in the middle of a row.
  (x, y) = (Axis { from: -5.0, to: 5.0 }, Axis { from: -100.5, to: 99.5 })
  grid = Grid(View { width: 10, height: 200, x, y, max_gap: F32.infinity() })
  reach = max(F32(2).powi(power), 8.0)
  near: [F32; 2] = [-8.0, 8.0]
  far: [F32; 2] = each([-reach, 8.0], [-8.0, reach])
  expect spans_of(grid, Lap { id: 0, xs: far, ys: far.map(at => at * F32(slope)) })
    == spans_of(grid, Lap { id: 0, xs: near, ys: near.map(at => at * F32(slope)) })
}

test "long lines are traced as the plain version traces them" (seed: u32, width: u8, reach: u8) {
  var rng = random.new(seed), xs = List<F32>(), ys = List<F32>(), x = 2.0 * rng.normal()
  for _ in 0..=rng.below(600) {
    x += rng.float() * rng.float() * F64(1 + reach % 16) / 20.0
    xs.push(F32(x))
    ys.push(F32(5.0 + 3.0 * rng.normal()))
  }

  grid = Grid(plain.view_of(60 + Int(width), 1000))
  var fast = List.filled(grid.view.width, List<Int>())
  for span in spans_of(grid, Lap { id: 0, xs, ys }) {
    for row in span.low..=span.high { fast[span.column].push(row) }
  }

  expect fast == plain.pixels_of(grid.view, Channel { xs, ys }).map(pixels => pixels.map(p => p.0))
}

test "lines with hundreds of samples in a column are traced as in the plain version" (seed: u32) {
  var rng = random.new(seed)
  count = 1 + rng.below(4000)
  xs = List.filled_by(count, at => F32(11 * at) / F32(count) - 0.5)
  ys = List.filled_by(count, _ => F32(5.0 + rng.normal()))
  grid = Grid(plain.view_of(1 + rng.below(40), 1000, max_gap: 20.0))
  expect spans_of(grid, Lap { id: 0, xs, ys }).map(span => (Int(span.low), Int(span.high)))
    == plain.pixels_of(grid.view, Channel { xs, ys })
      .filter_map(pixels => { ((try pixels.first()).0, (try pixels.last()).0) })
}

fn flaw_in(xs: [F32], ys: [F32]) -> Flaw? {
  _ = traced(xs, ys) catch BadLap(bad) { return bad.flaw }
  none
}

test "a flaw is found wherever it is in a long lap, even outside the view" {
  at = each(1..200)
  xs = List.filled_by(200, sample => F32(sample))
  var flawed = copy xs
  flawed[at] = F32.infinity()
  expect flaw_in(flawed, xs) == :infinite(at) and flaw_in(xs, flawed) == :infinite(at)
  flawed[at] = -1.0
  expect flaw_in(flawed, xs) == :goes_backward(at)
}
