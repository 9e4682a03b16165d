// The plain version of an overlay, which takes one column and one pixel at a time. Unlike the
// model, it works in floats, so it takes any view and any samples. It calls none of the package's
// code, but it rounds in the same way, so only the model can show that rounding has gone wrong.

import random { Rng }

import ./model { Channel }
import ./view { Axis, Side, View }

const lap_weight = 55_440

// Returns the `(row, weight)` of each pixel that a lap crosses, for each column.
pub fn pixels_of(shown: View, lap: Channel) -> List<List<(Int, Int)>> {
  var crossed = List.filled(shown.width, List<Int>()), start = 0
  for at in 0..=lap.xs.size {
    is_lost = at == lap.xs.size or lap.xs[at].is_nan() or lap.ys[at].is_nan()
    if is_lost or (at > start and lap.xs[at] - lap.xs[at - 1] > shown.max_gap) {
      if at > start {
        trace_line(shown, lap.xs[start..at], lap.ys[start..at], edit crossed)
      }

      start = at + Int(is_lost)
    }
  }

  crossed.map(with_repeats => {
    var rows = with_repeats.sorted()
    rows.dedup()
    List.filled_by(rows.size, at => {
      (rows[at], lap_weight / rows.size + Int(at < lap_weight % rows.size))
    })
  })
}

// Returns a column's left edge.
fn edge_of(shown: View, column: Int) -> F64 {
  (from, to) = (F64(shown.x.from), F64(shown.x.to))
  if column == shown.width { to } else { from + (to - from) * F64(column) / F64(shown.width) }
}

// A column has its left edge, and the last has its right edge too.
fn is_left_of(shown: View, x: F64, column: Int) -> Bool {
  if column == shown.width { x <= edge_of(shown, column) } else { x < edge_of(shown, column) }
}

// Returns -1 for an x that's left of the view, and the width for one that's right of it.
pub fn column_of(shown: View, x: F32) -> Int {
  for column in 0..=shown.width {
    if is_left_of(shown, x, column) { return column - 1 }
  }

  shown.width
}

fn trace_line(shown: View, xs: [F32], ys: [F32], edit crossed: [List<Int>]) {
  first = max(column_of(shown, xs[0]), 0)
  last = min(column_of(shown, xs[xs.size - 1]), shown.width - 1)
  if first > last { return }

  var at = xs.count(x => is_left_of(shown, x, first))
  var entry = if at == 0 { F64(ys[0]) } else { crossing(xs, ys, at, edge_of(shown, first)) }
  for column in first..=last {
    var low = entry, high = entry
    while at < xs.size and is_left_of(shown, xs[at], column + 1) {
      (low, high) = (min(low, F64(ys[at])), max(high, F64(ys[at])))
      at += 1
    }

    if at < xs.size {
      entry = crossing(xs, ys, at, edge_of(shown, column + 1))
      (low, high) = (min(low, entry), max(high, entry))
    }

    for row in row_of(shown, low)..=row_of(shown, high) { crossed[column].push(row) }
  }
}

// Returns the line's y at a column's edge, which lies between sample `at` and the one before it.
fn crossing(xs: [F32], ys: [F32], at: Int, edge: F64) -> F64 {
  (x0, x1, y0, y1) = (F64(xs[at - 1]), F64(xs[at]), F64(ys[at - 1]), F64(ys[at]))
  if edge - x0 <= x1 - edge {
    y0 + (y1 - y0) * (edge - x0) / (x1 - x0)
  } else {
    y1 - (y1 - y0) * (x1 - edge) / (x1 - x0)
  }
}

fn row_of(shown: View, y: F64) -> Int {
  (from, to, height) = (F64(shown.y.from), F64(shown.y.to), shown.height)
  ((y - from) * F64(height) / (to - from)).to_int_clamped(0, height - 1)
}

pub type Overlay { shown: View, pub readonly columns: List<List<u32>> }

pub fn Overlay.new(shown: View) -> Overlay {
  columns = List.filled(shown.width, List.filled(shown.height, u32(0)))
  Overlay { shown, columns }
}

// Adds a lap if `times` is 1, and removes it if it's -1.
pub fn Overlay.draw(edit self, lap: Channel, times: Int) {
  for column, pixels in pixels_of(@shown, lap) {
    for (row, weight) in pixels {
      @columns[column][row] = u32(@columns[column][row] + times * weight)
    }
  }
}

pub fn Overlay.unusualness(self, lap: Channel, is_added: Bool) -> F64 {
  var total = 0.0
  for column, pixels in pixels_of(@shown, lap) {
    for (row, weight) in pixels {
      others = @columns[column][row] - if is_added { weight } else { 0 }
      total += F64(F32(weight) / (F32(others) + 3465.0))
    }
  }

  total * 3465.0 / F64(lap_weight)
}

// Returns a view of the area that `any_lap` wanders over.
pub fn view_of(width: Side, height: Side, max_gap: F32 = 1.0) -> View {
  ten = Axis { from: 0.0, to: 10.0 }
  View { width, height, x: ten, y: ten, max_gap }
}

// Makes up a lap that wanders over 0 to 10 each way. Its samples may be dense or sparse, its line
// level or steep, and its dropouts absent or many. Some laps have only round numbers, which land on
// the edges of pixels.
pub fn any_lap(edit rng: Rng) -> Channel {
  stride = 0.02 * (7.0 * rng.float()).exp2()
  roughness = 0.005 * (9.0 * rng.float()).exp2()
  loss = [0.0, 0.0, 0.01, 0.3][rng.below(4)]
  steps_per_unit = if rng.chance(0.2) { 4.0 } else { 1e9 }
  var lap = Channel { xs: [], ys: [] }, x = 2.0 * rng.normal(), y = 5.0 + 2.0 * rng.normal()
  for _ in 0..rng.below(600) {
    x += stride * rng.float() * rng.float()
    y += roughness * rng.normal() + (5.0 - y) / 20.0
    lap.xs.push(F32((x * steps_per_unit).round() / steps_per_unit))
    lap.ys.push(
      if rng.chance(loss) { F32.nan() } else { F32((y * steps_per_unit).round() / steps_per_unit) }
    )
  }

  lap
}
