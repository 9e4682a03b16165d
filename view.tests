import ./plain

const unit = Axis { from: 0.0, to: 1.0 }
const square = View { width: 4, height: 4, x: unit, y: unit, max_gap: 1.0 }

test "a column has its left edge, and the last has its right edge too" {
  grid = Grid(square)
  xs: List<F32> = [-0.01, 0.0, 0.24, 0.25, 0.99, 1.0, 1.01]
  expect xs.map(x => grid.column_of(x)) == [-1, 0, 0, 1, 3, 3, 4]
}

test "one sample for each pixel skips no column and no row" (size: u8) {
  side = Int(size) + 1
  axis = Axis { from: 0.0, to: F32(side) }
  grid = Grid(View { width: side, height: side, x: axis, y: axis, max_gap: 1.0 })
  for at in 0..side {
    expect grid.column_of(F32(at)) == at and grid.view.row_of(F64(at)) == at
  }
}

test "a whole number gets the column and the row that integers give it" (
  from: i16,
  length: u8,
  size: u16,
) {
  (units, side) = (Int(length) + 1, Int(size) % lap_weight + 1)
  axis = Axis { from: F32(from), to: F32(from + units) }
  grid = Grid(View { width: side, height: side, x: axis, y: axis, max_gap: 1.0 })
  for at in 0..=units {
    exact = min(at * side / units, side - 1)
    expect grid.column_of(F32(from + at)) == exact and grid.view.row_of(F64(from + at)) == exact
  }
}

test "the floats on each side of an edge get the plain version's columns" (
  ends: (F32, F32),
  width: u8,
) {
  x = Axis { from: min(ends.0, ends.1), to: max(ends.0, ends.1) }
  grid = Grid(View { ..square, width: 1 + Int(width), x }) catch :x_axis { return }
  for edge in grid.edges {
    near = F32(edge)
    for sample in [near.nextafter(-F32.infinity()), near, near.nextafter(F32.infinity())] {
      expect grid.column_of(sample) == plain.column_of(grid.view, sample)
    }
  }
}

test "a value off the scale gets the nearest row" {
  expect [-1e38, -0.1, 1.0, 1.1, 1e38].map(y => square.row_of(y)) == [0, 0, 3, 3, 3]
}

test "an axis may span every finite number" {
  axis = Axis { from: -F32.max_value(), to: F32.max_value() }
  grid = Grid(View { ..square, x: axis, y: axis })
  expect [axis.from, 0.0, axis.to].map(x => grid.column_of(x)) == [0, 2, 3]
  expect grid.view.row_of(0.0) == 2
}

test "a view that can't be drawn is refused" {
  axis = Axis { from: 0.0, to: each(F32(0), F32(-1), F32.nan(), F32.infinity()) }
  expect Grid(View { ..square, x: axis }) fails :x_axis
  expect Grid(View { ..square, y: axis }) fails :y_axis
  expect Grid(View { ..square, max_gap: each(F32(-1), F32.nan()) }) fails :max_gap
}
