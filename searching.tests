import ./view { Axis, View }

test "a tolerance that's negative or not finite is refused" {
  expect Search(each(-1.0, -1e-300, F64.nan(), F64.infinity()), 0) fails :tolerance
  expect Search(each(0.0, -0.0, F64.max_value()), 49) succeeds
  expect "{BadSearch.tolerance}" == "the tolerance has to be finite, and zero or more"
}

test "a stretch that isn't finite and rising is refused" {
  (nan, infinity) = (F64.nan(), F64.infinity())
  (from, to) =
    each((40.0, 40.0), (41.0, 40.0), (nan, 1.0), (0.0, nan), (-infinity, 1.0), (0.0, infinity))
  expect Search(2.0, 0, Stretch { from, to }) fails :stretch
  expect Search(-1.0, 0, Stretch { from, to }) fails :tolerance
  expect "{BadSearch.stretch}" == "the stretch has to run from a finite number to a larger one"
}

expect [-1, 0, 49, 50].map(percent => Trim.of(percent) is not none) == [false, true, true, false]

// The view has ten columns, from 0 to 1.
fn searched(stretch: Stretch?) -> List<Int> {
  unit = Axis { from: 0.0, to: 1.0 }
  grid = Grid(View { width: 10, height: 1, x: unit, y: unit, max_gap: 1.0 })
  search = Search(0.0, 0, stretch)
  List.filled_by(10, column => column).filter(column => is_searched(search, grid, column))
}

test "a column is searched if it overlaps the stretch by more than a point" {
  expect searched(none).size == 10
  expect searched(Stretch { from: 0.3, to: 0.6 }) == [3, 4, 5]
  expect searched(Stretch { from: 0.299, to: 0.601 }) == [2, 3, 4, 5, 6]
  expect searched(Stretch { from: 0.71, to: 0.72 }) == [7]
  expect searched(Stretch { from: -1e300, to: 0.1 }) == [0]
  expect searched(Stretch { from: -1.0, to: 0.0 }).is_empty()
  expect searched(Stretch { from: 1.0, to: 2.0 }).is_empty()
}
