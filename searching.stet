// What a caller counts as leaving the usual path, and where to look.

import ./view { Grid }

// The percentage of the other laps that's set aside, on each side, to find the usual path.
pub type Trim = Int where 0 <= it <= 49

// Part of the x axis. Its ends are F64s, as a departure's are, so that they can be exactly on the
// edges of columns.
pub data Stretch { from: F64, to: F64 }

pub type BadSearch = tolerance | stretch

BadSearch is Shown {
  fn text(self) -> Text {
    match self {
      :tolerance => "the tolerance has to be finite, and zero or more"
      :stretch => "the stretch has to run from a finite number to a larger one"
    }
  }
}

// A lap strays where it's more than `tolerance`, in y's units, outside the usual path.
pub type Search {
  pub readonly tolerance: F64,
  pub readonly trim: Trim,
  pub readonly stretch: Stretch?,
}

// Without a stretch, it searches the whole view.
pub fn Search.new(tolerance: F64, trim: Trim, stretch: Stretch? = none) -> Search fails BadSearch {
  spec has_tolerance = 0.0 <= tolerance <= F64.max_value()
  spec has_stretch = if stretch is some(given) {
    -F64.max_value() <= given.from < given.to <= F64.max_value()
  } else {
    true
  }

  claim if not has_tolerance {
    fails :tolerance
  } else if has_stretch {
    succeeds
  } else {
    fails :stretch
  }

  claim if succeeds { identical(result, Search { tolerance, trim, stretch }) }

  if not tolerance.is_finite() or tolerance < 0.0 { fail :tolerance }
  if stretch is some(given) and not given.is_usable() { fail :stretch }
  Search { tolerance, trim, stretch }
}

fn Stretch.is_usable(self) -> Bool { @from.is_finite() and @to.is_finite() and @from < @to }

// A column is searched if it overlaps the stretch by more than a point.
pub fn is_searched(search: Search, grid: Grid, column: Int) -> Bool {
  require 0 <= column < grid.view.width

  stretch = search.stretch else return true
  grid.edges[column] < stretch.to and stretch.from < grid.edges[column + 1]
}
