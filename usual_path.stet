// Measures laps against the path that the others take, and says where they leave it.

import parallel

import ./band { Band }
import ./reach { Direction, Reach }
import ./runs { Run, runs_of }
import ./searching { Search, is_searched }
import ./view { Grid, View, band_width }

// A whole run of columns where a lap strays the same way. `start`, `end` and `peak_x` are in x's
// units, `peak` is a distance in y's, and `area` is in both multiplied.
pub data Departure { side: Direction, start: F64, end: F64, peak: F64, peak_x: F64, area: F64 }

// The ceiling and the floor in each of a view's columns. One that isn't searched has no limit.
pub type UsualPath { limits: List<Reach>, tolerance: F64 }

// `is_added` says whether it's for the laps that are in the bands, or for one that isn't.
pub fn UsualPath.new(grid: Grid, bands: [Band], search: Search, is_added: Bool) -> UsualPath {
  usual = parallel.map(bands, each => each.laps.usual_reaches(search.trim, is_added))
  limits = List.filled_by(grid.view.width, column => {
    if not is_searched(search, grid, column) { return reach.unlimited }
    usual[column / band_width][column % band_width]
  })

  UsualPath { limits, tolerance: search.tolerance }
}

// `own` is a lap's reach in each column.
pub fn UsualPath.departures(self, grid: Grid, own: [Reach]) -> List<Departure> {
  found = runs_of(@rows_strayed(grid.view, own, :above), @rows_strayed(grid.view, own, :below))
  found.map(run => departure_of(run, grid))
}

// Says whether each column is in any of a lap's departures.
pub fn UsualPath.strayed_columns(self, shown: View, own: [Reach]) -> List<Bool> {
  (above, below) = (@rows_strayed(shown, own, :above), @rows_strayed(shown, own, :below))
  List.filled_by(@limits.size, column => above[column] > 0 or below[column] > 0)
}

fn UsualPath.rows_strayed(self, shown: View, own: [Reach], side: Direction) -> List<Int> {
  List.filled_by(@limits.size, column => {
    rows = own[column].rows_beyond(@limits[column], side)
    if shown.height_of(rows) > @tolerance { rows } else { 0 }
  })
}

fn departure_of(run: Run, grid: Grid) -> Departure {
  Departure {
    side: run.side,
    start: grid.edges[run.first],
    end: grid.edges[run.end],
    peak: grid.view.height_of(run.peak),
    peak_x: (grid.edges[run.peak_column] + grid.edges[run.peak_column + 1]) / 2.0,
    area: grid.view.area_of(run.pixels),
  }
}
