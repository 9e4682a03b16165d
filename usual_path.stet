// Measures laps against the path that the others take, and says where they leave it.

import parallel

import ./band { Band }
import ./reach { Direction, Reach, is_limit }
import ./runs { Run, runs_of }
import ./searching { Search, is_searched }
import ./view { Grid, View, band_width }

// A whole run of columns where a lap strays the same way. `start`, `end` and `peak_x` are in x's
// units, `peak` is a distance in y's, and `area` is in both multiplied.
pub data Departure { side: Direction, start: F64, end: F64, peak: F64, peak_x: F64, area: F64 }

// The ceiling and the floor in each of a view's columns. One that isn't searched has no limit.
pub type UsualPath { pub readonly limits: List<Reach>, pub readonly tolerance: F64 }

pub spec fn UsualPath.is_of(
  self,
  grid: Grid,
  bands: [Band],
  search: Search,
  is_added: Bool,
) -> Bool {
  identical(@tolerance, search.tolerance)
    and @limits.size == grid.view.width
    and every column, limit in @limits, side: Direction {
      if is_searched(search, grid, column) {
        bands.get(column / band_width) is some(own)
          and is_limit(
            limit.on(side),
            own.laps.reaches_in(column % band_width, side),
            search.trim,
            is_added,
          )
      } else {
        limit == reach.unlimited
      }
    }
}

pub spec fn UsualPath.strayed(self, shown: View, own: [Reach], side: Direction) -> List<Int> {
  range_list(0, min(own.size, @limits.size)).map(column => {
    rows = own[column].rows_beyond(@limits[column], side)
    if shown.height_of(rows) > @tolerance { rows } else { 0 }
  })
}

// `is_added` says whether it's for the laps that are in the bands, or for one that isn't.
pub fn UsualPath.new(grid: Grid, bands: [Band], search: Search, is_added: Bool) -> UsualPath {
  claim result.is_of(grid, bands, search, is_added)

  usual = parallel.map(bands, each => each.laps.usual_reaches(search.trim, is_added))
  limits = List.filled_by(grid.view.width, column => {
    if not is_searched(search, grid, column) { return reach.unlimited }
    usual[column / band_width][column % band_width]
  })

  UsualPath { limits, tolerance: search.tolerance }
}

// `own` is a lap's reach in each column.
pub fn UsualPath.departures(self, grid: Grid, own: [Reach]) -> List<Departure> {
  claim identical(
    result,
    departures_of(grid, @strayed(grid.view, own, :above), @strayed(grid.view, own, :below)),
  )

  departures_of(grid, @rows_strayed(grid.view, own, :above), @rows_strayed(grid.view, own, :below))
}

// Says whether each column is in any of a lap's departures.
pub fn UsualPath.strayed_columns(self, shown: View, own: [Reach]) -> List<Bool> {
  (above, below) = (@rows_strayed(shown, own, :above), @rows_strayed(shown, own, :below))
  List.filled_by(@limits.size, column => above[column] > 0 or below[column] > 0)
}

fn UsualPath.rows_strayed(self, shown: View, own: [Reach], side: Direction) -> List<Int> {
  claim result == @strayed(shown, own, side)

  List.filled_by(@limits.size, column => {
    rows = own[column].rows_beyond(@limits[column], side)
    if shown.height_of(rows) > @tolerance { rows } else { 0 }
  })
}

// Each list has the rows by which a lap strays that way in each column.
pub fn departures_of(grid: Grid, above: [Int], below: [Int]) -> List<Departure> {
  // The overlay's claims call this, so it's what ties them to those of `runs_of`.
  claim result.size == runs_of(above, below).size and every at, run in runs_of(above, below) {
    Departure { side, start, end, .. } = result[at]
    identical((side, start, end), (run.side, grid.edges[run.first], grid.edges[run.end]))
  }

  runs_of(above, below).map(run => departure_of(run, grid))
}

fn departure_of(run: Run, grid: Grid) -> Departure {
  Departure {
    side: run.side,
    start: grid.edges[run.first],
    end: grid.edges[run.end],
    peak: grid.view.height_of(run.peak),
    peak_x: (grid.edges[run.peak_column] + grid.edges[run.peak_column + 1]) / 2.0,
    area: grid.view.area_of(run.pixels),
  }
}
