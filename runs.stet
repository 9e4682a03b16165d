// Gathers the columns where a lap strays into runs, in whole pixels.

import ./reach { Direction }

// A departure in the columns `first..end`. It's furthest out, by `peak` rows, in `peak_column`.
// `pixels` is the sum of its rows.
pub data Run { side: Direction, first: Int, end: Int, peak: Int, peak_column: Int, pixels: Int }

// Each list has the rows by which a lap strays that way in each column, or 0 where it doesn't. The
// runs come by their first column, above before below.
pub fn runs_of(above: [Int], below: [Int]) -> List<Run> {
  var runs = runs_on(:above, above) + runs_on(:below, below)
  runs.sort_by_int(run => 2 * run.first + Int(run.side is :below))
  runs
}

fn runs_on(side: Direction, strayed: [Int]) -> List<Run> {
  var runs = List<Run>(), column: Size = 0
  while column < strayed.size {
    decreases strayed.size - column

    if strayed[column] > 0 {
      run = run_from(column, side, strayed)
      runs.push(run)
      column = run.end
    } else {
      column += 1
    }
  }

  runs
}

fn run_from(first: Size, side: Direction, strayed: [Int]) -> Run {
  var end = first, peak_column = first, pixels = 0
  while end < strayed.size and strayed[end] > 0 {
    if strayed[end] > strayed[peak_column] { peak_column = end }
    pixels += strayed[end]
    end += 1
  }

  Run { side, first, end, peak: strayed[peak_column], peak_column, pixels }
}
