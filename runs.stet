// Gathers the columns where a lap strays into runs, in whole pixels.

import ./reach { Direction }

// A departure in the columns `first..end`. It's furthest out, by `peak` rows, in `peak_column`.
// `pixels` is the sum of its rows.
pub data Run { side: Direction, first: Int, end: Int, peak: Int, peak_column: Int, pixels: Int }

pub spec fn Run.covers(self, side: Direction, column: Int) -> Bool {
  @side == side and @first <= column < @end
}

pub spec fn Run.precedes(self, other: Run) -> Bool {
  @first < other.first or (@first == other.first and @side is :above and other.side is :below)
}

// The lap strays in all of its columns, and in neither of those beside it.
pub spec fn Run.is_whole(self, strayed: [Int]) -> Bool {
  0 <= @first < @end <= strayed.size
    and (@first == 0 or strayed[@first - 1] <= 0)
    and (@end == strayed.size or strayed[@end] <= 0)
    and every column in @first..@end { strayed[column] > 0 }
}

// It has its first peak, and the sum of its rows.
pub spec fn Run.measures(self, strayed: [Int]) -> Bool {
  0 <= @first <= @peak_column < @end <= strayed.size
    and @pixels == strayed[@first..@end].sum()
    and @peak == strayed[@peak_column]
    and every column in @first..@end {
      strayed[column] < @peak or (strayed[column] == @peak and column >= @peak_column)
    }
}

// Each list has the rows by which a lap strays that way in each column, or 0 where it doesn't. The
// runs come by their first column, above before below.
pub fn runs_of(above: [Int], below: [Int]) -> List<Run> {
  // A column where the lap strays is in exactly one run on that side, and no other is in any.
  claim every column, rows in above {
    result.count(run => run.covers(:above, column)) == Int(rows > 0)
  }

  claim every column, rows in below {
    result.count(run => run.covers(:below, column)) == Int(rows > 0)
  }

  claim every run in result {
    strayed = if run.side is :above { above } else { below }
    run.is_whole(strayed) and run.measures(strayed)
  }

  claim every at, run in result {
    every earlier in result[..at] { not run.precedes(earlier) }
  }

  var runs = runs_on(:above, above) + runs_on(:below, below)
  runs.sort_by_int(run => 2 * run.first + Int(run.side is :below))
  runs
}

fn runs_on(side: Direction, strayed: [Int]) -> List<Run> {
  claim every column, rows in strayed {
    result.count(run => run.covers(side, column)) == Int(rows > 0)
  }

  claim every run in result {
    run.side == side and run.is_whole(strayed) and run.measures(strayed)
  }

  var runs = List<Run>(), column: Size = 0
  while column < strayed.size {
    // It never stops in the middle of a run.
    invariant column == 0
      or column >= strayed.size
      or strayed[column - 1] <= 0
      or strayed[column] <= 0
    invariant every at, rows in strayed {
      runs.count(run => run.covers(side, at)) == Int(at < column and rows > 0)
    }

    decreases strayed.size - column

    if strayed[column] > 0 {
      run = run_from(column, side, strayed)
      runs.push(run)
      column = run.end
    } else {
      column += 1
    }
  }

  runs
}

fn run_from(first: Size, side: Direction, strayed: [Int]) -> Run {
  proved require first < strayed.size, strayed[first] > 0, first == 0 or strayed[first - 1] <= 0
  claim result.side == side and result.first == first and result.end > first
  claim result.is_whole(strayed) and result.measures(strayed)

  var end = first + 1, peak_column = first, pixels = strayed[first]
  while end < strayed.size and strayed[end] > 0 {
    if strayed[end] > strayed[peak_column] { peak_column = end }
    pixels += strayed[end]
    end += 1
  }

  Run { side, first, end, peak: strayed[peak_column], peak_column, pixels }
}
