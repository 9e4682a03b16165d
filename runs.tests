test "runs are whole, have their first peak, and come by start, above before below" {
  above = [0, 0, 4, 6, 6, 0, 1]
  below = [2, 0, 1, 0, 3, 3, 5]
  expect runs_of(above, below) == [
    Run { side: :below, first: 0, end: 1, peak: 2, peak_column: 0, pixels: 2 },
    Run { side: :above, first: 2, end: 5, peak: 6, peak_column: 3, pixels: 16 },
    Run { side: :below, first: 2, end: 3, peak: 1, peak_column: 2, pixels: 1 },
    Run { side: :below, first: 4, end: 7, peak: 5, peak_column: 6, pixels: 11 },
    Run { side: :above, first: 6, end: 7, peak: 1, peak_column: 6, pixels: 1 },
  ]
}

expect runs_of([0, 0], [0, 0]).is_empty()
