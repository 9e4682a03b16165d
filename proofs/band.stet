// Lemmas that a lap has been drawn in a band.

part of band

proof fn footprint_is_drawn(
  laps: Archive,
  band: Int,
  grid: Grid,
  line: Line,
  seat: Seat,
  drawn: Footprint,
) {
  require laps.holds(seat, drawn), laps.width <= band_width
  require every column in 0..laps.width {
    drawn.has_column(column) == has_data(grid, line.xs, line.ys, band * band_width + column)
  }

  claim has_drawn(laps, band, grid, line, seat)

  prove every column in 0..laps.width {
    is_shared(laps.column_of(seat, column), drawn.has_column(column))
  } by {
    column_is_shared(drawn, laps.width, column, laps.column_of(seat, column))
  }
}

proof fn kept_laps_stay_drawn(
  before: Archive,
  after: Archive,
  band: Int,
  grid: Grid,
  lines: [Line],
  seats: [Seat],
) {
  require has_drawn_all(before, band, grid, lines, seats)
  require after.width == before.width, after.height == before.height
  require every at in 0..lines.size { after.keeps(seats[at], before) }
  claim has_drawn_all(after, band, grid, lines, seats)
}
