// Lemmas that a lap has been drawn in a band.

part of band

proof fn footprint_is_drawn(
  laps: Archive,
  band: Size,
  grid: Grid,
  line: Line,
  seat: Seat,
  drawn: Footprint,
) {
  require laps.holds(seat, drawn), laps.width <= band_width
  require every column in 0..laps.width {
    drawn.has_column(column) == has_data(grid, line.xs, line.ys, band * band_width + column)
  }

  require line.suits(grid), laps.height == grid.view.height
  require line.section(grid, band) is some(section)
    and traced(grid, band, section, laps.ribbons.tallest) == drawn

  claim has_drawn(laps, band, grid, line, seat)

  prove every column in 0..band_width, its: Reach, side: Direction {
    if its.bounds(drawn, column, laps.height) { its.on(side) == laps.reach_of(seat, column, side) }
  } by {
    reach.bounds_give_the_reach(its, drawn, column, laps.column_of(seat, column))
  }

  prove every column in 0..laps.width {
    is_shared(laps.column_of(seat, column), drawn.has_column(column))
  } by {
    column_is_shared(drawn, laps.width, column, laps.column_of(seat, column))
  }
}

proof fn kept_laps_stay_drawn(
  before: Archive,
  after: Archive,
  band: Int,
  grid: Grid,
  lines: [Line],
  seats: [Seat],
) {
  require has_drawn_all(before, band, grid, lines, seats)
  require after.width == before.width, after.height == before.height
  require every at in 0..lines.size { after.keeps(seats[at], before) }
  claim has_drawn_all(after, band, grid, lines, seats)

  prove every at in 0..lines.size, column in 0..band_width, side: Direction {
    after.reach_of(seats[at], column, side) == before.reach_of(seats[at], column, side)
  }

  prove every at, line in lines { has_traced(after, band, grid, line, seats[at]) }
}

proof fn sections_are_drawn(laps: Archive, band: Size, grid: Grid, lines: [Line], seats: [Seat]) {
  require laps.width == grid.view.width_of(band),
    laps.height == grid.view.height,
    lines.size <= seats.size
  require every at, line in lines {
    line.suits(grid) and laps.has_section(seats[at], grid, band, line.section(grid, band))
  }

  decreases lines.size
  claim has_drawn_all(laps, band, grid, lines, seats)

  if lines.last() is some(line) {
    last = lines.size - 1
    sections_are_drawn(laps, band, grid, lines[..last], seats)
    if line.section(grid, band) is some(section) {
      footprint_is_drawn(
        laps,
        band,
        grid,
        line,
        seats[last],
        traced(grid, band, section, laps.ribbons.tallest),
      )
    }
  }
}
