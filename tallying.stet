// Adds a large batch of laps to a band. Many of them have the same span in a column, so their
// ribbons are all stored first, and then tallied, and each span is drawn once.

part of archive

// The seat has the section's footprint, or isn't here if there's no section.
pub spec fn Archive.has_section(
  self,
  seat: Seat,
  grid: Grid,
  band: Size,
  section: Section?,
) -> Bool {
  given = section else return not @has(seat)
  given.suits(grid, band)
    and traced(grid, band, given, @ribbons.tallest) returns _
    and @holds(seat, traced(grid, band, given, @ribbons.tallest))
}

// Keeps each section's footprint under its seat, and draws them all into the counters.
pub fn Archive.push_and_draw(
  edit self,
  grid: Grid,
  band: Size,
  sections: [Section?],
  seats: [Seat],
  edit counters: Counters,
) {
  proved require @width == grid.view.width_of(band), @height == grid.view.height
  proved require counters.width == @width, counters.height == @height
  proved require every each in sections {
    if each is some(section) { section.suits(grid, band) }
  }

  proved require seats.size == sections.size, seats.all_distinct(seat => seat)
  proved require every seat in seats { not @has(seat) }
  claim counters.width == @width and counters.height == @height
  claim every at, seat in seats { @has_section(seat, grid, band, sections[at]) }
  claim every other: Seat { seats.has(other) or @keeps(other, old self) }
  claim every x: Int, y: Int {
    counters.count(x, y) - (old counters).count(x, y) == @total(x, y) - (old self).total(x, y)
  }

  first = @strokes.size
  for at, section in sections {
    invariant every done in 0..at { @has_section(seats[done], grid, band, sections[done]) }
    invariant every other: Seat { seats[..at].has(other) or @keeps(other, old self) }

    // The counters lack just the new ribbons.
    invariant every x: Int, y: Int {
      counters.count(x, y) - (old counters).count(x, y) + @ribbons.weight_from(first, x, y)
        == @total(x, y) - (old self).total(x, y)
    }

    if sections.get(at + 1) is some(some(next)) { prefetch(next.xs, next.ys, 0, lookahead) }
    footprint = traced(grid, band, section else continue, @ribbons.tallest)
    spec (before, given) = (self, footprint)
    counters.add_strokes(footprint.strokes)
    @ribbons.push_undrawn(footprint.ribbon)
    @strokes.push(footprint.strokes)
    @seating.push(seats[at])
    proof pushing_keeps_the_rest(before, self, seats[at], given)
  }

  @ribbons.draw_last(@strokes.size - first, edit counters)
}
