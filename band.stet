// One band of an overlay's columns. Bands share nothing, so each can go to its own core.

import ./counters { Counters }
import ./footprint { Footprint, Stroke, fits_by_its_pixels }
import ./line { Line, Section, has_data, lookahead, prefetch }
import ./roster { Roster }
import ./seating { Seat, Seating }
import ./tracing
import ./view { Grid, View, band_width }

// The footprint of each lap that has data here is kept, so that removing the lap takes away just
// what it added.
pub type Band {
  number: Size,
  pub readonly counters: Counters,
  // A lap has the same place in all three of these.
  pub readonly seating: Seating = Seating(),
  outlines: Roster,
  strokes: List<List<Stroke>> = [],
}

pub fn Band.new(shown: View, number: Size) -> Band {
  claim result.seating.seats.is_empty()

  width = min(band_width, shown.width - number * band_width)
  Band { number, counters: Counters(width, shown.height), outlines: Roster(width, shown.height) }
}

pub spec fn Band.has(self, seat: Seat) -> Bool { @seating.seats.has(seat) }

fn traced(grid: Grid, band: Size, section: Section, tallest: u16) -> Footprint {
  spec width = grid.view.width_of(band)

  proved require section.suits(grid, band)
  claim result.is_fair() and result.fits(width, grid.view.height)
  claim result.outline.is_within(tallest)
  claim every column in 0..width {
    result.has_column(column) == has_data(grid, section.xs, section.ys, band * band_width + column)
  }

  var footprint = Footprint {}
  earlier = tracing.trace_section(grid, band, section, edit footprint.outline)
  spec last = footprint.outline
  footprint.share_with(earlier)
  footprint.limit_outline(tallest)

  // It has just the pixels that were traced.
  prove every column: Int, row: Int {
    footprint.covers(column, row)
      == (last.covers(column, row) or tracing.cover(earlier, column, row))
  }

  proof fits_by_its_pixels(footprint, width, grid.view.height)
  footprint
}

pub fn Band.add(edit self, grid: Grid, line: Line, seat: Seat) {
  proved require line.suits(grid), not @has(seat)
  claim every other: Seat { other == seat or @has(other) == (old self).has(other) }

  footprint = traced(grid, @number, line.section(grid, @number) else return, @outlines.tallest)
  @counters.add(footprint)
  @outlines.push(footprint.outline)
  @strokes.push(footprint.strokes)
  @seating.push(seat)
}

// With fewer laps than this, it's quicker to draw each one than to tally their spans.
pub const large_batch = 200

pub fn Band.add_all(edit self, grid: Grid, lines: [Line], seats: [Seat]) {
  proved require seats.size == lines.size, every line in lines { line.suits(grid) }
  proved require seats.all_distinct(seat => seat), every seat in seats { not @has(seat) }
  claim every other: Seat { seats.has(other) or @has(other) == (old self).has(other) }

  sections = lines.map(line => line.section(grid, @number))
  count = sections.count(section => section is not none)
  @outlines.reserve(count)
  if count < large_batch {
    for at, line in lines {
      invariant every other: Seat {
        seats[..at].has(other) or @has(other) == (old self).has(other)
      }

      @add(grid, line, seats[at])
    }

    return
  }

  for at, section in sections {
    invariant every other: Seat {
      seats[..at].has(other) or @has(other) == (old self).has(other)
    }

    if sections.get(at + 1) is some(some(next)) { prefetch(next.xs, next.ys, 0, lookahead) }
    footprint = traced(grid, @number, section else continue, @outlines.tallest)
    @counters.add_strokes(footprint.strokes)
    @outlines.push_undrawn(footprint.outline)
    @strokes.push(footprint.strokes)
    @seating.push(seats[at])
  }

  @outlines.draw_last(count, edit @counters)
}

pub fn Band.remove(edit self, seat: Seat) {
  claim every other: Seat { @has(other) == (other != seat and (old self).has(other)) }

  place = @seating.place_of(seat) else return
  @seating.swap_remove(place)
  strokes = @strokes.swap_remove(place)
  @counters.remove(Footprint { outline: @outlines.outline_at(place), strokes })
  @outlines.swap_remove(place)
}

pub fn Band.footprint_of(self, seat: Seat) -> Footprint? {
  place = try @seating.place_of(seat)
  Footprint { outline: @outlines.outline_at(place), strokes: @strokes[place] }
}

// Returns the cost here of a lap that hasn't been added.
pub fn Band.cost_of(self, grid: Grid, line: Line) -> F64 {
  proved require line.suits(grid)

  footprint = traced(grid, @number, line.section(grid, @number) else return 0.0, @outlines.tallest)
  roster.total_of(@counters.column_costs(footprint.outline, is_added: false))
    + @counters.cost_of(footprint.strokes, is_added: false)
}

// With fewer laps than this, it's quicker to visit their pixels than to make price lists.
pub const crowd = 64

// Returns the cost of each lap that has data here. `seats` says which is which.
pub fn Band.costs(self) -> List<F64> {
  var totals = if @strokes.size >= crowd {
    @outlines.costs(@counters)
  } else {
    @plain_outline_costs()
  }

  // Strokes gather in a few bands, so idle cores help with them.
  totals.parallel_chunks(128, (start, edit part) => {
    for at, edit total in part {
      if @strokes.get(start + at + 4) is some(later) {
        for ahead in 0..later.size by 4 { later.prefetch(ahead) }
      }

      strokes = @strokes[start + at]
      if not strokes.is_empty() { total += @counters.cost_of(strokes, is_added: true) }
    }
  })

  totals
}

fn Band.plain_outline_costs(self) -> List<F64> {
  List.filled_by(@strokes.size, place => {
    roster.total_of(@counters.column_costs(@outlines.outline_at(place), is_added: true))
  })
}
