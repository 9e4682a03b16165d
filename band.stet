// One band of an overlay's columns, and how laps are added to it and removed. Bands share nothing,
// so each can go to its own core.

part proofs/band

import ./archive { Archive }
import ./counters { Counters }
import ./footprint { Footprint, column_is_shared, is_shared, traced }
import ./line { Line, has_data }
import ./reach { Direction, Reach, traced_reaches }
import ./seating { Seat }
import ./view { Grid, View, band_width }

pub type Band {
  pub readonly number: Size,
  pub readonly counters: Counters,
  pub readonly laps: Archive,
}
  claim @counters.width == @laps.width and @counters.height == @laps.height
  // The counters hold the weight of the laps that are here, and nothing else.
  claim every column: Int, row: Int { @counters.count(column, row) == @laps.total(column, row) }
  claim every method {
    @number == old @number and @laps.width == old @laps.width and @laps.height == old @laps.height
  }

pub spec fn Band.is_part_of(self, shown: View) -> Bool {
  @laps.width == shown.width_of(@number) and @laps.height == shown.height
}

// The seat's lap has one weight in each column where the line has data, and none in any other.
pub spec fn has_drawn(laps: Archive, band: Int, grid: Grid, line: Line, seat: Seat) -> Bool {
  opaque
  has_traced(laps, band, grid, line, seat) and every column in 0..laps.width {
    is_shared(
      laps.column_of(seat, column),
      has_data(grid, line.xs, line.ys, band * band_width + column),
    )
  }
}

// The seat's lap has the tops and bottoms that tracing the line again would give.
pub spec fn has_traced(laps: Archive, band: Int, grid: Grid, line: Line, seat: Seat) -> Bool {
  opaque
  number = Size.of(band) else return false
  line.suits(grid)
    and if traced_reaches(grid, number, line) returns reaches {
      every column, its in reaches, side: Direction {
        its.on(side) == laps.reach_of(seat, column, side)
      }
    }
}

pub spec fn has_drawn_all(
  laps: Archive,
  band: Int,
  grid: Grid,
  lines: [Line],
  seats: [Seat],
) -> Bool {
  lines.size <= seats.size
    and every at, line in lines { has_drawn(laps, band, grid, line, seats[at]) }
}

pub fn Band.new(shown: View, number: Size) -> Band {
  claim result.number == number
    and result.is_part_of(shown)
    and result.laps.seating.seats.is_empty()

  width = min(band_width, shown.width - number * band_width)
  Band { number, counters: Counters(width, shown.height), laps: Archive(width, shown.height) }
}

pub fn Band.add(edit self, grid: Grid, line: Line, seat: Seat) {
  proved require @is_part_of(grid.view), line.suits(grid), not @laps.has(seat)
  claim has_drawn(@laps, @number, grid, line, seat)
  claim every other: Seat { other == seat or @laps.keeps(other, old @laps) }

  footprint = traced(grid, @number, line.section(grid, @number) else return, @laps.ribbons.tallest)
  spec drawn = footprint
  @counters.add(footprint)
  @laps.push(seat, footprint)
  proof footprint_is_drawn(@laps, @number, grid, line, seat, drawn)
}

// With fewer laps than this, it's quicker to draw each one than to tally their spans.
pub const large_batch = 200

pub fn Band.add_all(edit self, grid: Grid, lines: [Line], seats: [Seat]) {
  proved require @is_part_of(grid.view), every line in lines { line.suits(grid) }
  proved require seats.size == lines.size, seats.all_distinct(seat => seat)
  proved require every seat in seats { not @laps.has(seat) }
  claim has_drawn_all(@laps, @number, grid, lines, seats)
  claim every other: Seat { seats.has(other) or @laps.keeps(other, old @laps) }

  sections = lines.map(line => line.section(grid, @number))
  count = sections.count(section => section is not none)
  @laps.reserve(count)
  if count < large_batch {
    @add_singly(grid, lines, seats)
  } else {
    @laps.push_and_draw(grid, @number, sections, seats, edit @counters)
    proof sections_are_drawn(@laps, @number, grid, lines, seats)
  }
}

fn Band.add_singly(edit self, grid: Grid, lines: [Line], seats: [Seat]) {
  proved require @is_part_of(grid.view), every line in lines { line.suits(grid) }
  proved require seats.size == lines.size, seats.all_distinct(seat => seat)
  proved require every seat in seats { not @laps.has(seat) }
  claim has_drawn_all(@laps, @number, grid, lines, seats)
  claim every other: Seat { seats.has(other) or @laps.keeps(other, old @laps) }

  for at, line in lines {
    invariant every other: Seat { seats[..at].has(other) or @laps.keeps(other, old @laps) }

    // Adding a lap leaves the earlier ones drawn.
    invariant has_drawn_all(@laps, @number, grid, lines[..at], seats)

    spec before = @laps
    @add(grid, line, seats[at])
    proof kept_laps_stay_drawn(before, @laps, @number, grid, lines[..at], seats)
  }
}

pub fn Band.remove(edit self, seat: Seat) {
  claim not @laps.has(seat)
  claim every other: Seat { other == seat or @laps.keeps(other, old @laps) }

  @counters.remove(@laps.remove(seat) else return)
}
