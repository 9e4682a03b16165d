// One band of an overlay's columns. Bands share nothing, so each can go to its own core.

part proofs/band

import ./archive { Archive }
import ./counters { Counters, max_ribbon_size }
import ./footprint { Footprint, Stroke, column_is_shared, is_shared, traced }
import ./line { Line, has_data, lookahead, prefetch }
import ./reach { Direction, Reach, traced_reaches }
import ./roster
import ./seating { Seat }
import ./tracing { Ribbon }
import ./view { Grid, View, band_width }

pub type Band {
  pub readonly number: Size,
  pub readonly counters: Counters,
  pub readonly laps: Archive,
}
  claim @counters.width == @laps.width and @counters.height == @laps.height
  // The counters hold the weight of the laps that are here, and nothing else.
  claim every column: Int, row: Int { @counters.count(column, row) == @laps.total(column, row) }
  claim every method {
    @number == old @number and @laps.width == old @laps.width and @laps.height == old @laps.height
  }

pub spec fn Band.is_part_of(self, shown: View) -> Bool {
  @laps.width == shown.width_of(@number) and @laps.height == shown.height
}

// The seat's lap has one weight in each column where the line has data, and none in any other.
pub spec fn has_drawn(laps: Archive, band: Int, grid: Grid, line: Line, seat: Seat) -> Bool {
  opaque
  has_traced(laps, band, grid, line, seat) and every column in 0..laps.width {
    is_shared(
      laps.column_of(seat, column),
      has_data(grid, line.xs, line.ys, band * band_width + column),
    )
  }
}

// The seat's lap has the tops and bottoms that tracing the line again would give.
pub spec fn has_traced(laps: Archive, band: Int, grid: Grid, line: Line, seat: Seat) -> Bool {
  opaque
  number = Size.of(band) else return false
  line.suits(grid)
    and if traced_reaches(grid, number, line) returns reaches {
      every column, its in reaches, side: Direction {
        its.on(side) == laps.reach_of(seat, column, side)
      }
    }
}

pub spec fn has_drawn_all(
  laps: Archive,
  band: Int,
  grid: Grid,
  lines: [Line],
  seats: [Seat],
) -> Bool {
  lines.size <= seats.size
    and every at, line in lines { has_drawn(laps, band, grid, line, seats[at]) }
}

pub fn Band.new(shown: View, number: Size) -> Band {
  claim result.number == number
    and result.is_part_of(shown)
    and result.laps.seating.seats.is_empty()

  width = min(band_width, shown.width - number * band_width)
  Band { number, counters: Counters(width, shown.height), laps: Archive(width, shown.height) }
}

pub fn Band.add(edit self, grid: Grid, line: Line, seat: Seat) {
  proved require @is_part_of(grid.view), line.suits(grid), not @laps.has(seat)
  claim has_drawn(@laps, @number, grid, line, seat)
  claim every other: Seat { other == seat or @laps.keeps(other, old @laps) }

  footprint = traced(grid, @number, line.section(grid, @number) else return, @laps.ribbons.tallest)
  spec drawn = footprint
  @counters.add(footprint)
  @laps.push(seat, footprint, is_drawn: true)
  proof footprint_is_drawn(@laps, @number, grid, line, seat, drawn)
}

// With fewer laps than this, it's quicker to draw each one than to tally their spans.
pub const large_batch = 200

pub fn Band.add_all(edit self, grid: Grid, lines: [Line], seats: [Seat]) {
  proved require @is_part_of(grid.view), every line in lines { line.suits(grid) }
  proved require seats.size == lines.size, seats.all_distinct(seat => seat)
  proved require every seat in seats { not @laps.has(seat) }
  claim has_drawn_all(@laps, @number, grid, lines, seats)
  claim every other: Seat { seats.has(other) or @laps.keeps(other, old @laps) }

  sections = lines.map(line => line.section(grid, @number))
  count = sections.count(section => section is not none)
  @laps.reserve(count)
  if count < large_batch {
    for at, line in lines {
      invariant @number == old @number and @is_part_of(grid.view)
      invariant every other: Seat { seats[..at].has(other) or @laps.keeps(other, old @laps) }
      invariant has_drawn_all(@laps, @number, grid, lines[..at], seats)

      spec before = @laps
      @add(grid, line, seats[at])
      proof kept_laps_stay_drawn(before, @laps, @number, grid, lines[..at], seats)
    }

    return
  }

  spec first = @laps.strokes.size
  for at, section in sections {
    invariant @counters.width == @laps.width and @counters.height == @laps.height
    invariant every other: Seat { seats[..at].has(other) or @laps.keeps(other, old @laps) }
    invariant @laps.strokes.size == first + sections[..at].count(each => each is not none)

    invariant has_drawn_all(@laps, @number, grid, lines[..at], seats)

    // The counters lack just the new ribbons.
    invariant every x: Int, y: Int {
      @counters.count(x, y) + @laps.ribbons.weight_from(first, x, y) == @laps.total(x, y)
    }

    if sections.get(at + 1) is some(some(next)) { prefetch(next.xs, next.ys, 0, lookahead) }
    footprint = traced(grid, @number, section else continue, @laps.ribbons.tallest)
    spec (drawn, before) = (footprint, @laps)
    @counters.add_strokes(footprint.strokes)
    @laps.push(seats[at], footprint, is_drawn: false)
    proof footprint_is_drawn(@laps, @number, grid, lines[at], seats[at], drawn)
    proof kept_laps_stay_drawn(before, @laps, @number, grid, lines[..at], seats)
  }

  spec undrawn = @laps
  @laps.draw_last(count, edit @counters)
  proof kept_laps_stay_drawn(undrawn, @laps, @number, grid, lines, seats)
}

pub fn Band.remove(edit self, seat: Seat) {
  claim not @laps.has(seat)
  claim every other: Seat { other == seat or @laps.keeps(other, old @laps) }

  @counters.remove(@laps.remove(seat) else return)
}

// Returns the cost here of a lap that hasn't been added.
pub fn Band.cost_of(self, grid: Grid, line: Line) -> F64 {
  proved require @is_part_of(grid.view), line.suits(grid)

  footprint =
    traced(grid, @number, line.section(grid, @number) else return 0.0, @laps.ribbons.tallest)
  roster.total_of(@counters.column_costs(footprint.ribbon, is_added: false))
    + @counters.cost_of(footprint.strokes, is_added: false)
}

// With fewer laps than this, it's quicker to visit their pixels than to make price lists.
pub const crowd = 64

// Returns the cost of each lap that has data here. They're in the order of its seating.
pub fn Band.costs(self) -> List<F64> {
  claim result.size == @laps.strokes.size

  // A lap's own weight doesn't count. A crowd's price lists are only tested.
  claim every place, seat in @laps.seating.seats, others: Counters {
    if result.size < crowd
        and @lacks(others, seat)
        and @laps.ribbons.ribbon_at(place) returns ribbon {
      identical(result[place], cost_among(others, ribbon, @laps.strokes[place]))
    }
  }

  var totals = if @laps.strokes.size >= crowd {
    @laps.ribbons.costs(@counters)
  } else {
    @plain_ribbon_costs()
  }

  @add_stroke_costs(edit totals)
  prove every place, seat in @laps.seating.seats, others: Counters, ribbon: Ribbon {
    if @lacks(others, seat)
        and @laps.ribbons.holds(place, ribbon)
        and ribbon.is_within(max_ribbon_size) {
      identical(@counters.ribbon_costs(ribbon, true), others.ribbon_costs(ribbon, false))
        and identical(
          @counters.strokes_cost(@laps.strokes[place], true),
          others.strokes_cost(@laps.strokes[place], false),
        )
    }
  } by {
    footprint = Footprint { ribbon, strokes: @laps.strokes[place] }
    archive.place_has_the_footprint(@laps, place, footprint)
    counters.own_weight_is_ignored(@counters, others, footprint)
  }

  totals
}

// `others` has the weight of all of the band's laps but this one.
pub spec fn Band.lacks(self, others: Counters, seat: Seat) -> Bool {
  every column: Int, row: Int {
    others.count(column, row) == @laps.total(column, row) - @laps.weight_of(seat, column, row)
  }
}

// The cost of a lap that isn't in the counters.
pub spec fn cost_among(others: Counters, ribbon: Ribbon, strokes: [Stroke]) -> F64 {
  spans = roster.total_of_pairs(others.ribbon_costs(ribbon, is_added: false), band_width / 2)
  if strokes.is_empty() { spans } else { spans + others.strokes_cost(strokes, is_added: false) }
}

fn Band.plain_ribbon_costs(self) -> List<F64> {
  claim result.size == @laps.strokes.size
  claim every place, cost in result {
    if @laps.ribbons.ribbon_at(place) returns ribbon {
      identical(cost, roster.total_of_pairs(@counters.ribbon_costs(ribbon, true), band_width / 2))
    }
  }

  List.filled_by(@laps.strokes.size, place => {
    roster.total_of(@counters.column_costs(@laps.ribbons.ribbon_at(place), is_added: true))
  })
}

// `after` is `before` plus the cost of the strokes at a place.
spec fn Band.has_charged(self, place: Int, before: F64, after: F64) -> Bool {
  opaque
  strokes = @laps.strokes.get(place) else return false
  identical(
    after,
    if strokes.is_empty() { before } else { before + @counters.strokes_cost(strokes, true) },
  )
}

// Strokes gather in a few bands, so idle cores help with them.
fn Band.add_stroke_costs(self, edit totals: [F64]) {
  claim every place, total in totals { @has_charged(place, (old totals)[place], total) }

  totals.parallel_chunks(128, (start, edit part) => {
    invariant every place, total in totals {
      if place < start {
        @has_charged(place, (old totals)[place], total)
      } else {
        identical(total, (old totals)[place])
      }
    }

    @charge_strokes(start, edit part)
  })
}

fn Band.charge_strokes(self, start: Size, edit totals: [F64]) {
  claim every at, total in totals { @has_charged(start + at, (old totals)[at], total) }

  for at, edit total in totals {
    if @laps.strokes.get(start + at + 4) is some(later) {
      for ahead in 0..later.size by 4 { later.prefetch(ahead) }
    }

    strokes = @laps.strokes[start + at]
    if not strokes.is_empty() { total += @counters.cost_of(strokes, is_added: true) }
  }
}
