// One band of an overlay's columns. Bands share nothing, so each can go to its own core.

import ./counters { Counters }
import ./footprint { Footprint, Stroke }
import ./line { Line, Section, lookahead, prefetch }
import ./roster { Roster }
import ./tracing
import ./view { Grid, View, band_width }

pub type Seat = u32

// The footprint of each lap that has data here is kept, so that removing the lap takes away just
// what it added.
pub type Band {
  number: Size,
  pub readonly counters: Counters,
  // A lap has the same place in all three of these.
  pub readonly seats: List<Seat> = [],
  outlines: Roster,
  strokes: List<List<Stroke>> = [],
  // The place of each seat's lap. It means nothing unless `seats` agrees.
  places: List<u32> = [],
}

pub fn Band.new(shown: View, number: Size) -> Band {
  width = min(band_width, shown.width - number * band_width)
  Band { number, counters: Counters(width, shown.height), outlines: Roster(width, shown.height) }
}

fn Band.traced(self, grid: Grid, section: Section) -> Footprint {
  var footprint = Footprint {}
  earlier = tracing.trace_section(grid, @number, section, edit footprint.outline)
  footprint.share_with(earlier)
  footprint.limit_outline(@outlines.tallest)
  footprint
}

pub fn Band.add(edit self, grid: Grid, line: Line, seat: Seat) {
  footprint = @traced(grid, line.section(@number) else return)
  @counters.add(footprint)
  @outlines.push(footprint.outline)
  @give_place(seat, footprint.strokes)
}

// With fewer laps than this, it's quicker to draw each one than to tally their spans.
pub const large_batch = 200

pub fn Band.add_all(edit self, grid: Grid, lines: [Line], seats: [Seat]) {
  sections = lines.map(line => line.section(@number))
  count = sections.count(section => section is not none)
  @outlines.reserve(count)
  if count < large_batch {
    for at, line in lines { @add(grid, line, seats[at]) }
    return
  }

  for at, section in sections {
    if sections.get(at + 1) is some(some(next)) { prefetch(next.xs, next.ys, 0, lookahead) }
    footprint = @traced(grid, section else continue)
    @counters.add_strokes(footprint.strokes)
    @outlines.push_undrawn(footprint.outline)
    @give_place(seats[at], footprint.strokes)
  }

  @outlines.draw_last(count, edit @counters)
}

fn Band.give_place(edit self, seat: Seat, take strokes: List<Stroke>) {
  @strokes.push(strokes)
  @places.grow_to(seat + 1, 0)
  @places[seat] = u32(@seats.size)
  @seats.push(seat)
}

fn Band.place_of(self, seat: Seat) -> Size? {
  place = Int(try @places.get(seat))
  if @seats.get(place) == seat { place } else { none }
}

pub fn Band.remove(edit self, seat: Seat) {
  place = @place_of(seat) else return
  @places[@seats[@seats.size - 1]] = u32(place)
  @seats.swap_remove(place)
  strokes = @strokes.swap_remove(place)
  @counters.remove(Footprint { outline: @outlines.outline_at(place), strokes })
  @outlines.swap_remove(place)
}

pub fn Band.footprint_of(self, seat: Seat) -> Footprint? {
  place = try @place_of(seat)
  Footprint { outline: @outlines.outline_at(place), strokes: @strokes[place] }
}

// Returns the cost here of a lap that hasn't been added.
pub fn Band.cost_of(self, grid: Grid, line: Line) -> F64 {
  footprint = @traced(grid, line.section(@number) else return 0.0)
  roster.total_of(@counters.column_costs(footprint.outline, is_added: false))
    + @counters.cost_of(footprint.strokes, is_added: false)
}

// With fewer laps than this, it's quicker to visit their pixels than to make price lists.
pub const crowd = 64

// Returns the cost of each lap that has data here. `seats` says which is which.
pub fn Band.costs(self) -> List<F64> {
  var totals = if @strokes.size >= crowd {
    @outlines.costs(@counters)
  } else {
    @plain_outline_costs()
  }

  // Strokes gather in a few bands, so idle cores help with them.
  totals.parallel_chunks(128, (start, edit part) => {
    for at, edit total in part {
      if @strokes.get(start + at + 4) is some(later) {
        for ahead in 0..later.size by 4 { later.prefetch(ahead) }
      }

      strokes = @strokes[start + at]
      if not strokes.is_empty() { total += @counters.cost_of(strokes, is_added: true) }
    }
  })

  totals
}

fn Band.plain_outline_costs(self) -> List<F64> {
  List.filled_by(@strokes.size, place => {
    roster.total_of(@counters.column_costs(@outlines.outline_at(place), is_added: true))
  })
}
