// One band of an overlay's columns. Bands share nothing, so each can go to its own core.

import ./counters { Counters }
import ./footprint { Footprint, Stroke }
import ./line { Line, Section, lookahead, prefetch }
import ./roster { Roster }
import ./tracing
import ./view { Grid, View, band_width }

pub type Seat = u32

// The footprint of each lap that has data here is kept, so that removing the lap takes away just
// what it added.
pub type Band {
  number: Size,
  pub readonly counters: Counters,
  // A lap has the same place in both of these.
  outlines: Roster,
  strokes: Map<Seat, List<Stroke>>,
}

pub fn Band.new(shown: View, number: Size) -> Band {
  width = min(band_width, shown.width - number * band_width)
  Band {
    number,
    counters: Counters(width, shown.height),
    outlines: Roster(width, shown.height),
    strokes: Map(),
  }
}

fn Band.traced(self, grid: Grid, section: Section) -> Footprint {
  var footprint = Footprint {}
  earlier = tracing.trace_section(grid, @number, section, edit footprint.outline)
  footprint.share_with(earlier)
  footprint.limit_outline(@outlines.tallest)
  footprint
}

pub fn Band.add_all(edit self, grid: Grid, lines: [Line], seats: [Seat]) {
  arrivals = List.filled_by(lines.size, at => lines[at].section(@number))
  count = arrivals.count(section => section is not none)
  @outlines.reserve(count)
  @strokes.reserve(count)
  for at, section in arrivals {
    if arrivals.get(at + 1) is some(some(next)) { prefetch(next.xs, next.ys, 0, lookahead) }
    footprint = @traced(grid, section else continue)
    @counters.add(footprint)
    @outlines.push(footprint.outline)
    @strokes[seats[at]] = footprint.strokes
  }
}

pub fn Band.remove(edit self, seat: Seat) {
  place = @strokes.position(seat) else return
  strokes = @strokes.swap_remove(seat) else panic("it has a place")
  @counters.remove(Footprint { outline: @outlines.outline_at(place), strokes })
  @outlines.swap_remove(place)
}

pub fn Band.footprint_of(self, seat: Seat) -> Footprint? {
  place = try @strokes.position(seat)
  Footprint { outline: @outlines.outline_at(place), strokes: @strokes.value_at(place) }
}

// Returns the cost here of a lap that hasn't been added.
pub fn Band.cost_of(self, grid: Grid, line: Line) -> F64 {
  footprint = @traced(grid, line.section(@number) else return 0.0)
  roster.total_of(@counters.column_costs(footprint.outline, is_added: false))
    + @counters.cost_of(footprint.strokes, is_added: false)
}

// With fewer laps than this, it's quicker to visit their pixels than to make price lists.
const crowd = 64

// Returns the cost of each lap that has data here. `seat_at` says which is which.
pub fn Band.costs(self) -> List<F64> {
  var totals = if @strokes.size >= crowd {
    @outlines.costs(@counters)
  } else {
    @plain_outline_costs()
  }

  // Strokes gather in a few bands, so idle cores help with them.
  totals.parallel_chunks(128, (start, edit part) => {
    for at, edit total in part {
      strokes = @strokes.value_at(start + at)
      if not strokes.is_empty() { total += @counters.cost_of(strokes, is_added: true) }
    }
  })

  totals
}

fn Band.plain_outline_costs(self) -> List<F64> {
  List.filled_by(@strokes.size, place => {
    roster.total_of(@counters.column_costs(@outlines.outline_at(place), is_added: true))
  })
}

pub fn Band.seat_at(self, place: Int) -> Seat { @strokes.key_at(place) }
