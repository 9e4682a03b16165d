// One band of an overlay's columns. Bands share nothing, so each can go to its own core.

import ./counters { Counters, max_outline_size }
import ./footprint { Footprint }
import ./line { Line, Section }
import ./tracing
import ./view { Grid, View, band_width }

pub type Seat = u32

// The footprint of each lap that has data here is kept, so that removing the lap takes away just
// what it added.
pub type Band { number: Size, pub readonly counters: Counters, footprints: Map<Seat, Footprint> }

pub fn Band.new(shown: View, number: Size) -> Band {
  width = min(band_width, shown.width - number * band_width)
  Band { number, counters: Counters(width, shown.height), footprints: Map() }
}

fn Band.traced(self, grid: Grid, section: Section) -> Footprint {
  var footprint = Footprint {}
  earlier = tracing.trace_section(grid, @number, section, edit footprint.outline)
  footprint.share_with(earlier)
  footprint.limit_outline(max_outline_size)
  footprint
}

pub fn Band.add_all(edit self, grid: Grid, lines: [Line], seats: [Seat]) {
  for at, line in lines {
    footprint = @traced(grid, line.section(@number) else continue)
    @counters.add(footprint)
    @footprints[seats[at]] = footprint
  }
}

pub fn Band.remove(edit self, seat: Seat) {
  @counters.remove(@footprints.swap_remove(seat) else return)
}

pub fn Band.footprint_of(self, seat: Seat) -> Footprint? { @footprints.get(seat) }

// Returns the cost here of a lap that hasn't been added.
pub fn Band.cost_of(self, grid: Grid, line: Line) -> F64 {
  footprint = @traced(grid, line.section(@number) else return 0.0)
  @counters.column_costs(footprint.outline, is_added: false).sum()
    + @counters.cost_of(footprint.strokes, is_added: false)
}

// Returns the cost of each lap that has data here. `seat_at` says which is which.
pub fn Band.costs(self) -> List<F64> {
  @footprints.map((_, footprint) => {
    @counters.column_costs(footprint.outline, is_added: true).sum()
      + @counters.cost_of(footprint.strokes, is_added: true)
  })
}

pub fn Band.seat_at(self, place: Int) -> Seat { @footprints.key_at(place) }
