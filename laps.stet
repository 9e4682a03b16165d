// Overlays thousands of telemetry traces as a density picture, and finds the laps that leave the
// usual path.

pub module

import colors { Color }
import parallel

import ./band { Band }
import ./bands
import ./counters
import ./line { Line }
import ./painting
import ./register { Register }
import ./seating { Seat }
import ./view { Grid, band_width }

pub type Side = view.Side
pub type Axis = view.Axis
pub type View = view.View
pub type BadView = view.BadView
pub type Lap = line.Lap
pub type Flaw = line.Flaw
pub type BadLap = line.BadLap
pub type Picture = painting.Picture

// What one lap adds to each column where it has data.
pub const lap_weight: Int = view.lap_weight

// The most laps that an overlay's 32-bit counters can hold at once.
pub const max_laps: Int = counters.max_laps

pub data DuplicateLap { id: Int }
pub data UnknownLap { id: Int }
pub data Full {}

DuplicateLap is Shown {
  fn text(self) -> Text { "there's already a lap {@id}" }
}

UnknownLap is Shown {
  fn text(self) -> Text { "there's no lap {@id}" }
}

Full is Shown {
  fn text(self) -> Text { "an overlay can't hold more than {max_laps} laps" }
}

pub type Overlay { grid: Grid, bands: List<Band>, register: Register }
  claim @bands.size == @grid.view.width.ceil_div(band_width)
  claim every number, each in @bands { each.number == number and each.is_part_of(@grid.view) }
  claim @register.seats.size <= max_laps
  // A vacant seat is in no band.
  claim every seat: Seat {
    if bands.have(@bands, seat) { @register.seats.values().has(seat) }
  }

pub fn Overlay.new(shown: View) -> Overlay fails BadView {
  grid = Grid(shown)
  empty = List.filled_by(shown.width.ceil_div(band_width), number => Band(shown, number))
  Overlay { grid, bands: empty, register: Register() }
}

// The number of laps.
pub fn Overlay.size(self) -> Size { @register.seats.size }

pub fn Overlay.has(self, id: Int) -> Bool { @register.seats.has(id) }

// Returns a column's counters, from the bottom row up.
pub fn Overlay.column(self, column: Int) -> [u32] {
  require 0 <= column < @grid.view.width

  @bands[column / band_width].counters.column(column % band_width)
}

// Draws a lap into the counters. If it's refused, nothing changes.
pub fn Overlay.add(edit self, lap: Lap) fails BadLap | DuplicateLap | Full {
  claim succeeds == (lap.is_valid() and not (old self).has(lap.id) and old @size() < max_laps)
  claim if fails { identical(self, old self) }
  claim if succeeds { @has(lap.id) and @size() == old @size() + 1 }
  claim every id: Int { id == lap.id or @has(id) == (old self).has(id) }

  if @has(lap.id) { fail DuplicateLap { id: lap.id } }
  if @size() >= max_laps { fail Full {} }
  checked = Line(@grid, lap)
  seat = @register.give_seat(lap.id)
  bands.add(edit @bands, @grid, checked, seat)
}

// Adds many laps, on all cores. If any of them is refused, none is added.
pub fn Overlay.add_all(edit self, batch: [Lap]) fails BadLap | DuplicateLap | Full {
  spec are_new = batch.all_distinct(lap => lap.id)
    and every lap in batch { not (old self).has(lap.id) }
  spec are_valid = every lap in batch { lap.is_valid() }

  claim succeeds == (are_valid and are_new and old @size() + batch.size <= max_laps)
  claim if fails { identical(self, old self) }
  claim if succeeds { @size() == old @size() + batch.size }
  claim if succeeds {
    every id: Int {
      @has(id) == ((old self).has(id) or batch.any(lap => lap.id == id))
    }
  }

  var ids = Set<Int>()
  for done, lap in batch {
    invariant every id: Int {
      ids.has(id) == batch[..done].any(earlier => earlier.id == id)
    }

    invariant every earlier in batch[..done] { not @has(earlier.id) }
    invariant batch[..done].all_distinct(earlier => earlier.id)

    if @has(lap.id) or ids.has(lap.id) { fail DuplicateLap { id: lap.id } }
    ids.add(lap.id)
  }

  if @size() + batch.size > max_laps { fail Full {} }
  lines = line.check_all(@grid, batch)
  seats = @register.give_seats(batch.map(lap => lap.id))
  bands.add_all(edit @bands, @grid, lines, seats)
}

// Leaves the counters exactly as if the lap had never been added.
pub fn Overlay.remove(edit self, id: Int) fails UnknownLap {
  claim fails == not (old self).has(id)
  claim if fails { identical(self, old self) }
  claim not @has(id)
  claim if succeeds { @size() == old @size() - 1 }
  claim every other: Int { other == id or @has(other) == (old self).has(other) }

  seat = @register.vacate(id) else fail UnknownLap { id }
  bands.remove(edit @bands, seat)
}

// `unusualness` is about how many columns the lap spent where no other lap went. Each pixel adds
// the lap's share of its column, divided by 1 + 16n, where other laps have left n laps' weight
// there.
pub data Score { id: Int, unusualness: F64 }

// Judges each lap against all of the others, and lists the most unusual first. Ties go by id.
pub fn Overlay.ranking(self) -> List<Score> {
  // Each lap is listed once.
  claim is_permutation(result.map(score => score.id), @register.seats.keys())

  var totals = List.filled(@register.seat_count(), 0.0)
  for number, costs in parallel.map(@bands, each => each.costs()) {
    for place, seat in @bands[number].laps.seating.seats { totals[seat] += costs[place] }
  }

  var scores =
    @register.seats.map((id, seat) => Score { id, unusualness: counters.unusualness(totals[seat]) })

  // A quick sort by a rough key leaves the exact one little to do.
  scores.sort_by_int(score => ~F32(score.unusualness).bits())
  scores.sort_by(score => (-score.unusualness, score.id))
  scores
}

// Returns the unusualness that a lap would have if it were added now. A lap that's already there is
// refused, since it would be compared with itself.
pub fn Overlay.judge(self, lap: Lap) -> F64 fails BadLap | DuplicateLap {
  claim succeeds == (lap.is_valid() and not @has(lap.id))

  if @has(lap.id) { fail DuplicateLap { id: lap.id } }
  checked = Line(@grid, lap)
  var costs = List.filled(@bands.size, 0.0)
  costs.parallel_each((number, edit cost) => { cost = @bands[number].cost_of(@grid, checked) })
  counters.unusualness(costs.sum())
}

// A lap to draw on top of the picture. The default is a cyan, which no density is painted in.
pub data Highlight { id: Int, color: Color = colors.rgb(64, 232, 255) }

// Paints the counters from violet, for the faintest, to white. Later highlights cover earlier ones.
pub fn Overlay.picture(self, highlights: [Highlight] = []) -> Picture fails UnknownLap {
  claim succeeds == every highlight in highlights { @has(highlight.id) }

  var painted = painting.paint(@grid.view, @bands)
  for highlight in highlights {
    seat = @register.seats.get(highlight.id) else fail UnknownLap { id: highlight.id }
    painting.highlight(edit painted, @bands, seat, highlight.color)
  }

  painted
}
