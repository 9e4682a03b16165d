// Overlays thousands of telemetry traces as a density picture, and finds the laps that leave the
// usual path. README.md ends with a map of the files behind this one.

pub module

part terms, proofs/laps

import parallel

import ./archive { Archive }
import ./band { Band }
import ./band_costs
import ./bands
import ./counters
import ./footprint { is_shared }
import ./highlighting
import ./line { Line, has_data }
import ./painting
import ./reach { Reach, laps_beyond, reach_in, rows_outside }
import ./register { Register }
import ./searching { is_searched }
import ./seating { Seat }
import ./usual_path { UsualPath, departures_of }
import ./view { Grid, band_width }

pub type Side = view.Side
pub type Axis = view.Axis
pub type View = view.View
pub type BadView = view.BadView
pub type Lap = line.Lap
pub type Flaw = line.Flaw
pub type BadLap = line.BadLap
pub type Picture = painting.Picture
pub type Highlight = highlighting.Highlight
pub type Thickness = highlighting.Thickness
pub type Trim = searching.Trim
pub type Stretch = searching.Stretch
pub type Search = searching.Search
pub type BadSearch = searching.BadSearch
pub type Direction = reach.Direction
pub type Departure = usual_path.Departure

// What one lap adds to each column where it has data.
pub const lap_weight: Int = view.lap_weight

// The most laps that an overlay's 32-bit counters can hold at once.
pub const max_laps: Int = counters.max_laps

pub data DuplicateLap { id: Int }
pub data UnknownLap { id: Int }
pub data Full {}

DuplicateLap is Shown {
  fn text(self) -> Text { "there's already a lap {@id}" }
}

UnknownLap is Shown {
  fn text(self) -> Text { "there's no lap {@id}" }
}

Full is Shown {
  fn text(self) -> Text { "an overlay can't hold more than {max_laps} laps" }
}

pub type Overlay { grid: Grid, bands: List<Band>, register: Register }
  claim @bands.size == @grid.view.width.ceil_div(band_width)
  claim every number, each in @bands { each.number == number and each.is_part_of(@grid.view) }
  claim @register.seats.size <= max_laps
  claim every method { identical(@grid, old @grid) }
  // A vacant seat is in no band.
  claim every seat: Seat {
    if bands.have(@bands, seat) { @register.seats.values().has(seat) }
  }

pub fn Overlay.new(shown: View) -> Overlay fails BadView {
  claim succeeds == shown.is_valid()
  claim if succeeds { result.size() == 0 and identical(result.grid.view, shown) }

  grid = Grid(shown)
  empty = List.filled_by(shown.width.ceil_div(band_width), number => Band(shown, number))
  Overlay { grid, bands: empty, register: Register() }
}

// The number of laps.
pub fn Overlay.size(self) -> Size { @register.seats.size }

pub fn Overlay.has(self, id: Int) -> Bool { @register.seats.has(id) }

// Returns a column's counters, from the bottom row up.
pub fn Overlay.column(self, column: Int) -> [u32] {
  require 0 <= column < @grid.view.width

  // The counters hold the weight of the laps that are there now, and nothing else.
  claim result.size == @grid.view.height
    and every row, count in result { count == @total(column, row) }

  prove every row in 0..@grid.view.height {
    @total(column, row) == @bands[column / band_width].laps.total(column % band_width, row)
  } by {
    band_has_the_total(self, column, row)
  }

  @bands[column / band_width].counters.column(column % band_width)
}

// Draws a lap into the counters. If it's refused, nothing changes. A lap with no data in the view
// is accepted, and draws nothing.
pub fn Overlay.add(edit self, lap: Lap) fails BadLap | DuplicateLap | Full {
  claim succeeds == (lap.is_valid() and not (old self).has(lap.id) and old @size() < max_laps)
  claim if fails { identical(self, old self) }
  claim if succeeds { @has(lap.id) and @size() == old @size() + 1 }
  claim if succeeds { @has_drawn(lap) }
  claim every id: Int { id == lap.id or @keeps(id, old self) }

  if @has(lap.id) { fail DuplicateLap { id: lap.id } }
  if @size() >= max_laps { fail Full {} }
  checked = Line(@grid, lap)
  seat = @register.give_seat(lap.id)
  bands.add(edit @bands, @grid, checked, seat)
  proof bands_draw_the_lap(self, lap, checked, seat)
  proof bands_keep_laps(old self, self)
}

// Adds many laps, on all cores. If any of them is refused, none is added.
pub fn Overlay.add_all(edit self, batch: [Lap]) fails BadLap | DuplicateLap | Full {
  spec are_new = batch.all_distinct(lap => lap.id)
    and every lap in batch { not (old self).has(lap.id) }
  spec are_valid = every lap in batch { lap.is_valid() }

  claim succeeds == (are_valid and are_new and old @size() + batch.size <= max_laps)
  claim if fails { identical(self, old self) }
  claim if succeeds { @size() == old @size() + batch.size }
  claim if succeeds {
    every id: Int {
      @has(id) == ((old self).has(id) or batch.any(lap => lap.id == id))
    }
  }

  claim if succeeds {
    every lap in batch { @has_drawn(lap) }
  }

  claim every id: Int { batch.any(lap => lap.id == id) or @keeps(id, old self) }

  var ids = Set<Int>()
  for done, lap in batch {
    invariant every id: Int {
      ids.has(id) == batch[..done].any(earlier => earlier.id == id)
    }

    invariant batch[..done].all_distinct(earlier => earlier.id)

    if @has(lap.id) or ids.has(lap.id) { fail DuplicateLap { id: lap.id } }
    ids.add(lap.id)
  }

  if @size() + batch.size > max_laps { fail Full {} }
  lines = line.check_all(@grid, batch)
  seats = @register.give_seats(batch.map(lap => lap.id))
  bands.add_all(edit @bands, @grid, lines, seats)
  prove every at, lap in batch { @has_drawn(lap) } by {
    bands_draw_the_lap(self, lap, lines[at], seats[at])
  }

  proof bands_keep_laps(old self, self)
}

// Leaves the counters exactly as if the lap had never been added.
pub fn Overlay.remove(edit self, id: Int) fails UnknownLap {
  claim fails == not (old self).has(id)
  claim if fails { identical(self, old self) }
  claim not @has(id)
  claim if succeeds { @size() == old @size() - 1 }
  claim every other: Int { other == id or @keeps(other, old self) }

  seat = @register.vacate(id) else fail UnknownLap { id }
  bands.remove(edit @bands, seat)
  proof bands_keep_laps(old self, self)
}

// `unusualness` is about how many columns the lap spent where no other lap went. Each pixel adds
// the lap's share of its column, divided by 1 + 16n, where other laps have left n laps' weight
// there. It's exactly 0 when the lap has no data in the view, and only then. A lap with little data
// scores low too, so a low score doesn't mean a clean lap.
pub data Score { id: Int, unusualness: F64 }

// Judges each lap against all of the others, and lists the most unusual first. Ties go by id.
pub fn Overlay.ranking(self) -> List<Score> {
  // Each lap is listed once.
  claim is_permutation(result.map(score => score.id), @register.seats.keys())

  // No lap comes after one that it should be ahead of.
  claim every at, score in result {
    every earlier in result[..at] { not score.outranks(earlier) }
  }

  var totals = List.filled(@register.seat_count(), 0.0)
  for number, costs in parallel.map(@bands, each => band_costs.of_each_lap(each)) {
    for place, seat in @bands[number].laps.seating.seats { totals[seat] += costs[place] }
  }

  var scores =
    @register.seats.map((id, seat) => Score { id, unusualness: counters.unusualness(totals[seat]) })

  // A quick sort by a rough key leaves the exact one little to do.
  scores.sort_by_int(score => ~F32(score.unusualness).bits())
  scores.sort_by(score => (-score.unusualness, score.id))
  scores
}

// Returns the unusualness that a lap would have if it were added now. A lap that's already there is
// refused, since it would be compared with itself.
pub fn Overlay.judge(self, lap: Lap) -> F64 fails BadLap | DuplicateLap {
  claim succeeds == (lap.is_valid() and not @has(lap.id))

  if @has(lap.id) { fail DuplicateLap { id: lap.id } }
  checked = Line(@grid, lap)
  var costs = List.filled(@bands.size, 0.0)
  costs.parallel_each((number, edit cost) => {
    cost = band_costs.of_new_lap(@bands[number], @grid, checked)
  })

  counters.unusualness(costs.sum())
}

// Lists where a lap leaves the path that the others take, by start, and above before below.
// Each call works out that path afresh, so for many laps use `all_departures`.
pub fn Overlay.departures(self, id: Int, search: Search) -> List<Departure> fails UnknownLap {
  claim succeeds == @has(id)
  claim if succeeds {
    own = @lap_reaches(id)
    (above, below) =
      (@rows_off_path(id, own, search, :above), @rows_off_path(id, own, search, :below))
    identical(result, departures_of(@grid, above, below))
  }

  seat = @register.seats.get(id) else fail UnknownLap { id }
  path = UsualPath(@grid, @bands, search, is_added: true)
  proof path_leaves_the_lap_out(self, id, @lap_reaches(id), search, path)
  path.departures(@grid, @stored_reaches(seat))
}

// Lists the departures that a lap would have if it were added now. It's refused just as by `judge`.
pub fn Overlay.check(self, lap: Lap, search: Search) -> List<Departure>
    fails BadLap | DuplicateLap {
  claim succeeds == (lap.is_valid() and not @has(lap.id))
  claim if succeeds {
    own = reaches_if_added(@grid, lap)
    (above, below) =
      (@rows_off_path(lap.id, own, search, :above), @rows_off_path(lap.id, own, search, :below))
    identical(result, departures_of(@grid, above, below))
  }

  if @has(lap.id) { fail DuplicateLap { id: lap.id } }
  own = reaches_if_added(@grid, lap)
  path = UsualPath(@grid, @bands, search, is_added: false)
  proof path_leaves_the_lap_out(self, lap.id, own, search, path)
  path.departures(@grid, own)
}

// A lap that has `count` departures. `largest` is the first of those with the most area.
pub data Stray { id: Int, count: Int, largest: Departure }

// Lists the laps that have departures, by their largest one's area, most first. Ties go by id.
pub fn Overlay.strays(self, search: Search) -> List<Stray> {
  claim result.all_distinct(stray => stray.id) and every stray in result { @has(stray.id) }

  // A lap is listed just if it has departures, and its entry sums those up.
  claim every id, _ in @register.seats {
    if @departures(id, search) returns listed {
      result.any(stray => stray.id == id) == not listed.is_empty()
        and every stray in result { stray.id != id or stray.sums_up(listed) }
    }
  }

  // No lap comes after one that it should be ahead of.
  claim every at, stray in result {
    every earlier in result[..at] { not stray.outranks(earlier) }
  }

  @strays_from(UsualPath(@grid, @bands, search, is_added: true))
}

// A lap that strays, with all of its departures.
pub data Listing { id: Int, departures: List<Departure> }

// Lists every stray's departures, in the order of `strays`. It's far faster than asking for each.
pub fn Overlay.all_departures(self, search: Search) -> List<Listing> {
  claim result.map(listing => listing.id) == @strays(search).map(stray => stray.id)

  // Each lap has just what it's given when it's asked for alone.
  claim every listing in result {
    if @departures(listing.id, search) returns alone { identical(listing.departures, alone) }
  }

  // Ranking keeps just each lap's largest departure, so the strays are measured again. That takes
  // at most as long as the ranking, and leaves one function that decides the order.
  path = UsualPath(@grid, @bands, search, is_added: true)
  parallel.map(@strays_from(path), stray => {
    departures = path.departures(@grid, @stored_reaches(@register.seats[stray.id]))
    Listing { id: stray.id, departures }
  })
}

// Paints the counters from violet, for the faintest, to white. Later highlights cover earlier ones.
// With a search, each shows only the squares of its lap's pixels in its departures' columns.
pub fn Overlay.picture(self, highlights: [Highlight] = [], search: Search? = none) -> Picture
    fails UnknownLap {
  claim succeeds == every highlight in highlights { @has(highlight.id) }

  usual = search.map(given => UsualPath(@grid, @bands, given, is_added: true))
  var painted = painting.paint(@grid.view, @bands)
  for highlight in highlights {
    seat = @register.seats.get(highlight.id) else fail UnknownLap { id: highlight.id }
    highlighting.draw(edit painted, @grid.view, @bands, seat, highlight, usual)
  }

  painted
}

// The rest of this file is private.

// Returns a lap's reach in each column.
fn Overlay.stored_reaches(self, seat: Seat) -> List<Reach> {
  claim every id, its_seat in @register.seats {
    if its_seat == seat { result == @lap_reaches(id) }
  }

  proof bands_have_the_reaches(self)
  bands.seated_reaches(@bands, @grid.view, seat)
}

// Returns the reach, in each column, of a lap that hasn't been added.
fn reaches_if_added(grid: Grid, lap: Lap) -> List<Reach> fails BadLap {
  (checked, width) = (Line(grid, lap), grid.view.width)
  parts = List.filled_by(
    width.ceil_div(band_width),
    number => reach.traced_reaches(grid, number, checked),
  )
  reach.joined(parts, width)
}

// Measures every lap against the path, and ranks those that leave it.
fn Overlay.strays_from(self, path: UsualPath) -> List<Stray> {
  found = parallel.map(@register.seats.keys(), id => {
    stray_of(id, path.departures(@grid, @stored_reaches(@register.seats[id])))
  })

  proof strays_are_distinct(@register.seats.keys(), found)
  var strays = found.filter_map(stray => stray)
  strays.sort_by(stray => (-stray.largest.area, stray.id))
  strays
}

fn stray_of(id: Int, departures: [Departure]) -> Stray? {
  claim if result is some(stray) {
    stray.id == id and stray.sums_up(departures)
  } else {
    departures.is_empty()
  }

  Stray { id, count: departures.size, largest: try departures.max_by(departure => departure.area) }
}
