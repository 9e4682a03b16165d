// The footprint of each lap that has data in a band. It's kept so that removing the lap takes away
// just what it added.

part tallying, proofs/archive

import ./counters { Counters, max_ribbon_size }
import ./footprint {
  Footprint, Stroke, are_fair, ribbon_weight, strokes_fit, strokes_weight, traced,
}
import ./line { Section, lookahead, prefetch }
import ./reach { Direction, Reach, is_limit, reach_in, usual_reach }
import ./roster { Roster }
import ./searching { Trim }
import ./seating { Seat, Seating }
import ./view { Grid, Side, band_width }

pub type Archive {
  pub readonly width: Size,
  pub readonly height: Side,
  // A lap has the same place in all three of these.
  pub readonly seating: Seating = Seating(),
  pub readonly ribbons: Roster,
  pub readonly strokes: List<List<Stroke>> = [],
}
  claim @seating.seats.size == @strokes.size and @ribbons.size() == @strokes.size
  claim @ribbons.columns() >= @width and @ribbons.rows() >= @height
  claim @ribbons.tallest == roster.tallest_for(@height)
  claim every place, strokes in @strokes { is_sound(@ribbons, place, strokes, @width, @height) }
  claim every method {
    @width == old @width and @height == old @height and @ribbons.tallest == old @ribbons.tallest
  }

pub spec fn Archive.has(self, seat: Seat) -> Bool { @seating.seats.has(seat) }

// The weight that a seat's lap has in a pixel.
pub spec fn Archive.weight_of(self, seat: Seat, column: Int, row: Int) -> Int {
  opaque

  claim @has(seat) or result == 0

  if @seating.seats.find(seat) is some(place) { @weight_at(place, column, row) } else { 0 }
}

pub spec fn Archive.column_of(self, seat: Seat, column: Int) -> List<Int> {
  range_list(0, @height).map(row => @weight_of(seat, column, row))
}

pub spec fn Archive.reach_of(self, seat: Seat, column: Int, side: Direction) -> Int {
  opaque

  claim result >= 0 and (@has(seat) or result == 0)

  reach_in(@column_of(seat, column), side)
}

// The reach of each lap in a column.
pub spec fn Archive.reaches_in(self, column: Int, side: Direction) -> List<Int> {
  @seating.seats.map(seat => @reach_of(seat, column, side))
}

spec fn Archive.weight_at(self, place: Int, column: Int, row: Int) -> Int {
  strokes = @strokes.get(place) else return 0
  @ribbons.weight_at(place, column, row) + strokes_weight(strokes, column, row)
}

// The weight that all of the laps have in a pixel.
pub spec fn Archive.total(self, column: Int, row: Int) -> Int {
  opaque
  @seating.seats.sum(seat => @weight_of(seat, column, row))
}

// The seat's lap, if it has one here, is just as it was.
pub spec fn Archive.keeps(self, seat: Seat, earlier: Archive) -> Bool {
  opaque

  claim if result { @has(seat) == earlier.has(seat) }

  @has(seat) == earlier.has(seat) and every column: Int, row: Int {
    @weight_of(seat, column, row) == earlier.weight_of(seat, column, row)
  }
}

pub spec fn Archive.holds(self, seat: Seat, footprint: Footprint) -> Bool {
  footprint.is_fair()
    and footprint.fits(@width, @height)
    and footprint.ribbon.is_within(max_ribbon_size)
    and every column: Int, row: Int {
      @weight_of(seat, column, row) == footprint.weight_at(column, row)
    }
}

pub fn Archive.new(width: Size, height: Side) -> Archive {
  claim result.width == width and result.height == height and result.seating.seats.is_empty()

  Archive { width, height, ribbons: Roster(width, height) }
}

pub fn Archive.reserve(edit self, more: Size) {
  claim self == old self

  @ribbons.reserve(more)
}

pub fn Archive.push(edit self, seat: Seat, take footprint: Footprint) {
  proved require not @has(seat), footprint.is_fair(), footprint.fits(@width, @height)
  proved require footprint.ribbon.is_within(@ribbons.tallest)
  claim @holds(seat, footprint) and @strokes.size == old @strokes.size + 1
  claim every other: Seat { other == seat or @keeps(other, old self) }
  claim every x: Int, y: Int {
    @total(x, y) == (old self).total(x, y) + footprint.weight_at(x, y)
  }

  spec given = footprint
  @ribbons.push(footprint.ribbon)
  @strokes.push(footprint.strokes)
  @seating.push(seat)

  proof pushing_keeps_the_rest(old self, self, seat, given)
}

// Returns the footprint that the lap had, if it had data here.
pub fn Archive.remove(edit self, seat: Seat) -> Footprint? {
  claim if result is some(footprint) {
    (old self).holds(seat, footprint)
  } else {
    not (old self).has(seat)
  }

  claim not @has(seat)
  claim every other: Seat { other == seat or @keeps(other, old self) }
  claim every x: Int, y: Int {
    @total(x, y) == (old self).total(x, y) - (old self).weight_of(seat, x, y)
  }

  place = try @seating.place_of(seat)
  footprint = Footprint { ribbon: @ribbons.ribbon_at(place), strokes: @strokes.swap_remove(place) }

  @ribbons.swap_remove(place)
  @seating.swap_remove(place)
  prove every other in 0..@strokes.size {
    is_sound(@ribbons, other, @strokes[other], @width, @height)
  }

  proof place_has_the_footprint(old self, place, footprint)
  proof removal_keeps_the_rest(old self, self, place)
  footprint
}

pub fn Archive.footprint_of(self, seat: Seat) -> Footprint? {
  claim if result is some(footprint) { @holds(seat, footprint) } else { not @has(seat) }

  place = try @seating.place_of(seat)
  footprint = Footprint { ribbon: @ribbons.ribbon_at(place), strokes: @strokes[place] }
  footprint
}

// Returns a lap's reach in each column.
pub fn Archive.reaches_of(self, seat: Seat) -> [Reach; band_width] {
  claim every column in 0..band_width, side: Direction {
    result[column].on(side) == @reach_of(seat, column, side)
  }

  footprint = @footprint_of(seat) else return [Reach {}; band_width]
  reaches = reach.reaches_of(footprint, @height)
  prove every column in 0..band_width, side: Direction {
    reaches[column].on(side) == @reach_of(seat, column, side)
  } by {
    reach.bounds_give_the_reach(reaches[column], footprint, column, @column_of(seat, column))
  }

  reaches
}

// Returns each column's ceiling and floor.
pub fn Archive.usual_reaches(self, trim: Trim, is_added: Bool) -> List<Reach> {
  claim result.size == @width and every column, usual in result, side: Direction {
    is_limit(usual.on(side), @reaches_in(column, side), trim, is_added)
  }

  laps = @seating.seats.map(seat => @reaches_of(seat))
  List.filled_by(@width, column => usual_reach(laps.map(lap => lap[column]), trim, is_added))
}
