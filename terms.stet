// The terms that the claims in laps.stet are stated in. None of this is ever run.

part of laps

pub spec fn Overlay.shown(self) -> View { @grid.view }

// A sample is in the column, or two that are joined by a line are on each side of it.
pub spec fn Overlay.has_data(self, lap: Lap, column: Int) -> Bool {
  has_data(@grid, lap.xs, lap.ys, column)
}

// The weight that a lap has in a pixel.
pub spec fn Overlay.weight_of(self, id: Int, column: Int, row: Int) -> Int {
  opaque
  seat = @register.seats.get(id) else return 0
  own = @bands.get(column / band_width) else return 0
  own.laps.weight_of(seat, column % band_width, row)
}

// The weight that all of the laps have in a pixel.
pub spec fn Overlay.total(self, column: Int, row: Int) -> Int {
  @register.seats.keys().sum(id => @weight_of(id, column, row))
}

// The lap has one weight in each column where it has data, and none in any other.
pub spec fn Overlay.has_drawn(self, lap: Lap) -> Bool {
  opaque
  @has_traced(lap) and every column in 0..@grid.view.width {
    weights = range_list(0, @grid.view.height).map(row => @weight_of(lap.id, column, row))
    is_shared(weights, @has_data(lap, column))
  }
}

// The lap has the tops and bottoms that `check` would give it.
spec fn Overlay.has_traced(self, lap: Lap) -> Bool {
  opaque
  if reaches_if_added(@grid, lap) returns own { own == @lap_reaches(lap.id) }
}

// The lap is just as it was, or is still absent.
pub spec fn Overlay.keeps(self, id: Int, earlier: Overlay) -> Bool {
  @has(id) == earlier.has(id) and every column: Int, row: Int {
    @weight_of(id, column, row) == earlier.weight_of(id, column, row)
  }
}

pub spec fn Score.outranks(self, other: Score) -> Bool {
  @unusualness > other.unusualness or (@unusualness == other.unusualness and @id < other.id)
}

// A lap's top and bottom in a column are the highest and lowest rows where it has weight.
spec fn Overlay.column_reach(self, id: Int, column: Int) -> Reach {
  opaque
  weights = range_list(0, @grid.view.height).map(row => @weight_of(id, column, row))
  Reach { above: u16(reach_in(weights, :above)), below: u16(reach_in(weights, :below)) }
}

spec fn Overlay.lap_reaches(self, id: Int) -> List<Reach> {
  range_list(0, @grid.view.width).map(column => @column_reach(id, column))
}

// The reaches in a column of all of the laps but one.
spec fn Overlay.others_reaches(self, id: Int, column: Int, side: Direction) -> List<Int> {
  @register.seats.keys()
    .filter(other => other != id)
    .map(other => Int(@column_reach(other, column).on(side)))
}

// The rows by which a lap with these reaches strays in each column, or 0 where it doesn't.
spec fn Overlay.rows_off_path(
  self,
  id: Int,
  own: [Reach],
  search: Search,
  side: Direction,
) -> List<Int> {
  opaque
  range_list(0, min(own.size, @grid.view.width)).map(column => {
    rows = rows_outside(own[column].on(side), @others_reaches(id, column, side), search.trim)
    is_far = @grid.view.height_of(rows) > search.tolerance
    if is_far and is_searched(search, @grid, column) { rows } else { 0 }
  })
}

pub spec fn Stray.sums_up(self, listed: [Departure]) -> Bool {
  @count == listed.size and any at, departure in listed {
    identical(@largest, departure) and every place, other in listed {
      not (other.area > departure.area or (other.area == departure.area and place < at))
    }
  }
}

pub spec fn Stray.outranks(self, other: Stray) -> Bool {
  @largest.area > other.largest.area or (@largest.area == other.largest.area and @id < other.id)
}
