// Lemmas that carry each band's claims over to the whole overlay.

part of laps

proof fn bands_draw_the_lap(overlay: Overlay, lap: Lap, checked: Line, seat: Seat) {
  require checked.is_repeatable(overlay.grid, lap)
  require checked.is_of(overlay.grid, lap), overlay.register.seats.get(lap.id) == seat
  require every number, each in overlay.bands {
    band.has_drawn(each.laps, number, overlay.grid, checked, seat)
  }

  claim overlay.has_drawn(lap)

  bands_have_the_reaches(overlay)
  prove every number, each in overlay.bands {
    band.has_traced(each.laps, number, overlay.grid, checked, seat)
  }

  prove overlay.has_traced(lap)

  prove every column in 0..overlay.grid.view.width {
    weights = overlay.bands[column / band_width].laps.column_of(seat, column % band_width)
    weights == range_list(0, overlay.grid.view.height)
        .map(row => overlay.weight_of(lap.id, column, row))
      and is_shared(weights, has_data(overlay.grid, lap.xs, lap.ys, column))
  }
}

proof fn bands_keep_laps(before: Overlay, after: Overlay) {
  claim every id: Int {
    had = before.register.seats.get(id)
    is_kept = if had is some(seat) { bands.keep(after.bands, seat, before.bands) } else { true }
    if after.register.seats.get(id) == had and is_kept { after.keeps(id, before) }
  }
}

proof fn band_has_the_total(overlay: Overlay, column: Int, row: Int) {
  spec own = overlay.bands[column / band_width].laps

  require 0 <= column < overlay.grid.view.width

  claim overlay.total(column, row) == own.total(column % band_width, row)

  all = overlay.register.seats.values()
  absent_seats_add_nothing(own, own.seating.seats, all, column % band_width, row)
}

proof fn absent_seats_add_nothing(
  own: Archive,
  present: [Seat],
  all: [Seat],
  column: Int,
  row: Int,
) {
  require present.all_distinct(seat => seat), all.all_distinct(seat => seat)
  require every seat in present { all.has(seat) }
  require every seat in all { present.has(seat) or own.weight_of(seat, column, row) == 0 }
  decreases all.size
  claim present.sum(seat => own.weight_of(seat, column, row))
    == all.sum(seat => own.weight_of(seat, column, row))

  if all.last() is some(last) {
    rest = all[..all.size - 1]
    if present.find(last) is some(at) {
      absent_seats_add_nothing(own, present.without(at), rest, column, row)
    } else {
      absent_seats_add_nothing(own, present, rest, column, row)
    }
  }
}

// The order in which laps came makes no difference.
pub proof fn same_laps_have_the_same_total(before: Overlay, after: Overlay) {
  require every id: Int { after.keeps(id, before) }
  claim every column: Int, row: Int { after.total(column, row) == before.total(column, row) } by {
    one_lap_makes_the_difference(before, after, 0, column, row)
  }
}

pub proof fn one_lap_makes_the_difference(
  before: Overlay,
  after: Overlay,
  id: Int,
  column: Int,
  row: Int,
) {
  require every other: Int { other == id or after.keeps(other, before) }
  claim after.total(column, row) - after.weight_of(id, column, row)
    == before.total(column, row) - before.weight_of(id, column, row)

  earlier = before.register.seats.keys().filter(other => other != id)
  later = after.register.seats.keys().filter(other => other != id)
  others_have_the_rest(before, id, column, row)
  others_have_the_rest(after, id, column, row)
  prove every other: Int { earlier.has(other) == later.has(other) }
  same_ids_are_a_permutation(earlier, later)
  permutation_sum(earlier, later, other => before.weight_of(other, column, row))
  sum_same(
    later,
    other => before.weight_of(other, column, row),
    other => after.weight_of(other, column, row),
  )
}

proof fn same_ids_are_a_permutation(a: [Int], b: [Int]) {
  require a.all_distinct(id => id), b.all_distinct(id => id)
  require every id in a { b.has(id) }, every id in b { a.has(id) }
  claim is_permutation(a, b)
}

proof fn others_have_the_rest(overlay: Overlay, id: Int, column: Int, row: Int) {
  spec ids = overlay.register.seats.keys()

  claim overlay.total(column, row) - overlay.weight_of(id, column, row)
    == ids.filter(other => other != id).sum(other => overlay.weight_of(other, column, row))

  if ids.find(id) is some(at) {
    sum_differs_at(
      ids,
      at,
      other => overlay.weight_of(other, column, row),
      other => if other != id { overlay.weight_of(other, column, row) } else { 0 },
    )
  }
}

pub proof fn column_gains_the_lap(before: Overlay, after: Overlay, lap: Lap, column: Int) {
  require identical(after.grid, before.grid), 0 <= column < before.grid.view.width
  require after.has_drawn(lap), not before.has(lap.id)
  require every id: Int { id == lap.id or after.keeps(id, before) }
  claim if before.has_data(lap, column) {
    after.column(column).sum() == before.column(column).sum() + lap_weight
  } else {
    after.column(column) == before.column(column)
  }

  weights = range_list(0, after.grid.view.height).map(row => after.weight_of(lap.id, column, row))
  prove every row, weight in weights {
    after.total(column, row) == before.total(column, row) + weight
  } by {
    one_lap_makes_the_difference(before, after, lap.id, column, row)
  }

  shares_are_gained(
    before.column(column),
    after.column(column),
    weights,
    before.has_data(lap, column),
  )
}

proof fn shares_are_gained(before: [u32], after: [u32], weights: [Int], is_crossed: Bool) {
  require is_shared(weights, is_crossed), before.size == weights.size, after.size == weights.size
  require every row, weight in weights { after[row] == before[row] + weight }
  claim if is_crossed { after.sum() == before.sum() + lap_weight } else { after == before }
}

proof fn bands_have_the_reaches(overlay: Overlay) {
  claim every id, seat in overlay.register.seats, column in 0..overlay.grid.view.width, side: Direction {
    overlay.column_reach(id, column).on(side)
      == overlay.bands[column / band_width].laps.reach_of(seat, column % band_width, side)
  } by {
    prove overlay.bands[column / band_width].laps.column_of(seat, column % band_width)
      == range_list(0, overlay.grid.view.height).map(row => overlay.weight_of(id, column, row))
  }
}

proof fn path_leaves_the_lap_out(
  overlay: Overlay,
  id: Int,
  own: [Reach],
  search: Search,
  path: UsualPath,
) {
  require path.is_of(overlay.grid, overlay.bands, search, is_added: overlay.has(id))
  require own.size == overlay.grid.view.width, not overlay.has(id) or own == overlay.lap_reaches(id)
  claim every side: Direction {
    path.strayed(overlay.grid.view, own, side) == overlay.rows_off_path(id, own, search, side)
  }

  prove every column, its in own, side: Direction {
    if is_searched(search, overlay.grid, column) {
      its.rows_beyond(path.limits[column], side)
        == rows_outside(its.on(side), overlay.others_reaches(id, column, side), search.trim)
    }
  } by {
    all = overlay.bands[column / band_width].laps.reaches_in(column % band_width, side)
    prove every row in 0..=u16.max_value() {
      laps_beyond(all, row)
        == laps_beyond(overlay.others_reaches(id, column, side), row)
          + Int(overlay.has(id) and its.on(side) > row)
    } by {
      band_has_the_others(overlay, id, column, side, row)
    }

    reach.own_reach_is_ignored(
      its.on(side),
      overlay.others_reaches(id, column, side),
      all,
      path.limits[column].on(side),
      search.trim,
      overlay.has(id),
    )
  }
}

proof fn band_has_the_others(overlay: Overlay, id: Int, column: Int, side: Direction, row: Int) {
  spec own = overlay.bands[column / band_width].laps

  require 0 <= column < overlay.grid.view.width, row >= 0

  claim laps_beyond(own.reaches_in(column % band_width, side), row)
    == laps_beyond(overlay.others_reaches(id, column, side), row)
      + Int(overlay.has(id) and overlay.column_reach(id, column).on(side) > row)

  (ids, all) = (overlay.register.seats.keys(), overlay.register.seats.values())
  bands_have_the_reaches(overlay)
  absent_seats_reach_nowhere(own, own.seating.seats, all, column % band_width, side, row)
  prove all.map(seat => own.reach_of(seat, column % band_width, side))
    == ids.map(each => Int(overlay.column_reach(each, column).on(side)))
  prove laps_beyond(own.reaches_in(column % band_width, side), row)
    == ids.count(each => overlay.column_reach(each, column).on(side) > row)
  prove laps_beyond(overlay.others_reaches(id, column, side), row)
    == ids.count(each => each != id and overlay.column_reach(each, column).on(side) > row)
  if ids.find(id) is some(at) {
    count_differs_at(
      ids,
      at,
      each => overlay.column_reach(each, column).on(side) > row,
      each => each != id and overlay.column_reach(each, column).on(side) > row,
    )
  }
}

proof fn absent_seats_reach_nowhere(
  own: Archive,
  present: [Seat],
  all: [Seat],
  column: Int,
  side: Direction,
  row: Int,
) {
  require present.all_distinct(seat => seat), all.all_distinct(seat => seat)
  require every seat in present { all.has(seat) }
  require every seat in all { present.has(seat) or own.reach_of(seat, column, side) <= row }
  decreases all.size
  claim present.count(seat => own.reach_of(seat, column, side) > row)
    == all.count(seat => own.reach_of(seat, column, side) > row)

  if all.last() is some(last) {
    rest = all[..all.size - 1]
    if present.find(last) is some(at) {
      absent_seats_reach_nowhere(own, present.without(at), rest, column, side, row)
    } else {
      absent_seats_reach_nowhere(own, present, rest, column, side, row)
    }
  }
}

pub proof fn removal_changes_no_straying(
  before: Overlay,
  after: Overlay,
  lap: Lap,
  search: Search,
) {
  require identical(after.grid, before.grid)
  require every other: Int { other == lap.id or after.keeps(other, before) }
  claim every side: Direction {
    own = before.lap_reaches(lap.id)
    after.rows_off_path(lap.id, own, search, side)
      == before.rows_off_path(lap.id, own, search, side)
  }

  earlier = before.register.seats.keys().filter(other => other != lap.id)
  later = after.register.seats.keys().filter(other => other != lap.id)
  prove every other: Int { earlier.has(other) == later.has(other) }
  same_ids_are_a_permutation(earlier, later)
  prove every column: Int, side: Direction, own: u16 {
    rows_outside(own, after.others_reaches(lap.id, column, side), search.trim)
      == rows_outside(own, before.others_reaches(lap.id, column, side), search.trim)
  } by {
    prove every other in later {
      after.column_reach(other, column) == before.column_reach(other, column)
    } by {
      kept_lap_keeps_its_reach(before, after, other)
    }

    prove after.others_reaches(lap.id, column, side)
      == later.map(other => Int(before.column_reach(other, column).on(side)))
    reach.order_is_ignored(
      own,
      after.others_reaches(lap.id, column, side),
      before.others_reaches(lap.id, column, side),
      search.trim,
    )
  }
}

pub proof fn kept_lap_keeps_its_reach(before: Overlay, after: Overlay, id: Int) {
  require identical(after.grid, before.grid), after.keeps(id, before)
  claim every column: Int {
    after.column_reach(id, column) == before.column_reach(id, column)
  }

  claim after.lap_reaches(id) == before.lap_reaches(id)
}

proof fn strays_are_distinct(ids: [Int], found: [Stray?]) {
  require ids.all_distinct(id => id), found.size <= ids.size
  require every at, each in found {
    if each is some(stray) { stray.id == ids[at] }
  }

  claim found.filter_map(stray => stray).all_distinct(stray => stray.id)
  claim every stray in found.filter_map(each => each) { ids[..found.size].has(stray.id) }

  if not found.is_empty() { strays_are_distinct(ids, found[..found.size - 1]) }
}
