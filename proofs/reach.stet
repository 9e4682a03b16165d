// Lemmas that one limit for a whole column leaves each lap out of its own path.

part of reach

pub proof fn bounds_give_the_reach(
  reach: Reach,
  footprint: Footprint,
  column: Int,
  weights: [Int],
) {
  require footprint.is_fair(), footprint.fits(band_width, weights.size)
  require reach.bounds(footprint, column, weights.size)
  require every row, weight in weights { weight == footprint.weight_at(column, row) }
  claim every side: Direction { reach.on(side) == reach_in(weights, side) }

  prove every row, weight in weights { (weight > 0) == footprint.covers(column, row) }
}

// `all` has the others' reaches, and the lap's own if it has been added.
pub proof fn own_reach_is_ignored(
  own: Int,
  others: [Int],
  all: [Int],
  limit: Int,
  trim: Trim,
  is_added: Bool,
) {
  require 0 <= own <= u16.max_value(), is_limit(limit, all, trim, is_added)
  require 0 <= limit <= u16.max_value()
  require every row in 0..=u16.max_value() {
    laps_beyond(all, row) == laps_beyond(others, row) + Int(is_added and own > row)
  }

  claim max(own - limit, 0) == rows_outside(own, others, trim)

  rising = others.filter(reach => reach > 0).sorted()
  set_aside = rising.size * trim / 100
  if own > 0 and rising.size > 0 {
    prove limit > 0
      and laps_beyond(all, limit) <= set_aside + Int(is_added) < laps_beyond(all, limit - 1)
    sorting_keeps_the_count(others, limit)
    sorting_keeps_the_count(others, limit - 1)
    counting_finds_the_place(rising, set_aside, limit)
    counting_finds_the_place(rising, set_aside, limit - 1)
  }
}

proof fn sorting_keeps_the_count(reaches: [Int], row: Int) {
  require row >= 0
  claim laps_beyond(reaches.filter(reach => reach > 0).sorted(), row) == laps_beyond(reaches, row)
}

proof fn counting_finds_the_place(rising: [Int], set_aside: Int, row: Int) {
  spec place = rising.size - 1 - set_aside

  require 0 <= set_aside < rising.size
  require every at, reach in rising {
    every earlier in 0..at { rising[earlier] <= reach }
  }

  claim (rising[place] > row) == (laps_beyond(rising, row) > set_aside)

  if rising[place] <= row { prove laps_beyond(rising[..place + 1], row) == 0 }
}

pub proof fn order_is_ignored(own: Int, a: [Int], b: [Int], trim: Trim) {
  require is_permutation(a, b)
  claim rows_outside(own, a, trim) == rows_outside(own, b, trim)

  prove a.filter(reach => reach > 0).sorted() == b.filter(reach => reach > 0).sorted()
}
