// The rules about counters and departures, in terms of what callers see. Nothing calls these.
// They're proved for any overlay and any lap, and so check that the claims in laps.stet say enough.

import ./laps { Departure, Lap, Overlay, Search }

// A lap adds the same weight to each column where it has data, and changes no other.
pub fn adds_one_weight(before: Overlay, lap: Lap) -> Overlay {
  claim if succeeds {
    every x in 0..before.shown().width {
      if before.has_data(lap, x) {
        result.column(x).sum() == before.column(x).sum() + 55_440
      } else {
        result.column(x) == before.column(x)
      }
    }
  }

  var after = copy before
  after.add(lap)
  prove every x in 0..before.shown().width {
    if before.has_data(lap, x) {
      after.column(x).sum() == before.column(x).sum() + 55_440
    } else {
      after.column(x) == before.column(x)
    }
  } by {
    laps.column_gains_the_lap(before, after, lap, x)
  }

  after
}

// Removing a lap restores the counters, even if others have come and gone in another order.
pub fn removal_is_exact(before: Overlay, first: Lap, second: Lap) -> Overlay {
  claim if succeeds {
    every x in 0..before.shown().width { result.column(x) == before.column(x) }
  }

  var after = copy before
  after.add(first)
  after.add_all([second])
  after.remove(first.id)
  after.remove(second.id)
  proof laps.same_laps_have_the_same_total(before, after)
  after
}

// A lap never shapes the path that it's measured against. Whether it came by `add` or `add_all`,
// its departures are just what it's given once it has been removed.
pub fn departures_ignore_the_lap(
  before: Overlay,
  first: Lap,
  batch: [Lap],
  at: Int,
  search: Search,
) -> (List<Departure>, List<Departure>) {
  claim if succeeds { identical(result.0, result.1) }

  var after = copy before
  after.add(first)
  spec between = after
  after.add_all(batch)
  proof laps.kept_lap_keeps_its_reach(between, after, first.id)

  lap = batch.get(at) else first
  listed = after.departures(lap.id, search)
  spec whole = after
  after.remove(lap.id)
  proof laps.removal_changes_no_straying(whole, after, lap, search)
  (listed, after.check(lap, search))
}
