// Searches for departures. The worked examples' columns are 10 wide, and their rows are 2 tall.

import random

import ./band
import ./examples { broken, bump, level, lost, overlay_of, pack_with, ten_by_twenty, through }
import ./laps {
  Axis, BadLap, Departure, DuplicateLap, Flaw, Listing, Overlay, Search, Stray, Stretch, Trim,
  UnknownLap, View,
}
import ./model { Channel }
import ./plain
import ./twins { Twins }
import ./view { band_width }

fn above(start: F64, end: F64, peak: F64, at: F64, area: F64) -> Departure {
  Departure { side: :above, start, end, peak, peak_x: at, area }
}

fn below(start: F64, end: F64, peak: F64, at: F64, area: F64) -> Departure {
  Departure { side: :below, start, end, peak, peak_x: at, area }
}

fn once(id: Int, largest: Departure) -> Stray { Stray { id, count: 1, largest } }

const whole_bump = above(30.0, 60.0, peak: 12.0, at: 45.0, area: 320.0)
const top_of_bump = above(40.0, 60.0, peak: 12.0, at: 45.0, area: 240.0)

test "a lap strays where it's more than the tolerance outside the others" {
  overlay = pack_with([bump])
  (tolerance, expected) = each((2.0, whole_bump), (8.0, top_of_bump))
  search = Search(tolerance, 0)
  expect overlay.departures(4, search) == [expected]
  expect pack_with([]).check(bump.as_lap(0), search) == [expected]
  expect overlay.strays(search) == [once(4, expected)]
  for id in 1..=3 { expect overlay.departures(id, search).is_empty() }
  expect overlay.departures(5, search) fails UnknownLap { id: 5 }
}

test "with no tolerance, the edges of the pack stray too" {
  (overlay, search) = (pack_with([bump]), Search(0.0, 0))
  under = below(0.0, 100.0, peak: 2.0, at: 5.0, area: 200.0)
  before = above(0.0, 30.0, peak: 2.0, at: 5.0, area: 60.0)
  after = above(60.0, 100.0, peak: 2.0, at: 65.0, area: 80.0)
  expect overlay.departures(4, search) == [whole_bump]
  expect overlay.departures(1, search) == [under]
  expect overlay.departures(3, search) == [before, after]
  expect overlay.strays(search)
    == [once(4, whole_bump), once(1, under), Stray { id: 3, count: 2, largest: after }]
}

test "two laps hide each other, until the trim sets one aside" {
  var overlay = pack_with([bump, bump])
  for id in 1..=5 {
    for trim in [0, 24] { expect overlay.departures(id, Search(2.0, trim)).is_empty() }
  }

  for trim in [0, 24] { expect overlay.strays(Search(2.0, trim)).is_empty() }

  (trimmed, under) = (Search(2.0, 25), below(40.0, 50.0, peak: 4.0, at: 45.0, area: 40.0))
  for id in [4, 5] { expect overlay.departures(id, trimmed) == [whole_bump] }
  expect overlay.departures(1, trimmed) == [under]
  expect overlay.strays(trimmed) == [once(4, whole_bump), once(5, whole_bump), once(1, under)]

  overlay.remove(5)
  expect overlay.departures(4, Search(2.0, 0)) == [whole_bump]
  expect overlay.departures(4, Search(8.0, 0)) == [top_of_bump]
  expect overlay.strays(Search(2.0, 0)) == [once(4, whole_bump)]
}

test "one lap's dropout splits another's departure, since each column's trim is rounded down" {
  (four, search) = ([level(31.0), level(31.0), level(11.0), level(11.0)], Search(2.0, 25))
  whole = above(0.0, 100.0, peak: 20.0, at: 5.0, area: 2000.0)
  expect overlay_of(four + [level(11.0)]).all_departures(search)
    == [1, 2].map(id => Listing { id, departures: [whole] })

  before = above(0.0, 40.0, peak: 20.0, at: 5.0, area: 800.0)
  after = above(50.0, 100.0, peak: 20.0, at: 55.0, area: 1000.0)
  expect overlay_of(four + [broken]).all_departures(search)
    == [1, 2].map(id => Listing { id, departures: [before, after] })
}

test "an empty column ends a departure, and a dropout inside a column doesn't" {
  gappy = through([
    (0.0, 25.0),
    (28.0, 25.0),
    lost,
    (52.0, 25.0),
    (63.0, 25.0),
    lost,
    (67.0, 25.0),
    (100.0, 25.0),
  ])
  expect pack_with([gappy]).departures(4, Search(2.0, 0)) == [
    above(0.0, 30.0, peak: 12.0, at: 5.0, area: 360.0),
    above(50.0, 100.0, peak: 12.0, at: 55.0, area: 600.0),
  ]
}

test "a lap can stray both ways in one column, as far as the scale's ends" {
  spike =
    through([(0.0, 11.0), (45.0, 11.0), (45.0, 500.0), (45.0, -500.0), (45.0, 11.0), (100.0, 11.0)])
  expect pack_with([spike]).departures(4, Search(2.0, 0)) == [
    above(40.0, 50.0, peak: 26.0, at: 45.0, area: 260.0),
    below(40.0, 50.0, peak: 8.0, at: 45.0, area: 80.0),
  ]
}

fn between(from: F64, to: F64) -> Search { Search(2.0, 0, Stretch { from, to }) }

test "a stretch cuts departures at the columns that it overlaps" {
  overlay = pack_with([bump])
  expect overlay.departures(4, between(40.0, 55.0)) == [top_of_bump]
  expect overlay.departures(4, between(35.0, 40.0))
    == [above(30.0, 40.0, peak: 8.0, at: 35.0, area: 80.0)]
  expect overlay.departures(4, between(60.0, 100.0)).is_empty()
  expect overlay.departures(4, between(200.0, 300.0)).is_empty()
  expect overlay.strays(each(between(60.0, 100.0), between(200.0, 300.0))).is_empty()
}

test "the full listing has each stray's departures, in the order of the ranking" {
  dips = through([
    (0.0, 11.0),
    (12.0, 11.0),
    (12.0, 1.0),
    (18.0, 1.0),
    (18.0, 11.0),
    (72.0, 11.0),
    (72.0, 19.0),
    (88.0, 19.0),
    (88.0, 11.0),
    (100.0, 11.0),
  ])

  overlay = pack_with([bump, dips])
  dip = below(10.0, 20.0, peak: 8.0, at: 15.0, area: 80.0)
  expect overlay.all_departures(Search(2.0, 0)) == [
    Listing { id: 4, departures: [whole_bump] },
    Listing { id: 5, departures: [dip, above(70.0, 90.0, peak: 6.0, at: 75.0, area: 120.0)] },
  ]

  expect overlay.all_departures(between(40.0, 75.0)) == [
    Listing { id: 4, departures: [top_of_bump] },
    Listing { id: 5, departures: [above(70.0, 80.0, peak: 6.0, at: 75.0, area: 60.0)] },
  ]

  expect overlay.all_departures(Search(30.0, 0)).is_empty()
  expect overlay_of([]).all_departures(Search(2.0, 0)).is_empty()
}

test "nothing strays without another lap to differ from" {
  zigzag = through(List.filled_by(21, at => (F32(5 * at), F32(3 + at % 2 * 34))))
  search = Search(0.0, 0)
  expect overlay_of([]).strays(search).is_empty()
  expect overlay_of([bump]).strays(search).is_empty()
  expect overlay_of(List.filled(10, zigzag)).strays(search).is_empty()
  expect overlay_of([]).check(bump.as_lap(0), search).is_empty()
}

test "two laps stray from each other just where both have data, and the tie goes by id" {
  overlay = overlay_of([through([(0.0, 9.0), (48.0, 9.0)]), level(25.0)])
  expect overlay.strays(Search(0.0, 0)) == [
    once(1, below(0.0, 50.0, peak: 16.0, at: 5.0, area: 800.0)),
    once(2, above(0.0, 50.0, peak: 16.0, at: 5.0, area: 800.0)),
  ]
}

test "of departures with the same area, a lap's largest is the first listed" {
  spikes = through([(5.0, 3.0), (5.0, 19.0), (5.0, 11.0), (95.0, 11.0), (95.0, 19.0)])
  first = above(0.0, 10.0, peak: 6.0, at: 5.0, area: 60.0)
  expect pack_with([spikes]).strays(Search(2.0, 0)) == [Stray { id: 4, count: 3, largest: first }]
}

test "a distance of just the tolerance isn't more than it, even in tenths" {
  rows = each(1..10)
  tenths = View { ..ten_by_twenty, height: 10, y: Axis { from: 0.0, to: 1.0 } }
  overlay = overlay_of([level(0.05), level(0.05 + F32(rows) / 10.0)], tenths)
  distance = F64(rows) / 10.0
  expect overlay.departures(2, Search(distance, 0)).is_empty()
  expect overlay.departures(2, Search(distance.nextafter(0.0), 0)).map(found => found.peak)
    == [distance]
}

test "a check is refused just as judging is" {
  overlay = overlay_of([level(4.0)])
  search = Search(0.0, 0)
  (channel, flaw) = each(
    (Channel { xs: [1.0], ys: [] }, Flaw.sizes_differ),
    (Channel { xs: [1.0], ys: [F32.infinity()] }, Flaw.infinite(0)),
    (Channel { xs: [2.0, 1.0], ys: [1.0, 1.0] }, Flaw.goes_backward(1)),
  )

  expect overlay.check(channel.as_lap(2), search) fails BadLap(bad)
    and bad == BadLap { id: 2, flaw }
  expect overlay.check(level(4.0).as_lap(1), search) fails DuplicateLap { id: 1 }
  expect overlay.check(channel.as_lap(1), search) fails DuplicateLap { id: 1 }
  expect overlay.judge(channel.as_lap(1)) fails DuplicateLap { id: 1 }
}

test "on any axes, a departure is finite, and a stretch of its ends finds it again" (
  ends: (F32, F32),
) {
  (from, to) = (min(ends.0, ends.1), max(ends.0, ends.1))
  shown = View {
    ..ten_by_twenty,
    x: Axis { from, to },
    y: Axis { from, to },
    max_gap: F32.infinity(),
  }

  edges = [from, to].map(y => through([(from, y), (to, y)]))
  overlay = overlay_of(edges, shown) catch :x_axis { return }

  found = overlay.departures(2, Search(0.0, 0))
  expect found.size == 1
  Departure { start, end, peak, peak_x, area, .. } = found[0]
  length = F64(to) - F64(from)
  expect start == from and end == to and start < peak_x < end
  expect (peak / length).is_near(0.95, 1e-12) and (area / length / length).is_near(0.95, 1e-12)
  expect overlay.departures(2, Search(0.0, 0, Stretch { from: start, to: end })) == found
}

test "each lap's departures are what it's given once it has been removed" (seed: u32, trim: Trim) {
  set_time_limit(120s)
  var rng = random.new(seed)
  (width, height) = [(1 + rng.below(400), 1 + rng.below(300)), (3, 55_440)][rng.below(2)]
  var overlay = Overlay(plain.view_of(width, height))
  channels = List.filled_by(1 + rng.below(8), _ => plain.any_lap(edit rng))
  overlay.add_all(List.filled_by(channels.size, id => channels[id].as_lap(id)))
  search = Search([0.0, rng.float()][rng.below(2)], trim)
  for id, channel in channels {
    listed = overlay.departures(id, search)
    overlay.remove(id)
    expect overlay.check(channel.as_lap(id), search) == listed
    overlay.add(channel.as_lap(id))
  }
}

test "laps get the model's departures, across bands and as seats are reused" (seed: u32) {
  set_time_limit(120s)
  var rng = random.new(seed)
  width = (1 + rng.below(2)) * band_width + [-1, 0, 1, 2, 17][rng.below(5)]
  var twins = Twins(width, [1, 17, 70][rng.below(3)], seed)
  twins.add(rng.below(6), band_width, samples: 20)
  twins.add(rng.below(3), 0, samples: 300)
  twins.churn(3)
  search = twins.any_search()
  twins.compare_departures(search)
}

test "a crowd gets the model's departures, with any trim" {
  set_time_limit(120s)
  var twins = Twins(5, 70, seed: 1)
  twins.add(band.large_batch * 3 / 2, 4, samples: 10)
  twins.remove_any(twins.ids.size - 110)
  for trim in [0, 1, 2, 10, 25, 49] { twins.compare_departures(Search(0.0, trim)) }
}
