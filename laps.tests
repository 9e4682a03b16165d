// An overlay as a whole. Scores, departures, highlights and dropouts have their own files.

import random

import ./actions { Action, after }
import ./examples { background, level, overlay_of, ten_by_twenty, through }
import ./model { Channel, Move, channel_of, small_view }
import ./plain
import ./twins { Twins }

// Adding and removing.

test "the counters are the sum of the laps that are left" (actions: List<Action>) {
  (overlay, kept) = after(actions)
  expect overlay.size() == kept.size
  for column in 0..model.columns {
    weights = kept.map((_, channel) => channel.weights(column))
    for row, count in overlay.column(column) { expect count == weights.sum(lap => lap[row]) }
  }
}

test "any floats at all add one weight to each column with a sample, and come out again" (
  samples: List<(F32, F32)>,
  ends: (F32, F32),
  width: u8,
  height: u8,
) {
  axis = Axis { from: min(ends.0, ends.1), to: max(ends.0, ends.1) }
  shown = View { width: 1 + Int(width), height: 1 + Int(height), x: axis, y: axis, max_gap: 9.0 }
  var overlay = Overlay(shown) catch _ { return }
  ordered = samples.sorted_by(sample => sample.0)
  Channel { xs, ys } = through(ordered)
  overlay.add(Lap { id: 0, xs, ys }) catch BadLap(bad) {
    expect bad.flaw is :infinite(at) and not (xs[at].is_finite() and ys[at].is_finite())
    return
  }

  totals = List.filled_by(shown.width, column => overlay.column(column).sum(n => Int(n)))
  expect totals.all(total => total == 0 or total == lap_weight)
  for (x, y) in ordered {
    if axis.from <= x <= axis.to and not y.is_nan() {
      expect totals[plain.column_of(shown, x)] == lap_weight
    }
  }

  overlay.remove(0)
  for column in 0..shown.width { expect overlay.column(column).all(count => count == 0) }
}

test "an overlay may be empty" {
  var overlay = Overlay(ten_by_twenty)
  expect overlay.add_all([]) succeeds
  expect overlay.ranking().is_empty()
  expect overlay.picture().rgb == [u8(4), 4, 12].repeat(200)
}

test "a batch adds just what its laps do one at a time" (many: List<List<Move>>, width: u8) {
  shown = View { ..small_view, width: 1 + 2 * Int(width) }  // That's up to four bands.
  channels = many.map(moves => channel_of(moves))
  batch = List.filled_by(channels.size, id => channels[id].as_lap(id))
  var singly = Overlay(shown), at_once = Overlay(shown)
  for lap in batch { singly.add(lap) }
  at_once.add_all(batch)
  expect at_once == singly
}

test "a batch that's large enough to be tallied adds just what its laps do one at a time" {
  set_time_limit(120s)
  var rng = random.new(2)
  (width, height) = each((171, 1), (171, 1080), (7, 48), (3, 5000))
  shown = plain.view_of(width, height)
  channels = List.filled_by(600, _ => plain.any_lap(edit rng))
  batch = List.filled_by(channels.size, id => channels[id].as_lap(id))
  var singly = Overlay(shown), at_once = Overlay(shown)
  for lap in batch { singly.add(lap) }
  for half in batch.chunks(300) { at_once.add_all(half) }
  expect at_once == singly
}

test "a lap that takes over a seat gets nothing of the last one's, even in a band that it misses" {
  shown = model.view_of(2 * band_width, 4)
  (end, low, high) = (shown.x.to, F32(1), F32(10))
  stayer = Lap { id: 2, xs: [1.0, end], ys: [high, high] }
  newcomer = Lap { id: 3, xs: [4.0], ys: [low] }
  var reused = Overlay(shown), fresh = Overlay(shown)
  reused.add_all([Lap { id: 1, xs: [1.0, end], ys: [low, low] }, stayer])
  seat = reused.register.seats[1]
  reused.remove(1)
  reused.add(newcomer)
  expect reused.register.seats[3] == seat
  expect reused.picture([Highlight { id: 1 }]) fails UnknownLap { id: 1 }

  fresh.add_all([stayer, newcomer])
  highlights = [Highlight { id: each(2, 3) }]
  expect reused.picture(highlights) == fresh.picture(highlights)
  expect reused.ranking() == fresh.ranking()

  reused.remove(3)
  expect reused.column(1) == [0, 0, 0, 0] and reused.column(shown.width - 1) == [0, 0, 0, 55_440]
}

// Refusals.

test "a lap with a flaw at its very end leaves nothing behind" {
  var overlay = overlay_of([level(4.0)])
  before = copy overlay
  expect overlay.add(Lap { id: 2, xs: [5.0, 25.0, 20.0], ys: [1.0, 1.0, 1.0] }) fails BadLap { .. }
  expect overlay == before
}

test "a batch with one lap that's refused adds none" {
  good = level(4.0)
  var overlay = overlay_of([good])
  before = copy overlay
  expect overlay.add_all([good.as_lap(2), good.as_lap(1)]) fails DuplicateLap { id: 1 }
  expect overlay.add_all([good.as_lap(2), good.as_lap(2)]) fails DuplicateLap { id: 2 }
  expect overlay.add_all([good.as_lap(2), Lap { id: 3, xs: [1.0], ys: [] }]) fails BadLap { .. }
  expect overlay == before
}

test "a full overlay refuses a lap before a counter can overflow" {
  var overlay = Overlay(View { ..ten_by_twenty, width: 1, height: 1 })
  for id in 0..max_laps { overlay.add(Lap { id, xs: [1.0], ys: [1.0] }) }
  expect overlay.add(level(1.0).as_lap(-1)) fails Full {}
  expect overlay.add_all([level(1.0).as_lap(-1)]) fails Full {}
  expect overlay.column(0)[0] == 77_470 * 55_440

  // No lap with data can score less than these do, and only one with none may score 0.
  expect overlay.ranking().all(score => score.unusualness > 0.0)

  overlay.remove(0)
  expect overlay.add(level(1.0).as_lap(-1)) succeeds
}

test "a failure's message names the lap and the sample" {
  expect "{BadLap { id: 4, flaw: :infinite(9) }}" == "sample 9 of lap 4 is infinite"
  expect "{BadLap { id: 4, flaw: :sizes_differ }}" == "lap 4 doesn't have one y for each x"
  expect "{BadLap { id: 4, flaw: :goes_backward(9) }}"
    == "sample 9 of lap 4 has a smaller x than an earlier one"
  expect "{DuplicateLap { id: 4 }}" == "there's already a lap 4"
  expect "{UnknownLap { id: 4 }}" == "there's no lap 4"
  expect "{Full {}}" == "an overlay can't hold more than 77470 laps"
  expect "{BadView.max_gap}" == "max_gap has to be zero or more"
}

// Pictures.

test "the picture is lit just where there's weight, with low values at the bottom" (
  actions: List<Action>,
) {
  overlay = after(actions).0
  picture = overlay.picture()
  for column in 0..model.columns {
    for row, count in overlay.column(column) {
      expect (picture.color_at(column, model.rows - 1 - row) == background) == (count == 0)
    }
  }
}

test "a picture's file has its width, its height and its pixels, and a highlight is cyan" {
  var overlay = Overlay(model.view_of(2, 1))
  overlay.add(Lap { id: 1, xs: [4.0], ys: [1.0] })
  file = overlay.picture([Highlight { id: 1 }]).png()
  expect file.be32(16) == 2 and file.be32(20) == 1
  expect file.contains([0, 4, 4, 12, 64, 232, 255])
}

// Bands and crowds. The last two look inside the bands, to be sure of reaching the faster code.

test "laps that cross the edges of bands get the model's counters and scores" (seed: u32) {
  set_time_limit(120s)
  var rng = random.new(seed)
  width = (1 + rng.below(2)) * band_width + [-1, 0, 1, 2, 17][rng.below(5)]
  var twins = Twins(width, [1, 16, 17, 70][rng.below(4)], seed)
  for _ in 0..3 {
    twins.churn(3)
    twins.compare()
  }
}

test "a tallied and priced crowd gets the model's counters and scores, as it thins and refills" {
  set_time_limit(120s)

  // In the tallest of these, only spans of up to 31 pixels have codes.
  var twins = Twins(band_width + 3, each(1, 70, 2100), seed: 1)
  for _ in 0..2 {
    before = twins.real.bands.map(each => each.laps.seating.seats.size)
    twins.add(band.large_batch * 3 / 2, band_width, samples: 10)
    for number, each in twins.real.bands {
      expect each.laps.seating.seats.size - before[number] >= band.large_batch
    }

    twins.compare()
    twins.remove_any(twins.ids.size - band_costs.crowd * 3 / 2)
    twins.add(1, band_width, samples: 10)
    expect twins.real.bands.all(each => each.laps.seating.seats.size >= band_costs.crowd)
    twins.compare()
  }

  twins.remove_any(twins.ids.size)
  twins.compare()
}

test "each lap in a crowd scores exactly what it's judged once it has been removed" {
  set_time_limit(120s)
  var rng = random.new(3)
  shown = model.view_of(band_width + 9, 70)

  // The short laps stay in the first band, so the second may have too few for price lists.
  (long, are_priced) =
    each((band_costs.crowd - 1, [true, false]), (2 * band_costs.crowd, [true, true]))
  count = 3 * band_costs.crowd
  channels = List.filled_by(
    count,
    id => model.any_lap(edit rng, shown, band_width - 10, if id < long { 24 } else { 3 }),
  )
  var overlay = Overlay(shown)
  overlay.add_all(List.filled_by(count, id => channels[id].as_lap(id)))
  expect overlay.bands.map(each => each.laps.strokes.size >= band_costs.crowd) == are_priced
  for Score { id, unusualness } in overlay.ranking() {
    overlay.remove(id)
    expect overlay.judge(channels[id].as_lap(id)) == unusualness
    overlay.add(channels[id].as_lap(id))
  }
}
