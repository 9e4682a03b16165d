// Unusualness, as `ranking` and `judge` give it.

import ./actions { Action, after }
import ./examples { broken, level, overlay_of, pack_with, ten_by_twenty, through }
import ./laps { DuplicateLap, Lap, Overlay, Score, Search }
import ./model { Channel, Move, channel_of, small_view }

test "the lap that leaves the usual path ranks first, and ties go by id" {
  var overlay = Overlay(ten_by_twenty)
  for id in [5, 3, 4, 6] { overlay.add(level(4.0).as_lap(id)) }
  overlay.add(level(31.0).as_lap(9))
  ranking = overlay.ranking()
  expect ranking.map(score => score.id) == [9, 3, 4, 5, 6]
  expect ranking[0].unusualness.is_near(10.0, 1e-5)
  expect ranking[1..].all(score => score.unusualness.is_near(10.0 / 49.0, 1e-5))
}

test "a short excursion outranks a steep path that other laps share" {
  var overlay = Overlay(small_view)
  zigzag = Channel {
    xs: [0.0, 3.0, 6.0, 9.0, 12.0, 15.0, 18.0],
    ys: [0.0, 44.0, 0.0, 44.0, 0.0, 44.0, 0.0],
  }

  for id in 0..10 { overlay.add(zigzag.as_lap(id)) }
  overlay.add(Lap { id: 99, xs: [1.0, 2.0], ys: [50.0, 50.0] })
  expect overlay.ranking()[0].id == 99
}

test "a dropout doesn't make a lap unusual" {
  expect overlay_of([level(11.0), level(11.0), level(11.0), broken]).ranking().last()?.id == 4
}

test "a lap outside the view ranks last with 0, and one with a single sample just ahead of it" {
  overlay = pack_with([through([(5000.0, 35.0), (5100.0, 35.0)]), through([(5.0, 11.0)])])
  ranking = overlay.ranking()
  expect ranking[4] == Score { id: 4, unusualness: 0.0 }
  expect ranking[3].id == 5 and ranking[3].unusualness.is_near(1.0 / 17.0, 1e-8)
  expect overlay.departures(4, Search(0.0, 0)).is_empty()
}

test "a lap between two packs ranks first, but has no departure" {
  overlay = overlay_of([level(1.0), level(1.0), level(39.0), level(39.0), level(21.0)])
  ranking = overlay.ranking()
  expect ranking.map(score => score.id) == [5, 1, 2, 3, 4]
  expect ranking[0].unusualness == 10.0
  expect ranking[1..].all(score => score.unusualness.is_near(10.0 / 17.0, 1e-7))
  expect overlay.strays(Search(0.0, 0)).is_empty()
}

test "a value off the scale hides in a pack that's in the edge row" {
  overlay = overlay_of([level(0.0), level(0.0), level(-9999.0)])
  ranking = overlay.ranking()
  expect ranking.map(score => score.id) == [1, 2, 3]
  expect ranking.all(score => score.unusualness.is_near(10.0 / 33.0, 1e-7))
  expect overlay.strays(Search(0.0, 0)).is_empty()
}

test "a lap scores exactly 0 just when it has no data in the view" (actions: List<Action>) {
  (overlay, kept) = after(actions)
  for Score { id, unusualness } in overlay.ranking() {
    crossed = List.filled_by(model.columns, column => kept[id].rows_crossed(column))
    expect (unusualness == 0.0) == crossed.all(rows => rows.is_empty())
  }
}

test "each lap's score is the model's, which never looks at its own weight" (
  actions: List<Action>,
) {
  (overlay, kept) = after(actions)
  ranking = overlay.ranking()
  expect ranking.map(score => score.id).sorted() == kept.keys().sorted()
  expect ranking.is_sorted_by(score => -score.unusualness)
  for score in ranking {
    others = kept.filter((id, _) => id != score.id).values()
    expect score.unusualness.is_near(kept[score.id].unusualness(others), 1e-5)
  }
}

test "a lap scores exactly the same whether or not it has been added" (
  actions: List<Action>,
  moves: List<Move>,
) {
  var overlay = after(actions).0
  channel = channel_of(moves)
  before = overlay.judge(channel.as_lap(9))
  overlay.add(channel.as_lap(9))
  expect overlay.ranking().has(Score { id: 9, unusualness: before })
  expect overlay.judge(channel.as_lap(9)) fails DuplicateLap { id: 9 }
}
