// Compares an overlay's counters and scores with the plain version's.

import random

import ./bench/track
import ./examples { through }
import ./laps { Axis, Overlay, Score, View }
import ./model { Channel }
import ./plain
import ./view { Grid }

// Each pixel's part of a score is exactly the plain version's. They're added up in another order,
// so the last bits of the F64 could differ, but one F32 that was rounded differently would show.
fn is_same_score(fast: F64, slow: F64) -> Bool { fast.is_near(slow, slow * 1e-14) }

// Adds half of the laps in a batch, and then replaces the oldest with each of the others.
fn compare_with_plain(shown: View, channels: [Channel]) {
  var fast = Overlay(shown), slow = plain.Overlay(shown)
  half = channels.size / 2
  fast.add_all(List.filled_by(half, id => channels[id].as_lap(id)))
  for channel in channels[..half] { slow.draw(channel, 1) }
  for oldest, channel in channels[half..] {
    lap = channel.as_lap(half + oldest)
    judged = fast.judge(lap)
    expect is_same_score(judged, slow.unusualness(channel, is_added: false))
    fast.add(lap)
    slow.draw(channel, 1)
    if oldest == 0 {
      expect fast.ranking().has(Score { id: lap.id, unusualness: judged })
    }

    fast.remove(oldest)
    slow.draw(channels[oldest], -1)
  }

  for column in 0..shown.width { expect fast.column(column) == slow.columns[column] }
  ranking = fast.ranking()
  expect ranking.size == half
  for Score { id, unusualness } in ranking {
    expect is_same_score(unusualness, slow.unusualness(channels[id], is_added: true))
  }
}

test "generated laps get the plain version's counters and scores" (seed: u32) {
  set_time_limit(120s)
  var rng = random.new(seed)
  height = [1, 40, 1 + rng.below(300), 1080, 5000][rng.below(5)]
  width = 1 + rng.below(min(400, 200_000 / height))
  channels = List.filled_by(2 + rng.below(8), _ => plain.any_lap(edit rng))
  compare_with_plain(plain.view_of(width, height), channels)
}

test "braking traces get the plain version's counters and scores, whole and zoomed in" {
  set_time_limit(120s)
  x = each(Axis { from: 0.0, to: track.length }, Axis { from: 2200.0, to: 2500.0 })
  shown = View { width: 1920, height: 1080, x, y: Axis { from: -6.0, to: 150.0 }, max_gap: 5.0 }
  traces = List.filled_by(12, id => track.drive(id))
  compare_with_plain(shown, traces.map(trace => Channel { xs: trace.meters, ys: trace.bar }))
}

test "a crowd that's ranked by price lists gets the plain version's counters and scores" {
  set_time_limit(120s)
  var rng = random.new(1)
  channels = List.filled_by(500, _ => plain.any_lap(edit rng))
  compare_with_plain(plain.view_of(171, 300), channels)
}

test "any finite floats are drawn as the plain version draws them" (
  samples: List<(F32, F32)>,
  ends: (F32, F32),
  width: u8,
) {
  axis = Axis { from: min(ends.0, ends.1), to: max(ends.0, ends.1) }
  shown = View { width: 1 + Int(width), height: 70, x: axis, y: axis, max_gap: F32.infinity() }
  _ = Grid(shown) catch _ { return }
  finite = samples.filter(((x, y)) => x.is_finite() and y.is_finite())
  channel = through(finite.sorted_by(sample => sample.0))
  compare_with_plain(shown, [channel, channel])
}
