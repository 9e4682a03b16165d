import random

import ./model { Move, channel_of, small_view }
import ./plain

test "each pixel gets the model's weight" (moves: List<Move>) {
  (channel, grid) = (channel_of(moves), Grid(small_view))
  var band = Band(small_view, 0), pixels = List<(Int, Int)>()
  band.add_all(grid, [Line(grid, channel.as_lap(0))], [7])
  (band.laps.footprint_of(7) else Footprint {}).each_span(span => {
    for row in span.low..=span.high { pixels.push((span.column, row)) }
  })

  for column in 0..model.columns {
    for row, weight in channel.weights(column) {
      expect band.counters.column(column)[row] == weight
      expect pixels.count(pixel => pixel == (column, row)) == Int(weight > 0)
    }
  }
}

test "price lists give each lap exactly the cost of its pixels, as laps come and go" (seed: u32) {
  set_time_limit(120s)
  var rng = random.new(seed)
  height = [1, 16, 1 + rng.below(300), 1008, 1080, 5000, 55_440][rng.below(7)]
  shown = plain.view_of(1 + rng.below(9), height)
  (grid, kept) = (Grid(shown), 1 + rng.below(60))
  var band = Band(shown, 0)
  for seat in 0..200 {
    channel = plain.any_lap(edit rng)
    band.add_all(grid, [Line(grid, channel.as_lap(0))], [u32(seat)])
    if seat >= kept { band.remove(u32(seat - kept)) }
    if seat % 50 == 49 {
      expect band.laps.ribbons.costs(band.counters) == band.plain_ribbon_costs()
    }
  }
}
