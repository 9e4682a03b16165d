import random

import ./plain

test "price lists give each lap exactly the cost of its pixels, as laps come and go" (seed: u32) {
  set_time_limit(120s)
  var rng = random.new(seed)
  height = [1, 16, 1 + rng.below(300), 1008, 1080, 5000, 55_440][rng.below(7)]
  shown = plain.view_of(1 + rng.below(9), height)
  (grid, kept) = (Grid(shown), 1 + rng.below(60))
  var band = Band(shown, 0)
  for seat in 0..200 {
    channel = plain.any_lap(edit rng)
    band.add_all(grid, [Line(grid, channel.as_lap(0))], [u32(seat)])
    if seat >= kept { band.remove(u32(seat - kept)) }
    if seat % 50 == 49 {
      expect band.laps.ribbons.costs(band.counters) == plain_ribbon_costs(band)
    }
  }
}
