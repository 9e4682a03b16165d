import ./model { Move, channel_of, small_view }

test "each pixel gets the model's weight" (moves: List<Move>) {
  (channel, grid) = (channel_of(moves), Grid(small_view))
  var band = Band(small_view, 0), pixels = List<(Int, Int)>()
  band.add_all(grid, [Line(grid, channel.as_lap(0))], [7])
  (band.laps.footprint_of(7) else Footprint {}).each_span(span => {
    for row in span.low..=span.high { pixels.push((span.column, row)) }
  })

  for column in 0..model.columns {
    for row, weight in channel.weights(column) {
      expect band.counters.column(column)[row] == weight
      expect pixels.count(pixel => pixel == (column, row)) == Int(weight > 0)
    }
  }
}
