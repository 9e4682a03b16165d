import ./line { Lap }
import ./model { Move, channel_of, small_view }

test "each pixel gets the model's weight" (moves: List<Move>) {
  (channel, grid) = (channel_of(moves), Grid(small_view))
  var band = Band(small_view, 0), pixels = List<(Int, Int)>()
  band.add_all(grid, [Line(grid, Lap { id: 0, xs: channel.xs, ys: channel.ys })], [7])
  (band.footprint_of(7) else Footprint {}).each_pixel((column, row) => pixels.push((column, row)))
  for column in 0..model.columns {
    for row, weight in channel.weights(column) {
      expect band.counters.column(column)[row] == weight
      expect pixels.count(pixel => pixel == (column, row)) == Int(weight > 0)
    }
  }
}
