import ./model { Move, channel_of, small_view }
import ./tracing { Lap, spans_of }
import ./view { Grid }

// Writes each stroke as "row+size*weight".
fn shared(ranges: [(u16, u16)]) -> Text {
  spans = ranges.map(((low, high)) => Span { column: 0, low, high })
  Footprint.of(spans).strokes.map(s => "{s.row}+{s.size}*{s.weight}").join(" ")
}

test "a flat line puts all of its weight in one pixel, and a steep one spreads it" {
  expect shared([(4, 4)]) == "4+1*55440"
  expect shared([(0, 9)]) == "0+10*5544"
  expect shared([(0, 12)]) == "0+8*4265 8+5*4264"
}

test "the two sides of a dropout share one column's weight" {
  expect shared([(8, 9), (1, 1)]) == "1+1*18480 8+2*18480"
}

test "a pixel that's crossed twice gets one share" {
  expect shared([(3, 5), (0, 9), (9, 9)]) == "0+10*5544"
}

test "a span of any height gets the whole weight, and leaves no pixel empty" {
  for size in 1..=lap_weight {
    strokes = Footprint.of([Span { column: 0, low: 0, high: u16(size - 1) }]).strokes
    expect strokes.sum(s => Int(s.size) * s.weight) == lap_weight
    expect strokes.sum(s => Int(s.size)) == size and strokes.all(s => s.weight > 0)
  }
}

test "each pixel gets the model's weight" (moves: List<Move>) {
  channel = channel_of(moves)
  spans = spans_of(Grid(small_view), Lap { id: 0, xs: channel.xs, ys: channel.ys })
  strokes = Footprint.of(spans).strokes
  for column in 0..model.columns {
    for row, weight in channel.weights(column) {
      covering = strokes.filter(s => s.column == column and s.row <= row < s.row + s.size)
      expect covering.size <= 1 and covering.sum(s => Int(s.weight)) == weight
    }
  }
}
