// Writes each run of equal pixels as "row+size*weight".
fn shared(ranges: [(u16, u16)]) -> Text {
  var strokes = List<Stroke>(), runs = List<Text>()
  spread(merged(ranges.map(((low, high)) => Span { column: 0, low, high })), edit strokes)
  for Stroke { row, size, weight, heavy, .. } in strokes {
    if heavy > 0 { runs.push("{row}+{heavy}*{weight + 1}") }
    if heavy < size { runs.push("{row + heavy}+{size - heavy}*{weight}") }
  }

  runs.join(" ")
}

test "a flat line puts all of its weight in one pixel, and a steep one spreads it" {
  expect shared([(4, 4)]) == "4+1*55440"
  expect shared([(0, 9)]) == "0+10*5544"
  expect shared([(0, 12)]) == "0+8*4265 8+5*4264"
}

test "the two sides of a dropout share one column's weight" {
  expect shared([(8, 9), (1, 1)]) == "1+1*18480 8+2*18480"
}

test "a pixel that's crossed twice gets one share" {
  expect shared([(3, 5), (0, 9), (9, 9)]) == "0+10*5544"
}

test "a span of any height gets the whole weight, and leaves no pixel empty" {
  for size in 1..=lap_weight {
    var strokes = List<Stroke>()
    spread([Span { column: 0, low: 0, high: u16(size - 1) }], edit strokes)
    expect strokes.sum(s => Int(s.size) * s.weight + s.heavy) == lap_weight
    expect strokes.sum(s => Int(s.size)) == size and strokes.all(s => s.weight > 0)
  }
}
