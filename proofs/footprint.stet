// Lemmas about spans, strokes and their weight.

part of footprint

spec fn pixel_count(spans: [Span]) -> Int { spans.sum(span => Int(span.high) - span.low + 1) }

// So no column has more pixels than there are units of weight to share.
proof fn stack_fits(spans: [Span], column: Int) {
  require spans.size > 0, are_stacked(spans, column)
  claim 0 < pixel_count(spans) <= spans[spans.size - 1].high + 1

  if spans.size > 1 { stack_fits(spans[..spans.size - 1], column) }
}

// `after` is `before`, followed by a stroke in the place of each span.
spec fn has_stroke_for_each(before: [Stroke], after: [Stroke], spans: [Span]) -> Bool {
  after.size == before.size + spans.size and every at, stroke in after {
    if at < before.size {
      stroke == before[at]
    } else {
      span = spans[at - before.size]
      stroke.column == span.column
        and stroke.row == span.low
        and stroke.row + stroke.size == span.high + 1
    }
  }
}

pub proof fn fits_by_its_pixels(footprint: Footprint, width: Int, height: Int) {
  require footprint.is_fair()
  require every column: Int, row: Int {
    if footprint.covers(column, row) { column < width and row < height }
  }

  claim footprint.fits(width, height)

  Ribbon { rows, sizes } = footprint.ribbon
  prove every column in 0..band_width {
    sizes[column] == 0 or footprint.covers(column, rows[column] + sizes[column] - 1)
  }

  prove every stroke in footprint.strokes {
    footprint.covers(stroke.column, stroke.row + stroke.size - 1)
  }
}

pub proof fn column_is_shared(footprint: Footprint, width: Int, column: Int, weights: [Int]) {
  require footprint.is_fair(), footprint.fits(width, weights.size), 0 <= column < band_width
  require every row, weight in weights { weight == footprint.weight_at(column, row) }
  claim is_shared(weights, footprint.has_column(column))

  column_has_one_weight(footprint, width, weights.size, column)

  prove every row in 0..weights.size, other in 0..weights.size {
    weights[other] == 0 or weights[row] <= weights[other] + 1
  } by {
    shares_are_even(footprint, column, row, other)
  }
}

// A column's pixels get one lap's weight between them, or else nothing.
proof fn column_has_one_weight(footprint: Footprint, width: Int, height: Int, column: Int) {
  require footprint.is_fair(), footprint.fits(width, height), 0 <= column < band_width, height >= 0
  claim range_list(0, height).sum(row => footprint.weight_at(column, row))
    == if footprint.has_column(column) { lap_weight } else { 0 }

  strokes_add_up(footprint.strokes, width, height, column)
  span_adds_up(footprint.ribbon.sizes[column], footprint.ribbon.rows[column], height)
  prove range_list(0, height).sum(row => footprint.weight_at(column, row))
    == range_list(0, height)
        .sum(row => span_share(footprint.ribbon.sizes[column], row - footprint.ribbon.rows[column]))
      + range_list(0, height).sum(row => strokes_weight(footprint.strokes, column, row))
}

spec fn run_share(size: Int, weight: Int, heavy: Int, pixel: Int) -> Int {
  if 0 <= pixel < size { weight + Int(pixel < heavy) } else { 0 }
}

proof fn run_adds_up(size: Int, weight: Int, heavy: Int, low: Int, end: Int) {
  spec pixels = min(max(end - low, 0), size)

  require 0 <= heavy <= size, low >= 0, end >= 0
  decreases end

  claim range_list(0, end).sum(row => run_share(size, weight, heavy, row - low))
    == pixels * weight + min(pixels, heavy)

  if end > 0 { run_adds_up(size, weight, heavy, low, end - 1) }
}

proof fn span_adds_up(size: Int, low: Int, height: Int) {
  require size >= 0, low >= 0, size == 0 or low + size <= height
  claim range_list(0, height).sum(row => span_share(size, row - low))
    == if size > 0 { lap_weight } else { 0 }

  if size > 0 {
    (weight, heavy) = (lap_weight / size, lap_weight % size)
    run_adds_up(size, weight, heavy, low, height)
    sum_same(
      range_list(0, height),
      row => span_share(size, row - low),
      row => run_share(size, weight, heavy, row - low),
    )
  }
}

proof fn strokes_add_up(strokes: [Stroke], width: Int, height: Int, column: Int) {
  require strokes_fit(strokes, width, height), height >= 0
  claim range_list(0, height).sum(row => strokes_weight(strokes, column, row))
    == total_weight(strokes, column)

  prove every stroke in strokes {
    range_list(0, height).sum(row => stroke.weight_at(column, row))
      == if stroke.column == column { Int(stroke.size) * stroke.weight + stroke.heavy } else { 0 }
  } by {
    run_adds_up(stroke.size, stroke.weight, stroke.heavy, stroke.row, height)
  }

  sum_by_rows_or_columns(
    range_list(0, height),
    strokes,
    (row, stroke) => stroke.weight_at(column, row),
    row => strokes_weight(strokes, column, row),
    stroke => if stroke.column == column {
      Int(stroke.size) * stroke.weight + stroke.heavy
    } else {
      0
    },
  )
}

// A pixel's weight all comes from the one span or stroke that covers it.
pub proof fn pixel_has_one_share(footprint: Footprint, column: Int, row: Int) {
  spec weight = footprint.weight_at(column, row)

  require footprint.is_fair()

  claim every stroke in footprint.strokes {
    if stroke.covers(column, row) { weight == stroke.weight_at(column, row) }
  }

  claim if footprint.ribbon.covers(column, row) {
    weight == ribbon_weight(footprint.ribbon, column, row)
  }

  claim if footprint.covers(column, row) { weight > 0 } else { weight == 0 }
}

// The pixels that a lap crosses in a column differ by one unit at most.
proof fn shares_are_even(footprint: Footprint, column: Int, row: Int, other: Int) {
  require footprint.is_fair()
  claim if footprint.weight_at(column, other) > 0 {
    footprint.weight_at(column, row) <= footprint.weight_at(column, other) + 1
  }

  pixel_has_one_share(footprint, column, row)
  pixel_has_one_share(footprint, column, other)
}
