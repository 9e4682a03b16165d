// Shows that a cost depends only on the lap's weight in each pixel, and the other laps'.

part of counters

// What a lap meets in a pixel.
spec data Pixel { weight: Int, others: Int }

// A lane past the end of a span has no weight, and then the count makes no difference.
spec fn pixel_of(weight: Int, count: Int, is_added: Bool) -> Pixel {
  Pixel { weight, others: if weight == 0 { 0 } else if is_added { count - weight } else { count } }
}

spec fn Pixel.cost(self) -> F32 {
  fits = 0 <= @weight <= u32.max_value() and 0 <= @others <= u32.max_value()
  if fits { pixel_cost(u32(@weight), u32(@others)) } else { 0.0 }
}

proof fn no_weight_costs_nothing(others: u32) {
  claim identical(pixel_cost(0, others), pixel_cost(0, 0))

  zero_stays_zero(F32(others) + F32(half_rare))
}

proof fn zero_stays_zero(divisor: F32) {
  require 1.0 <= divisor <= 1e10
  claim identical(F32(0) / divisor, F32(0))
}

// These three list pixels in whole vectors.
spec fn span_pixels(all: Counters, ribbon: Ribbon, column: Int, is_added: Bool) -> List<Pixel> {
  require 0 <= column < band_width

  (row, size) = (Int(ribbon.rows[column]), Int(ribbon.sizes[column]))
  range_list(0, (size + lanes - 1) / lanes * lanes)
    .map(above => pixel_of(span_share(size, above), all.count(column, row + above), is_added))
}

spec fn stroke_pixels(all: Counters, stroke: Stroke, is_added: Bool) -> List<Pixel> {
  range_list(0, (stroke.size + lanes - 1) / lanes * lanes).map(
    above => pixel_of(stroke.share(above), all.count(stroke.column, stroke.row + above), is_added)
  )
}

spec fn strokes_pixels(all: Counters, strokes: [Stroke], is_added: Bool) -> List<Pixel> {
  last = strokes.last() else return []
  strokes_pixels(all, strokes[..strokes.size - 1], is_added) + stroke_pixels(all, last, is_added)
}

spec fn lane_cost(pixels: [Pixel], lane: Int) -> F64 {
  decreases pixels.size

  if pixels.size < lanes or not 0 <= lane < lanes { return 0.0 }
  lane_cost(pixels[..pixels.size - lanes], lane) + F64(pixels[pixels.size - lanes + lane].cost())
}

spec fn have_costs(totals: [F64; lanes], pixels: [Pixel]) -> Bool {
  every lane in 0..lanes { identical(totals[lane], lane_cost(pixels, lane)) }
}

// Adds up every `step`th lane from `lane` on, in the order that `sum_of` does.
spec fn lanes_cost(pixels: [Pixel], lane: Int, step: Int) -> F64 {
  decreases max(lanes - step, 0)

  if not 0 < step < lanes { return lane_cost(pixels, lane) }
  lanes_cost(pixels, lane, 2 * step) + lanes_cost(pixels, lane + step, 2 * step)
}

spec fn cost_of_pixels(pixels: [Pixel]) -> F64 {
  opaque
  lanes_cost(pixels, 0, 1)
}

proof fn lanes_add_up(totals: [F64; lanes], pixels: [Pixel]) {
  require have_costs(totals, pixels)
  claim identical(sum_of(totals), cost_of_pixels(pixels))
}

proof fn span_meets_the_same(all: Counters, others: Counters, footprint: Footprint, column: Int) {
  require all.exceed(others, footprint), footprint.is_fair(), 0 <= column < band_width
  claim span_pixels(all, footprint.ribbon, column, true)
    == span_pixels(others, footprint.ribbon, column, false)

  prove every row: Int {
    if footprint.ribbon.covers(column, row) {
      footprint.weight_at(column, row) == ribbon_weight(footprint.ribbon, column, row)
    }
  }
}

proof fn strokes_meet_the_same(all: Counters, others: Counters, footprint: Footprint, count: Int) {
  require all.exceed(others, footprint), footprint.is_fair(), 0 <= count <= footprint.strokes.size
  decreases count
  claim strokes_pixels(all, footprint.strokes[..count], true)
    == strokes_pixels(others, footprint.strokes[..count], false)

  if count > 0 {
    stroke = footprint.strokes[count - 1]
    strokes_meet_the_same(all, others, footprint, count - 1)
    prove every row: Int {
      if stroke.covers(stroke.column, row) {
        footprint.weight_at(stroke.column, row) == stroke.share(row - stroke.row)
      }
    }

    prove stroke_pixels(all, stroke, true) == stroke_pixels(others, stroke, false)
  }
}
