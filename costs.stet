// What it costs a lap to travel through a band's pixels.

part of counters

// A pixel is half as rare as an empty one once other laps have left this much in it. It's well
// under a lap's weight, since a busy slope gets only a little from each lap and mustn't pass for
// rare.
const half_rare = lap_weight / 16

// What a pixel costs a lap that has `weight` there. It falls as the `others`' weight grows.
pub inline fn pixel_cost(weight: u32, others: u32) -> F32 {
  F32(weight) / (F32(others) + F32(half_rare))
}

// Scales the total cost of a lap's pixels, so that a column where no other lap went counts as 1.
pub fn unusualness(cost: F64) -> F64 { cost * F64(half_rare) / F64(lap_weight) }

// These counters are `others` with one more lap.
pub spec fn Counters.exceed(self, others: Counters, footprint: Footprint) -> Bool {
  every column: Int, row: Int {
    @count(column, row) == others.count(column, row) + footprint.weight_at(column, row)
  }
}

// What `column_costs` and `cost_of` return.
pub spec fn Counters.ribbon_costs(self, ribbon: Ribbon, is_added: Bool) -> List<F64> {
  range_list(0, band_width)
    .map(column => cost_of_pixels(span_pixels(self, ribbon, column, is_added)))
}

pub spec fn Counters.strokes_cost(self, strokes: [Stroke], is_added: Bool) -> F64 {
  cost_of_pixels(strokes_pixels(self, strokes, is_added))
}

// Costing a lap pixel by pixel gives the very same answer with the lap in the counters as without.
pub proof fn own_weight_is_ignored(all: Counters, others: Counters, footprint: Footprint) {
  spec ribbon = footprint.ribbon
  spec strokes = footprint.strokes

  require all.exceed(others, footprint), footprint.is_fair()

  claim identical(all.ribbon_costs(ribbon, true), others.ribbon_costs(ribbon, false))
  claim identical(all.strokes_cost(strokes, true), others.strokes_cost(strokes, false))

  prove every column in 0..band_width {
    span_pixels(all, ribbon, column, true) == span_pixels(others, ribbon, column, false)
  } by {
    span_meets_the_same(all, others, footprint, column)
  }

  strokes_meet_the_same(all, others, footprint, strokes.size)
}

// Returns the cost of each column of a ribbon.
pub simd fn Counters.column_costs(self, ribbon: Ribbon, is_added: Bool) -> [F64; band_width] {
  proved require ribbon.fits(@width, @height), ribbon.is_within(max_ribbon_size)
  claim identical(result, @ribbon_costs(ribbon, is_added))

  var costs = [0.0; band_width]
  for column in 0..band_width {
    invariant every done in 0..column {
      identical(costs[done], cost_of_pixels(span_pixels(self, ribbon, done, is_added)))
    }

    spec pixels = span_pixels(self, ribbon, column, is_added)
    (row, size) = (Int(ribbon.rows[column]), Int(ribbon.sizes[column]))
    var totals = [0.0; lanes], done: Size = 0
    while done < size {
      invariant done % lanes == 0 and done <= pixels.size and have_costs(totals, pixels[..done])

      add_costs(
        edit totals,
        @vector_at(column, row + done),
        span_vector(size, done),
        is_added,
        proof_only(pixels[..done + lanes]),
      )
      done += lanes
    }

    proof lanes_add_up(totals, pixels)
    costs[column] = sum_of(totals)
  }

  costs
}

// `is_added` says whether the counters include the strokes themselves.
pub simd fn Counters.cost_of(self, strokes: [Stroke], is_added: Bool) -> F64 {
  proved require strokes_fit(strokes, @width, @height)
  claim identical(result, @strokes_cost(strokes, is_added))

  var totals = [0.0; lanes]
  for at, stroke in strokes {
    invariant have_costs(totals, strokes_pixels(self, strokes[..at], is_added))

    spec earlier = strokes_pixels(self, strokes[..at], is_added)
    spec pixels = stroke_pixels(self, stroke, is_added)
    var done: Size = 0
    while done < stroke.size {
      invariant done % lanes == 0
        and done <= pixels.size
        and have_costs(totals, earlier + pixels[..done])

      counts = @vector_at(stroke.column, stroke.row + done)
      add_costs(
        edit totals,
        counts,
        stroke_vector(stroke, done),
        is_added,
        proof_only(earlier + pixels[..done + lanes]),
      )
      done += lanes
    }
  }

  proof lanes_add_up(totals, strokes_pixels(self, strokes, is_added))
  sum_of(totals)
}

// The counts and weights are those of the last vector of `pixels`.
inline fn add_costs(
  edit totals: [F64; lanes],
  counts: [u32],
  weights: Vector,
  is_added: Bool,
  pixels: ProofOnly<List<Pixel>>,
) {
  require counts.size == lanes
  proved require pixels.size >= lanes, have_costs(totals, pixels[..pixels.size - lanes])
  proved require every k in 0..lanes {
    pixels[pixels.size - lanes + k] == pixel_of(weights[k], counts[k], is_added)
  }

  claim have_costs(totals, pixels)

  var others: Vector = [0; lanes], costs = [F32(0); lanes]
  for k in 0..lanes { others[k] = counts[k] }
  if is_added {
    for k in 0..lanes { others[k] -= weights[k] }
  }

  for k in 0..lanes { costs[k] = pixel_cost(weights[k], others[k]) }
  prove every k in 0..lanes { identical(costs[k], pixels[pixels.size - lanes + k].cost()) } by {
    no_weight_costs_nothing(others[k])
  }

  for k in 0..lanes { totals[k] += F64(costs[k]) }
}

// Adds by halves, where `sum` would wait for each lane in turn.
inline fn sum_of(totals: [F64; lanes]) -> F64 {
  var eight = [0.0; 8], four = [0.0; 4], two = [0.0; 2]
  for k in 0..8 { eight[k] = totals[k] + totals[k + 8] }
  for k in 0..4 { four[k] = eight[k] + eight[k + 4] }
  for k in 0..2 { two[k] = four[k] + four[k + 2] }
  two[0] + two[1]
}

// A cost is an F32, and those for one weight are within a factor of 2^20.3 of each other. So an F64
// holds the sum of up to 400 exactly, and the difference of two running sums loses nothing.
pub const max_priced_rows = 256

// Item `lanes + n` is the cost of pixels 0 to n, and the items before those are zeros.
type Sums = [F64; lanes + max_priced_rows + max_ribbon_size]

// Scratch space for `price_spans`, with sums for each of the two weights that a span has.
pub type RunningSums { light: Sums, heavy: Sums }

pub fn RunningSums.new() -> RunningSums {
  zeros: Sums = [0.0; lanes + max_priced_rows + max_ribbon_size]
  RunningSums { light: zeros, heavy: zeros }
}

// Sets `prices[n]` to the cost of a span of `size` pixels from row `first_row + n` up, for a lap
// that has been added. The price of a span that no lap has means nothing.
pub inline fn Counters.price_spans(
  self,
  column: Size,
  size: Size,
  first_row: Size,
  edit sums: RunningSums,
  edit prices: [F64],
) {
  require 1 <= size <= max_ribbon_size, prices.size <= max_priced_rows

  counts = @counts.chunk(column, @stride)[first_row..]
  (weight, heavy) = shares(size)
  add_up(counts, prices.size + size - 1, u32(weight), edit sums.light)
  if heavy == 0 {
    each_lane(prices.size, n => { prices[n] = between(sums.light, n, n + size) })
    return
  }

  add_up(counts, prices.size + heavy - 1, u32(weight + 1), edit sums.heavy)
  each_lane(prices.size, n => {
    prices[n] = between(sums.heavy, n, n + heavy) + between(sums.light, n + heavy, n + size)
  })
}

// Returns the cost of pixels `start..end`.
inline fn between(sums: Sums, start: Int, end: Int) -> F64 {
  sums[lanes - 1 + end] - sums[lanes - 1 + start]
}

// Writes the running costs of at least `pixels` pixels, or as many as the column has left.
inline fn add_up(counts: [u32], pixels: Int, weight: u32, edit sums: Sums) {
  require 0 <= pixels <= max_priced_rows + max_ribbon_size

  var before = [0.0; 8]
  for number in 0..min(pixels.ceil_div(lanes), counts.size / lanes) {
    var costs = [F32(0); lanes]
    for k in 0..lanes {
      // A pixel with less than this weight isn't in any lap's span of this size.
      costs[k] = pixel_cost(weight, counts[number * lanes + k].saturating_sub(weight))
    }

    for half in 0..2 {
      var own = [0.0; 8]
      for k in 0..8 { own[k] = F64(costs[half * 8 + k]) }
      running = plus_shifted(plus_shifted(plus_shifted(own, 1), 2), 4)
      for k in 0..8 {
        sums[(number + 1) * lanes + half * 8 + k] = before[k] + running[k]
      }

      for k in 0..8 { before[k] += running[7] }
    }
  }
}

inline fn plus_shifted(row: [F64; 8], shift: Int) -> [F64; 8] {
  require 0 < shift < 8

  var sum = [0.0; 8]
  for k in 0..8 {
    sum[k] = row[k] + if k >= shift { row[k - shift] } else { 0.0 }
  }

  sum
}

// Loops over whole vectors, with none of the code that a `for` has for leftover items.
inline fn each_lane(size: Size, visit: fn(Int)) {
  for number in 0..size / lanes {
    for k in 0..lanes { visit(number * lanes + k) }
  }
}
