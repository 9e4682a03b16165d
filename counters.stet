// The weight in each pixel of one band, and what it costs a lap to travel through them.

import ./footprint { Footprint, Stroke }
import ./tracing { Outline }
import ./view { Side, band_width, lanes, lap_weight }

// This many laps can put all of their weight in one pixel without overflowing its counter.
pub const max_laps = Int(u32.max_value()) / lap_weight

// No span in a footprint's outline has more pixels than this.
pub const max_outline_size = 64

type Vector = [u32; lanes]
type Columns = Int where 1 <= it <= band_width
type Stride = Int where 1 <= it <= 1 << 16

// Each column's counters are together, so that a span is one run of memory. It's drawn in whole
// vectors, with no weight in the lanes past its end, so each column is followed by some zeros.
pub type Counters {
  pub readonly width: Columns,
  pub readonly height: Side,
  stride: Stride,
  counts: List<u32>,
  // No lap has ever left column c's rows `bottoms[c]..tops[c]`.
  pub readonly bottoms: [u16; band_width] = [u16.max_value(); band_width],
  pub readonly tops: [u16; band_width] = [0; band_width],
} where counts.size == width * stride

pub fn Counters.new(width: Columns, height: Side) -> Counters {
  // With an odd number of cache lines to a column, a level lap doesn't crowd a few of the cache's
  // sets.
  stride = ((height.ceil_div(lanes) + 1) | 1) * lanes
  Counters { width, height, stride, counts: List.filled(width * stride, u32(0)) }
}

// Returns a column's counters, from the bottom up.
pub fn Counters.column(self, column: Int) -> [u32] {
  require 0 <= column < @width

  @counts.chunk(column, @stride)[..@height]
}

// Returns the counters from `row` up, with zeros past the column's top.
pub inline fn Counters.vector_at(self, column: Int, row: Int) -> [u32] {
  claim result.size == lanes

  @counts[column * @stride + row..][..lanes]
}

pub fn Counters.prefetch(self, column: Size) {
  if column >= @width { return }
  for row in Int(@bottoms[column])..Int(@tops[column]) + lanes by lanes {
    @prefetch_vector(column, row)
  }
}

pub fn Counters.prefetch_vector(self, column: Size, row: Int) {
  @counts.prefetch(column * @stride + row)
}

pub simd fn Counters.add(edit self, footprint: Footprint) {
  for column in 0..band_width {
    @take_in(column, footprint.outline.rows[column], footprint.outline.sizes[column])
  }

  edit counts = @counts[..]
  for column in 0..band_width {
    each_span_vector(footprint.outline, column, @stride, (at, weights) => {
      add_vector(edit counts[at..at + lanes], weights)
    })
  }

  @add_strokes(footprint.strokes)
}

pub simd fn Counters.add_strokes(edit self, strokes: [Stroke]) {
  for stroke in strokes {
    @take_in(stroke.column, stroke.row, stroke.size)
    edit counts = @counts[..]
    each_stroke_vector(stroke, @stride, (at, weights) => {
      add_vector(edit counts[at..at + lanes], weights)
    })
  }
}

inline fn add_vector(edit counts: [u32], weights: Vector) {
  require counts.size == lanes

  var sums: Vector = [0; lanes]
  for k in 0..lanes { sums[k] = counts[k] }
  for k in 0..lanes { sums[k] += weights[k] }
  for k in 0..lanes { counts[k] = sums[k] }
}

// The weight that many spans put in one column, as each row's difference from the row below. A span
// changes just three of those, whatever its size. They're all zero outside `start..end`.
pub type Steps { rises: List<Int>, start: Size, end: Size = 0 }

pub fn Steps.new(height: Side) -> Steps {
  Steps { rises: List.filled(height + lanes + max_outline_size, 0), start: height }
}

// Adds `copies[n]` spans of `size` pixels from row `first_row + n` up.
pub inline fn Steps.add_spans(edit self, size: Size, first_row: Size, copies: [u32]) {
  require 1 <= size <= max_outline_size

  (weight, heavy) = (lap_weight / size, lap_weight % size)
  for (above, rise) in [(0, weight + 1), (heavy, -1), (size, -weight)] {
    edit rises = @rises[first_row + above..][..copies.size]
    each_lane(copies.size, n => { rises[n] += Int(copies[n]) * i32(rise) })
  }

  (@start, @end) = (min(@start, first_row), max(@end, first_row + copies.size + size))
}

// Leaves the steps empty, for the next column.
pub fn Counters.add_steps(edit self, column: Size, edit steps: Steps) {
  var weight = 0
  for row in steps.start..steps.end {
    weight += replace(edit steps.rises[row], 0)
    if weight == 0 { continue }
    @counts[column * @stride + row] += u32(weight)
    @take_in(column, u16(row), 1)
  }

  (steps.start, steps.end) = (@height, 0)
}

inline fn Counters.take_in(edit self, column: Int, row: u16, size: u16) {
  @bottoms[column] = min(@bottoms[column], if size > 0 { row } else { u16.max_value() })
  @tops[column] = max(@tops[column], if size > 0 { row + size } else { 0 })
}

// The footprint has to be one that was added.
pub simd fn Counters.remove(edit self, footprint: Footprint) {
  edit counts = @counts[..]
  each_vector(footprint, @stride, (at, weights) => {
    edit vector = counts[at..at + lanes]
    for k in 0..lanes { vector[k] -= weights[k] }
  })
}

// Calls `visit` with the place and the weights of each vector of counters that a footprint touches.
inline fn each_vector(footprint: Footprint, stride: Stride, visit: fn(Size, Vector)) {
  for column in 0..band_width { each_span_vector(footprint.outline, column, stride, visit) }
  for stroke in footprint.strokes { each_stroke_vector(stroke, stride, visit) }
}

// The weight of each pixel of a span that has a column to itself, for each size.
const span_weights = List.filled_by((max_outline_size + 1) * max_outline_size, at => {
  (size, pixel) = (at / max_outline_size, at % max_outline_size)
  u32(if pixel < size { lap_weight / size + Int(pixel < lap_weight % size) } else { 0 })
})

inline fn each_span_vector(outline: Outline, column: Int, stride: Stride, visit: fn(Size, Vector)) {
  require 0 <= column < band_width

  (start, size) = (column * stride + outline.rows[column], Int(outline.sizes[column]))
  for done in 0..size by lanes {
    listed = span_weights[size * max_outline_size + done..][..lanes]
    var weights: Vector = [0; lanes]
    for k in 0..lanes { weights[k] = listed[k] }
    visit(start + done, weights)
  }
}

inline fn each_stroke_vector(stroke: Stroke, stride: Stride, visit: fn(Size, Vector)) {
  start = stroke.column * stride + stroke.row
  (size, light, heavy) = (u32(stroke.size), u32(stroke.weight), u32(stroke.heavy))
  for done in 0..Int(size) by lanes {
    var weights: Vector = [0; lanes]
    for k in 0..lanes {
      pixel = u32(done) + u32(k)
      weights[k] = if pixel >= size { 0 } else if pixel < heavy { light + 1 } else { light }
    }

    visit(start + done, weights)
  }
}

// A pixel is half as rare as an empty one once other laps have left this much in it. It's well
// under a lap's weight, since a busy slope gets only a little from each lap and mustn't pass for
// rare.
const half_rare = lap_weight / 16

// What a pixel costs a lap that has `weight` there. It falls as the `others`' weight grows.
pub inline fn pixel_cost(weight: u32, others: u32) -> F32 {
  F32(weight) / (F32(others) + F32(half_rare))
}

// Scales the total cost of a lap's pixels, so that a column where no other lap went counts as 1.
pub fn unusualness(cost: F64) -> F64 { cost * F64(half_rare) / F64(lap_weight) }

// Returns the cost of each column of an outline.
pub simd fn Counters.column_costs(self, outline: Outline, is_added: Bool) -> [F64; band_width] {
  var costs = [0.0; band_width]
  for column in 0..band_width {
    var totals = [0.0; lanes]
    each_span_vector(outline, column, @stride, (at, weights) => {
      add_costs(edit totals, @counts[at..at + lanes], weights, is_added)
    })

    costs[column] = sum_of(totals)
  }

  costs
}

// `is_added` says whether the counters include the strokes themselves.
pub simd fn Counters.cost_of(self, strokes: [Stroke], is_added: Bool) -> F64 {
  var totals = [0.0; lanes]
  for stroke in strokes {
    each_stroke_vector(stroke, @stride, (at, weights) => {
      add_costs(edit totals, @counts[at..at + lanes], weights, is_added)
    })
  }

  sum_of(totals)
}

inline fn add_costs(edit totals: [F64; lanes], counts: [u32], weights: Vector, is_added: Bool) {
  require counts.size == lanes

  var others: Vector = [0; lanes], costs = [F32(0); lanes]
  for k in 0..lanes { others[k] = counts[k] }
  if is_added {
    for k in 0..lanes { others[k] -= weights[k] }
  }

  for k in 0..lanes { costs[k] = pixel_cost(weights[k], others[k]) }
  for k in 0..lanes { totals[k] += F64(costs[k]) }
}

// Adds by halves, where `sum` would wait for each lane in turn.
inline fn sum_of(totals: [F64; lanes]) -> F64 {
  var eight = [0.0; 8], four = [0.0; 4], two = [0.0; 2]
  for k in 0..8 { eight[k] = totals[k] + totals[k + 8] }
  for k in 0..4 { four[k] = eight[k] + eight[k + 4] }
  for k in 0..2 { two[k] = four[k] + four[k + 2] }
  two[0] + two[1]
}

// A cost is an F32, and those for one weight are within a factor of 2^20.3 of each other. So an F64
// holds the sum of up to 400 exactly, and the difference of two running sums loses nothing.
pub const max_priced_rows = 256

// Item `lanes + n` is the cost of pixels 0 to n, and the items before those are zeros.
type Sums = [F64; lanes + max_priced_rows + max_outline_size]

// Scratch space for `price_spans`, with sums for each of the two weights that a span has.
pub type RunningSums { light: Sums, heavy: Sums }

pub fn RunningSums.new() -> RunningSums {
  zeros: Sums = [0.0; lanes + max_priced_rows + max_outline_size]
  RunningSums { light: zeros, heavy: zeros }
}

// Sets `prices[n]` to the cost of a span of `size` pixels from row `first_row + n` up, for a lap
// that has been added. The price of a span that no lap has means nothing.
pub inline fn Counters.price_spans(
  self,
  column: Size,
  size: Size,
  first_row: Size,
  edit sums: RunningSums,
  edit prices: [F64],
) {
  require 1 <= size <= max_outline_size, prices.size <= max_priced_rows

  counts = @counts.chunk(column, @stride)[first_row..]
  (weight, heavy) = (u32(lap_weight) / u32(size), Int(u32(lap_weight) % u32(size)))
  add_up(counts, prices.size + size - 1, weight, edit sums.light)
  if heavy == 0 {
    each_lane(prices.size, n => { prices[n] = between(sums.light, n, n + size) })
    return
  }

  add_up(counts, prices.size + heavy - 1, weight + 1, edit sums.heavy)
  each_lane(prices.size, n => {
    prices[n] = between(sums.heavy, n, n + heavy) + between(sums.light, n + heavy, n + size)
  })
}

// Loops over whole vectors, with none of the code that a `for` has for leftover items.
inline fn each_lane(size: Size, visit: fn(Int)) {
  for number in 0..size / lanes {
    for k in 0..lanes { visit(number * lanes + k) }
  }
}

// Returns the cost of pixels `start..end`.
inline fn between(sums: Sums, start: Int, end: Int) -> F64 {
  sums[lanes - 1 + end] - sums[lanes - 1 + start]
}

// Writes the running costs of at least `pixels` pixels, or as many as the column has left.
inline fn add_up(counts: [u32], pixels: Int, weight: u32, edit sums: Sums) {
  require 0 <= pixels <= max_priced_rows + max_outline_size

  var before = [0.0; 8]
  for number in 0..min(pixels.ceil_div(lanes), counts.size / lanes) {
    var costs = [F32(0); lanes]
    for k in 0..lanes {
      // A pixel with less than this weight isn't in any lap's span of this size.
      costs[k] = pixel_cost(weight, counts[number * lanes + k].saturating_sub(weight))
    }

    for half in 0..2 {
      var own = [0.0; 8]
      for k in 0..8 { own[k] = F64(costs[half * 8 + k]) }
      running = plus_shifted(plus_shifted(plus_shifted(own, 1), 2), 4)
      for k in 0..8 {
        sums[(number + 1) * lanes + half * 8 + k] = before[k] + running[k]
      }

      for k in 0..8 { before[k] += running[7] }
    }
  }
}

inline fn plus_shifted(row: [F64; 8], shift: Int) -> [F64; 8] {
  require 0 < shift < 8

  var sum = [0.0; 8]
  for k in 0..8 {
    sum[k] = row[k] + if k >= shift { row[k - shift] } else { 0.0 }
  }

  sum
}
