// The weight in each pixel of one band.

part costs

import ./footprint { Footprint, Stroke }
import ./tracing { Outline }
import ./view { Side, band_width, lanes, lap_weight }

// This many laps can put all of their weight in one pixel without overflowing its counter.
pub const max_laps = Int(u32.max_value()) / lap_weight

// No span in a footprint's outline has more pixels than this.
pub const max_outline_size = 64

type Vector = [u32; lanes]
type Columns = Int where 1 <= it <= band_width
type Stride = Int where 1 <= it <= 1 << 16

// Each column's counters are together, so that a span is one run of memory. It's drawn in whole
// vectors, with no weight in the lanes past its end, so each column is followed by some zeros.
pub type Counters {
  pub readonly width: Columns,
  pub readonly height: Side,
  stride: Stride,
  counts: List<u32>,
  // Column c has never had weight outside the rows `bottoms[c]..tops[c]`.
  pub readonly bottoms: [u16; band_width] = [u16.max_value(); band_width],
  pub readonly tops: [u16; band_width] = [0; band_width],
} where counts.size == width * stride

pub fn Counters.new(width: Columns, height: Side) -> Counters {
  // With an odd number of cache lines to a column, a level lap doesn't crowd a few of the cache's
  // sets.
  stride = ((height.ceil_div(lanes) + 1) | 1) * lanes
  Counters { width, height, stride, counts: List.filled(width * stride, u32(0)) }
}

// Returns a column's counters, from the bottom up.
pub fn Counters.column(self, column: Int) -> [u32] {
  require 0 <= column < @width

  @counts.chunk(column, @stride)[..@height]
}

// Returns the counters from `row` up, with zeros past the column's top.
pub inline fn Counters.vector_at(self, column: Int, row: Int) -> [u32] {
  claim result.size == lanes

  @counts[column * @stride + row..][..lanes]
}

pub fn Counters.prefetch(self, column: Size) {
  if column >= @width { return }
  for row in Int(@bottoms[column])..Int(@tops[column]) + lanes by lanes {
    @prefetch_vector(column, row)
  }
}

pub fn Counters.prefetch_vector(self, column: Size, row: Int) {
  @counts.prefetch(column * @stride + row)
}

pub simd fn Counters.add(edit self, footprint: Footprint) {
  for column in 0..band_width {
    @note_reach(column, footprint.outline.rows[column], footprint.outline.sizes[column])
  }

  edit counts = @counts[..]
  for column in 0..band_width {
    each_span_vector(footprint.outline, column, @stride, (at, weights) => {
      add_vector(edit counts[at..at + lanes], weights)
    })
  }

  @add_strokes(footprint.strokes)
}

pub simd fn Counters.add_strokes(edit self, strokes: [Stroke]) {
  for stroke in strokes {
    @note_reach(stroke.column, stroke.row, stroke.size)
    edit counts = @counts[..]
    each_stroke_vector(stroke, @stride, (at, weights) => {
      add_vector(edit counts[at..at + lanes], weights)
    })
  }
}

inline fn add_vector(edit counts: [u32], weights: Vector) {
  require counts.size == lanes

  var sums: Vector = [0; lanes]
  for k in 0..lanes { sums[k] = counts[k] }
  for k in 0..lanes { sums[k] += weights[k] }
  for k in 0..lanes { counts[k] = sums[k] }
}

// The weight that many spans put in one column, as each row's difference from the row below. A span
// changes just three of those, whatever its size. They're all zero outside `start..end`.
pub type Steps { rises: List<Int>, start: Size, end: Size = 0 }

pub fn Steps.new(height: Side) -> Steps {
  Steps { rises: List.filled(height + lanes + max_outline_size, 0), start: height }
}

// Adds `copies[n]` spans of `size` pixels from row `first_row + n` up.
pub inline fn Steps.add_spans(edit self, size: Size, first_row: Size, copies: [u32]) {
  require 1 <= size <= max_outline_size

  (weight, heavy) = shares(size)
  for (above, rise) in [(0, weight + 1), (heavy, -1), (size, -weight)] {
    edit rises = @rises[first_row + above..][..copies.size]
    each_lane(copies.size, n => { rises[n] += Int(copies[n]) * i32(rise) })
  }

  (@start, @end) = (min(@start, first_row), max(@end, first_row + copies.size + size))
}

// Leaves the steps empty, for the next column.
pub fn Counters.add_steps(edit self, column: Size, edit steps: Steps) {
  var weight = 0
  for row in steps.start..steps.end {
    weight += replace(edit steps.rises[row], 0)
    if weight == 0 { continue }
    @counts[column * @stride + row] += u32(weight)
    @note_reach(column, u16(row), 1)
  }

  (steps.start, steps.end) = (@height, 0)
}

inline fn Counters.note_reach(edit self, column: Int, row: u16, size: u16) {
  @bottoms[column] = min(@bottoms[column], if size > 0 { row } else { u16.max_value() })
  @tops[column] = max(@tops[column], if size > 0 { row + size } else { 0 })
}

// The footprint has to be one that was added.
pub simd fn Counters.remove(edit self, footprint: Footprint) {
  edit counts = @counts[..]
  each_vector(footprint, @stride, (at, weights) => {
    edit vector = counts[at..at + lanes]
    for k in 0..lanes { vector[k] -= weights[k] }
  })
}

// Calls `visit` with the place and the weights of each vector of counters that a footprint touches.
inline fn each_vector(footprint: Footprint, stride: Stride, visit: fn(Size, Vector)) {
  for column in 0..band_width { each_span_vector(footprint.outline, column, stride, visit) }
  for stroke in footprint.strokes { each_stroke_vector(stroke, stride, visit) }
}

// A span that has a column to itself gives each pixel the first number, and one unit more to as
// many of its lowest pixels as the second says.
fn shares(size: Side) -> (Size, Size) {
  claim result.0 * size + result.1 == lap_weight and result.1 < size

  (lap_weight / size, lap_weight % size)
}

// The weight of each pixel of such a span, for each size.
const span_weights = List.filled_by((max_outline_size + 1) * max_outline_size, at => {
  (size, pixel) = (at / max_outline_size, at % max_outline_size)
  if pixel >= size { return u32(0) }
  (weight, heavy) = shares(size)
  u32(weight + Int(pixel < heavy))
})

inline fn each_span_vector(outline: Outline, column: Int, stride: Stride, visit: fn(Size, Vector)) {
  require 0 <= column < band_width

  (start, size) = (column * stride + outline.rows[column], Int(outline.sizes[column]))
  for done in 0..size by lanes {
    listed = span_weights[size * max_outline_size + done..][..lanes]
    var weights: Vector = [0; lanes]
    for k in 0..lanes { weights[k] = listed[k] }
    visit(start + done, weights)
  }
}

inline fn each_stroke_vector(stroke: Stroke, stride: Stride, visit: fn(Size, Vector)) {
  start = stroke.column * stride + stroke.row
  (size, light, heavy) = (u32(stroke.size), u32(stroke.weight), u32(stroke.heavy))
  for done in 0..Int(size) by lanes {
    var weights: Vector = [0; lanes]
    for k in 0..lanes {
      pixel = u32(done) + u32(k)
      weights[k] = if pixel >= size { 0 } else if pixel < heavy { light + 1 } else { light }
    }

    visit(start + done, weights)
  }
}

// Loops over whole vectors, with none of the code that a `for` has for leftover items.
inline fn each_lane(size: Size, visit: fn(Int)) {
  for number in 0..size / lanes {
    for k in 0..lanes { visit(number * lanes + k) }
  }
}
