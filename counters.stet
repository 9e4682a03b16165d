// The weight in each pixel of one band.

part costs, steps, proofs/costs, proofs/counters

import ./footprint {
  Footprint, Stroke, ribbon_weight, pixel_has_one_share, span_share, strokes_fit, strokes_weight,
}
import ./tracing { Ribbon }
import ./view { Side, band_width, lanes, lap_weight }

// This many laps can put all of their weight in one pixel without overflowing its counter.
pub const max_laps = Int(u32.max_value()) / lap_weight

// No span in a footprint's ribbon has more pixels than this.
pub const max_ribbon_size = 64

type Vector = [u32; lanes]
type Columns = Int where 1 <= it <= band_width
type Stride = Int where 1 <= it <= 1 << 16

// Each column's counters are together, so that a span is one run of memory. It's drawn in whole
// vectors, with no weight in the lanes past its end, so each column is followed by some zeros.
pub type Counters {
  pub readonly width: Columns,
  pub readonly height: Side,
  stride: Stride,
  counts: List<u32>,
  // Column c has never had weight outside the rows `bottoms[c]..tops[c]`.
  pub readonly bottoms: [u16; band_width] = [u16.max_value(); band_width],
  pub readonly tops: [u16; band_width] = [0; band_width],
} where counts.size == width * stride
  claim @stride >= @height + lanes
  claim every method {
    @width == old @width and @height == old @height and @stride == old @stride
  }

// The weight in a pixel.
pub spec fn Counters.count(self, column: Int, row: Int) -> Int {
  count_in(@counts, @stride, column, row)
}

spec fn count_in(counts: [u32], stride: Int, column: Int, row: Int) -> Int {
  opaque
  if column >= 0 and 0 <= row < stride { counts.get(column * stride + row) else 0 } else { 0 }
}

pub fn Counters.new(width: Columns, height: Side) -> Counters {
  claim result.width == width and result.height == height
  claim every column: Int, row: Int { result.count(column, row) == 0 }

  // With an odd number of cache lines to a column, a level lap doesn't crowd a few of the cache's
  // sets.
  stride = ((height.ceil_div(lanes) + 1) | 1) * lanes
  Counters { width, height, stride, counts: List.filled(width * stride, u32(0)) }
}

// Returns a column's counters, from the bottom up.
pub fn Counters.column(self, column: Int) -> [u32] {
  require 0 <= column < @width
  claim result.size == @height and every row, count in result { count == @count(column, row) }

  @counts.chunk(column, @stride)[..@height]
}

// Returns the counters from `row` up, with zeros past the column's top.
pub inline fn Counters.vector_at(self, column: Int, row: Int) -> [u32] {
  claim result.size == lanes
  claim if column >= 0 and 0 <= row < @height {
    every k, count in result { count == @count(column, row + k) }
  }

  @counts[column * @stride + row..][..lanes]
}

pub fn Counters.prefetch(self, column: Size) {
  if column >= @width { return }
  for row in Int(@bottoms[column])..Int(@tops[column]) + lanes by lanes {
    @prefetch_vector(column, row)
  }
}

pub fn Counters.prefetch_vector(self, column: Size, row: Int) {
  @counts.prefetch(column * @stride + row)
}

pub simd fn Counters.add(edit self, footprint: Footprint) {
  proved require footprint.fits(@width, @height), footprint.ribbon.is_within(max_ribbon_size)
  claim every column: Int, row: Int {
    @count(column, row) == (old self).count(column, row) + footprint.weight_at(column, row)
  }

  for column in 0..band_width {
    @note_rows(column, footprint.ribbon.rows[column], footprint.ribbon.sizes[column])
  }

  draw_ribbon(edit @counts, @stride, footprint.ribbon, :add)
  @add_strokes(footprint.strokes)
}

pub simd fn Counters.add_strokes(edit self, strokes: [Stroke]) {
  proved require strokes_fit(strokes, @width, @height)
  claim every column: Int, row: Int {
    @count(column, row) == (old self).count(column, row) + strokes_weight(strokes, column, row)
  }

  for stroke in strokes {
    @note_rows(stroke.column, stroke.row, stroke.size)
    draw_stroke(edit @counts, @stride, stroke, :add)
  }
}

inline fn Counters.note_rows(edit self, column: Int, row: u16, size: u16) {
  @bottoms[column] = min(@bottoms[column], if size > 0 { row } else { u16.max_value() })
  @tops[column] = max(@tops[column], if size > 0 { row + size } else { 0 })
}

// The footprint has to be one that was added.
pub simd fn Counters.remove(edit self, footprint: Footprint) {
  proved require footprint.fits(@width, @height), footprint.ribbon.is_within(max_ribbon_size)
  claim every column: Int, row: Int {
    @count(column, row) == (old self).count(column, row) - footprint.weight_at(column, row)
  }

  draw_ribbon(edit @counts, @stride, footprint.ribbon, :erase)
  spec before = self
  for done, stroke in footprint.strokes {
    invariant every column: Int, row: Int {
      @count(column, row)
        == before.count(column, row) - strokes_weight(footprint.strokes[..done], column, row)
    }

    draw_stroke(edit @counts, @stride, stroke, :erase)
  }
}

type Ink = add | erase

spec fn Ink.signed(self, weight: Int) -> Int {
  if self is :add { weight } else { -weight }
}

inline fn draw_ribbon(edit counts: [u32], stride: Stride, ribbon: Ribbon, ink: Ink) {
  proved require ribbon.fits(band_width, stride - lanes), ribbon.is_within(max_ribbon_size)
  claim every x: Int, y: Int {
    count_in(counts, stride, x, y)
      == count_in(old counts, stride, x, y) + ink.signed(ribbon_weight(ribbon, x, y))
  }

  for column in 0..band_width {
    invariant every x: Int, y: Int {
      drawn = if x < column { ribbon_weight(ribbon, x, y) } else { 0 }
      count_in(counts, stride, x, y) == count_in(old counts, stride, x, y) + ink.signed(drawn)
    }

    (row, size) = (Int(ribbon.rows[column]), Int(ribbon.sizes[column]))
    spec before = counts
    var done: Size = 0
    while done < size {
      invariant done % lanes == 0
      invariant every x: Int, y: Int {
        drawn = if x == column and y < row + done { span_share(size, y - row) } else { 0 }
        count_in(counts, stride, x, y) == count_in(before, stride, x, y) + ink.signed(drawn)
      }

      draw_vector(edit counts, stride, column, row + done, span_vector(size, done), ink)
      done += lanes
    }
  }
}

inline fn draw_stroke(edit counts: [u32], stride: Stride, stroke: Stroke, ink: Ink) {
  proved require stroke.row + stroke.size <= stride - lanes
  claim every x: Int, y: Int {
    count_in(counts, stride, x, y)
      == count_in(old counts, stride, x, y) + ink.signed(stroke.weight_at(x, y))
  }

  var done: Size = 0
  while done < stroke.size {
    invariant every x: Int, y: Int {
      drawn = if y < stroke.row + done { stroke.weight_at(x, y) } else { 0 }
      count_in(counts, stride, x, y) == count_in(old counts, stride, x, y) + ink.signed(drawn)
    }

    draw_vector(
      edit counts,
      stride,
      stroke.column,
      stroke.row + done,
      stroke_vector(stroke, done),
      ink,
    )
    done += lanes
  }
}

inline fn draw_vector(
  edit counts: [u32],
  stride: Stride,
  column: Size,
  row: Size,
  weights: Vector,
  ink: Ink,
) {
  proved require row + lanes <= stride
  claim every x: Int, y: Int {
    drawn = if x == column and row <= y < row + lanes { weights[y - row] } else { 0 }
    count_in(counts, stride, x, y) == count_in(old counts, stride, x, y) + ink.signed(drawn)
  }

  at = column * stride + row
  change_vector(edit counts[at..at + lanes], weights, ink)
}

inline fn change_vector(edit counts: [u32], weights: Vector, ink: Ink) {
  require counts.size == lanes
  claim every k in 0..lanes { counts[k] == (old counts)[k] + ink.signed(weights[k]) }

  var sums: Vector = [0; lanes]
  for k in 0..lanes { sums[k] = counts[k] }
  match ink {
    :add => for k in 0..lanes { sums[k] += weights[k] }
    :erase => for k in 0..lanes { sums[k] -= weights[k] }
  }

  for k in 0..lanes { counts[k] = sums[k] }
}

// A span that has a column to itself gives each pixel the first number, and one unit more to as
// many of its lowest pixels as the second says.
fn shares(size: Side) -> (Size, Size) {
  claim result.0 * size + result.1 == lap_weight and result.1 < size

  (lap_weight / size, lap_weight % size)
}

// The weight of each pixel of such a span, for each size.
type SpanWeights { listed: List<u32> }
  claim @listed.size == (max_ribbon_size + 1) * max_ribbon_size
  claim every at, weight in @listed {
    weight == span_share(at / max_ribbon_size, at % max_ribbon_size)
  }

const span_weights = SpanWeights()

fn SpanWeights.new() -> SpanWeights {
  listed = List.filled_by((max_ribbon_size + 1) * max_ribbon_size, at => {
    (size, pixel) = (at / max_ribbon_size, at % max_ribbon_size)
    if pixel >= size { return u32(0) }
    (weight, heavy) = shares(size)
    u32(weight + Int(pixel < heavy))
  })

  SpanWeights { listed }
}

// Returns the weights of a span's pixels from `first` up, with zeros past its end.
inline fn span_vector(size: Size, first: Size) -> Vector {
  proved require size <= max_ribbon_size, first + lanes <= max_ribbon_size
  claim every k in 0..lanes { result[k] == span_share(size, first + k) }

  listed = span_weights.listed[size * max_ribbon_size + first..][..lanes]
  var weights: Vector = [0; lanes]
  for k in 0..lanes { weights[k] = listed[k] }
  weights
}

inline fn stroke_vector(stroke: Stroke, first: Size) -> Vector {
  claim every k in 0..lanes { result[k] == stroke.share(first + k) }

  (size, light, heavy) = (u32(stroke.size), u32(stroke.weight), u32(stroke.heavy))
  var weights: Vector = [0; lanes]
  for k in 0..lanes {
    pixel = u32(first) + u32(k)
    weights[k] = if pixel >= size { 0 } else if pixel < heavy { light + 1 } else { light }
  }

  weights
}
