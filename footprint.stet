// Shares a lap's weight among the pixels that it crosses in each column.

part proofs/footprint

import masks

import ./line { Section }
import ./tracing { Ribbon, Span }
import ./view { Grid, band_width, lap_weight }

// Gives `weight` to each of `size` pixels in one of a band's columns, from `row` upward, and one
// unit more to the lowest `heavy` of them.
pub data Stroke { column: u16, row: u16, size: u16, weight: u16, heavy: u16 } where heavy <= size

pub spec fn Stroke.covers(self, column: Int, row: Int) -> Bool {
  column == @column and @row <= row < @row + @size
}

// `pixel` is counted from the stroke's lowest.
pub spec fn Stroke.share(self, pixel: Int) -> Int {
  if 0 <= pixel < @size { Int(@weight) + Int(pixel < @heavy) } else { 0 }
}

pub spec fn Stroke.weight_at(self, column: Int, row: Int) -> Int {
  if column == @column { @share(row - @row) } else { 0 }
}

pub spec fn strokes_weight(strokes: [Stroke], column: Int, row: Int) -> Int {
  strokes.sum(stroke => stroke.weight_at(column, row))
}

pub spec fn strokes_fit(strokes: [Stroke], width: Int, height: Int) -> Bool {
  every stroke in strokes { stroke.column < width and stroke.row + stroke.size <= height }
}

// The weight of a pixel in a span that has its column to itself.
pub spec fn span_share(size: Int, pixel: Int) -> Int {
  opaque

  claim result >= 0
  claim if pixel < 0 or pixel >= size { result == 0 }

  if 0 <= pixel < size { lap_weight / size + Int(pixel < lap_weight % size) } else { 0 }
}

pub spec fn ribbon_weight(ribbon: Ribbon, column: Int, row: Int) -> Int {
  if 0 <= column < band_width {
    span_share(ribbon.sizes[column], row - ribbon.rows[column])
  } else {
    0
  }
}

// All that one lap adds to a band's counters. A column with just one short span is in the ribbon,
// and any other is in the strokes.
pub data Footprint { ribbon: Ribbon = Ribbon {}, strokes: List<Stroke> = [] }

pub spec fn Footprint.weight_at(self, column: Int, row: Int) -> Int {
  ribbon_weight(@ribbon, column, row) + strokes_weight(@strokes, column, row)
}

pub spec fn Footprint.covers(self, column: Int, row: Int) -> Bool {
  @ribbon.covers(column, row) or any stroke in @strokes { stroke.covers(column, row) }
}

pub spec fn Footprint.has_column(self, column: Int) -> Bool {
  (0 <= column < band_width and @ribbon.sizes[column] > 0)
    or any stroke in @strokes { stroke.column == column }
}

pub spec fn Footprint.fits(self, width: Int, height: Int) -> Bool {
  @ribbon.fits(width, height) and strokes_fit(@strokes, width, height)
}

// No pixel is there twice, and each column has one lap's weight.
pub spec fn Footprint.is_fair(self) -> Bool {
  @ribbon.fits(band_width, lap_weight)
    and are_fair(@strokes)
    and every stroke in @strokes { @ribbon.sizes[stroke.column] == 0 }
}

pub spec fn are_fair(strokes: [Stroke]) -> Bool {
  are_apart(strokes) and every stroke in strokes {
    stroke.column < band_width and total_weight(strokes, stroke.column) == lap_weight
  }
}

// A column's strokes have the same weight, and each is above those before it.
spec fn are_apart(strokes: [Stroke]) -> Bool {
  every at, stroke in strokes {
    stroke.size > 0 and stroke.weight > 0 and every before in 0..at {
      below = strokes[before]
      below.column != stroke.column
        or (below.row + below.size <= stroke.row and below.weight == stroke.weight)
    }
  }
}

spec fn total_weight(strokes: [Stroke], column: Int) -> Int {
  strokes.sum(stroke => if stroke.column == column {
    Int(stroke.size) * stroke.weight + stroke.heavy
  } else {
    0
  })
}

// The rule for one lap's weight in each pixel of a column. If it has data there, they add up to
// `lap_weight`, and those that it crosses differ by one unit at most. Otherwise they're all zero.
pub spec fn is_shared(weights: [Int], has_data: Bool) -> Bool {
  opaque
  weights.sum() == (if has_data { lap_weight } else { 0 })
    and every weight in weights, other in weights {
      weight >= 0 and (other == 0 or weight <= other + 1)
    }
}

// Returns a section's footprint. No span in its ribbon has more than `tallest` pixels.
pub fn traced(grid: Grid, band: Size, section: Section, tallest: u16) -> Footprint {
  spec width = grid.view.width_of(band)

  proved require section.suits(grid, band)
  claim result.is_fair() and result.fits(width, grid.view.height)
  claim result.ribbon.is_within(tallest)
  claim every column in 0..width {
    result.has_column(column)
      == line.has_data(grid, section.xs, section.ys, band * band_width + column)
  }

  var footprint = Footprint {}
  earlier = tracing.trace_section(grid, band, section, edit footprint.ribbon)
  spec last = footprint.ribbon
  footprint.share_with(earlier)
  footprint.limit_ribbon(tallest)

  // It has just the pixels that were traced.
  prove every column: Int, row: Int {
    footprint.covers(column, row)
      == (last.covers(column, row) or tracing.cover(earlier, column, row))
  }

  proof fits_by_its_pixels(footprint, width, grid.view.height)
  footprint
}

// Turns each column that has `earlier` spans into strokes.
fn Footprint.share_with(edit self, earlier: [Span]) {
  proved require @is_fair(), @ribbon.follows(earlier, lap_weight)
  claim @is_fair()
  claim every column: Int { @has_column(column) == (old self).has_column(column) }

  // The pixels between two spans stay empty.
  claim every column: Int, row: Int {
    @covers(column, row) == ((old self).covers(column, row) or tracing.cover(earlier, column, row))
  }

  var start: Size = 0
  while start < earlier.size {
    invariant start <= earlier.size and @is_fair()
    invariant every at in start..earlier.size { @ribbon.sizes[earlier[at].column] > 0 }

    decreases earlier.size - start

    (column, rest) = (earlier[start].column, earlier[start..])
    end = start + (rest.find_where(span => span.column != column) else rest.size)
    spans = earlier[start..end] + [@ribbon.span(column)]

    @replace_span(column, merged(spans))
    start = end
  }
}

// Turns each span of more than `tallest` pixels into a stroke.
simd fn Footprint.limit_ribbon(edit self, tallest: u16) {
  proved require @is_fair()
  claim @is_fair() and @has_pixels_of(old self)
  claim @ribbon.is_within(tallest)

  for group in 0..band_width / 32 {
    invariant every done in 0..group * 32 { @ribbon.sizes[done] <= tallest }

    first = group * 32
    var tall: u64 = masks.bitmask_x32(k => @ribbon.sizes[first + k] > tallest)
    @strokes.reserve_exact(tall.count_ones())
    while tall != 0 {
      invariant @is_fair() and @has_pixels_of(old self)
      invariant every k in 32..64 { not has_bit(tall, k) }
      invariant every each in 0..first + 32 {
        (@ribbon.sizes[each] > tallest) == has_bit(tall, each - first)
      }

      decreases tall

      column = first + masks.first_set_bit(tall)
      @replace_span(column, [@ribbon.span(column)])
      tall = masks.clear_first_set_bit(tall)
    }
  }
}

pub spec fn Footprint.has_pixels_of(self, other: Footprint) -> Bool {
  every column: Int {
    @has_column(column) == other.has_column(column)
      and every row: Int { @covers(column, row) == other.covers(column, row) }
  }
}

// Takes a column out of the ribbon, and gives it a stroke for each of the spans.
inline fn Footprint.replace_span(edit self, column: Int, spans: [Span]) {
  proved require @is_fair(), are_stacked(spans, column), spans.size > 0
  proved require 0 <= column < band_width, @ribbon.sizes[column] > 0
  claim @is_fair()
  claim @ribbon.rows == old @ribbon.rows
    and @ribbon.sizes == (old @ribbon.sizes).with_item_at(column, 0)
  claim every each: Int { @has_column(each) == (old self).has_column(each) }
  claim every each: Int, row: Int {
    @covers(each, row)
      == if each == column { tracing.cover(spans, each, row) } else { (old self).covers(each, row) }
  }

  spread(spans, edit @strokes)
  @ribbon.sizes[column] = 0
}

// Visits the spans that make up its pixels. A column's come from the bottom up, and don't overlap.
pub inline fn Footprint.each_span(self, visit: fn(Span)) {
  for column in 0..band_width {
    if @ribbon.sizes[column] > 0 { visit(@ribbon.span(column)) }
  }

  for Stroke { column, row, size, .. } in @strokes {
    visit(Span { column, low: row, high: row + size - 1 })
  }
}

// The spans are all in one column, each above those before it.
spec fn are_stacked(spans: [Span], column: Int) -> Bool {
  every at, span in spans {
    span.column == column
      and span.low <= span.high < lap_weight
      and every below in 0..at { spans[below].high < span.low }
  }
}

// Joins the spans that overlap, so that a pixel that's crossed twice gets one share.
fn merged(spans: [Span]) -> List<Span> {
  proved require spans.size > 0
  proved require every span in spans {
    span.column == spans[0].column and span.low <= span.high < lap_weight
  }

  claim result.size > 0 and are_stacked(result, spans[0].column)
  claim every column: Int, row: Int {
    tracing.cover(result, column, row) == tracing.cover(spans, column, row)
  }

  rising = spans.sorted_by(each => each.low)
  var apart = List<Span>()
  for at, span in rising {
    invariant (apart.size > 0) == (at > 0) and are_stacked(apart, spans[0].column)
    invariant at == 0 or apart[apart.size - 1].low <= rising[at - 1].low
    invariant every column: Int, row: Int {
      tracing.cover(apart, column, row) == tracing.cover(rising[..at], column, row)
    }

    if edit apart.last() is some(below) and span.low <= below.high {
      below.high = max(below.high, span.high)
    } else {
      apart.push(span)
    }
  }

  apart
}

fn size_of(span: Span) -> u16 { span.high - span.low + 1 }

// Spreads a lap's weight over one column's spans. What doesn't divide evenly goes to the lowest
// pixels, one unit each.
inline fn spread(spans: [Span], edit strokes: List<Stroke>) {
  proved require spans.size > 0, are_stacked(spans, spans[0].column)
  proved require are_apart(strokes), every stroke in strokes { stroke.column != spans[0].column }
  claim are_apart(strokes) and has_stroke_for_each(old strokes, strokes, spans)

  // However steep or broken the line is, the column gets exactly one lap's weight.
  claim every column: Int {
    total_weight(strokes, column)
      == if column == spans[0].column { lap_weight } else { total_weight(old strokes, column) }
  }

  proof stack_fits(spans, spans[0].column)
  pixels = spans.sum(span => Int(size_of(span)))
  weight = u16(lap_weight / pixels)
  var spare = u16(lap_weight % pixels)
  for at, span in spans {
    invariant spare <= pixel_count(spans[at..])
    invariant total_weight(strokes, spans[0].column) + weight * pixel_count(spans[at..]) + spare
      == lap_weight
    invariant every other: Int {
      other == spans[0].column or total_weight(strokes, other) == total_weight(old strokes, other)
    }

    invariant are_apart(strokes) and has_stroke_for_each(old strokes, strokes, spans[..at])
    invariant every new in old strokes.size..strokes.size { strokes[new].weight == weight }

    size = size_of(span)
    heavy = min(spare, size)
    strokes.push(Stroke { column: span.column, row: span.low, size, weight, heavy })
    spare -= heavy
  }
}
