// Shares a lap's weight among the pixels that it crosses in each column.

import masks

import ./tracing { Outline, Span }
import ./view { band_width, lap_weight }

// Gives `weight` to each of `size` pixels in one of a band's columns, from `row` upward, and one
// unit more to the lowest `heavy` of them.
pub data Stroke { column: u16, row: u16, size: u16, weight: u16, heavy: u16 }

// All that one lap adds to a band's counters. A column with just one short span is in the outline,
// and any other is in the strokes. No pixel is there twice.
pub data Footprint { outline: Outline = Outline {}, strokes: List<Stroke> = [] }

// Turns each column that has `earlier` spans into strokes. They have to be in order of their
// columns.
pub fn Footprint.share_with(edit self, earlier: [Span]) {
  if earlier.is_empty() { return }
  for spans in earlier.chunks_by(span => span.column) {
    column = spans[0].column
    spread(merged(spans + [@outline.span(column)]), edit @strokes)
    @outline.sizes[column] = 0
  }
}

// Turns each span of more than `tallest` pixels into a stroke.
pub simd fn Footprint.limit_outline(edit self, tallest: u16) {
  for first in 0..band_width by 32 {
    var tall: u64 = masks.bitmask_x32(k => @outline.sizes[first + k] > tallest)
    @strokes.reserve_exact(tall.count_ones())
    for _ in 0..tall.count_ones() {
      column = first + masks.first_set_bit(tall)
      spread([@outline.span(column)], edit @strokes)
      @outline.sizes[column] = 0
      tall = masks.clear_first_set_bit(tall)
    }
  }
}

// Calls `visit` with the column and row of each pixel.
pub inline fn Footprint.each_pixel(self, visit: fn(Int, Int)) {
  for column in 0..band_width {
    for above in 0..Int(@outline.sizes[column]) { visit(column, @outline.rows[column] + above) }
  }

  for stroke in @strokes {
    for above in 0..Int(stroke.size) { visit(stroke.column, stroke.row + above) }
  }
}

// Joins the spans that overlap, so that a pixel that's crossed twice gets one share.
fn merged(spans: [Span]) -> List<Span> {
  var apart = List<Span>()
  for span in spans.sorted_by(each => each.low) {
    if edit apart.last() is some(below) and span.low <= below.high {
      below.high = max(below.high, span.high)
    } else {
      apart.push(span)
    }
  }

  apart
}

fn size_of(span: Span) -> u16 { span.high - span.low + 1 }

// Spreads a lap's weight over one column's spans. What doesn't divide evenly goes to the lowest
// pixels, one unit each.
inline fn spread(spans: [Span], edit strokes: List<Stroke>) {
  // However steep or broken the line is, the column gets exactly one lap's weight.
  claim total_weight(strokes) == total_weight(old strokes) + lap_weight

  pixels = spans.sum(span => Int(size_of(span)))
  weight = u16(lap_weight / pixels)
  var spare = u16(lap_weight % pixels)
  for at, span in spans {
    invariant spare <= spans[at..].sum(each => Int(size_of(each)))
    invariant total_weight(strokes) + weight * spans[at..].sum(each => Int(size_of(each))) + spare
      == total_weight(old strokes) + lap_weight

    size = size_of(span)
    heavy = min(spare, size)
    strokes.push(Stroke { column: span.column, row: span.low, size, weight, heavy })
    spare -= heavy
  }
}

spec fn total_weight(strokes: [Stroke]) -> Int {
  strokes.sum(stroke => Int(stroke.size) * stroke.weight + stroke.heavy)
}
