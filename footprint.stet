// Shares a lap's weight among the pixels that it crosses in each column.

import ./tracing { Span }
import ./view { lap_weight }

// Gives `weight` to each of `size` pixels in a column, from `row` upward.
pub data Stroke { column: u16, row: u16, size: u16, weight: u16 }

// All that one lap adds to the counters, from left to right. No pixel is in two strokes.
pub type Footprint { pub readonly strokes: List<Stroke> }

// The spans have to be in order of their columns.
pub fn Footprint.of(spans: [Span]) -> Footprint {
  var strokes = List<Stroke>(), at: Size = 0
  strokes.reserve(2 * spans.size)
  while at < spans.size {
    decreases spans.size - at

    var end = at + 1
    while end < spans.size and spans[end].column == spans[at].column { end += 1 }
    if end == at + 1 {
      spread(spans[at..at + 1], edit strokes)
    } else {
      spread(merged(spans[at..end]), edit strokes)
    }

    at = end
  }

  // An overlay keeps this for as long as it has the lap.
  strokes.shrink_to_fit()
  Footprint { strokes }
}

// Returns the strokes in the columns `first..end`.
pub fn Footprint.between(self, first: Int, end: Int) -> [Stroke] {
  rest = @strokes[@strokes.partition_point(stroke => stroke.column < first)..]
  rest[..rest.partition_point(stroke => stroke.column < end)]
}

// Joins the spans that overlap, so that a pixel that's crossed twice gets one share.
fn merged(spans: [Span]) -> List<Span> {
  var apart = List<Span>()
  for span in spans.sorted_by(each => each.low) {
    if edit apart.last() is some(below) and span.low <= below.high {
      below.high = max(below.high, span.high)
    } else {
      apart.push(span)
    }
  }

  apart
}

fn size_of(span: Span) -> u16 { span.high - span.low + 1 }

// Spreads a lap's weight over one column's spans. What doesn't divide evenly goes to the lowest
// pixels, one unit each.
inline fn spread(spans: [Span], edit strokes: List<Stroke>) {
  // However steep or broken the line is, the column gets exactly one lap's weight.
  claim total_weight(strokes) == total_weight(old strokes) + lap_weight

  pixels = spans.sum(span => Int(size_of(span)))
  weight = u16(lap_weight / pixels)
  var spare = u16(lap_weight % pixels)
  for at, span in spans {
    invariant spare <= spans[at..].sum(each => Int(size_of(each)))
    invariant total_weight(strokes) + weight * spans[at..].sum(each => Int(size_of(each))) + spare
      == total_weight(old strokes) + lap_weight

    (column, row, size) = (span.column, span.low, size_of(span))
    heavy = min(spare, size)
    if heavy > 0 {
      strokes.push(Stroke { column, row, size: heavy, weight: weight + 1 })
    }

    if heavy < size {
      strokes.push(Stroke { column, row: row + heavy, size: size - heavy, weight })
    }

    spare -= heavy
  }
}

spec fn total_weight(strokes: [Stroke]) -> Int {
  strokes.sum(stroke => Int(stroke.size) * stroke.weight)
}
