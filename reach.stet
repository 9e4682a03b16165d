// How far up and down a lap goes in a column, and how far laps usually go there.

part proofs/reach

import ./footprint { Footprint, traced }
import ./line { Line }
import ./roster
import ./searching { Trim }
import ./view { Grid, Side, band_width }

pub type Direction = above | below

// `above` counts the rows from the view's bottom up to a lap's top, and `below` those from the
// view's top down to its bottom. So more is further out on either side, and 0 means no data.
pub data Reach { above: u16 = 0, below: u16 = 0 }

// No lap goes beyond this.
pub const unlimited = Reach { above: u16.max_value(), below: u16.max_value() }

pub fn Reach.on(self, side: Direction) -> u16 {
  match side {
    :above => @above
    :below => @below
  }
}

// It has just the footprint's highest and lowest pixels in a column.
pub spec fn Reach.bounds(self, footprint: Footprint, column: Int, height: Int) -> Bool {
  (top, bottom) = (Int(@above) - 1, height - @below)
  (self == Reach {} or (footprint.covers(column, top) and footprint.covers(column, bottom)))
    and every row: Int {
      if footprint.covers(column, row) { bottom <= row <= top }
    }
}

// A lap's reach, given its weight in each row of a column.
pub spec fn reach_in(weights: [Int], side: Direction) -> Int {
  opaque

  claim 0 <= result <= weights.size

  top = weights.find_last_where(weight => weight > 0) else return 0
  bottom = weights.find_where(weight => weight > 0) else return 0
  match side {
    :above => top + 1
    :below => weights.size - bottom
  }
}

// The rule for the usual path, given the reach of a lap and of each of the others in one column.
pub spec fn rows_outside(own: Int, others: [Int], trim: Trim) -> Int {
  opaque

  claim 0 <= result <= max(own, 0)

  // No trim blames a lap that's beyond none of the others, or excuses one that's beyond them all.
  claim if result > 0 {
    any other in others { 0 < other < own }
  }

  claim if others.any(other => other > 0) {
    any other in others { result >= own - other }
  }

  rising = others.filter(reach => reach > 0).sorted()
  set_aside = rising.size * trim / 100
  furthest_left = rising.get(rising.size - 1 - set_aside) else return 0
  max(own - furthest_left, 0)
}

// `limit` is the furthest of the reaches that's left, once the trim is set aside.
pub spec fn is_limit(limit: Int, reaches: [Int], trim: Trim, is_added: Bool) -> Bool {
  opaque
  others = laps_beyond(reaches, 0) - Int(is_added)
  if others <= 0 { return limit == u16.max_value() }
  set_aside = others * trim / 100 + Int(is_added)
  limit > 0 and laps_beyond(reaches, limit) <= set_aside < laps_beyond(reaches, limit - 1)
}

pub spec fn laps_beyond(reaches: [Int], limit: Int) -> Int { reaches.count(reach => reach > limit) }

// Returns a lap's reach in each of a band's columns.
pub fn reaches_of(footprint: Footprint, height: Side) -> [Reach; band_width] {
  claim every column, reach in result { reach.bounds(footprint, column, height) }

  var reaches = [Reach {}; band_width]
  for column in 0..band_width {
    reaches[column].widen(footprint.ribbon.rows[column], footprint.ribbon.sizes[column], height)
  }

  for done, stroke in footprint.strokes {
    invariant every column, reach in reaches {
      reach.bounds(Footprint { ..footprint, strokes: footprint.strokes[..done] }, column, height)
    }

    reaches[stroke.column].widen(stroke.row, stroke.size, height)
  }

  reaches
}

// Takes in `size` pixels, from `row` upward.
inline fn Reach.widen(edit self, row: u16, size: u16, height: Side) {
  if size == 0 { return }
  @above = max(@above, row + size)
  @below = max(@below, u16(height) - row)
}

// Returns the reach, in each of a band's columns, of a lap that hasn't been added.
pub fn traced_reaches(grid: Grid, band: Size, line: Line) -> [Reach; band_width] {
  proved require line.suits(grid)

  height = grid.view.height
  section = line.section(grid, band) else return [Reach {}; band_width]
  reaches_of(traced(grid, band, section, roster.tallest_for(height)), height)
}

// Puts a lap's reaches in each band side by side.
pub fn joined(bands: [[Reach; band_width]], width: Side) -> List<Reach> {
  List.filled_by(width, column => bands[column / band_width][column % band_width])
}

// Returns the ceiling and the floor that a lap is measured against, given one column's laps.
// `is_added` says whether it's one of them.
//
// The laps that are there can all share one answer, with one more of them set aside. A lap that's
// beyond it is among those set aside, so it's just what the others would give. Any other lap is
// inside the others' path too.
pub fn usual_reach(reaches: [Reach], trim: Trim, is_added: Bool) -> Reach {
  claim every side: Direction {
    is_limit(result.on(side), reaches.map(reach => Int(reach.on(side))), trim, is_added)
  }

  Reach {
    above: limit_of(reaches.map(reach => reach.above), trim, is_added),
    below: limit_of(reaches.map(reach => reach.below), trim, is_added),
  }
}

// Bisects the rows for the furthest that's left once some laps are set aside. Unlike sorting,
// counting runs in vectors.
simd fn limit_of(reaches: [u16], trim: Trim, is_added: Bool) -> u16 {
  claim is_limit(result, reaches.map(reach => Int(reach)), trim, is_added)

  others = count_beyond(reaches, 0) - Int(is_added)
  if others <= 0 { return u16.max_value() }

  set_aside = others * trim / 100 + Int(is_added)
  var low: u16 = 0, high = u16.max_value()
  while low < high {
    invariant low <= high and reaches.count(reach => reach > high) <= set_aside
    invariant low == 0 or reaches.count(reach => reach > low - 1) > set_aside
    decreases high - low

    middle = low + (high - low) / 2
    if count_beyond(reaches, middle) > set_aside { low = middle + 1 } else { high = middle }
  }

  low
}

inline fn count_beyond(reaches: [u16], limit: u16) -> Int { reaches.count(reach => reach > limit) }

// Returns how many rows a lap is outside the usual path, or 0 if it isn't.
pub fn Reach.rows_beyond(self, usual: Reach, side: Direction) -> Int {
  max(Int(@on(side)) - usual.on(side), 0)
}
