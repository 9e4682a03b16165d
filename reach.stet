// How far up and down a lap goes in a column, and how far laps usually go there.

import ./footprint { Footprint }
import ./searching { Trim }
import ./view { Side, band_width }

pub type Direction = above | below

// `above` counts the rows from the view's bottom up to a lap's top, and `below` those from the
// view's top down to its bottom. So more is further out on either side, and 0 means no data.
pub data Reach { above: u16 = 0, below: u16 = 0 }

// No lap goes beyond this.
pub const unlimited = Reach { above: u16.max_value(), below: u16.max_value() }

pub fn Reach.on(self, side: Direction) -> u16 {
  match side {
    :above => @above
    :below => @below
  }
}

// Returns a lap's reach in each of a band's columns.
pub fn reaches_of(footprint: Footprint, height: Side) -> [Reach; band_width] {
  var reaches = [Reach {}; band_width]
  for column in 0..band_width {
    reaches[column].widen(footprint.outline.rows[column], footprint.outline.sizes[column], height)
  }

  for stroke in footprint.strokes {
    reaches[stroke.column].widen(stroke.row, stroke.size, height)
  }

  reaches
}

// Takes in `size` pixels, from `row` upward.
inline fn Reach.widen(edit self, row: u16, size: u16, height: Side) {
  if size == 0 { return }
  @above = max(@above, row + size)
  @below = max(@below, u16(height) - row)
}

// Puts a lap's reaches in each band side by side.
pub fn joined(bands: [[Reach; band_width]], width: Side) -> List<Reach> {
  List.filled_by(width, column => bands[column / band_width][column % band_width])
}

// Returns the ceiling and the floor that a lap is measured against, given one column's laps.
// `is_added` says whether it's one of them.
//
// The laps that are there can all share one answer, with one more of them set aside. A lap that's
// beyond it is among those set aside, so it's just what the others would give. Any other lap is
// inside the others' path too.
pub fn usual_reach(reaches: [Reach], trim: Trim, is_added: Bool) -> Reach {
  Reach {
    above: limit_of(reaches.map(reach => reach.above), trim, is_added),
    below: limit_of(reaches.map(reach => reach.below), trim, is_added),
  }
}

// Bisects the rows for the furthest that's left once some laps are set aside. Unlike sorting,
// counting runs in vectors.
simd fn limit_of(reaches: [u16], trim: Trim, is_added: Bool) -> u16 {
  others = count_beyond(reaches, 0) - Int(is_added)
  if others <= 0 { return u16.max_value() }

  set_aside = others * trim / 100 + Int(is_added)
  var low: u16 = 0, high = u16.max_value()
  while low < high {
    decreases high - low

    middle = low + (high - low) / 2
    if count_beyond(reaches, middle) > set_aside { low = middle + 1 } else { high = middle }
  }

  low
}

inline fn count_beyond(reaches: [u16], limit: u16) -> Int { reaches.count(reach => reach > limit) }

// Returns how many rows a lap is outside the usual path, or 0 if it isn't.
pub fn Reach.rows_beyond(self, usual: Reach, side: Direction) -> Int {
  max(Int(@on(side)) - usual.on(side), 0)
}
