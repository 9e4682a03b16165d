// The weight in each pixel.

import ./footprint { Footprint }
import ./view { Side, lap_weight }

// This many laps can put all of their weight in one pixel without overflowing its counter.
pub const max_laps = Int(u32.max_value()) / lap_weight

// Each column's counters are together, so that a stroke is one run of memory.
pub type Counters { pub readonly width: Side, pub readonly height: Side, counts: List<u32> }
  where counts.size == width * height

pub fn Counters.new(width: Side, height: Side) -> Counters {
  Counters { width, height, counts: List.filled(width * height, u32(0)) }
}

// Returns a column's counters, from the bottom up.
pub fn Counters.column(self, column: Int) -> [u32] {
  require 0 <= column < @width

  @counts.chunk(column, @height)
}

pub fn Counters.add(edit self, footprint: Footprint) {
  for stroke in footprint.strokes {
    start = stroke.column * @height + stroke.row
    for edit count in @counts[start..start + stroke.size] { count += stroke.weight }
  }
}

// The footprint has to be one that was added.
pub fn Counters.remove(edit self, footprint: Footprint) {
  for stroke in footprint.strokes {
    start = stroke.column * @height + stroke.row
    for edit count in @counts[start..start + stroke.size] { count -= stroke.weight }
  }
}

// A pixel is half as rare as an empty one once other laps have left this much in it. It's well
// under a lap's weight, since a busy slope gets only a little from each lap and mustn't pass for
// rare.
const half_rare = lap_weight / 16

// Measures how far a footprint travels through pixels that other laps seldom visit. Each pixel adds
// the footprint's share of its column, times a rarity that falls from 1 as other laps' weight
// grows. `is_added` says whether the counters include the footprint itself.
pub fn Counters.unusualness(self, footprint: Footprint, is_added: Bool) -> F64 {
  var total = 0.0
  for stroke in footprint.strokes {
    start = stroke.column * @height + stroke.row
    own = if is_added { stroke.weight } else { 0 }
    for count in @counts[start..start + stroke.size] {
      total += F64(stroke.weight) / (F64(count - own) + F64(half_rare))
    }
  }

  total * F64(half_rare) / F64(lap_weight)
}
