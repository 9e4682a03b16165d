// The weight in each pixel.

import ./footprint { Footprint, Stroke }
import ./view { Side, lap_weight }

// This many laps can put all of their weight in one pixel without overflowing its counter.
pub const max_laps = Int(u32.max_value()) / lap_weight

// A stroke is drawn in whole vectors of this many counters, with no weight in the lanes past its
// end. Most strokes take just one, so their varying sizes cost no branches.
const lanes = 8

// Each column's counters are together, so that a stroke is one run of memory. After them come
// `lanes` zeros, for a stroke's last vector to hang over.
pub type Counters { pub readonly width: Side, pub readonly height: Side, counts: List<u32> }
  where counts.size == width * (height + lanes)

pub fn Counters.new(width: Side, height: Side) -> Counters {
  Counters { width, height, counts: List.filled(width * (height + lanes), u32(0)) }
}

// Returns a column's counters, from the bottom up.
pub fn Counters.column(self, column: Int) -> [u32] {
  require 0 <= column < @width

  @counts.chunk(column, @height + lanes)[..@height]
}

pub fn Counters.add(edit self, footprint: Footprint) {
  deposit(edit @counts, @height, 0, footprint.strokes)
}

// A band is narrow enough to stay in a core's cache while every lap is drawn in it.
const band_columns = 128

// Gives each core its own bands of columns.
pub fn Counters.add_all(edit self, footprints: [Footprint]) {
  height = @height
  @counts.parallel_chunks(band_columns * (height + lanes), (start, edit band) => {
    first = start / (height + lanes)
    for footprint in footprints {
      deposit(edit band, height, u16(first), footprint.between(first, first + band_columns))
    }
  })
}

// `band` holds the counters from `first_column` on.
simd fn deposit(edit band: [u32], height: Side, first_column: u16, strokes: [Stroke]) {
  for stroke in strokes {
    start = (Int(stroke.column) - first_column) * (height + lanes) + stroke.row
    for done in 0..Int(stroke.size) by lanes {
      edit vector = band[start + done..start + done + lanes]
      weights = lane_weights(stroke, done)
      for k in 0..lanes { vector[k] += weights[k] }
    }
  }
}

// The footprint has to be one that was added.
pub simd fn Counters.remove(edit self, footprint: Footprint) {
  for stroke in footprint.strokes {
    start = stroke.column * (@height + lanes) + stroke.row
    for done in 0..Int(stroke.size) by lanes {
      edit vector = @counts[start + done..start + done + lanes]
      weights = lane_weights(stroke, done)
      for k in 0..lanes { vector[k] -= weights[k] }
    }
  }
}

// Returns the weights of the vector that starts `done` pixels into a stroke.
inline fn lane_weights(stroke: Stroke, done: Int) -> [u32; lanes] {
  require 0 <= done < stroke.size

  left = i32(stroke.size - done)
  var weights = [u32(0); lanes]
  for k in 0..lanes {
    weights[k] = if i32(k) < left { stroke.weight } else { 0 }
  }

  weights
}

// A pixel is half as rare as an empty one once other laps have left this much in it. It's well
// under a lap's weight, since a busy slope gets only a little from each lap and mustn't pass for
// rare.
const half_rare = lap_weight / 16

// Measures how far a footprint travels through pixels that other laps seldom visit. Each pixel adds
// the footprint's share of its column, times a rarity that falls from 1 as other laps' weight
// grows. `is_added` says whether the counters include the footprint itself.
pub simd fn Counters.unusualness(self, footprint: Footprint, is_added: Bool) -> F64 {
  var totals = [0.0; lanes]
  for stroke in footprint.strokes {
    start = stroke.column * (@height + lanes) + stroke.row
    for done in 0..Int(stroke.size) by lanes {
      vector = @counts[start + done..start + done + lanes]
      weights = lane_weights(stroke, done)
      for k in 0..lanes {
        others = vector[k] - if is_added { weights[k] } else { 0 }
        totals[k] += F64(F32(weights[k]) / (F32(others) + F32(half_rare)))
      }
    }
  }

  totals.sum() * F64(half_rare) / F64(lap_weight)
}
