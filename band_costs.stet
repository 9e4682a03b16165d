// What a lap costs in one band, which is a part of its score. costs.stet prices the pixels, and
// this chooses the quickest way to add up each lap's.

part proofs/band_costs

import ./archive
import ./band { Band }
import ./counters { Counters, max_ribbon_size }
import ./footprint { Footprint, Stroke, traced }
import ./line { Line }
import ./roster
import ./seating { Seat }
import ./tracing { Ribbon }
import ./view { Grid, band_width }

// Returns the cost here of a lap that hasn't been added.
pub fn of_new_lap(band: Band, grid: Grid, line: Line) -> F64 {
  proved require band.is_part_of(grid.view), line.suits(grid)

  section = line.section(grid, band.number) else return 0.0
  footprint = traced(grid, band.number, section, band.laps.ribbons.tallest)
  roster.total_of(band.counters.column_costs(footprint.ribbon, is_added: false))
    + band.counters.cost_of(footprint.strokes, is_added: false)
}

// With fewer laps than this, it's quicker to visit their pixels than to make price lists.
pub const crowd = 64

// Returns the cost of each lap that has data here. They're in the order of its seating.
pub fn of_each_lap(band: Band) -> List<F64> {
  claim result.size == band.laps.strokes.size

  // A lap's own weight doesn't count. A crowd's price lists are only tested.
  claim every place, seat in band.laps.seating.seats, others: Counters {
    if result.size < crowd
        and lacks(band, others, seat)
        and band.laps.ribbons.ribbon_at(place) returns ribbon {
      identical(result[place], cost_among(others, ribbon, band.laps.strokes[place]))
    }
  }

  var totals = if band.laps.strokes.size >= crowd {
    band.laps.ribbons.costs(band.counters)
  } else {
    plain_ribbon_costs(band)
  }

  add_stroke_costs(band, edit totals)
  proof others_give_the_same_costs(band)
  totals
}

// `others` has the weight of all of the band's laps but this one.
pub spec fn lacks(band: Band, others: Counters, seat: Seat) -> Bool {
  every column: Int, row: Int {
    others.count(column, row)
      == band.laps.total(column, row) - band.laps.weight_of(seat, column, row)
  }
}

// The cost of a lap that isn't in the counters.
pub spec fn cost_among(others: Counters, ribbon: Ribbon, strokes: [Stroke]) -> F64 {
  spans = roster.total_of_pairs(others.ribbon_costs(ribbon, is_added: false), band_width / 2)
  if strokes.is_empty() { spans } else { spans + others.strokes_cost(strokes, is_added: false) }
}

fn plain_ribbon_costs(band: Band) -> List<F64> {
  claim result.size == band.laps.strokes.size
  claim every place, cost in result {
    if band.laps.ribbons.ribbon_at(place) returns ribbon {
      identical(
        cost,
        roster.total_of_pairs(band.counters.ribbon_costs(ribbon, true), band_width / 2),
      )
    }
  }

  List.filled_by(band.laps.strokes.size, place => {
    roster.total_of(band.counters.column_costs(band.laps.ribbons.ribbon_at(place), is_added: true))
  })
}

// `after` is `before` plus the cost of the strokes at a place.
spec fn has_charged(band: Band, place: Int, before: F64, after: F64) -> Bool {
  opaque
  strokes = band.laps.strokes.get(place) else return false
  identical(
    after,
    if strokes.is_empty() { before } else { before + band.counters.strokes_cost(strokes, true) },
  )
}

// Strokes gather in a few bands, so idle cores help with them.
fn add_stroke_costs(band: Band, edit totals: [F64]) {
  claim every place, total in totals { has_charged(band, place, (old totals)[place], total) }

  totals.parallel_chunks(128, (start, edit part) => {
    invariant every place, total in totals {
      if place < start {
        has_charged(band, place, (old totals)[place], total)
      } else {
        identical(total, (old totals)[place])
      }
    }

    charge_strokes(band, start, edit part)
  })
}

fn charge_strokes(band: Band, start: Size, edit totals: [F64]) {
  claim every at, total in totals { has_charged(band, start + at, (old totals)[at], total) }

  for at, edit total in totals {
    if band.laps.strokes.get(start + at + 4) is some(later) {
      for ahead in 0..later.size by 4 { later.prefetch(ahead) }
    }

    strokes = band.laps.strokes[start + at]
    if not strokes.is_empty() { total += band.counters.cost_of(strokes, is_added: true) }
  }
}
