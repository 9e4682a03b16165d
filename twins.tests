// An overlay beside the exact model of it, on a view of any size.

import random { Rng }

import ./laps { Departure, Highlight, Listing, Overlay, Score, Search, Stray, Stretch }
import ./model
import ./view { Side, View, band_width }

pub data Twins {
  shown: View,
  real: Overlay,
  exact: model.Overlay,
  ids: List<Int> = [],
  next_id: Int = 0,
  rng: Rng,
}

pub fn Twins.new(width: Side, height: Side, seed: u32) -> Twins {
  shown = model.view_of(width, height)
  Twins { shown, real: Overlay(shown), exact: model.Overlay(shown), rng: random.new(seed) }
}

// Adds laps that start just left of a column. If there are several, they go in as a batch.
pub fn Twins.add(edit self, count: Size, column: Int, samples: Int) {
  channels = List.filled_by(count, _ => model.any_lap(edit @rng, @shown, column, samples))
  batch = List.filled_by(count, at => channels[at].as_lap(@next_id + at))
  if count == 1 { @real.add(batch[0]) } else { @real.add_all(batch) }
  for channel in channels {
    @exact.add(@next_id, channel)
    @ids.push(@next_id)
    @next_id += 1
  }
}

pub fn Twins.remove_any(edit self, count: Size) {
  for _ in 0..count {
    id = @ids.remove(@rng.below(@ids.size))
    @real.remove(id)
    @exact.remove(id)
  }
}

// Laps of all lengths come and go, so a seat often passes to a lap that's in other bands.
pub fn Twins.churn(edit self, steps: Int) {
  for _ in 0..steps {
    column = @rng.below(@shown.width.ceil_div(band_width)) * band_width
    @add(1 + @rng.below(2), column, samples: [3, 12, 150][@rng.below(3)])
    @remove_any(min(@rng.below(3), @ids.size))
  }
}

// Its tolerance is often a whole number of rows, and its stretch often ends on a column's edge.
pub fn Twins.any_search(edit self) -> Search {
  length = 3 * @shown.width
  from = @rng.below(length + 12) - 6
  stretch = Stretch { from: F64(from), to: F64(from + 1 + @rng.below(length)) }
  tolerance = [0.0, 0.0, 2.9, 3.0, F64(@rng.below(30))][@rng.below(5)]
  trim = [0, 49, @rng.below(50)][@rng.below(3)]
  Search(tolerance, trim, if @rng.chance(0.3) { stretch } else { none })
}

pub fn Twins.compare(self) {
  for column, weights in @exact.weights() { expect @real.column(column) == weights }
  (ranking, scores) = (@real.ranking(), @exact.scores())
  expect ranking.map(score => score.id).sorted() == @ids
  expect ranking.is_sorted_by(score => (-score.unusualness, score.id))
  for Score { id, unusualness } in ranking {
    exact = scores.get(id) else 0.0
    expect unusualness.is_near(exact, exact * 1e-6)  // Each pixel's cost is an F32.
  }
}

pub fn Twins.compare_departures(self, search: Search) {
  var ranked = List<Stray>(), listed = Map<Int, List<Departure>>()
  for at, expected in @exact.departures(@ids, search) {
    expect @real.departures(@ids[at], search) == expected
    largest = expected.sorted_by(departure => -departure.area).first() else continue
    ranked.push(Stray { id: @ids[at], count: expected.size, largest })
    listed[@ids[at]] = expected
  }

  // The ids are in order, and sorting keeps the order of a tie.
  ranked.sort_by(stray => -stray.largest.area)
  expect @real.strays(search) == ranked
  expect @real.all_departures(search)
    == ranked.map(stray => Listing { id: stray.id, departures: listed[stray.id] })
}

// Says whether each column is in one of the model's departures for a lap. With no search, all are.
pub fn Twins.visible_columns(self, id: Int, search: Search?) -> List<Bool> {
  given = search else return List.filled(@shown.width, true)
  departures = @exact.departures([id], given)[0]
  List.filled_by(@shown.width, column => {
    departures.any(departure => departure.start <= F64(3 * column) < departure.end)
  })
}

// Expects each highlight in turn to paint the model's pixels, and nothing else to change.
pub fn Twins.compare_highlights(self, highlights: [Highlight], search: Search? = none) {
  var expected = copy @real.picture().rgb
  for Highlight { id, color, thickness } in highlights {
    is_visible = @visible_columns(id, search)
    pixels = if thickness == 1 {
      @exact.pixels_of(id).filter(((column, _)) => is_visible[column])
    } else {
      @exact.highlighted(id, thickness, is_visible).keys()
    }

    for (column, row) in pixels {
      at = (@shown.height - 1 - row) * @shown.width + column
      expected.chunk(at, 3).copy_from([color.red(), color.green(), color.blue()])
    }
  }

  expect @real.picture(highlights, search).rgb == expected
}
