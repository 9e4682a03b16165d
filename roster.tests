import ./counters { max_laps }
import ./footprint { Footprint, Stroke }
import ./view { lap_weight }

fn ribbon_of(row: Int, size: Int) -> Ribbon {
  var ribbon = Ribbon {}
  (ribbon.rows[0], ribbon.sizes[0]) = (u16(row), u16(size))
  ribbon
}

test "the lowest and highest span of each size come back from their codes" (height: Side) {
  var roster = Roster(1, height)
  for size in 1..=min(Int(roster.tallest), height) {
    for row in [0, height - size] {
      roster.push(ribbon_of(row, size))
      expect roster.ribbon_at(0).span(0) == ribbon_of(row, size).span(0)
      expect roster.ribbon_at(0).sizes == ribbon_of(row, size).sizes
      roster.swap_remove(0)
    }
  }
}

test "spans are priced in ranges of pages that cross from one size, or one word, to the next" {
  height = each(48, 600)
  var roster = Roster(1, height), counters = Counters(1, height), ribbons = List<Ribbon>()
  for size in [1, 2, 13, 47, 48] {
    for row in 0..=height - size by 5 { ribbons.push(ribbon_of(row, size)) }
  }

  for ribbon in ribbons {
    roster.push(ribbon)
    counters.add(Footprint { ribbon })
  }

  expect roster.costs(counters)
    == ribbons.map(ribbon => counters.column_costs(ribbon, is_added: true)[0])
}

// A price is the difference of two running sums. Here those are as large as they can be, and the
// last price is as small as it can be.
test "a nearly full pixel is priced exactly at the end of a range of lonely ones" {
  var roster = Roster(1, max_priced_rows), counters = Counters(1, max_priced_rows)
  ribbons = List.filled_by(max_priced_rows, row => ribbon_of(row, 1))
  for ribbon in ribbons {
    roster.push(ribbon)
    counters.add(Footprint { ribbon })
  }

  top = Stroke { column: 0, row: max_priced_rows - 1, size: 1, weight: lap_weight, heavy: 0 }
  counters.add_strokes(List.filled(max_laps - max_priced_rows, top))
  expect roster.costs(counters)
    == ribbons.map(ribbon => counters.column_costs(ribbon, is_added: true)[0])
}
