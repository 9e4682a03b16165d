// Works on all of an overlay's bands at once. Changes are made on all cores.
//
// Each change has a loop of its own. When `add` shared one with `add_all`, it was three times
// slower.

import ./band { Band, has_drawn, has_drawn_all }
import ./line { Line }
import ./reach { Reach }
import ./seating { Seat }
import ./view { Grid, View }

// They're a view's bands, in order.
pub spec fn divide(bands: [Band], shown: View) -> Bool {
  every number, each in bands { each.number == number and each.is_part_of(shown) }
}

pub spec fn have(bands: [Band], seat: Seat) -> Bool {
  any each in bands { each.laps.has(seat) }
}

// The seat's lap, if it has one, is just as it was.
pub spec fn keep(bands: [Band], seat: Seat, earlier: [Band]) -> Bool {
  bands.size == earlier.size
    and every number, each in bands { each.laps.keeps(seat, earlier[number].laps) }
}

pub fn add(edit bands: [Band], grid: Grid, line: Line, seat: Seat) {
  proved require divide(bands, grid.view), line.suits(grid), not have(bands, seat)
  claim divide(bands, grid.view)
  claim every number, each in bands { has_drawn(each.laps, number, grid, line, seat) }
  claim every other: Seat { other == seat or keep(bands, other, old bands) }

  bands.parallel_each((_, edit each) => each.add(grid, line, seat))
}

pub fn add_all(edit bands: [Band], grid: Grid, lines: [Line], seats: [Seat]) {
  proved require divide(bands, grid.view), every line in lines { line.suits(grid) }
  proved require seats.size == lines.size, seats.all_distinct(seat => seat)
  proved require every seat in seats { not have(bands, seat) }
  claim divide(bands, grid.view)
  claim every number, each in bands { has_drawn_all(each.laps, number, grid, lines, seats) }
  claim every other: Seat { seats.has(other) or keep(bands, other, old bands) }

  bands.parallel_each((_, edit each) => each.add_all(grid, lines, seats))
}

pub fn remove(edit bands: [Band], seat: Seat) {
  claim every shown: View { divide(bands, shown) == divide(old bands, shown) }
  claim not have(bands, seat)
  claim every other: Seat { other == seat or keep(bands, other, old bands) }

  bands.parallel_each((_, edit each) => each.remove(seat))
}

// Returns the reach, in each of the view's columns, of the lap that has a seat.
pub fn seated_reaches(bands: [Band], shown: View, seat: Seat) -> List<Reach> {
  reach.joined(bands.map(each => each.laps.reaches_of(seat)), shown.width)
}
