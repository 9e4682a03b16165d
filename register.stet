// Gives each of an overlay's laps a seat of its own.

import ./seating { Seat }

// A seat that's vacated goes to a later lap.
pub type Register { pub readonly seats: Map<Int, Seat> = Map(), vacant: List<Seat> = [] }
  // Two laps never share a seat.
  claim every id, seat in @seats {
    every other, its_seat in @seats { id == other or seat != its_seat }
  }
  // No lap has a vacant seat, and none is listed twice.
  claim every _, seat in @seats { not @vacant.has(seat) }
  claim @vacant.all_distinct(seat => seat)
  // The seats are numbered from 0, with no gaps.
  claim every _, seat in @seats { seat < @seats.size + @vacant.size }
  claim every seat in @vacant { seat < @seats.size + @vacant.size }

pub fn Register.new() -> Register { Register {} }

// Counts the vacant seats too.
pub fn Register.seat_count(self) -> Int {
  claim every _, seat in @seats { seat < result }

  @seats.size + @vacant.size
}

pub fn Register.give_seat(edit self, id: Int) -> Seat {
  proved require not @seats.has(id)
  claim @seats.values() == (old @seats).values() + [result]
  claim not (old @seats).values().has(result)
  claim every other: Int {
    @seats.get(other) == if other == id { some(result) } else { (old @seats).get(other) }
  }

  seat = @vacant.pop() else u32(@seats.size)
  @seats[id] = seat
  seat
}

pub fn Register.give_seats(edit self, ids: [Int]) -> List<Seat> {
  proved require ids.all_distinct(id => id), every id in ids { not @seats.has(id) }
  claim result.size == ids.size and result.all_distinct(seat => seat)
  claim @seats.values() == (old @seats).values() + result
  claim every seat in result { not (old @seats).values().has(seat) }
  claim every at, id in ids { @seats.get(id) == result[at] }
  claim every other: Int {
    ids.has(other) or @seats.get(other) == (old @seats).get(other)
  }

  var given = List<Seat>()
  for done, id in ids {
    invariant given.size == done and given.all_distinct(seat => seat)
    invariant @seats.values() == (old @seats).values() + given

    given.push(@give_seat(id))
  }

  given
}

// Returns the seat that the lap had.
pub fn Register.vacate(edit self, id: Int) -> Seat? {
  claim result == (old @seats).get(id)
  claim if result is none { identical(self, old self) } else { @seats.size == old @seats.size - 1 }
  claim every other: Int {
    @seats.get(other) == if other == id { none } else { (old @seats).get(other) }
  }

  claim every seat: Seat {
    @seats.values().has(seat) == ((old @seats).values().has(seat) and seat != result)
  }

  seat = try @seats.swap_remove(id)
  @vacant.push(seat)
  seat
}
