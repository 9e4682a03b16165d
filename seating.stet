// Which laps are in a band, and at which place in its lists.

// A small number by which the bands know a lap.
pub type Seat = u32

pub type Seating {
  // The seat at each place.
  pub readonly seats: List<Seat> = [],
  // The place of each seat. It means nothing unless `seats` agrees.
  places: List<u32> = [],
}
  // Each seat can be found again, and so none is here twice.
  claim every place, seat in @seats { seat < @places.size and @places[seat] == place }

pub fn Seating.new() -> Seating { Seating {} }

pub fn Seating.place_of(self, seat: Seat) -> Size? {
  claim (result is not none) == @seats.has(seat)
  claim every place, seated in @seats { (seated == seat) == (result == place) }

  place = Int(try @places.get(seat))
  if @seats.get(place) == seat { place } else { none }
}

pub fn Seating.push(edit self, seat: Seat) {
  proved require not @seats.has(seat)
  claim @seats == old @seats + [seat]

  @places.grow_to(seat + 1, 0)
  @places[seat] = u32(@seats.size)
  @seats.push(seat)
}

// Moves the last seat into the gap.
pub fn Seating.swap_remove(edit self, place: Size) {
  require place < @seats.size
  claim @seats == (old @seats).swap_removed(place)
  claim every seat: Seat {
    @seats.has(seat) == ((old @seats).has(seat) and seat != (old @seats)[place])
  }

  @places[@seats[@seats.size - 1]] = u32(place)
  @seats.swap_remove(place)
}
