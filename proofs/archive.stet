// Lemmas that a lap's seat, ribbon and strokes stay together.

part of archive

// The lap at a place is inside the band, and has no pixel twice.
spec fn is_sound(ribbons: Roster, place: Int, strokes: [Stroke], width: Int, height: Int) -> Bool {
  ribbons.fits(place, width, height)
    and strokes_fit(strokes, width, height)
    and are_fair(strokes)
    and every stroke in strokes { ribbons.size_at(place, stroke.column) == 0 }
}

// The lap at `place` is the one that `earlier` has at `its_place`.
spec fn Archive.has_moved(self, place: Int, earlier: Archive, its_place: Int) -> Bool {
  0 <= place < @strokes.size
    and 0 <= its_place < earlier.strokes.size
    and @seating.seats[place] == earlier.seating.seats[its_place]
    and @strokes[place] == earlier.strokes[its_place]
    and @ribbons.keeps(place, earlier.ribbons, its_place)
}

proof fn lap_moves(before: Archive, from: Int, after: Archive, to: Int) {
  require after.has_moved(to, before, from)
  claim after.keeps(after.seating.seats[to], before)
}

pub proof fn place_has_the_footprint(archive: Archive, place: Int, footprint: Footprint) {
  require 0 <= place < archive.strokes.size
  require archive.ribbons.holds(place, footprint.ribbon),
    archive.strokes[place] == footprint.strokes
  require footprint.ribbon.is_within(max_ribbon_size)
  claim archive.holds(archive.seating.seats[place], footprint)
}

proof fn pushing_keeps_the_rest(before: Archive, after: Archive, seat: Seat, footprint: Footprint) {
  spec last = before.strokes.size

  require after.seating.seats == before.seating.seats + [seat]
  require every place in 0..last { after.has_moved(place, before, place) }
  require after.ribbons.holds(last, footprint.ribbon), after.strokes[last] == footprint.strokes
  require footprint.ribbon.is_within(max_ribbon_size)

  claim after.holds(seat, footprint)
  claim every other: Seat { other == seat or after.keeps(other, before) }
  claim every x: Int, y: Int {
    after.total(x, y) == before.total(x, y) + footprint.weight_at(x, y)
  }

  claim every first in 0..=last, x: Int, y: Int {
    after.ribbons.weight_from(first, x, y)
      == before.ribbons.weight_from(first, x, y) + ribbon_weight(footprint.ribbon, x, y)
  }

  place_has_the_footprint(after, last, footprint)
  prove every place, other in before.seating.seats { after.keeps(other, before) } by {
    lap_moves(before, place, after, place)
  }
}

proof fn removal_keeps_the_rest(before: Archive, after: Archive, gap: Int) {
  spec last = after.strokes.size

  require 0 <= gap < before.strokes.size,
    after.seating.seats == before.seating.seats.swap_removed(gap)
  require every place in 0..last {
    after.has_moved(place, before, if place == gap { last } else { place })
  }

  claim every seat in after.seating.seats { after.keeps(seat, before) }
  claim every x: Int, y: Int {
    after.total(x, y) == before.total(x, y) - before.weight_of(before.seating.seats[gap], x, y)
  } by {
    sum_same(
      after.seating.seats,
      seat => after.weight_of(seat, x, y),
      seat => before.weight_of(seat, x, y),
    )
  }
}
