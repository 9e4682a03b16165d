// Shows that a lap's own weight makes no difference to its cost in a band.

part of band_costs

proof fn others_give_the_same_costs(band: Band) {
  claim every place, seat in band.laps.seating.seats, others: Counters, ribbon: Ribbon {
    if lacks(band, others, seat)
        and band.laps.ribbons.holds(place, ribbon)
        and ribbon.is_within(max_ribbon_size) {
      identical(band.counters.ribbon_costs(ribbon, true), others.ribbon_costs(ribbon, false))
        and identical(
          band.counters.strokes_cost(band.laps.strokes[place], true),
          others.strokes_cost(band.laps.strokes[place], false),
        )
    }
  } by {
    footprint = Footprint { ribbon, strokes: band.laps.strokes[place] }
    archive.place_has_the_footprint(band.laps, place, footprint)
    counters.own_weight_is_ignored(band.counters, others, footprint)
  }
}
