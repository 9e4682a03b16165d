// Lists the departures of every stray among the benchmark's 5,000 laps, as a season's report does.

import laps { Axis, Lap, Listing, Overlay, Search, Stretch, View }
import parallel

import ../bench/track
import ./checking { check }

// The time is judged against that of `strays`, so that a slow machine passes too.
fn timed_report(overlay: Overlay, search: Search) -> List<Listing> {
  start = Clock.monotonic()
  strays = overlay.strays(search)
  ranked = Clock.monotonic()
  report = overlay.all_departures(search)
  (ranking, listing) = (ranked - start, Clock.monotonic() - ranked)
  Console.print("{strays.size} strays: ranked in {ranking.ms()} ms, listed in {listing.ms()} ms")
  check("listing takes about as long as ranking", listing < ranking * 20)
  check("each stray has its own list", report.map(each => each.id) == strays.map(each => each.id))
  for at, stray in strays {
    listed = report[at].departures
    check("each list is whole", listed.size == stray.count and listed.has(stray.largest))
  }

  report
}

fn main() {
  traces = parallel.filled_by(5000, id => track.drive(id))
  (x, y) = (Axis { from: 0.0, to: track.length }, Axis { from: -6.0, to: 150.0 })
  var overlay = Overlay(View { width: 1920, height: 1080, x, y, max_gap: 5.0 })
  overlay.add_all(List.filled_by(traces.size, id => Lap {
    id,
    xs: traces[id].meters,
    ys: traces[id].bar,
  }))

  // It's as quick whether few laps stray or all do. The last search finds the most that any can.
  corner = Stretch { from: 2200.0, to: 2500.0 }
  for search in [Search(3.0, 1, corner), Search(3.0, 0), Search(3.0, 5), Search(0.0, 49)] {
    _ = timed_report(overlay, search)
  }

  report = timed_report(overlay, Search(3.0, 1))
  check("1,247 laps stray", report.size == 1247)
  check("they have 1,908 departures", report.sum(each => each.departures.size) == 1908)
}
