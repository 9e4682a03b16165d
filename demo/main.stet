// Overlays 1,000 made-up braking traces, names the oddest laps, and draws them in laps.png. Then it
// says where laps strayed the most.

import colors
import io
import laps { Axis, Departure, Highlight, Lap, Overlay, Search, View }

import ./circuit { Incident }

const lap_count = 1000
const inks = [colors.rgb(64, 232, 255), colors.rgb(120, 255, 140), colors.rgb(110, 150, 255)]

fn main() {
  var overlay = Overlay(View {
    width: 1920,
    height: 720,
    x: Axis { from: 0.0, to: circuit.length },
    y: Axis { from: -6.0, to: 150.0 },
    max_gap: 5.0,
  })

  for id in 1..=lap_count {
    trace = circuit.drive(id)
    overlay.add(Lap { id, xs: trace.meters, ys: trace.bar })
  }

  ranking = overlay.ranking()
  for score in ranking.first_items(5) {
    story = Incident.all.first_where(each => each.lap == score.id)?.story else "no incident"
    Console.print(
      "lap {score.id.zero_pad(4)} {score.unusualness.to_fixed(1).pad_start(6)}  {story}"
    )
  }

  oddest =
    List.filled_by(inks.size, at => Highlight { id: ranking[at].id, color: inks[at], thickness: 3 })
  io.save("laps.png", overlay.picture(oddest).png())
  Console.print("Wrote laps.png, with the first three in cyan, green and blue.")

  // The sensor's noise stays within a few bar, and the trim sets nine laps aside each way.
  search = Search(tolerance: 3.0, trim: 1)
  Console.print("\nThe largest departures from the usual path:")
  for listing in overlay.all_departures(search).first_items(5) {
    Console.print("lap {listing.id.zero_pad(4)}")
    for departure in listing.departures { Console.print("  {described(departure)}") }
  }
}

fn described(departure: Departure) -> Text {
  Departure { side, start, end, peak, peak_x, .. } = departure
  "{side} from {start.to_fixed(0)} to {end.to_fixed(0)} m, by {peak.to_fixed(1)} bar at {peak_x.to_fixed(0)} m"
}
