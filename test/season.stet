// Runs 5,000 laps of some 9,000 samples through a 1920 by 1080 overlay, checks its counters, and
// prints how long each stage took.

import laps { Axis, Highlight, Lap, Overlay, Search, View, lap_weight }

import ../demo/circuit
import ./checking { check }

const lap_count = 5000

const shown = View {
  width: 1920,
  height: 1080,
  x: Axis { from: 0.0, to: circuit.length },
  y: Axis { from: -6.0, to: 150.0 },
  max_gap: 5.0,
}

fn timed<T, E>(stage: Str, work: fn() -> T fails E) -> T fails E {
  start = Clock.monotonic()
  outcome = work()
  Console.print("{stage.pad_end(10)} {(Clock.monotonic() - start).ms()} ms")
  outcome
}

fn totals(overlay: Overlay) -> List<Int> {
  List.filled_by(shown.width, column => overlay.column(column).sum(count => Int(count)))
}

// The samples are much closer together than the columns, so a lap has data just where it has one.
fn expected_totals(season: [Lap]) -> List<Int> {
  var weights = List.filled(shown.width, 0)
  for lap in season {
    var previous = -1
    for at, x in lap.xs {
      place = F64(x) * F64(shown.width) / F64(circuit.length)
      column = place.to_int_clamped(0, shown.width - 1)
      if column != previous and not lap.ys[at].is_nan() {
        weights[column] += lap_weight
        previous = column
      }
    }
  }

  weights
}

fn main() {
  traces = List.filled_by(lap_count, id => circuit.drive(id))
  season = List.filled_by(lap_count, id => Lap { id, xs: traces[id].meters, ys: traces[id].bar })
  Console.print("{season.sum(lap => lap.xs.size).with_commas()} samples")

  var overlay = Overlay(shown)
  timed("add", () => {
    for lap in season { overlay.add(lap) }
  })

  check("each lap adds one weight where it has data", totals(overlay) == expected_totals(season))

  var at_once = Overlay(shown)
  timed("add_all", () => at_once.add_all(season))
  for column in 0..shown.width {
    check("a batch adds what its laps do singly", at_once.column(column) == overlay.column(column))
  }

  // Three of these have an incident. Lap 4570 has none, but runs outside all the others in turn 4.
  oddest = timed("ranking", () => overlay.ranking()).first_items(4).map(score => score.id)
  check("the strays rank first", oddest == [888, 217, 4570, 640])

  search = Search(3.0, 1)
  strays = timed("strays", () => overlay.strays(search))
  largest = strays.first_items(3).map(stray => stray.id)
  check("the incidents are the largest departures", largest == [217, 640, 888])
  early = timed("departures", () => overlay.departures(217, search))
  check("a lap's list has its largest departure", early.has(strays[0].largest))

  // This search finds the most departures that any can.
  everything = timed("all strays", () => overlay.strays(Search(0.0, 49)))
  check("every lap leaves the middle of the pack", everything.size == lap_count)

  picture = timed("picture", () => overlay.picture())
  check("the file holds every pixel", timed("png", () => picture.png()).size > picture.rgb.size)

  thickest = List.filled_by(10, id => Highlight { id, thickness: 15 })
  check("thick highlights show", timed("ten thick", () => overlay.picture(thickest)) != picture)

  timed("remove", () => {
    for lap in season { overlay.remove(lap.id) }
  })

  check("removing every lap leaves nothing", totals(overlay).all(total => total == 0))
}
