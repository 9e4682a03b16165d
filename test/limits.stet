// Runs the widest view, the tallest, the most laps and the most dropouts through every call.

import laps { Axis, Highlight, Lap, Overlay, Search, View, lap_weight, max_laps }

import ./checking { check }

const unit = Axis { from: 0.0, to: 1.0 }

// The lap has to cross every pixel that has any weight.
fn check_thickest(overlay: Overlay, id: Int) {
  thickest = Highlight { id, thickness: 15 }
  picture = overlay.picture([thickest])
  for column in 0..picture.width {
    for row, count in overlay.column(column) {
      is_covered = picture.color_at(column, picture.height - 1 - row) == thickest.color
      check("a thick highlight covers its lap", count == 0 or is_covered)
    }
  }
}

// Overlays `copies` of a lap that has data in every column.
fn exercise(width: laps.Side, height: laps.Side, copies: Int, xs: [F32], ys: [F32]) {
  start = Clock.monotonic()
  var overlay = Overlay(View { width, height, x: unit, y: unit, max_gap: 1.0 })
  check("a lone lap is wholly unusual", {
    overlay.judge(Lap { id: 0, xs, ys }).is_near(F64(width), F64(width) * 1e-6)
  })

  overlay.add_all(List.filled_by(copies, id => Lap { id, xs, ys }))
  for column in 0..width {
    total = overlay.column(column).sum(count => Int(count))
    check("each lap adds one weight", total == copies * lap_weight)
  }

  ids = overlay.ranking().map(score => score.id)
  check("equal laps rank by id", ids == List.filled_by(copies, id => id))
  check("the file is whole", overlay.picture([Highlight { id: 0 }]).png().size > width * height * 3)
  check_thickest(overlay, 0)
  check("equal laps don't stray", overlay.strays(Search(0.0, 49)).is_empty())

  for id in ids { overlay.remove(id) }
  for column in 0..width {
    check("nothing is left", overlay.column(column).all(n => n == 0))
  }

  Console.print("{width} by {height}, {copies} laps: {(Clock.monotonic() - start).ms()} ms")
}

// Searches `count` laps, of which one runs along the top and the rest along the bottom.
fn search_among(width: laps.Side, height: laps.Side, count: Int) {
  start = Clock.monotonic()
  (x, y) = (Axis { from: 0.0, to: F32(width) }, Axis { from: 0.0, to: F32(height) })
  var overlay = Overlay(View { width, height, x, y, max_gap: x.to })
  (xs, low, high) = ([x.from, x.to], [y.from, y.from], [y.to, y.to])
  overlay.add_all(List.filled_by(count - 1, at => Lap { id: at + 1, xs, ys: low }))

  (stray, search) = (Lap { id: 0, xs, ys: high }, Search(0.0, 49))
  found = overlay.check(stray, search)
  check("one departure fills the view", found.map(each => each.area) == [F64(width * (height - 1))])

  overlay.add(stray)
  check("it's the same once the lap is added", overlay.departures(0, search) == found)
  check("no other lap strays", overlay.strays(search).map(each => each.largest) == found)
  check("it's listed alone", overlay.all_departures(search).map(each => each.departures) == [found])
  for thickness in [1, 15] {
    highlights = [Highlight { id: 0, thickness }]
    check("all of it is shown", overlay.picture(highlights, search) == overlay.picture(highlights))
  }

  Console.print("{width} by {height}, {count} searched: {(Clock.monotonic() - start).ms()} ms")
}

fn main() {
  exercise(55_440, 100, 200, [0.0, 1.0], [0.0, 1.0])
  exercise(100, 55_440, 200, List.filled_by(401, at => F32(at) / 400.0), zigzag(401))
  exercise(200, 100, max_laps, [0.0, 1.0], [1.0, 1.0])

  // Every third sample is a dropout.
  xs = List.filled_by(3_000_000, at => F32(at) / 3e6)
  var ys = zigzag(xs.size)
  for at in 0..ys.size by 3 { ys[at] = F32.nan() }
  exercise(1920, 1080, 4, xs, ys)

  search_among(55_440, 100, 200)
  search_among(100, 55_440, 200)
  search_among(200, 100, max_laps)
}

fn zigzag(size: Size) -> List<F32> { List.filled_by(size, at => F32(at % 2)) }
