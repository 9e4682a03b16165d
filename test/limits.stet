// Runs the widest view, the tallest, the most laps and the most dropouts through every call.

import laps { Axis, Highlight, Lap, Overlay, View, lap_weight, max_laps }

const unit = Axis { from: 0.0, to: 1.0 }

fn check(rule: Str, holds: Bool) {
  if not holds { panic("it's not true that {rule}") }
}

// Overlays `copies` of a lap that has data in every column.
fn exercise(width: laps.Side, height: laps.Side, copies: Int, xs: [F32], ys: [F32]) {
  start = Clock.monotonic()
  var overlay = Overlay(View { width, height, x: unit, y: unit, max_gap: 1.0 })
  check("a lone lap is wholly unusual", {
    overlay.judge(Lap { id: 0, xs, ys }).is_near(F64(width), F64(width) * 1e-6)
  })

  overlay.add_all(List.filled_by(copies, id => Lap { id, xs, ys }))
  for column in 0..width {
    total = overlay.column(column).sum(count => Int(count))
    check("each lap adds one weight", total == copies * lap_weight)
  }

  ids = overlay.ranking().map(score => score.id)
  check("equal laps rank by id", ids == List.filled_by(copies, id => id))
  check("the file is whole", overlay.picture([Highlight { id: 0 }]).png().size > width * height * 3)

  for id in ids { overlay.remove(id) }
  for column in 0..width {
    check("nothing is left", overlay.column(column).all(n => n == 0))
  }

  Console.print("{width} by {height}, {copies} laps: {(Clock.monotonic() - start).ms()} ms")
}

fn main() {
  exercise(55_440, 100, 200, [0.0, 1.0], [0.0, 1.0])
  exercise(100, 55_440, 200, List.filled_by(401, at => F32(at) / 400.0), zigzag(401))
  exercise(200, 100, max_laps, [0.0, 1.0], [1.0, 1.0])

  // Every third sample is a dropout.
  xs = List.filled_by(3_000_000, at => F32(at) / 3e6)
  var ys = zigzag(xs.size)
  for at in 0..ys.size by 3 { ys[at] = F32.nan() }
  exercise(1920, 1080, 4, xs, ys)
}

fn zigzag(size: Size) -> List<F32> { List.filled_by(size, at => F32(at % 2)) }
