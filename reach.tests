import ./footprint { Stroke }

test "a lap's reach takes in its ribbon, and all of a column's strokes" {
  strokes = [
    Stroke { column: 2, row: 1, size: 2, weight: 18_480, heavy: 0 },
    Stroke { column: 2, row: 7, size: 1, weight: 18_480, heavy: 0 },
  ]

  var drawn = Footprint { strokes: copy strokes[..] }
  (drawn.ribbon.rows[0], drawn.ribbon.sizes[0]) = (0, 10)
  drawn.ribbon.rows[1] = 4  // A span with no size is no data, whatever its row.
  expect reaches_of(drawn, 10)[..3]
    == [Reach { above: 10, below: 10 }, Reach {}, Reach { above: 8, below: 9 }]
}

// Few enough rows that laps often tie, spread over the tallest view. 0 is no data.
type Notch = Int where 0 <= it <= 8

fn reach_at(notch: Notch) -> Reach {
  if notch == 0 { return Reach {} }
  Reach { above: u16(6930 * notch), below: u16(55_441 - 6930 * notch) }
}

test "each lap is as far out as sorting the others says, whether or not it's among them" (
  notches: List<Notch>,
  trim: Trim,
  side: Direction,
) {
  all = notches.map(notch => reach_at(notch))
  for at, own in all {
    others = all[..at] + all[at + 1..]
    falling = others.map(other => Int(other.on(side))).filter(rows => rows > 0).sorted().reversed()
    expected = falling.get(falling.size * trim / 100).map(limit => max(own.on(side) - limit, 0))
    expect own.rows_beyond(usual_reach(all, trim, is_added: true), side) == (expected else 0)
    expect own.rows_beyond(usual_reach(others, trim, is_added: false), side) == (expected else 0)
  }
}
