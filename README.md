# laps
A Stet package that overlays thousands of telemetry traces as a glowing density picture, and finds the laps that leave the usual path.

Each lap adds one fixed weight to each column where it has data, shared evenly among the pixels that it crosses there. So a steep line leaves no more ink than a flat one, and the picture shows where laps really go.

## Using it
Add it to a program with `stet add PATH/TO/laps race/laps`. This example saves a file, so its package.stet also needs `may edit laps.png` under `limits`.

```stet
import io
import race/laps { Axis, Highlight, Lap, Overlay, View }

fn main() {
  var overlay = Overlay(View {
    width: 600,
    height: 200,
    x: Axis { from: 0.0, to: 300.0 },  // meters
    y: Axis { from: 0.0, to: 120.0 },  // bar
    max_gap: 80.0,  // Samples that are further apart than this aren't joined.
  })

  meters: List<F32> = [0.0, 60.0, 120.0, 180.0, 240.0, 300.0]
  overlay.add(Lap { id: 1, xs: meters, ys: [0.0, 0.0, 100.0, 60.0, 0.0, 0.0] })
  overlay.add(Lap { id: 2, xs: meters, ys: [0.0, 0.0, 100.0, F32.nan(), 0.0, 0.0] })
  overlay.add(Lap { id: 3, xs: meters, ys: [0.0, 70.0, 80.0, 40.0, 20.0, 0.0] })

  oddest = overlay.ranking()[0]
  Console.print("lap {oddest.id} is the most unusual")  // It's lap 3.
  io.save("laps.png", overlay.picture([Highlight { id: oddest.id }]).png())
}
```

The demo draws a thousand made-up laps to laps.png, and finds the three that had an incident:

    stet build demo/main.stet -o tmp/demo && tmp/demo

| Call | What it does |
|-|-|
| `Overlay(view)` | Makes an empty overlay. Fails with `BadView` if an axis isn't finite and rising, or `max_gap` is negative or NaN. |
| `add(lap)` | Draws a lap. Fails with `BadLap`, `DuplicateLap` or `Full`. |
| `add_all(laps)` | Draws many, on all cores, or none if one is refused. |
| `remove(id)` | Takes away exactly what that lap added. Fails with `UnknownLap`. |
| `ranking()` | Lists each lap's `id` and `unusualness`, most unusual first. |
| `judge(lap)` | Returns the unusualness of a lap that hasn't been added. |
| `picture(highlights)` | Returns a `Picture`, with `rgb` bytes, `color_at(x, y)` and an uncompressed `png()`. Highlights are optional, and each may have its own `color`. Fails with `UnknownLap`. |
| `column(x)` | Returns a column's counters, from the bottom up. One lap is `lap_weight`, or 55,440. |
| `size()`, `has(id)` | Say which laps are there. |

**Samples** are F32s, so give distance or time from the start of the lap. They needn't be evenly spaced, but x can't go backward, and neither number can be infinite. A NaN is a dropout, and so is a step in x of more than `max_gap`. Set that well above your usual step. The overlay keeps what it drew, so you needn't keep the samples.

**Unusualness** is about how many columns a lap spent where no other lap went. Each pixel adds the lap's share of its column, divided by 1 + 16n, where the *other* laps have left n laps' weight there. It doesn't measure how far a lap strayed, so a long run just outside the pack can outrank a short, wild one.

**Limits.** The 32-bit counters hold 77,470 laps (`max_laps`), and a view can be up to 55,440 pixels each way. An overlay takes 4 bytes for each pixel, and about 8 to 16 for each column of each lap.

## Speed
These times are from test/season.stet on a four-core Xeon, for 5,000 laps (47 million samples) at 1920 by 1080.

| `add_all` | `add`, each lap | `ranking` | `picture` | `png` | `remove`, each lap |
|-|-|-|-|-|-|
| 120 ms | 60 µs | 25 ms | 10 ms | 10 ms | 15 µs |

## What's proved, and what's tested
**Proved:**
- The shares into which a column's weight is divided add up to exactly one lap's weight. Finding the pixels, and adding the shares to the counters, are only tested.
- An `add`, `add_all` or `remove` that's refused changes nothing.
- `remove` is refused just when the overlay doesn't have that lap.

**Tested,** on generated laps against a slow model (model.tests), with the drawing rules in exact integers:
- Each lap adds the same weight to each column where it has data, and only to pixels that it crosses.
- Removing a lap restores the counters exactly.
- No dropout is bridged, even inside one column.
- A lap's own weight doesn't count toward its unusualness.

The colors and the PNG are tested too, and the programs in test/ run the sizes above. Indexes and the counters' overflow are checked at run time.
