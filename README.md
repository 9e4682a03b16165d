# laps
A Stet package that overlays thousands of telemetry traces as a glowing density picture, and finds the laps that leave the usual path.

Each lap adds one fixed weight to each column where it has data, shared evenly among the pixels that it crosses there. So a steep line leaves no more ink than a flat one, and the picture shows where laps really go.

## Using it
Add it to a program with `stet add PATH/TO/laps race/laps`. This example saves a file, so its package.stet also needs `may edit laps.png` under `limits`.

```stet
import io
import race/laps { Axis, Highlight, Lap, Overlay, View }

fn main() {
  var overlay = Overlay(View {
    width: 600,
    height: 200,
    x: Axis { from: 0.0, to: 300.0 },  // meters
    y: Axis { from: 0.0, to: 120.0 },  // bar
    max_gap: 80.0,  // Samples that are further apart than this aren't joined.
  })

  meters: List<F32> = [0.0, 60.0, 120.0, 180.0, 240.0, 300.0]
  overlay.add(Lap { id: 1, xs: meters, ys: [0.0, 0.0, 100.0, 60.0, 0.0, 0.0] })
  overlay.add(Lap { id: 2, xs: meters, ys: [0.0, 0.0, 100.0, F32.nan(), 0.0, 0.0] })
  overlay.add(Lap { id: 3, xs: meters, ys: [0.0, 70.0, 80.0, 40.0, 20.0, 0.0] })

  oddest = overlay.ranking()[0]
  Console.print("lap {oddest.id} is the most unusual")  // It's lap 3.
  io.save("laps.png", overlay.picture([Highlight { id: oddest.id }]).png())
}
```

The demo draws a thousand made-up laps to laps.png, and finds the three that had an incident:

    stet build demo/main.stet -o tmp/demo && tmp/demo

| Call | What it does |
|-|-|
| `Overlay(view)` | Makes an empty overlay. Fails with `BadView` if an axis isn't finite and rising, or `max_gap` is negative or NaN. |
| `add(lap)` | Draws a lap. Fails with `BadLap`, `DuplicateLap` or `Full`. |
| `add_all(laps)` | Draws many, much faster, or none if one is refused. |
| `remove(id)` | Takes away exactly what that lap added. Fails with `UnknownLap`. |
| `ranking()` | Lists each lap's `id` and `unusualness`, most unusual first. |
| `judge(lap)` | Returns the unusualness of a lap that hasn't been added. |
| `picture(highlights)` | Returns a `Picture`, with `rgb` bytes, `color_at(x, y)` and an uncompressed `png()`. Highlights are optional, and each may have its own `color`. Fails with `UnknownLap`. |
| `column(x)` | Returns a column's counters, from the bottom up. One lap is `lap_weight`, or 55,440. Like `color_at`, it panics outside the view. |
| `size()`, `has(id)` | Say which laps are there. |

**Samples** are F32s, so give distance or time from the start of the lap. They needn't be evenly spaced, but x can't go backward, and neither number can be infinite. A NaN is a dropout, and so is a step in x of more than `max_gap`. Set that well above your usual step. The overlay keeps what it drew, so you needn't keep the samples.

**Unusualness** is about how many columns a lap spent where no other lap went. Each pixel adds the lap's share of its column, divided by 1 + 16n, where the *other* laps have left n laps' weight there. It doesn't measure how far a lap strayed, so a long run just outside the pack can outrank a short, wild one. And steep lines leave little weight in each pixel, so a steep path that only a few laps share still scores high, the more so in a taller picture. Leave room on the y axis beyond the usual values, since a value that's off the scale counts as being in the top or bottom row.

**Limits.** The 32-bit counters hold 77,470 laps (`max_laps`), and a view can be up to 55,440 pixels each way. An overlay takes 4 bytes for each pixel, and a little over 2 for each column of each lap. A column where the lap is very steep, or has a dropout, takes 10 more for each piece of line.

## Speed
bench/main.stet adds 5,000 laps of some 9,000 samples to a 1920 by 1080 overlay, and then replaces 1,000 of them one at a time, with a ranking and a PNG after every twenty.

    stet build bench/main.stet -o tmp/bench && tmp/bench

These times are for one call, on a shared four-core Xeon with AVX-512, where they vary by up to half. With only AVX2, the run takes up to twice as long. It needs about 65 MB on top of the samples.

| View | `add_all` | `ranking` | `picture` | `png` | `judge` | `add` | `remove` |
|-|-|-|-|-|-|-|-|
| The whole 5 km | 71 ms | 6.3 ms | 1.2 ms | 0.7 ms | 32 µs | 25 µs | 17 µs |
| 300 m of it | 51 ms | 3.3 ms | 1.1 ms | 0.6 ms | 30 µs | 22 µs | 17 µs |

Each of those calls uses all cores, and gives the same answer on any number of them. The columns are split into bands that share nothing (band.stet). Many laps cross the same run of pixels in a column, so a ranking prices each short run once, and the laps look theirs up (roster.stet).

## What's proved, and what's tested
**Proved,** of the fast code itself, for every view and every lap:
- Each lap adds exactly one lap's weight to each column where it has data, and nothing to any other, whether it comes by `add` or `add_all`. The pixels that get any of it differ by one unit at most.
- The counters are always the sum of the laps that are there. Adding or removing a lap leaves every other lap and its weight alone, so removing one restores the counters exactly.
- A column that lies inside a dropout gets nothing. A lap has data in a column only if a sample is there, or two neighbors with no dropout between them are on each side of it.
- `Overlay` succeeds just when the view is valid. `add` and `add_all` succeed just when the laps are valid, their ids are new and different, and there's room. `judge` succeeds just when the lap is valid and new, and `remove` and `picture` just when the overlay has the laps that they name. A call that's refused changes nothing.
- A ranking lists each lap once. None comes after a lap with a lower score, or with the same score and a higher id.

Those claims are in laps.stet, and proved.stet restates the first two by what `column` returns. They rest on proofs that two laps never share a seat (register.stet), that a vacant seat is in no band, and that a band's seats, outlines and strokes stay in step (archive.stet). The lemmas are in proofs/.

**Where the proofs stop:**
- **Columns.** The proofs take the columns' edges as given. That they're in order is checked when an overlay is made. That they're in the right places is only tested.
- **Rows.** Which rows a line crosses is only tested, and so is the rule that a dropout narrower than a column stays open. Three parts of that are proved: the code that joins samples is never given a dropout, the formula for a line gives exactly each sample's value at that sample, and merging a column's pieces adds no pixel between them.
- **Scores.** It's proved that a lap's cost in a band is the same, bit for bit, as it would be with only the other laps in the counters, if fewer than 64 laps have data in that band. A busier band uses price lists, which are only tested. So for a real season, the rule that a lap's own weight doesn't count is only tested. So are the formula, `judge`'s answer, and adding up the bands.
- **Pictures.** Colors, highlights and PNGs are only tested.
- **Refusals.** Which failure a refused call gives, and which lap and sample it names, are only tested.
- **Panics.** The proofs cover calls that return. Indexes and the counters' overflow are checked at run time.

**Tested** against two slow overlays that call none of the package's code:
- The model (model.tests) has the drawing rules in exact integers, for values up to 2^120 either way. It checks counters and scores on views of up to three bands, and with crowds that are tallied and priced. It checks every pixel of a highlight, across bands and after seats have been reused.
- The plain version (plain.tests) works in floats, so it takes any view and any samples, but it shares the fast code's rounding. Counters have to match exactly. Scores have to match to 14 digits, since their parts are added in another order.

Each lap in a crowd also has to score exactly what `judge` gives it once it has been removed. Pictures and files have to match plain versions that take one pixel or byte at a time (painting.tests and png.tests). The scripts in test/ run a season, the limits above, and this page's example in a program of its own.
