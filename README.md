# laps
A Stet package that overlays thousands of telemetry traces as a glowing density picture, finds the laps that leave the usual path, and says where, which way and how far.

Each lap adds one fixed weight to each column where it has data, shared evenly among the pixels that it crosses there. So a steep line leaves no more ink than a flat one, and the picture shows where laps really go.

## Using it
Add it to a program with `stet add PATH/TO/laps race/laps`. This example saves a file, so its package.stet also needs `may edit laps.png` under `limits`.

```stet
import io
import race/laps { Axis, Highlight, Lap, Overlay, Search, View }

fn main() {
  var overlay = Overlay(View {
    width: 600,
    height: 200,
    x: Axis { from: 0.0, to: 300.0 },  // meters
    y: Axis { from: 0.0, to: 120.0 },  // bar
    max_gap: 90.0,  // Samples further apart aren't joined. Use 1.5 times the largest step.
  })

  meters: List<F32> = [0.0, 60.0, 120.0, 180.0, 240.0, 300.0]
  overlay.add(Lap { id: 1, xs: meters, ys: [0.0, 0.0, 100.0, 60.0, 0.0, 0.0] })
  overlay.add(Lap { id: 2, xs: meters, ys: [0.0, 0.0, 100.0, F32.nan(), 0.0, 0.0] })
  overlay.add(Lap { id: 3, xs: meters, ys: [0.0, 70.0, 80.0, 40.0, 20.0, 0.0] })

  oddest = overlay.ranking()[0]
  Console.print("lap {oddest.id} is the most unusual")  // It's lap 3.
  io.save("laps.png", overlay.picture([Highlight { id: oddest.id, thickness: 3 }]).png())

  // Lap 3 braked early, so the first of these is "above from 3 to 105 m, by 70 bar".
  for found in overlay.departures(3, Search(tolerance: 3.0, trim: 0)) {
    (start, end, peak) = (found.start.round(), found.end.round(), found.peak.round())
    Console.print("{found.side} from {start} to {end} m, by {peak} bar")
  }
}
```

The demo draws a thousand made-up laps to laps.png, finds the three that had an incident, and says where they strayed:

    stet build demo/main.stet -o tmp/demo && tmp/demo

| Call | What it does |
|-|-|
| `Overlay(view)` | Makes an empty overlay. Fails with `BadView` if an axis isn't finite and rising, or `max_gap` is negative or NaN. |
| `add(lap)` | Draws a lap. Fails with `BadLap`, `DuplicateLap` or `Full`, but accepts one that has no data in the view. |
| `add_all(laps)` | Draws many, much faster, or none if one is refused. |
| `remove(id)` | Takes away exactly what that lap added. Fails with `UnknownLap`. |
| `ranking()` | Lists each lap's `id` and `unusualness`, most unusual first. A score of exactly 0 means no data in the view, and a lap with little data ranks low too. |
| `judge(lap)` | Returns the unusualness of a lap that hasn't been added. |
| `Search(tolerance, trim, stretch)` | Says what counts as a departure. The `Stretch { from, to }` of x is optional. Fails with `BadSearch`, which is `tolerance` if that's negative or not finite, or `stretch` if that isn't finite and rising. A trim outside 0 to 49 panics, so check a user's with `Trim.of`. |
| `departures(id, search)` | Lists a lap's departures by start, above before below. Fails with `UnknownLap`. |
| `check(lap, search)` | Lists them for a lap that hasn't been added. Like `judge`, it fails with `BadLap` or `DuplicateLap`. |
| `strays(search)` | Lists each lap that has departures, with its `id`, their `count` and its `largest` by area (the first, on a tie). The largest area comes first, and ties go to the lowest id. |
| `all_departures(search)` | Lists the same laps in the same order, each as a `Listing` with its `id` and all of its `departures`. They're just what `departures` gives it, but far faster than a call for each lap. |
| `picture(highlights, search)` | Returns a `Picture`, with `rgb` bytes, `color_at(x, y)` and an uncompressed `png()`. Highlights are optional, and each may have its own `color` and `thickness`. With a search, each shows only its lap's departures. Fails with `UnknownLap`. |
| `column(x)` | Returns a column's counters, from the bottom up. One lap is `lap_weight`, or 55,440. Like `color_at`, it panics outside the view. |
| `size()`, `has(id)` | Say which laps are there. |

**Samples** are F32s, so give distance or time from the start of the lap. They needn't be evenly spaced, but x can't go backward, and neither number can be infinite. A NaN is a dropout, and so is a step in x of more than `max_gap`. The overlay keeps what it drew, so you needn't keep the samples.

**Set `max_gap` to 1.5 times the largest step that you mean to join,** and never to the step itself. Stored samples are rounded, so a step can come out larger than intended, and then it's a dropout, with no warning. With a sample every 0.1 from 0 to 100, a `max_gap` of 0.1 leaves 377 of 1,920 columns empty, and 0.15 leaves none. Rounding changes a step by up to one part in 8 million of x, so that margin is safe while x is within 4 million steps of 0, which is 400 km at 0.1 m.

**Unusualness** is about how many columns a lap spent where no other lap went. Each pixel adds the lap's share of its column, divided by 1 + 16n, where the *other* laps have left n laps' weight there. It doesn't measure how far a lap strayed, as a search does, so a long run just outside the pack can outrank a short, wild one. And steep lines leave little weight in each pixel, so a steep path that only a few laps share still scores high, the more so in a taller picture. Leave room on the y axis beyond the usual values, since a value that's off the scale counts as being in the top or bottom row.

**A low score doesn't mean a clean lap.** Unusualness is exactly 0 when a lap has no data in the view, and only then. That happens if it's all dropouts, or wholly left or right of the view, as when a logger's distance wasn't reset. Such a lap is accepted, ranks last and has no departures, so look for a 0 from `ranking` or `judge`. And a score is a total over the columns where a lap has data, so a lap with little data also ranks low, whatever it did there.

**Limits.** The 32-bit counters hold 77,470 laps (`max_laps`), and a view can be up to 55,440 pixels each way. An overlay takes 4 bytes for each pixel, and a little over 2 for each column of each lap. A column where the lap is very steep, or has a dropout, takes 10 more for each piece of line.

## Thick highlights
A highlight's `thickness` is an odd number of pixels from 1 to 15, and is 1 unless you give it. Any other is ruled out by its type, and panics if the compiler can't see it, so check a user's with `Thickness.of`.

Each of the lap's pixels becomes a square of that size, centered on it, in the highlight's solid color. Squares are cut off at the picture's edges. A highlight covers all that a thinner one of its lap does, and later highlights cover earlier ones, so naming a lap twice gives it an outline:

    overlay.picture([
      Highlight { id: 3, color: colors.rgb(0, 0, 0), thickness: 7 },
      Highlight { id: 3, thickness: 3 },
    ])

**With a search,** the squares are centered only on the lap's pixels in its departures' columns. They may reach past a departure's ends, and past the stretch. A lap with no departures shows nothing.

**Dropouts stay open.** Squares reach into a dropout, so it looks narrower than it is. But those that would join its two sides are cut short, and the rest stay whole. So any break in a lap at a thickness of 1 is still there however often you name the lap, at whatever thicknesses. Another lap's highlight can cover it, though.

Where two pixels on opposite sides have squares that would touch, both stop before the middle one or two of the columns between them, or of the rows if they're more rows apart than columns. So the gap is upright in a level line, level in a steep one, and may slant or step in between. If a search hides one of the pixels, the other's square stops a column or a row clear of it.

## Finding departures
In each column, the **usual path** runs from the lowest row that the *other* laps reach there to the highest, once `trim` percent of them have been set aside on each side. A lap strays where it goes above or below that by more than the tolerance, and it can do both in one column. Where no other lap has data, it doesn't stray.

A `Departure` is a whole run of columns where a lap strays the same way. A column where it has no data ends the run.

| Field | What it is |
|-|-|
| `side` | `above` or `below`. |
| `start`, `end` | The x of its columns' outer edges. |
| `peak`, `peak_x` | Its greatest distance from the usual path, in y's units, and the middle of the first column with that distance. |
| `area` | Its distances added up, times a column's width. The tolerance isn't taken off them. |

For a report on a whole season, get every stray's departures in one call:

    for listing in overlay.all_departures(search) {
      for found in listing.departures { Console.print("lap {listing.id}: {found.side} at {found.peak_x}") }
    }

**Choosing a search:**
- **Tolerance.** Set it a little above the noise and sensor offsets that you don't care about, and to at least one row's height. The demo uses 3 bar. On a steep slope, a small shift in x is a large distance in y, so ordinary laps will still have some short departures. Ranking by area keeps those low.
- **Trim.** At 0, two laps with the same incident hide each other. So choose one that sets aside as many other laps as might share an incident. It's rounded down: among 60 laps, 1 sets none aside, 2 sets one aside and 6 sets three. Among thousands, start with 1. A larger trim narrows the path, so more ordinary laps stray.
- **Stretch.** Use one to rank the laps on a single corner. Only the columns that overlap it by more than a point are searched, so departures are cut at those columns' edges. One that's outside the view finds nothing.

**Distances are good to about a row,** since they're measured between pixels, and places to about a column. For finer answers, use a larger view or narrower axes. **They stop at the scale's ends,** since a value that's off the scale counts in the top or bottom row. So leave room on the y axis: if the pack runs in the bottom row, no lap can be below it.

## Speed
bench/main.stet adds 5,000 laps of some 9,000 samples to a 1920 by 1080 overlay, and then replaces 1,000 of them one at a time, with a ranking and a PNG after every twenty.

    stet build bench/main.stet -o tmp/bench && tmp/bench

These times are for one call, on a shared four-core Xeon with AVX-512, where they vary by up to half. With only AVX2, the run takes up to twice as long. It needs about 65 MB on top of the samples.

| View | `add_all` | `ranking` | `picture` | `png` | `judge` | `add` | `remove` |
|-|-|-|-|-|-|-|-|
| The whole 5 km | 71 ms | 6.3 ms | 1.2 ms | 0.7 ms | 32 µs | 25 µs | 17 µs |
| 300 m of it | 51 ms | 3.3 ms | 1.1 ms | 0.6 ms | 30 µs | 22 µs | 17 µs |

Each of those calls uses all cores, and gives the same answer on any number of them. The columns are split into bands that share nothing (band.stet). Many laps cross the same run of pixels in a column, so a ranking prices each short run once, and the laps look theirs up (roster.stet).

On the whole 5 km, `strays` takes about 60 ms, or 90 if the search finds millions of departures. `all_departures` takes about 130 ms for 1,247 strays, or 250 for those millions, which it has to hold at 48 bytes each. `departures`, `check` and a picture with a search take about 25 ms, since each works out the usual path afresh from all of the laps, whatever the stretch. That takes 640 bytes for each lap on each core. test/season.stet times a search on the demo's track, and test/report.stet times `all_departures`.

A picture with ten highlights of thickness 15 takes about 3 ms on the demo's track, or up to 200 ms if the laps are noise that fills the view. Keeping dropouts open is slow only for a cloud of separate dots: a highlight takes 40 ms if its lap has 100,000 of them, and half a second if it has a million.

## What's proved, and what's tested
**Proved,** of the fast code itself, for every view and every lap:
- Each lap adds exactly one lap's weight to each column where it has data, and nothing to any other, whether it comes by `add` or `add_all`. The pixels that get any of it differ by one unit at most.
- The counters are always the sum of the laps that are there. Adding or removing a lap leaves every other lap and its weight alone, so removing one restores the counters exactly.
- A column that lies wholly inside a dropout gets nothing. A lap has data in a column only if a sample is there, or the line between two joined samples passes through it.
- `Overlay` succeeds just when the view is valid, and `Search` just when its tolerance and stretch are. `add` and `add_all` succeed just when the laps are valid, their ids are new and different, and there's room. `judge` and `check` succeed just when the lap is valid and new, and `remove`, `departures` and `picture` just when the overlay has the laps that they name. A call that's refused changes nothing.
- A ranking lists each lap once, highest score first, and ties go to the lowest id.
- A lap never shapes the usual path that it's measured against. That's the range of rows that the other laps reach, less the trim. So its departures are exactly what `check` gives it once it has been removed.
- Every searched column where a lap strays is in exactly one of its departures on that side, and no other column is in any. Each departure is a whole run of those columns, and they're listed in order.
- `strays` lists just the laps that have departures, each once and in order, with its count and its largest.
- `all_departures` lists the same laps in the same order, each with exactly what `departures` gives it.

Those claims are in laps.stet, searching.stet, usual_path.stet, runs.stet and proved.stet. Their lemmas are in proofs/.

**Where the proofs stop:**
- **Pixels.** Where the columns' edges are, and which rows a line crosses, are only tested. So are the rules that a steep line's weight reaches all of its pixels, and that no line is drawn across a dropout inside a column.
- **Scores.** Every unusualness that `ranking` or `judge` gives is only tested, and so are the rules that it's 0 just for a lap with no data, and that a lap's own weight doesn't count in it. One step of the second rule is proved (band_costs.stet): in a band of 160 columns where fewer than 64 laps have data, that band's part of the score leaves the lap's own weight out.
- **Searches.** The proofs count in rows and columns. Whether that many rows is more than the tolerance, and which columns a stretch overlaps, are only tested. So are a departure's `peak`, `peak_x` and `area`, though the counts of pixels that they're worked out from are proved.
- **Pictures.** Colors, PNGs and highlights are only tested, including the rules that a lap's highlights keep its dropouts open, and that a thicker one covers a thinner. One step of thickening is proved (highlighting.stet): if the nearby pieces of line were found correctly, each square covers its own pixel and any smaller square of it, and stays within its thickness. Across a dropout, it touches no square of any size, and no hidden pixel. It's whole unless another piece is in its way, and is then cut just as described above. Finding the pieces, and merging and painting the squares, are only tested.
- **Refusals.** Which failure an overlay's refused call gives, and which lap and sample it names, are only tested.
- **Panics.** The proofs cover calls that return, and don't rule out a panic. Indexes, the counters' overflow and the order of the columns' edges are checked at run time.

**Tested** against two slow overlays that call none of the package's code:
- The model (model.tests) has the rules for drawing and searching in exact integers, for values up to 2^120 either way. It checks counters, scores and departures on views of up to three bands, and with enough laps to use the faster code for crowds. It checks every pixel of a highlight, across bands, after laps have been replaced, and at each thickness. It also checks that no mix of thicknesses joins a lap's pieces, with a search or without, and that each thickness covers the one before.
- The plain version (plain.tests) works in floats, so it takes any view and any samples, but it shares the fast code's rounding. Counters have to match exactly. Scores have to match to 14 digits, since their parts are added in another order.

Each lap in a crowd also has to score exactly what `judge` gives it once it has been removed. Pictures and files have to match plain versions that take one pixel or byte at a time (painting.tests and png.tests). departures.tests has worked examples of searches, and highlights.tests of thick highlights. The scripts in test/ run a season, its report, the limits above, and this page's example in a program of its own.
