# laps
This is a Stet package for looking at thousands of laps of telemetry at once. It overlays their traces as a glowing density picture, finds the laps that leave the usual path, and says where, which way and how far.

Each lap adds one fixed weight to each column where it has data, shared evenly among the pixels that it crosses there. So a steep line leaves no more ink than a flat one, and the picture shows where laps really go.

## Getting started
Add the package to a program with `stet add PATH/TO/laps race/laps`. This example saves a file, so add the line `may edit laps.png` under `limits` in the program's package.stet. Then put this in src/main.stet, and run it with `stet run`.

```stet
import io
import race/laps { Axis, Highlight, Lap, Overlay, Search, View }

fn main() {
  var overlay = Overlay(View {
    width: 600,
    height: 200,
    x: Axis { from: 0.0, to: 300.0 },  // These are meters.
    y: Axis { from: -10.0, to: 120.0 },  // These are bar. Leave room beyond the usual values.
    max_gap: 90.0,  // Samples further apart aren't joined. Use 1.5 times the largest step.
  })

  // A NaN is a dropout, and no line is drawn across it.
  meters: List<F32> = [0.0, 60.0, 120.0, 180.0, 240.0, 300.0]
  overlay.add(Lap { id: 1, xs: meters, ys: [0.0, 0.0, 100.0, 60.0, 0.0, 0.0] })
  overlay.add(Lap { id: 2, xs: meters, ys: [0.0, 0.0, 100.0, F32.nan(), 0.0, 0.0] })
  overlay.add(Lap { id: 3, xs: meters, ys: [0.0, 70.0, 80.0, 40.0, 20.0, 0.0] })

  oddest = overlay.ranking()[0]
  Console.print("lap {oddest.id} is the most unusual")
  io.save("laps.png", overlay.picture([Highlight { id: oddest.id, thickness: 3 }]).png())

  for found in overlay.departures(oddest.id, Search(tolerance: 3.0, trim: 0)) {
    (start, end, peak) = (found.start.round(), found.end.round(), found.peak.round())
    Console.print("{found.side} from {start} to {end} m, by {peak} bar")
  }
}
```

It draws the laps in laps.png, with lap 3 in cyan, and prints where that lap braked early, softly and for too long:

```text
lap 3 is the most unusual
above from 3 to 105 m, by 70 bar
below from 109 to 206 m, by 20 bar
above from 215 to 292 m, by 20 bar
```

For a larger picture, run the demo from this folder. It draws a thousand made-up laps, finds the three that had an incident, and says where they strayed.

    stet build demo/main.stet -o tmp/demo && tmp/demo

## The calls
| Call | What it does |
|-|-|
| `Overlay(view)` | Makes an empty overlay. |
| `add(lap)` | Draws a lap. The overlay keeps what it drew, so you needn't keep the samples. |
| `add_all(laps)` | Draws many laps much faster, or none if one is refused. |
| `remove(id)` | Takes away exactly what that lap added. |
| `ranking()` | Lists each lap's `id` and `unusualness`, most unusual first. Ties go to the lowest id. |
| `judge(lap)` | Returns the unusualness of a lap that hasn't been added. |
| `Search(tolerance, trim, stretch)` | Says what counts as a departure from the usual path. The stretch is optional. |
| `departures(id, search)` | Lists a lap's departures by start, above before below. |
| `check(lap, search)` | Lists the departures of a lap that hasn't been added. |
| `strays(search)` | Lists each lap that has departures, with its `id`, their `count` and its `largest` by area (the first, on a tie). The largest area comes first, and ties go to the lowest id. |
| `all_departures(search)` | Lists the same laps in the same order, each with its `id` and all of its `departures`. It's far faster than a call for each lap. |
| `picture(highlights, search)` | Returns a `Picture`, with `rgb` bytes, `color_at(x, y)` and an uncompressed `png()`. Both arguments are optional. |
| `column(x)` | Returns a column's counters, from the bottom up. One lap adds `lap_weight`, which is 55,440. |
| `size()`, `has(id)` | Say how many laps there are, and whether one is there. |

## What's proved, and what's only tested
These rules are proved of the real code, for every view and every lap:
- Each lap adds exactly one lap's weight to each column where it has data, and nothing to any other. The pixels that get any of it differ by one unit at most.
- The counters are always the sum of the laps that are there, so removing a lap restores them exactly.
- A column that lies wholly inside a dropout gets nothing.
- A call succeeds just when its view, search, laps and ids are valid and there's room. One that's refused changes nothing.
- A ranking lists each lap once, highest score first, and ties go to the lowest id.
- A lap never shapes the usual path that it's measured against, so its departures are exactly what `check` gives it once it has been removed.
- Every searched column where a lap strays is in exactly one of its departures on that side, and no other column is in any. Each departure is a whole run of those columns, and they're listed in order.
- `strays` lists just the laps that have departures, each once and in order, with its count and its largest. `all_departures` lists the same laps in the same order, each with exactly what `departures` gives it.

The rest is only tested. That includes which pixels a line crosses, the scores themselves, a departure's measurements, and everything in a picture. [Where the proofs stop](#where-the-proofs-stop) has the details.

## The fine print
### Samples and dropouts
Samples are F32s, so give distance or time from the start of the lap. They needn't be evenly spaced, but x can't go backward, and neither number can be infinite. A sample with a NaN is a dropout, and so is a step in x of more than `max_gap`. A dropout that leaves data in every column doesn't show in a level line, so use more columns to see short ones.

Set `max_gap` to 1.5 times the largest step that you mean to join, and never to the step itself, since rounding can make a step larger and so a dropout. With a sample every 0.1 from 0 to 100, a `max_gap` of 0.1 leaves 377 of 1,920 columns empty, and 0.15 leaves none. That margin is safe while x is within 4 million steps of 0.

Leave room on the y axis, since a value that's off the scale counts as being in the top or bottom row. If the pack runs in that row, neither a score nor a search sees a lap leave the scale there.

### Unusualness
Unusualness is about how many columns a lap spent where no other lap went. Each pixel adds the lap's share of its column, divided by 1 + 16n, where the *other* laps have left n laps' weight there. It doesn't measure distance, so a long run just outside the pack can outrank a short, wild one. Steep lines leave little weight in each pixel, so a steep path that few laps share still scores high, and the picture's height can change the ranking.

A low score doesn't mean a clean lap, since a lap with little data ranks low whatever it did. A score is exactly 0 just when the lap has no data in the view, as when a logger's distance wasn't reset. Such a lap is accepted, ranks last and has no departures, so look for a 0.

### Departures
In each column, the usual path runs from the lowest row that the *other* laps reach to the highest, once `trim` percent of those with data there have been set aside on each side. A lap strays where it goes above or below that by more than the tolerance, and it can do both in one column. It doesn't stray where no other lap has data. A lap that runs between two packs is inside the path, so it has no departure even if it ranks first.

A `Departure` is a whole run of columns where a lap strays the same way. A column where it has no data ends the run. Distances are good to about a row and stop at the scale's ends, and places are good to about a column.

| Field | What it is |
|-|-|
| `side` | It's `above` or `below`. |
| `start`, `end` | These are the x of its columns' outer edges. |
| `peak`, `peak_x` | These are its greatest distance from the path, in y's units, and the middle of the first column with that distance. |
| `area` | This is its distances added up, times a column's width. The tolerance isn't taken off them. |

- **Set the tolerance** a little above the noise that you don't care about, and to at least one row's height. On a steep slope, a small shift in x is a large distance in y, so ordinary laps still have some short departures. Ranking by area keeps those low.
- **Choose a trim** that sets aside as many laps as might share an incident, since at 0 two such laps hide each other. It's rounded down: among 60 laps, 1 sets none aside and 2 sets one aside. That's done in each column, so one lap's dropout can split another's departure. Among thousands of laps, start with 1, since a larger trim makes more ordinary laps stray.
- **Give a `Stretch { from, to }`** of x to rank the laps on one corner. Only the columns that overlap it by more than a point are searched, so departures are cut at those columns' edges.

### Highlights
A `Highlight` draws a lap on top of the picture in a solid `color`. Each of the lap's pixels becomes a square that's `thickness` across, centered on it and cut off at the picture's edges. The thickness is an odd number from 1 to 15, and is 1 unless you give it. Later highlights cover earlier ones, so naming a lap twice gives it an outline:

    overlay.picture([
      Highlight { id: 3, color: colors.rgb(0, 0, 0), thickness: 7 },
      Highlight { id: 3, thickness: 3 },
    ])

With a search, a highlight shows all of the lap's pixels in its departures' columns, and hides the rest. Squares may reach past the ends of a lap, a departure or the stretch.

Squares reach into a dropout too, but a lap's own highlights never close it. Another lap's can cover it. Wherever two pixels on opposite sides have squares that would touch, both stop before the middle one or two of the columns between them, or of the rows if they're more rows apart than columns. So a gap may slant or step, and a cut is in the same place at every thickness. If a search hides one of the pixels, the other's square is cut only to stay a column or a row clear of it. No other square is cut short.

### Failures and limits
| Failure | When it happens |
|-|-|
| `BadView` | An axis isn't finite and rising, or `max_gap` is negative or NaN. |
| `BadLap` | A lap breaks the rules for samples, or hasn't one y for each x. |
| `DuplicateLap` | `add`, `add_all`, `judge` or `check` is given an id that's in use. |
| `UnknownLap` | `remove`, `departures` or `picture` is given an id that isn't. |
| `Full` | The overlay would have more than 77,470 laps (`max_laps`), which is all that its 32-bit counters hold. |
| `BadSearch` | The `tolerance` is negative or not finite, or the `stretch` isn't finite and rising. |

A view can be up to 55,440 pixels each way, and a trim is from 0 to 49. A size, a trim or a thickness that's out of range panics, so check a user's with `Side.of`, `Trim.of` or `Thickness.of`. `column` and `color_at` panic outside the view.

### Speed and memory
An overlay takes 4 bytes for each pixel, and a little over 2 for each column of each lap. A column where the lap is very steep, or has a dropout, takes 10 more for each piece of line. A search also takes 640 bytes for each lap on each core, and 48 for each departure that it returns.

These times are for one call, with 5,000 laps of some 9,000 samples in a 1920 by 1080 overlay. They're from a shared four-core Xeon with AVX-512, where they vary by up to half, and AVX2 takes up to twice as long. The calls use all cores, and give the same answer on any number of them.

| View | `add_all` | `ranking` | `picture` | `png` | `judge` | `add` | `remove` |
|-|-|-|-|-|-|-|-|
| The whole 5 km | 71 ms | 6.3 ms | 1.2 ms | 0.7 ms | 32 µs | 25 µs | 17 µs |
| 300 m of it | 51 ms | 3.3 ms | 1.1 ms | 0.6 ms | 30 µs | 22 µs | 17 µs |

To measure them, run `stet build bench/main.stet -o tmp/bench && tmp/bench`.

Each call that takes a search spends about 25 ms working out the usual path, whatever the stretch. `strays` takes 60 to 90 ms in all, and `all_departures` up to twice that. Ten highlights of thickness 15 take a few milliseconds, or up to 200 if the laps are noise. One of a cloud of a million separate dots takes half a second.

### Where the proofs stop
- **Pixels.** Where the columns' edges are, and which rows a line crosses, are only tested. So are the rules that a steep line's weight reaches all of its pixels, and that no line is drawn across a dropout inside a column.
- **Scores.** Every unusualness is only tested, and so are the rules that it's 0 just for a lap with no data, and that a lap's own weight doesn't count in it. One step of the second rule is proved: in a band of 160 columns where fewer than 64 laps have data, that band's part of the score leaves the lap's own weight out.
- **Searches.** The proofs count in rows and columns. Whether that many rows is more than the tolerance, and which columns a stretch overlaps, are only tested. So are a departure's `peak`, `peak_x` and `area`, though the counts of pixels that they come from are proved.
- **Pictures.** Colors, PNGs and highlights are only tested, including the rules that a lap's highlights keep its dropouts open, and that a thicker one covers a thinner. One step is proved: if the nearby pieces of line were found correctly, each square covers its own pixel and any smaller square of it, stays within its thickness, and is cut just as described above. Across a dropout, it touches no square of any size, and no hidden pixel.
- **Refusals.** Which failure an overlay's refused call gives, and which lap and sample it names, are only tested.
- **Panics.** The proofs cover calls that return, and don't rule out a panic. Indexes, the counters' overflow and the order of the columns' edges are checked at run time.

The tests compare the package with two slow overlays that call none of its code. The model (model.tests) works in exact integers, and checks counters, scores, departures and every pixel of a highlight. The plain version (plain.tests) takes any floats, but shares the package's rounding. Its counters have to match exactly, and its scores to 14 digits. Pictures and files have plain versions too. The scripts in test/ run a season, its report, the limits above and this page's example.

To check it all, run `stet prove` and then `stet test --scripts`. NOTES.md has the remaining small rules.

## A map of the code
laps.stet has the public calls and their claims. terms.stet defines the words that those claims use, proved.stet has the rules that span several calls, and the lemmas are in proofs/.

An overlay cuts its columns into bands of 160. They share nothing, so each can go to its own core, and bands.stet makes a change to all of them at once. These parts hold the laps:

    Overlay         laps.stet
      Register      register.stet   gives each lap's id a seat, a small number that all bands use
      Band          band.stet       there's one for each 160 columns
        Counters    counters.stet   holds the weight in each pixel
        Archive     archive.stet    keeps each lap's footprint, so that it can be taken away again
          Seating   seating.stet    finds a seat's place in the next two lists
          Roster    roster.stet     packs each lap's ribbon into two bytes for each column
          strokes                   hold the columns that are too steep or broken for a ribbon

A footprint is all that one lap adds to one band, and its ribbon has one short span of rows for each column.

- **To add a lap,** line.stet checks it, tracing.stet finds its pixels, and footprint.stet shares out its weight. A large batch is drawn by tallying.stet.
- **To score one,** band_costs.stet adds up the prices that costs.stet puts on its pixels.
- **To search,** reach.stet finds each lap's top and bottom, usual_path.stet compares them, and runs.stet gathers the columns into departures.
- **To make a picture,** painting.stet colors the counters, highlighting.stet draws laps on top, and png.stet writes the file.

The tests share the laps in examples.tests, and the rigs in actions.tests and twins.tests.
