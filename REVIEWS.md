# Reviews

## 2027-01-08, at b87f7a0
**No bug found.** I tried these from a separate program that imports the package:
- 2,456 random overlays, against a model in exact fractions that I wrote from NOTES.md. They had dropouts, repeated x, huge values, odd axes, removals, and up to 236 laps. I compared counters, scores, departures, strays and highlights at every thickness. Five runs differed, only by the rounding at corners that NOTES.md allows (question 6).
- Refusals, ties, the same lap twice, `add` against `add_all` in another order, and one core against four.
- 77,470 laps at 1920 by 1080, a view of 55,440 each way (not painted), a PNG of 4.3 GB, and 54 PNGs that end near the edge of a block or a chunk.

### For the owner to decide
README.md or NOTES.md allows each of these, but each could hurt a user. Unless one says otherwise, the view is 10 by 20, with x from 0 to 100, y from 0 to 40 and a `max_gap` of 400, and a search has a tolerance and a trim of 0.

1. **Should a value off the scale go unnoticed?** Two laps are level at 0, and a third at -9,999. All three score 0.303, and none strays. Braking traces rest at 0, and README.md's example starts its axis there.
2. **Should a lap with many dropouts stay a hairline when it's thickened?** In a view of 40 by 40 with both axes from 0 to 40, take (0.5, 0.5), (1.5, 1.5) and so on to 39.5, with every second y a NaN. At a thickness of 3 it covers 62 pixels, nearly all in slivers one pixel wide, where the ticket's squares would cover 156. A thicker highlight can also lose pixels. In a view of 40 by 44, with one unit to a pixel, (17.5, 1), (20, 21), a NaN, (20.5, 25), (22.5, 41) covers rows 24 and 25 of column 19 at 3, but not at 15. Both belong to the open question in NOTES.md.
3. **Should a dropout lower a lap's rank?** Beside laps level at 9, 11 and 13, lap 4 is level at 23 with no data in column 4, and lap 5 is at 1 until x = 69, and then at 11. `strays` puts lap 5 first, with an area of 560, since lap 4's 900 is split into 500 and 400. Unusualness also ranks a lap low if most of it is missing.
4. **Should a search miss these laps?** With two laps level at 1 and two at 39, one at 21 has the highest score there can be, but no departure. And beside laps at 9, 11 and 13, a lap at 31 that's added under two ids has none either, and ranks last.
5. **Should a `max_gap` that equals the step lose data without a warning?** A level lap with a sample every 0.1 and a `max_gap` of 0.1 leaves 377 of 1,920 columns empty, as some steps round up.
6. **Is this much rounding acceptable?** In a view of 600 by 600 with both axes from 0 to 100, add the line y = x three times, as 2, 3 and 101 evenly spaced samples. They score 49, 37 and 57, and have 41, 0 and 42 departures. And with 12 columns from 0 to 1.2, the stretch 0.3 to 0.6 finds a departure that starts at 0.2, since an axis is in F32s and a stretch in F64s.
7. **Should the picture's height change a score?** Ten equal laps that step from 1 to 39 at x = 45 each score 0.18 with 20 rows, and 0.94 with 1,080.
8. **Should a dropout of nearly two columns show?** A level lap with no data from x = 41 to 59 has the same counters as a whole one, and so the same picture.
9. **Does the ticket's one second apply to every lap?** At 1920 by 1080, ten highlights at 15 took 0.7 s for a lap of 100,000 unjoined random samples, and 7 s for a million. With a full-height line in every sixth column and dots between, they took 1.8 s and 12 s. Laps of 9,000 samples took 0.3 s at most.

## 2027-01-08, at 5dd32b5
**One bug found.** I looked where the review above didn't, again from a separate program:
- Outlines, at every pair of thicknesses, over dropouts of 0 to 8 columns whose sides are 0 to 17 rows apart.
- 600 random overlays against a model of my own, in floats. They had up to 55,440 rows, up to 5,000 samples in a column, axes at the limits of an F32's precision, extreme ids, rounds of adding and removing hundreds of laps, and a copy kept while the original changed. Counters, scores, `judge`, `check` and `strays` all matched. The colors followed NOTES.md, and each PNG was that of a fresh overlay with the same laps. The usual, `--no-avx512` and `--dev` builds agreed exactly.
- 24 callers sharing one overlay through `parallel.map` and `tasks.map`, and a million replacements in an overlay of 100 laps. The answers were unchanged, and memory stayed at about 30 MB.

### Bug: an outlined highlight bridges a dropout
**Input.** The view is 10 by 20, with x from 0 to 100, y from 0 to 40 and a `max_gap` of 400. Lap 1 is (0, 11), (35, 11), (45, NaN), (55, 19), (100, 19), so it has no data in column 4. Give it README.md's outline:

    overlay.picture([
      Highlight { id: 1, color: colors.rgb(0, 0, 0), thickness: 7 },
      Highlight { id: 1, thickness: 3 },
    ])

**The right answer** has two pieces that don't touch. NOTES.md's rule 4 says that thickening a highlight never bridges a dropout. README.md recommends this outline, and says that "any break in a lap at a thickness of 1 is there at every thickness".

**What it did.** Each highlight alone leaves two pieces, but together they make one, and rows 6 and 8 are painted from edge to edge. Here `#` is the highlight at 7, and `o` is the thinner one:

    row  at 1         at 3         at 7         7, then 3
     12  ..........   ..........   .....#####   .....#####
     11  ..........   ..........   .....#####   .....#####
     10  ..........   ....oooooo   .....#####   ....oooooo
      9  .....ooooo   ....oooooo   .....#####   ....oooooo
      8  ..........   ....oooooo   ####.#####   ####oooooo
      7  ..........   ..........   ####.#####   ####.#####
      6  ..........   ooooo.....   ####.#####   ooooo#####
      5  oooo......   ooooo.....   ####......   ooooo.....
      4  ..........   ooooo.....   ####......   ooooo.....
      3  ..........   ..........   ####......   ####......
      2  ..........   ..........   ####......   ####......

**How far it goes.** All 21 pairs of different thicknesses from 3 up bridged some dropout, and no pair with a 1 did. The widest was 8 empty columns, with sides 12 rows apart, at 13 and 11. It happens with a search too, and on ordinary data: in the demo's view, I gave the demo's lap 1 a dropout of 3 m, starting in turn at each 10 m from 150 to 570. The outline above bridged 11 of those 43, such as the one at 260. Only the picture is wrong, and the inner color's two pieces still don't touch each other.

### For the owner to decide
README.md or NOTES.md allows each of these. The last two use the bug's view.

10. **Should listing every stray's departures take minutes?** Take 5,000 laps from bench/track.stet at 1920 by 1080, with x from 0 to 5,000, y from -6 to 150 and a `max_gap` of 5. At a tolerance of 3 and a trim of 1, `strays` lists 1,248 laps in 0.1 s. Calling `departures` for each, as the demo does for its top five, took 57 s. At a trim of 5 there are 3,829, and it took 171 s. No other call lists them all.
11. **Should one lap's dropout split another's departure?** Of 101 level laps, two are at 31 and the rest at 11. At a tolerance of 2 and a trim of 1, a lap at 31 has one departure, of area 2,000. If one of the laps at 11 has no data in column 4, the trim rounds down to no laps there, and that becomes two, of 800 and 1,000.
12. **Should a lap that's wholly outside the view pass without a warning?** Beside laps level at 9, 11 and 13, add (5000, 35), (5100, 35), as from a logger whose distance wasn't reset. It's accepted, scores 0 and has no departures, so it looks like the most ordinary lap of all.
