# Reviews

## 2027-01-08, at b87f7a0
**No bug found.** I tried these from a separate program that imports the package:
- 2,456 random overlays, against a model in exact fractions that I wrote from NOTES.md. They had dropouts, repeated x, huge values, odd axes, removals, and up to 236 laps. I compared counters, scores, departures, strays and highlights at every thickness. Five runs differed, only by the rounding at corners that NOTES.md allows (question 6).
- Refusals, ties, the same lap twice, `add` against `add_all` in another order, and one core against four.
- 77,470 laps at 1920 by 1080, a view of 55,440 each way (not painted), a PNG of 4.3 GB, and 54 PNGs that end near the edge of a block or a chunk.

### For the owner to decide
README.md or NOTES.md allows each of these, but each could hurt a user. Unless one says otherwise, the view is 10 by 20, with x from 0 to 100, y from 0 to 40 and a `max_gap` of 400, and a search has a tolerance and a trim of 0.

1. **Should a value off the scale go unnoticed?** Two laps are level at 0, and a third at -9,999. All three score 0.303, and none strays. Braking traces rest at 0, and README.md's example starts its axis there.
2. **Should a lap with many dropouts stay a hairline when it's thickened?** In a view of 40 by 40 with both axes from 0 to 40, take (0.5, 0.5), (1.5, 1.5) and so on to 39.5, with every second y a NaN. At a thickness of 3 it covers 62 pixels, nearly all in slivers one pixel wide, where the ticket's squares would cover 156. A thicker highlight can also lose pixels. In a view of 40 by 44, with one unit to a pixel, (17.5, 1), (20, 21), a NaN, (20.5, 25), (22.5, 41) covers rows 24 and 25 of column 19 at 3, but not at 15. Both belong to the open question in NOTES.md.
3. **Should a dropout lower a lap's rank?** Beside laps level at 9, 11 and 13, lap 4 is level at 23 with no data in column 4, and lap 5 is at 1 until x = 69, and then at 11. `strays` puts lap 5 first, with an area of 560, since lap 4's 900 is split into 500 and 400. Unusualness also ranks a lap low if most of it is missing.
4. **Should a search miss these laps?** With two laps level at 1 and two at 39, one at 21 has the highest score there can be, but no departure. And beside laps at 9, 11 and 13, a lap at 31 that's added under two ids has none either, and ranks last.
5. **Should a `max_gap` that equals the step lose data without a warning?** A level lap with a sample every 0.1 and a `max_gap` of 0.1 leaves 377 of 1,920 columns empty, as some steps round up.
6. **Is this much rounding acceptable?** In a view of 600 by 600 with both axes from 0 to 100, add the line y = x three times, as 2, 3 and 101 evenly spaced samples. They score 49, 37 and 57, and have 41, 0 and 42 departures. And with 12 columns from 0 to 1.2, the stretch 0.3 to 0.6 finds a departure that starts at 0.2, since an axis is in F32s and a stretch in F64s.
7. **Should the picture's height change a score?** Ten equal laps that step from 1 to 39 at x = 45 each score 0.18 with 20 rows, and 0.94 with 1,080.
8. **Should a dropout of nearly two columns show?** A level lap with no data from x = 41 to 59 has the same counters as a whole one, and so the same picture.
9. **Does the ticket's one second apply to every lap?** At 1920 by 1080, ten highlights at 15 took 0.7 s for a lap of 100,000 unjoined random samples, and 7 s for a million. With a full-height line in every sixth column and dots between, they took 1.8 s and 12 s. Laps of 9,000 samples took 0.3 s at most.
