# Notes

## Open questions
None.

## Rules that must always hold
1. Every lap adds exactly the same weight to each column where it has data, however steep it is there, and nothing to any other column.
2. A lap's weight goes only to the pixels that it crosses, and they share it evenly.
3. Removing a lap leaves the counters exactly as if it had never been added.
4. A dropout is never bridged by a line, even when it's narrower than a column. Nor do a lap's own highlights, in any number, at any thicknesses and in any order, join two of its pieces, or touch another piece that a search hides.
5. A lap's own weight doesn't count when judging how unusual it is.
6. A call that's refused changes nothing, and neither does a search.
7. Every searched column where a lap strays is in exactly one of its departures on that side, and no other column is in any.
8. A lap never shapes the path that it's measured against: its departures are exactly what it would be given if removed and then checked.
9. At a thickness of 1, a highlight covers just its lap's pixels, in the columns that it shows.
10. With the same search, or none, a thicker highlight covers every pixel that a thinner one does, and changes no pixel outside its squares.
11. A lap's departures are the same, whether they're asked for alone or with every lap's.
12. Unusualness is exactly 0 when a lap has no data in the view, and only then.

## Other rules
- A dropout is a sample with a NaN in it, or a step of more than `max_gap`. That has no default, since a wrong guess would bridge real dropouts.
- A value off the scale counts in the edge row. So if the pack runs in that row, neither a score nor a search sees a lap leave the scale there.
- Unusualness goes by weight, and not by how many laps cross a pixel, so the picture's height can change the ranking.
- In a column, a line crosses every row from its lowest point to its highest, counting where it meets both of the column's edges.
- A sample on the edge between two pixels belongs to the one on the right, or above. The view includes its own right and top edges.
- Where a line meets a column's edge is worked out in F64, from the nearer sample. So a huge value, such as a logger's placeholder, doesn't move its neighbors. But between samples, a line through the very corner of a pixel may be rounded into the row below, and one whose ends are both some 10^15 pixels away can be off by whole rows.
- A line is cut off at the view's left and right sides. Samples beyond them are still checked, and still steer the line to the edge.
- The step between two samples is rounded to an F32 before it's compared with `max_gap`. A step of exactly `max_gap` is joined.
- A sample with a NaN in it is never refused, even if its other number is infinite or goes backward.
- A sample with a dropout on each side is drawn as one pixel.
- The pieces of line on each side of a dropout share one column's weight, and a pixel that's crossed twice gets one share.
- Weight that doesn't divide evenly goes to the lowest of the pixels, one unit each.
- Laps with the same score are ranked by id, lowest first. A score is good to about 7 digits, so laps on different paths that should tie may be ordered by rounding.
- Colors are relative to the picture that they're in: its heaviest pixel is white, and any weight at all shows against the background. Nothing is blurred, since that would fill in dropouts.
- A highlight is opaque, whatever its color's alpha.
- In a column, a lap's top and bottom are the highest and lowest rows where it has weight. Of the n other laps with data there, n × trim / 100 (rounded down) of the highest tops are set aside, and the highest left is the ceiling. The floor is the same, from the bottoms. Where n is 0, the lap doesn't stray.
- A lap strays where its top is above the ceiling, or its bottom below the floor, by more than the tolerance. A departure is a whole run of columns where it strays the same way. A column where it has no data ends the run, and so does the end of the stretch.
- A search is refused if its tolerance is negative or not finite, or its stretch isn't finite and rising. If both are bad, it names the tolerance. A trim outside 0 to 49 is ruled out by its type, as a view's width is.
- Departures are listed by start, above before below. Laps are ranked by their largest departure's area, then by id. Areas are added up in whole pixels, so equal ones always tie.
- A tolerance, a stretch and a departure's numbers are F64s. The distance that's compared with the tolerance is just the one that's reported, so a tolerance of a departure's own peak hides it. Its start and end, used as a stretch, select just its columns.
- With a search, a highlight shows all of the lap's pixels in its departures' columns, including those that are inside the usual path.
- A highlight's thickness is odd, from 1 to 15, and any other is ruled out by its type. Each pixel that it shows becomes a square of that size, which is cut off at the picture's edges, but not at the ends of the lap, a departure or the stretch.
- A lap's pixels that touch, even at a corner, are one piece, so only a dropout parts two pieces. A dropout that's too small to part them at a thickness of 1 doesn't show at any other.
- A square is cut short just where it would touch the square of a pixel in another piece. Each stops before the middle one or two of the columns between their pixels, or of the rows if the pixels are more rows apart than columns. That goes for each such pair of pixels, so a square can be cut on several sides, and a cut is in the same place at every thickness. If a search hides the other pixel, the square is cut only if it would touch that pixel itself, and stops one column or row clear of it.
