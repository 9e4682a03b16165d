# Notes

## Open questions
None.

## Rules that must always hold
1. Every lap adds exactly the same weight to each column where it has data, however steep it is there, and nothing to any other column. That weight goes only to the pixels that it crosses, and they share it evenly.
2. Removing a lap leaves the counters exactly as if it had never been added.
3. A dropout is never bridged by a line, even when it's narrower than a column. Nor do a lap's own highlights, in any number, at any thicknesses and in any order, join two of its pieces, or touch another piece that a search hides.
4. A lap is never judged against itself. Its own weight doesn't count in its unusualness, and its departures are exactly what it would be given if removed and then checked.
5. Unusualness is exactly 0 when a lap has no data in the view, and only then.
6. Every searched column where a lap strays is in exactly one of its departures on that side, and no other column is in any. They're the same whether they're asked for alone or with every lap's.
7. At a thickness of 1, a highlight covers just its lap's pixels, in the columns that a search doesn't hide. With the same search, or none, a thicker one covers every pixel that a thinner one does, and changes no pixel outside its squares.
8. A call that's refused changes nothing, and neither does a search.

## Other rules
These are the ones that neither SPEC.md nor README.md gives.

**Drawing**
- In a column, a line crosses every row from its lowest point to its highest, counting where it meets both of the column's edges.
- A sample on the edge between two pixels belongs to the one on the right, or above. The view includes its own right and top edges.
- Where a line meets a column's edge is worked out in F64, from the nearer sample. So a huge value, such as a logger's placeholder, doesn't move its neighbors. But between samples, a line through the very corner of a pixel may be rounded into the row below, and one whose ends are both some 10^15 pixels away can be off by whole rows.
- A line is cut off at the view's left and right sides. Samples beyond them are still checked, and still steer the line to the edge.
- The step between two samples is rounded to an F32 before it's compared with `max_gap`. That has no default, since a wrong guess would bridge real dropouts.
- A sample with a NaN in it is never refused, even if its other number is infinite or goes backward.
- A sample with a dropout on each side is drawn as one pixel.
- The pieces of line on each side of a dropout share one column's weight, and a pixel that's crossed twice gets one share. Weight that doesn't divide evenly goes to the lowest of the pixels, one unit each.

**Scores and searches**
- A score is good to about 7 digits, so laps on different paths that should tie may be ordered by rounding. Areas are added up in whole pixels, so equal ones always tie.
- If a search's tolerance and stretch are both bad, its failure names the tolerance. A stretch that's outside the view is accepted, and finds nothing.
- A tolerance, a stretch and a departure's numbers are F64s. The distance that's compared with the tolerance is just the one that's reported, so a tolerance of a departure's own peak hides it. Its start and end, used as a stretch, select just its columns.

**Pictures**
- Colors are relative to the picture that they're in: its heaviest pixel is white, and any weight at all shows against the background. Nothing is blurred, since that would fill in dropouts.
- A highlight is opaque, whatever its color's alpha.
- A lap's pixels that touch, even at a corner, are one piece, so only a dropout parts two pieces. A dropout that's too small to part them at a thickness of 1 doesn't show at any other.
