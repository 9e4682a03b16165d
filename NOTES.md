# Notes

## Open questions
- **What is a dropout?** The spec doesn't say how one looks. Here it's a sample with a NaN in it, or two neighboring samples further apart than the view's `max_gap`. That has no default, since a wrong guess would bridge real dropouts.
- **Is a value off the scale still data?** Here it is. It's drawn in the top or bottom row, so that its column still gets the lap's whole weight. But if the pack runs in that row, the ranking can't see a lap leave it: on an axis from 0, a lap at -50 scores just what those at 0 do. The alternative is a hidden row above and below, for scoring.
- **Is "how much a lap travels" a total or an average?** Here it's a total, so a scrap of a lap doesn't outrank a long excursion. A lap that's mostly missing therefore ranks low.
- **Is a pixel "rarely visited" if it has little weight, or if few laps cross it?** Here it goes by weight, as the picture does. Steep lines leave little in each pixel, so a steep path scores high until many laps share it, and the picture's height can change the ranking. Ten identical laps that zigzag over most of a view 600 columns wide each score 57 with 17 rows, and 517 with 1,080. A lap that's alone in 201 columns scores 201 in both. The alternative is to count laps in each pixel too, which takes a second set of counters.

## Rules that must always hold
1. Every lap adds exactly the same weight to each column where it has data, however steep it is there, and nothing to any other column.
2. A lap's weight goes only to the pixels that it crosses, and they share it evenly.
3. Removing a lap leaves the counters exactly as if it had never been added.
4. A dropout is never bridged by a line, even when it's narrower than a column.
5. A lap's own weight doesn't count when judging how unusual it is.
6. A call that's refused changes nothing.

## Other rules
- In a column, a line crosses every row from its lowest point to its highest, counting where it meets both of the column's edges.
- A sample on the edge between two pixels belongs to the one on the right, or above. The view includes its own right and top edges.
- Where a line meets a column's edge is worked out in F64, from the nearer sample. So a huge value, such as a logger's placeholder, doesn't move its neighbors. But between samples, a line through the very corner of a pixel may be rounded into the row below, and one whose ends are both some 10^15 pixels away can be off by whole rows.
- A line is cut off at the view's left and right sides. Samples beyond them are still checked, and still steer the line to the edge.
- The step between two samples is rounded to an F32 before it's compared with `max_gap`. A step of exactly `max_gap` is joined.
- A sample with a NaN in it is never refused, even if its other number is infinite or goes backward.
- A sample with a dropout on each side is drawn as one pixel.
- The pieces of line on each side of a dropout share one column's weight, and a pixel that's crossed twice gets one share.
- Weight that doesn't divide evenly goes to the lowest of the pixels, one unit each.
- A lap with no data in the view is accepted. It adds nothing, and its unusualness is 0.
- Laps with the same score are ranked by id, lowest first. A score is good to about 7 digits, so laps on different paths that should tie may be ordered by rounding.
- Colors are relative to the picture that they're in: its heaviest pixel is white, and any weight at all shows against the background. Nothing is blurred, since that would fill in dropouts.
- A highlight is opaque, whatever its color's alpha.
