# Notes

## Open questions
- **What is a dropout?** The spec doesn't say how one looks. Here it's a sample with a NaN in it, or two neighboring samples further apart than the view's `max_gap`. That has no default, since a wrong guess would bridge real dropouts.
- **Is a value off the scale still data?** Here it is. It's drawn in the top or bottom row, so that its column still gets the lap's whole weight.
- **Is "how much a lap travels" a total or an average?** Here it's a total, so a scrap of a lap doesn't outrank a long excursion. A lap that's mostly missing therefore ranks low.

## Rules that must always hold
1. Every lap adds exactly the same weight to each column where it has data, however steep it is there, and nothing to any other column.
2. A lap's weight goes only to the pixels that it crosses, and they share it evenly.
3. Removing a lap leaves the counters exactly as if it had never been added.
4. A dropout is never bridged by a line, even when it's narrower than a column.
5. A lap's own weight doesn't count when judging how unusual it is.
6. A call that's refused changes nothing.
