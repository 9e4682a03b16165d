// Overlays thousands of telemetry traces as a density picture, and finds the laps that leave the
// usual path.

pub module

import colors { Color }
import parallel

import ./counters { Counters }
import ./footprint { Footprint }
import ./painting
import ./tracing
import ./view { Grid }

pub type Side = view.Side
pub type Axis = view.Axis
pub type View = view.View
pub type BadView = view.BadView
pub type Lap = tracing.Lap
pub type Flaw = tracing.Flaw
pub type BadLap = tracing.BadLap
pub type Picture = painting.Picture

// What one lap adds to each column where it has data.
pub const lap_weight: Int = view.lap_weight

// The most laps that an overlay's 32-bit counters can hold at once.
pub const max_laps: Int = counters.max_laps

pub data DuplicateLap { id: Int }
pub data UnknownLap { id: Int }
pub data Full {}

DuplicateLap is Shown {
  fn text(self) -> Text { "there's already a lap {@id}" }
}

UnknownLap is Shown {
  fn text(self) -> Text { "there's no lap {@id}" }
}

Full is Shown {
  fn text(self) -> Text { "an overlay can't hold more than {max_laps} laps" }
}

// Each lap's footprint is kept, so that removing it takes away just what it added.
pub type Overlay { grid: Grid, counters: Counters, footprints: Map<Int, Footprint> }

pub fn Overlay.new(shown: View) -> Overlay fails BadView {
  Overlay { grid: Grid(shown), counters: Counters(shown.width, shown.height), footprints: Map() }
}

// The number of laps.
pub fn Overlay.size(self) -> Size { @footprints.size }

pub fn Overlay.has(self, id: Int) -> Bool { @footprints.has(id) }

// Returns a column's counters, from the bottom row up.
pub fn Overlay.column(self, column: Int) -> [u32] {
  require 0 <= column < @counters.width

  @counters.column(column)
}

fn footprint_of(grid: Grid, lap: Lap) -> Footprint fails BadLap {
  Footprint.of(tracing.spans_of(grid, lap))
}

// Draws a lap into the counters. If it's refused, nothing changes.
pub fn Overlay.add(edit self, lap: Lap) fails BadLap | DuplicateLap | Full {
  claim if fails { identical(self, old self) }
  claim if succeeds { @has(lap.id) and @size() == old @size() + 1 }

  if @has(lap.id) { fail DuplicateLap { id: lap.id } }
  if @size() >= max_laps { fail Full {} }
  drawn = footprint_of(@grid, lap)
  @counters.add(drawn)
  @footprints[lap.id] = drawn
}

// Adds many laps, on all cores. If any of them is refused, none is added.
pub fn Overlay.add_all(edit self, batch: [Lap]) fails BadLap | DuplicateLap | Full {
  claim if fails { identical(self, old self) }

  var ids = Set<Int>()
  for lap in batch {
    if @has(lap.id) or ids.has(lap.id) { fail DuplicateLap { id: lap.id } }
    ids.add(lap.id)
  }

  if @size() + batch.size > max_laps { fail Full {} }
  drawn = parallel.map(batch, lap => footprint_of(@grid, lap))
  @counters.add_all(drawn)
  for at, each in take drawn { @footprints[batch[at].id] = each }
}

// Leaves the counters exactly as if the lap had never been added.
pub fn Overlay.remove(edit self, id: Int) fails UnknownLap {
  claim fails == not (old self).has(id)
  claim if fails { identical(self, old self) }
  claim not @has(id)

  drawn = @footprints.swap_remove(id) else fail UnknownLap { id }
  @counters.remove(drawn)
}

// `unusualness` is about how many columns the lap spent where no other lap went. Each pixel adds
// the lap's share of its column, divided by 1 + 16n, where other laps have left n laps' weight
// there.
pub data Score { id: Int, unusualness: F64 }

// Judges each lap against all of the others, and lists the most unusual first. Ties go by id.
pub fn Overlay.ranking(self) -> List<Score> {
  var scores = parallel.filled_by(@size(), at => {
    unusualness = @counters.unusualness(@footprints.value_at(at), is_added: true)
    Score { id: @footprints.key_at(at), unusualness }
  })

  scores.sort_by(score => (-score.unusualness, score.id))
  scores
}

// Returns the unusualness that a lap would have if it were added now. A lap that's already there is
// refused, since it would be compared with itself.
pub fn Overlay.judge(self, lap: Lap) -> F64 fails BadLap | DuplicateLap {
  if @has(lap.id) { fail DuplicateLap { id: lap.id } }
  @counters.unusualness(footprint_of(@grid, lap), is_added: false)
}

// A lap to draw on top of the picture. The default is a cyan, which no density is painted in.
pub data Highlight { id: Int, color: Color = colors.rgb(64, 232, 255) }

// Paints the counters from violet, for the faintest, to white. Later highlights cover earlier ones.
pub fn Overlay.picture(self, highlights: [Highlight] = []) -> Picture fails UnknownLap {
  var painted = painting.paint(@counters)
  for highlight in highlights {
    drawn = @footprints.get(highlight.id) else fail UnknownLap { id: highlight.id }
    painting.highlight(edit painted, drawn, highlight.color)
  }

  painted
}
