// Times a season of 5,000 laps, and then 1,000 that arrive one at a time, on the whole lap and on
// one braking zone. The times go to standard error. A checksum of every score and picture goes to
// standard output, so that two builds can be compared. The argument is the number of rounds.

import laps { Axis, Highlight, Lap, Overlay, View }
import parallel

import ./track

const season = 5000
const arrivals = 1000

type Stage = add_all | judge | add | remove | ranking | picture | png

type Tally { spent: Map<Stage, Duration> = Map(), checksum: u64 = 0 }

fn Tally.timed<T, E>(edit self, stage: Stage, work: fn() -> T fails E) -> T fails E {
  start = Clock.monotonic()
  outcome = work()
  @spent.get_or_insert(stage, 0s) += Clock.monotonic() - start
  outcome
}

fn Tally.note(edit self, answer: u64) {
  @checksum = (@checksum.rotate_left(23) ^ answer) *% 0x9e37_79b9_7f4a_7c15
}

fn publish(overlay: Overlay, edit tally: Tally) {
  ranking = tally.timed(:ranking, () => overlay.ranking())
  for score in ranking { tally.note(u64(score.id) ^ score.unusualness.bits()) }

  oddest = ranking.first_items(3).map(score => Highlight { id: score.id })
  picture = tally.timed(:picture, () => overlay.picture(oddest))
  file = tally.timed(:png, () => picture.png())

  // The file ends with its own checksum of the pixels.
  for byte in file.last_items(20) { tally.note(byte) }
}

fn run(x: Axis, all: [Lap], edit tally: Tally) {
  y = Axis { from: -6.0, to: 150.0 }
  var overlay = Overlay(View { width: 1920, height: 1080, x, y, max_gap: 5.0 })
  tally.timed(:add_all, () => overlay.add_all(all[..season]))
  publish(overlay, edit tally)
  for oldest, lap in all[season..] {
    unusualness = tally.timed(:judge, () => overlay.judge(lap))
    tally.note(unusualness.bits())
    tally.timed(:add, () => overlay.add(lap))
    tally.timed(:remove, () => overlay.remove(oldest))
    if oldest % 20 == 19 { publish(overlay, edit tally) }
  }
}

fn main() {
  rounds = Env.args().first()?.to_int() else 5
  traces = parallel.filled_by(season + arrivals, id => track.drive(id))
  all = List.filled_by(traces.size, id => Lap { id, xs: traces[id].meters, ys: traces[id].bar })
  Console.print("{all.sum(lap => lap.xs.size).with_commas()} samples")

  whole = Axis { from: 0.0, to: track.length }
  for (name, x) in [("whole", whole), ("zoomed", Axis { from: 2200.0, to: 2500.0 })] {
    var tally = Tally {}
    start = Clock.monotonic()
    for _ in 0..rounds { run(x, all, edit tally) }
    total = (Clock.monotonic() - start) / rounds
    stages = tally.spent.map((stage, spent) => "{stage.name} {in_ms(spent / rounds)}")
    Log.line("{name.pad_end(6)} {in_ms(total)} ms a round: {stages.join(", ")}")
    Console.print("{name} {tally.checksum.hex(16)}")
  }
}

fn in_ms(time: Duration) -> Text { (time.float_seconds() * 1000.0).to_fixed(1) }
