// A slow, plain version of the rules for drawing and searching, in exact integers. It calls none of
// the package's code.

import big
import random { Rng }

import ./line { Lap }
import ./reach { Direction }
import ./searching { Search }
import ./usual_path { Departure }
import ./view { Axis, Side, View }

pub const columns = 6
pub const rows = 17

// A pixel is this many units each way, so that samples often land on its edges and corners.
const pixel = 3
const max_gap = 7

pub const small_view = view_of(columns, rows)

// The model is exact on any view that this makes.
pub fn view_of(width: Side, height: Side) -> View {
  View {
    width,
    height,
    x: Axis { from: 0.0, to: F32(width * pixel) },
    y: Axis { from: 0.0, to: F32(height * pixel) },
    max_gap: F32(max_gap),
  }
}

// A generated lap starts left of the view, and can leave it on any side.
pub type Step = Int where 0 <= it <= 9
pub type Level = Int where -6 <= it <= 57

// A spike goes to 2^n or -2^n, like a logger's placeholder. These powers leave room in an i128.
pub type Power = Int where 0 <= it <= 120
pub type Sign = plus | minus

pub type Move = to(Step, Level) | stay(Level) | spike(Step, Sign, Power) | lose_y | lose_x

// A channel holds its own samples, where a Lap borrows them.
pub data Channel { xs: List<F32>, ys: List<F32> }

pub fn Channel.as_lap(self, id: Int) -> Lap { Lap { id, xs: @xs, ys: @ys } }

pub fn channel_of(moves: [Move]) -> Channel {
  var xs = List<F32>(), ys = List<F32>(), x = -4
  for move in moves {
    if move is :to(step, _) | :spike(step, _, _) { x += step }
    xs.push(if move is :lose_x { F32.nan() } else { F32(x) })
    ys.push(match move {
      :to(_, y) | :stay(y) => F32(y)
      :spike(_, :plus, power) => F32(2).powi(power)
      :spike(_, :minus, power) => -F32(2).powi(power)
      :lose_x => 0.0
      :lose_y => F32.nan()
    })
  }

  Channel { xs, ys }
}

// Makes up a lap in whole numbers, which starts a little left of a column. Its line may be level or
// steep, and its dropouts absent or many.
pub fn any_lap(edit rng: Rng, shown: View, column: Int, samples: Int) -> Channel {
  climb = [1, 6, 60, shown.height * pixel][rng.below(4)]
  loss = [0.0, 0.0, 0.05, 0.3][rng.below(4)]
  var lap = Channel { xs: [], ys: [] }
  var x = column * pixel - rng.below(24), y = rng.below(shown.height * pixel)
  for _ in 0..samples {
    x += if rng.chance(loss) { max_gap + 1 } else { rng.below(max_gap + 1) }
    y = (y + rng.below(2 * climb + 1) - climb).clamp(-pixel, (shown.height + 1) * pixel)
    lap.xs.push(if rng.chance(loss / 4.0) { F32.nan() } else { F32(x) })
    lap.ys.push(if rng.chance(loss) { F32.nan() } else { F32(y) })
  }

  lap
}

data Point { x: Int, y: i128 }

fn Channel.point(self, at: Int) -> Point? {
  y = try big.Integer.from_float(try @ys.get(at))
  Point { x: try (try @xs.get(at)).to_int(), y: try y.to_i128() }
}

// Returns the rows that the lap crosses in a column, from the bottom up.
pub fn Channel.rows_crossed(self, column: Int, shown: View = small_view) -> List<Int> {
  var crossed = Set<Int>()
  for at in 0..@xs.size {
    a = @point(at) else continue
    b = if @point(at + 1) is some(next) and next.x - a.x <= max_gap { next } else { a }
    crossed.extend(segment_rows(a, b, column, shown))
  }

  crossed.keys().sorted()
}

fn segment_rows(a: Point, b: Point, column: Int, shown: View) -> List<Int> {
  (left, right) = (column * pixel, (column + 1) * pixel)
  if b.x < left or a.x > right or (a.x == right and column < shown.width - 1) { return [] }

  ends = if a.x == b.x {
    [a.y.floor_div(pixel), b.y.floor_div(pixel)]
  } else {
    [row_at(a, b, max(a.x, left)), row_at(a, b, min(b.x, right))]
  }

  low = Int(min(ends[0], ends[1]).clamp(0, shown.height - 1))
  high = Int(max(ends[0], ends[1]).clamp(0, shown.height - 1))
  List.filled_by(high - low + 1, above => low + above)
}

fn row_at(a: Point, b: Point, x: Int) -> i128 {
  (a.y * (b.x - x) + b.y * (x - a.x)).floor_div((b.x - a.x) * pixel)
}

// The weight of one of the pixels that a lap crosses in a column, counting from the lowest.
fn share(place: Int, pixels: Int) -> Int { 55_440 / pixels + Int(place < 55_440 % pixels) }

// Returns the weight that the lap gives each row of one of the small view's columns.
pub fn Channel.weights(self, column: Int) -> List<Int> {
  var weights = List.filled(rows, 0)
  crossed = @rows_crossed(column)
  for place, row in crossed { weights[row] = share(place, crossed.size) }
  weights
}

pub fn Channel.unusualness(self, others: [Channel]) -> F64 {
  var total = 0.0
  for column in 0..columns {
    theirs = others.map(other => other.weights(column))
    for row, weight in @weights(column) {
      visits = F64(theirs.sum(weights => weights[row])) / 55_440.0
      total += F64(weight) / 55_440.0 / (1.0 + 16.0 * visits)
    }
  }

  total
}

data Visit { id: Int, weight: Int }

// A whole overlay, which has no counters. It lists the laps that visit each `(column, row)`.
pub type Overlay { shown: View, visits: Map<(Int, Int), List<Visit>> = Map() }

pub fn Overlay.new(shown: View) -> Overlay { Overlay { shown } }

pub fn Overlay.add(edit self, id: Int, lap: Channel) {
  for column in 0..@shown.width {
    crossed = lap.rows_crossed(column, @shown)
    for place, row in crossed {
      @visits.get_or_insert((column, row), [])
        .push(Visit { id, weight: share(place, crossed.size) })
    }
  }
}

pub fn Overlay.remove(edit self, id: Int) {
  for _, edit visits in @visits { visits.retain(visit => visit.id != id) }
}

// Returns the weight in each row of each column.
pub fn Overlay.weights(self) -> List<List<u32>> {
  var weights = List.filled(@shown.width, List.filled(@shown.height, u32(0)))
  for (column, row), visits in @visits {
    weights[column][row] = u32(visits.sum(visit => visit.weight))
  }

  weights
}

pub fn Overlay.pixels_of(self, id: Int) -> List<(Int, Int)> {
  @visits.filter((_, visits) => visits.any(visit => visit.id == id)).keys()
}

// Returns the unusualness of each lap that has data in the view.
pub fn Overlay.scores(self) -> Map<Int, F64> {
  var scores = Map<Int, F64>()
  for _, visits in @visits {
    for own in visits {
      others = F64(visits.sum(visit => if visit.id == own.id { 0 } else { visit.weight }))
      scores.get_or_insert(own.id, 0.0) += F64(own.weight) / (55_440.0 + 16.0 * others)
    }
  }

  scores
}

data Extent { bottom: Int, top: Int }

// Returns the lowest and highest row of each lap that has weight in a column.
fn Overlay.extents(self, column: Int) -> Map<Int, Extent> {
  var extents = Map<Int, Extent>()
  for row in 0..@shown.height {
    for visit in @visits.get((column, row)) else continue {
      extents.get_or_insert(visit.id, Extent { bottom: row, top: row }).top = row
    }
  }

  extents
}

// Returns how far a lap strays in a column, in y's units, if it does.
fn distance_of(id: Int, extents: Map<Int, Extent>, side: Direction, search: Search) -> Int? {
  own = try extents.get(id)
  others = extents.filter_map((other, extent) => if other == id { none } else { some(extent) })
  if others.is_empty() { return none }

  set_aside = others.size * search.trim / 100
  distance = pixel * match side {
    :above => own.top - others.map(other => other.top).sorted().reversed()[set_aside]
    :below => others.map(other => other.bottom).sorted()[set_aside] - own.bottom
  }

  if F64(distance) > search.tolerance { distance } else { none }
}

fn overlaps(search: Search, column: Int) -> Bool {
  stretch = search.stretch else return true
  min(stretch.to, F64((column + 1) * pixel)) > max(stretch.from, F64(column * pixel))
}

// Returns the departures of each of the laps.
pub fn Overlay.departures(self, ids: [Int], search: Search) -> List<List<Departure>> {
  extents = List.filled_by(@shown.width, column => @extents(column))
  ids.map(id => {
    found = Direction.all.flat_map(side => {
      departures_in(side, List.filled_by(@shown.width, column => {
        if overlaps(search, column) { distance_of(id, extents[column], side, search) } else { none }
      }))
    })

    found.sorted_by(departure => (departure.start, departure.side is :below))
  })
}

fn departures_in(side: Direction, distances: [Int?]) -> List<Departure> {
  var found = List<Departure>(), first = 0
  for part in distances.split_where(distance => distance is none) {
    run = part.filter_map(distance => distance)
    if run.find_max_by(distance => distance) is some(highest) {
      found.push(Departure {
        side,
        start: F64(first * pixel),
        end: F64((first + run.size) * pixel),
        peak: F64(run[highest]),
        peak_x: (F64(first + highest) + 0.5) * F64(pixel),
        area: F64(run.sum() * pixel),
      })
    }

    first += part.size + 1
  }

  found
}

// A column and a row.
pub type Pixel = (Int, Int)

pub fn steps_between(a: Pixel, b: Pixel) -> Int { max((a.0 - b.0).abs(), (a.1 - b.1).abs()) }

// Numbers the pixels, so that those that are joined, even by corners, have the same number.
pub fn pieces_of(pixels: [Pixel]) -> Map<Pixel, Int> {
  var pieces = Map<Pixel, Int>(), unseen = Set.of(pixels)
  for number, first in pixels {
    var waiting: List<Pixel> = [first]
    while waiting.pop() is some((column, row)) {
      if not unseen.swap_remove((column, row)) { continue }
      pieces[(column, row)] = number
      for at in 0..9 { waiting.push((column + at % 3 - 1, row + at / 3 - 1)) }
    }
  }

  pieces
}

// Returns what a lap's highlight covers, if it shows the columns where `is_visible` is true.
pub fn Overlay.highlighted(self, id: Int, thickness: Int, is_visible: [Bool]) -> Set<Pixel> {
  (pieces, radius) = (pieces_of(@pixels_of(id)), (thickness - 1) / 2)
  var covered = Set<Pixel>()
  for own, piece in pieces {
    if not is_visible[own.0] { continue }
    touched = pieces.filter_map((other, its_piece) => {
      its_radius = if is_visible[other.0] { radius } else { 0 }
      if its_piece != piece and steps_between(own, other) <= radius + its_radius + 1 {
        some(other)
      } else {
        none
      }
    })

    beside = touched.filter(other => (other.0 - own.0).abs() >= (other.1 - own.1).abs())
    in_line = touched.filter(other => (other.0 - own.0).abs() < (other.1 - own.1).abs())
    for x in max(own.0 - radius, 0)..=min(own.0 + radius, @shown.width - 1) {
      if not beside.all(other => stops_short(x, own.0, other.0, is_visible[other.0])) { continue }
      for y in max(own.1 - radius, 0)..=min(own.1 + radius, @shown.height - 1) {
        if in_line.all(other => stops_short(y, own.1, other.1, is_visible[other.0])) {
          covered.add((x, y))
        }
      }
    }
  }

  covered
}

// Says whether a column or row comes before those that stay open on the way from `own` to `other`.
fn stops_short(at: Int, own: Int, other: Int, is_other_visible: Bool) -> Bool {
  if other < own { return stops_short(-at, -own, -other, is_other_visible) }
  at < if is_other_visible { (own + other).floor_div(2) } else { other - 1 }
}
