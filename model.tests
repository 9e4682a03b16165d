// A slow, plain version of the drawing rules, in exact integers. It calls none of the package's
// code.

import ./view { Axis, View }

pub const columns = 6
pub const rows = 17

// A pixel is this many units each way, so that samples often land on its edges and corners.
const pixel = 3
const max_gap = 7

pub const small_view = View {
  width: columns,
  height: rows,
  x: Axis { from: 0.0, to: F32(columns * pixel) },
  y: Axis { from: 0.0, to: F32(rows * pixel) },
  max_gap: F32(max_gap),
}

// A generated lap starts left of the view, and can leave it on any side.
pub type Step = Int where 0 <= it <= 9
pub type Level = Int where -6 <= it <= 57
pub type Move = to(Step, Level) | stay(Level) | lose_y | lose_x

// A channel holds its own samples, where a Lap borrows them.
pub data Channel { xs: List<F32>, ys: List<F32> }

pub fn channel_of(moves: [Move]) -> Channel {
  var xs = List<F32>(), ys = List<F32>(), x = -4
  for move in moves {
    if move is :to(step, _) { x += step }
    xs.push(if move is :lose_x { F32.nan() } else { F32(x) })
    ys.push(match move {
      :to(_, y) | :stay(y) => F32(y)
      :lose_x => 0.0
      :lose_y => F32.nan()
    })
  }

  Channel { xs, ys }
}

data Point { x: Int, y: Int }

fn Channel.point(self, at: Int) -> Point? {
  Point { x: try (try @xs.get(at)).to_int(), y: try (try @ys.get(at)).to_int() }
}

// Returns the rows that the lap crosses in a column, from the bottom up.
pub fn Channel.rows_crossed(self, column: Int) -> List<Int> {
  var crossed = Set<Int>()
  for at in 0..@xs.size {
    a = @point(at) else continue
    b = if @point(at + 1) is some(next) and next.x - a.x <= max_gap { next } else { a }
    crossed.extend(segment_rows(a, b, column))
  }

  crossed.keys().sorted()
}

fn segment_rows(a: Point, b: Point, column: Int) -> List<Int> {
  (left, right) = (column * pixel, (column + 1) * pixel)
  if b.x < left or a.x > right or (a.x == right and column < columns - 1) { return [] }

  ends = if a.x == b.x {
    [a.y.floor_div(pixel), b.y.floor_div(pixel)]
  } else {
    [row_at(a, b, max(a.x, left)), row_at(a, b, min(b.x, right))]
  }

  low = min(ends[0], ends[1]).clamp(0, rows - 1)
  high = max(ends[0], ends[1]).clamp(0, rows - 1)
  List.filled_by(high - low + 1, above => low + above)
}

fn row_at(a: Point, b: Point, x: Int) -> Int {
  (a.y * (b.x - x) + b.y * (x - a.x)).floor_div((b.x - a.x) * pixel)
}

// Returns the weight that the lap gives each row of a column.
pub fn Channel.weights(self, column: Int) -> List<Int> {
  var weights = List.filled(rows, 0)
  crossed = @rows_crossed(column)
  for place, row in crossed {
    weights[row] = 55_440 / crossed.size + Int(place < 55_440 % crossed.size)
  }

  weights
}

pub fn Channel.unusualness(self, others: [Channel]) -> F64 {
  var total = 0.0
  for column in 0..columns {
    theirs = others.map(other => other.weights(column))
    for row, weight in @weights(column) {
      visits = F64(theirs.sum(weights => weights[row])) / 55_440.0
      total += F64(weight) / 55_440.0 / (1.0 + 16.0 * visits)
    }
  }

  total
}
