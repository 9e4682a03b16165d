// Draws many spans in one column at once.

part of counters

// The weight that many spans put in one column, as each row's difference from the row below. A span
// changes just three of those, whatever its size.
pub type Steps { rises: List<Int>, start: Size, end: Size = 0 }
  claim every row, rise in @rises { @start <= row < @end or rise == 0 }
  claim every row: Int { @start <= row < @end or level(@rises, row) == 0 }

pub spec fn Steps.weight_at(self, row: Int) -> Int { level(@rises, row) }

spec fn level(rises: [Int], row: Int) -> Int {
  decreases max(row + 1, 0)

  if row < 0 { 0 } else { level(rises, row - 1) + (rises.get(row) else 0) }
}

// The weight in a row from `copies[n]` spans of `size` pixels that begin at each row n.
pub spec fn copies_weight(copies: [u32], size: Int, row: Int) -> Int {
  range_list(0, copies.size).sum(n => copies[n] * span_share(size, row - n))
}

pub fn Steps.new(height: Side) -> Steps {
  claim every row: Int { result.weight_at(row) == 0 }

  rises = List.filled(height + lanes + max_ribbon_size, 0)
  prove every row: Int { level(rises, row) == 0 } by { zeros_are_level(rises, row) }
  Steps { rises, start: height }
}

// Adds `copies[n]` spans of `size` pixels from row `first_row + n` up.
pub inline fn Steps.add_spans(edit self, size: Size, first_row: Size, copies: [u32]) {
  require 1 <= size <= max_ribbon_size
  proved require copies.size % lanes == 0
  claim every row: Int {
    @weight_at(row) == (old self).weight_at(row) + copies_weight(copies, size, row - first_row)
  }

  (weight, heavy) = shares(size)
  add_rises(edit @rises, first_row, copies, i32(weight + 1))
  add_rises(edit @rises, first_row + heavy, copies, -1)
  add_rises(edit @rises, first_row + size, copies, i32(-weight))

  prove every row: Int {
    level(@rises, row) == level(old @rises, row) + copies_weight(copies, size, row - first_row)
  } by {
    rises_add_up(old @rises, @rises, copies, size, first_row, row)
  }

  prove every row: Int {
    0 <= row - first_row < copies.size + size or copies_weight(copies, size, row - first_row) == 0
  } by {
    copies_stay_in_their_rows(copies, size, row - first_row)
  }

  (@start, @end) = (min(@start, first_row), max(@end, first_row + copies.size + size))
}

inline fn add_rises(edit rises: [Int], first_row: Size, copies: [u32], rise: i32) {
  require first_row + copies.size <= rises.size
  proved require copies.size % lanes == 0
  claim every row in 0..rises.size {
    rises[row] == (old rises)[row] + times(copies, row - first_row, rise)
  }

  edit part = rises[first_row..][..copies.size]
  for number in 0..copies.size / lanes {
    for k in 0..lanes {
      part[number * lanes + k] += Int(copies[number * lanes + k]) * rise
    }
  }
}

// Leaves the steps empty, for the next column.
pub fn Counters.add_steps(edit self, column: Size, edit steps: Steps) {
  proved require every row: Int { row < @height or steps.weight_at(row) == 0 }
  claim every row: Int { steps.weight_at(row) == 0 }
  claim every x: Int, y: Int {
    @count(x, y) == (old self).count(x, y) + if x == column { (old steps).weight_at(y) } else { 0 }
  }

  var weight = 0
  for row in steps.start..steps.end {
    invariant weight == level(old steps.rises, row - 1)

    invariant every x: Int, y: Int {
      @count(x, y)
        == (old self).count(x, y)
          + if x == column and y < row { level(old steps.rises, y) } else { 0 }
    }

    weight += replace(edit steps.rises[row], 0)
    if weight == 0 { continue }
    draw_pixel(edit @counts, @stride, column, row, u32(weight))
    @note_rows(column, u16(row), 1)
  }

  prove every row: Int { level(steps.rises, row) == 0 }
  (steps.start, steps.end) = (@height, 0)
}

inline fn draw_pixel(edit counts: [u32], stride: Stride, column: Size, row: Size, weight: u32) {
  proved require row < stride
  claim every x: Int, y: Int {
    count_in(counts, stride, x, y)
      == count_in(old counts, stride, x, y) + if x == column and y == row { weight } else { 0 }
  }

  counts[column * stride + row] += weight
}
