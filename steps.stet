// Draws many spans in one column at once.

part of counters

// The weight that many spans put in one column, as each row's difference from the row below. A span
// changes just three of those, whatever its size. They're all zero outside `start..end`.
pub type Steps { rises: List<Int>, start: Size, end: Size = 0 }

pub fn Steps.new(height: Side) -> Steps {
  Steps { rises: List.filled(height + lanes + max_outline_size, 0), start: height }
}

// Adds `copies[n]` spans of `size` pixels from row `first_row + n` up.
pub inline fn Steps.add_spans(edit self, size: Size, first_row: Size, copies: [u32]) {
  require 1 <= size <= max_outline_size

  (weight, heavy) = shares(size)
  for (above, rise) in [(0, weight + 1), (heavy, -1), (size, -weight)] {
    edit rises = @rises[first_row + above..][..copies.size]
    each_lane(copies.size, n => { rises[n] += Int(copies[n]) * i32(rise) })
  }

  (@start, @end) = (min(@start, first_row), max(@end, first_row + copies.size + size))
}

// Leaves the steps empty, for the next column.
pub fn Counters.add_steps(edit self, column: Size, edit steps: Steps) {
  var weight = 0
  for row in steps.start..steps.end {
    weight += replace(edit steps.rises[row], 0)
    if weight == 0 { continue }
    @counts[column * @stride + row] += u32(weight)
    @note_reach(column, u16(row), 1)
  }

  (steps.start, steps.end) = (@height, 0)
}
