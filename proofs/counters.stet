// Lemmas about where counters are, and what's added to them.

part of counters

proof fn zeros_are_level(rises: [Int], row: Int) {
  require every rise in rises { rise == 0 }
  decreases max(row + 1, 0)
  claim level(rises, row) == 0

  if row >= 0 { zeros_are_level(rises, row - 1) }
}

spec fn times(copies: [u32], n: Int, rise: Int) -> Int {
  opaque
  if 0 <= n < copies.size { copies[n] * rise } else { 0 }
}

// What `Steps.add_spans` adds to a row's rise.
spec fn copies_rise(copies: [u32], size: Int, row: Int) -> Int {
  require size > 0

  (weight, heavy) = (lap_weight / size, lap_weight % size)
  times(copies, row, weight + 1)
    + times(copies, row - heavy, -1)
    + times(copies, row - size, -weight)
}

proof fn copies_stay_in_their_rows(copies: [u32], size: Int, row: Int) {
  claim 0 <= row < copies.size + size or copies_weight(copies, size, row) == 0
}

// A span's weight rises at its bottom, falls by a unit after its heavy pixels, and ends at its top.
proof fn copies_rise_thrice(copies: [u32], size: Int, row: Int) {
  require size > 0
  claim copies_weight(copies, size, row)
    == copies_weight(copies, size, row - 1) + copies_rise(copies, size, row)

  if copies.size > 0 {
    last = copies.size - 1
    (rest, pixel) = (copies[..last], row - last)
    (weight, heavy) = (lap_weight / size, lap_weight % size)
    copies_rise_thrice(rest, size, row)
    prove copies_weight(copies, size, row)
      == copies_weight(rest, size, row) + copies[last] * span_share(size, pixel)
    prove copies_weight(copies, size, row - 1)
      == copies_weight(rest, size, row - 1) + copies[last] * span_share(size, pixel - 1)
    rise = (if pixel == 0 { weight + 1 } else { 0 })
      - Int(pixel == heavy)
      - (if pixel == size { weight } else { 0 })
    prove span_share(size, pixel) == span_share(size, pixel - 1) + rise
    prove copies_rise(copies, size, row) == copies_rise(rest, size, row) + copies[last] * rise
  }
}

proof fn rises_add_up(
  before: [Int],
  after: [Int],
  copies: [u32],
  size: Int,
  first_row: Int,
  row: Int,
) {
  require size > 0,
    first_row >= 0,
    first_row + size + copies.size <= after.size,
    before.size == after.size
  require every at, rise in after {
    rise == before[at] + copies_rise(copies, size, at - first_row)
  }

  decreases max(row + 1, 0)
  claim level(after, row) == level(before, row) + copies_weight(copies, size, row - first_row)

  if row >= 0 {
    rises_add_up(before, after, copies, size, first_row, row - 1)
    copies_rise_thrice(copies, size, row - first_row)
  }
}
