// Lemmas about codes and their tallies.

part of roster

spec fn is_code_for(code: Int, pages_per_size: Int, size: Int, row: Int) -> Bool {
  size_of(code, pages_per_size) == size and (size == 0 or row_of(code, pages_per_size) == row)
}

proof fn code_reads_back(size: Int, row: Int, pages_per_size: Int) {
  claim if size > 0 and 0 <= row < pages_per_size * lanes {
    is_code_for(lanes + (size - 1) * (pages_per_size * lanes) + row, pages_per_size, size, row)
  }
}

// How `ribbon_at` reads a code, with no special case for 0.
proof fn code_divides(code: Int, pages_per_size: Int) {
  spec codes_per_size = pages_per_size * lanes
  spec number = code + codes_per_size - lanes

  require code >= 0, pages_per_size > 0

  claim is_code_for(
    code,
    pages_per_size,
    number / codes_per_size,
    number - number / codes_per_size * codes_per_size,
  )
}

spec fn half_of(pairs: [u32], half: Int) -> List<Code> { pairs.map(pair => code_in(pair, half)) }

// The first page's tallies are never read.
spec fn is_clear(tallies: [u32]) -> Bool {
  every code in lanes..tallies.size { tallies[code] == 0 }
}

// The tallies count the codes, except that those below `next` have been cleared.
spec fn is_tally(tallies: [u32], codes: [Code], next: Int) -> Bool {
  every code in lanes..tallies.size {
    tallies[code] == if code < next { 0 } else { codes.count(each => each == code) }
  }
}

spec fn are_marked(marks: [u64], codes: [Code]) -> Bool {
  marks.size == page_count / 64
    and every code in codes { has_bit(marks[code / lanes / 64], code / lanes % 64) }
}

spec fn code_weight(code: Int, pages_per_size: Int, row: Int) -> Int {
  span_share(size_of(code, pages_per_size), row - row_of(code, pages_per_size))
}

// The weight in a row from the codes that are below `limit`.
spec fn weight_below(codes: [Code], limit: Int, pages_per_size: Int, row: Int) -> Int {
  codes.sum(code => if code < limit { code_weight(code, pages_per_size, row) } else { 0 })
}

spec fn CodeRange.has_its_codes(self, count: Int, pages_per_size: Int) -> Bool {
  every n in 0..count {
    is_code_for(@first_code + n, pages_per_size, @size, @first_row + n)
  }
}

// `before`'s lowest bit is `first`, and `after` lacks just the `count` bits from there on.
spec fn lost_first_bits(before: u64, after: u64, first: Int, count: Int) -> Bool {
  has_bit(before, first) and first + count <= 64 and every bit in 0..64 {
    (bit >= first or not has_bit(before, bit))
      and has_bit(after, bit) == (has_bit(before, bit) and bit >= first + count)
  }
}

proof fn ones_are_counted(word: u64, first: Int) {
  require 0 <= first < 64
  claim every k in 0..64 { has_bit(~(word >> first), k) == not has_bit(word, first + k) }
}

// Drawing each of a range's codes as often as it was tallied draws every lap that has one.
proof fn range_has_the_weight(
  codes: [Code],
  next: Int,
  range: CodeRange,
  copies: [u32],
  pages_per_size: Int,
  row: Int,
) {
  require next <= range.first_code, every code in codes { code < next or code >= range.first_code }
  require range.has_its_codes(copies.size, pages_per_size)
  require every n, tallied in copies {
    tallied == codes.count(each => each == range.first_code + n)
  }

  decreases copies.size
  claim weight_below(codes, range.first_code + copies.size, pages_per_size, row)
    == weight_below(codes, next, pages_per_size, row)
      + copies_weight(copies, range.size, row - range.first_row)

  if copies.size > 0 {
    last = copies.size - 1
    range_has_the_weight(codes, next, range, copies[..last], pages_per_size, row)
    one_more_code(codes, range.first_code + last, pages_per_size, row)
    prove copies_weight(copies, range.size, row - range.first_row)
      == copies_weight(copies[..last], range.size, row - range.first_row)
        + copies[last] * span_share(range.size, row - range.first_row - last)
  }
}

proof fn one_more_code(codes: [Code], code: Int, pages_per_size: Int, row: Int) {
  claim weight_below(codes, code + 1, pages_per_size, row)
    == weight_below(codes, code, pages_per_size, row)
      + codes.count(each => each == code) * code_weight(code, pages_per_size, row)

  if codes.size > 0 {
    one_more_code(codes[..codes.size - 1], code, pages_per_size, row)
  }
}

proof fn half_has_the_weight(roster: Roster, first: Int, column: Int, row: Int) {
  require 0 <= first <= roster.size(), 0 <= column < roster.columns()
  claim weight_below(
    half_of(roster.pairs[column / 2][first..], column % 2),
    code_count,
    roster.pages_per_size,
    row,
  ) == roster.weight_from(first, column, row)
}

proof fn weight_stays_inside(
  roster: Roster,
  first: Int,
  width: Int,
  height: Int,
  column: Int,
  row: Int,
) {
  require every place in first..roster.size() { roster.fits(place, width, height) }
  claim row < height or roster.weight_from(first, column, row) == 0
}
