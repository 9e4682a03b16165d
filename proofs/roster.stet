// Lemmas about codes and their tallies.

part of roster

spec fn is_code_for(code: Int, pages_per_size: Int, size: Int, row: Int) -> Bool {
  size_of(code, pages_per_size) == size and (size == 0 or row_of(code, pages_per_size) == row)
}

proof fn code_reads_back(size: Int, row: Int, pages_per_size: Int) {
  claim if size > 0 and 0 <= row < pages_per_size * lanes {
    is_code_for(lanes + (size - 1) * (pages_per_size * lanes) + row, pages_per_size, size, row)
  }
}

// How `outline_at` reads a code, with no special case for 0.
proof fn code_divides(code: Int, pages_per_size: Int) {
  spec codes_per_size = pages_per_size * lanes
  spec number = code + codes_per_size - lanes

  require code >= 0, pages_per_size > 0

  claim is_code_for(
    code,
    pages_per_size,
    number / codes_per_size,
    number - number / codes_per_size * codes_per_size,
  )
}
