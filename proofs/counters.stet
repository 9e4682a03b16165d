// Lemmas about where counters are, and what's added to them.

part of counters

proof fn columns_are_apart(stride: Int, column: Int) {
  require stride > 0
  claim every other: Int {
    other <= column or other * stride >= column * stride + stride
  }

  claim every other: Int {
    other >= column or other * stride + stride <= column * stride
  }
}
