import crc

test "two parts' CRCs join into the whole's" (first: List<u8>, second: List<u8>) {
  expect joined_crc(crc.crc32(0, first), crc.crc32(0, second), crc_shift(second.size))
    == crc.crc32(0, first + second)
}

// The expected sum came from Python's zlib.
test "the largest bytes don't overflow a lane" {
  var sums = Adler()
  for _ in 0..2 { sums.add(List.filled(65_535, u8(255))) }
  expect sums.value() == 0x94951be5
}
