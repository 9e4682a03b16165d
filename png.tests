import codec

// The expected bytes and checksums in these tests came from Python's zlib.

test "a red pixel above a blue one" {
  expect codec.hex(encode(1, 2, [255, 0, 0, 0, 0, 255]))
    == [
      "89504e470d0a1a0a",
      "0000000d494844520000000100000002080200000016e32170",
      "00000013494441547801010800f7ff00ff0000000000ff080001fff0e28cde",
      "0000000049454e44ae426082",
    ].join("")
}

test "data that exactly fills two blocks ends with the second" {
  bytes = List.filled_by(2 * 65_535, at => u8(at % 251))
  stream = zlib_stored(bytes)
  expect stream[..7] == [0x78, 0x01, 0, 0xff, 0xff, 0, 0]
  expect stream[65_542..65_547] == [1, 0xff, 0xff, 0, 0]
  expect concat([stream[7..65_542], stream[65_547..stream.size - 4]]) == bytes
  expect stream.be32(stream.size - 4) == 0x6a42fa96
}
