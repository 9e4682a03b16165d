import codec

// The expected bytes and checksums in these tests came from Python's zlib.

test "a red pixel above a blue one is written with the bytes that zlib gives" {
  expect codec.hex(encode(1, 2, [255, 0, 0, 0, 0, 255]))
    == [
      "89504e470d0a1a0a",
      "0000000d494844520000000100000002080200000016e32170",
      "00000013494441547801010800f7ff00ff0000000000ff080001fff0e28cde",
      "0000000049454e44ae426082",
    ].join("")
}

test "data that exactly fills two blocks ends with the second" {
  bytes = List.filled_by(2 * 65_535, at => u8(at % 251))
  stream = zlib_stored(bytes)
  expect stream[..7] == [0x78, 0x01, 0, 0xff, 0xff, 0, 0]
  expect stream[65_542..65_547] == [1, 0xff, 0xff, 0, 0]
  expect concat([stream[7..65_542], stream[65_547..stream.size - 4]]) == bytes
  expect stream.be32(stream.size - 4) == 0x6a42fa96
}

// The plain version of `encode`, which builds each layer in turn.
fn plain_encode(width: Side, height: Side, rgb: [u8]) -> List<u8> {
  require rgb.size == width * height * 3

  var file = copy signature[..], header = List<u8>()
  header.put_be32(u32(width))
  header.put_be32(u32(height))
  header.extend([8, 2, 0, 0, 0])  // Eight bits each of red, green and blue, and no interlacing.
  put_chunk(edit file, "IHDR", header)

  var lines = List<u8>()
  for line in rgb.chunks(width * 3) {
    lines.push(0)  // The line isn't filtered.
    lines.extend(line)
  }

  // One chunk couldn't hold the largest pictures.
  for part in zlib_stored(lines).chunks(1 << 20) { put_chunk(edit file, "IDAT", part) }
  put_chunk(edit file, "IEND", [])
  file
}

fn put_chunk(edit file: List<u8>, kind: Str, contents: [u8]) {
  file.put_be32(u32(contents.size))
  file.extend(kind)
  file.extend(contents)
  file.put_be32(crc.crc32(crc.crc32(0, kind), contents))
}

fn zlib_stored(bytes: [u8]) -> List<u8> {
  var stream: List<u8> = [0x78, 0x01]
  for start in 0..bytes.size by 65_535 {
    block = bytes[start..].first_items(65_535)
    is_last = start + block.size == bytes.size
    stream.push(if is_last { 1 } else { 0 })
    stream.put_le16(u16(block.size))
    stream.put_le16(~u16(block.size))
    stream.extend(block)
  }

  stream.put_be32(adler32(bytes))
  stream
}

fn adler32(bytes: [u8]) -> u32 {
  var low = 1, high = 0
  for block in bytes.chunks(65_535) {
    for byte in block {
      low += byte
      high += low
    }

    (low, high) = (low % 65_521, high % 65_521)
  }

  u32(high * 65_536 + low)
}

fn matches_plain(width: Side, height: Side) -> Bool {
  rgb = List.filled_by(width * height * 3, at => u8(at % 251))
  encode(width, height, rgb) == plain_encode(width, height, rgb)
}

test "small pictures are written as the plain version writes them" (width: u8, height: u8) {
  expect matches_plain(1 + Int(width), 1 + Int(height))
}

test "a file is the plain version's if a line or checksum ends a block, a piece or a chunk" {
  set_time_limit(120s)
  for (width, height) in [
    (28, 771),
    (28, 1542),
    (1, 32764),
    (539, 81),
    (43686, 1),
    (1, 32765),
    (2, 18723),
    (27, 25573),
    (11, 30838),
    (1462, 239),
    (19, 36155),
    (48, 7231),
  ] {
    expect matches_plain(width, height)
  }
}
