// Writes a PNG file, without compression.

import crc

import ./view { Side }

const signature: [u8; 8] = [0x89, 'P', 'N', 'G', '\r', '\n', 0x1a, '\n']

// The most that a stored DEFLATE block holds.
const block_size = 65_535

pub fn encode(width: Side, height: Side, rgb: [u8]) -> List<u8> {
  require rgb.size == width * height * 3

  var file = copy signature[..], header = List<u8>()
  header.put_be32(u32(width))
  header.put_be32(u32(height))
  header.extend([8, 2, 0, 0, 0])  // Eight bits each of red, green and blue, and no interlacing.
  put_chunk(edit file, "IHDR", header)

  var lines = List<u8>()
  for line in rgb.chunks(width * 3) {
    lines.push(0)  // The line isn't filtered.
    lines.extend(line)
  }

  // One chunk couldn't hold the largest pictures.
  for part in zlib_stored(lines).chunks(1 << 20) { put_chunk(edit file, "IDAT", part) }
  put_chunk(edit file, "IEND", [])
  file
}

fn put_chunk(edit file: List<u8>, kind: Str, contents: [u8]) {
  file.put_be32(u32(contents.size))
  file.extend(kind)
  file.extend(contents)
  file.put_be32(crc.crc32(crc.crc32(0, kind), contents))
}

fn zlib_stored(bytes: [u8]) -> List<u8> {
  var stream: List<u8> = [0x78, 0x01]
  for start in 0..bytes.size by block_size {
    block = bytes[start..].first_items(block_size)
    is_last = start + block.size == bytes.size
    stream.push(if is_last { 1 } else { 0 })
    stream.put_le16(u16(block.size))
    stream.put_le16(~u16(block.size))
    stream.extend(block)
  }

  stream.put_be32(adler32(bytes))
  stream
}

fn adler32(bytes: [u8]) -> u32 {
  var low = 1, high = 0
  for block in bytes.chunks(block_size) {
    for byte in block {
      low += byte
      high += low
    }

    (low, high) = (low % 65_521, high % 65_521)
  }

  u32(high * 65_536 + low)
}
