// Writes a PNG file, without compression.
//
// The formats nest. The picture's lines, each after a filter byte, are cut into the blocks of a
// zlib stream, and that's cut into the file's chunks. Every byte's place is known in advance, so
// the cores copy pieces of the stream straight from the picture into the file.

import crc
import parallel

import ./checksums { Adler, crc_shift, joined_crc }
import ./view { Side }

const signature: [u8; 8] = [0x89, 'P', 'N', 'G', '\r', '\n', 0x1a, '\n']
const zlib_header: [u8; 2] = [0x78, 0x01]

// The most that a stored DEFLATE block holds.
const block_size = 65_535
const block_header_size = 5

// One chunk couldn't hold the largest pictures. Each has 8 bytes before its contents, and 4 after.
const chunk_size = 1 << 20
const chunk_overhead = 12
const first_chunk = signature.size + chunk_overhead + 13

const pieces_per_chunk = 8
const piece_size = chunk_size / pieces_per_chunk
const piece_shift = crc_shift(piece_size)

data Piece { size: Size, crc: u32, adler: Adler }

pub fn encode(width: Side, height: Side, rgb: [u8]) -> List<u8> {
  require rgb.size == width * height * 3

  // The body is all of the stream but the checksum that ends it.
  lines_size = rgb.size + height
  body_size = zlib_header.size + lines_size.ceil_div(block_size) * block_header_size + lines_size
  stream_size = body_size + 4
  chunks = stream_size.ceil_div(chunk_size)
  var file = List.filled(first_chunk + stream_size + (chunks + 1) * chunk_overhead, u8(0))
  file[..first_chunk].copy_from(concat([signature, header_chunk(width, height)]))
  file.last_items(chunk_overhead).copy_from(small_chunk("IEND", []))

  bounds = List.filled_by(stream_size.ceil_div(piece_size) + 1, number => {
    place_in_file(min(number * piece_size, body_size))
  })

  pieces = parallel.map_parts(edit file, bounds, (number, edit part) => {
    start = min(number * piece_size, body_size)
    write_piece(edit part[..min(piece_size, body_size - start)], start, width, height, rgb)
  })

  var adler = Adler()
  for piece in pieces { adler.join(piece.adler) }
  for at, byte in adler.value().be_bytes() { file[place_in_file(body_size + at)] = byte }
  for number in 0..chunks {
    start = first_chunk + number * (chunk_size + chunk_overhead)
    size = min(chunk_size, stream_size - number * chunk_size) + chunk_overhead
    seal_chunk(edit file[start..start + size], pieces.chunk_up_to(number, pieces_per_chunk))
  }

  file
}

fn place_in_file(in_stream: Int) -> Int {
  first_chunk + 8 + in_stream + in_stream / chunk_size * chunk_overhead
}

fn header_chunk(width: Side, height: Side) -> List<u8> {
  // Eight bits each of red, green and blue, and no interlacing.
  small_chunk("IHDR", concat([u32(width).be_bytes(), u32(height).be_bytes(), [8, 2, 0, 0, 0]]))
}

fn small_chunk(kind: Str, contents: [u8]) -> List<u8> {
  sum = crc.crc32(crc.crc32(0, kind), contents)
  concat([u32(contents.size).be_bytes(), kind, contents, sum.be_bytes()])
}

// Writes the size, kind and CRC around contents that are already in place. Those are the pieces,
// and then any of the stream's checksum.
fn seal_chunk(edit chunk: [u8], pieces: [Piece]) {
  end = chunk.size - 4
  chunk.store_be32(0, u32(chunk.size - chunk_overhead))
  chunk[4..8].copy_from("IDAT")
  var sum = crc.crc32(0, "IDAT"), at = 8
  for piece in pieces {
    shift = if piece.size == piece_size { piece_shift } else { crc_shift(piece.size) }
    sum = joined_crc(sum, piece.crc, shift)
    at += piece.size
  }

  chunk.store_be32(end, crc.crc32(sum, chunk[at..end]))
}

// Fills `out` with the stream's bytes from `start` on.
fn write_piece(edit out: [u8], start: Int, width: Side, height: Side, rgb: [u8]) -> Piece {
  var adler = Adler(), at = if start == 0 { copy_some(edit out, zlib_header) } else { 0 }
  while at < out.size {
    decreases out.size - at

    in_blocks = start + at - zlib_header.size
    before = in_blocks / (block_header_size + block_size) * block_size
    offset = in_blocks % (block_header_size + block_size)
    if offset < block_header_size {
      at += copy_some(edit out[at..], block_header(rgb.size + height - before)[offset..])
    } else {
      done = offset - block_header_size
      edit contents = out[at..].first_items(block_size - done)
      write_lines(edit contents, before + done, width, rgb)
      adler.add(contents)
      at += contents.size
    }
  }

  Piece { size: out.size, crc: crc.crc32(0, out), adler }
}

// `left` counts the bytes in this block and all later ones.
fn block_header(left: Int) -> [u8; block_header_size] {
  [low, high] = u16(min(left, block_size)).le_bytes()
  [u8(left <= block_size), low, high, ~low, ~high]
}

// Fills `out` with the lines' bytes from `start` on.
fn write_lines(edit out: [u8], start: Int, width: Side, rgb: [u8]) {
  var at = 0
  while at < out.size {
    decreases out.size - at

    (line, offset) = ((start + at) / (1 + width * 3), (start + at) % (1 + width * 3))
    if offset == 0 {
      at += copy_some(edit out[at..], [0])  // The line isn't filtered.
    } else {
      at += copy_some(edit out[at..], rgb.chunk(line, width * 3)[offset - 1..])
    }
  }
}

// Copies as many bytes as fit, and returns their number.
fn copy_some(edit out: [u8], bytes: [u8]) -> Int {
  claim result == min(out.size, bytes.size)

  size = min(out.size, bytes.size)
  out[..size].copy_from(bytes[..size])
  size
}
