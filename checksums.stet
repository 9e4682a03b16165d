// A PNG's two checksums, in forms that let separate cores sum parts of the file.

const modulus = 65_521

// The Adler-32 sums of `size` bytes, without the 1 that a whole stream starts from.
pub type Adler { size: Size = 0, low: Int = 0, high: Int = 0 }

pub fn Adler.new() -> Adler { Adler {} }

pub fn Adler.join(edit self, later: Adler) {
  @high = (@high + @low * (later.size % modulus) + later.high) % modulus
  @low = (@low + later.low) % modulus
  @size += later.size
}

pub fn Adler.value(self) -> u32 {
  u32((@high + @size) % modulus * 65_536 + (@low + 1) % modulus)
}

const lanes = 64

pub simd fn Adler.add(edit self, bytes: [u8]) {
  require bytes.size <= 65_535  // With more, a lane's sums might not fit.

  var lows = [u32(0); lanes], highs = [u32(0); lanes]
  for step in 0..bytes.size / lanes {
    // This is why the sums fit, and so need no overflow checks.
    invariant every k in 0..lanes { lows[k] <= 255 * step and highs[k] <= 255 * 1024 * step }

    for k in 0..lanes {
      lows[k] += u32(bytes[step * lanes + k])
      highs[k] += lows[k]
    }
  }

  var sums = Adler { size: bytes.size }
  for k in 0..lanes {
    sums.low += lows[k]
    sums.high += lanes * Int(highs[k]) - k * lows[k]
  }

  for byte in bytes.last_items(bytes.size % lanes) {
    sums.low += byte
    sums.high += sums.low
  }

  @join(sums)
}

// A CRC-32 is a polynomial over bits, with its constant term in the top bit.
const one: u32 = 1 << 31
const generator: u32 = 0xedb8_8320

fn product(a: u32, b: u32) -> u32 {
  var sum: u32 = 0, shifted = b
  for bit in reverse 0..32 {
    sum ^= shifted * ((a >> bit) & 1)
    shifted = (shifted >> 1) ^ (generator * (shifted & 1))
  }

  sum
}

// Returns what `joined_crc` needs to know about a second part of `size` bytes.
pub fn crc_shift(size: Size) -> u32 {
  var shift = one
  for bit in reverse 0..size.bit_width() {
    shift = product(shift, shift)
    if (size >> bit) & 1 == 1 { shift = product(shift, one >> 8) }
  }

  shift
}

// Returns the CRC-32 of two parts in a row, given each one's.
pub fn joined_crc(first: u32, second: u32, shift: u32) -> u32 { product(first, shift) ^ second }
