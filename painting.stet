// Turns counters into colors.

import colors { Color }
import masks
import parallel

import ./band { Band }
import ./counters { Counters }
import ./png
import ./view { Side, View, band_width, lanes }

// Three bytes for each pixel (red, green and blue), a row at a time from the top left.
pub type Picture { pub readonly width: Side, pub readonly height: Side, pub readonly rgb: List<u8> }
  where rgb.size == width * height * 3

type Rgb = [u8; 3]

const background: Rgb = [4, 4, 12]

// The colors of a heated metal, from the faintest weight to the heaviest.
const embers: [Rgb; 7] = [
  [48, 28, 108],
  [100, 30, 132],
  [156, 40, 106],
  [222, 76, 62],
  [250, 144, 24],
  [252, 212, 84],
  [255, 253, 226],
]

// Counts are sorted into 32 shades for each doubling, so that no pixel needs a logarithm.
const shade_shift = 18
const shade_count = 64 * 32

type Shade = u16 where it < shade_count

// A float's top bits are nearly its logarithm, and for 2.0 the ones that are taken here are zeros.
// So shade 0 is for an empty pixel alone.
fn shade_of(count: u32) -> Shade {
  u16((((F32(count) + 0.5) * 4.0).bits() >> shade_shift) % shade_count)
}

// Returns a color for each shade, given how many pixels have it. Half of a shade's heat is its
// logarithm, so that one stray lap shows beside thousands. The other half is the part of the lit
// pixels that it outshines, which brings out the detail inside a crowded band.
fn palette(census: [Int]) -> List<Rgb> {
  var shades: List<Rgb> = [background], covered = 0
  lit = census[1..].sum()
  peak = census.find_last_where(pixels => pixels > 0) else return shades
  for shade in 1..=peak {
    covered += census[shade]
    (level, rank) = (F64(shade) / F64(peak), F64(covered) / F64(lit))
    shades.push(ember((level * level + rank * rank) / 2.0))
  }

  shades
}

// `heat` is from 0 to 1.
fn ember(heat: F64) -> Rgb {
  place = heat * F64(embers.size - 1)
  below = place.to_int_clamped(0, embers.size - 2)
  var color: Rgb = [0; 3]
  for part in 0..3 {
    (from, to) = (F64(embers[below][part]), F64(embers[below + 1][part]))
    color[part] = u8((from + (to - from) * (place - F64(below))).round().to_int_clamped(0, 255))
  }

  color
}

pub fn paint(shown: View, bands: [Band]) -> Picture {
  (width, height) = (shown.width, shown.height)
  var shades = palette(census_of(bands)), rgb = List.filled(width * height * 3, u8(0))
  shades.grow_to(shade_count, background)
  empty_line = background.repeat(width)

  // A strip is as tall as a vector of counters, so only the one at the top can be short.
  strips = height.ceil_div(lanes)
  bounds =
    List.filled_by(strips + 1, number => max(height - (strips - number) * lanes, 0) * width * 3)
  parallel.parts(edit rgb, bounds, (number, edit strip) => {
    for line in 0..strip.size / empty_line.size {
      strip.chunk(line, empty_line.size).copy_from(empty_line)
    }

    for place, band in bands {
      bottom = (strips - 1 - number) * lanes
      paint_strip(edit strip, width, place * band_width, band.counters, bottom, shades)
    }
  })

  Picture { width, height, rgb }
}

// Counts the pixels that have each shade, leaving out most of the empty ones.
simd fn census_of(bands: [Band]) -> List<Int> {
  var census = List.filled(shade_count, 0)
  for part in parallel.map(bands, band => band_census(band.counters)) {
    for shade, pixels in part { census[shade] += pixels }
  }

  census
}

simd fn band_census(counters: Counters) -> [u32; shade_count] {
  var census = [u32(0); shade_count], found = List<Shade>.filled(counters.height + lanes, 0)
  for column in 0..counters.width {
    counters.prefetch(column + 2)
    (bottom, top) = (Int(counters.bottoms[column]), Int(counters.tops[column]))
    if bottom >= top { continue }
    for row in bottom..top by lanes {
      find_shades(counters.vector_at(column, row), edit found[row - bottom..][..lanes])
    }

    for shade in found[..top - bottom] { census[shade] += 1 }
  }

  census
}

inline fn find_shades(counts: [u32], edit shades: [Shade]) {
  require counts.size == lanes, shades.size == lanes

  for k in 0..lanes { shades[k] = shade_of(counts[k]) }
}

// Columns are painted this many at a time, and skipped if no lap has reached any of them.
const tile = 16

// Paints one band's part of the rows from `bottom` up. The band's first column is `left`.
simd fn paint_strip(
  edit strip: [u8],
  width: Side,
  left: Size,
  counters: Counters,
  bottom: Size,
  shades: [Rgb],
) {
  require shades.size == shade_count

  rows = min(lanes, counters.height - bottom)
  (low, high) = (u16(bottom), u16(bottom + rows))
  var found: [Shade; tile * lanes] = [0; tile * lanes]
  for first in 0..band_width by tile {
    lit = masks.bitmask_x16(k => {
      (counters.bottoms[first + k] < high) & (low < counters.tops[first + k])
    })

    if lit == 0 { continue }

    // The counters are read by columns, and the picture is written by rows.
    columns = min(tile, counters.width - first)
    for column in 0..columns {
      counters.prefetch_vector(first + column, bottom - lanes)
      find_shades(counters.vector_at(first + column, bottom), edit found.chunk(column, lanes))
    }

    for above in 0..rows {
      edit line = strip[((rows - 1 - above) * width + left + first) * 3..][..columns * 3]
      for column in 0..columns {
        line[column * 3..column * 3 + 3].copy_from(shades[found[column * lanes + above]])
      }
    }
  }
}

// Paints over pixels, from one of them rightward. Its row is counted from the bottom.
internal inline fn Picture.put_line(edit self, column: Int, row: Int, rgb: [u8]) {
  at = @offset_of(column, @height - 1 - row)
  @rgb[at..at + rgb.size].copy_from(rgb)
}

// Paints over a column's rows from `low` to `high`. That's usually a pixel or two, and a loop that
// steps the offset is much cheaper to start than one that calls `put_line`.
internal inline fn Picture.put_column(edit self, column: Int, low: Int, high: Int, ink: [u8; 3]) {
  var at = @offset_of(column, @height - 1 - low)
  for _ in low..=high {
    @rgb[at..at + 3].copy_from(ink)
    at -= @width * 3
  }
}

inline fn Picture.offset_of(self, x: Int, y: Int) -> Int { (y * @width + x) * 3 }

// y is counted from the top.
pub fn Picture.color_at(self, x: Int, y: Int) -> Color {
  require 0 <= x < @width, 0 <= y < @height

  at = @offset_of(x, y)
  colors.rgb(@rgb[at], @rgb[at + 1], @rgb[at + 2])
}

// Returns the bytes of a PNG file. It isn't compressed, so it's about as large as `rgb`.
pub fn Picture.png(self) -> List<u8> { png.encode(@width, @height, @rgb) }
