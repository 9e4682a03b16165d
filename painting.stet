// Turns counters into colors.

import colors { Color }
import masks
import parallel

import ./band { Band, Seat }
import ./counters { Counters }
import ./png
import ./view { Side, View, band_width, lanes }

// Three bytes for each pixel (red, green and blue), a row at a time from the top left.
pub type Picture { pub readonly width: Side, pub readonly height: Side, pub readonly rgb: List<u8> }
  where rgb.size == width * height * 3

type Rgb = [u8; 3]

const background: Rgb = [4, 4, 12]

// The colors of a heated metal, from the faintest weight to the heaviest.
const embers: [Rgb; 7] = [
  [48, 28, 108],
  [100, 30, 132],
  [156, 40, 106],
  [222, 76, 62],
  [250, 144, 24],
  [252, 212, 84],
  [255, 253, 226],
]

// Counts are sorted into 32 shades for each doubling, so that no pixel needs a logarithm.
const shade_shift = 18
const shade_base: u32 = 126 << 23

// A float's top bits are nearly its logarithm. Shade 0 is for an empty pixel alone.
fn shade_of(count: u32) -> u32 { ((F32(count) + 0.5).bits() - shade_base) >> shade_shift }

// There are 33 doublings from a half to the largest count.
const shade_count = 33 * 32 + 1

// Returns a color for each shade, given how many pixels have it. Half of a shade's heat is its
// logarithm, so that one stray lap shows beside thousands. The other half is the part of the lit
// pixels that it outshines, which brings out the detail inside a crowded band.
fn palette(census: [Int]) -> List<Rgb> {
  var shades: List<Rgb> = [background], covered = 0
  lit = census[1..].sum()
  peak = census.find_last_where(pixels => pixels > 0) else return shades
  for shade in 1..=peak {
    covered += census[shade]
    (level, rank) = (F64(shade) / F64(peak), F64(covered) / F64(lit))
    shades.push(ember((level * level + rank * rank) / 2.0))
  }

  shades
}

// `heat` is from 0 to 1.
fn ember(heat: F64) -> Rgb {
  place = heat * F64(embers.size - 1)
  below = place.to_int_clamped(0, embers.size - 2)
  var color: Rgb = [0; 3]
  for part in 0..3 {
    (from, to) = (F64(embers[below][part]), F64(embers[below + 1][part]))
    color[part] = u8((from + (to - from) * (place - F64(below))).round().to_int_clamped(0, 255))
  }

  color
}

pub fn paint(shown: View, bands: [Band]) -> Picture {
  (width, height) = (shown.width, shown.height)
  var (rgb, shades) = parallel.both_complete(
    () => background.repeat(width).repeat(height),
    () => palette(census_of(bands)),
  )

  // A strip is as tall as a vector of counters, so only the one at the top can be short.
  strips = height.ceil_div(lanes)
  bounds =
    List.filled_by(strips + 1, number => max(height - (strips - number) * lanes, 0) * width * 3)
  parallel.parts(edit rgb, bounds, (number, edit strip) => {
    for place, band in bands {
      bottom = (strips - 1 - number) * lanes
      paint_strip(edit strip, width, place * band_width, band.counters, bottom, shades)
    }
  })

  Picture { width, height, rgb }
}

// Counts the pixels that have each shade, leaving out most of the empty ones.
fn census_of(bands: [Band]) -> List<Int> {
  var census = List.filled(shade_count, 0)
  for part in parallel.map(bands, band => band_census(band.counters)) {
    for shade, pixels in part { census[shade] += pixels }
  }

  census
}

simd fn band_census(counters: Counters) -> [u32; shade_count] {
  var census = [u32(0); shade_count]
  for column in 0..counters.width {
    for row in Int(counters.bottoms[column])..Int(counters.tops[column]) by lanes {
      for shade in shades_at(counters, column, row) { census[shade] += 1 }
    }
  }

  census
}

inline fn shades_at(counters: Counters, column: Int, row: Int) -> [u32; lanes] {
  counts = counters.vector_at(column, row)
  var shades = [u32(0); lanes]
  for k in 0..lanes { shades[k] = shade_of(counts[k]) }
  shades
}

// Paints one band's part of the rows from `bottom` up. The band's first column is `left`.
simd fn paint_strip(
  edit strip: [u8],
  width: Side,
  left: Size,
  counters: Counters,
  bottom: Size,
  shades: [Rgb],
) {
  rows = min(lanes, counters.height - bottom)
  (low, high) = (u16(bottom), u16(bottom + rows))
  for first in 0..band_width by 32 {
    var lit: u64 = masks.bitmask_x32(k => {
      (counters.bottoms[first + k] < high) & (low < counters.tops[first + k])
    })

    for _ in 0..lit.count_ones() {
      column = first + masks.first_set_bit(lit)
      lit = masks.clear_first_set_bit(lit)
      found = shades_at(counters, column, bottom)
      for above in 0..rows {
        at = ((rows - 1 - above) * width + left + column) * 3
        strip[at..at + 3].copy_from(shades[found[above]])
      }
    }
  }
}

// Paints just the pixels that a lap crosses, so its dropouts stay open here too.
pub fn highlight(edit picture: Picture, bands: [Band], seat: Seat, color: Color) {
  for number, band in bands {
    footprint = band.footprint_of(seat) else continue
    footprint.each_pixel((column, row) => {
      at = ((picture.height - 1 - row) * picture.width + number * band_width + column) * 3
      picture.rgb[at..at + 3].copy_from([color.red(), color.green(), color.blue()])
    })
  }
}

// y is counted from the top.
pub fn Picture.color_at(self, x: Int, y: Int) -> Color {
  require 0 <= x < @width, 0 <= y < @height

  at = (y * @width + x) * 3
  colors.rgb(@rgb[at], @rgb[at + 1], @rgb[at + 2])
}

// Returns the bytes of a PNG file. It isn't compressed, so it's about as large as `rgb`.
pub fn Picture.png(self) -> List<u8> { png.encode(@width, @height, @rgb) }
