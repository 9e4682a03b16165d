// Turns counters into colors.

import colors { Color }

import ./counters { Counters }
import ./footprint { Footprint }
import ./png
import ./view { Side, lap_weight }

// Three bytes for each pixel (red, green and blue), a row at a time from the top left.
pub type Picture { pub readonly width: Side, pub readonly height: Side, pub readonly rgb: List<u8> }
  where rgb.size == width * height * 3

type Rgb = [u8; 3]

const background: Rgb = [4, 4, 12]

// The colors of a heated metal, from the faintest weight to the heaviest.
const embers: [Rgb; 7] = [
  [30, 16, 72],
  [84, 20, 116],
  [156, 40, 106],
  [222, 76, 62],
  [250, 144, 24],
  [252, 212, 84],
  [255, 253, 226],
]

// Counts are sorted into 32 shades for each doubling, so that no pixel needs a logarithm.
const shade_shift = 18
const shade_base: u32 = 126 << 23

// A float's top bits are nearly its logarithm. Shade 0 is for an empty pixel alone.
fn shade_of(count: u32) -> Int { Int(((F32(count) + 0.5).bits() - shade_base) >> shade_shift) }

fn count_of(shade: Int) -> F64 { F32.from_bits((u32(shade) << shade_shift) + shade_base) }

// The scale is logarithmic, so that one stray lap shows beside thousands. It starts to climb at
// `faint`, and is white at `peak`.
fn palette(faint: F64, peak: u32) -> List<Rgb> {
  top = (count_of(shade_of(peak)) / faint).log1p()
  List.filled_by(shade_of(peak) + 1, shade => {
    if shade == 0 { background } else { ember((count_of(shade) / faint).log1p() / top) }
  })
}

// `heat` is from 0 to 1.
fn ember(heat: F64) -> Rgb {
  place = heat * F64(embers.size - 1)
  below = place.to_int_clamped(0, embers.size - 2)
  var color: Rgb = [0; 3]
  for part in 0..3 {
    (from, to) = (F64(embers[below][part]), F64(embers[below + 1][part]))
    color[part] = u8((from + (to - from) * (place - F64(below))).round().to_int_clamped(0, 255))
  }

  color
}

pub fn paint(counters: Counters) -> Picture {
  (width, height) = (counters.width, counters.height)

  // This is what one lap leaves in each pixel when it climbs the whole picture in one column.
  faint = F64(lap_weight) / F64(height)
  shades = palette(faint, counters.peak())
  var rgb = List.filled(width * height * 3, u8(0))
  for column in 0..width {
    for row, count in counters.column(column) {
      at = ((height - 1 - row) * width + column) * 3
      rgb[at..at + 3].copy_from(shades[shade_of(count)])
    }
  }

  Picture { width, height, rgb }
}

// Paints just the pixels that a lap crosses, so its dropouts stay open here too.
pub fn highlight(edit picture: Picture, footprint: Footprint, color: Color) {
  for stroke in footprint.strokes {
    for row in stroke.row..stroke.row + stroke.size {
      at = ((picture.height - 1 - row) * picture.width + stroke.column) * 3
      picture.rgb[at..at + 3].copy_from([color.red(), color.green(), color.blue()])
    }
  }
}

// y is counted from the top.
pub fn Picture.color_at(self, x: Int, y: Int) -> Color {
  require 0 <= x < @width, 0 <= y < @height

  at = (y * @width + x) * 3
  colors.rgb(@rgb[at], @rgb[at + 1], @rgb[at + 2])
}

// Returns the bytes of a PNG file. It isn't compressed, so it's about as large as `rgb`.
pub fn Picture.png(self) -> List<u8> { png.encode(@width, @height, @rgb) }
