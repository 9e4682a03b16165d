import random

import ./line { Line }
import ./plain
import ./view { Grid }

fn brightness(color: Rgb) -> Int { 2 * Int(color[0]) + 7 * Int(color[1]) + Int(color[2]) }

test "a heavier count never has a lower shade" (a: u32, b: u32) {
  expect shade_of(min(a, b)) <= shade_of(max(a, b))
  expect (shade_of(a) == 0) == (a == 0)
}

test "the palette brightens from the background to white, and the least weight shows" (
  counts: List<u32>,
) {
  var census = List.filled(shade_of(u32.max_value()) + 1, 0)
  for count in counts + [1] { census[shade_of(count)] += 1 }
  shades = palette(census).map(color => brightness(color))
  expect shades[shade_of(1)] > shades[0] + 100
  expect shades.last() == brightness(embers[6])

  // Rounding can take a little blue away before it adds any red or green.
  for shade in 1..shades.size { expect shades[shade] >= shades[shade - 1] - 1 }
}

// The plain version of `paint`, which visits every pixel.
fn plain_paint(shown: View, bands: [Band]) -> Picture {
  (width, height) = (shown.width, shown.height)
  var census = List.filled(shade_of(u32.max_value()) + 1, 0)
  for column in 0..width {
    for count in bands[column / band_width].counters.column(column % band_width) {
      census[shade_of(count)] += 1
    }
  }

  shades = palette(census)
  var rgb = List.filled(width * height * 3, u8(0))
  for column in 0..width {
    for row, count in bands[column / band_width].counters.column(column % band_width) {
      at = ((height - 1 - row) * width + column) * 3
      rgb[at..at + 3].copy_from(shades[shade_of(count)])
    }
  }

  Picture { width, height, rgb }
}

test "generated laps are painted as the plain version paints them" (seed: u32) {
  set_time_limit(120s)
  var rng = random.new(seed)
  shown = plain.view_of(1 + rng.below(300), 1 + rng.below(150))

  grid = Grid(shown)
  var bands = List.filled_by(shown.width.ceil_div(band_width), number => Band(shown, number))
  for seat in 0..rng.below(6) {
    channel = plain.any_lap(edit rng)
    checked = Line(grid, channel.as_lap(0))
    for edit band in bands { band.add_all(grid, [checked], [u32(seat)]) }
  }

  for edit band in bands { band.remove(0) }
  expect paint(shown, bands) == plain_paint(shown, bands)
}
