fn brightness(color: Rgb) -> Int { 2 * Int(color[0]) + 7 * Int(color[1]) + Int(color[2]) }

test "a heavier count never has a lower shade" (a: u32, b: u32) {
  expect shade_of(min(a, b)) <= shade_of(max(a, b))
  expect (shade_of(a) == 0) == (a == 0)
}

test "the palette brightens from the background to white, and the least weight shows" {
  peak = each(u32(1), u32(lap_weight), u32.max_value())
  shades = palette(each(1.0, 51.3, F64(lap_weight)), peak).map(color => brightness(color))
  expect shades[shade_of(1)] > shades[0] + 100
  expect shades[shade_of(peak)] == brightness(embers[6])

  // Shades that are next to each other can differ by less than their rounding.
  for shade in 8..shades.size { expect shades[shade] >= shades[shade - 8] }
}
