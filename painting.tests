fn brightness(color: Rgb) -> Int { 2 * Int(color[0]) + 7 * Int(color[1]) + Int(color[2]) }

test "a heavier count never has a lower shade" (a: u32, b: u32) {
  expect shade_of(min(a, b)) <= shade_of(max(a, b))
  expect (shade_of(a) == 0) == (a == 0)
}

test "the palette brightens from the background to white, and the least weight shows" (
  counts: List<u32>,
) {
  var census = List.filled(shade_of(u32.max_value()) + 1, 0)
  for count in counts + [1] { census[shade_of(count)] += 1 }
  shades = palette(census).map(color => brightness(color))
  expect shades[shade_of(1)] > shades[0] + 100
  expect shades.last() == brightness(embers[6])

  // Rounding can take a little blue away before it adds any red or green.
  for shade in 1..shades.size { expect shades[shade] >= shades[shade - 1] - 1 }
}
