test "a short span of each size adds exactly one lap's weight" {
  for size in 1..=max_ribbon_size {
    expect span_weights.listed.chunk(size, max_ribbon_size).sum() == lap_weight
  }
}

// Price lists rest on this. A running sum is a whole number of the cheapest cost's last bit, and an
// F64 holds any whole number up to 2^53.
test "no running sum of costs can be rounded, whatever the counters hold" {
  (light, heavy) = shares(each(1..=max_ribbon_size))
  weight = u32(each(light, light + Int(heavy > 0)))
  (cheapest, dearest) = (pixel_cost(weight, u32.max_value()), pixel_cost(weight, 0))
  last_bit = F64(cheapest.nextafter(F32.infinity()) - cheapest)
  expect F64(max_priced_rows + max_ribbon_size) * F64(dearest) / last_bit <= F64(1 << 53)
}
