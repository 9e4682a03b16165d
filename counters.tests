test "a short span of each size adds exactly one lap's weight" {
  for size in 1..=max_outline_size {
    expect span_weights.listed.chunk(size, max_outline_size).sum() == lap_weight
  }
}
