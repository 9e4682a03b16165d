// Lemmas about a lap's samples.

part of line

// What `unbroken_size` tests in each lane.
spec fn is_short_step(xs: [F32], ys: [F32], at: Int, finite_gap: F32) -> Bool {
  0 < at < min(xs.size, ys.size) and 0.0 <= xs[at] - xs[at - 1] <= finite_gap and ys[at].is_finite()
}

proof fn step_has_its_sign(from: F32, to: F32) {
  claim if from.is_finite() and to.is_finite() { (0.0 <= to - from) == (from <= to) }
  claim if 0.0 <= to - from <= F32.max_value() { from.is_finite() and to.is_finite() }
}

proof fn short_steps_are_joined(xs: [F32], ys: [F32], start: Int, end: Int, max_gap: F32) {
  require every at in start..end { is_short_step(xs, ys, at, min(max_gap, F32.max_value())) }
  require is_sample(xs, ys, start - 1)
  claim every at in start..end { is_joined(xs, ys, at, max_gap) } by {
    step_has_its_sign(xs[at - 1], xs[at])
  }
}

proof fn joined_samples_rise(xs: [F32], ys: [F32], start: Int, end: Int, max_gap: F32) {
  require is_sample(xs, ys, start),
    end <= xs.size,
    every at in start + 1..end { is_joined(xs, ys, at, max_gap) }
  decreases end - start
  claim every at in start..end {
    every earlier in start..at + 1 { xs[earlier] <= xs[at] }
  }

  if end > start + 1 { joined_samples_rise(xs, ys, start, end - 1, max_gap) }
}
