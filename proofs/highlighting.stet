// Lemmas that carry the claims of `square_at` over to a highlight's rules.

part of highlighting

// They overlap, or meet at a side or a corner.
spec fn Patch.touches(self, other: Patch) -> Bool {
  @left <= other.right + 1
    and other.left <= @right + 1
    and @bottom <= other.top + 1
    and other.bottom <= @top + 1
}

// The obstacles include this pixel.
spec fn have(obstacles: [Bar], pixel: (Int, Int), is_visible: Bool) -> Bool {
  any other in obstacles {
    other.is_visible == is_visible and other.distance_from(pixel.0, pixel.1) == 0
  }
}

// The squares on the two sides of a dropout never touch, even if their sizes differ. Each has to
// know of the other's pixel only if that's as near as `patches_of` looks.
pub proof fn dropout_stays_open(
  a: (Int, Int),
  b: (Int, Int),
  radius_a: Int,
  radius_b: Int,
  near_a: [Bar],
  near_b: [Bar],
) {
  spec distance = max((a.0 - b.0).abs(), (a.1 - b.1).abs())

  require radius_a >= 0, radius_b >= 0, distance > 1
  require distance > 2 * radius_a + 1 or have(near_a, b, is_visible: true)
  require distance > 2 * radius_b + 1 or have(near_b, a, is_visible: true)
  require every other in near_a { other.distance_from(a.0, a.1) > 1 }
  require every other in near_b { other.distance_from(b.0, b.1) > 1 }

  claim not square_at(a.0, a.1, radius_a, near_a).touches(square_at(b.0, b.1, radius_b, near_b))

  // Each stops before halfway to the other's pixel, along the same axis.
  prove square_at(a.0, a.1, radius_a, near_a)
    .stops_short(a.0, a.1, Bar { column: b.0, low: b.1, high: b.1, is_visible: true }, b.1)

  // The same goes for the square on the other side.
  prove square_at(b.0, b.1, radius_b, near_b)
    .stops_short(b.0, b.1, Bar { column: a.0, low: a.1, high: a.1, is_visible: true }, a.1)
}

// Nor does a square touch a pixel on the other side that a search hides.
pub proof fn hidden_piece_stays_clear(a: (Int, Int), b: (Int, Int), radius: Int, near: [Bar]) {
  require radius >= 0, have(near, b, is_visible: false)
  require every other in near { other.distance_from(a.0, a.1) > 1 }
  claim not square_at(a.0, a.1, radius, near)
    .touches(Patch { left: b.0, right: b.0, bottom: b.1, top: b.1 })
}

// A square covers all that a smaller one does, which needn't know of obstacles out of its way.
pub proof fn thicker_covers_thinner(
  column: Int,
  row: Int,
  small: Int,
  large: Int,
  near_small: [Bar],
  near_large: [Bar],
) {
  require 0 <= small <= large
  require every other in near_large { other.distance_from(column, row) > 1 }
  require every other in near_large {
    other.distance_from(column, row) > 2 * small + 1 or near_small.has(other)
  }

  claim square_at(column, row, large, near_large)
    .contains(square_at(column, row, small, near_small))
}

// A pixel's whole square would touch it, or its own squares if it's visible.
spec fn Bar.is_in_the_way(self, column: Int, row: Int, radius: Int) -> Bool {
  @distance_from(column, row) <= radius + 1 + (if @is_visible { radius } else { 0 })
}

// No square is cut without a reason.
pub proof fn square_with_room_is_whole(column: Int, row: Int, radius: Int, near: [Bar]) {
  require radius >= 0, not near.any(other => other.is_in_the_way(column, row, radius))

  // Otherwise `square_at` panics.
  require Int.min_value() <= min(column, row) - radius, max(column, row) + radius <= Int.max_value()

  claim square_at(column, row, radius, near).covers(column - radius, row - radius)
    and square_at(column, row, radius, near).covers(column + radius, row + radius)

  whole = Patch {
    left: column - radius,
    right: column + radius,
    bottom: row - radius,
    top: row + radius,
  }

  prove whole.stops_short_of_all(column, row, near)
}
