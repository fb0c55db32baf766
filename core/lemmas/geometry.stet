part of geometry

proof fn wider_is_no_further(
  at: Coordinate,
  low: Coordinate,
  high: Coordinate,
  inner_low: Coordinate,
  inner_high: Coordinate,
) {
  require low <= inner_low, inner_high <= high
  claim 0.0 <= gap(at, low, high) <= gap(at, inner_low, inner_high) <= 2e20
}

proof fn length_rises(x: F64, y: F64, more_x: F64, more_y: F64) {
  require 0.0 <= x <= more_x <= 2e20, 0.0 <= y <= more_y <= 2e20
  claim (x * x + y * y).sqrt() <= (more_x * more_x + more_y * more_y).sqrt()

  root_rises(x * x + y * y, more_x * more_x + more_y * more_y)
}

proof fn root_rises(low: F64, high: F64) {
  require 0.0 <= low <= high
  claim low.sqrt() <= high.sqrt()
}

proof fn a_hypotenuse_rises(x: F64, y: F64, more_x: F64, more_y: F64) {
  require 0.0 <= x <= more_x <= 2e20, 0.0 <= y <= more_y <= 2e20
  claim hypotenuse(x, y) <= hypotenuse(more_x, more_y)

  length_rises(x, y, more_x, more_y)
  a_hypotenuse_is_in_range(x, y)
  if (more_x * more_x + more_y * more_y).sqrt() >= tiny { return }

  tiny_sides_can_be_magnified(more_x, more_y)

  // Magnifying keeps the order of both sides.
  product_rises(x, more_x, magnifier)
  product_rises(y, more_y, magnifier)
  magnified_length_rises(x * magnifier, y * magnifier, more_x * magnifier, more_y * magnifier)
}

proof fn magnified_length_rises(x: F64, y: F64, more_x: F64, more_y: F64) {
  require 0.0 <= x <= more_x <= 2e20, 0.0 <= y <= more_y <= 2e20
  claim 0.0
    <= (x * x + y * y).sqrt() / magnifier
    <= (more_x * more_x + more_y * more_y).sqrt() / magnifier

  length_rises(x, y, more_x, more_y)
  shrinking_rises((x * x + y * y).sqrt(), (more_x * more_x + more_y * more_y).sqrt())
}

proof fn product_rises(low: F64, high: F64, factor: F64) {
  require 0.0 <= low <= high <= 2e20, 1.0 <= factor <= 1e170
  claim 0.0 <= low * factor <= high * factor
}

proof fn shrinking_rises(low: F64, high: F64) {
  require 0.0 <= low <= high
  claim 0.0 <= low / magnifier <= high / magnifier
}

proof fn tiny_sides_can_be_magnified(x: F64, y: F64) {
  require 0.0 <= x <= 2e20, 0.0 <= y <= 2e20, (x * x + y * y).sqrt() < tiny
  claim 0.0 <= x * magnifier <= 2e20 and 0.0 <= y * magnifier <= 2e20

  if x > 2e-150 { length_rises(2e-150, 0.0, x, y) }
  if y > 2e-150 { length_rises(0.0, 2e-150, x, y) }

  // So neither side is over 2e-150, which is 6e19 once it's magnified.
  product_rises(x, 2e-150, magnifier)
  product_rises(y, 2e-150, magnifier)
}

proof fn a_hypotenuse_is_in_range(x: F64, y: F64) {
  require 0.0 <= x <= 2e20, 0.0 <= y <= 2e20
  claim 0.0 <= (x * x + y * y).sqrt() <= 3e20 and 0.0 <= hypotenuse(x, y) <= 3e20

  if (x * x + y * y).sqrt() >= tiny { return }

  tiny_sides_can_be_magnified(x, y)
  magnified_length_rises(x * magnifier, y * magnifier, x * magnifier, y * magnifier)
}

// Any side that isn't 0 is at least the least F64, whose hypotenuse isn't 0.
proof fn only_no_sides_have_no_hypotenuse(x: F64, y: F64) {
  require 0.0 <= x <= 2e20, 0.0 <= y <= 2e20
  claim (hypotenuse(x, y) == 0.0) == (x == 0.0 and y == 0.0)

  if x > 0.0 {
    a_hypotenuse_rises(5e-324, 0.0, x, y)
  } else if y > 0.0 {
    a_hypotenuse_rises(0.0, 5e-324, x, y)
  } else {
    a_hypotenuse_rises(x, y, 0.0, 0.0)
  }
}

proof fn only_the_same_coordinate_is_not_apart(a: Coordinate, b: Coordinate) {
  claim 0.0 <= apart(a, b) <= 2e20 and (apart(a, b) == 0.0) == (a == b)
}

proof fn gap_to_a_point(at: Coordinate, point: Coordinate) {
  claim gap(at, point, point) == apart(point, at)
}

proof fn a_square_of_a_difference(a: Coordinate, b: Coordinate) {
  claim 0.0 <= apart(a, b) <= 2e20
  claim 0.0 <= (a - b) * (a - b) <= apart(a, b) * apart(a, b) * 1.000000000001 + 1e-58

  if a <= b {
    prove -(b - a) * 1.00000000000001 - 1e-60 <= a - b <= 0.0
    a_square_of_about_the_opposite(a - b, b - a)
  }
}

proof fn a_square_of_about_the_opposite(negative: F64, positive: F64) {
  require 0.0 <= positive <= 2e20, -positive * 1.00000000000001 - 1e-60 <= negative <= 0.0
  claim 0.0 <= negative * negative <= positive * positive * 1.000000000001 + 1e-58
}

proof fn a_quick_gap_is_no_wider(
  at: Coordinate,
  low: Coordinate,
  high: Coordinate,
  inside: Coordinate,
) {
  require low <= inside <= high
  claim 0.0 <= quick_gap(at, low, high) <= apart(inside, at) <= 2e20
}

proof fn squares_add_up(a: F64, b: F64, x: F64, y: F64) {
  require 0.0 <= x <= 2e20, 0.0 <= a <= x * x * 1.000000000001 + 1e-58
  require 0.0 <= y <= 2e20, 0.0 <= b <= y * y * 1.000000000001 + 1e-58
  claim is_hardly_over(a + b, x, y)
}

proof fn shorter_sides_add_up(a: F64, b: F64, x: F64, y: F64) {
  require 0.0 <= a <= x <= 2e20, 0.0 <= b <= y <= 2e20
  claim is_hardly_over(a * a + b * b, x, y)
}

spec fn is_hardly_over(square: F64, x: F64, y: F64) -> Bool {
  0.0 <= square <= (x * x + y * y) * 1.00000000001 + 1e-57
}

proof fn a_root_squares_back(square: F64, sum: F64) {
  require 0.0 <= sum <= 8.1e40, 0.0 <= square <= sum * 1.00000000001 + 1e-57
  claim is_no_further(square, sum.sqrt())
  claim if sum.sqrt() < tiny { square <= 1e-55 }
}

proof fn a_speck_is_no_further(square: F64, distance: Distance) {
  require 0.0 <= square <= 1e-55
  claim is_no_further(square, distance)
}

proof fn a_hypotenuse_squares_back(square: F64, x: F64, y: F64) {
  require 0.0 <= x <= 2e20, 0.0 <= y <= 2e20, is_hardly_over(square, x, y)
  claim 0.0 <= hypotenuse(x, y) <= 3e20 and is_no_further(square, hypotenuse(x, y))

  a_hypotenuse_is_in_range(x, y)
  a_root_squares_back(square, x * x + y * y)
  if (x * x + y * y).sqrt() < tiny { a_speck_is_no_further(square, hypotenuse(x, y)) }
}

proof fn a_lowered_root_is_no_further(square: F64, distance: Distance) {
  require is_no_further(square, distance)
  claim -1.0 <= square.sqrt() * (1.0 - 1e-9) - 1e-27 <= distance
}
