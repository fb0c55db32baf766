part of geometry

proof fn wider_is_no_further(
  at: Coordinate,
  low: Coordinate,
  high: Coordinate,
  inner_low: Coordinate,
  inner_high: Coordinate,
) {
  require low <= inner_low, inner_high <= high
  claim 0.0 <= gap(at, low, high) <= gap(at, inner_low, inner_high) <= 2e20
}

proof fn length_rises(x: F64, y: F64, more_x: F64, more_y: F64) {
  require 0.0 <= x <= more_x <= 2e20, 0.0 <= y <= more_y <= 2e20
  claim (x * x + y * y).sqrt() <= (more_x * more_x + more_y * more_y).sqrt()

  root_rises(x * x + y * y, more_x * more_x + more_y * more_y)
}

proof fn root_rises(low: F64, high: F64) {
  require 0.0 <= low <= high
  claim low.sqrt() <= high.sqrt()
}

proof fn gap_to_a_point(at: Coordinate, point: Coordinate) {
  claim gap(at, point, point) == apart(point, at)
}

proof fn a_square_of_a_difference(a: Coordinate, b: Coordinate) {
  claim 0.0 <= apart(a, b) <= 2e20
  claim 0.0 <= (a - b) * (a - b) <= apart(a, b) * apart(a, b) * 1.000000000001 + 1e-58

  if a <= b {
    prove -(b - a) * 1.00000000000001 - 1e-60 <= a - b <= 0.0
    a_square_of_about_the_opposite(a - b, b - a)
  }
}

proof fn a_square_of_about_the_opposite(negative: F64, positive: F64) {
  require 0.0 <= positive <= 2e20, -positive * 1.00000000000001 - 1e-60 <= negative <= 0.0
  claim 0.0 <= negative * negative <= positive * positive * 1.000000000001 + 1e-58
}

proof fn a_quick_gap_is_no_wider(
  at: Coordinate,
  low: Coordinate,
  high: Coordinate,
  inside: Coordinate,
) {
  require low <= inside <= high
  claim 0.0 <= quick_gap(at, low, high) <= apart(inside, at) <= 2e20
}

proof fn a_root_squares_back(square: F64) {
  require 0.0 <= square <= 8.1e40
  claim square <= square.sqrt() * square.sqrt() * 1.000000000001 + 1e-58
}
