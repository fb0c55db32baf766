part of geometry

proof fn wider_is_no_further(
  at: Coordinate,
  low: Coordinate,
  high: Coordinate,
  inner_low: Coordinate,
  inner_high: Coordinate,
) {
  require low <= inner_low, inner_high <= high
  claim 0.0 <= gap(at, low, high) <= gap(at, inner_low, inner_high) <= 2e20
}

proof fn length_rises(x: F64, y: F64, more_x: F64, more_y: F64) {
  require 0.0 <= x <= more_x <= 2e20, 0.0 <= y <= more_y <= 2e20
  claim (x * x + y * y).sqrt() <= (more_x * more_x + more_y * more_y).sqrt()

  root_rises(x * x + y * y, more_x * more_x + more_y * more_y)
}

proof fn root_rises(low: F64, high: F64) {
  require 0.0 <= low <= high
  claim low.sqrt() <= high.sqrt()
}

proof fn gap_to_a_point(at: Coordinate, point: Coordinate) {
  claim gap(at, point, point) == apart(point, at)
}
