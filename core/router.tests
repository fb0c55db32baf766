import random

fn at(x: F64, y: F64) -> Position { Position { x, y } }

test "each cut gives its far side to a new district" {
  var router = Router.new()
  expect router.district_for(at(9.0, 9.0)) == 0
  expect router.divide(at(9.0, 9.0), :x, 5.0)
  expect router.divide(at(0.0, 0.0), :y, 2.0)
  corners = [at(0.0, 0.0), at(5.0, 0.0), at(0.0, 9.0), at(9.0, 9.0)]
  expect corners.map(corner => router.district_for(corner)) == [0, 1, 2, 1]
}

test "a chain of cuts soon asks to be redrawn" {
  var router = Router.new(), cuts = 0
  while router.divide(at(1e6, 0.0), :x, F64(cuts)) { cuts += 1 }
  expect 8 <= cuts <= 16
}

test "a redrawn router sends each center to its own district" (seed: Int, extra: u8) {
  var rng = random.new(seed)
  centers = List.filled_by(Int(extra) + 1, _ => at(rng.normal(), rng.normal()))
  var router = Router.among(centers)
  for number, center in centers { expect router.district_for(center) == number }
  expect router.divide(centers[0], :x, -99.0) and router.district_for(centers[0]) == centers.size
}

test "centers that coincide still give a shallow router" {
  var router = Router.among(List.filled(500, at(1.0, 1.0)))
  expect router.divide(at(1.0, 1.0), :x, 1.0)
}
