fn at(x: Coordinate, y: Coordinate) -> Position { Position { x, y } }

test "an area's distance is to its nearest point" {
  area = Area.at(at(0.0, 10.0)).joined(Area.at(at(10.0, 0.0)))
  expect area.distance_from(at(4.0, 10.0)) == 0.0
  expect area.distance_from(at(-2.0, 5.0)) == 2.0
  expect area.distance_from(at(5.0, 17.0)) == 7.0
  expect area.distance_from(at(13.0, -4.0)) == 5.0
}

test "the empty area adds nothing to another" (position: Position) {
  expect Area.empty().joined(Area.at(position)) == Area.at(position)
}

test "opposite corners of the plane are a finite distance apart" {
  distance = Area.at(at(1e20, 1e20)).distance_from(at(-1e20, -1e20))
  expect 2.82e20 < distance < 2.83e20
}
