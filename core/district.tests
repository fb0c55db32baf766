import random

fn member_at(x: F64, y: F64, number: Int) -> Member {
  Member { position: Position { x, y }, number: Number(number) }
}

fn district_of(members: [Member]) -> District {
  var district = District.new(0)
  for at, member in members { expect district.add(member, -Int(member.number)) == at }
  district
}

test "each leaf's extent is that of its own items" {
  district = district_of(List.filled_by(40, n => member_at(F64(n), 1.0, n)))
  expect district.extents.map(leaf => (leaf.area.low.x, leaf.area.high.x, leaf.least_id))
    == [(0.0, 31.0, -31), (32.0, 39.0, -39)]
}

test "a removed item is no longer a member" {
  members = List.filled_by(4, n => member_at(0.0, 0.0, n))
  var district = district_of(members)
  for place in [0, 1] { district.remove(place) }
  expect district.remaining() == members[2..] and not district.is_mostly_removed()
  district.remove(3)
  expect district.is_mostly_removed()
}

test "a column has each leaf's lanes and top level" {
  var column = Column {}
  for (place, level) in [(33, 700), (63, 300), (0, 500)] { column.include(place, Level(level)) }
  expect column.tops[..3] == [500, 700, 0] and column.lanes[..3] == [1, 0x8000_0002, 0]
}

test "arranging keeps every member, in leaves that hardly overlap" {
  var rng = random.new(1)
  members = List.filled_by(1024, n => member_at(rng.float() - 0.5, rng.float() * 2.0, n))
  var arranged = members
  axis = sort_lengthwise(edit arranged)
  expect axis is :y
  arrange_in_leaves(edit arranged, axis)
  expect arranged.sorted_by(member => member.number) == members

  areas = district_of(arranged).extents.map(leaf => leaf.area)
  expect areas.sum(area => (area.high.x - area.low.x) * (area.high.y - area.low.y)) <= 2.0
}
