// What a caller can count on as they read results, copy an index, and choose ids and words.

import nearby { Hit, Index, Item, Point, Query, preferred, required }

const here = Point { x: 0.0, y: 0.0 }

fn shop(id: Int, x: F64, word: Str = "bakery", weight: F64 = 1.0) -> Item {
  Item { id, position: Point { x, y: 0.0 }, terms: [(word, weight)] }
}

fn street() -> Index {
  var index = Index.new()
  for item in [shop(1, 0.0, weight: 0.5), shop(2, 250.0), shop(3, 1000.0)] { index.put(item) }
  index
}

fn bakeries(near: Point = here) -> Query {
  Query { near, terms: [preferred("bakery")], falloff: :linear(500.0) }
}

fn parts_of(hit: Hit) -> (Int, F64, F64) { (hit.id, hit.text_score, hit.distance_score) }

test "a loop over the results gives just those that `top` hasn't" {
  index = street()
  var results = index.search(bakeries()), rest = List<Hit>()
  expect results.top(1).map(parts_of) == [(2, 1.0, 0.75)]
  for hit in take results { rest.push(hit) }
  expect rest.map(parts_of) == [(1, 0.5, 1.0), (3, 1.0, 0.0)]
}

test "two searches of one index can be read by turns" {
  index = street()
  var west = index.search(bakeries()), east = index.search(bakeries(Point { x: 1000.0, y: 0.0 }))
  for (from_west, from_east) in [(2, 3), (1, 2), (3, 1)] {
    expect west.next()?.id == from_west
    expect east.next()?.id == from_east
  }

  expect west.next() is none and east.next() is none
}

test "changing a copy of an index leaves the original as it was" {
  original = street()
  var changed = copy original
  _ = changed.remove(2)
  changed.put(shop(4, 0.0))
  expect changed.search(bakeries()).map(hit => hit.id) == [4, 1, 3]
  expect original.search(bakeries()).map(hit => hit.id) == [2, 1, 3]
}

test "a tie goes to the smaller id, from the least Int to the greatest" {
  (least, greatest) = (Int.min_value(), Int.max_value())
  var index = Index.new()
  for id in [0, greatest, -1, least] { index.put(shop(id, 0.0)) }
  expect index.search(bakeries()).map(parts_of)
    == [(least, 1.0, 1.0), (-1, 1.0, 1.0), (0, 1.0, 1.0), (greatest, 1.0, 1.0)]
}

test "two spellings of an accent are different words" {
  (composed, decomposed) = ("caf\u{e9}", "cafe\u{301}")
  var index = Index.new()
  index.put(shop(1, 0.0, composed))
  index.put(shop(2, 0.0, decomposed))
  cases: List<(Str, List<Int>)> = [(composed, [1]), (decomposed, [2]), ("cafe", [])]
  for (word, ids) in cases {
    query = Query { ..bakeries(), terms: [required(word)] }
    expect index.search(query).map(parts_of) == ids.map(id => (id, 1.0, 1.0))
  }
}

test "a query with several faults is refused for each in turn" {
  index = street()
  var query = Query {
    near: Point { x: 2e20, y: 0.0 },
    terms: [preferred("bakery", -1.0)],
    falloff: :linear(-1.0),
    distance_weight: -1.0,
    distance_limit: -1.0,
    minimum: -1,
    walking_radius: -1.0,
  }

  expect index.search(query) fails :bad_position
  query.near = here
  expect index.search(query) fails :bad_weight("bakery")
  query.terms[0].weight = 1.0
  expect index.search(query) fails :bad_falloff
  query.falloff = :linear(500.0)
  expect index.search(query) fails :bad_distance_weight
  query.distance_weight = 1.0
  expect index.search(query) fails :bad_distance_limit
  query.distance_limit = 1000.0
  expect index.search(query) fails :bad_minimum
  query.minimum = 0
  expect index.search(query) fails :bad_walking_radius
  query.walking_radius = 0.0
  expect index.search(query).map(hit => hit.id) == [2, 1, 3]
}
