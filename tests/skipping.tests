// Checks that a search which says what counts as a match still skips the hopeless areas.

import nearby {
  Hit, Index, Item, Point, Query, QueryTerm, alternative, preferred, preferred_any, required_any,
}

const side = 160

// The words of whole rows and columns. One row's word is rare, and three rows' is common.
const streets: List<(Text, List<Int>)> = [("mews", [7]), ("lane", [7]), ("high", [7, 50, 140])]

const avenues: List<(Text, List<Int>)> = [
  ("quay", [3]),
  ("park", [20, 70, 130]),
  ("green", [20, 70, 130]),
]

// A shop at each whole-numbered point, and a few kilns and forges. An id is `y * side + x`.
fn grid() -> Index {
  var index = Index.new()
  for id in 0..side * side {
    (x, y) = (id % side, id / side)
    var terms: List<(Text, F64)> = [("shop", 1.0)]
    if [(0, 0), (10, 150), (159, 159)].has((x, y)) { terms.push(("kiln", 1.0)) }
    if [(120, 20), (80, 90)].has((x, y)) { terms.push(("forge", 1.0)) }
    for (word, _) in streets.filter(street => street.1.has(y)) { terms.push((word, 1.0)) }
    for (word, _) in avenues.filter(avenue => avenue.1.has(x)) { terms.push((word, 1.0)) }
    index.put(Item { id, position: Point { x: F64(x), y: F64(y) }, terms })
  }

  index
}

fn from_the_middle(take terms: List<QueryTerm>) -> Query {
  Query { near: Point { x: 80.0, y: 80.0 }, terms, falloff: :reciprocal(100.0) }
}

// Reads to the end, and returns how many results there were and how many times it scored an item.
fn read_all(index: Index, query: Query) -> (Size, Int) {
  var results = index.search(query)
  hits = results.top(side * side)
  (hits.size, results.items_scored)
}

test "nothing beyond the limit is scored" {
  index = grid()
  query = Query { ..from_the_middle([preferred("shop"), preferred("kiln")]), distance_limit: 5.0 }
  expect read_all(index, query) == (81, 81)
  expect read_all(index, Query { ..query, near: Point { x: 5000.0, y: 5000.0 } }) == (0, 0)
}

fn any_of(words: [Str], is_required: Bool) -> QueryTerm {
  list = words.map(word => alternative(word))
  if is_required { required_any(list) } else { preferred_any(list) }
}

// The same lists, either all required or with a minimum that needs them all.
fn needing(lists: [List<Str>], is_required: Bool) -> Query {
  terms = lists.map(words => any_of(words, is_required))
    + if is_required { [preferred("shop")] } else { [] }
  Query { ..from_the_middle(terms), minimum: if is_required { 0 } else { lists.size } }
}

test "only the items that meet every list are scored, whether their words are rare or common" {
  set_time_limit(120s)
  index = grid()
  cases: List<(List<List<Str>>, Int)> = [
    ([["kiln", "forge"]], 5),
    ([["kiln", "park"]], 483),
    ([["mews", "lane"], ["quay", "kiln"]], 1),
    ([["mews", "lane"], ["park", "green"]], 3),
    ([["high", "forge"], ["park", "green"]], 9),
    ([["shop", "shop"], ["kiln", "zebra"]], 3),
    ([["shop", "park"], ["zebra", "okapi"]], 0),
    ([["shop", "park"], []], 0),
  ]
  for (lists, count) in cases {
    for is_required in [true, false] {
      expect read_all(index, needing(lists, is_required)) == (count, count)
    }
  }
}

test "only the items that meet the minimum are scored" {
  index = grid()
  terms = ["kiln", "forge", "quay", "high", "park"].map(word => preferred(word))
  for (minimum, count) in [(1, 1113), (2, 12), (3, 0), (6, 0)] {
    expect read_all(index, Query { ..from_the_middle(terms), minimum }) == (count, count)
  }
}

test "the first page of a list doesn't score all the items that have several of its words" {
  set_time_limit(120s)
  var index = Index.new()
  for id in 0..side * side {
    var terms: List<(Text, F64)> = [("shop", 0.7), ("store", 0.7)]
    if id % 150 == 0 { terms += [("kiln", 1.0), ("oven", 1.0)] }
    index.put(Item { id, position: Point { x: F64(id % side), y: F64(id / side) }, terms })
  }

  // The first two words are in all 25,600 items, and the others are in 171.
  cases: List<(List<Str>, Int)> = [
    (["shop", "store"], 300),
    (["shop", "shop"], 300),
    (["kiln", "oven"], 85),
    (["shop", "kiln"], 300),
  ]
  for (words, most) in cases {
    for is_required in [true, false] {
      var results = index.search(from_the_middle([any_of(words, is_required)]))
      expect results.top(10).size == 10 and results.items_scored <= most
    }
  }
}

test "a term's word that's also excluded doesn't have its items scored" {
  index = grid()
  query = Query { ..from_the_middle([any_of(["high"], true)]), excluded: ["high"] }
  expect read_all(index, query) == (0, 0)
  expect read_all(index, Query { ..query, terms: [any_of(["high", "kiln"], true)] }) == (3, 3)
}

test "a walking radius doesn't have all that's within it scored, though the scores there tie" {
  set_time_limit(120s)
  index = grid()
  for walking_radius in [5.0, 40.0, 1e20] {
    for term in [preferred("shop"), any_of(["shop", "zebra"], true)] {
      var results = index.search(Query { ..from_the_middle([term]), walking_radius })
      expect results.top(10)[0].distance == 0.0 and results.items_scored <= 300
    }
  }
}
