// Checks that a search which says what counts as a match still skips the hopeless areas.

import nearby { Hit, Index, Item, Point, Query, QueryTerm, preferred }

const side = 160

// A shop at each whole-numbered point, and a few kilns and forges. An id is `y * side + x`.
fn grid() -> Index {
  var index = Index.new()
  for id in 0..side * side {
    (x, y) = (id % side, id / side)
    var terms: List<(Text, F64)> = [("shop", 1.0)]
    if [(0, 0), (10, 150), (159, 159)].has((x, y)) { terms.push(("kiln", 1.0)) }
    if [(120, 20), (80, 90)].has((x, y)) { terms.push(("forge", 1.0)) }
    index.put(Item { id, position: Point { x: F64(x), y: F64(y) }, terms })
  }

  index
}

fn from_the_middle(take terms: List<QueryTerm>) -> Query {
  Query { near: Point { x: 80.0, y: 80.0 }, terms, falloff: :reciprocal(100.0) }
}

// Reads to the end, and returns how many results there were and how many times it scored an item.
fn read_all(index: Index, query: Query) -> (Size, Int) {
  var results = index.search(query)
  hits = results.top(side * side)
  (hits.size, results.items_scored)
}

test "nothing beyond the limit is scored" {
  index = grid()
  query = Query { ..from_the_middle([preferred("shop"), preferred("kiln")]), distance_limit: 5.0 }
  expect read_all(index, query) == (81, 81)
  expect read_all(index, Query { ..query, near: Point { x: 5000.0, y: 5000.0 } }) == (0, 0)
}
