import ../nearby { preferred, required }

const here = Point { x: 0.0, y: 0.0 }

fn bakery(id: Int, x: F64) -> Item {
  Item { id, position: Point { x, y: 0.0 }, terms: [("late", 0.5), ("bakery", 1.0)] }
}

test "an item comes back as it was put in" {
  var index = Index.new()
  index.put(bakery(1, 5.0))
  expect index.has(1) and index.size() == 1
  expect index.remove(1) == bakery(1, 5.0)
  expect index.remove(1) is none and not index.has(1) and index.size() == 0
}

test "putting an id again replaces its item" {
  var index = Index.new()
  index.put(bakery(1, 5.0))
  cafe = Item { id: 1, position: here, terms: [("cafe", 2.0)] }
  index.put(cafe)
  expect index.size() == 1 and index.remove(1) == cafe
}

test "a refused item leaves the one that it would have replaced" {
  var index = Index.new()
  index.put(bakery(1, 5.0))
  bad = each(F64.nan(), F64.infinity(), 2e20, -2e20)
  expect index.put(bakery(1, bad)) fails :bad_position
  expect index.put(Item {
    id: 1,
    position: Point { x: 0.0, y: bad },
    terms: [],
  }) fails :bad_position

  expect index.put(Item {
    id: 1,
    position: here,
    terms: [("new", 1.0), ("odd", bad)],
  }) fails :bad_weight("odd")

  expect index.put(Item { id: 1, position: here, terms: [("odd", -0.5)] }) fails :bad_weight("odd")
  expect index.put(Item {
    id: 1,
    position: here,
    terms: [("new", 1.0), ("new", 1.0)],
  }) fails :repeated_word("new")

  expect index.vocabulary.find("new") is none
  expect index.remove(1) == bakery(1, 5.0)
}

test "an index forgets its words when it becomes empty" {
  var index = Index.new()
  for id in [1, 2] { index.put(bakery(id, 5.0)) }
  _ = index.remove(1)
  expect index.vocabulary.find("late") is not none
  _ = index.remove(2)
  expect index.vocabulary.find("late") is none
}

test "a word outlasts its last item until a rebuild, but finds nothing" {
  var index = Index.new()
  index.put(bakery(1, 5.0))
  index.put(Item { id: 2, position: here, terms: [("cafe", 1.0)] })
  _ = index.remove(2)
  expect index.vocabulary.find("cafe") is not none
  expect ids_for(index, query_for([required("cafe")])) == []
  index.rebuild()
  expect index.vocabulary.find("cafe") is none and index.vocabulary.find("late") is not none
}

test "the words of removed items don't pile up" {
  var index = Index.new()
  index.put(bakery(1, 5.0))
  for n in 0..10_000 {
    index.put(Item { id: 2, position: here, terms: [("w{n}", 1.0)] })
  }

  expect index.vocabulary.size() < 2500 and index.root.slots.size < 2500
  expect index.remove(1) == bakery(1, 5.0) and index.remove(2)?.terms[0].0 == "w9999"
}

fn query_for(take terms: List<QueryTerm>) -> Query {
  Query { near: here, terms, falloff: :linear(100.0) }
}

fn ids_for(index: Index, query: Query) -> List<Int> { index.search(query).map(hit => hit.id) }

test "the falloff decides between a good match across town and a fair one next door" {
  var index = Index.new()
  index.put(Item { id: 1, position: here, terms: [("bakery", 1.0)] })
  index.put(bakery(2, 150.0))
  query = query_for([preferred("late"), required("bakery")])
  expect index.search(query).list() == [
    Hit { id: 1, score: 2.0, text_score: 1.0, distance_score: 1.0, distance: 0.0 },
    Hit { id: 2, score: 1.75, text_score: 1.5, distance_score: 0.25, distance: 150.0 },
  ]
  expect ids_for(index, Query { ..query, falloff: :linear(1000.0) }) == [2, 1]
  expect ids_for(index, Query { ..query, distance_weight: 0.5 }) == [2, 1]
}

test "an item without a required word isn't returned, even from the very spot" {
  var index = Index.new()
  index.put(Item { id: 1, position: here, terms: [("late", 1e20), ("Bakery", 1.0)] })
  index.put(bakery(2, 1e20))
  expect ids_for(index, query_for([preferred("late"), required("bakery", 0.0)])) == [2]
  expect ids_for(index, query_for([required("unheard of")])) == []
  expect ids_for(index, query_for([preferred("unheard of")])) == [1, 2]
}

test "the nearer of two like items comes first, even when both are all but at the very spot" {
  var index = Index.new()
  index.put(bakery(1, 2e-170))
  index.put(bakery(2, 1e-170))
  hits = index.search(query_for([required("bakery")]))
  expect hits.map(hit => (hit.id, hit.distance)) == [(2, 1e-170), (1, 2e-170)]
}

test "a required word that was common, and whose items have all gone, has no results" {
  var index = Index.new()
  for id in 0..96 {
    index.put(Item { id, position: here, terms: [(if id < 64 { "gone" } else { "left" }, 1.0)] })
  }

  for id in 0..73 { _ = index.remove(id) }
  expect ids_for(index, query_for([required("gone")])) == []
  expect ids_for(index, query_for([preferred("gone")])) == List.filled_by(23, n => 73 + n)
}

test "a word can be searched for as soon as it's common, with more than a row of districts" {
  set_time_limit(120s)
  var index = Index.new()
  for id in 0..20_000 {
    index.put(Item { id, position: Point { x: F64(id), y: 0.0 }, terms: [] })
  }

  for n in 0..200 { index.put(bakery(20_000 + n, 100.0 * F64(n))) }
  expect index.root.districts.size > 16 and index.root.commons.size == 3
  expect ids_for(index, query_for([required("bakery")])) == List.filled_by(200, n => 20_000 + n)
}

test "a search may be asked for no results, or for more than there could be" {
  var index = Index.new()
  for id in 0..100 { index.put(bakery(id, F64(id))) }
  var results = index.search(query_for([preferred("late")]))
  expect results.top(0) == [] and results.next()?.id == 0
  expect results.top(1 << 56).size == 99 and results.top(1 << 56) == []
}

test "an empty index has no results" { expect ids_for(Index.new(), query_for([])) == [] }

test "a query with a number that's out of range is refused" {
  index = Index.new()
  query = query_for([])
  bad = each(F64.nan(), F64.infinity(), 2e20, -2e20)
  expect ids_for(index, Query { ..query, near: Point { x: bad, y: 0.0 } }) fails :bad_position
  expect ids_for(index, query_for([preferred("odd", bad)])) fails :bad_weight("odd")
  expect ids_for(index, Query { ..query, falloff: :gaussian(bad) }) fails :bad_falloff
  expect ids_for(index, Query { ..query, falloff: :linear(0.0) }) fails :bad_falloff
  expect ids_for(index, Query { ..query, distance_weight: bad }) fails :bad_distance_weight
}

test "a refusal names the word that's at fault, and not its neighbors" {
  var index = Index.new()
  terms: List<(Text, F64)> = [
    ("late", 1.0),
    ("odd", 1.0),
    ("bakery", 1.0),
    ("odd", 1.0),
    ("bun", 1.0),
  ]
  expect index.put(Item { id: 1, position: here, terms }) fails :repeated_word("odd")

  query = query_for([preferred("late"), required("odd", -1.0), preferred("bakery")])
  expect ids_for(index, query) fails :bad_weight("odd")
}

test "the largest numbers that are allowed give a finite score" {
  var index = Index.new()
  index.put(Item { id: 1, position: Point { x: 1e20, y: 1e20 }, terms: [("all", 1e20)] })
  query = Query {
    near: Point { x: -1e20, y: -1e20 },
    terms: [required("all", 1e20)],
    falloff: each(Falloff.linear(1e-20), :reciprocal(1e-20), :exponential(1e-20), :gaussian(1e-20)),
    distance_weight: 1e20,
  }

  expect index.search(query).map(hit => hit.score) == [1e40]
}

test "a problem says what's wrong" {
  expect "{Problem.bad_weight("late")}" == `the weight of "late" has to be from 0 to 1e20`
  expect "{Problem.repeated_word("late")}" == `the item has "late" more than once`
  expect "{Problem.bad_position}" == "a coordinate has to be from -1e20 to 1e20"
  expect "{Problem.bad_falloff}" == "a falloff's distance has to be from 1e-20 to 1e20"
  expect "{Problem.bad_distance_weight}" == "the distance weight has to be from 0 to 1e20"
}

test "an item of any length is refused for its first bad term" {
  size = each(2, 31, 32, 33, 200)
  good = List.filled_by(size, n => ("words that share both ends: {n} of a few hundred", 1.0))
  terms = each(good, List.filled_by(size, n => ("w{n}", 1.0)))
  var index = Index.new(), item = Item { id: 1, position: here, terms }
  index.put(item)
  item.terms[size - 1] = terms[0]
  expect index.put(item) fails :repeated_word(_)
  item.terms[size - 2].1 = -1.0
  expect index.put(item) fails :bad_weight(_)
  expect index.remove(1)?.terms == terms
}

test "a rebuild keeps items of every length" {
  var index = Index.new()
  items = List.filled_by(40, id => {
    Item { id, position: here, terms: List.filled_by(id * 37 % 300, n => ("w{n}", F64(id))) }
  })

  for item in items + items + items { index.put(item) }
  expect index.root.slots.size < 3 * items.size
  expect items.all(item => index.remove(item.id) == item)
}
