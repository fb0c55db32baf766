const here = Point { x: 0.0, y: 0.0 }

fn bakery(id: Int, x: F64) -> Item {
  Item { id, position: Point { x, y: 0.0 }, terms: [("late", 0.5), ("bakery", 1.0)] }
}

test "an item comes back as it was put in" {
  var index = Index.new()
  index.put(bakery(1, 5.0))
  expect index.has(1) and index.size() == 1
  expect index.remove(1) == bakery(1, 5.0)
  expect index.remove(1) is none and not index.has(1) and index.size() == 0
}

test "putting an id again replaces its item" {
  var index = Index.new()
  index.put(bakery(1, 5.0))
  cafe = Item { id: 1, position: here, terms: [("cafe", 2.0)] }
  index.put(cafe)
  expect index.size() == 1 and index.remove(1) == cafe
}

test "a refused item leaves the one that it would have replaced" {
  var index = Index.new()
  index.put(bakery(1, 5.0))
  bad = each(F64.nan(), F64.infinity(), 2e20, -2e20)
  expect index.put(bakery(1, bad)) fails :bad_position
  expect index.put(Item {
    id: 1,
    position: Point { x: 0.0, y: bad },
    terms: [],
  }) fails :bad_position

  expect index.put(Item {
    id: 1,
    position: here,
    terms: [("new", 1.0), ("odd", bad)],
  }) fails :bad_weight("odd")

  expect index.put(Item { id: 1, position: here, terms: [("odd", -0.5)] }) fails :bad_weight("odd")
  expect index.put(Item {
    id: 1,
    position: here,
    terms: [("new", 1.0), ("new", 1.0)],
  }) fails :repeated_word("new")

  expect index.vocabulary.find("new") is none
  expect index.remove(1) == bakery(1, 5.0)
}

test "a word is forgotten with the last item that has it" {
  var index = Index.new()
  for id in [1, 2] { index.put(bakery(id, 5.0)) }
  _ = index.remove(1)
  expect index.vocabulary.find("late") is not none
  _ = index.remove(2)
  expect index.vocabulary.find("late") is none
}
