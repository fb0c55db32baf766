import ./falloff { Falloff }
import ./geometry { Position }
import ./scoring { Choice, Clause }
import ./entry { TermId, Weight }

const common: TermId = 0
const rare: TermId = 1
const unused: TermId = 2

// A grid of 60 by 60 entries, of which only the last has the rare term.
fn town(spacing: F64, weight: Weight = 1.0) -> (Root, Store) {
  var root = Root.new(), store = Store.new()
  root.expect_terms(3)
  for id in 0..3600 {
    position = Position { x: F64(id % 60) * spacing, y: F64(id / 60) * spacing }
    terms = [(common, weight), (rare, weight)]
    number = store.add(id, terms[..if id == 3599 { 2 } else { 1 }])
    root.insert(store, number, position, root.home_for(position))
  }

  root.settle_arrivals(store)
  (root, store)
}

fn from_the_corner(term: TermId, is_required: Bool) -> Scorer {
  Scorer {
    origin: Position { x: 0.0, y: 0.0 },
    clauses: [Clause { choices: [Choice { term, weight: 1.0 }], is_required }],
    falloff: Falloff { curve: :reciprocal, half_distance: 5.0 },
    distance_weight: 1.0,
  }
}

fn ids(hits: [Hit]) -> List<Int> { hits.map(hit => hit.id) }

test "the nearest come first, and a search carries on where it stopped" {
  (root, store) = town(1.0)
  var results = start(root, store, from_the_corner(common, false))
  expect results.items_scored == 0
  expect ids(results.top(3)) == [0, 1, 60]
  expect ids(results.top(3)) == [61, 2, 120]
  expect results.items_scored <= 200
  expect results.top(9999).size == 3594
  expect results.next() is none
}

test "a good match across town is found without scoring what's between" {
  (root, store) = town(1.0)
  var results = start(root, store, from_the_corner(rare, false))
  expect ids(results.top(2)) == [3599, 0]
  expect results.items_scored <= 200
}

test "branches without a required term are never opened" {
  (root, store) = town(1.0)
  var one = start(root, store, from_the_corner(rare, true))
  expect ids(one.top(5)) == [3599] and one.items_scored <= 48
  var nothing = start(root, store, from_the_corner(unused, true))
  expect nothing.next() is none and nothing.items_scored == 0
}

test "a tie among all the entries doesn't have them all scored" {
  (root, store) = town(0.0, each(1.0, 0.7))
  var results = start(root, store, from_the_corner(common, false))
  expect ids(results.top(3)) == [0, 1, 2] and results.items_scored <= 48
}

// The tests of skipping only put a ceiling on this count, so they rely on its not being too low.
test "each hit was scored, and reading every result scores each item only a few times" {
  (root, store) = town(1.0)
  var results = start(root, store, from_the_corner(common, false)), given = 0
  while results.next() is not none {
    given += 1
    expect results.items_scored >= given
  }

  expect given == 3600 and results.items_scored <= 4 * 3600
}

test "a round takes the first few results to ten times as many, and later ones to about four times" {
  expect [0, 1, 10, 11, 100].map(found => round_size_after(found)) == [0, 9, 90, 93, 360]
}
