// What counts as a match, in a village of six places.

import nearby {
  Alternative, Index, Item, Point, Problem, Query, QueryTerm, alternative, preferred, preferred_any,
  required, required_any,
}

fn place(id: Int, x: F64, y: F64, take terms: List<(Text, F64)>) -> Item {
  Item { id, position: Point { x, y }, terms }
}

fn village() -> Index {
  var index = Index.new()
  index.put(place(1, 30.0, 40.0, [("bakery", 0.5)]))
  index.put(place(2, 60.0, 80.0, [("bakery", 1.0), ("late", 0.5), ("chain", 0.0)]))
  index.put(place(3, 0.0, 150.0, [("patisserie", 1.0), ("late", 1.0)]))
  index.put(place(4, 300.0, 400.0, [("bakery", 1.0), ("late", 1.0)]))
  index.put(place(5, 0.0, 0.0, [("garage", 1.0)]))
  index.put(place(6, 0.0, -50.0, [("bakery", 0.5), ("patisserie", 0.75)]))
  index
}

fn query_for(take terms: List<QueryTerm>) -> Query {
  Query { near: Point { x: 0.0, y: 0.0 }, terms, falloff: :linear(100.0) }
}

fn late_bakery() -> Query { query_for([preferred("late"), preferred("bakery")]) }

// Each hit's id, text score and distance score.
fn scores(query: Query, index: Index = village()) -> List<(Int, F64, F64)> {
  index.search(query).map(hit => (hit.id, hit.text_score, hit.distance_score))
}

fn ids(query: Query) -> List<Int> { scores(query).map(hit => hit.0) }

test "with no limit, or the widest, every item is a result" {
  expect scores(Query { ..late_bakery(), distance_limit: each(none, some(1e20)) })
    == [(2, 1.5, 0.5), (4, 2.0, 0.0), (1, 0.5, 0.75), (6, 0.5, 0.75), (3, 1.0, 0.25), (5, 0.0, 1.0)]
}

test "a limit strikes out the items that are further away" {
  expect ids(Query { ..late_bakery(), distance_limit: 100.0 }) == [2, 1, 6, 5]
  expect ids(Query { ..late_bakery(), distance_limit: 99.9 }) == [1, 6, 5]
  expect ids(Query { ..late_bakery(), distance_limit: 0.0 }) == [5]
}

test "a limit of 0 leaves out an item that's all but on the very spot" {
  var index = Index.new()
  for id in 0..100 { index.put(place(id, F64(id) * 5e-324, 0.0, [])) }
  expect scores(Query { ..query_for([]), distance_limit: each(0.0, -0.0) }, index)
    == [(0, 0.0, 1.0)]
}

test "a limit that's out of range is refused" {
  bad = each(-1.0, 2e20, F64.infinity(), F64.nan())
  expect ids(Query { ..late_bakery(), distance_limit: bad }) fails :bad_distance_limit
  expect "{Problem.bad_distance_limit}" == "the distance limit has to be from 0 to 1e20"
}

test "an item with an excluded word is struck out, even at weight 0" {
  expect ids(Query { ..late_bakery(), excluded: ["chain"] }) == [4, 1, 6, 3, 5]
  expect ids(Query { ..query_for([]), excluded: ["bakery"] }) == [5, 3]
  expect ids(Query { ..query_for([]), excluded: ["garage", "zebra", "late"] }) == [1, 6]
}

test "a word that no item has excludes nothing" {
  expect scores(Query { ..late_bakery(), excluded: ["zebra"] }) == scores(late_bakery())
}

test "exclusion wins over a requirement" {
  expect ids(Query { ..query_for([required("bakery")]), excluded: ["bakery"] }) == []
}

fn bakery_or_patisserie(patisserie_weight: F64 = 1.0) -> List<Alternative> {
  [alternative("bakery"), alternative("patisserie", patisserie_weight)]
}

test "any one of the alternatives meets a term, which scores once" {
  query = query_for([required_any(bakery_or_patisserie())])
  expect scores(query)
    == [(6, 0.75, 0.75), (2, 1.0, 0.5), (1, 0.5, 0.75), (3, 1.0, 0.25), (4, 1.0, 0.0)]
  expect ids(Query { ..query, excluded: ["patisserie"] }) == [2, 1, 4]
}

test "a term scores by its best product, and not by the item's heaviest word" {
  expect scores(query_for([required_any(bakery_or_patisserie(0.5))]))
    == [(2, 1.0, 0.5), (1, 0.5, 0.75), (6, 0.5, 0.75), (4, 1.0, 0.0), (3, 0.5, 0.25)]
}

test "an alternative meets its term even at weight 0" {
  words: List<Alternative> = [alternative("chain"), alternative("garage", 0.0)]
  expect scores(query_for([required_any(words)])) == [(5, 0.0, 1.0), (2, 0.0, 0.5)]
}

test "an empty list is never met, even by the empty word" {
  var index = village()
  index.put(place(7, 0.0, 0.0, [("", 1.0)]))
  expect scores(query_for([required_any([])]), index) == []
  expect scores(query_for([preferred_any([])]), index) == scores(query_for([]), index)
}

test "a list of one word is a plain term, however often the word is there" {
  words = List.filled(each(1, 2, 100), alternative("late", 2.0))
  expect scores(query_for([preferred_any(words)])) == scores(query_for([preferred("late", 2.0)]))
  expect scores(query_for([required_any(words)])) == scores(query_for([required("late", 2.0)]))
}

test "a word that's in two terms scores in each" {
  query = query_for([required("patisserie"), preferred_any(bakery_or_patisserie())])
  expect scores(query) == [(6, 1.5, 0.75), (3, 2.0, 0.25)]
}

test "an alternative's bad weight is refused by its word" {
  words = bakery_or_patisserie(each(-1.0, 2e20, F64.nan()))
  expect ids(query_for([preferred_any(words)])) fails :bad_weight("patisserie")
}

test "a minimum strikes out the items that meet too few preferred terms" {
  expect ids(Query { ..late_bakery(), minimum: 1 }) == [2, 4, 1, 6, 3]
  expect ids(Query { ..late_bakery(), minimum: 2 }) == [2, 4]
  expect ids(Query { ..late_bakery(), minimum: each(3, Int.max_value()) }) == []
}

test "a required term doesn't count toward the minimum" {
  expect ids(Query { ..query_for([required("bakery"), preferred("late")]), minimum: 1 }) == [2, 4]
}

test "a term that's met at weight 0 counts, and one that's given twice counts twice" {
  times = each(1, 2)
  query = Query { ..query_for(List.filled(times, preferred("chain"))), minimum: times }
  expect scores(query) == [(2, 0.0, 0.5)]
}

test "a negative minimum is refused" {
  expect ids(Query { ..late_bakery(), minimum: -1 }) fails :bad_minimum
  expect "{Problem.bad_minimum}" == "the minimum can't be negative"
}

fn late_and_sweet() -> Query {
  Query { ..query_for([preferred("late"), preferred_any(bakery_or_patisserie())]), minimum: 2 }
}

test "a list of alternatives counts as one term" {
  expect scores(late_and_sweet()) == [(3, 2.0, 0.25), (2, 1.5, 0.5), (4, 2.0, 0.0)]
}

test "all four work together, before and after some changes" {
  query = Query { ..late_and_sweet(), distance_limit: 150.0, excluded: ["chain"] }
  expect ids(query) == [3]

  var index = village()
  index.put(place(2, 60.0, 80.0, [("bakery", 1.0), ("late", 0.5)]))
  index.put(place(4, 0.0, 100.0, [("bakery", 1.0), ("late", 1.0)]))
  _ = index.remove(3)
  expect scores(query, index) == [(4, 2.0, 0.5), (2, 1.5, 0.5)]
}

test "a long list scores as a short one does, by each word's greatest weight" {
  padding = List.filled_by(100, n => alternative(["bakery", "zebra"][n % 2], 0.001 * F64(n)))
  words = padding + bakery_or_patisserie() + padding
  expect scores(query_for([required_any(words)]))
    == scores(query_for([required_any(bakery_or_patisserie())]))
}

fn bakery_and_late() -> Index {
  var index = Index.new()
  index.put(place(1, 0.0, 0.0, [("bakery", 1.0)]))
  index.put(place(2, 0.0, 0.0, [("late", 0.75)]))
  index
}

fn scores_with_late(term: QueryTerm) -> List<(Int, F64, F64)> {
  scores(query_for([term, preferred("late", 2.0)]), bakery_and_late())
}

test "a list is weighted by its alternatives" {
  list = preferred_any([alternative("bakery")])
  expect scores_with_late(list) == [(2, 1.5, 1.0), (1, 1.0, 1.0)]
  expect scores_with_late(QueryTerm { ..list, weight: 1.0 }) == [(2, 1.5, 1.0), (1, 1.0, 1.0)]
  expect scores_with_late(preferred_any([alternative("bakery", 2.0)]))
    == [(1, 2.0, 1.0), (2, 1.5, 1.0)]
}

test "a term that has a list is refused if it has a weight of its own" {
  words: List<Alternative> = each([alternative("bakery")], [])
  list = each(preferred_any(words), required_any(words))
  term = QueryTerm { ..list, weight: each(2.0, 0.0, -1.0, F64.nan()) }
  expect scores_with_late(term) fails :word_or_weight_beside_list
}

test "a term that has a list is refused if it has a word of its own" {
  term = QueryTerm { ..required("bakery"), alternatives: [alternative("patisserie")] }
  expect scores(query_for([term]), bakery_and_late()) fails :word_or_weight_beside_list
  expect "{Problem.word_or_weight_beside_list}"
    == "a term with a list can't have its own word or weight: these belong on the alternatives"
  expect scores(query_for([required_any(bakery_or_patisserie())]), bakery_and_late())
    == [(1, 1.0, 1.0)]
}

test "a plain term's word may be empty, at any weight" {
  weight = each(0.0, 1.0, 2.0, 1e20)
  var index = Index.new()
  index.put(place(1, 0.0, 0.0, [("", 1.0)]))
  expect scores(query_for([each(preferred("", weight), required("", weight))]), index)
    == [(1, weight, 1.0)]
}
