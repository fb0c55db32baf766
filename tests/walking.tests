// How a walking radius changes the scores of a few bakeries.

import nearby { Falloff, Hit, Index, Item, Point, Problem, Query, preferred }

fn bakery(id: Int, x: F64, y: F64, weight: F64) -> Item {
  Item { id, position: Point { x, y }, terms: [("bakery", weight)] }
}

fn bakeries() -> Index {
  var index = Index.new()
  index.put(bakery(1, 0.0, 50.0, 0.75))
  index.put(bakery(2, 150.0, 200.0, 0.875))
  index.put(bakery(3, 800.0, 0.0, 1.0))
  index
}

fn no_radius() -> Query {
  Query { near: Point { x: 0.0, y: 0.0 }, terms: [preferred("bakery")], falloff: :linear(500.0) }
}

fn within(walking_radius: F64) -> Query { Query { ..no_radius(), walking_radius } }

fn hits_for(query: Query, index: Index = bakeries()) -> List<Hit> { index.search(query).list() }

// Checks each hit's id, text score and distance score.
fn check_scores(query: Query, wanted: [(Int, F64, F64)], index: Index = bakeries()) {
  hits = hits_for(query, index)
  expect hits.map(hit => (hit.id, hit.text_score)) == wanted.map(each => (each.0, each.1))
  for at, hit in hits { expect (hit.distance_score - wanted[at].2).abs() <= 1e-12 }
}

test "with no radius, or one of 0, the score falls from the first step" {
  check_scores(no_radius(), [(1, 0.75, 0.95), (2, 0.875, 0.75), (3, 1.0, 0.2)])
  expect hits_for(within(each(0.0, -0.0))) == hits_for(no_radius())
}

test "within the radius the better bakery wins, and each hit has its true distance" {
  check_scores(within(300.0), [(2, 0.875, 1.0), (1, 0.75, 1.0), (3, 1.0, 0.5)])
  expect hits_for(within(300.0)).map(hit => hit.distance) == [250.0, 50.0, 800.0]
}

test "an item that's exactly on the edge is within the radius" {
  check_scores(within(250.0), [(2, 0.875, 1.0), (1, 0.75, 1.0), (3, 1.0, 0.45)])
}

test "an item within the radius gets the query's own distance weight" {
  query = Query { ..within(300.0), distance_weight: 2.0 }
  check_scores(query, [(2, 0.875, 2.0), (1, 0.75, 2.0), (3, 1.0, 1.0)])
}

test "every falloff goes by the distance less the radius" {
  var index = bakeries()
  index.put(bakery(4, 1300.0, 0.0, 0.5))
  (falloff, furthest) = each(
    (Falloff.linear(500.0), 0.0),
    (Falloff.reciprocal(500.0), 1.0 / 3.0),
    (Falloff.exponential(500.0), 0.25),
    (Falloff.gaussian(500.0), 0.0625),
  )
  query = Query { ..within(300.0), falloff }
  check_scores(query, [(2, 0.875, 1.0), (1, 0.75, 1.0), (3, 1.0, 0.5), (4, 0.5, furthest)], index)
}

test "a limit goes by the true distance, and may be inside the radius" {
  check_scores(Query { ..within(300.0), distance_limit: 600.0 }, [(2, 0.875, 1.0), (1, 0.75, 1.0)])
  check_scores(Query { ..within(300.0), distance_limit: 100.0 }, [(1, 0.75, 1.0)])
}

test "with the widest radius, only the words count" {
  check_scores(within(1e20), [(3, 1.0, 1.0), (2, 0.875, 1.0), (1, 0.75, 1.0)])
}

test "a tie within the radius still goes to the nearer item" {
  var index = Index.new()
  for id in 1..=3 { index.put(bakery(id, 400.0 - 100.0 * F64(id), 0.0, 0.5)) }
  check_scores(within(300.0), [(3, 0.5, 1.0), (2, 0.5, 1.0), (1, 0.5, 1.0)], index)
}

test "a radius that's out of range is refused" {
  bad = each(-1.0, -5e-324, 2e20, F64.infinity(), F64.nan())
  expect hits_for(within(bad)) fails :bad_walking_radius
  expect "{Problem.bad_walking_radius}" == "the walking radius has to be from 0 to 1e20"
}
