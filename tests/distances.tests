// Compares distances with `hypot`, at every scale that a coordinate can have. The claims and the
// plain search use the index's own formula, so they can't tell where that's a poor one.

import nearby { Index, Item, Point, Query }
import random

// Points are drawn from a square that reaches 2 to this power from the origin.
type Exponent = Int where -1074 <= it <= 66

const least_float = 5e-324

fn some_point(exponent: Exponent, edit rng: random.Rng) -> Point {
  [x, y] = [2.0 * rng.float() - 1.0, 2.0 * rng.float() - 1.0]
  Point { x: x * F64(exponent).exp2(), y: y * F64(exponent).exp2() }
}

// Fifteen digits, or the last one where a number is too small to have that many.
fn tolerance_at(distance: F64) -> F64 { max(distance * 1e-15, least_float) }

// The items have no terms, so they should come out nearest first.
fn check_distances(near: Point, positions: [Point]) {
  var index = Index.new(), furthest = 0.0
  for id, position in positions { index.put(Item { id, position, terms: [] }) }
  hits = index.search(Query { near, terms: [], falloff: :reciprocal(1.0) }).list()
  expect hits.size == positions.size

  for hit in hits {
    distance = (positions[hit.id].x - near.x).hypot(positions[hit.id].y - near.y)
    expect (hit.distance - distance).abs() <= tolerance_at(distance)
    expect distance >= furthest - tolerance_at(furthest)
    furthest = max(furthest, distance)
  }
}

test "like items come nearest first, with their true distances, at every scale" {
  set_time_limit(120s)
  var rng = random.new(1)
  for exponent in -1074..=66 {
    near = some_point(exponent, edit rng)
    check_distances(near, List.filled_by(40, _ => some_point(exponent, edit rng)))
  }
}

test "like items come nearest first, with their true distances, at mixed scales" (
  exponents: List<Exponent>,
  near_exponent: Exponent,
  seed: Int,
) {
  var rng = random.new(seed)
  near = some_point(near_exponent, edit rng)
  check_distances(near, exponents.map(exponent => some_point(exponent, edit rng)))
}
