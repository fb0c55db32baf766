// The plain version of a search, which scores every item and sorts them. The index has to give
// these very hits, to the last bit.

import nearby { Alternative, Falloff, Hit, Item, Query, QueryTerm }
import /core/falloff as curves

pub fn search(items: [Item], query: Query) -> List<Hit> {
  items.filter_map(item => hit_of(item, query)).sorted_by(hit => (-hit.score, hit.distance, hit.id))
}

fn hit_of(item: Item, query: Query) -> Hit? {
  if item.terms.any(((word, _)) => query.excluded.has(word)) { return none }

  met = query.terms.filter(
    term => words_of(term).any(each => weight_of(item, each.word) is not none)
  )
  if met.count(term => not term.is_required) < query.minimum { return none }

  var text_score = 0.0
  for term in query.terms {
    products = words_of(term).filter_map(each => each.weight * try weight_of(item, each.word))
    match products.max() {
      some(best) => text_score += best
      none => if term.is_required { return none }
    }
  }

  distance = length_of(item.position.x - query.near.x, item.position.y - query.near.y)
  if query.distance_limit is some(limit) and distance > limit { return none }
  distance_score = if distance <= query.walking_radius {
    query.distance_weight
  } else {
    query.distance_weight * curve_of(query.falloff).closeness(distance - query.walking_radius)
  }

  Hit { id: item.id, score: text_score + distance_score, text_score, distance_score, distance }
}

pub fn words_of(term: QueryTerm) -> List<Alternative> {
  term.alternatives else [Alternative { word: term.word, weight: term.weight }]
}

fn weight_of(item: Item, word: Str) -> F64? { item.terms.first_where(term => term.0 == word)?.1 }

// A tiny length is measured in a smaller unit, so that its squares don't underflow.
fn length_of(across: F64, up: F64) -> F64 {
  length = (across * across + up * up).sqrt()
  if length >= 1e-150 { return length }

  unit = (-563.0).exp2()
  (x, y) = (across / unit, up / unit)
  min((x * x + y * y).sqrt() * unit, 1e-150)
}

fn curve_of(falloff: Falloff) -> curves.Falloff {
  match falloff {
    :linear(half) => curves.Falloff { curve: :linear, half_distance: half }
    :reciprocal(half) => curves.Falloff { curve: :reciprocal, half_distance: half }
    :exponential(half) => curves.Falloff { curve: :exponential, half_distance: half }
    :gaussian(half) => curves.Falloff { curve: :gaussian, half_distance: half }
  }
}
