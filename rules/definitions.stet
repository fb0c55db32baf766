// Defines what's valid, what's a match and what it scores, for the claims on the calls in
// core/index.stet and for the laws. Nothing here runs.

part of nearby

import ../core/falloff as curves { Curve, HalfDistance }
import ../core/geometry { Coordinate, Distance, Position }

internal spec fn is_in_the_plane(point: Point) -> Bool {
  point.x.abs() <= 1e20 and point.y.abs() <= 1e20
}

internal spec fn Falloff.curve(self) -> Curve {
  match self {
    :linear(_) => :linear
    :reciprocal(_) => :reciprocal
    :exponential(_) => :exponential
    :gaussian(_) => :gaussian
  }
}

internal spec fn Falloff.half_distance(self) -> F64 {
  match self {
    :linear(half) | :reciprocal(half) | :exponential(half) | :gaussian(half) => half
  }
}

internal spec fn is_in_range(query: Query) -> Bool {
  is_in_the_plane(query.near)
    and 1e-20 <= query.falloff.half_distance() <= 1e20
    and 0.0 <= query.distance_weight <= 1e20
    and (if query.distance_limit is some(limit) { 0.0 <= limit <= 1e20 })
    and query.minimum >= 0
    and 0.0 <= query.walking_radius <= 1e20
    and every term in query.terms {
      term.has_nothing_beside_a_list() and have_valid_weights(term.words())
    }
}

pub spec fn QueryTerm.has_nothing_beside_a_list(self) -> Bool {
  @alternatives is none or (@word == "" and @weight == 1.0)
}

// A plain term is a list of one word.
pub spec fn QueryTerm.words(self) -> [Alternative] {
  if @alternatives is some(list) { list } else { [Alternative { word: @word, weight: @weight }] }
}

internal spec fn have_valid_weights(words: [Alternative]) -> Bool {
  every each in words { 0.0 <= each.weight <= 1e20 }
}

// Every weight is in range, and no word is there twice.
internal spec fn are_valid(terms: [(Text, F64)]) -> Bool {
  every j in 0..terms.size {
    0.0 <= terms[j].1 <= 1e20 and every i in 0..j { terms[i].0 != terms[j].0 }
  }
}

internal spec fn weight_in(item: Item, word: Str) -> F64? {
  item.terms.first_where(term => term.0 == word)?.1
}

pub spec fn meets(item: Item, term: QueryTerm) -> Bool {
  any each in term.words() { weight_in(item, each.word) is not none }
}

pub spec fn has_required_words(item: Item, query: Query) -> Bool {
  every term in query.terms {
    if term.is_required { meets(item, term) }
  }
}

pub spec fn meets_the_minimum(item: Item, query: Query) -> Bool {
  query.terms.count(term => not term.is_required and meets(item, term)) >= query.minimum
}

pub spec fn has_no_excluded_word(item: Item, query: Query) -> Bool {
  every word in query.excluded { weight_in(item, word) is none }
}

pub spec fn is_within_the_limit(item: Item, query: Query) -> Bool {
  limit = query.distance_limit else return true
  position_at(item.position) is some(position)
    and position_at(query.near) is some(origin)
    and position.straight_line_to(origin) <= limit
}

// The item should be one of the query's results.
pub spec fn is_match(item: Item, query: Query) -> Bool {
  opaque
  has_required_words(item, query)
    and meets_the_minimum(item, query)
    and has_no_excluded_word(item, query)
    and is_within_the_limit(item, query)
}

// The largest product of a word's weight and the item's weight for it, or 0 if it has none of them.
internal spec fn best_product_for(item: Item, words: [Alternative]) -> F64 {
  last = words.last() else return 0.0
  earlier = best_product_for(item, words[..words.size - 1])
  weight = weight_in(item, last.word) else return earlier
  max(earlier, last.weight * weight)
}

// The sum, in the query's order, of each term's best product.
internal spec fn text_score_for(item: Item, terms: [QueryTerm]) -> F64 {
  last = terms.last() else return 0.0
  text_score_for(item, terms[..terms.size - 1]) + best_product_for(item, last.words())
}

internal spec fn position_at(point: Point) -> Position? {
  Position { x: try Coordinate.of(point.x), y: try Coordinate.of(point.y) }
}

// The distance weight, times the falloff at what the distance is beyond the walking radius.
spec fn distance_score_for(distance: F64, query: Query) -> F64? {
  opaque
  half_distance = try HalfDistance.of(query.falloff.half_distance())
  beyond = try Distance.of(max(distance - query.walking_radius, 0.0))
  falloff = curves.Falloff { curve: query.falloff.curve(), half_distance }
  query.distance_weight * falloff.closeness(beyond)
}

// The hit has the scores that README.md gives.
pub spec fn is_hit_for(hit: Hit, item: Item, query: Query) -> Bool {
  position = position_at(item.position) else return false
  origin = position_at(query.near) else return false
  hit.id == item.id
    and hit.distance == position.straight_line_to(origin)
    and identical(hit.text_score, text_score_for(item, query.terms))
    and identical(some(hit.distance_score), distance_score_for(hit.distance, query))
    and identical(hit.score, hit.text_score + hit.distance_score)
}

// The two have the same weight for each of the words, or both lack it.
spec fn weigh_alike(a: Item, b: Item, words: [Alternative]) -> Bool {
  every each in words { weight_in(a, each.word) == weight_in(b, each.word) }
}

// The two differ only in their limits, excluded words and minimums, and none of `strict`'s is
// laxer.
pub spec fn is_stricter(strict: Query, loose: Query) -> Bool {
  identical(strict, Query {
    ..loose,
    distance_limit: strict.distance_limit,
    excluded: strict.excluded,
    minimum: strict.minimum,
  })
    and (if loose.distance_limit is some(far) {
      strict.distance_limit is some(near) and near <= far
    })
    and (every word in loose.excluded { strict.excluded.has(word) })
    and strict.minimum >= loose.minimum
}

// The two differ only in that `wide`'s terms may list more words, anywhere in their lists.
pub spec fn is_wider(wide: Query, narrow: Query) -> Bool {
  identical(wide, Query { ..narrow, terms: wide.terms }) and are_wider(wide.terms, narrow.terms)
}

spec fn are_wider(wide: [QueryTerm], narrow: [QueryTerm]) -> Bool {
  wide.size == narrow.size and every at, term in narrow {
    wide[at].is_required == term.is_required and every each in term.words() {
      any same in wide[at].words() { identical(same, each) }
    }
  }
}

// The two differ only in their walking radii, and `long`'s is no smaller.
pub spec fn walks_further(long: Query, short: Query) -> Bool {
  identical(long, Query { ..short, walking_radius: long.walking_radius })
    and long.walking_radius >= short.walking_radius
}
