// Draws queries for the tests that compare the index with a slow model.

import nearby { Falloff, Point, Query, QueryTerm, alternative }

// Each test has its own words, numbers and places.
pub trait Source {
  chance(edit self, share: F64) -> Bool
  below(edit self, count: Int) -> Int
  some_word(edit self) -> Text
  some_query_weight(edit self) -> F64
  some_origin(edit self) -> Point
  some_half_distance(edit self) -> F64
  some_distance_weight(edit self) -> F64
  some_limit(edit self, origin: Point) -> F64?
  some_radius(edit self, origin: Point) -> F64
}

// How often a query has each thing. A number is drawn evenly from its list.
pub data Mix {
  most_terms: Int,
  required_share: F64,
  plain_share: F64,
  required_list_share: F64,
  list_sizes: List<Int>,
  limit_share: F64,
  exclusion_share: F64,
  most_excluded: Int,
  minimum_share: F64,
  minimums: List<Int>,
}

pub fn falloffs(half: F64) -> [Falloff; 4] {
  [:linear(half), :reciprocal(half), :exponential(half), :gaussian(half)]
}

pub fn Mix.some_query<S: Source>(self, edit source: S) -> Query {
  terms = List.filled_by(source.below(@most_terms + 1), _ => QueryTerm {
    word: source.some_word(),
    weight: source.some_query_weight(),
    is_required: source.chance(@required_share),
  })

  half = source.some_half_distance()
  Query {
    near: source.some_origin(),
    terms,
    falloff: falloffs(half)[source.below(4)],
    distance_weight: source.some_distance_weight(),
  }
}

// The same, but with any of alternatives, a limit, excluded words and a minimum.
pub fn Mix.some_strict_query<S: Source>(self, edit source: S) -> Query {
  var query = @some_query(edit source)
  for edit term in query.terms {
    if source.chance(@plain_share) { continue }
    (term.word, term.weight, term.is_required) = ("", 1.0, source.chance(@required_list_share))
    size = @list_sizes[source.below(@list_sizes.size)]
    term.alternatives =
      List.filled_by(size, _ => alternative(source.some_word(), source.some_query_weight()))
  }

  if source.chance(@limit_share) { query.distance_limit = source.some_limit(query.near) }
  if source.chance(@exclusion_share) {
    query.excluded = List.filled_by(1 + source.below(@most_excluded), _ => source.some_word())
  }

  if source.chance(@minimum_share) { query.minimum = @minimums[source.below(@minimums.size)] }
  query
}

// Either kind, with a walking radius.
pub fn Mix.some_walking_query<S: Source>(self, edit source: S) -> Query {
  query = if source.chance(0.5) {
    @some_query(edit source)
  } else {
    @some_strict_query(edit source)
  }

  Query { ..query, walking_radius: source.some_radius(query.near) }
}
