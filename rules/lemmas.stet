// The private steps that the laws' proofs share.

part of nearby

proof fn wider_terms_score_no_less(item: Item, narrow: [QueryTerm], wide: [QueryTerm]) {
  require are_valid(item.terms), are_wider(wide, narrow)
  require every term in narrow { have_valid_weights(term.words()) }
  require every term in wide { have_valid_weights(term.words()) }
  claim 0.0 <= text_score_for(item, narrow) <= text_score_for(item, wide) <= 1e59

  if narrow.size == 0 { return }
  last = narrow.size - 1
  wider_terms_score_no_less(item, narrow[..last], wide[..last])
  the_best_product_is_the_largest(item, narrow[last].words())
  the_best_product_is_the_largest(item, wide[last].words())
  scoring.more_sums_to_more(
    text_score_for(item, narrow[..last]),
    text_score_for(item, wide[..last]),
    best_product_for(item, narrow[last].words()),
    best_product_for(item, wide[last].words()),
  )
}

proof fn equal_weights_score_alike(a: Item, b: Item, terms: [QueryTerm]) {
  require are_valid(a.terms), are_valid(b.terms)
  require every term in terms {
    have_valid_weights(term.words()) and weigh_alike(a, b, term.words())
  }

  claim 0.0 <= text_score_for(a, terms) <= 1e59
    and text_score_for(a, terms) == text_score_for(b, terms)
  claim terms.count(term => not term.is_required and meets(a, term))
    == terms.count(term => not term.is_required and meets(b, term))

  last = terms.last() else return
  earlier = terms[..terms.size - 1]
  equal_weights_score_alike(a, b, earlier)
  equal_weights_multiply_alike(a, b, last.words())
  (one, other) = (best_product_for(a, last.words()), best_product_for(b, last.words()))
  scoring.more_sums_to_more(text_score_for(a, earlier), text_score_for(b, earlier), one, other)
  scoring.more_sums_to_more(text_score_for(b, earlier), text_score_for(a, earlier), other, one)
}

proof fn equal_weights_multiply_alike(a: Item, b: Item, words: [Alternative]) {
  require are_valid(a.terms),
    are_valid(b.terms),
    have_valid_weights(words),
    weigh_alike(a, b, words)
  claim 0.0 <= best_product_for(a, words) <= 2e40
    and best_product_for(a, words) == best_product_for(b, words)

  last = words.last() else return
  equal_weights_multiply_alike(a, b, words[..words.size - 1])
  if weight_in(a, last.word) is some(one) and weight_in(b, last.word) is some(other) {
    scoring.product_rises(last.weight, one, other)
    scoring.product_rises(last.weight, other, one)
  }
}

proof fn the_nearer_scores_no_less(
  query: Query,
  a: Item,
  near: Hit,
  other: Query,
  b: Item,
  far: Hit,
) {
  require is_in_range(query), is_hit_for(near, a, query), is_hit_for(far, b, other)
  require identical(other, Query {
    ..query,
    terms: other.terms,
    walking_radius: other.walking_radius,
  })

  require 0.0 <= other.walking_radius <= query.walking_radius
  require 0.0 <= far.text_score <= near.text_score <= 1e59, near.distance <= far.distance
  claim near.score >= far.score and near.distance_score >= far.distance_score

  falloff = falloff_of(query)
  short = geometry.distance_beyond(query.walking_radius, near.distance)
  long = geometry.distance_beyond(other.walking_radius, far.distance)
  geometry.nearer_is_no_further_beyond(
    query.walking_radius, near.distance, other.walking_radius, far.distance,
  )
  curves.a_closeness_always_returns(falloff, short)
  curves.a_closeness_always_returns(falloff, long)
  curves.nearer_is_no_less_close(falloff, short, long)
  (less, more) = (falloff.closeness(long), falloff.closeness(short))

  scoring.product_rises(query.distance_weight, less, more)
  scoring.sum_rises(far.text_score, near.text_score, query.distance_weight, less, more)
}

spec fn falloff_of(query: Query) -> curves.Falloff {
  require is_in_range(query)

  curves.Falloff { curve: query.falloff.curve(), half_distance: query.falloff.half_distance() }
}

proof fn times_one_is_exact(weight: F64, one: F64) {
  require 0.0 <= weight <= 1e20, one == 1.0
  claim weight * one == weight
}
