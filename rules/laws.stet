// What follows from the definitions. A caller's proofs can cite these, as those in proved.stet do.

part of nearby

// Of two items with the same words and weights, in any order, the nearer gets the hit that ranks
// higher. Only the limit or an excluded word can make one a match and not the other.
pub proof fn the_nearer_ranks_higher(query: Query, a: Item, near: Hit, b: Item, far: Hit) {
  require is_in_range(query), are_valid(a.terms), are_valid(b.terms)
  require every term in query.terms { weigh_alike(a, b, term.words()) }
  require is_hit_for(near, a, query), is_hit_for(far, b, query)
  claim has_required_words(a, query) == has_required_words(b, query)
  claim if near.distance <= far.distance and is_match(b, query) and has_no_excluded_word(a, query) {
    is_match(a, query)
  }

  claim if is_within_the_limit(a, query) == is_within_the_limit(b, query)
      and has_no_excluded_word(a, query) == has_no_excluded_word(b, query) {
    is_match(a, query) == is_match(b, query)
  }

  claim if near.distance < far.distance {
    near.score >= far.score and near.ranks_above(far) and not far.ranks_above(near)
  }

  equal_weights_score_alike(a, b, query.terms)
  if near.distance < far.distance { the_nearer_scores_no_less(query, a, near, query, b, far) }
}

pub proof fn a_stricter_match_is_a_match(item: Item, loose: Query, strict: Query) {
  require is_stricter(strict, loose)
  claim if is_match(item, strict) { is_match(item, loose) }
}

pub proof fn a_filter_changes_no_hit(item: Item, loose: Query, a: Hit, strict: Query, b: Hit) {
  require is_in_range(loose), are_valid(item.terms), is_stricter(strict, loose)
  claim if is_hit_for(a, item, loose) and is_hit_for(b, item, strict) { a == b }

  if not (is_hit_for(a, item, loose) and is_hit_for(b, item, strict)) { return }
  equal_weights_score_alike(item, item, loose.terms)
  the_nearer_scores_no_less(loose, item, a, loose, item, b)
  the_nearer_scores_no_less(loose, item, b, loose, item, a)
}

pub proof fn a_match_stays_a_match(item: Item, narrow: Query, wide: Query) {
  require is_wider(wide, narrow)
  claim if is_match(item, narrow) { is_match(item, wide) }
}

pub proof fn a_wider_query_scores_no_less(item: Item, narrow: Query, a: Hit, wide: Query, b: Hit) {
  require is_in_range(narrow), is_in_range(wide), are_valid(item.terms), is_wider(wide, narrow)
  claim if is_hit_for(a, item, narrow) and is_hit_for(b, item, wide) { b.score >= a.score }

  if not (is_hit_for(a, item, narrow) and is_hit_for(b, item, wide)) { return }
  wider_terms_score_no_less(item, narrow.terms, wide.terms)
  the_nearer_scores_no_less(wide, item, b, narrow, item, a)
}

// An item that's within the walking radius, or on its edge, gets exactly the whole distance weight.
pub proof fn a_short_walk_costs_nothing(query: Query, item: Item, hit: Hit) {
  require is_in_range(query), is_hit_for(hit, item, query)
  claim if hit.distance <= query.walking_radius { hit.distance_score == query.distance_weight }

  if hit.distance > query.walking_radius { return }
  beyond = geometry.distance_beyond(query.walking_radius, hit.distance)
  curves.a_closeness_always_returns(falloff_of(query), beyond)
  curves.no_distance_is_wholly_close(falloff_of(query), beyond)
  closeness = falloff_of(query).closeness(beyond)

  times_one_is_exact(query.distance_weight, closeness)
}

pub proof fn a_radius_strikes_nothing_out(item: Item, short: Query, long: Query) {
  require walks_further(long, short)
  claim is_match(item, short) == is_match(item, long)
}

pub proof fn a_larger_radius_scores_no_less(item: Item, short: Query, a: Hit, long: Query, b: Hit) {
  require is_in_range(short), is_in_range(long), are_valid(item.terms), walks_further(long, short)
  claim if is_hit_for(a, item, short) and is_hit_for(b, item, long) {
    b.score >= a.score and b.text_score == a.text_score and b.distance == a.distance
  }

  if not (is_hit_for(a, item, short) and is_hit_for(b, item, long)) { return }
  equal_weights_score_alike(item, item, short.terms)
  the_nearer_scores_no_less(long, item, b, short, item, a)
}

// A term adds one of its words' products, and no other is greater. Or else it adds nothing.
pub proof fn the_best_product_is_the_largest(item: Item, words: [Alternative]) {
  spec best = best_product_for(item, words)

  require are_valid(item.terms), have_valid_weights(words)

  claim 0.0 <= best <= 2e40 and every each in words {
    if weight_in(item, each.word) is some(weight) { each.weight * weight <= best }
  }

  claim best == 0.0 or any each in words {
    weight_in(item, each.word) is some(weight) and each.weight * weight == best
  }

  last = words.last() else return
  the_best_product_is_the_largest(item, words[..words.size - 1])
  if weight_in(item, last.word) is some(weight) {
    scoring.product_rises(last.weight, weight, weight)
  }
}

// However near an item is, it isn't mistaken for one that's exactly at the query's position.
pub proof fn only_the_very_spot_is_no_distance_away(query: Query, item: Item, hit: Hit) {
  require is_hit_for(hit, item, query)
  claim (hit.distance == 0.0) == (item.position == query.near)

  if position_at(item.position) is some(position) and position_at(query.near) is some(origin) {
    geometry.only_the_same_position_is_no_distance_away(position, origin)
  }
}
