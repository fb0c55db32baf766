// Ranks items by a blend of word relevance and distance.
//
// Put items in an Index, each with a position and weighted terms. A search gives them back one at a
// time, best first, and skips the areas that can't hold the next result.

pub module

import ./core/falloff as curves { Curve, HalfDistance }
import ./core/geometry { Coordinate, Distance, Position }
import ./core/index
import ./core/scoring
import ./core/search

// A place in the plane, in any unit. Each coordinate has to be from -1e20 to 1e20.
pub data Point { x: F64, y: F64 }

// Each term is a word and its weight, which has to be from 0 to 1e20. Words are compared exactly.
pub data Item { id: Int, position: Point, terms: List<(Text, F64)> }

pub data Query {
  near: Point,
  terms: List<QueryTerm>,
  falloff: Falloff,
  // What an item scores for being exactly at `near`. It has to be from 0 to 1e20.
  distance_weight: F64 = 1.0,
  // No item that's further away than this is a result. It has to be from 0 to 1e20.
  distance_limit: F64? = none,
  // No item that has one of these words is a result.
  excluded: List<Text> = [],
  // No item that meets fewer of the preferred terms is a result. It can't be negative.
  minimum: Int = 0,
  // Every item that's within this distance gets the whole distance weight, and the falloff starts
  // at its edge. It has to be from 0 to 1e20.
  walking_radius: F64 = 0.0,
}

// An item that has the word scores its own weight for it times this one, which has to be from 0 to
// 1e20.
pub data QueryTerm {
  word: Text,
  weight: F64,
  is_required: Bool,
  // If there's a list, it has the words and weights, so `word` has to be empty and `weight` 1.
  alternatives: List<Alternative>? = none,
}

// One of several words that can meet a term. Its weight has to be from 0 to 1e20.
pub data Alternative { word: Text, weight: F64 = 1.0 }

// A term that adds to the score of the items that have it.
pub fn preferred(word: Str, weight: F64 = 1.0) -> QueryTerm {
  claim result.word == word and identical(result.weight, weight) and not result.is_required
  claim result.alternatives is none

  QueryTerm { word, weight, is_required: false }
}

// A term that adds to the score, and also rules out the items that don't have it.
pub fn required(word: Str, weight: F64 = 1.0) -> QueryTerm {
  claim result.word == word and identical(result.weight, weight) and result.is_required
  claim result.alternatives is none

  QueryTerm { word, weight, is_required: true }
}

// A preferred term that any one of the words meets. It scores once, by the word that scores most.
pub fn preferred_any(take alternatives: List<Alternative>) -> QueryTerm {
  claim identical(result.alternatives, some(alternatives)) and not result.is_required
  claim result.has_nothing_beside_a_list()

  QueryTerm { ..preferred(""), alternatives }
}

// The same, but it also rules out the items that have none of the words.
pub fn required_any(take alternatives: List<Alternative>) -> QueryTerm {
  claim identical(result.alternatives, some(alternatives)) and result.is_required
  claim result.has_nothing_beside_a_list()

  QueryTerm { ..required(""), alternatives }
}

pub fn alternative(word: Str, weight: F64 = 1.0) -> Alternative {
  claim result.word == word and identical(result.weight, weight)

  Alternative { word, weight }
}

// How the distance score falls beyond the walking radius. Each case holds the distance at which it
// has halved, which has to be from 1e-20 to 1e20. At r times that distance, what's left of it is:
// - linear: 1 - r / 2, or 0 once r is over 2
// - reciprocal: 1 / (1 + r)
// - exponential: 2^-r
// - gaussian: 2^-(r * r)
pub type Falloff = linear(F64) | reciprocal(F64) | exponential(F64) | gaussian(F64)

pub type Index = index.Index
pub type Hit = scoring.Hit
pub type Results = search.Results

// Why an item or a query was refused.
pub type Problem =
  | bad_position
  | bad_weight(Text)
  | repeated_word(Text)
  | word_or_weight_beside_list
  | bad_falloff
  | bad_distance_weight
  | bad_distance_limit
  | bad_minimum
  | bad_walking_radius

pub Problem is Shown {
  fn text(self) -> Text {
    match self {
      :bad_position => "a coordinate has to be from -1e20 to 1e20"
      :bad_weight(word) => "the weight of \"{word}\" has to be from 0 to 1e20"
      :repeated_word(word) => "the item has \"{word}\" more than once"
      :word_or_weight_beside_list =>
        "a term with a list can't have its own word or weight: these belong on the alternatives"
      :bad_falloff => "a falloff's distance has to be from 1e-20 to 1e20"
      :bad_distance_weight => "the distance weight has to be from 0 to 1e20"
      :bad_distance_limit => "the distance limit has to be from 0 to 1e20"
      :bad_minimum => "the minimum can't be negative"
      :bad_walking_radius => "the walking radius has to be from 0 to 1e20"
    }
  }
}

// The rest is the words of the claims in core/index.stet.

internal spec fn is_in_the_plane(point: Point) -> Bool {
  point.x.abs() <= 1e20 and point.y.abs() <= 1e20
}

internal spec fn Falloff.curve(self) -> Curve {
  match self {
    :linear(_) => :linear
    :reciprocal(_) => :reciprocal
    :exponential(_) => :exponential
    :gaussian(_) => :gaussian
  }
}

internal spec fn Falloff.half_distance(self) -> F64 {
  match self {
    :linear(half) | :reciprocal(half) | :exponential(half) | :gaussian(half) => half
  }
}

internal spec fn is_in_range(query: Query) -> Bool {
  is_in_the_plane(query.near)
    and 1e-20 <= query.falloff.half_distance() <= 1e20
    and 0.0 <= query.distance_weight <= 1e20
    and (if query.distance_limit is some(limit) { 0.0 <= limit <= 1e20 })
    and query.minimum >= 0
    and 0.0 <= query.walking_radius <= 1e20
    and every term in query.terms {
      term.has_nothing_beside_a_list() and have_valid_weights(term.words())
    }
}

pub spec fn QueryTerm.has_nothing_beside_a_list(self) -> Bool {
  @alternatives is none or (@word == "" and @weight == 1.0)
}

// A plain term is a list of one word.
pub spec fn QueryTerm.words(self) -> [Alternative] {
  if @alternatives is some(list) { list } else { [Alternative { word: @word, weight: @weight }] }
}

internal spec fn have_valid_weights(words: [Alternative]) -> Bool {
  every each in words { 0.0 <= each.weight <= 1e20 }
}

// Every weight is in range, and no word is there twice.
internal spec fn are_valid(terms: [(Text, F64)]) -> Bool {
  every j in 0..terms.size {
    0.0 <= terms[j].1 <= 1e20 and every i in 0..j { terms[i].0 != terms[j].0 }
  }
}

internal spec fn weight_in(item: Item, word: Str) -> F64? {
  item.terms.first_where(term => term.0 == word)?.1
}

pub spec fn meets(item: Item, term: QueryTerm) -> Bool {
  any each in term.words() { weight_in(item, each.word) is not none }
}

pub spec fn has_required_words(item: Item, query: Query) -> Bool {
  every term in query.terms {
    if term.is_required { meets(item, term) }
  }
}

pub spec fn meets_the_minimum(item: Item, query: Query) -> Bool {
  query.terms.count(term => not term.is_required and meets(item, term)) >= query.minimum
}

pub spec fn has_no_excluded_word(item: Item, query: Query) -> Bool {
  every word in query.excluded { weight_in(item, word) is none }
}

pub spec fn is_within_the_limit(item: Item, query: Query) -> Bool {
  limit = query.distance_limit else return true
  position_at(item.position) is some(position)
    and position_at(query.near) is some(origin)
    and position.straight_line_to(origin) <= limit
}

// The item should be one of the query's results.
pub spec fn is_match(item: Item, query: Query) -> Bool {
  opaque
  has_required_words(item, query)
    and meets_the_minimum(item, query)
    and has_no_excluded_word(item, query)
    and is_within_the_limit(item, query)
}

// The largest product of a word's weight and the item's weight for it, or 0 if it has none of them.
internal spec fn best_product_for(item: Item, words: [Alternative]) -> F64 {
  last = words.last() else return 0.0
  earlier = best_product_for(item, words[..words.size - 1])
  weight = weight_in(item, last.word) else return earlier
  max(earlier, last.weight * weight)
}

// The sum, in the query's order, of each term's best product.
internal spec fn text_score_for(item: Item, terms: [QueryTerm]) -> F64 {
  last = terms.last() else return 0.0
  text_score_for(item, terms[..terms.size - 1]) + best_product_for(item, last.words())
}

internal spec fn position_at(point: Point) -> Position? {
  Position { x: try Coordinate.of(point.x), y: try Coordinate.of(point.y) }
}

// The distance weight, times the falloff at what the distance is beyond the walking radius.
spec fn distance_score_for(distance: F64, query: Query) -> F64? {
  opaque
  half_distance = try HalfDistance.of(query.falloff.half_distance())
  beyond = try Distance.of(max(distance - query.walking_radius, 0.0))
  falloff = curves.Falloff { curve: query.falloff.curve(), half_distance }
  query.distance_weight * falloff.closeness(beyond)
}

// The hit has the scores that README.md gives.
pub spec fn is_hit_for(hit: Hit, item: Item, query: Query) -> Bool {
  position = position_at(item.position) else return false
  origin = position_at(query.near) else return false
  hit.id == item.id
    and hit.distance == position.straight_line_to(origin)
    and identical(hit.text_score, text_score_for(item, query.terms))
    and identical(some(hit.distance_score), distance_score_for(hit.distance, query))
    and identical(hit.score, hit.text_score + hit.distance_score)
}

// Of two items with the same words and weights, in any order, the nearer gets the hit that ranks
// higher. Only the limit or an excluded word can make one a match and not the other.
pub proof fn the_nearer_ranks_higher(query: Query, a: Item, near: Hit, b: Item, far: Hit) {
  require is_in_range(query), are_valid(a.terms), are_valid(b.terms)
  require every term in query.terms { weigh_alike(a, b, term.words()) }
  require is_hit_for(near, a, query), is_hit_for(far, b, query)
  claim has_required_words(a, query) == has_required_words(b, query)
  claim if near.distance <= far.distance and is_match(b, query) and has_no_excluded_word(a, query) {
    is_match(a, query)
  }

  claim if is_within_the_limit(a, query) == is_within_the_limit(b, query)
      and has_no_excluded_word(a, query) == has_no_excluded_word(b, query) {
    is_match(a, query) == is_match(b, query)
  }

  claim if near.distance < far.distance {
    near.score >= far.score and near.ranks_above(far) and not far.ranks_above(near)
  }

  equal_weights_score_alike(a, b, query.terms)
  if near.distance < far.distance { the_nearer_scores_no_less(query, a, near, query, b, far) }
}

// The two differ only in their limits, excluded words and minimums, and none of `strict`'s is
// laxer.
pub spec fn is_stricter(strict: Query, loose: Query) -> Bool {
  identical(strict, Query {
    ..loose,
    distance_limit: strict.distance_limit,
    excluded: strict.excluded,
    minimum: strict.minimum,
  })
    and (if loose.distance_limit is some(far) {
      strict.distance_limit is some(near) and near <= far
    })
    and (every word in loose.excluded { strict.excluded.has(word) })
    and strict.minimum >= loose.minimum
}

pub proof fn a_stricter_match_is_a_match(item: Item, loose: Query, strict: Query) {
  require is_stricter(strict, loose)
  claim if is_match(item, strict) { is_match(item, loose) }
}

pub proof fn a_filter_changes_no_hit(item: Item, loose: Query, a: Hit, strict: Query, b: Hit) {
  require is_in_range(loose), are_valid(item.terms), is_stricter(strict, loose)
  claim if is_hit_for(a, item, loose) and is_hit_for(b, item, strict) { a == b }

  if not (is_hit_for(a, item, loose) and is_hit_for(b, item, strict)) { return }
  equal_weights_score_alike(item, item, loose.terms)
  the_nearer_scores_no_less(loose, item, a, loose, item, b)
  the_nearer_scores_no_less(loose, item, b, loose, item, a)
}

// The two differ only in that `wide`'s terms may list more words, anywhere in their lists.
pub spec fn is_wider(wide: Query, narrow: Query) -> Bool {
  identical(wide, Query { ..narrow, terms: wide.terms }) and are_wider(wide.terms, narrow.terms)
}

spec fn are_wider(wide: [QueryTerm], narrow: [QueryTerm]) -> Bool {
  wide.size == narrow.size and every at, term in narrow {
    wide[at].is_required == term.is_required and every each in term.words() {
      any same in wide[at].words() { identical(same, each) }
    }
  }
}

pub proof fn a_match_stays_a_match(item: Item, narrow: Query, wide: Query) {
  require is_wider(wide, narrow)
  claim if is_match(item, narrow) { is_match(item, wide) }
}

pub proof fn a_wider_query_scores_no_less(item: Item, narrow: Query, a: Hit, wide: Query, b: Hit) {
  require is_in_range(narrow), is_in_range(wide), are_valid(item.terms), is_wider(wide, narrow)
  claim if is_hit_for(a, item, narrow) and is_hit_for(b, item, wide) { b.score >= a.score }

  if not (is_hit_for(a, item, narrow) and is_hit_for(b, item, wide)) { return }
  wider_terms_score_no_less(item, narrow.terms, wide.terms)
  the_nearer_scores_no_less(wide, item, b, narrow, item, a)
}

// An item that's within the walking radius, or on its edge, gets exactly the whole distance weight.
pub proof fn a_short_walk_costs_nothing(query: Query, item: Item, hit: Hit) {
  require is_in_range(query), is_hit_for(hit, item, query)
  claim if hit.distance <= query.walking_radius { hit.distance_score == query.distance_weight }

  if hit.distance > query.walking_radius { return }
  beyond = geometry.distance_beyond(query.walking_radius, hit.distance)
  curves.a_closeness_always_returns(falloff_of(query), beyond)
  curves.no_distance_is_wholly_close(falloff_of(query), beyond)
  closeness = falloff_of(query).closeness(beyond)

  times_one_is_exact(query.distance_weight, closeness)
}

// The two differ only in their walking radii, and `long`'s is no smaller.
pub spec fn walks_further(long: Query, short: Query) -> Bool {
  identical(long, Query { ..short, walking_radius: long.walking_radius })
    and long.walking_radius >= short.walking_radius
}

pub proof fn a_radius_strikes_nothing_out(item: Item, short: Query, long: Query) {
  require walks_further(long, short)
  claim is_match(item, short) == is_match(item, long)
}

pub proof fn a_larger_radius_scores_no_less(item: Item, short: Query, a: Hit, long: Query, b: Hit) {
  require is_in_range(short), is_in_range(long), are_valid(item.terms), walks_further(long, short)
  claim if is_hit_for(a, item, short) and is_hit_for(b, item, long) {
    b.score >= a.score and b.text_score == a.text_score and b.distance == a.distance
  }

  if not (is_hit_for(a, item, short) and is_hit_for(b, item, long)) { return }
  equal_weights_score_alike(item, item, short.terms)
  the_nearer_scores_no_less(long, item, b, short, item, a)
}

// A term adds one of its words' products, and no other is greater. Or else it adds nothing.
pub proof fn the_best_product_is_the_largest(item: Item, words: [Alternative]) {
  spec best = best_product_for(item, words)

  require are_valid(item.terms), have_valid_weights(words)

  claim 0.0 <= best <= 2e40 and every each in words {
    if weight_in(item, each.word) is some(weight) { each.weight * weight <= best }
  }

  claim best == 0.0 or any each in words {
    weight_in(item, each.word) is some(weight) and each.weight * weight == best
  }

  last = words.last() else return
  the_best_product_is_the_largest(item, words[..words.size - 1])
  if weight_in(item, last.word) is some(weight) {
    scoring.product_rises(last.weight, weight, weight)
  }
}

// However near an item is, it isn't mistaken for one that's exactly at the query's position.
pub proof fn only_the_very_spot_is_no_distance_away(query: Query, item: Item, hit: Hit) {
  require is_hit_for(hit, item, query)
  claim (hit.distance == 0.0) == (item.position == query.near)

  if position_at(item.position) is some(position) and position_at(query.near) is some(origin) {
    geometry.only_the_same_position_is_no_distance_away(position, origin)
  }
}

proof fn wider_terms_score_no_less(item: Item, narrow: [QueryTerm], wide: [QueryTerm]) {
  require are_valid(item.terms), are_wider(wide, narrow)
  require every term in narrow { have_valid_weights(term.words()) }
  require every term in wide { have_valid_weights(term.words()) }
  claim 0.0 <= text_score_for(item, narrow) <= text_score_for(item, wide) <= 1e59

  if narrow.size == 0 { return }
  last = narrow.size - 1
  wider_terms_score_no_less(item, narrow[..last], wide[..last])
  the_best_product_is_the_largest(item, narrow[last].words())
  the_best_product_is_the_largest(item, wide[last].words())
  scoring.more_sums_to_more(
    text_score_for(item, narrow[..last]),
    text_score_for(item, wide[..last]),
    best_product_for(item, narrow[last].words()),
    best_product_for(item, wide[last].words()),
  )
}

spec fn weigh_alike(a: Item, b: Item, words: [Alternative]) -> Bool {
  every each in words { weight_in(a, each.word) == weight_in(b, each.word) }
}

proof fn equal_weights_score_alike(a: Item, b: Item, terms: [QueryTerm]) {
  require are_valid(a.terms), are_valid(b.terms)
  require every term in terms {
    have_valid_weights(term.words()) and weigh_alike(a, b, term.words())
  }

  claim 0.0 <= text_score_for(a, terms) <= 1e59
    and text_score_for(a, terms) == text_score_for(b, terms)
  claim terms.count(term => not term.is_required and meets(a, term))
    == terms.count(term => not term.is_required and meets(b, term))

  last = terms.last() else return
  earlier = terms[..terms.size - 1]
  equal_weights_score_alike(a, b, earlier)
  equal_weights_multiply_alike(a, b, last.words())
  (one, other) = (best_product_for(a, last.words()), best_product_for(b, last.words()))
  scoring.more_sums_to_more(text_score_for(a, earlier), text_score_for(b, earlier), one, other)
  scoring.more_sums_to_more(text_score_for(b, earlier), text_score_for(a, earlier), other, one)
}

proof fn equal_weights_multiply_alike(a: Item, b: Item, words: [Alternative]) {
  require are_valid(a.terms),
    are_valid(b.terms),
    have_valid_weights(words),
    weigh_alike(a, b, words)
  claim 0.0 <= best_product_for(a, words) <= 2e40
    and best_product_for(a, words) == best_product_for(b, words)

  last = words.last() else return
  equal_weights_multiply_alike(a, b, words[..words.size - 1])
  if weight_in(a, last.word) is some(one) and weight_in(b, last.word) is some(other) {
    scoring.product_rises(last.weight, one, other)
    scoring.product_rises(last.weight, other, one)
  }
}

proof fn the_nearer_scores_no_less(
  query: Query,
  a: Item,
  near: Hit,
  other: Query,
  b: Item,
  far: Hit,
) {
  require is_in_range(query), is_hit_for(near, a, query), is_hit_for(far, b, other)
  require identical(other, Query {
    ..query,
    terms: other.terms,
    walking_radius: other.walking_radius,
  })

  require 0.0 <= other.walking_radius <= query.walking_radius
  require 0.0 <= far.text_score <= near.text_score <= 1e59, near.distance <= far.distance
  claim near.score >= far.score and near.distance_score >= far.distance_score

  falloff = falloff_of(query)
  short = geometry.distance_beyond(query.walking_radius, near.distance)
  long = geometry.distance_beyond(other.walking_radius, far.distance)
  geometry.nearer_is_no_further_beyond(
    query.walking_radius, near.distance, other.walking_radius, far.distance,
  )
  curves.a_closeness_always_returns(falloff, short)
  curves.a_closeness_always_returns(falloff, long)
  curves.nearer_is_no_less_close(falloff, short, long)
  (less, more) = (falloff.closeness(long), falloff.closeness(short))

  scoring.product_rises(query.distance_weight, less, more)
  scoring.sum_rises(far.text_score, near.text_score, query.distance_weight, less, more)
}

spec fn falloff_of(query: Query) -> curves.Falloff {
  require is_in_range(query)

  curves.Falloff { curve: query.falloff.curve(), half_distance: query.falloff.half_distance() }
}

proof fn times_one_is_exact(weight: F64, one: F64) {
  require 0.0 <= weight <= 1e20, one == 1.0
  claim weight * one == weight
}
