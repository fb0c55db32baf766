// A checked query, and the hit that it gives an item. text_scorer.stet works out the text's part.
//
// From here inward, a "term" is only ever a word's id, and what a caller calls a query's term is a
// clause.

part lemmas/scoring

import ./falloff { Closeness, Falloff }
import ./entry { Entry, TermId, Weight, Weights }
import ./geometry { Area, Distance, Position, distance_beyond }

// One of a clause's words. Its id is none if no result can have the word.
pub data Choice { term: TermId?, weight: Weight }

// What a QueryTerm becomes. Any one of its choices meets it.
pub data Clause { choices: List<Choice>, is_required: Bool }

// A query that has been checked, and whose words have been looked up.
pub data Scorer {
  origin: Position,
  clauses: List<Clause>,
  falloff: Falloff,
  distance_weight: Weight,
  distance_limit: Distance? = none,
  excluded: Set<TermId> = Set(),
  minimum: Int = 0,
  walking_radius: Distance = 0.0,
}

// Says whether some clause has several choices, or none.
pub fn Scorer.has_lists(self) -> Bool { @clauses.any(clause => clause.choices.size != 1) }

// How well an item matches a query.
pub data Hit {
  id: Int,
  // This is `text_score + distance_score`.
  score: F64,
  // The sum, over the query's terms, of the best product of a word's weight and the item's.
  text_score: F64,
  // The query's distance weight, times the falloff at what `distance` is beyond the walking radius.
  distance_score: F64,
  distance: F64,
}

// The order of results. Distance breaks a tie, since a falloff can be flat and a sum can round.
pub fn Hit.ranks_above(self, other: Hit) -> Bool {
  claim if @is_ordered() and other.is_ordered() { result == not other.is_no_worse_than(self) }

  if @score != other.score { return @score > other.score }
  if @distance != other.distance { return @distance < other.distance }
  @id < other.id
}

// Adds an item's distance score to its text score. Returns none if it's beyond the limit.
pub inline fn Scorer.hit_with(self, entry: Entry, text_score: F64) -> Hit? {
  claim never panics
  claim terminates
  claim if @accepts_words(entry.weights)
      and identical(text_score, sum_of_best(@clauses, entry.weights)) {
    identical(result, @hit(entry))
  }

  proof geometry.distance_to_a_point(entry.position, @origin)
  distance = Area.at(entry.position).distance_from(@origin)
  if @distance_limit is some(limit) and distance > limit { return none }
  distance_score = @distance_score(distance)
  Hit { id: entry.id, score: text_score + distance_score, text_score, distance_score, distance }
}

pub inline fn Scorer.distance_score(self, distance: Distance) -> F64 {
  @distance_weight * @closeness(distance)
}

// The falloff only starts at the edge of the walking radius.
pub inline fn Scorer.closeness(self, distance: Distance) -> Closeness {
  @falloff.closeness(distance_beyond(@walking_radius, distance))
}

// Says whether any of the area is within the distance limit.
pub inline fn Scorer.reaches(self, area: Area) -> Bool {
  limit = @distance_limit else return true
  area.distance_from(@origin) <= limit
}

pub fn Choice.weight_in(self, weights: Weights) -> Weight? { try weights.get(try @term) }

// The order of results, as the claims state it.
pub spec fn Hit.is_no_worse_than(self, other: Hit) -> Bool {
  @score > other.score
    or (@score == other.score and @distance < other.distance)
    or (@score == other.score and @distance == other.distance and @id <= other.id)
}

// It's a result that's still to come, if `last` is the latest that has been given.
pub spec fn Hit.is_after(self, last: Hit?) -> Bool {
  if last is some(hit) { hit.ranks_above(self) } else { true }
}

// Each ranks above all that follow it, so none is there twice.
pub spec fn are_in_order(hits: [Hit]) -> Bool {
  every later in 0..hits.size {
    every at in 0..later { hits[at].ranks_above(hits[later]) }
  }
}

pub spec fn is_among(hit: Hit, hits: [Hit]) -> Bool {
  any each in hits { identical(each, hit) }
}

// It has no NaN that would keep it from being ranked.
pub spec fn Hit.is_ordered(self) -> Bool { 0.0 <= @score <= 2e59 and @distance >= 0.0 }

// The hit that a search has to give for an item, or none if the item isn't a result.
pub spec fn Scorer.hit(self, entry: Entry) -> Hit? {
  opaque

  claim (result is not none) == @accepts(entry)
  claim if result is some(hit) {
    hit.id == entry.id
      and identical(hit.score, hit.text_score + hit.distance_score)
      and identical(hit.text_score, sum_of_best(@clauses, entry.weights))
      and hit.distance == entry.position.straight_line_to(@origin)
      and @distance_score(hit.distance) returns _
      and identical(hit.distance_score, @distance_score(hit.distance))
  }

  claim if result is some(hit) {
    hit.is_ordered() and 0.0 <= hit.text_score <= 1e59 and 0.0 <= hit.distance_score <= 2e20
  }

  proof {
    geometry.distance_to_a_point(entry.position, @origin)
    a_sum_of_best_is_bounded(@clauses, entry.weights)
  }

  if not @accepts(entry) { return none }

  text_score = sum_of_best(@clauses, entry.weights)
  distance = Area.at(entry.position).distance_from(@origin)
  proof {
    falloff.a_closeness_always_returns(@falloff, distance_beyond(@walking_radius, distance))
    a_score_is_in_range(text_score, @distance_weight, @closeness(distance))
  }

  distance_score = @distance_score(distance)
  Hit { id: entry.id, score: text_score + distance_score, text_score, distance_score, distance }
}

pub spec fn Scorer.accepts(self, entry: Entry) -> Bool {
  @accepts_words(entry.weights)
    and if @distance_limit is some(limit) { entry.position.straight_line_to(@origin) <= limit }
}

pub spec fn Scorer.accepts_words(self, weights: Weights) -> Bool {
  meets_required(@clauses, weights)
    and preferred_met(@clauses, weights) >= @minimum
    and every term in weights.terms { not @excluded.has(term) }
}

pub spec fn Clause.is_met_by(self, weights: Weights) -> Bool {
  any choice in @choices { choice.weight_in(weights) is not none }
}

pub spec fn meets_required(clauses: [Clause], weights: Weights) -> Bool {
  every clause in clauses {
    if clause.is_required { clause.is_met_by(weights) }
  }
}

pub spec fn preferred_met(clauses: [Clause], weights: Weights) -> Int {
  clauses.count(clause => not clause.is_required and clause.is_met_by(weights))
}

pub spec fn best_product(choices: [Choice], weights: Weights) -> F64 {
  last = choices.last() else return 0.0
  earlier = best_product(choices[..choices.size - 1], weights)
  weight = last.weight_in(weights) else return earlier
  max(earlier, last.weight * weight)
}

pub spec fn sum_of_best(clauses: [Clause], weights: Weights) -> F64 {
  last = clauses.last() else return 0.0
  sum_of_best(clauses[..clauses.size - 1], weights) + best_product(last.choices, weights)
}

// Whatever is nearer and has no less text score, scores no less.
pub proof fn better_parts_score_no_less(
  scorer: Scorer,
  text: F64,
  more_text: F64,
  near: Distance,
  far: Distance,
) {
  require 0.0 <= text <= more_text <= 1e59, near <= far
  claim 0.0 <= text + scorer.distance_score(far) <= more_text + scorer.distance_score(near) <= 1e59

  radius = scorer.walking_radius
  geometry.nearer_is_no_further_beyond(radius, near, radius, far)
  falloff.nearer_is_no_less_close(
    scorer.falloff,
    distance_beyond(radius, near),
    distance_beyond(radius, far),
  )
  sum_rises(text, more_text, scorer.distance_weight, scorer.closeness(far), scorer.closeness(near))
}
