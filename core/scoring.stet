// Scores an item for a query.

part lemmas/scoring

import ./falloff { Closeness, Falloff }
import ./entry { Entry, TermId, Weight, Weights }
import ./geometry { Area, Distance, Position, distance_beyond }

// One of a query's words. Its id is none if no item has the word.
pub data Wanted { term: TermId?, weight: Weight, is_required: Bool }

// One of a query's terms, which any one of its choices meets.
pub type Clause { pub readonly choices: List<Choice>, pub readonly is_required: Bool }

pub data Choice { term: TermId?, weight: Weight }

pub fn Clause.new(take choices: List<Choice>, is_required: Bool) -> Clause {
  claim identical(result.choices, choices) and result.is_required == is_required

  Clause { choices, is_required }
}

// A query that has been checked, and whose words have been looked up.
pub type Scorer {
  pub origin: Position,
  pub readonly clauses: List<Clause>,
  // Every clause's choices, one after another. Estimates add all of these up, which is never less
  // than adding each clause's best.
  pub readonly terms: List<Wanted>,
  // Some clause has several choices, or none.
  pub readonly has_lists: Bool,
  pub falloff: Falloff,
  pub distance_weight: Weight,
  pub distance_limit: Distance? = none,
  pub excluded: Set<TermId> = Set(),
  pub minimum: Int = 0,
  pub walking_radius: Distance = 0.0,
}
  claim identical(@terms, terms_in(@clauses))
  claim @has_lists or every clause in @clauses { clause.choices.size == 1 }

pub fn Scorer.new(
  origin: Position,
  take clauses: List<Clause>,
  falloff: Falloff,
  distance_weight: Weight,
) -> Scorer {
  claim identical(result.origin, origin) and identical(result.clauses, clauses)
  claim identical(result.falloff, falloff) and identical(result.distance_weight, distance_weight)

  var terms = List<Wanted>()
  terms.reserve(clauses.size)
  for done, clause in clauses {
    for at, choice in clause.choices {
      invariant identical(terms, terms_in(clauses[..done]) + clause.terms()[..at])

      terms.push(clause.wanted_for(choice))
    }
  }

  has_lists = clauses.any(clause => clause.choices.size != 1)
  Scorer { origin, clauses, terms, has_lists, falloff, distance_weight }
}

// A word is only required if nothing else can meet its clause.
pub inline fn Clause.wanted_for(self, choice: Choice) -> Wanted {
  is_required = @is_required and @choices.size == 1
  Wanted { term: choice.term, weight: choice.weight, is_required }
}

// How well an item matches a query.
pub data Hit {
  id: Int,
  // This is `text_score + distance_score`.
  score: F64,
  // The sum, over the query's terms, of the best product of a word's weight and the item's.
  text_score: F64,
  // The query's distance weight, times the falloff at what `distance` is beyond the walking radius.
  distance_score: F64,
  distance: F64,
}

// The order of results. Distance breaks a tie, since a falloff can be flat and a sum can round.
pub fn Hit.ranks_above(self, other: Hit) -> Bool {
  claim if @is_ordered() and other.is_ordered() { result == not other.is_no_worse_than(self) }

  if @score != other.score { return @score > other.score }
  if @distance != other.distance { return @distance < other.distance }
  @id < other.id
}

// Adds an item's distance score to its text score. Returns none if it's beyond the limit.
pub inline fn Scorer.hit_with(self, entry: Entry, text_score: F64) -> Hit? {
  claim never panics
  claim terminates
  claim if @accepts_words(entry.weights)
      and identical(text_score, sum_of_best(@clauses, entry.weights)) {
    identical(result, @hit(entry))
  }

  proof geometry.distance_to_a_point(entry.position, @origin)
  distance = Area.at(entry.position).distance_from(@origin)
  if @distance_limit is some(limit) and distance > limit { return none }
  distance_score = @distance_score(distance)
  Hit { id: entry.id, score: text_score + distance_score, text_score, distance_score, distance }
}

pub inline fn Scorer.distance_score(self, distance: Distance) -> F64 {
  @distance_weight * @closeness(distance)
}

// The falloff only starts at the edge of the walking radius.
pub inline fn Scorer.closeness(self, distance: Distance) -> Closeness {
  @falloff.closeness(distance_beyond(@walking_radius, distance))
}

// Says whether any of the area is within the distance limit.
pub inline fn Scorer.reaches(self, area: Area) -> Bool {
  limit = @distance_limit else return true
  area.distance_from(@origin) <= limit
}

pub fn Choice.weight_in(self, weights: Weights) -> Weight? { try weights.get(try @term) }

pub fn Wanted.weight_in(self, weights: Weights) -> Weight? { try weights.get(try @term) }

// The order of results, as the claims state it.
pub spec fn Hit.is_no_worse_than(self, other: Hit) -> Bool {
  @score > other.score
    or (@score == other.score and @distance < other.distance)
    or (@score == other.score and @distance == other.distance and @id <= other.id)
}

// It's a result that's still to come, if `last` is the latest that has been given.
pub spec fn Hit.is_after(self, last: Hit?) -> Bool {
  if last is some(hit) { hit.ranks_above(self) } else { true }
}

// Each ranks above all that follow it, so none is there twice.
pub spec fn are_in_order(hits: [Hit]) -> Bool {
  every later in 0..hits.size {
    every at in 0..later { hits[at].ranks_above(hits[later]) }
  }
}

pub spec fn is_among(hit: Hit, hits: [Hit]) -> Bool {
  any each in hits { identical(each, hit) }
}

// It has no NaN that would keep it from being ranked.
pub spec fn Hit.is_ordered(self) -> Bool { 0.0 <= @score <= 2e59 and @distance >= 0.0 }

// The hit that a search has to give for an item, or none if the item isn't a result.
pub spec fn Scorer.hit(self, entry: Entry) -> Hit? {
  opaque

  claim (result is not none) == @accepts(entry)
  claim if result is some(hit) {
    hit.id == entry.id
      and identical(hit.score, hit.text_score + hit.distance_score)
      and identical(hit.text_score, sum_of_best(@clauses, entry.weights))
      and hit.distance == entry.position.straight_line_to(@origin)
      and @distance_score(hit.distance) returns _
      and identical(hit.distance_score, @distance_score(hit.distance))
  }

  claim if result is some(hit) {
    hit.is_ordered() and 0.0 <= hit.text_score <= 1e59 and 0.0 <= hit.distance_score <= 2e20
  }

  // This is why a search may estimate it by its words alone.
  claim if result is some(hit) {
    has_required(@terms, entry.weights)
      and hit.text_score <= weighted_sum(@terms, entry.weights) <= 1e59
  }

  proof {
    geometry.distance_to_a_point(entry.position, @origin)
    the_terms_allow_for_their_clauses(@clauses, entry.weights)
  }

  if not @accepts(entry) { return none }

  text_score = sum_of_best(@clauses, entry.weights)
  distance = Area.at(entry.position).distance_from(@origin)
  proof {
    falloff.a_closeness_always_returns(@falloff, distance_beyond(@walking_radius, distance))
    a_score_is_in_range(text_score, @distance_weight, @closeness(distance))
  }

  distance_score = @distance_score(distance)
  Hit { id: entry.id, score: text_score + distance_score, text_score, distance_score, distance }
}

pub spec fn Scorer.accepts(self, entry: Entry) -> Bool {
  @accepts_words(entry.weights)
    and if @distance_limit is some(limit) { entry.position.straight_line_to(@origin) <= limit }
}

pub spec fn Scorer.accepts_words(self, weights: Weights) -> Bool {
  meets_required(@clauses, weights)
    and preferred_met(@clauses, weights) >= @minimum
    and every term in weights.terms { not @excluded.has(term) }
}

pub spec fn Clause.is_met_by(self, weights: Weights) -> Bool {
  any choice in @choices { choice.weight_in(weights) is not none }
}

pub spec fn meets_required(clauses: [Clause], weights: Weights) -> Bool {
  every clause in clauses {
    if clause.is_required { clause.is_met_by(weights) }
  }
}

pub spec fn preferred_met(clauses: [Clause], weights: Weights) -> Int {
  clauses.count(clause => not clause.is_required and clause.is_met_by(weights))
}

pub spec fn best_product(choices: [Choice], weights: Weights) -> F64 {
  last = choices.last() else return 0.0
  earlier = best_product(choices[..choices.size - 1], weights)
  weight = last.weight_in(weights) else return earlier
  max(earlier, last.weight * weight)
}

pub spec fn sum_of_best(clauses: [Clause], weights: Weights) -> F64 {
  last = clauses.last() else return 0.0
  sum_of_best(clauses[..clauses.size - 1], weights) + best_product(last.choices, weights)
}

pub spec fn Clause.terms(self) -> [Wanted] { @choices.map(choice => @wanted_for(choice)) }

pub spec fn terms_in(clauses: [Clause]) -> [Wanted] {
  last = clauses.last() else return []
  terms_in(clauses[..clauses.size - 1]) + last.terms()
}

pub spec fn has_required(terms: [Wanted], weights: Weights) -> Bool {
  every wanted in terms {
    if wanted.is_required { wanted.term is some(term) and weights.has(term) }
  }
}

pub spec fn weighted_sum(terms: [Wanted], weights: Weights) -> F64 {
  last = terms.last() else return 0.0
  earlier = weighted_sum(terms[..terms.size - 1], weights)
  if last.term is some(term) and weights.get(term) is some(weight) {
    earlier + last.weight * weight
  } else {
    earlier
  }
}

// Whatever is nearer and has no less text score, scores no less.
pub proof fn better_parts_score_no_less(
  scorer: Scorer,
  text: F64,
  more_text: F64,
  near: Distance,
  far: Distance,
) {
  require 0.0 <= text <= more_text <= 1e59, near <= far
  claim 0.0 <= text + scorer.distance_score(far) <= more_text + scorer.distance_score(near) <= 1e59

  radius = scorer.walking_radius
  geometry.nearer_is_no_further_beyond(radius, near, radius, far)
  falloff.nearer_is_no_less_close(
    scorer.falloff,
    distance_beyond(radius, near),
    distance_beyond(radius, far),
  )
  sum_rises(text, more_text, scorer.distance_weight, scorer.closeness(far), scorer.closeness(near))
}
