// Works out an item's text score, in whichever of three ways is quickest. They agree to the last
// bit.

import ./concordance { Concordance }
import ./entry { Weights }
import ./scoring {
  Clause, Scorer, a_single_choice_adds_its_product, best_product, meets_required, preferred_met,
  sum_of_best,
}

pub type TextScorer {
  has_lists: Bool,
  // Only a long query has one.
  concordance: Concordance?,
}

type Method =
  // Most queries have one word to a clause, which a simpler loop scores in half the time.
  | by_single_words
  | by_clauses
  // This goes through the item's words, where the others go through the query's.
  | by_concordance(read Concordance)

pub spec fn TextScorer.is_for(self, scorer: Scorer) -> Bool {
  opaque
  (@has_lists or every clause in scorer.clauses { clause.choices.size == 1 })
    and if @concordance is some(concordance) { concordance.is_for(scorer.clauses) }
}

pub fn TextScorer.new(scorer: Scorer) -> TextScorer {
  claim result.is_for(scorer)

  TextScorer { has_lists: scorer.has_lists(), concordance: Concordance.of(scorer) }
}

// Returns none if the item's words keep it from being a result.
internal inline fn TextScorer.score(self, scorer: Scorer, weights: Weights) -> F64? {
  proved require @is_for(scorer) and weights.terms.all_distinct(term => term)
  claim never panics
  claim terminates
  claim (result is not none) == scorer.accepts_words(weights)
  claim if result is some(sum) { identical(sum, sum_of_best(scorer.clauses, weights)) }

  if not scorer.excluded.is_empty() and weights.terms.any(term => scorer.excluded.has(term)) {
    return none
  }

  match @method_for(weights.terms.size) {
    :by_single_words => score_by_single_words(scorer.clauses, scorer.minimum, weights)
    :by_clauses => score_by_clauses(scorer.clauses, scorer.minimum, weights)
    :by_concordance(concordance) => concordance.text_score(scorer.clauses, scorer.minimum, weights)
  }
}

// Says that it scores an item of this size by simply adding up a product for each of the query's
// words.
pub inline fn TextScorer.adds_every_word(self, item_size: Size) -> Bool {
  @method_for(item_size) is :by_single_words
}

inline fn TextScorer.method_for(self, item_size: Size) -> Method {
  if @concordance is some(concordance) and concordance.is_quicker_for(item_size) {
    return :by_concordance(concordance)
  }

  if @has_lists { :by_clauses } else { :by_single_words }
}

// Returns none if a required clause isn't met, or too few of the others are.
fn score_by_clauses(clauses: [Clause], minimum: Int, weights: Weights) -> F64? {
  claim never panics
  claim terminates
  claim (result is not none)
    == (meets_required(clauses, weights) and preferred_met(clauses, weights) >= minimum)
  claim if result is some(sum) { identical(sum, sum_of_best(clauses, weights)) }

  var total = 0.0, met_count = 0
  for clause in clauses {
    (is_met, best) = judged(clause, weights)
    if clause.is_required and not is_met { return none }
    total += best
    if is_met and not clause.is_required { met_count += 1 }
  }

  if met_count >= minimum { total } else { none }
}

// Says whether the clause is met, and what it adds to the text score.
inline fn judged(clause: Clause, weights: Weights) -> (Bool, F64) {
  claim result.0 == clause.is_met_by(weights)
    and identical(result.1, best_product(clause.choices, weights))

  var is_met = false, best = 0.0
  for choice in clause.choices {
    if choice.weight_in(weights) is some(weight) {
      (is_met, best) = (true, max(best, choice.weight * weight))
    }
  }

  (is_met, best)
}

// Like `score_by_clauses`, for a query that has no lists.
fn score_by_single_words(clauses: [Clause], minimum: Int, weights: Weights) -> F64? {
  proved require every clause in clauses { clause.choices.size == 1 }
  claim never panics
  claim terminates
  claim (result is not none)
    == (meets_required(clauses, weights) and preferred_met(clauses, weights) >= minimum)
  claim if result is some(sum) { identical(sum, sum_of_best(clauses, weights)) }

  var total = 0.0, met_count = 0
  for done, clause in clauses {
    proof a_single_choice_adds_its_product(clauses, done, weights)
    choice = clause.choices[0]
    if choice.weight_in(weights) is some(weight) {
      total += choice.weight * weight
      met_count += Int(not clause.is_required)
    } else if clause.is_required {
      return none
    }
  }

  if met_count >= minimum { total } else { none }
}
