part of scoring

pub proof fn a_weighted_sum_is_bounded(terms: [Wanted], weights: Weights) {
  claim 0.0 <= weighted_sum(terms, weights) <= 1e59

  last = terms.last() else return
  earlier = terms[..terms.size - 1]
  a_weighted_sum_is_bounded(earlier, weights)
  if last.weight_in(weights) is some(weight) {
    sum = weighted_sum(earlier, weights)
    sum_rises(sum, sum, last.weight, weight, weight)
  }
}

proof fn the_terms_allow_for_their_clauses(clauses: [Clause], weights: Weights) {
  claim 0.0 <= sum_of_best(clauses, weights) <= weighted_sum(terms_in(clauses), weights) <= 1e59
  claim if meets_required(clauses, weights) { has_required(terms_in(clauses), weights) }

  last = clauses.last() else return
  earlier = clauses[..clauses.size - 1]
  the_terms_allow_for_their_clauses(earlier, weights)
  a_sum_is_no_less_than_its_best(
    sum_of_best(earlier, weights),
    terms_in(earlier),
    last,
    last.choices.size,
    weights,
  )
}

pub proof fn every_choice_is_a_term(clauses: [Clause], nth: Int, at: Int) {
  require 0 <= nth < clauses.size, 0 <= at < clauses[nth].choices.size
  claim any wanted in terms_in(clauses) {
    identical(wanted, clauses[nth].wanted_for(clauses[nth].choices[at]))
  }

  earlier = clauses[..clauses.size - 1]
  if nth < earlier.size { every_choice_is_a_term(earlier, nth, at) }
}

proof fn single_choices_score_as_their_terms(clauses: [Clause], weights: Weights) {
  spec sum = sum_of_best(clauses, weights)

  require every clause in clauses { clause.choices.size == 1 }

  claim identical(sum, weighted_sum(terms_in(clauses), weights))
  claim is_a_sum(sum)
  claim meets_required(clauses, weights) == has_required(terms_in(clauses), weights)

  last = clauses.last() else return
  earlier = clauses[..clauses.size - 1]
  single_choices_score_as_their_terms(earlier, weights)
  choice = last.choices[0]
  prove identical(terms_in(clauses), terms_in(earlier) + [last.wanted_for(choice)])
  if choice.weight_in(weights) is some(weight) {
    product_rises(choice.weight, weight, weight)
    prove identical(best_product(last.choices, weights), max(0.0, choice.weight * weight))
    a_zero_adds_nothing(sum_of_best(earlier, weights), choice.weight * weight)
  } else {
    a_zero_adds_nothing(sum_of_best(earlier, weights), 0.0)
  }
}

// A product may be -0, but a sum never is.
spec fn is_a_sum(sum: F64) -> Bool { sum > 0.0 or identical(sum, 0.0) }

proof fn a_zero_adds_nothing(sum: F64, product: F64) {
  require is_a_sum(sum), 0.0 <= product <= 2e40
  claim identical(sum + 0.0, sum) and is_a_sum(sum + product)
  claim identical(sum + max(0.0, product), sum + product)
}

proof fn a_sum_is_no_less_than_its_best(
  sum: F64,
  earlier: [Wanted],
  clause: Clause,
  count: Int,
  weights: Weights,
) {
  spec best = best_product(clause.choices[..count], weights)

  require 0 <= count <= clause.choices.size, 0.0 <= sum <= weighted_sum(earlier, weights) <= 1e59
  decreases count

  claim sum <= sum + best <= weighted_sum(earlier + clause.terms()[..count], weights) <= 1e59

  if count == 0 { return }
  a_sum_is_no_less_than_its_best(sum, earlier, clause, count - 1, weights)
  before = earlier + clause.terms()[..count - 1]
  prove identical((earlier + clause.terms()[..count])[..before.size], before)
  prove identical(clause.choices[..count][..count - 1], clause.choices[..count - 1])
  choice = clause.choices[count - 1]
  if choice.weight_in(weights) is some(weight) {
    sum_rises(sum, weighted_sum(before, weights), choice.weight, weight, weight)
    sum_rises(
      weighted_sum(before, weights),
      weighted_sum(before, weights),
      choice.weight,
      weight,
      weight,
    )
  }
}

// It has just the choices' terms, each at its greatest weight.
spec fn is_table_of(table: Map<TermId, Weight>, choices: [Choice]) -> Bool {
  (every choice in choices {
    if choice.term is some(term) { table.get(term) is some(factor) and choice.weight <= factor }
  })
    and every term, factor in table {
      any choice in choices {
        choice.term == some(term) and identical(choice.weight, factor)
      }
    }
}

spec fn product_for(term: TermId, table: Map<TermId, Weight>, weights: Weights) -> F64? {
  (try table.get(term)) * (try weights.get(term))
}

spec fn is_best_among(
  terms: [TermId],
  table: Map<TermId, Weight>,
  weights: Weights,
  is_met: Bool,
  best: F64,
) -> Bool {
  is_met == (any term in terms { product_for(term, table, weights) is not none })
    and (every term in terms {
      if product_for(term, table, weights) is some(product) { product <= best }
    })
    and (identical(best, 0.0)
      or (best > 0.0 and any term in terms {
        product_for(term, table, weights) is some(product) and product == best
      }))
}

proof fn a_table_finds_the_best(
  table: Map<TermId, Weight>,
  choices: [Choice],
  weights: Weights,
  is_met: Bool,
  best: F64,
) {
  require is_table_of(table, choices), is_best_among(weights.terms, table, weights, is_met, best)
  claim is_met == any choice in choices { choice.weight_in(weights) is not none }
  claim identical(best, best_product(choices, weights))

  the_best_is_the_largest(choices, weights)
  prove every choice in choices {
    if choice.weight_in(weights) is some(weight) { is_met and choice.weight * weight <= best }
  } by {
    if choice.term is some(term)
        and table.get(term) is some(factor)
        and weights.get(term) is some(weight) {
      prove product_for(term, table, weights) is some(product) and product <= best
      a_greater_factor_gives_more(choice.weight, factor, weight)
    }
  }
}

pub proof fn the_best_is_the_largest(choices: [Choice], weights: Weights) {
  spec best = best_product(choices, weights)

  claim is_a_sum(best) and every choice in choices {
    if choice.weight_in(weights) is some(weight) { choice.weight * weight <= best }
  }

  claim best == 0.0 or any choice in choices {
    choice.weight_in(weights) is some(weight) and choice.weight * weight == best
  }

  last = choices.last() else return
  the_best_is_the_largest(choices[..choices.size - 1], weights)
  if last.weight_in(weights) is some(weight) { product_rises(last.weight, weight, weight) }
}

proof fn a_greater_factor_gives_more(low: Weight, high: Weight, weight: Weight) {
  require low <= high
  claim low * weight <= high * weight
}

proof fn equal_weights_sum_alike(clauses: [Clause], a: Weights, b: Weights) {
  require a == b
  claim 0.0 <= sum_of_best(clauses, a) <= 1e59
    and sum_of_best(clauses, a) == sum_of_best(clauses, b)
  claim preferred_met(clauses, a) == preferred_met(clauses, b)

  last = clauses.last() else return
  earlier = clauses[..clauses.size - 1]
  equal_weights_sum_alike(earlier, a, b)
  equal_weights_multiply_alike(last.choices, a, b)
  (one, other) = (best_product(last.choices, a), best_product(last.choices, b))
  more_sums_to_more(sum_of_best(earlier, a), sum_of_best(earlier, b), one, other)
  more_sums_to_more(sum_of_best(earlier, b), sum_of_best(earlier, a), other, one)
}

proof fn equal_weights_multiply_alike(choices: [Choice], a: Weights, b: Weights) {
  require a == b
  claim 0.0 <= best_product(choices, a) <= 2e40
    and best_product(choices, a) == best_product(choices, b)

  last = choices.last() else return
  equal_weights_multiply_alike(choices[..choices.size - 1], a, b)
  if last.weight_in(a) is some(one) and last.weight_in(b) is some(other) {
    product_rises(last.weight, one, other)
    product_rises(last.weight, other, one)
  }
}

pub proof fn sum_rises(sum: F64, more: F64, factor: Weight, low: Weight, high: Weight) {
  require 0.0 <= sum <= more <= 1e59, low <= high
  claim 0.0 <= sum <= sum + factor * low <= more + factor * high <= 1e59

  product_rises(factor, low, high)
}

pub proof fn product_rises(factor: Weight, low: Weight, high: Weight) {
  require low <= high
  claim 0.0 <= factor * low <= factor * high <= 2e40
}

// A sum can't pass 1e59, since at that size another term is too small to change it.
pub proof fn more_sums_to_more(sum: F64, more: F64, low: F64, high: F64) {
  require 0.0 <= sum <= more <= 1e59, 0.0 <= low <= high <= 2e40
  claim 0.0 <= sum <= sum + low <= more + high <= 1e59

  prove more + high <= 1e59 + 2e40
}

proof fn a_score_is_in_range(text_score: F64, distance_weight: Weight, closeness: F64) {
  require 0.0 <= text_score <= 1e59, 0.0 <= closeness <= 1.0
  claim 0.0 <= distance_weight * closeness <= 2e20
    and 0.0 <= text_score + distance_weight * closeness <= 2e59
}
