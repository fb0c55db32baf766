part of scoring

proof fn a_sum_of_best_is_bounded(clauses: [Clause], weights: Weights) {
  claim 0.0 <= sum_of_best(clauses, weights) <= 1e59

  last = clauses.last() else return
  earlier = clauses[..clauses.size - 1]
  a_sum_of_best_is_bounded(earlier, weights)
  the_best_is_the_largest(last.choices, weights)
}

pub proof fn a_single_choice_adds_its_product(clauses: [Clause], nth: Int, weights: Weights) {
  spec earlier = sum_of_best(clauses[..nth], weights)
  spec choice = clauses[nth].choices[0]

  require 0 <= nth < clauses.size, clauses[nth].choices.size == 1

  claim identical(
    sum_of_best(clauses[..nth + 1], weights),
    if choice.weight_in(weights) is some(weight) {
      earlier + choice.weight * weight
    } else {
      earlier
    },
  )

  a_sum_is_never_minus_zero(clauses[..nth], weights)
  if choice.weight_in(weights) is some(weight) {
    product_rises(choice.weight, weight, weight)
    a_zero_adds_nothing(earlier, choice.weight * weight)
  } else {
    a_zero_adds_nothing(earlier, 0.0)
  }
}

// A product may be -0, but a sum never is.
spec fn is_a_sum(sum: F64) -> Bool { sum > 0.0 or identical(sum, 0.0) }

proof fn a_zero_adds_nothing(sum: F64, product: F64) {
  require is_a_sum(sum), 0.0 <= product <= 2e40
  claim identical(sum + 0.0, sum) and is_a_sum(sum + product)
  claim identical(sum + max(0.0, product), sum + product)
}

pub proof fn unmet_clauses_add_nothing(clauses: [Clause], weights: Weights, from: Int, to: Int) {
  require 0 <= from <= to <= clauses.size
  require every nth in from..to { not clauses[nth].is_met_by(weights) }
  decreases to
  claim identical(sum_of_best(clauses[..to], weights), sum_of_best(clauses[..from], weights))

  if from == to { return }
  unmet_clauses_add_nothing(clauses, weights, from, to - 1)
  the_best_is_the_largest(clauses[to - 1].choices, weights)
  a_sum_is_never_minus_zero(clauses[..to - 1], weights)
  a_zero_adds_nothing(sum_of_best(clauses[..to - 1], weights), 0.0)
}

proof fn a_sum_is_never_minus_zero(clauses: [Clause], weights: Weights) {
  claim is_a_sum(sum_of_best(clauses, weights))

  last = clauses.last() else return
  a_sum_is_never_minus_zero(clauses[..clauses.size - 1], weights)
  the_best_is_the_largest(last.choices, weights)
}

pub proof fn the_best_is_the_largest(choices: [Choice], weights: Weights) {
  spec best = best_product(choices, weights)

  claim is_a_sum(best) and best <= 2e40 and every choice in choices {
    if choice.weight_in(weights) is some(weight) { choice.weight * weight <= best }
  }

  claim best == 0.0 or any choice in choices {
    choice.weight_in(weights) is some(weight) and choice.weight * weight == best
  }

  last = choices.last() else return
  the_best_is_the_largest(choices[..choices.size - 1], weights)
  if last.weight_in(weights) is some(weight) { product_rises(last.weight, weight, weight) }
}

pub proof fn sum_rises(sum: F64, more: F64, factor: Weight, low: Weight, high: Weight) {
  require 0.0 <= sum <= more <= 1e59, low <= high
  claim 0.0 <= sum <= sum + factor * low <= more + factor * high <= 1e59

  product_rises(factor, low, high)
}

pub proof fn product_rises(factor: Weight, low: Weight, high: Weight) {
  require low <= high
  claim 0.0 <= factor * low <= factor * high <= 2e40
}

// A sum can't pass 1e59, since at that size another term is too small to change it.
pub proof fn more_sums_to_more(sum: F64, more: F64, low: F64, high: F64) {
  require 0.0 <= sum <= more <= 1e59, 0.0 <= low <= high <= 2e40
  claim 0.0 <= sum <= sum + low <= more + high <= 1e59

  prove more + high <= 1e59 + 2e40
}

proof fn a_score_is_in_range(text_score: F64, distance_weight: Weight, closeness: F64) {
  require 0.0 <= text_score <= 1e59, 0.0 <= closeness <= 1.0
  claim 0.0 <= distance_weight * closeness <= 2e20
    and 0.0 <= text_score + distance_weight * closeness <= 2e59
}
