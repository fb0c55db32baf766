part of scoring

pub proof fn a_weighted_sum_is_bounded(terms: [Wanted], weights: Weights) {
  claim 0.0 <= weighted_sum(terms, weights) <= 1e59

  last = terms.last() else return
  earlier = terms[..terms.size - 1]
  a_weighted_sum_is_bounded(earlier, weights)
  if last.weight_in(weights) is some(weight) {
    sum = weighted_sum(earlier, weights)
    sum_rises(sum, sum, last.weight, weight, weight)
  }
}

proof fn equal_weights_sum_alike(terms: [Wanted], a: Weights, b: Weights) {
  require a == b
  claim weighted_sum(terms, a) == weighted_sum(terms, b)

  last = terms.last() else return
  earlier = terms[..terms.size - 1]
  equal_weights_sum_alike(earlier, a, b)
  a_weighted_sum_is_bounded(earlier, a)
  if last.weight_in(a) is some(one) and last.weight_in(b) is some(other) {
    sum_rises(weighted_sum(earlier, a), weighted_sum(earlier, b), last.weight, one, other)
    sum_rises(weighted_sum(earlier, b), weighted_sum(earlier, a), last.weight, other, one)
  }
}

// A sum can't pass 1e59, since at that size another term is too small to change it.
pub proof fn sum_rises(sum: F64, more: F64, factor: Weight, low: Weight, high: Weight) {
  require 0.0 <= sum <= more <= 1e59, low <= high
  claim 0.0 <= sum <= sum + factor * low <= more + factor * high <= 1e59

  prove 0.0 <= factor * low <= factor * high <= 2e40
  prove more + factor * high <= 1e59 + 2e40
}

proof fn a_score_is_in_range(text_score: F64, distance_weight: Weight, closeness: F64) {
  require 0.0 <= text_score <= 1e59, 0.0 <= closeness <= 1.0
  claim 0.0 <= distance_weight * closeness <= 2e20
    and 0.0 <= text_score + distance_weight * closeness <= 2e59
}
