part of scoring

proof fn heavier_sums_more(terms: [Wanted], heavier: Weights, lighter: Weights) {
  require outweighs(heavier, lighter)
  claim 0.0 <= weighted_sum(terms, lighter) <= weighted_sum(terms, heavier) <= 1e59

  last = terms.last() else return
  earlier = terms[..terms.size - 1]
  heavier_sums_more(earlier, heavier, lighter)
  if last.term is some(term) and heavier.get(term) is some(high) {
    sum_rises(
      weighted_sum(earlier, lighter),
      weighted_sum(earlier, heavier),
      last.weight,
      lighter.get(term) else 0.0,
      high,
    )
  }
}

// A sum can't pass 1e59, since at that size another term is too small to change it.
proof fn sum_rises(sum: F64, more: F64, factor: Weight, low: Weight, high: Weight) {
  require 0.0 <= sum <= more <= 1e59, low <= high
  claim 0.0 <= sum <= sum + factor * low <= more + factor * high <= 1e59

  prove 0.0 <= factor * low <= factor * high <= 2e40
  prove more + factor * high <= 1e59 + 2e40
}

// Whatever is nearer and has no lighter terms scores no less.
proof fn better_rates_no_lower(
  scorer: Scorer,
  near: Area,
  heavier: Weights,
  far: Area,
  lighter: Weights,
  id: Int,
  other_id: Int,
) {
  require near.distance_from(scorer.origin) <= far.distance_from(scorer.origin)
  require outweighs(heavier, lighter)
  claim if scorer.rate(far, other_id, lighter) is some(worse) {
    scorer.rate(near, id, heavier) is some(better) and better.score >= worse.score
  }

  heavier_sums_more(scorer.terms, heavier, lighter)
  falloff.nearer_is_no_less_close(
    scorer.falloff,
    near.distance_from(scorer.origin),
    far.distance_from(scorer.origin),
  )
  sum_rises(
    weighted_sum(scorer.terms, lighter),
    weighted_sum(scorer.terms, heavier),
    scorer.distance_weight,
    scorer.falloff.closeness(far.distance_from(scorer.origin)),
    scorer.falloff.closeness(near.distance_from(scorer.origin)),
  )
}
