part of wanted

pub proof fn a_weighted_sum_is_bounded(words: [Wanted], weights: Weights) {
  claim 0.0 <= weighted_sum(words, weights) <= 1e59

  last = words.last() else return
  earlier = words[..words.size - 1]
  a_weighted_sum_is_bounded(earlier, weights)
  if last.weight_in(weights) is some(weight) {
    sum = weighted_sum(earlier, weights)
    sum_rises(sum, sum, last.weight, weight, weight)
  }
}

// This is why a search may estimate an item by the query's words alone.
pub proof fn the_words_allow_for_their_clauses(clauses: [Clause], weights: Weights) {
  claim 0.0 <= sum_of_best(clauses, weights) <= weighted_sum(words_in(clauses), weights) <= 1e59
  claim if meets_required(clauses, weights) { has_required(words_in(clauses), weights) }

  last = clauses.last() else return
  earlier = clauses[..clauses.size - 1]
  the_words_allow_for_their_clauses(earlier, weights)
  a_sum_is_no_less_than_its_best(
    sum_of_best(earlier, weights),
    words_in(earlier),
    last,
    last.choices.size,
    weights,
  )
}

pub proof fn every_choice_is_wanted(clauses: [Clause], nth: Int, at: Int) {
  require 0 <= nth < clauses.size, 0 <= at < clauses[nth].choices.size
  claim any wanted in words_in(clauses) {
    identical(wanted, Wanted.of(clauses[nth], clauses[nth].choices[at]))
  }

  earlier = clauses[..clauses.size - 1]
  if nth < earlier.size { every_choice_is_wanted(earlier, nth, at) }
}

proof fn a_sum_is_no_less_than_its_best(
  sum: F64,
  earlier: [Wanted],
  clause: Clause,
  count: Int,
  weights: Weights,
) {
  spec best = best_product(clause.choices[..count], weights)

  require 0 <= count <= clause.choices.size, 0.0 <= sum <= weighted_sum(earlier, weights) <= 1e59
  decreases count

  claim sum <= sum + best <= weighted_sum(earlier + words_of(clause)[..count], weights) <= 1e59

  if count == 0 { return }
  a_sum_is_no_less_than_its_best(sum, earlier, clause, count - 1, weights)
  before = earlier + words_of(clause)[..count - 1]
  prove identical((earlier + words_of(clause)[..count])[..before.size], before)
  prove identical(clause.choices[..count][..count - 1], clause.choices[..count - 1])
  choice = clause.choices[count - 1]
  if choice.weight_in(weights) is some(weight) {
    sum_rises(sum, weighted_sum(before, weights), choice.weight, weight, weight)
    sum_rises(
      weighted_sum(before, weights),
      weighted_sum(before, weights),
      choice.weight,
      weight,
      weight,
    )
  }
}
