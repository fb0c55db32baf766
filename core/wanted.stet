// A query as its estimates see it: one list of words, without their clauses. Adding up all of those
// is never less than adding each clause's best, and it can be done a word at a time.

part lemmas/wanted

import ./entry { TermId, Weight, Weights }
import ./scoring { Choice, Clause, best_product, meets_required, sum_of_best, sum_rises }

// One of a query's words. It's only required if nothing else can meet its clause.
pub data Wanted { term: TermId?, weight: Weight, is_required: Bool }

pub inline fn Wanted.of(clause: Clause, choice: Choice) -> Wanted {
  is_required = clause.is_required and clause.choices.size == 1
  Wanted { term: choice.term, weight: choice.weight, is_required }
}

// Returns every clause's words, one after another.
pub fn all_words(clauses: [Clause]) -> List<Wanted> {
  claim identical(result, words_in(clauses))

  var words = List<Wanted>()
  words.reserve(clauses.size)
  for done, clause in clauses {
    for at, choice in clause.choices {
      invariant identical(words, words_in(clauses[..done]) + words_of(clause)[..at])

      words.push(Wanted.of(clause, choice))
    }
  }

  words
}

pub fn Wanted.weight_in(self, weights: Weights) -> Weight? { try weights.get(try @term) }

spec fn words_of(clause: Clause) -> [Wanted] {
  clause.choices.map(choice => Wanted.of(clause, choice))
}

pub spec fn words_in(clauses: [Clause]) -> [Wanted] {
  last = clauses.last() else return []
  words_in(clauses[..clauses.size - 1]) + words_of(last)
}

pub spec fn has_required(words: [Wanted], weights: Weights) -> Bool {
  every wanted in words {
    if wanted.is_required { wanted.term is some(term) and weights.has(term) }
  }
}

pub spec fn weighted_sum(words: [Wanted], weights: Weights) -> F64 {
  last = words.last() else return 0.0
  earlier = weighted_sum(words[..words.size - 1], weights)
  if last.term is some(term) and weights.get(term) is some(weight) {
    earlier + last.weight * weight
  } else {
    earlier
  }
}
