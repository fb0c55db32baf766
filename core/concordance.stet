// Lists the clauses that each word of a long query is in. An item can then be scored by going
// through its own terms, in a time that doesn't depend on how many others the query has.

part lemmas/concordance

import ./entry { TermId, Weight, Weights }
import ./scoring {
  Choice, Clause, Scorer, best_product, meets_required, preferred_met, sum_of_best,
  the_best_is_the_largest, unmet_clauses_add_nothing,
}

// A query of this many words has a concordance. It's quicker for the items that have far fewer
// words than the query, and for every item if the query is very long.
const long_query = 16
const very_long_query = 128

// A clause that has a term, and its greatest weight for it.
data Use { clause: Size, weight: Weight }

// A clause that an item meets by one of its terms, and the product of their weights.
data Meeting { clause: Size, product: F64 }

pub type Concordance { uses: Map<TermId, List<Use>>, required_count: Size, query_size: Size }

pub spec fn Concordance.is_for(self, clauses: [Clause]) -> Bool {
  opaque
  @required_count == clauses.count(clause => clause.is_required)
    and are_all_in(@uses, clauses)
    and have_all_of(@uses, clauses)
}

// Returns none if the query is short.
pub fn Concordance.of(scorer: Scorer) -> Concordance? {
  claim if result is some(concordance) { concordance.is_for(scorer.clauses) }

  query_size = max(scorer.clauses.sum(clause => clause.choices.size), scorer.clauses.size)
  if query_size < long_query { return none }

  required_count = scorer.clauses.count(clause => clause.is_required)
  Concordance { uses: uses_in(scorer.clauses), required_count, query_size }
}

fn uses_in(clauses: [Clause]) -> Map<TermId, List<Use>> {
  claim are_all_in(result, clauses) and have_all_of(result, clauses)

  var uses = Map<TermId, List<Use>>()
  for nth, clause in clauses {
    invariant are_all_in(uses, clauses) and have_all_of(uses, clauses[..nth])

    for at, choice in clause.choices {
      invariant are_all_in(uses, clauses) and have_all_of(uses, clauses[..nth])
      invariant every each in clause.choices[..at] { have_choice(uses, nth, each) }

      term = choice.term else continue
      add_use(edit uses.get_or_insert(term, []), Use { clause: nth, weight: choice.weight })
    }
  }

  uses
}

// A word that's repeated in one clause is only listed once.
inline fn add_use(edit uses: List<Use>, use: Use) {
  claim every each in uses {
    identical(each, use) or any was in old uses { identical(was, each) }
  }

  claim allow_for(uses, use.clause, use.weight)
  claim every was in old uses { allow_for(uses, was.clause, was.weight) }

  if uses.last() is some(last) and last.clause == use.clause {
    if use.weight > last.weight { uses[uses.size - 1] = use }
  } else {
    uses.push(use)
  }
}

// No answer depends on this choice.
pub inline fn Concordance.is_quicker_for(self, item_size: Size) -> Bool {
  @query_size > min(item_size, very_long_query)
}

// Returns none if a required clause isn't met, or too few of the others are.
internal fn Concordance.text_score(
  self,
  clauses: [Clause],
  minimum: Int,
  weights: Weights,
) -> F64? {
  proved require @is_for(clauses) and weights.terms.all_distinct(term => term)
  claim never panics
  claim terminates
  claim (result is not none)
    == (meets_required(clauses, weights) and preferred_met(clauses, weights) >= minimum)
  claim if result is some(sum) { identical(sum, sum_of_best(clauses, weights)) }

  meetings = @meetings_with(weights, proof_only(clauses))
  spec var done = 0
  var total = 0.0, required = 0, preferred = 0, at = 0
  while at < meetings.size {
    decreases meetings.size - at
    invariant every k, meeting in meetings { (k < at) == (meeting.clause < done) }
    invariant come_to(clauses[..done], weights, total, required, preferred)

    nth = meetings[at].clause
    (best, end) = best_from(meetings, at)
    proof {
      skipping_changes_nothing(meetings, clauses, weights, done, nth)
      a_run_has_its_best(meetings, clauses, weights, nth, best)
    }

    total += best
    if clauses[nth].is_required { required += 1 } else { preferred += 1 }
    at = end
    spec done = nth + 1
  }

  proof skipping_changes_nothing(meetings, clauses, weights, done, clauses.size)

  if required == @required_count and preferred >= minimum { total } else { none }
}

// They're in the query's order, since a sum in any other could round differently.
inline fn Concordance.meetings_with(
  self,
  weights: Weights,
  clauses: ProofOnly<[Clause]>,
) -> List<Meeting> {
  proved require @is_for(clauses) and weights.terms.all_distinct(term => term)
  claim are_meetings_of(result, clauses, weights) and are_by_clause(result)

  var meetings = List<Meeting>()
  for at, term in weights.terms {
    uses = @uses.get(term) else continue
    for done, use in uses {
      invariant are_from(meetings, @uses, weights) and have_terms(meetings, @uses, weights, at)
      invariant every each in uses[..done] { have_use(meetings, each, weights.values[at]) }

      meetings.push(Meeting { clause: use.clause, product: use.weight * weights.values[at] })
    }
  }

  spec unsorted = meetings
  meetings.sort_by_int(meeting => meeting.clause)
  proof {
    permutation_has_same_items(meetings, unsorted)
    uses_give_the_meetings(meetings, @uses, clauses, weights)
  }

  meetings
}

// Returns the best product of the clause whose meetings begin at `start`, and where they end.
inline fn best_from(meetings: [Meeting], start: Int) -> (F64, Int) {
  spec nth = meetings[start].clause
  proved require 0 <= start < meetings.size and are_by_clause(meetings)
  proved require every meeting in meetings[..start] { meeting.clause < nth }
  claim start < result.1 <= meetings.size and is_best_of(meetings, nth, result.0)
  claim every k, meeting in meetings { (k < result.1) == (meeting.clause <= nth) }

  var best = 0.0, end = start
  while end < meetings.size and meetings[end].clause == meetings[start].clause {
    if meetings[end].product > best { best = meetings[end].product }
    end += 1
  }

  (best, end)
}
