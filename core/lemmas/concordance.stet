part of concordance

// Each use is one of its clause's choices.
spec fn are_all_in(uses: Map<TermId, List<Use>>, clauses: [Clause]) -> Bool {
  every term, list in uses {
    every use in list {
      use.clause < clauses.size and any choice in clauses[use.clause].choices {
        choice.term == some(term) and identical(choice.weight, use.weight)
      }
    }
  }
}

spec fn allow_for(uses: [Use], nth: Int, weight: Weight) -> Bool {
  any use in uses { use.clause == nth and weight <= use.weight }
}

spec fn have_choice(uses: Map<TermId, List<Use>>, nth: Int, choice: Choice) -> Bool {
  if choice.term is some(term) {
    uses.get(term) is some(list) and allow_for(list, nth, choice.weight)
  }
}

spec fn have_all_of(uses: Map<TermId, List<Use>>, clauses: [Clause]) -> Bool {
  every nth, clause in clauses {
    every choice in clause.choices { have_choice(uses, nth, choice) }
  }
}

spec fn is_meeting_for(meeting: Meeting, use: Use, weight: Weight) -> Bool {
  meeting.clause == use.clause and identical(meeting.product, use.weight * weight)
}

// Each is for a use of one of the item's terms.
spec fn are_from(meetings: [Meeting], uses: Map<TermId, List<Use>>, weights: Weights) -> Bool {
  every meeting in meetings {
    any at, term in weights.terms {
      uses.get(term) is some(list)
        and any use in list { is_meeting_for(meeting, use, weights.values[at]) }
    }
  }
}

spec fn have_use(meetings: [Meeting], use: Use, weight: Weight) -> Bool {
  any meeting in meetings { is_meeting_for(meeting, use, weight) }
}

// There's one for every use of the item's first `count` terms.
spec fn have_terms(
  meetings: [Meeting],
  uses: Map<TermId, List<Use>>,
  weights: Weights,
  count: Int,
) -> Bool {
  every at, term in weights.terms {
    if at < count and uses.get(term) is some(list) {
      every use in list { have_use(meetings, use, weights.values[at]) }
    }
  }
}

spec fn is_a_product(meeting: Meeting, clauses: [Clause], weights: Weights) -> Bool {
  meeting.clause < clauses.size and any choice in clauses[meeting.clause].choices {
    choice.weight_in(weights) is some(weight) and identical(meeting.product, choice.weight * weight)
  }
}

spec fn reach(meetings: [Meeting], nth: Int, choice: Choice, weights: Weights) -> Bool {
  if choice.weight_in(weights) is some(weight) {
    any meeting in meetings {
      meeting.clause == nth and choice.weight * weight <= meeting.product
    }
  }
}

// Each is a product of one of its clause's choices, and no choice has a greater one than them all.
spec fn are_meetings_of(meetings: [Meeting], clauses: [Clause], weights: Weights) -> Bool {
  (every meeting in meetings { is_a_product(meeting, clauses, weights) })
    and every nth, clause in clauses {
      every choice in clause.choices { reach(meetings, nth, choice, weights) }
    }
}

spec fn are_by_clause(meetings: [Meeting]) -> Bool {
  every a in 0..meetings.size {
    every b in 0..a { meetings[b].clause <= meetings[a].clause }
  }
}

spec fn is_best_of(meetings: [Meeting], nth: Int, best: F64) -> Bool {
  (every meeting in meetings { meeting.clause != nth or not (meeting.product > best) })
    and (identical(best, 0.0)
      or (best > 0.0
        and any meeting in meetings { meeting.clause == nth and meeting.product == best }))
}

spec fn required_met(clauses: [Clause], weights: Weights) -> Int {
  clauses.count(clause => clause.is_required and clause.is_met_by(weights))
}

spec fn come_to(
  clauses: [Clause],
  weights: Weights,
  total: F64,
  required: Int,
  preferred: Int,
) -> Bool {
  identical(total, sum_of_best(clauses, weights))
    and required == required_met(clauses, weights)
    and preferred == preferred_met(clauses, weights)
}

proof fn uses_give_the_meetings(
  meetings: [Meeting],
  uses: Map<TermId, List<Use>>,
  clauses: [Clause],
  weights: Weights,
) {
  require are_all_in(uses, clauses), have_all_of(uses, clauses)
  require weights.terms.all_distinct(term => term), are_from(meetings, uses, weights)
  require have_terms(meetings, uses, weights, weights.terms.size)
  claim are_meetings_of(meetings, clauses, weights)

  // No term is there twice, so the weight beside each is the one that a search for it finds.
  prove every at, term in weights.terms { identical(weights.get(term), some(weights.values[at])) }
}

// The clauses that have no meetings aren't met.
proof fn skipping_changes_nothing(
  meetings: [Meeting],
  clauses: [Clause],
  weights: Weights,
  from: Int,
  to: Int,
) {
  require are_meetings_of(meetings, clauses, weights), 0 <= from <= to <= clauses.size
  require every meeting in meetings { meeting.clause < from or meeting.clause >= to }
  decreases to
  claim come_to(
    clauses[..to],
    weights,
    sum_of_best(clauses[..from], weights),
    required_met(clauses[..from], weights),
    preferred_met(clauses[..from], weights),
  )

  if from == to { return }
  skipping_changes_nothing(meetings, clauses, weights, from, to - 1)
  unmet_clauses_add_nothing(clauses, weights, from, to)
}

proof fn a_run_has_its_best(
  meetings: [Meeting],
  clauses: [Clause],
  weights: Weights,
  nth: Int,
  best: F64,
) {
  require are_meetings_of(meetings, clauses, weights), is_best_of(meetings, nth, best)
  require 0 <= nth < clauses.size, any meeting in meetings { meeting.clause == nth }
  claim come_to(
    clauses[..nth + 1],
    weights,
    sum_of_best(clauses[..nth], weights) + best,
    required_met(clauses[..nth], weights) + Int(clauses[nth].is_required),
    preferred_met(clauses[..nth], weights) + Int(not clauses[nth].is_required),
  )

  the_best_is_the_largest(clauses[nth].choices, weights)
}
