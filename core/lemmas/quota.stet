part of quota

spec fn met_by(goal: Goal, clauses: [Clause]) -> Int {
  clauses.count(clause => clause.is_met_by(goal.entry.weights))
}

// How many of the clauses have a common term in this place.
spec fn count_at(commons: [List<Lead>], district: District, place: Place) -> Int {
  commons.count(leads => is_any_at(leads, district, place))
}

spec fn is_any_at(leads: [Lead], district: District, place: Place) -> Bool {
  any lead in leads { lead.is_at(district, place) }
}

spec fn tally_of(tallies: Map<Number, Tally>, number: Int) -> Int {
  if Number.of(number) is some(key) and tallies.get(key) is some(tally) { tally.count } else { 0 }
}

// The summaries show that the item meets this many clauses.
spec fn are_counted(
  commons: [List<Lead>],
  tallies: Map<Number, Tally>,
  inquiry: Inquiry,
  number: Int,
  goal: Goal,
  met: Int,
) -> Bool {
  district = inquiry.root.districts.get(goal.index()) else return false
  rare = if inquiry.has_no_rare_term(goal) { 0 } else { tally_of(tallies, number) }
  count_at(commons, district, goal.place()) + rare >= met
}

// No tally is lower than it was, and one that has reached the `nth` clause is higher.
spec fn are_counting(tallies: Map<Number, Tally>, before: Map<Number, Tally>, nth: Int) -> Bool {
  (every number, _ in before { tallies.has(number) }) and every number, tally in tallies {
    tally.latest <= nth and tally.count >= tally_of(before, number) + Int(tally.latest == nth)
  }
}

spec fn have_reached(tallies: Map<Number, Tally>, postings: [Posting], nth: Int) -> Bool {
  every posting in postings {
    tallies.get(posting.number()) is some(tally) and tally.latest == nth
  }
}

spec fn have_counted(
  tallies: Map<Number, Tally>,
  before: Map<Number, Tally>,
  root: Root,
  choices: [Choice],
) -> Bool {
  (every number: Int { tally_of(tallies, number) >= tally_of(before, number) })
    and every choice in choices {
      every posting in root.posted(choice.term) {
        tally_of(tallies, posting.number()) > tally_of(before, posting.number())
      }
    }
}

proof fn a_clause_is_counted(
  inquiry: Inquiry,
  number: Int,
  clause: Clause,
  leads: List<Lead>,
  commons: [List<Lead>],
  before: Map<Number, Tally>,
  tallies: Map<Number, Tally>,
  met: Int,
) {
  spec more = if leads.is_empty() { commons } else { commons + [leads] }

  require inquiry.has_clause(clause), are_leads_of(leads, inquiry.root, clause)
  require have_counted(tallies, before, inquiry.root, clause.choices)

  claim if inquiry.goal(number) is some(goal)
      and goal.slot != nowhere
      and are_counted(commons, before, inquiry, number, goal, met) {
    are_counted(
      more,
      tallies,
      inquiry,
      number,
      goal,
      met + Int(clause.is_met_by(goal.entry.weights)),
    )
  }

  goal = inquiry.goal(number) else return
  if goal.slot == nowhere { return }
  at = clause.choices.find_where(choice => choice.weight_in(goal.entry.weights) is not none)
    else return
  a_choice_is_summarized(inquiry, number, clause, at, leads)
}
