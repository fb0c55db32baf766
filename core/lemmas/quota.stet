part of quota

spec fn met_by(goal: Goal, clauses: [Clause]) -> Int {
  clauses.count(clause => clause.is_met_by(goal.entry.weights))
}

// How many of the clauses have a common term in this place.
spec fn count_at(commons: [List<Lead>], district: District, place: Place) -> Int {
  commons.count(leads => any lead in leads { lead.is_at(district, place) })
}

spec fn tally_of(tallies: Map<Number, Tally>, number: Int) -> Int {
  if Number.of(number) is some(key) and tallies.get(key) is some(tally) { tally.count } else { 0 }
}

// The summaries show that the item meets this many clauses.
spec fn are_counted(
  commons: [List<Lead>],
  tallies: Map<Number, Tally>,
  inquiry: Inquiry,
  number: Int,
  goal: Goal,
  met: Int,
) -> Bool {
  district = inquiry.root.districts.get(goal.index()) else return false
  rare = if inquiry.has_no_rare_term(goal) { 0 } else { tally_of(tallies, number) }
  count_at(commons, district, goal.place()) + rare >= met
}
