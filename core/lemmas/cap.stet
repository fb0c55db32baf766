part of cap

spec fn are_for(parts: [Part], root: Root, clauses: [Clause]) -> Bool {
  parts.size == clauses.size and every at, part in parts { part.is_for(root, clauses[at]) }
}

// They're in order, and no part that has leads is left out.
spec fn are_those_with_leads(places: [Size], parts: [Part]) -> Bool {
  (every a in 0..places.size {
    places[a] < parts.size and every b in 0..a { places[b] < places[a] }
  })
    and every nth, part in parts {
      part.leads.size == 0 or any place in places { place == nth }
    }
}

spec fn Part.is_for(self, root: Root, clause: Clause) -> Bool {
  are_leads_of(@leads, root, clause)
    and 0.0 <= @rare <= 2e40
    and every choice in clause.choices { is_over_postings(@rare, root, choice) }
}

spec fn is_over_leads(
  best: F64,
  leads: [Lead],
  district: District,
  index: Int,
  leaf: Int?,
) -> Bool {
  0.0 <= best <= 2e40
    and every lead in leads { best >= lead.bound(lead.top_of(district, index, leaf)) }
}

spec fn is_over_clauses(total: F64, clauses: [Clause], goal: Goal) -> Bool {
  0.0 <= sum_of_best(clauses, goal.entry.weights) <= total <= 1e59
}

spec fn are_no_heavier(postings: [Posting], heaviest: Weight) -> Bool {
  every posting in postings {
    every weight: Weight {
      if reaches(posting.level, weight) { weight <= heaviest }
    }
  }
}

// The choice adds no more than this to the score of any item that has a posting for it.
spec fn is_over_postings(amount: F64, root: Root, choice: Choice) -> Bool {
  every posting in root.posted(choice.term) {
    every weight: Weight {
      if reaches(posting.level, weight) { choice.weight * weight <= amount }
    }
  }
}

proof fn the_heaviest_is_over_postings(root: Root, choice: Choice, heaviest: Weight) {
  require are_no_heavier(root.posted(choice.term), heaviest)
  claim 0.0 <= choice.weight * heaviest <= 2e40
    and is_over_postings(choice.weight * heaviest, root, choice)

  product_rises(choice.weight, heaviest, heaviest)
}

proof fn parts_without_leads_add_nothing(
  inquiry: Inquiry,
  number: Int,
  parts: [Part],
  from: Int,
  to: Int,
) {
  spec clauses = inquiry.scorer.clauses

  require are_for(parts, inquiry.root, clauses), 0 <= from <= to <= parts.size
  require every nth in from..to { parts[nth].leads.size == 0 }

  claim if inquiry.goal(number) is some(goal)
      and goal.slot != nowhere
      and inquiry.has_no_rare_term(goal) {
    identical(
      sum_of_best(clauses[..to], goal.entry.weights),
      sum_of_best(clauses[..from], goal.entry.weights),
    )
  }

  goal = inquiry.goal(number) else return
  if goal.slot == nowhere or not inquiry.has_no_rare_term(goal) { return }
  prove every nth in from..to {
    every at, choice in clauses[nth].choices { choice.weight_in(goal.entry.weights) is none }
  } by {
    a_choice_is_summarized(inquiry, number, clauses[nth], at, parts[nth].leads)
  }

  unmet_clauses_add_nothing(clauses, goal.entry.weights, from, to)
}

proof fn a_part_is_no_lower(
  inquiry: Inquiry,
  number: Int,
  nth: Int,
  part: Part,
  index: Int,
  leaf: Int?,
  total: F64,
  best: F64,
) {
  spec clauses = inquiry.scorer.clauses

  require 0 <= nth < clauses.size, 0 <= index < inquiry.root.districts.size
  require part.is_for(inquiry.root, clauses[nth])
  require is_over_leads(best, part.leads, inquiry.root.districts[index], index, leaf)

  claim if inquiry.goal(number) is some(goal)
      and goal.is_in(index, leaf)
      and (best >= part.rare or inquiry.has_no_rare_term(goal))
      and is_over_clauses(total, clauses[..nth], goal) {
    is_over_clauses(total + best, clauses[..nth + 1], goal)
  }

  goal = inquiry.goal(number) else return
  earlier = sum_of_best(clauses[..nth], goal.entry.weights)
  if not (goal.is_in(index, leaf)
      and (best >= part.rare or inquiry.has_no_rare_term(goal))
      and 0.0 <= earlier <= total <= 1e59) {
    return
  }

  clause = clauses[nth]
  prove every at, choice in clause.choices {
    if choice.weight_in(goal.entry.weights) is some(weight) { choice.weight * weight <= best }
  } by {
    a_choice_is_no_more(inquiry, number, clause, at, part, leaf, best)
  }

  the_best_is_the_largest(clause.choices, goal.entry.weights)
  more_sums_to_more(earlier, total, best_product(clause.choices, goal.entry.weights), best)
}

proof fn a_choice_is_no_more(
  inquiry: Inquiry,
  number: Int,
  clause: Clause,
  at: Int,
  part: Part,
  leaf: Int?,
  best: F64,
) {
  spec choice = clause.choices[at]

  require 0 <= at < clause.choices.size,
    inquiry.has_clause(clause),
    part.is_for(inquiry.root, clause)
  require inquiry.goal(number) is some(goal)
    and goal.slot != nowhere
    and goal.is_in(goal.index(), leaf)
    and (best >= part.rare or inquiry.has_no_rare_term(goal))
    and is_over_leads(best, part.leads, inquiry.root.districts[goal.index()], goal.index(), leaf)

  claim if inquiry.goal(number) is some(goal)
      and choice.weight_in(goal.entry.weights) is some(weight) {
    choice.weight * weight <= best
  }

  goal = inquiry.goal(number) else return
  weight = choice.weight_in(goal.entry.weights) else return
  a_choice_is_summarized(inquiry, number, clause, at, part.leads)
  if not is_common(inquiry.root, Wanted.of(clause, choice)) {
    a_posting_bounds_its_product(inquiry.root, choice, number, weight, part.rare, best)
    return
  }

  district = inquiry.root.districts[goal.index()]
  lead = part.leads.first_where(
    each => identical(each.wanted, Wanted.of(clause, choice)) and each.serves(goal, district)
  ) else return
  top = lead.top_of(district, goal.index(), leaf)
  a_lead_bounds_its_product(lead, choice, top, weight, best)
}

proof fn a_posting_bounds_its_product(
  root: Root,
  choice: Choice,
  number: Int,
  weight: Weight,
  rare: F64,
  best: F64,
) {
  require has_posting(root.posted(choice.term), number, weight)
  require is_over_postings(rare, root, choice), rare <= best
  claim choice.weight * weight <= best
}

proof fn a_lead_bounds_its_product(
  lead: Lead,
  choice: Choice,
  top: Level,
  weight: Weight,
  best: F64,
) {
  require identical(lead.wanted.weight, choice.weight)
  require weight <= lead.most_at(top), lead.bound(top) <= best
  claim choice.weight * weight <= best

  a_bound_is_in_range(lead, top)
  product_rises(choice.weight, weight, lead.most_at(top))
}
