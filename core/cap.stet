// Bounds the text score of a query that has alternatives. The estimates add up all of a clause's
// words, so where items have several of them, the estimates alone would rule out no branch.

part lemmas/cap

import ./district { District }
import ./entry { Weight }
import ./goal { Goal, is_common }
import ./inquiry { Inquiry, a_choice_is_summarized }
import ./lead { Lead, a_bound_is_in_range, are_leads_of, leads_of }
import ./level { Level, ceiling_of, reaches }
import ./root { Posting, Root, has_posting, nowhere }
import ./scoring {
  Choice, Clause, Hit, best_product, more_sums_to_more, product_rises, sum_of_best,
  the_best_is_the_largest, unmet_clauses_add_nothing,
}
import ./wanted { Wanted }

pub type Cap {
  // One for each clause, in the query's order.
  parts: List<Part>,
  // The places of those that have leads. No other adds to the score of an item with no rare term.
  with_leads: List<Size>,
}

// A clause's common terms, and the most that any of its rare ones adds to a score.
data Part { leads: List<Lead>, rare: F64 }

pub spec fn Cap.is_for(self, inquiry: Inquiry) -> Bool {
  opaque
  are_for(@parts, inquiry.root, inquiry.scorer.clauses)
    and are_those_with_leads(@with_leads, @parts)
}

// Returns none if every clause is a single word, since the estimates are then as good.
internal fn Cap.of(root: Root, inquiry: Inquiry) -> Cap? {
  from root
  proved require identical(root, inquiry.root)
  claim if result is some(cap) { cap.is_for(inquiry) }

  if not inquiry.scorer.has_lists() { return none }

  var parts = List<Part>()
  for clause in inquiry.scorer.clauses { parts.push(part_for(root, clause)) }

  Cap { with_leads: places_with_leads(parts), parts }
}

fn places_with_leads(parts: [Part]) -> List<Size> {
  claim are_those_with_leads(result, parts)

  var places = List<Size>()
  for nth, part in parts {
    if not part.leads.is_empty() { places.push(nth) }
  }

  places
}

fn part_for(root: Root, clause: Clause) -> Part {
  from root
  claim result.is_for(root, clause)

  var rare = 0.0
  for done, choice in clause.choices {
    invariant 0.0 <= rare <= 2e40
    invariant every each in clause.choices[..done] { is_over_postings(rare, root, each) }

    heaviest = heaviest_of(root.postings_of(choice.term))
    proof the_heaviest_is_over_postings(root, choice, heaviest)
    rare = max(rare, choice.weight * heaviest)
  }

  Part { leads: leads_of(root, clause), rare }
}

// No item has a rare term at a greater weight.
fn heaviest_of(postings: [Posting]) -> Weight {
  claim are_no_heavier(postings, result)

  var top: Level = 0
  for posting in postings { top = max(top, posting.level) }
  prove every posting in postings { ceiling_of(posting.level) <= ceiling_of(top) }

  min(F64(ceiling_of(top)), 1e20)
}

// Returns a hit that's no worse than that of any item in a district, or in one of its leaves, that
// has no rare term. It adds in a score's own order, so it needs no margin for error.
internal fn Cap.bound_for(self, inquiry: Inquiry, index: Int, leaf: Int?) -> Hit {
  proved require @is_for(inquiry)
  claim every number: Int {
    if inquiry.goal(number) is some(goal)
        and goal.is_in(index, leaf)
        and inquiry.has_no_rare_term(goal) {
      result.is_no_worse_than(goal.hit)
    }
  }

  spec clauses = inquiry.scorer.clauses
  district = inquiry.root.districts[index]
  spec var done = 0
  var total = 0.0
  for at, nth in @with_leads {
    invariant done == if at == 0 { 0 } else { @with_leads[at - 1] + 1 }
    invariant every number: Int {
      if inquiry.goal(number) is some(goal)
          and goal.is_in(index, leaf)
          and inquiry.has_no_rare_term(goal) {
        is_over_clauses(total, clauses[..done], goal)
      }
    }

    best = @parts[nth].best_in(district, index, leaf, at_least: 0.0)
    prove every number: Int {
      if inquiry.goal(number) is some(goal)
          and goal.is_in(index, leaf)
          and inquiry.has_no_rare_term(goal) {
        is_over_clauses(total + best, clauses[..nth + 1], goal)
      }
    } by {
      parts_without_leads_add_nothing(inquiry, number, @parts, done, nth)
      a_part_is_no_lower(inquiry, number, nth, @parts[nth], index, leaf, total, best)
    }

    total += best
    spec done = nth + 1
  }

  prove every number: Int {
    if inquiry.goal(number) is some(goal)
        and goal.is_in(index, leaf)
        and inquiry.has_no_rare_term(goal) {
      is_over_clauses(total, clauses[..clauses.size], goal)
    }
  } by {
    parts_without_leads_add_nothing(inquiry, number, @parts, done, clauses.size)
  }

  inquiry.best_hit_in(index, leaf, total)
}

// The same for all of a district's items, including those that have a rare term.
internal fn Cap.bound_with_rare_terms(self, inquiry: Inquiry, index: Int) -> Hit {
  proved require @is_for(inquiry)
  claim every number: Int {
    if inquiry.goal(number) is some(goal) and goal.index() == index {
      result.is_no_worse_than(goal.hit)
    }
  }

  spec clauses = inquiry.scorer.clauses
  district = inquiry.root.districts[index]
  var total = 0.0
  for nth, part in @parts {
    invariant every number: Int {
      if inquiry.goal(number) is some(goal) and goal.index() == index {
        is_over_clauses(total, clauses[..nth], goal)
      }
    }

    best = part.best_in(district, index, none, at_least: part.rare)
    prove every number: Int {
      if inquiry.goal(number) is some(goal) and goal.index() == index {
        is_over_clauses(total + best, clauses[..nth + 1], goal)
      }
    } by {
      a_part_is_no_lower(inquiry, number, nth, part, index, none, total, best)
    }

    total += best
  }

  inquiry.best_hit_in(index, none, total)
}

// Returns the most that one of its leads adds to a score in a branch, or `at_least` if that's more.
inline fn Part.best_in(self, district: District, index: Int, leaf: Int?, at_least: F64) -> F64 {
  proved require 0.0 <= at_least <= 2e40
  claim result >= at_least and is_over_leads(result, @leads, district, index, leaf)

  var best = at_least
  for lead in @leads {
    top = lead.top_in(district, index, leaf)
    proof a_bound_is_in_range(lead, top)
    best = max(best, lead.bound(top))
  }

  best
}
