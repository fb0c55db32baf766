// Bounds the text score of a query that has alternatives. The estimates add up all of a clause's
// words, so where items have several of them, the estimates alone would rule out no branch.

part lemmas/cap

import ./district { District }
import ./entry { Weight }
import ./goal { Goal, is_common }
import ./inquiry { Inquiry, a_choice_is_summarized }
import ./lead { Lead, a_bound_is_in_range, are_leads_of, leads_of }
import ./level { Level, ceiling_of, reaches }
import ./root { Posting, Root, has_posting, nowhere }
import ./scoring {
  Choice, Clause, Hit, best_product, more_sums_to_more, product_rises, sum_of_best,
  the_best_is_the_largest, unmet_clauses_add_nothing,
}

pub type Cap {
  // One for each clause, in the query's order.
  parts: List<Part>,
  // The places of those that have leads. No other adds to the score of an item with no rare term.
  with_leads: List<Size>,
}

// A clause's common terms, and the most that any of its rare ones adds to a score.
data Part { leads: List<Lead>, rare: F64 }

pub spec fn Cap.is_for(self, inquiry: Inquiry) -> Bool {
  opaque
  are_for(@parts, inquiry.root, inquiry.scorer.clauses)
    and are_those_with_leads(@with_leads, @parts)
}

// Returns none if every clause is a single word, since the estimates are then as good.
internal fn Cap.of(root: Root, inquiry: Inquiry) -> Cap? {
  from root
  proved require identical(root, inquiry.root)
  claim if result is some(cap) { cap.is_for(inquiry) }

  if not inquiry.scorer.has_lists { return none }

  var parts = List<Part>()
  for clause in inquiry.scorer.clauses { parts.push(part_for(root, clause)) }

  Cap { with_leads: places_with_leads(parts), parts }
}

fn places_with_leads(parts: [Part]) -> List<Size> {
  claim are_those_with_leads(result, parts)

  var places = List<Size>()
  for nth, part in parts {
    if not part.leads.is_empty() { places.push(nth) }
  }

  places
}

fn part_for(root: Root, clause: Clause) -> Part {
  from root
  claim result.is_for(root, clause)

  var rare = 0.0
  for done, choice in clause.choices {
    invariant 0.0 <= rare <= 2e40
    invariant every each in clause.choices[..done] { is_over_postings(rare, root, each) }

    heaviest = heaviest_of(root.postings_of(choice.term))
    proof the_heaviest_is_over_postings(root, choice, heaviest)
    rare = max(rare, choice.weight * heaviest)
  }

  Part { leads: leads_of(root, clause), rare }
}

// No item has a rare term at a greater weight.
fn heaviest_of(postings: [Posting]) -> Weight {
  claim are_no_heavier(postings, result)

  var top: Level = 0
  for posting in postings { top = max(top, posting.level) }
  prove every posting in postings { ceiling_of(posting.level) <= ceiling_of(top) }

  min(F64(ceiling_of(top)), 1e20)
}

// Says whether a district, or one of its leaves, may have an item that's above the floor. Unless
// it's `with_rare`, it only answers for the items that have no rare term. It adds in a score's own
// order, so it needs no margin for error.
internal fn Cap.may_beat(
  self,
  floor: Hit,
  inquiry: Inquiry,
  index: Int,
  leaf: Int?,
  with_rare: Bool,
) -> Bool {
  proved require @is_for(inquiry) and floor.score >= -1.0 and floor.distance >= 0.0
  claim result or every number: Int {
    if inquiry.goal(number) is some(goal)
        and is_asked_about(inquiry, goal, index, leaf, with_rare) {
      floor.is_no_worse_than(goal.hit)
    }
  }

  spec clauses = inquiry.scorer.clauses
  district = inquiry.root.districts[index]
  spec var done = 0
  var total = 0.0
  for at in 0..if with_rare { @parts.size } else { @with_leads.size } {
    invariant done == if with_rare or at == 0 { at } else { @with_leads[at - 1] + 1 }
    invariant every number: Int {
      if inquiry.goal(number) is some(goal)
          and is_asked_about(inquiry, goal, index, leaf, with_rare) {
        0.0 <= sum_of_best(clauses[..done], goal.entry.weights) <= total <= 1e59
      }
    }

    nth = if with_rare { at } else { @with_leads[at] }
    best = @parts[nth].best_in(district, index, leaf, with_rare)
    prove every number: Int {
      if inquiry.goal(number) is some(goal)
          and is_asked_about(inquiry, goal, index, leaf, with_rare) {
        0.0 <= sum_of_best(clauses[..nth + 1], goal.entry.weights) <= total + best <= 1e59
      }
    } by {
      parts_without_leads_add_nothing(inquiry, number, @parts, done, nth)
      a_part_is_no_lower(inquiry, number, nth, @parts[nth], index, leaf, with_rare, total, best)
    }

    total += best
    spec done = nth + 1
  }

  prove every number: Int {
    if inquiry.goal(number) is some(goal)
        and is_asked_about(inquiry, goal, index, leaf, with_rare) {
      sum_of_best(clauses[..clauses.size], goal.entry.weights) <= total <= 1e59
    }
  } by {
    parts_without_leads_add_nothing(inquiry, number, @parts, done, clauses.size)
  }

  inquiry.best_hit_in(index, leaf, total).ranks_above(floor)
}

inline fn Part.best_in(self, district: District, index: Int, leaf: Int?, with_rare: Bool) -> F64 {
  proved require 0.0 <= @rare <= 2e40
  claim @is_no_more_than(result, district, index, leaf, with_rare)

  var best = if with_rare { @rare } else { 0.0 }
  for done, lead in @leads {
    invariant 0.0 <= best <= 2e40 and (best >= @rare or not with_rare)
    invariant every each in @leads[..done] {
      best >= each.bound(each.top_of(district, index, leaf))
    }

    top = lead.top_in(district, index, leaf)
    proof a_bound_is_in_range(lead, top)
    best = max(best, lead.bound(top))
  }

  best
}

pub spec fn is_asked_about(
  inquiry: Inquiry,
  goal: Goal,
  index: Int,
  leaf: Int?,
  with_rare: Bool,
) -> Bool {
  goal.is_in(index, leaf) and (with_rare or inquiry.has_no_rare_term(goal))
}
