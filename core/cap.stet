// Bounds the text score of a query that has alternatives. The estimates add up all of a clause's
// words, so where items have several of them, the estimates alone would rule out no branch.

import ./goal { Goal }
import ./inquiry { Inquiry }
import ./lead { Lead, leads_of }
import ./level { Level, ceiling_of }
import ./root { Root, nowhere }
import ./scoring { Choice, Clause, Hit }

// It has a part for each clause, in the query's order.
pub type Cap { parts: List<Part> }

// A clause's common terms, and the most that any of its rare ones adds to a score.
data Part { leads: List<Lead>, rare: F64 }

// Returns none if every clause is a single word, since the estimates are then as good.
pub fn Cap.of(root: Root, inquiry: Inquiry) -> Cap? {
  from root

  if not inquiry.scorer.has_lists { return none }

  var parts = List<Part>()
  for clause in inquiry.scorer.clauses { parts.push(part_for(root, clause)) }
  Cap { parts }
}

fn part_for(root: Root, clause: Clause) -> Part {
  from root

  var rare = 0.0
  for choice in clause.choices {
    rare = max(rare, choice.weight * heaviest_posted(root, choice))
  }

  Part { leads: leads_of(root, clause), rare }
}

// No item has a rare term at a greater weight.
fn heaviest_posted(root: Root, choice: Choice) -> F64 {
  var top: Level = 0
  for posting in root.postings_of(choice.term) { top = max(top, posting.level) }
  min(F64(ceiling_of(top)), 1e20)
}

// Says whether a district, or one of its leaves, may have an item that's above the floor. Unless
// it's `with_rare`, it only answers for the items that have no rare term. It adds in a score's own
// order, so it needs no margin for error.
pub fn Cap.may_beat(
  self,
  floor: Hit,
  inquiry: Inquiry,
  index: Int,
  leaf: Int?,
  with_rare: Bool,
) -> Bool {
  district = inquiry.root.districts[index]
  var total = 0.0
  for part in @parts {
    var best = if with_rare { part.rare } else { 0.0 }
    for lead in part.leads {
      best = max(best, lead.bound(lead.top_in(district, index, leaf)))
    }

    total += best
  }

  inquiry.best_hit_in(index, leaf, total).ranks_above(floor)
}
