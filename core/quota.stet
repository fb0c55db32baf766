// Rules out the items that meet too few of some clauses, by the summaries alone. No estimate can,
// since an item may score well and still fall short.

part lemmas/quota

import masks
import ./district { District, Lanes, Place, leaf_count, leaf_size }
import ./goal { Goal, is_common }
import ./inquiry { Inquiry }
import ./lead { Lead, leads_of }
import ./root { Posting, Root, nowhere }
import ./scoring { Clause }
import ./store { Number }

// A result has to meet at least `least` of the clauses that this was made from.
pub type Quota {
  least: Int,
  // The common terms of each clause that has any.
  commons: List<List<Lead>>,
  tallies: Map<Number, Tally>,
}

// How many of the clauses an item meets by a rare term, and the last that it does.
data Tally { count: Size, latest: Int }

// It lets every result through.
pub spec fn Quota.is_for(self, inquiry: Inquiry) -> Bool {
  every number: Int {
    if inquiry.goal(number) is some(goal) and goal.slot != nowhere {
      are_counted(@commons, @tallies, inquiry, number, goal, @least)
    }
  }
}

// A required clause of one word needs no quota, since that word is required itself.
pub fn quotas_for(root: Root, inquiry: Inquiry) -> List<Quota> {
  from root
  proved require identical(root, inquiry.root)
  claim every quota in result { quota.is_for(inquiry) }

  (clauses, minimum) = (inquiry.scorer.clauses, inquiry.scorer.minimum)
  var quotas = List<Quota>()
  lists = clauses.filter(clause => clause.is_required and clause.choices.size != 1)
  if not lists.is_empty() { quotas.push(Quota.new(root, inquiry, lists, lists.size)) }
  if minimum > 0 {
    quotas.push(Quota.new(root, inquiry, clauses.filter(clause => not clause.is_required), minimum))
  }

  quotas
}

fn Quota.new(root: Root, inquiry: Inquiry, clauses: [Clause], least: Int) -> Quota {
  from root
  proved require identical(root, inquiry.root)
  proved require every clause in clauses { inquiry.has_clause(clause) }
  proved require every number: Int {
    if inquiry.goal(number) is some(goal) { met_by(goal, clauses) >= least }
  }

  claim result.is_for(inquiry)

  var commons = List<List<Lead>>(), tallies = Map<Number, Tally>()
  for done, clause in clauses {
    invariant every _, tally in tallies { tally.latest < done }
    invariant every number: Int {
      if inquiry.goal(number) is some(goal) and goal.slot != nowhere {
        are_counted(commons, tallies, inquiry, number, goal, met_by(goal, clauses[..done]))
      }
    }

    leads = leads_of(root, clause)
    if not leads.is_empty() { commons.push(leads) }
    for choice in clause.choices {
      count_once(edit tallies, root.postings_of(choice.term), done)
    }
  }

  Quota { least, commons, tallies }
}

// Counts a clause for each of these items, unless another of its words already has.
fn count_once(edit tallies: Map<Number, Tally>, postings: [Posting], clause: Int) {
  tallies.reserve(postings.size)
  for posting in postings {
    edit tally = tallies.get_or_insert(posting.number(), Tally { count: 0, latest: -1 })
    if tally.latest != clause { tally = Tally { count: tally.count + 1, latest: clause } }
  }
}

// Says whether the common terms alone are too few to meet it.
pub fn Quota.needs_a_rare_term(self) -> Bool { @commons.size < @least }

// Returns the lanes of a leaf whose items meet it by their common terms alone.
pub inline fn Quota.lanes_in(self, district: District, leaf: Int) -> Lanes {
  require 0 <= leaf < leaf_count

  var counts = [u32(0); leaf_size]
  for leads in @commons {
    having = lanes_with_any(leads, district, leaf)
    for lane in 0..leaf_size { counts[lane] += u32(having & (1 << lane) != 0) }
  }

  masks.bitmask_x32(lane => counts[lane] >= @least)
}

// Says whether the item in this place may meet it, by terms of either kind.
pub fn Quota.admits(self, district: District, place: Place) -> Bool {
  common = @commons.count(leads => leads.any(lead => lead.column_in(district).has(place)))
  common + (@tallies.get(district.members[place].number)?.count else 0) >= @least
}

inline fn lanes_with_any(leads: [Lead], district: District, leaf: Int) -> Lanes {
  var lanes: Lanes = 0
  for lead in leads { lanes |= lead.column_in(district).lanes[leaf] }
  lanes
}
