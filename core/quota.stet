// Rules out the items that meet too few of some clauses, by the summaries alone. No estimate can,
// since an item may score well and still fall short.

part lemmas/quota

import masks
import ./district { District, Lanes, Place, leaf_count, leaf_size }
import ./goal { Goal }
import ./inquiry { Inquiry, a_choice_is_summarized }
import ./lead { Lead, are_leads_of, leads_of }
import ./root { Posting, Root, nowhere }
import ./scoring { Choice, Clause }
import ./store { Number }

// A result has to meet at least `least` of the clauses that this was made from.
pub type Quota {
  least: Int,
  // The common terms of each clause that has any.
  commons: List<List<Lead>>,
  pub readonly lead_count: Size,
  tallies: Map<Number, Tally>,
}

// How many of the clauses an item meets by a rare term, and the last that it does.
data Tally { count: Size, latest: Int }

// It lets every result through.
pub spec fn Quota.is_for(self, inquiry: Inquiry) -> Bool {
  opaque
  every number: Int {
    if inquiry.goal(number) is some(goal) and goal.slot != nowhere {
      are_counted(@commons, @tallies, inquiry, number, goal, @least)
    }
  }
}

// The item in this place meets it by its common terms alone.
pub spec fn Quota.is_met_at(self, district: District, place: Place) -> Bool {
  count_at(@commons, district, place) >= @least
}

pub spec fn Quota.is_met_by(self, district: District, place: Place, number: Int) -> Bool {
  count_at(@commons, district, place) + tally_of(@tallies, number) >= @least
}

// A required clause of one word needs no quota, since that word is required itself.
internal fn quotas_for(root: Root, inquiry: Inquiry) -> List<Quota> {
  from root
  proved require identical(root, inquiry.root)
  claim every quota in result { quota.is_for(inquiry) }

  (clauses, minimum) = (inquiry.scorer.clauses, inquiry.scorer.minimum)
  var quotas = List<Quota>()
  lists = clauses.filter(clause => clause.is_required and clause.choices.size != 1)
  if not lists.is_empty() { quotas.push(Quota.new(root, inquiry, lists, lists.size)) }
  if minimum > 0 {
    quotas.push(Quota.new(root, inquiry, clauses.filter(clause => not clause.is_required), minimum))
  }

  quotas
}

fn Quota.new(root: Root, inquiry: Inquiry, clauses: [Clause], least: Int) -> Quota {
  from root
  proved require identical(root, inquiry.root)
  proved require every clause in clauses { inquiry.has_clause(clause) }
  proved require every number: Int {
    if inquiry.goal(number) is some(goal) { met_by(goal, clauses) >= least }
  }

  claim result.is_for(inquiry)

  var commons = List<List<Lead>>(), tallies = Map<Number, Tally>()
  for done, clause in clauses {
    invariant every number: Int {
      if inquiry.goal(number) is some(goal) and goal.slot != nowhere {
        are_counted(commons, tallies, inquiry, number, goal, met_by(goal, clauses[..done]))
      }
    }

    spec (earlier_commons, earlier_tallies) = (commons, tallies)
    leads = leads_of(root, clause)
    spec own = leads
    if not leads.is_empty() { commons.push(leads) }
    count_postings(edit tallies, root, clause.choices, done)

    prove every number: Int {
      if inquiry.goal(number) is some(goal) and goal.slot != nowhere {
        are_counted(commons, tallies, inquiry, number, goal, met_by(goal, clauses[..done + 1]))
      }
    } by {
      if inquiry.goal(number) is some(goal) and goal.slot != nowhere {
        a_clause_is_counted(
          inquiry,
          number,
          clause,
          own,
          earlier_commons,
          earlier_tallies,
          tallies,
          met_by(goal, clauses[..done]),
        )
      }
    }
  }

  Quota { least, lead_count: commons.sum(leads => leads.size), commons, tallies }
}

// Counts the `nth` clause once for each item that has any of its rare terms.
fn count_postings(edit tallies: Map<Number, Tally>, root: Root, choices: [Choice], nth: Size) {
  proved require every _, tally in tallies { tally.latest < nth }
  claim every _, tally in tallies { tally.latest <= nth }
  claim have_counted(tallies, old tallies, root, choices)

  for done, choice in choices {
    invariant are_counting(tallies, old tallies, nth)
    invariant every each in choices[..done] { have_reached(tallies, root.posted(each.term), nth) }

    postings = root.postings_of(choice.term)
    tallies.reserve(postings.size)
    for at, posting in postings {
      invariant are_counting(tallies, old tallies, nth)
      invariant every each in choices[..done] { have_reached(tallies, root.posted(each.term), nth) }
      invariant have_reached(tallies, postings[..at], nth)

      edit tally = tallies.get_or_insert(posting.number(), Tally { count: 0, latest: -1 })
      if tally.latest != nth { tally = Tally { count: tally.count + 1, latest: nth } }
    }
  }
}

// Says whether the common terms alone are too few to meet it.
pub fn Quota.needs_a_rare_term(self) -> Bool { @commons.size < @least }

// Returns the lanes of a leaf whose items meet it by their common terms alone.
pub inline fn Quota.lanes_in(self, district: District, leaf: Int) -> Lanes {
  require 0 <= leaf < leaf_count
  claim every lane in 0..leaf_size {
    if @is_met_at(district, leaf * leaf_size + lane) { has_bit(result, lane) }
  }

  var counts = [u32(0); leaf_size]
  for done, leads in @commons {
    invariant every lane in 0..leaf_size {
      counts[lane] >= count_at(@commons[..done], district, leaf * leaf_size + lane)
    }

    having = lanes_with_any(leads, district, leaf)
    for lane in 0..leaf_size { counts[lane] += u32(having & (1 << lane) != 0) }
  }

  masks.bitmask_x32(lane => counts[lane] >= @least)
}

// Says whether the item in this place may meet it, by terms of either kind.
pub fn Quota.admits(self, district: District, place: Place) -> Bool {
  claim if @is_met_by(district, place, district.members[place].number) { result }

  var common = 0
  for leads in @commons {
    if leads.any(lead => lead.column_in(district).has(place)) { common += 1 }
  }

  common + (@tallies.get(district.members[place].number)?.count else 0) >= @least
}

inline fn lanes_with_any(leads: [Lead], district: District, leaf: Int) -> Lanes {
  require 0 <= leaf < leaf_count
  claim every lane in 0..leaf_size {
    if is_any_at(leads, district, leaf * leaf_size + lane) { has_bit(result, lane) }
  }

  var lanes: Lanes = 0
  for lead in leads { lanes |= lead.column_in(district).lanes[leaf] }

  lanes
}

pub proof fn a_goal_meets_its_quota(quota: Quota, inquiry: Inquiry, number: Int) {
  require quota.is_for(inquiry)
  claim if inquiry.goal(number) is some(goal) and goal.slot != nowhere {
    district = inquiry.root.districts[goal.index()]
    quota.is_met_by(district, goal.place(), number)
      and if inquiry.has_no_rare_term(goal) {
        quota.is_met_at(district, goal.place()) and not quota.needs_a_rare_term()
      }
  }
}
