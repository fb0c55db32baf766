part of round

spec fn are_high_enough(nearness: [Row], estimates: [Row], inquiry: Inquiry) -> Bool {
  nearness.size == estimates.size and every number: Int {
    if inquiry.goal(number) is some(goal)
        and goal.slot != nowhere
        and goal.index() / row_size < estimates.size {
      (at, k) = (goal.index() / row_size, goal.index() % row_size)
      goal.is_met(nearness[at][k], goal.nearness())
        and goal.is_met(estimates[at][k], goal.nearness() + points_of(inquiry.leads, goal))
    }
  }
}

// If the nearness is enough for an item in the district, the estimate is for that and these leads.
spec fn takes_in(
  estimate: F32,
  nearness: F32,
  index: Int,
  leads: [Lead],
  inquiry: Inquiry,
) -> Bool {
  every number: Int {
    if inquiry.goal(number) is some(goal)
        and goal.index() == index
        and goal.is_met(nearness, goal.nearness()) {
      goal.is_met(estimate, goal.nearness() + points_of(leads, goal))
    }
  }
}

proof fn a_district_takes_in_a_lead(
  estimate: F32,
  nearness: F32,
  index: Int,
  done: Int,
  inquiry: Inquiry,
) {
  require 0 <= done < inquiry.leads.size, 0 <= index < inquiry.root.districts.size
  require index < inquiry.leads[done].district_tops.size,
    takes_in(estimate, nearness, index, inquiry.leads[..done], inquiry)
  claim takes_in(
    estimate + inquiry.leads[done].estimate_or_veto(inquiry.leads[done].district_tops[index]),
    nearness,
    index,
    inquiry.leads[..done + 1],
    inquiry,
  )

  lead = inquiry.leads[done]
  part = lead.estimate_or_veto(lead.district_tops[index])
  every_goal_is_housed(inquiry)
  prove every number: Int {
    if inquiry.goal(number) is some(goal)
        and goal.index() == index
        and goal.is_met(nearness, goal.nearness()) {
      goal.is_met(estimate + part, goal.nearness() + points_of(inquiry.leads[..done + 1], goal))
    }
  } by {
    if inquiry.goal(number) is some(goal)
        and goal.index() == index
        and goal.is_met(nearness, goal.nearness()) {
      prove lead.allows_for(goal, lead.district_tops[index])
      one_more_lead(inquiry.leads, done, goal)
      a_sum_loses_little(estimate, part, goal.scale())
    }
  }
}

proof fn one_more_lead(leads: [Lead], done: Int, goal: Goal) {
  spec more = goal.points_for(leads[done].wanted)

  require 0 <= done < leads.size

  claim points_of(leads[..done + 1], goal) == points_of(leads[..done], goal) + more
  claim points_of(ungraded_of(leads[..done + 1]), goal)
    == points_of(ungraded_of(leads[..done]), goal) + if leads[done].is_graded() { 0 } else { more }
}

spec fn ungraded_of(leads: [Lead]) -> [Lead] { leads.filter(lead => not lead.is_graded()) }

spec fn has_every_goal(rare: RareItems, inquiry: Inquiry) -> Bool {
  every number: Int {
    if inquiry.goal(number) is some(goal) and goal.slot != nowhere { rare.has(number) }
  }
}

proof fn no_goal_is_without_a_rare_term(quota: Quota, rare: RareItems, inquiry: Inquiry) {
  require quota.is_for(inquiry), quota.needs_a_rare_term(), rare.is_for(inquiry)
  claim every number: Int {
    if inquiry.goal(number) is some(goal) and goal.slot != nowhere { rare.has(number) }
  } by {
    a_goal_meets_its_quota(quota, inquiry, number)
  }
}
