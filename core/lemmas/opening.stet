part of round

// The items that have a rare term.

spec fn Survey.is_in_chain(self, next: Int, index: Int) -> Bool {
  0 <= next <= @rare.links.size
    and (next == 0 or home_of(@rare.numbers[next - 1], @inquiry.root) == index)
}

// One of the links from `start` on is for this place.
spec fn Survey.has_rare_at(self, index: Int, place: Place, start: Int) -> Bool {
  start >= 0 and any at in start..@rare.links.size {
    home_of(@rare.numbers[at], @inquiry.root) == index and @rare.links[at].place == place
  }
}

proof fn a_link_is_high_enough(survey: Survey, at: Int, index: Int) {
  spec inquiry = survey.inquiry
  spec number = survey.rare.numbers[at]
  spec link = survey.rare.links[at]

  require 0 <= at < survey.rare.links.size, 0 <= index < inquiry.root.districts.size
  require home_of(number, inquiry.root) == index

  claim inquiry.number_at(index, link.place) == number
    and number != nobody
    and survey.group_of(number) == Group.rare(index)
  claim is_latest(link.next, at, index, survey.rare.numbers, inquiry.root)
  claim if inquiry.goal(number) is some(goal) {
    rest = survey.estimates[index / row_size][index % row_size]
    goal.is_met(link.estimate, inquiry.rare_points(goal))
      and goal.is_met(survey.nearness[index / row_size][index % row_size], goal.nearness())
      and goal.is_met(link.estimate + rest, goal.needed(inquiry.words))
  }

  goal = inquiry.goal(number) else return
  the_parts_are_enough(inquiry, goal)
  a_sum_loses_little(
    link.estimate,
    survey.estimates[index / row_size][index % row_size],
    goal.scale(),
  )
}

proof fn a_plain_group_has_no_rare_term(survey: Survey, index: Int) {
  require 0 <= index < survey.inquiry.root.districts.size
  claim every number: Int {
    if survey.group_of(number) == Group.plain(index) and survey.inquiry.goal(number) is some(goal) {
      goal.index() == index
        and goal.slot != nowhere
        and goal.place() == survey.place_of(number)
        and survey.inquiry.has_no_rare_term(goal)
        and survey.inquiry.number_at(index, goal.place()) == number
    }
  }
}

// The rest of a district's items.

// It has no item with a rare term, and every other that isn't ruled out.
spec fn Survey.is_sifted(self, sifted: Sifted, shortlist: Shortlist, index: Int) -> Bool {
  0 <= index < @inquiry.root.districts.size
    and (every place: Place {
      number = @inquiry.number_at(index, place)
      not sifted.keeps(place) or number == nobody or not @rare.has(number)
    })
    and every number: Int {
      if @group_of(number) == Group.plain(index)
          and @inquiry.goal(number) is some(goal)
          and not shortlist.rules_out(@inquiry, number) {
        sifted.keeps(goal.place())
          and goal.is_met(
            sifted.text_estimates[goal.place() / leaf_size],
            points_of(@inquiry.leads, goal),
          )
      }
    }
}

// Of the district's results that have no rare term, it keeps each that it did.
spec fn Survey.keeps_every_goal(self, sifted: Sifted, before: Sifted, index: Int) -> Bool {
  every number: Int {
    if @inquiry.goal(number) is some(goal)
        and goal.index() == index
        and @inquiry.has_no_rare_term(goal)
        and before.keeps(goal.place()) {
      sifted.keeps(goal.place())
    }
  }
}

spec fn Survey.is_near_enough(
  self,
  nearness: F32,
  shortlist: Shortlist,
  index: Int,
  start: Int,
  end: Int,
) -> Bool {
  require 0 <= index < @inquiry.root.districts.size

  every number: Int {
    if @is_in(number, Group.plain(index), start, end) and @inquiry.goal(number) is some(goal) {
      shortlist.rules_out(@inquiry, number) or goal.is_met(nearness, goal.nearness())
    }
  }
}

// If the sieve left the leaf any items it has a rank, which is as high as any of them needs.
spec fn Survey.is_leaf_ranked(
  self,
  sifted: Sifted,
  index: Int,
  leaf: Int,
  rank: Rank,
  nearness: F32,
) -> Bool {
  require 0 <= leaf < leaf_count, 0 <= index < @inquiry.root.districts.size

  if not has_bit(sifted.leaves, leaf) { return rank == 0 }
  (rank == 0 or index_of(rank) == leaf) and every number: Int {
    if @group_of(number) == Group.plain(index)
        and @inquiry.goal(number) is some(goal)
        and goal.place() / leaf_size == leaf
        and goal.is_met(sifted.text_estimates[leaf], points_of(@inquiry.leads, goal)) {
      rank != 0
        and goal.is_met(nearness, goal.nearness())
        and goal.is_met(estimate_of(rank), goal.needed(@inquiry.words))
    }
  }
}

proof fn a_leaf_is_ranked(
  survey: Survey,
  sifted: Sifted,
  index: Int,
  leaf: Int,
  nearness: F32,
  rank: Rank,
) {
  spec inquiry = survey.inquiry
  spec estimate = sifted.text_estimates[leaf] + nearness

  require 0 <= leaf < leaf_count, 0 <= index < inquiry.root.districts.size
  require if has_bit(sifted.leaves, leaf) and nearness >= 0.0 {
    index_of(rank) == leaf
      and if estimate >= 0.0 { rank != 0 and identical(estimate_of(rank), estimate) }
  } else {
    rank == 0
  }

  require every number: Int {
    if inquiry.goal(number) is some(goal) and goal.slot != nowhere and goal.is_in(index, leaf) {
      goal.is_met(nearness, goal.nearness())
    }
  }

  claim survey.is_leaf_ranked(sifted, index, leaf, rank, nearness)

  prove every number: Int {
    if survey.group_of(number) == Group.plain(index)
        and inquiry.goal(number) is some(goal)
        and goal.place() / leaf_size == leaf
        and goal.is_met(sifted.text_estimates[leaf], points_of(inquiry.leads, goal)) {
      goal.is_met(estimate, goal.needed(inquiry.words))
    }
  } by {
    if inquiry.goal(number) is some(goal) {
      the_parts_are_enough(inquiry, goal)
      a_sum_loses_little(sifted.text_estimates[leaf], nearness, goal.scale())
    }
  }
}

// The two estimates are enough for the item in this place, as far as the first `done` leads.
spec fn are_enough_for(
  text: F32,
  ungraded: F32,
  index: Int,
  place: Int,
  done: Int,
  inquiry: Inquiry,
) -> Bool {
  opaque
  0 <= done <= inquiry.leads.size
    and if inquiry.goal(inquiry.number_at(index, place)) is some(goal) {
      goal.is_met(text, points_of(inquiry.leads[..done], goal))
        and goal.is_met(ungraded, points_of(ungraded_of(inquiry.leads[..done]), goal))
    }
}

proof fn a_lane_takes_in_a_lead(
  text: F32,
  ungraded: F32,
  index: Int,
  place: Place,
  done: Int,
  inquiry: Inquiry,
) {
  spec lead = inquiry.leads[done]
  spec district = inquiry.root.districts[index]
  spec part = if lead.is_at(district, place) {
    lead.estimate(lead.summary_in(district).tops[place / leaf_size])
  } else {
    0.0
  }

  spec ungraded_part = if lead.is_graded() { 0.0 } else { part }

  require 0 <= done < inquiry.leads.size, 0 <= index < inquiry.root.districts.size
  require are_enough_for(text, ungraded, index, place, done, inquiry)

  claim are_enough_for(text + part, ungraded + ungraded_part, index, place, done + 1, inquiry)

  goal = inquiry.goal(inquiry.number_at(index, place)) else return
  every_goal_is_housed(inquiry)
  prove goal.index() == index and goal.place() == place and lead.serves(goal, district)
  the_sums_take_in_a_part(text, ungraded, part, inquiry.leads, done, goal)
}

proof fn the_sums_take_in_a_part(
  text: F32,
  ungraded: F32,
  part: F32,
  leads: [Lead],
  done: Int,
  goal: Goal,
) {
  spec ungraded_part = if leads[done].is_graded() { 0.0 } else { part }

  require 0 <= done < leads.size, goal.is_met(part, goal.points_for(leads[done].wanted) + rounding)
  require goal.is_met(text, points_of(leads[..done], goal))
  require goal.is_met(ungraded, points_of(ungraded_of(leads[..done]), goal))

  claim goal.is_met(text + part, points_of(leads[..done + 1], goal))
  claim goal.is_met(ungraded + ungraded_part, points_of(ungraded_of(leads[..done + 1]), goal))

  one_more_lead(leads, done, goal)
  a_sum_loses_little(text, part, goal.scale())
  a_sum_loses_little(ungraded, ungraded_part, goal.scale())
}
