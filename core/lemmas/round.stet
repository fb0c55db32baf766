part of round

// It's none for an item that isn't in a district.
spec fn Survey.group_of(self, number: Int) -> Group? {
  slot = @inquiry.root.slots.get(number) else nowhere
  if slot == nowhere { return none }
  Group { district: district_of(slot), kind: if @rare.has(number) { :rare } else { :plain } }
}

// It's the group that the round opened before it ranked the others.
spec fn is_open(group: Group, first: Int?) -> Bool {
  group.kind is :plain and first == group.district
}

spec fn Survey.place_of(self, number: Int) -> Place {
  place_of(@inquiry.root.slots.get(number) else 0)
}

// The item has been put forward, or needn't be.
spec fn Survey.is_dealt_with(self, shortlist: Shortlist, number: Int) -> Bool {
  shortlist.has(number) or shortlist.rules_out(@inquiry, number)
}

spec fn Survey.is_in(self, number: Int, group: Group, start: Int, end: Int) -> Bool {
  @group_of(number) == group and start <= @place_of(number) < end
}

// None of the group's items in these places has been put forward.
spec fn Survey.is_untouched(
  self,
  shortlist: Shortlist,
  group: Group,
  start: Int,
  end: Int,
) -> Bool {
  every number: Int {
    not (@is_in(number, group, start, end) and shortlist.has(number))
  }
}

// All of the group's items in these places have been dealt with, and no others.
spec fn Survey.has_visited(
  self,
  now: Shortlist,
  before: Shortlist,
  group: Group,
  start: Int,
  end: Int,
) -> Bool {
  now.is_valid(@inquiry) and now.follows(before) and every number: Int {
    if @is_in(number, group, start, end) {
      @is_dealt_with(now, number) and (now.has(number) or not before.has(number))
    } else {
      now.has(number) == before.has(number)
    }
  }
}

// The groups' ranks.

spec fn Survey.is_ranked(self, number: Int, rank: Rank) -> Bool {
  @group_of(number) == group_in(rank)
    and @inquiry.goal(number) is some(goal)
    and goal.is_met(estimate_of(rank), goal.needed(@inquiry.words))
}

// Each item in the first rows of districts that could reach the threshold has its group's rank
// there.
spec fn Survey.has_ranked(self, order: [Rank], threshold: F32, row_count: Int) -> Bool {
  every number: Int {
    if @inquiry.goal(number) is some(goal)
        and goal.slot != nowhere
        and goal.index() / row_size < row_count
        and goal.reaches(threshold, @inquiry.words) {
      any rank in order { @is_ranked(number, rank) }
    }
  }
}

// The ranks from `start` on are for the first `count` lanes, and none that's high enough is
// missing.
spec fn are_added(
  order: [Rank],
  start: Int,
  estimates: Row,
  first: Int,
  kind: Kind,
  least: F32,
  count: Int,
) -> Bool {
  0 <= start
    and count <= row_size
    and (every at in start..order.size {
      first <= group_in(order[at]).district < first + count and group_in(order[at]).kind == kind
    })
    and every k in 0..count {
      if estimates[k] >= least {
        any rank in order {
          group_in(rank) == Group { district: first + k, kind }
            and identical(estimate_of(rank), estimates[k])
        }
      }
    }
}

proof fn a_group_is_high_enough(survey: Survey, number: Int) {
  claim if survey.inquiry.goal(number) is some(goal) and goal.slot != nowhere {
    estimate = survey.estimates[goal.index() / row_size][goal.index() % row_size]
    with_rare = estimate + survey.rare.best_estimates[goal.index()]
    goal.is_met(
      if survey.rare.has(number) { with_rare } else { estimate },
      goal.needed(survey.inquiry.words),
    )
  }

  goal = survey.inquiry.goal(number) else return
  if goal.slot == nowhere { return }
  the_parts_are_enough(survey.inquiry, goal)
  at = survey.rare.numbers.find_where(each => each == number) else return
  best = survey.rare.best_estimates[goal.index()]
  a_higher_estimate_is_worth_more(survey.rare.links[at].estimate, best, goal.scale())
  a_sum_loses_little(
    survey.estimates[goal.index() / row_size][goal.index() % row_size],
    best,
    goal.scale(),
  )
}
