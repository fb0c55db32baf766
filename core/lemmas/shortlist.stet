part of shortlist

// A queue and a place in it.
pub spec type Stage = unprobed(Int) | candidate(Int) | finalist(Int) | offered

spec fn moved(stages: SpecMap<Int, Stage>, number: Number, stage: Stage) -> SpecMap<Int, Stage> {
  if number == nobody { stages } else { stages.with_entry(number, stage) }
}

// Partway through a queue, what's before the given place in it has been dealt with.
spec fn Shortlist.is_valid_from(
  self,
  inquiry: Inquiry,
  unprobed: Int,
  candidate: Int,
  finalist: Int,
) -> Bool {
  identical(@best.estimator, inquiry.estimator)
    and (every at, each in @unprobed {
      at < unprobed
        or (each.is_high_enough(inquiry)
          and @is_at(inquiry.number_at(each.district, each.place), :unprobed(at)))
    })
    and (every at, each in @candidates {
      at < candidate
        or (each.is_high_enough(inquiry)
          and @is_at(inquiry.number_at(each.district, each.place), :candidate(at)))
    })
    and (every at, each in @finalists {
      at < finalist or (each.is_high_enough(inquiry) and @is_at(each.number, :finalist(at)))
    })
    and (every number, stage in @stages {
      @is_done_with(inquiry, number)
        or @is_waiting(inquiry, number, stage, unprobed, candidate, finalist)
    })
    and (every number: Int {
      if inquiry.goal(number) is some(goal) and @best.offered.get(goal.hit.id) is some(hit) {
        identical(hit, goal.hit) and @stages.get(number) is some(:offered)
      }
    })
    and every _, hit in @best.offered { inquiry.is_result(hit) }
}

spec fn Shortlist.is_at(self, number: Number, stage: Stage) -> Bool {
  number == nobody or @stages.get(number) == some(stage)
}

spec fn Shortlist.is_waiting(
  self,
  inquiry: Inquiry,
  number: Int,
  stage: Stage,
  unprobed: Int,
  candidate: Int,
  finalist: Int,
) -> Bool {
  match stage {
    :unprobed(at) => at >= unprobed
      and @unprobed.get(at) is some(each)
      and inquiry.number_at(each.district, each.place) == number
    :candidate(at) => at >= candidate
      and @candidates.get(at) is some(each)
      and inquiry.number_at(each.district, each.place) == number
    :finalist(at) => at >= finalist and @finalists.get(at) is some(each) and each.number == number
    :offered => false
  }
}

spec fn Shortlist.is_done_with(self, inquiry: Inquiry, number: Int) -> Bool {
  @rules_out(inquiry, number)
    or (inquiry.goal(number) is some(goal) and @best.offered.has(goal.hit.id))
}

spec fn RareCandidate.is_high_enough(self, inquiry: Inquiry) -> Bool {
  if inquiry.goal(inquiry.number_at(@district, @place)) is some(goal) {
    goal.is_met(@rare, inquiry.rare_points(goal))
      and goal.is_met(@rest, goal.nearness() + points_of(inquiry.graded, goal))
  }
}

spec fn Finalist.is_high_enough(self, inquiry: Inquiry) -> Bool {
  inquiry.has_at(@number, @position)
    and @number != nobody
    and if inquiry.goal(@number) is some(goal) { goal.is_met(@nearness, goal.nearness()) }
}

spec fn Candidate.is_weighed_at(
  self,
  inquiry: Inquiry,
  square: F64,
  text: F32,
  is_possible: Bool,
) -> Bool {
  number = inquiry.number_at(@district, @place)
  (number != nobody or not is_possible)
    and if inquiry.goal(number) is some(goal) {
      is_possible
        and goal.is_met(inquiry.estimator.at_square(square), goal.nearness())
        and goal.is_met(text, points_of(inquiry.leads, goal) + inquiry.rare_points(goal))
    }
}

proof fn queuing_keeps_it_valid(
  before: Shortlist,
  after: Shortlist,
  inquiry: Inquiry,
  at: Int,
  candidate: Candidate,
) {
  spec number = inquiry.number_at(candidate.district, candidate.place)

  require 0 <= at < before.unprobed.size, before.is_valid_from(inquiry, at, 0, 0)
  require candidate.district == before.unprobed[at].district,
    candidate.place == before.unprobed[at].place,
    candidate.is_high_enough(inquiry)
  require identical(after.candidates, before.candidates + [candidate])
  require identical(after, Shortlist {
    ..before,
    candidates: after.candidates,
    stages: moved(before.stages, number, :candidate(before.candidates.size)),
  })

  claim after.is_valid_from(inquiry, at + 1, 0, 0) and after.has_gained(before, nobody)

  prove before.is_at(number, :unprobed(at))
  prove every each, stage in after.stages {
    after.is_done_with(inquiry, each) or after.is_waiting(inquiry, each, stage, at + 1, 0, 0)
  } by {
    if each != number or number == nobody {
      prove before.stages.get(each) == some(stage)
      prove before.is_done_with(inquiry, each) or before.is_waiting(inquiry, each, stage, at, 0, 0)
    }
  }
}

proof fn candidates_can_be_skipped(shortlist: Shortlist, inquiry: Inquiry, start: Int, end: Int) {
  require start <= end, shortlist.is_valid_from(inquiry, 0, start, 0)
  require every at, each in shortlist.candidates {
    if start <= at < end {
      shortlist.rules_out(inquiry, inquiry.number_at(each.district, each.place))
    }
  }

  claim shortlist.is_valid_from(inquiry, 0, end, 0)
}

proof fn an_offer_keeps_it_valid(
  before: Shortlist,
  after: Shortlist,
  inquiry: Inquiry,
  at: Int,
  hit: Hit,
) {
  spec number = before.finalists[at].number

  require 0 <= at < before.finalists.size, before.is_valid_from(inquiry, 0, 0, at)
  require inquiry.goal(number) is some(goal) and identical(goal.hit, hit)
  require identical(after, Shortlist {
    ..before,
    best: after.best,
    stages: moved(before.stages, number, :offered),
  })

  require after.follows(before), identical(after.best.estimator, before.best.estimator)
  require identical(after.best.offered.get(hit.id), some(hit))
  require every id: Int {
    id == hit.id or identical(after.best.offered.get(id), before.best.offered.get(id))
  }

  claim after.is_valid_from(inquiry, 0, 0, at + 1)

  each_goal_has_its_own_id(inquiry)
  prove every id, each in after.best.offered { inquiry.is_result(each) } by {
    prove id == hit.id or identical(before.best.offered.get(id), some(each))
  }

  prove every each, stage in after.stages {
    after.is_done_with(inquiry, each) or after.is_waiting(inquiry, each, stage, 0, 0, at + 1)
  } by {
    if each != number {
      prove before.stages.get(each) == some(stage)
      prove before.is_done_with(inquiry, each) or before.is_waiting(inquiry, each, stage, 0, 0, at)
      prove if before.is_done_with(inquiry, each) { after.is_done_with(inquiry, each) }
    }
  }
}

proof fn the_offers_are_enough(shortlist: Shortlist, inquiry: Inquiry) {
  spec best = shortlist.best

  require shortlist.is_valid(inquiry), every number: Int { shortlist.is_done_with(inquiry, number) }

  claim every _, hit in best.offered { inquiry.is_result(hit) }
  claim every number: Int {
    if inquiry.goal(number) is some(goal) {
      best.floor.is_no_worse_than(goal.hit)
        or identical(best.offered.get(goal.hit.id), some(goal.hit))
    }
  }
}
