part of rare

spec fn are_ascending(matches: [Match]) -> Bool {
  (every each in matches { each.estimate >= 0.0 }) and every a in 0..matches.size {
    every b in 0..a { matches[b].number < matches[a].number }
  }
}

spec fn has_match(matches: [Match], number: Int) -> Bool {
  any each in matches { each.number == number }
}

spec fn estimate_for(posting: Posting, weight: Weight) -> F32 {
  opaque
  factor_of(weight) * ceiling_of(posting.level)
}

// Its estimate takes in whatever the two lists have for its item.
spec fn merges(merged: Match, matches: [Match], postings: [Posting], weight: Weight) -> Bool {
  (every our in matches {
    if our.number == merged.number { merged.estimate >= our.estimate }
  })
    and every their in postings {
      if their.number() == merged.number {
        merged.estimate >= estimate_for(their, weight) and every our in matches {
          if our.number == merged.number {
            merged.estimate >= our.estimate + estimate_for(their, weight)
          }
        }
      }
    }
}

spec fn has_united(
  all: [Match],
  matches: [Match],
  ours: Int,
  postings: [Posting],
  theirs: Int,
  weight: Weight,
) -> Bool {
  0 <= ours <= matches.size
    and 0 <= theirs <= postings.size
    and are_ascending(all)
    and (every each in all {
      merges(each, matches, postings, weight)
        and (every at in ours..matches.size { each.number < matches[at].number })
        and every at in theirs..postings.size { each.number < postings[at].number() }
    })
    and (every at in 0..ours { has_match(all, matches[at].number) })
    and every at in 0..theirs { has_match(all, postings[at].number()) }
}

spec fn is_dropped(our: Match, postings: [Posting], wanted: Wanted) -> Bool {
  wanted.is_required and every their in postings { their.number() != our.number }
}

// The item's match is worth all of these terms, or else it has none of them.
spec fn account_for(
  matches: [Match],
  is_any_required: Bool,
  number: Int,
  goal: Goal,
  terms: [Wanted],
) -> Bool {
  (every each in matches {
    if each.number == number { goal.is_met(each.estimate, goal.points_in(terms)) }
  })
    and (has_match(matches, number)
      or (not is_any_required and every wanted in terms { goal.lacks(wanted) }))
}

proof fn another_term_is_accounted_for(
  inquiry: Inquiry,
  number: Int,
  terms: [Wanted],
  wanted: Wanted,
  postings: [Posting],
  before: [Match],
  was_any_required: Bool,
  after: [Match],
) {
  require is_rare(inquiry.root, wanted),
    any each in inquiry.scorer.terms { identical(each, wanted) }
  require wanted.term is some(term)
    and term < inquiry.root.postings.size
    and postings == inquiry.root.postings[term]
  require are_ascending(before),
    are_ascending(after),
    every each in after { merges(each, before, postings, wanted.weight) }
  require every our in before {
    has_match(after, our.number) or is_dropped(our, postings, wanted)
  }

  require was_any_required or every their in postings { has_match(after, their.number()) }
  claim if inquiry.goal(number) is some(goal)
      and goal.slot != nowhere
      and account_for(before, was_any_required, number, goal, terms) {
    account_for(after, was_any_required or wanted.is_required, number, goal, terms + [wanted])
  }

  goal = inquiry.goal(number) else return
  if goal.slot == nowhere or not account_for(before, was_any_required, number, goal, terms) {
    return
  }

  term = wanted.term else return
  prove inquiry.root.summarizes(number, term)
  prove every each in after {
    if each.number == number {
      goal.is_met(each.estimate, goal.points_in(terms) + goal.points_for(wanted))
    }
  } by {
    a_merged_estimate_is_enough(goal, each, before, postings, wanted, goal.points_in(terms))
  }
}

proof fn a_merged_estimate_is_enough(
  goal: Goal,
  merged: Match,
  before: [Match],
  postings: [Posting],
  wanted: Wanted,
  earlier: Int,
) {
  require merged.estimate >= 0.0, merges(merged, before, postings, wanted.weight)
  require every our in before {
    if our.number == merged.number { goal.is_met(our.estimate, earlier) }
  }

  require has_match(before, merged.number) or earlier <= 0
  require if wanted.weight_in(goal.entry.weights) is some(weight) {
    has_posting(postings, merged.number, weight)
  }

  claim goal.is_met(merged.estimate, earlier + goal.points_for(wanted))

  our = before.first_where(each => each.number == merged.number)
  if our is some(found) {
    a_higher_estimate_is_worth_more(found.estimate, merged.estimate, goal.scale())
  }

  weight = wanted.weight_in(goal.entry.weights) else return
  their = postings.first_where(
    each => each.number() == merged.number and reaches(each.level, weight)
  ) else return
  part = estimate_for(their, wanted.weight)
  ceilings_rise(their.level, their.level)
  a_product_is_close(wanted.weight, ceiling_of(their.level), weight)
  a_close_part_is_worth_its_term(goal, wanted, part)
  a_higher_estimate_is_worth_more(part, merged.estimate, goal.scale())
  if our is some(found) {
    a_sum_loses_little(found.estimate, part, goal.scale())
    a_higher_estimate_is_worth_more(found.estimate + part, merged.estimate, goal.scale())
  }
}

proof fn any_order_has_the_same_points(goal: Goal, terms: [Wanted], others: [Wanted]) {
  require is_permutation(terms, others)
  claim goal.points_in(terms) == goal.points_in(others)
}

// Each district's chain has just its own links, and its best estimate is no less than theirs.
spec fn are_chained(
  links: [Link],
  first_links: [u32],
  best_estimates: [F32],
  numbers: [Number],
  root: Root,
) -> Bool {
  root.districts.size <= first_links.size
    and root.districts.size <= best_estimates.size
    and links.size <= numbers.size
    and (every index in 0..root.districts.size {
      is_latest(first_links[index], links.size, index, numbers, root)
    })
    and every at, link in links {
      index = home_of(numbers[at], root)
      numbers[at] < root.slots.size
        and if index < root.districts.size {
          is_latest(link.next, at, index, numbers, root)
            and link.place == place_of(root.slots[numbers[at]])
            and best_estimates[index] >= link.estimate
        }
    }
}
