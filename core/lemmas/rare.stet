part of rare

spec fn are_ascending(matches: [Match]) -> Bool {
  (every each in matches { each.estimate >= 0.0 }) and every a in 0..matches.size {
    every b in 0..a { matches[b].number < matches[a].number }
  }
}

spec fn has_match(matches: [Match], number: Int) -> Bool {
  any each in matches { each.number == number }
}

spec fn estimate_for(posting: Posting, weight: Weight) -> F32 {
  opaque
  factor_of(weight) * ceiling_of(posting.level)
}

// Its estimate takes in whatever the two lists have for its item.
spec fn merges(merged: Match, matches: [Match], postings: [Posting], weight: Weight) -> Bool {
  (every our in matches {
    if our.number == merged.number { merged.estimate >= our.estimate }
  })
    and every their in postings {
      if their.number() == merged.number {
        merged.estimate >= estimate_for(their, weight) and every our in matches {
          if our.number == merged.number {
            merged.estimate >= our.estimate + estimate_for(their, weight)
          }
        }
      }
    }
}

// The same, for two lists of matches. Its item has to be in one of them.
spec fn unites(merged: Match, left: [Match], right: [Match]) -> Bool {
  (has_match(left, merged.number) or has_match(right, merged.number))
    and (every our in left {
      if our.number == merged.number { merged.estimate >= our.estimate }
    })
    and every their in right {
      if their.number == merged.number {
        merged.estimate >= their.estimate and every our in left {
          if our.number == merged.number { merged.estimate >= our.estimate + their.estimate }
        }
      }
    }
}

spec fn has_united(all: [Match], left: [Match], ours: Int, right: [Match], theirs: Int) -> Bool {
  0 <= ours <= left.size
    and 0 <= theirs <= right.size
    and are_ascending(all)
    and (every each in all {
      unites(each, left, right)
        and (every at in ours..left.size { each.number < left[at].number })
        and every at in theirs..right.size { each.number < right[at].number }
    })
    and (every at in 0..ours { has_match(all, left[at].number) })
    and every at in 0..theirs { has_match(all, right[at].number) }
}

// It's as it was, but for the part of its item's posting if there's one.
spec fn is_raised(now: Match, was: Match, postings: [Posting], weight: Weight) -> Bool {
  now.number == was.number
    and (every their in postings {
      if their.number() == now.number {
        estimate_for(their, weight) >= 0.0
          and identical(now.estimate, was.estimate + estimate_for(their, weight))
      }
    })
    and (identical(now.estimate, was.estimate)
      or any their in postings { their.number() == now.number })
}

spec fn is_dropped(our: Match, postings: [Posting], wanted: Wanted) -> Bool {
  wanted.is_required and every their in postings { their.number() != our.number }
}

// The item's match is worth all of these terms, or else it has none of them.
spec fn account_for(
  matches: [Match],
  is_any_required: Bool,
  number: Int,
  goal: Goal,
  words: [Wanted],
) -> Bool {
  (every each in matches {
    if each.number == number { goal.is_met(each.estimate, goal.points_in(words)) }
  })
    and (has_match(matches, number)
      or (not is_any_required and every wanted in words { goal.lacks(wanted) }))
}

// The same where none is required, with a rounding to spare for the sum that takes the match in.
spec fn add_up(matches: [Match], number: Int, goal: Goal, words: [Wanted]) -> Bool {
  (every each in matches {
    if each.number == number { goal.is_met(each.estimate, goal.points_in(words) + rounding) }
  }) and (has_match(matches, number) or every wanted in words { goal.lacks(wanted) })
}

proof fn one_term_adds_up(
  inquiry: Inquiry,
  number: Int,
  wanted: Wanted,
  postings: [Posting],
  matches: [Match],
) {
  require is_rare(inquiry.root, wanted), are_ascending(matches), matches.size == postings.size
  require wanted.term is some(term)
    and term < inquiry.root.postings.size
    and postings == inquiry.root.postings[term]
  require every at, posting in postings {
    matches[at].number == posting.number()
      and identical(matches[at].estimate, estimate_for(posting, wanted.weight))
  }

  claim if inquiry.goal(number) is some(goal) and goal.slot != nowhere {
    add_up(matches, number, goal, [wanted])
  }

  goal = inquiry.goal(number) else return
  if goal.slot == nowhere { return }
  term = wanted.term else return
  prove inquiry.root.summarizes(number, term)
  weight = wanted.weight_in(goal.entry.weights) else return
  at = postings.find_where(each => each.number() == number and reaches(each.level, weight))
    else return
  a_posting_is_worth_its_word(goal, wanted, postings[at], weight)
}

proof fn a_posting_is_worth_its_word(goal: Goal, wanted: Wanted, posting: Posting, weight: Weight) {
  require identical(wanted.weight_in(goal.entry.weights), some(weight)),
    reaches(posting.level, weight)
  claim goal.is_met(estimate_for(posting, wanted.weight), goal.points_for(wanted) + rounding)

  a_product_is_close(wanted.weight, ceiling_of(posting.level), weight)
  a_close_part_is_worth_its_word(goal, wanted, estimate_for(posting, wanted.weight))
}

proof fn the_halves_add_up(
  goal: Goal,
  number: Int,
  left: [Match],
  left_words: [Wanted],
  right: [Match],
  right_words: [Wanted],
  all: [Match],
) {
  require add_up(left, number, goal, left_words), add_up(right, number, goal, right_words)
  require every each in all { unites(each, left, right) }
  require every our in left { has_match(all, our.number) }
  require every their in right { has_match(all, their.number) }
  claim add_up(all, number, goal, left_words + right_words)

  (ours, theirs) = (goal.points_in(left_words), goal.points_in(right_words))

  // A half that has no match for the item owes it no points.
  prove (has_match(left, number) or ours <= 0) and (has_match(right, number) or theirs <= 0)
  prove every each in all {
    if each.number == number { goal.is_met(each.estimate, ours + theirs + rounding) }
  } by {
    if each.number == number {
      a_united_estimate_is_enough(goal, each, left, ours, right, theirs)
    }
  }
}

proof fn a_united_estimate_is_enough(
  goal: Goal,
  merged: Match,
  left: [Match],
  ours: Int,
  right: [Match],
  theirs: Int,
) {
  require unites(merged, left, right)
  require has_match(left, merged.number) or ours <= 0,
    has_match(right, merged.number) or theirs <= 0
  require every our in left {
    if our.number == merged.number { goal.is_met(our.estimate, ours + rounding) }
  }

  require every their in right {
    if their.number == merged.number { goal.is_met(their.estimate, theirs + rounding) }
  }

  claim goal.is_met(merged.estimate, ours + theirs + rounding)

  our = left.first_where(each => each.number == merged.number)
  their = right.first_where(each => each.number == merged.number)
  if our is some(a) {
    a_higher_estimate_is_worth_more(a.estimate, merged.estimate, goal.scale())
  }

  if their is some(b) {
    a_higher_estimate_is_worth_more(b.estimate, merged.estimate, goal.scale())
  }

  if our is some(a) and their is some(b) {
    a_sum_loses_little(a.estimate, b.estimate, goal.scale())
    a_higher_estimate_is_worth_more(a.estimate + b.estimate, merged.estimate, goal.scale())
  }
}

proof fn another_word_is_accounted_for(
  inquiry: Inquiry,
  number: Int,
  words: [Wanted],
  wanted: Wanted,
  postings: [Posting],
  before: [Match],
  after: [Match],
) {
  require is_rare(inquiry.root, wanted), any each in inquiry.words { identical(each, wanted) }
  require wanted.term is some(term)
    and term < inquiry.root.postings.size
    and postings == inquiry.root.postings[term]
  require are_ascending(before),
    are_ascending(after),
    every each in after { merges(each, before, postings, wanted.weight) }
  require every our in before {
    has_match(after, our.number) or is_dropped(our, postings, wanted)
  }

  claim if inquiry.goal(number) is some(goal)
      and goal.slot != nowhere
      and account_for(before, true, number, goal, words) {
    account_for(after, true, number, goal, words + [wanted])
  }

  goal = inquiry.goal(number) else return
  if goal.slot == nowhere or not account_for(before, true, number, goal, words) { return }

  term = wanted.term else return
  prove inquiry.root.summarizes(number, term)
  prove every each in after {
    if each.number == number {
      goal.is_met(each.estimate, goal.points_in(words) + goal.points_for(wanted))
    }
  } by {
    a_merged_estimate_is_enough(goal, each, before, postings, wanted, goal.points_in(words))
  }
}

proof fn a_merged_estimate_is_enough(
  goal: Goal,
  merged: Match,
  before: [Match],
  postings: [Posting],
  wanted: Wanted,
  earlier: Int,
) {
  require merged.estimate >= 0.0, merges(merged, before, postings, wanted.weight)
  require every our in before {
    if our.number == merged.number { goal.is_met(our.estimate, earlier) }
  }

  require has_match(before, merged.number) or earlier <= 0
  require if wanted.weight_in(goal.entry.weights) is some(weight) {
    has_posting(postings, merged.number, weight)
  }

  claim goal.is_met(merged.estimate, earlier + goal.points_for(wanted))

  our = before.first_where(each => each.number == merged.number)

  weight = wanted.weight_in(goal.entry.weights) else return
  their = postings.first_where(
    each => each.number() == merged.number and reaches(each.level, weight)
  ) else return
  part = estimate_for(their, wanted.weight)
  a_posting_is_worth_its_word(goal, wanted, their, weight)
  if our is some(found) {
    a_sum_loses_little(found.estimate, part, goal.scale())
    a_higher_estimate_is_worth_more(found.estimate + part, merged.estimate, goal.scale())
  }
}

proof fn any_order_has_the_same_points(goal: Goal, words: [Wanted], others: [Wanted]) {
  require is_permutation(words, others)
  claim goal.points_in(words) == goal.points_in(others)
}

// Each district's chain has just its own links, and its best estimate is no less than theirs.
spec fn are_chained(
  links: [Link],
  first_links: [u32],
  best_estimates: [F32],
  numbers: [Number],
  root: Root,
) -> Bool {
  root.districts.size <= first_links.size
    and root.districts.size <= best_estimates.size
    and links.size <= numbers.size
    and (every index in 0..root.districts.size {
      is_latest(first_links[index], links.size, index, numbers, root)
    })
    and every at, link in links {
      index = home_of(numbers[at], root)
      numbers[at] < root.slots.size
        and if index < root.districts.size {
          is_latest(link.next, at, index, numbers, root)
            and link.place == place_of(root.slots[numbers[at]])
            and best_estimates[index] >= link.estimate
        }
    }
}
