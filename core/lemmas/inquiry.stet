part of inquiry

// There's a lead for each of the common terms, in their order.
spec fn are_for(leads: [Lead], root: Root, words: [Wanted]) -> Bool {
  identical(words_of(leads), words.filter(wanted => is_common(root, wanted)))
    and every lead in leads { lead.is_in(root) }
}

spec fn words_of(leads: [Lead]) -> [Wanted] { leads.map(lead => lead.wanted) }

proof fn a_goal_is_housed(inquiry: Inquiry, number: Int) {
  claim if inquiry.goal(number) is some(goal) and goal.slot != nowhere {
    inquiry.houses(number, goal)
  }

  goal = inquiry.goal(number) else return
  if goal.slot == nowhere { return }
  prove every at, lead in inquiry.leads {
    lead.serves(goal, inquiry.root.districts[goal.index()])
  } by {
    prove identical(words_of(inquiry.leads)[at], lead.wanted)
    a_lead_serves_every_goal(lead, inquiry.root, inquiry.scorer, number)
  }
}

proof fn each_word_counts_once(root: Root, words: [Wanted], goal: Goal) {
  spec rare = words.filter(wanted => is_rare(root, wanted))
  claim goal.points_in(words)
    <= goal.points_in(words.filter(wanted => is_common(root, wanted))) + goal.points_in(rare)
  claim if every wanted in words {
    if is_rare(root, wanted) { goal.lacks(wanted) }
  } {
    goal.points_in(rare) <= 0
  }

  if words.size > 0 { each_word_counts_once(root, words[..words.size - 1], goal) }
}

proof fn leads_count_as_their_words(leads: [Lead], goal: Goal) {
  claim points_of(leads, goal) == goal.points_in(words_of(leads))
}

// The bound of the first `count` leads, at these levels.
spec fn text_bound(leads: [Lead], tops: [Level], count: Int) -> F64 {
  require count <= leads.size, count <= tops.size
  decreases count

  if count <= 0 {
    0.0
  } else {
    text_bound(leads, tops, count - 1) + leads[count - 1].bound(tops[count - 1])
  }
}

proof fn a_text_bound_is_no_lower(leads: [Lead], tops: [Level], count: Int, goal: Goal) {
  require 0 <= count <= leads.size, leads.size == tops.size
  require every at, lead in leads { lead.allows_for(goal, tops[at]) }
  decreases count
  claim 0.0
    <= weighted_sum(words_of(leads)[..count], goal.entry.weights)
    <= text_bound(leads, tops, count)
    <= 1e59

  if count == 0 { return }
  a_text_bound_is_no_lower(leads, tops, count - 1, goal)
  lead = leads[count - 1]
  prove identical(words_of(leads)[..count][..count - 1], words_of(leads)[..count - 1])
  sum_rises(
    weighted_sum(words_of(leads)[..count - 1], goal.entry.weights),
    text_bound(leads, tops, count - 1),
    lead.wanted.weight,
    lead.wanted.weight_in(goal.entry.weights) else 0.0,
    lead.most_at(tops[count - 1]),
  )
}

proof fn only_the_common_words_count(root: Root, words: [Wanted], goal: Goal) {
  spec common = words.filter(wanted => is_common(root, wanted))

  require every wanted in words {
    if is_rare(root, wanted) { goal.lacks(wanted) }
  }

  claim identical(weighted_sum(words, goal.entry.weights), weighted_sum(common, goal.entry.weights))

  last = words.last() else return
  earlier = words[..words.size - 1]
  only_the_common_words_count(root, earlier, goal)
  prove identical(
    earlier.filter(wanted => is_common(root, wanted)),
    common[..common.size - Int(is_common(root, last))],
  )
}

proof fn a_bound_is_no_lower(inquiry: Inquiry, number: Int, tops: [Level]) {
  require inquiry.leads.size == tops.size
  claim if inquiry.goal(number) is some(goal)
      and inquiry.has_no_rare_term(goal)
      and every at, lead in inquiry.leads { lead.allows_for(goal, tops[at]) } {
    goal.hit.text_score <= text_bound(inquiry.leads, tops, tops.size) <= 1e59
  }

  goal = inquiry.goal(number) else return
  if not (inquiry.has_no_rare_term(goal)
      and every at, lead in inquiry.leads { lead.allows_for(goal, tops[at]) }) {
    return
  }

  only_the_common_words_count(inquiry.root, inquiry.words, goal)
  a_text_bound_is_no_lower(inquiry.leads, tops, tops.size, goal)
  prove identical(words_of(inquiry.leads)[..tops.size], words_of(inquiry.leads))
}

proof fn an_area_scores_no_less(inquiry: Inquiry, number: Int, area: Area, text: F64) {
  spec distance = area.distance_from(inquiry.scorer.origin)
  claim if inquiry.goal(number) is some(goal)
      and area.encloses(Area.at(goal.entry.position))
      and goal.hit.text_score <= text <= 1e59 {
    text + inquiry.scorer.distance_score(distance) >= goal.hit.score
      and distance <= goal.hit.distance
  }

  goal = inquiry.goal(number) else return
  if not (area.encloses(Area.at(goal.entry.position)) and goal.hit.text_score <= text <= 1e59) {
    return
  }

  enclosing_is_no_further(area, Area.at(goal.entry.position), inquiry.scorer.origin)
  better_parts_score_no_less(inquiry.scorer, goal.hit.text_score, text, distance, goal.hit.distance)
}

proof fn a_narrowed_sum_is_close(sum: F64, exact: F64) {
  require 0.0 <= exact <= sum <= 1e59
  claim is_close(F32(sum), exact)
}

proof fn an_equal_distance_will_do(square: F64, one: Distance, other: Distance) {
  require one == other, is_no_further(square, one)
  claim is_no_further(square, other)
}
