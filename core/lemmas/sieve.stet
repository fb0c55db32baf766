part of sieve

// What the sieve does to one item, a lead at a time. Each `count` is how many leads it has taken
// in.

spec fn part_of(leads: [Lead], district: District, leaf: Int, at: Int) -> F32 {
  opaque

  claim result >= 0.0

  if leads.get(at) is some(lead) {
    lead.estimate(lead.summary_in(district).tops.get(leaf) else 0)
  } else {
    0.0
  }
}

spec fn total_of(leads: [Lead], district: District, leaf: Int, count: Int) -> F32 {
  decreases count

  if count <= 0 {
    0.0
  } else {
    total_of(leads, district, leaf, count - 1) + part_of(leads, district, leaf, count - 1)
  }
}

spec fn first_of(leads: [Lead], district: District, leaf: Int, count: Int) -> F32 {
  decreases count

  if count <= 0 {
    0.0
  } else {
    greater(first_of(leads, district, leaf, count - 1), part_of(leads, district, leaf, count - 1))
  }
}

spec fn second_of(leads: [Lead], district: District, leaf: Int, count: Int) -> F32 {
  decreases count

  if count <= 0 { return 0.0 }
  loser =
    lesser(first_of(leads, district, leaf, count - 1), part_of(leads, district, leaf, count - 1))
  greater(second_of(leads, district, leaf, count - 1), loser)
}

spec fn lanes_of(leads: [Lead], district: District, leaf: Int, at: Int) -> Lanes {
  if leads.get(at) is some(lead) { lead.summary_in(district).lanes.get(leaf) else 0 } else { 0 }
}

spec fn terms_at(leads: [Lead], district: District, leaf: Int, lane: Int, count: Int) -> Int {
  decreases count
  claim result >= 0

  if count <= 0 {
    0
  } else {
    terms_at(leads, district, leaf, lane, count - 1)
      + Int(has_bit(lanes_of(leads, district, leaf, count - 1), lane))
  }
}

spec fn is_needed(
  leads: [Lead],
  district: District,
  leaf: Int,
  at: Int,
  nearness: F32,
  threshold: F32,
) -> Bool {
  lead = leads.get(at) else return false
  slack = slack_for(min(leads.size, 1 << 56))
  lead.is_required
    or total_of(leads, district, leaf, leads.size) * slack
        - part_of(leads, district, leaf, at)
        + nearness
      < threshold
}

spec fn has_all_it_needs(
  leads: [Lead],
  district: District,
  leaf: Int,
  lane: Int,
  count: Int,
  nearness: F32,
  threshold: F32,
) -> Bool {
  every at in 0..count {
    has_bit(lanes_of(leads, district, leaf, at), lane)
      or not is_needed(leads, district, leaf, at, nearness, threshold)
  }
}

spec fn passes(
  leads: [Lead],
  district: District,
  place: Int,
  nearness: F32,
  threshold: F32,
) -> Bool {
  opaque
  (leaf, lane, count) = (place / leaf_size, place % leaf_size, leads.size)
  (first, terms) =
    (first_of(leads, district, leaf, count), terms_at(leads, district, leaf, lane, count))
  total_of(leads, district, leaf, count) + nearness >= threshold
    and has_all_it_needs(leads, district, leaf, lane, count, nearness, threshold)
    and (terms >= 1 or nearness >= threshold)
    and (terms >= 2 or first + nearness >= threshold)
    and (terms >= 3 or first + second_of(leads, district, leaf, count) + nearness >= threshold)
}

// How the rows agree with that.

spec fn Parts.has_lane(
  self,
  k: Int,
  leads: [Lead],
  district: District,
  start: Int,
  count: Int,
) -> Bool {
  require 0 <= k < row_size

  identical(@total[k], total_of(leads, district, start + k, count))
    and identical(@first[k], first_of(leads, district, start + k, count))
    and identical(@second[k], second_of(leads, district, start + k, count))
}

spec fn Parts.are_of(self, leads: [Lead], district: District, start: Int, count: Int) -> Bool {
  every k in 0..row_size { @has_lane(k, leads, district, start, count) }
}

spec fn Sifted.has_sifted(
  self,
  end: Int,
  leads: [Lead],
  district: District,
  nearness: F32,
  threshold: F32,
) -> Bool {
  every place in 0..min(end, capacity) {
    if passes(leads, district, place, nearness, threshold) {
      @keeps(place)
        and identical(
          @text_estimates[place / leaf_size],
          total_of(leads, district, place / leaf_size, leads.size),
        )
    }
  }
}

spec fn has_those_that_can_pass(
  kept: Lanes,
  leads: [Lead],
  district: District,
  leaf: Int,
  count: Int,
  nearness: F32,
  threshold: F32,
) -> Bool {
  every lane in 0..leaf_size {
    if has_all_it_needs(leads, district, leaf, lane, count, nearness, threshold) {
      has_bit(kept, lane)
    }
  }
}

spec fn are_counted(
  one: Lanes,
  two: Lanes,
  three: Lanes,
  leads: [Lead],
  district: District,
  leaf: Int,
  count: Int,
) -> Bool {
  every lane in 0..leaf_size {
    terms = terms_at(leads, district, leaf, lane, count)
    (terms < 1 or has_bit(one, lane))
      and (terms < 2 or has_bit(two, lane))
      and (terms < 3 or has_bit(three, lane))
  }
}

proof fn one_more_is_counted(
  one: Lanes,
  two: Lanes,
  three: Lanes,
  leads: [Lead],
  district: District,
  leaf: Int,
  count: Int,
) {
  spec lanes = lanes_of(leads, district, leaf, count)

  require count >= 0, are_counted(one, two, three, leads, district, leaf, count)

  claim are_counted(
    one | lanes,
    two | (one & lanes),
    three | (two & lanes),
    leads,
    district,
    leaf,
    count + 1,
  )
}

proof fn one_more_is_needed(
  kept: Lanes,
  leads: [Lead],
  district: District,
  leaf: Int,
  count: Int,
  nearness: F32,
  threshold: F32,
) {
  spec others = if is_needed(leads, district, leaf, count, nearness, threshold) {
    Lanes(0)
  } else {
    all_lanes
  }

  require count >= 0,
    has_those_that_can_pass(kept, leads, district, leaf, count, nearness, threshold)

  claim has_those_that_can_pass(
    kept & (lanes_of(leads, district, leaf, count) | others),
    leads,
    district,
    leaf,
    count + 1,
    nearness,
    threshold,
  )
}

// Why an item that could beat the floor passes.

proof fn a_goal_passes(
  leads: [Lead],
  district: District,
  goal: Goal,
  nearness: F32,
  threshold: F32,
) {
  spec needed = min(points_of(leads, goal) + goal.nearness(), whole) - 8 * rounding

  require threshold <= 0.0 or leads.size < huge_query
  require every lead in leads { lead.serves(goal, district) },
    goal.is_met(nearness, goal.nearness())
  require every estimate: F32 {
    if goal.is_met(estimate, needed) { estimate >= threshold }
  }

  claim passes(leads, district, goal.place(), nearness, threshold)
  claim goal.is_met(
    total_of(leads, district, goal.place() / leaf_size, leads.size),
    points_of(leads, goal),
  )

  (leaf, lane, count) = (goal.place() / leaf_size, goal.place() % leaf_size, leads.size)
  a_total_is_enough(leads, district, goal, -1, count)
  a_rest_is_no_more(leads, district, leaf, -1, count)
  the_greatest_are_enough(leads, district, goal, count)
  (total, first, second) = (
    total_of(leads, district, leaf, count),
    first_of(leads, district, leaf, count),
    second_of(leads, district, leaf, count),
  )
  a_sum_loses_little(total, nearness, goal.scale())
  a_sum_loses_little(first, nearness, goal.scale())
  a_sum_loses_little(first, second, goal.scale())
  a_sum_loses_little(first + second, nearness, goal.scale())
  prove every at in 0..count {
    has_bit(lanes_of(leads, district, leaf, at), lane)
      or not is_needed(leads, district, leaf, at, nearness, threshold)
  } by {
    a_missing_term_is_not_needed(leads, district, goal, at, nearness, threshold)
  }
}

spec fn serve(leads: [Lead], district: District, goal: Goal) -> Bool {
  (leaf, lane) = (goal.place() / leaf_size, goal.place() % leaf_size)
  every at, lead in leads {
    goal.is_met(part_of(leads, district, leaf, at), goal.points_for(lead.wanted) + rounding)
      and (has_bit(lanes_of(leads, district, leaf, at), lane) or lead.can_be_missed(goal))
  }
}

// The total of all the parts but one.
spec fn rest_of(leads: [Lead], district: District, leaf: Int, missing: Int, count: Int) -> F32 {
  decreases count

  if count <= 0 { return 0.0 }
  earlier = rest_of(leads, district, leaf, missing, count - 1)
  if count - 1 == missing { earlier } else { earlier + part_of(leads, district, leaf, count - 1) }
}

proof fn a_total_is_enough(
  leads: [Lead],
  district: District,
  goal: Goal,
  missing: Int,
  count: Int,
) {
  spec leaf = goal.place() / leaf_size

  require 0 <= count <= leads.size, serve(leads, district, goal)
  require if leads.get(missing) is some(lead) { goal.lacks(lead.wanted) }
  decreases count

  claim goal.is_met(rest_of(leads, district, leaf, missing, count), points_of(leads[..count], goal))

  if count == 0 { return }
  a_total_is_enough(leads, district, goal, missing, count - 1)
  prove points_of(leads[..count], goal)
    == points_of(leads[..count - 1], goal) + goal.points_for(leads[count - 1].wanted)
  a_sum_loses_little(
    rest_of(leads, district, leaf, missing, count - 1),
    part_of(leads, district, leaf, count - 1),
    goal.scale(),
  )
}

proof fn the_greatest_are_enough(leads: [Lead], district: District, goal: Goal, count: Int) {
  spec leaf = goal.place() / leaf_size
  spec terms = terms_at(leads, district, leaf, goal.place() % leaf_size, count)
  spec first = first_of(leads, district, leaf, count)
  spec second = second_of(leads, district, leaf, count)

  require 0 <= count <= leads.size, serve(leads, district, goal)
  decreases count

  claim 0.0 <= second <= first
  claim if terms < 1 { points_of(leads[..count], goal) <= 0 }
  claim if terms < 2 {
    points_of(leads[..count], goal) <= points(F64(first), goal.scale())
  }

  claim if terms < 3 {
    points_of(leads[..count], goal)
      <= points(F64(first), goal.scale()) + points(F64(second), goal.scale())
  }

  if count == 0 { return }
  the_greatest_are_enough(leads, district, goal, count - 1)
  prove points_of(leads[..count], goal)
    == points_of(leads[..count - 1], goal) + goal.points_for(leads[count - 1].wanted)
  (part, earlier) =
    (part_of(leads, district, leaf, count - 1), first_of(leads, district, leaf, count - 1))
  a_higher_estimate_is_worth_more(part, first, goal.scale())
  a_higher_estimate_is_worth_more(earlier, first, goal.scale())
  a_higher_estimate_is_worth_more(second_of(leads, district, leaf, count - 1), second, goal.scale())
  a_higher_estimate_is_worth_more(lesser(earlier, part), second, goal.scale())
}

proof fn a_missing_term_is_not_needed(
  leads: [Lead],
  district: District,
  goal: Goal,
  at: Int,
  nearness: F32,
  threshold: F32,
) {
  spec leaf = goal.place() / leaf_size
  spec needed = min(points_of(leads, goal) + goal.nearness(), whole) - 8 * rounding

  require threshold <= 0.0 or leads.size < huge_query, 0 <= at < leads.size
  require serve(leads, district, goal), goal.is_met(nearness, goal.nearness())
  require every estimate: F32 {
    if goal.is_met(estimate, needed) { estimate >= threshold }
  }

  claim if leads[at].can_be_missed(goal) {
    not is_needed(leads, district, leaf, at, nearness, threshold)
  }

  if not leads[at].can_be_missed(goal) { return }
  count = leads.size
  (total, rest, part) = (
    total_of(leads, district, leaf, count),
    rest_of(leads, district, leaf, at, count),
    part_of(leads, district, leaf, at),
  )
  a_total_is_enough(leads, district, goal, at, count)
  a_rest_is_no_more(leads, district, leaf, at, count)
  slack = slack_for(min(count, 1 << 56))
  a_slack_is_at_least_one(min(count, 1 << 56))
  what_is_left_is_not_negative(total, slack, part, nearness)
  if threshold <= 0.0 or not (total * slack <= F32.max_value()) { return }
  a_total_loses_little(leads, district, leaf, at, count)
  the_slack_makes_up(total, rest, part, count)
  a_close_estimate_loses_little(total * slack - part, F64(rest), goal.scale())
  a_sum_loses_little(total * slack - part, nearness, goal.scale())
}

proof fn a_rest_is_no_more(leads: [Lead], district: District, leaf: Int, missing: Int, count: Int) {
  spec total = total_of(leads, district, leaf, count)

  require count >= 0
  decreases count

  claim 0.0 <= rest_of(leads, district, leaf, missing, count) <= total
  claim if 0 <= missing < count {
    part_of(leads, district, leaf, missing) <= total
  } else {
    identical(rest_of(leads, district, leaf, missing, count), total)
  }

  if count == 0 { return }
  a_rest_is_no_more(leads, district, leaf, missing, count - 1)
  sums_keep_their_order(
    rest_of(leads, district, leaf, missing, count - 1),
    total_of(leads, district, leaf, count - 1),
    part_of(leads, district, leaf, count - 1),
  )
}

proof fn sums_keep_their_order(low: F32, high: F32, part: F32) {
  require 0.0 <= low <= high, part >= 0.0
  claim 0.0 <= low + part <= high + part and high + part >= high and high + part >= part
}

// With this added to it, even a tiny sum's rounding is in proportion to it.
const padding = 2.5e-38

// Each sum may round the total down and the rest up.
spec fn keeps_most(total: F32, rest: F32, part: F32, count: Int) -> Bool {
  opaque
  0 <= count <= huge_query
    and F64(total) + padding >= (F64(rest) + F64(part) + padding) * (1.0 - F64(count) * 1.2e-7)
}

proof fn a_total_loses_little(
  leads: [Lead],
  district: District,
  leaf: Int,
  missing: Int,
  count: Int,
) {
  spec total = total_of(leads, district, leaf, count)

  require 0 <= missing < count < huge_query, total <= F32.max_value()
  decreases count

  claim keeps_most(
    total,
    rest_of(leads, district, leaf, missing, count),
    part_of(leads, district, leaf, missing),
    count,
  )

  (earlier, rest) =
    (total_of(leads, district, leaf, count - 1), rest_of(leads, district, leaf, missing, count - 1))
  part = part_of(leads, district, leaf, count - 1)
  a_rest_is_no_more(leads, district, leaf, missing, count - 1)
  sums_keep_their_order(rest, earlier, part)
  if count - 1 == missing {
    one_sum_keeps_most(earlier, part, count)
  } else {
    a_total_loses_little(leads, district, leaf, missing, count - 1)
    another_sum_keeps_most(earlier, rest, part_of(leads, district, leaf, missing), part, count - 1)
  }
}

spec fn is_finite_part(part: F32) -> Bool { 0.0 <= part <= F32.max_value() }

proof fn a_sum_rounds_once(a: F32, b: F32) {
  require is_finite_part(a), is_finite_part(b), is_finite_part(a + b)
  claim (F64(a) + F64(b)) * (1.0 - 5.97e-8) - 1.45e-45
    <= F64(a + b)
    <= (F64(a) + F64(b)) * (1.0 + 5.97e-8) + 1.45e-45
}

proof fn one_sum_keeps_most(rest: F32, part: F32, count: Int) {
  require is_finite_part(rest),
    is_finite_part(part),
    is_finite_part(rest + part),
    1 <= count < huge_query
  claim keeps_most(rest + part, rest, part, count)
}

proof fn another_sum_keeps_most(total: F32, rest: F32, missing: F32, part: F32, count: Int) {
  require is_finite_part(total), is_finite_part(rest), is_finite_part(missing), is_finite_part(part)
  require is_finite_part(total + part), is_finite_part(rest + part), 0 <= count < huge_query
  require keeps_most(total, rest, missing, count)
  claim keeps_most(total + part, rest + part, missing, count + 1)

  a_sum_rounds_once(total, part)
  a_sum_rounds_once(rest, part)
  (kept, next_kept) = (1.0 - F64(count) * 1.2e-7, 1.0 - F64(count + 1) * 1.2e-7)
  sum = F64(rest) + F64(missing) + F64(part) + padding
  prove 0.0 <= F64(count) <= 2.1e6 and F64(count + 1) == F64(count) + 1.0
  prove 0.7 <= next_kept <= kept - 1.199e-7 and kept <= 1.0
  one_more_part(
    F64(total) + padding,
    F64(rest) + F64(missing) + padding,
    F64(part),
    kept,
    F64(total) + F64(part) + padding,
    sum,
  )
  prove F64(total + part) + padding >= (F64(total) + F64(part) + padding) * (1.0 - 5.98e-8)
  prove F64(rest + part) + F64(missing) + padding <= sum * (1.0 + 5.98e-8)
  two_roundings(
    F64(total) + F64(part) + padding,
    F64(total + part) + padding,
    sum,
    F64(rest + part) + F64(missing) + padding,
    kept,
    next_kept,
  )
}

proof fn one_more_part(total: F64, sum: F64, part: F64, kept: F64, new_total: F64, new_sum: F64) {
  require 1e-38 <= total <= 1e40, 1e-38 <= sum <= 1e40, 0.0 <= part <= 1e40, 0.7 <= kept <= 1.0
  require 1e-38 <= new_total <= 1e40, 1e-38 <= new_sum <= 1e40, total >= sum * kept
  require new_total >= (total + part) * (1.0 - 1e-13), new_sum <= (sum + part) * (1.0 + 1e-13)
  claim new_total >= new_sum * kept * (1.0 - 1e-11)
}

proof fn two_roundings(total: F64, lower: F64, sum: F64, higher: F64, kept: F64, next_kept: F64) {
  require 0.0 <= total <= 1e40, 0.0 <= lower <= 1e40, 1e-38 <= sum <= 1e40, 0.0 <= higher <= 1e40
  require 0.7 <= next_kept <= kept - 1.199e-7, 0.7 <= kept <= 1.0
  require total >= sum * kept * (1.0 - 1e-11)
  require lower >= total * (1.0 - 5.98e-8), higher <= sum * (1.0 + 5.98e-8)
  claim lower >= higher * next_kept
}

proof fn a_scaled_total(total: F64, sum: F64, kept: F64, slack: F64) {
  require 0.0 <= total <= 1e40, 0.0 <= sum <= 1e40, 0.748 <= kept <= 1.0, 1.0 <= slack <= 2.0
  require total + padding >= (sum + padding) * kept, kept * slack >= 1.0 + 1e-7
  claim total * slack >= sum * (1.0 + 9e-8) - 1.3e-38

  prove total * slack >= sum * (kept * slack) * (1.0 - 1e-12) - 1.29e-38
}

proof fn a_slack_is_at_least_one(count: Size) { claim 1.0 <= slack_for(count) <= 1e12 }

proof fn what_is_left_is_not_negative(total: F32, slack: F32, part: F32, nearness: F32) {
  require 0.0 <= part <= total, 1.0 <= slack <= 1e12, nearness >= 0.0
  claim total * slack >= total and not (total * slack - part + nearness < 0.0)
  claim if total * slack <= F32.max_value() {
    total * slack - part >= 0.0
  } else {
    not (total * slack - part + nearness < F32.infinity())
  }

  prove total * slack >= total
}

proof fn the_slack_makes_up(total: F32, rest: F32, part: F32, count: Size) {
  spec grown = total * slack_for(count)

  require is_finite_part(total), is_finite_part(rest), is_finite_part(part), is_finite_part(grown)
  require 1 <= count < huge_query, keeps_most(total, rest, part, count), grown - part >= 0.0

  claim is_close(grown - part, F64(rest))

  prove (1.0 - F64(count) * 1.2e-7) * F64(slack_for(count)) >= 1.0 + 1e-7
  a_scaled_total(
    F64(total),
    F64(rest) + F64(part),
    1.0 - F64(count) * 1.2e-7,
    F64(slack_for(count)),
  )
}
