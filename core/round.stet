// Finds the next few results by branch and bound. It opens the most promising branches first, and
// skips each one whose bound is no better than the worst of the hits that it has.
//
// A district's items are in two groups: those that have a rare term of the query, and the rest.
// Each group's bound is an estimate. Where that's too close to call, as in a tie, an exact bound
// decides.
//
// This file puts the groups in order. round/survey.stet prepares their estimates, and
// round/opening.stet looks inside them.

part round/survey, round/opening, lemmas/survey, lemmas/round, lemmas/opening

import masks
import sorted/numbers { sort_u64s }
import ./cap { Cap }
import ./district { Extent, Place, bits_of, capacity, leaf_count, leaf_size, nobody }
import ./estimate { Row, greater, nothing, row_size }
import ./geometry { an_area_is_no_further }
import ./goal { Goal }
import ./group { Group, Kind, group_in }
import ./inquiry {
  Inquiry, a_goal_is_in_reach, a_square_is_near_enough, every_goal_is_housed, the_parts_are_enough,
}
import ./lead { Lead, points_of }
import ./points { a_higher_estimate_is_worth_more, a_sum_loses_little, rounding }
import ./quota { Quota, a_goal_meets_its_quota, quotas_for }
import ./rank { Rank, a_lower_rank_has_no_higher_estimate, estimate_of, index_of, rank_of }
import ./rare { RareItems, home_of, is_latest }
import ./root { Root, are_stored, district_of, most_districts, nowhere, place_of }
import ./scoring { Hit, Scorer }
import ./shortlist { Candidate, Shortlist, a_threshold_is_safe }
import ./sieve { Sifted }
import ./store { Store }

// How many districts ahead a round starts loading columns.
const lookahead = 4

// Returns the best `count` hits that rank below `after`, in order, and how many items it scored.
pub simd fn Survey.best_after(self, after: Hit?, count: Size) -> (List<Hit>, Int) {
  require count > 0
  claim @inquiry.has_next(result.0, after, count)

  if @inquiry.words.any(wanted => wanted.is_required and wanted.term is none) { return ([], 0) }

  // The best district usually gives a floor that spares most of the others from being sorted.
  var shortlist = Shortlist.new(@inquiry, after, count), sifted = Sifted {}
  first = if @needs_a_rare_term { none } else { @best_district() }
  if first is some(index) {
    @open(edit shortlist, edit sifted, index)
    shortlist.catch_up(@inquiry)
  }

  @visit_the_rest(edit shortlist, edit sifted, first)
  shortlist.finish(@inquiry)
}

// Visits each group that could have one of the best, apart from that of the district that's open.
inline fn Survey.visit_the_rest(self, edit shortlist: Shortlist, edit sifted: Sifted, first: Int?) {
  proved require shortlist.is_valid(@inquiry)
  proved require every number: Int {
    if first is some(index) and @group_of(number) == Group.plain(index) {
      @is_dealt_with(shortlist, number)
    } else {
      not shortlist.has(number)
    }
  }

  claim shortlist.is_valid(@inquiry) and shortlist.follows(old shortlist)
  claim every number: Int {
    if @group_of(number) is not none {
      @is_dealt_with(shortlist, number)
    } else {
      not shortlist.has(number)
    }
  }

  proof a_threshold_is_safe(shortlist, @inquiry)
  order = @groups_in_order(shortlist.best.threshold)
  for at in reverse 0..order.size {
    invariant every number: Int {
      not shortlist.has(number)
        or (@group_of(number) is some(group)
          and (is_open(group, first) or any k in at..order.size { group_in(order[k]) == group }))
    }

    invariant every number: Int {
      if @group_of(number) is some(group) and not @is_dealt_with(shortlist, number) {
        not is_open(group, first) and any k in 0..at { @is_ranked(number, order[k]) }
      }
    }

    if estimate_of(order[at]) < shortlist.best.threshold {
      proof a_threshold_is_safe(shortlist, @inquiry)

      // The ranks are sorted, so every group that's left is under the threshold too.
      prove every k in 0..=at { estimate_of(order[k]) < shortlist.best.threshold } by {
        a_lower_rank_has_no_higher_estimate(order[k], order[at], shortlist.best.threshold)
      }

      break
    }

    if at >= lookahead { @prefetch(group_in(order[at - lookahead])) }
    @visit(edit shortlist, edit sifted, group_in(order[at]), first)
  }
}

// Starts loading the columns that a plain group is sifted by.
inline fn Survey.prefetch(self, group: Group) {
  if group.kind is :rare { return }

  district = @inquiry.root.districts[group.district]
  for lead in @inquiry.leads { lead.prefetch(district) }
}

inline fn Survey.visit(
  self,
  edit shortlist: Shortlist,
  edit sifted: Sifted,
  group: Group,
  first: Int?,
) {
  proved require shortlist.is_valid(@inquiry) and group.district >= 0
  proved require if is_open(group, first) {
    every number: Int {
      @group_of(number) != group or @is_dealt_with(shortlist, number)
    }
  } else {
    @is_untouched(shortlist, group, 0, capacity)
  }

  claim @has_visited(shortlist, old shortlist, group, 0, capacity)

  match group.kind {
    :rare => @take_rare_items(edit shortlist, group.district)
    :plain => if first != group.district { @open(edit shortlist, edit sifted, group.district) }
  }

  shortlist.catch_up_if_due(@inquiry)
}

// No answer depends on this choice.
inline fn Survey.best_district(self) -> Int? {
  claim if result is some(index) { index >= 0 }

  var tops = [F32(0); row_size]
  for row in @estimates {
    for k in 0..row_size { tops[k] = greater(row[k], tops[k]) }
  }

  var top = F32(0), best: Rank = 0
  for each in tops { top = greater(each, top) }
  for at, row in @estimates {
    for k in bits_of(masks.bitmask_x16(k => row[k] == top)) {
      best = max(best, rank_of(top, @squared_distances[at][k], at * row_size + k))
    }
  }

  if best == 0 { none } else { index_of(best) }
}

// Returns the ranks of the groups whose estimates reach the threshold, with the best last.
inline fn Survey.groups_in_order(self, threshold: F32) -> List<Rank> {
  claim result.all_distinct(rank => group_in(rank))
  claim every a in 0..result.size {
    every b in 0..a { result[b] <= result[a] }
  }

  claim @has_ranked(result, threshold, @estimates.size)

  least = greater(threshold, 0.0)
  var order = List<Rank>()
  order.reserve(256)
  for at, row in @estimates {
    invariant @has_ranked(order, threshold, at)

    (squares, start) = (@squared_distances[at], at * row_size)
    if not @needs_a_rare_term { add_ranks(edit order, row, squares, start, :plain, least) }

    rare = @rare.best_estimates[start..start + row_size]
    var with_rare = row
    for k in 0..row_size { with_rare[k] += rare[k] }

    add_ranks(edit order, with_rare, squares, start, :rare, least)
    prove every number: Int {
      if @inquiry.goal(number) is some(goal)
          and goal.slot != nowhere
          and goal.index() / row_size == at
          and goal.reaches(threshold, @inquiry.words) {
        k = goal.index() % row_size
        estimate = if @rare.has(number) { with_rare[k] } else { row[k] }
        estimate >= least
          and goal.is_met(estimate, goal.needed(@inquiry.words))
          and (@rare.has(number) or not @needs_a_rare_term)
      }
    } by {
      a_group_is_high_enough(self, number)
    }
  }

  spec unsorted = order
  sort_u64s(edit order)
  proof {
    permutation_has_same_items(order, unsorted)
    permutation_distinct(order, unsorted, rank => group_in(rank))
  }

  order
}

// Ranks one kind of group in the row of districts from `start`, wherever its estimate is high
// enough.
inline fn add_ranks(
  edit order: List<Rank>,
  estimates: Row,
  squares: Row,
  start: Int,
  kind: Kind,
  least: F32,
) {
  proved require least >= 0.0 and 0 <= start and start + row_size - 1 <= most_districts
  proved require order.all_distinct(rank => group_in(rank))
  proved require every rank in order {
    group_in(rank).district < start or group_in(rank).kind != kind
  }

  claim order.all_distinct(rank => group_in(rank)) and (old order).is_prefix_of(order)
  claim are_added(order, old order.size, estimates, start, kind, least, row_size)

  lanes = masks.bitmask_x16(k => estimates[k] >= least)
  for k in bits_of(lanes) {
    invariant are_added(
      order,
      old order.size,
      estimates,
      start,
      kind,
      least,
      min(_rest.done, row_size),
    )

    order.push(Group { district: start + k, kind }.rank(estimates[k], squares[k]))
  }
}
