// Finds the next few results by branch and bound. It opens the most promising branches first, and
// skips each one whose bound is no better than the worst of the hits that it has.
//
// A district's items are in two groups: those that have a rare term of the query, and the rest. A
// group's number is twice its district's, plus one if it has the rare terms. Each group's bound is
// an estimate. Where that's too close to call, as in a tie, an exact bound decides.
//
// The estimates know only of single words. A cap bounds a list of alternatives more closely, and
// quotas rule out the items that miss a required list or the minimum.

part lemmas/round

import masks
import sorted/numbers { sort_u64s }
import ./cap { Cap }
import ./district { Extent, Place, bits_of, capacity, leaf_count, leaf_size, nobody }
import ./estimate { Row, greater, nothing, row_size }
import ./geometry { an_area_is_no_further }
import ./goal { Goal }
import ./inquiry {
  Inquiry, a_goal_is_in_reach, a_square_is_near_enough, every_goal_is_housed, the_parts_are_enough,
}
import ./lead { Lead, points_of }
import ./points { a_higher_estimate_is_worth_more, a_sum_loses_little, rounding }
import ./quota { Quota, a_goal_meets_its_quota, quotas_for }
import ./rank { Rank, a_lower_rank_has_no_higher_estimate, estimate_of, index_of, rank_of }
import ./rare { RareItems, home_of, is_latest }
import ./root { Root, are_stored, district_of, nowhere, place_of }
import ./scoring { Hit, Scorer }
import ./shortlist { Candidate, Shortlist, a_threshold_is_safe }
import ./sieve { Sifted }
import ./store { Store }

// How many districts ahead a round starts loading columns.
const lookahead = 4

// With no more items than this left in a district, it isn't worth measuring to its leaves.
const few_in_a_district = 32

// What every round of a search starts from. The rows have a place for each district.
pub type Survey {
  pub readonly inquiry: Inquiry,
  rare: RareItems,
  cap: Cap?,
  quotas: List<Quota>,
  // No item is a result without one of the rare terms.
  needs_a_rare_term: Bool,
  squared_distances: List<Row>,
  nearness: List<Row>,
  // The nearness plus the common terms' parts. It isn't at least 0 if a required one is missing.
  estimates: List<Row>,
}
  claim @rare.is_for(@inquiry) and every quota in @quotas { quota.is_for(@inquiry) }
  claim if @cap is some(cap) { cap.is_for(@inquiry) }
  claim if @needs_a_rare_term { has_every_goal(@rare, @inquiry) }
  claim @estimates.size == (@inquiry.root.districts.size + row_size - 1) / row_size
  claim are_high_enough(@nearness, @estimates, @inquiry)

internal simd fn Survey.new(root: Root, store: Store, take scorer: Scorer) -> Survey {
  proved require root.is_valid() and are_stored(root.entries, store)
  claim identical(result.inquiry.root, root) and identical(result.inquiry.scorer, scorer)

  inquiry = Inquiry.new(root, store, scorer)
  rare = RareItems.new(inquiry)
  cap = Cap.of(root, inquiry)
  quotas = quotas_for(root, inquiry)
  needs_a_rare_term = rare.is_any_required or quotas.any(quota => quota.needs_a_rare_term())
  proof if quotas.first_where(quota => quota.needs_a_rare_term()) is some(quota) {
    no_goal_is_without_a_rare_term(quota, rare, inquiry)
  }

  row_count = root.extents.size.ceil_div(row_size)
  var squared_distances = List<Row>(), nearness = List<Row>(), estimates = List<Row>()
  squared_distances.reserve(row_count)
  nearness.reserve(row_count)
  estimates.reserve(row_count)
  proof every_goal_is_housed(inquiry)
  for at in 0..row_count {
    invariant estimates.size == at and are_high_enough(nearness, estimates, inquiry)

    extents = root.extents[at * row_size..].first_items(row_size)
    (squares, row) = distances_to(extents, inquiry)
    squared_distances.push(squares)
    nearness.push(row)
    estimates.push(with_common_terms(row, at * row_size, extents.size, inquiry))
  }

  Survey { inquiry, rare, cap, quotas, needs_a_rare_term, squared_distances, nearness, estimates }
}

// Returns the squared distances to a row of branches, and estimates of their best distance scores.
// The estimate is `nothing` for a branch that's beyond the distance limit.
inline fn distances_to(extents: [Extent], inquiry: Inquiry) -> (Row, Row) {
  require extents.size <= row_size
  claim every number: Int {
    every k, extent in extents {
      if inquiry.goal(number) is some(goal) and extent.covers(goal.entry.position, goal.entry.id) {
        goal.is_met(result.1[k], goal.nearness())
      }
    }
  }

  var squares = [0.0; row_size], narrowed = [F32(0); row_size]
  for k, extent in extents {
    squares[k] = extent.area.squared_distance_from(inquiry.scorer.origin)
  }

  for k in 0..row_size { narrowed[k] = F32(squares[k]) }
  prove every number: Int {
    every k, extent in extents {
      if inquiry.goal(number) is some(goal) and extent.covers(goal.entry.position, goal.entry.id) {
        goal.is_met(inquiry.estimator.at_square(squares[k]), goal.nearness())
          and inquiry.scorer.reaches(extent.area)
      }
    }
  } by {
    if inquiry.goal(number) is some(goal) and extent.covers(goal.entry.position, goal.entry.id) {
      an_area_is_no_further(extent.area, goal.entry.position, inquiry.scorer.origin)
      a_square_is_near_enough(inquiry, number, squares[k])
      a_goal_is_in_reach(inquiry, number, extent.area)
    }
  }

  var nearness = inquiry.estimator.distance_scores(squares)
  if inquiry.scorer.distance_limit is not none { cut_off(edit nearness, extents, inquiry.scorer) }
  (narrowed, nearness)
}

// It measures exactly, since the squares of tiny distances underflow.
fn cut_off(edit nearness: Row, extents: [Extent], scorer: Scorer) {
  require extents.size <= row_size
  claim every k, extent in extents {
    if scorer.reaches(extent.area) { identical(nearness[k], (old nearness)[k]) }
  }

  for k, extent in extents {
    if not scorer.reaches(extent.area) { nearness[k] = nothing }
  }
}

// Adds the common terms' parts to the nearness of the `count` districts from `start`.
inline fn with_common_terms(nearness: Row, start: Int, count: Size, inquiry: Inquiry) -> Row {
  require start >= 0, count <= row_size
  proved require start + count <= inquiry.root.districts.size
  claim every k in 0..count {
    takes_in(result[k], nearness[k], start + k, inquiry.leads, inquiry)
  }

  var row = nearness
  for done, lead in inquiry.leads {
    invariant every k in 0..count {
      takes_in(row[k], nearness[k], start + k, inquiry.leads[..done], inquiry)
    }

    spec before = row
    tops = lead.district_tops[start..start + row_size]
    for k in 0..row_size { row[k] += lead.estimate_or_veto(tops[k]) }

    prove every k in 0..count {
      takes_in(row[k], nearness[k], start + k, inquiry.leads[..done + 1], inquiry)
    } by {
      a_district_takes_in_a_lead(before[k], nearness[k], start + k, done, inquiry)
    }
  }

  for k in count..row_size { row[k] = nothing }

  row
}

// Returns the best `count` hits that rank below `after`, in order, and how many items it scored.
pub simd fn Survey.best_after(self, after: Hit?, count: Size) -> (List<Hit>, Int) {
  require count > 0
  claim @inquiry.has_next(result.0, after, count)

  if @inquiry.scorer.terms.any(wanted => wanted.is_required and wanted.term is none) {
    return ([], 0)
  }

  // The best district usually gives a floor that spares most of the others from being sorted.
  var shortlist = Shortlist.new(@inquiry, after, count), sifted = Sifted {}
  first = if @needs_a_rare_term { none } else { @best_district() }
  if first is some(index) {
    @open(edit shortlist, edit sifted, index)
    shortlist.catch_up(@inquiry)
  }

  @visit_the_rest(edit shortlist, edit sifted, first)
  shortlist.finish(@inquiry)
}

// Visits each group that could have one of the best, apart from that of the district that's open.
inline fn Survey.visit_the_rest(self, edit shortlist: Shortlist, edit sifted: Sifted, first: Int?) {
  spec first_group = if first is some(index) { 2 * index } else { -1 }
  proved require shortlist.is_valid(@inquiry)
  proved require every number: Int {
    if @group_of(number) == first_group and first_group >= 0 {
      @is_dealt_with(shortlist, number)
    } else {
      not shortlist.has(number)
    }
  }

  claim shortlist.is_valid(@inquiry) and shortlist.follows(old shortlist)
  claim every number: Int {
    if @group_of(number) >= 0 {
      @is_dealt_with(shortlist, number)
    } else {
      not shortlist.has(number)
    }
  }

  proof a_threshold_is_safe(shortlist, @inquiry)
  order = @groups_in_order(shortlist.best.threshold)
  for at in reverse 0..order.size {
    invariant every number: Int {
      group = @group_of(number)
      not shortlist.has(number)
        or (group >= 0
          and (group == first_group or any k in at..order.size { index_of(order[k]) == group }))
    }

    invariant every number: Int {
      group = @group_of(number)
      group < 0
        or @is_dealt_with(shortlist, number)
        or (group != first_group and any k in 0..at { @is_ranked(number, order[k], group) })
    }

    if estimate_of(order[at]) < shortlist.best.threshold {
      proof a_threshold_is_safe(shortlist, @inquiry)

      // The ranks are sorted, so every group that's left is under the threshold too.
      prove every k in 0..=at { estimate_of(order[k]) < shortlist.best.threshold } by {
        a_lower_rank_has_no_higher_estimate(order[k], order[at], shortlist.best.threshold)
      }

      break
    }

    if at >= lookahead and index_of(order[at - lookahead]) % 2 == 0 {
      later = @inquiry.root.districts[index_of(order[at - lookahead]) / 2]
      for lead in @inquiry.leads { lead.prefetch(later) }
    }

    @visit(edit shortlist, edit sifted, index_of(order[at]), first)
  }
}

inline fn Survey.visit(
  self,
  edit shortlist: Shortlist,
  edit sifted: Sifted,
  group: Int,
  first: Int?,
) {
  spec is_open = first is some(index) and group == 2 * index
  proved require shortlist.is_valid(@inquiry) and group >= 0
  proved require if is_open {
    every number: Int {
      @group_of(number) != group or @is_dealt_with(shortlist, number)
    }
  } else {
    @is_untouched(shortlist, group, 0, capacity)
  }

  claim @has_visited(shortlist, old shortlist, group, 0, capacity)

  if group % 2 == 1 {
    @take_rare_items(edit shortlist, group / 2)
  } else if first != group / 2 {
    @open(edit shortlist, edit sifted, group / 2)
  }

  shortlist.catch_up_if_due(@inquiry)
}

// No answer depends on this choice.
inline fn Survey.best_district(self) -> Int? {
  claim if result is some(index) { index >= 0 }

  var tops = [F32(0); row_size]
  for row in @estimates {
    for k in 0..row_size { tops[k] = greater(row[k], tops[k]) }
  }

  var top = F32(0), best: Rank = 0
  for each in tops { top = greater(each, top) }
  for at, row in @estimates {
    for k in bits_of(masks.bitmask_x16(k => row[k] == top)) {
      best = max(best, rank_of(top, @squared_distances[at][k], at * row_size + k))
    }
  }

  if best == 0 { none } else { index_of(best) }
}

// Returns the ranks of the groups whose estimates reach the threshold, with the best last.
inline fn Survey.groups_in_order(self, threshold: F32) -> List<Rank> {
  claim result.all_distinct(rank => index_of(rank))
  claim every a in 0..result.size {
    every b in 0..a { result[b] <= result[a] }
  }

  claim @has_ranked(result, threshold, @estimates.size)

  least = greater(threshold, 0.0)
  var order = List<Rank>()
  order.reserve(256)
  for at, row in @estimates {
    invariant @has_ranked(order, threshold, at)

    (squares, start) = (@squared_distances[at], at * row_size)
    if not @needs_a_rare_term { add_ranks(edit order, row, squares, 2 * start, least) }

    rare = @rare.best_estimates[start..start + row_size]
    var with_rare = row
    for k in 0..row_size { with_rare[k] += rare[k] }

    add_ranks(edit order, with_rare, squares, 2 * start + 1, least)
    prove every number: Int {
      if @inquiry.goal(number) is some(goal)
          and goal.slot != nowhere
          and goal.index() / row_size == at
          and goal.reaches(threshold, @inquiry.scorer) {
        k = goal.index() % row_size
        estimate = if @rare.has(number) { with_rare[k] } else { row[k] }
        estimate >= least
          and goal.is_met(estimate, goal.needed(@inquiry.scorer))
          and (@rare.has(number) or not @needs_a_rare_term)
      }
    } by {
      a_group_is_high_enough(self, number)
    }
  }

  spec unsorted = order
  sort_u64s(edit order)
  proof {
    permutation_has_same_items(order, unsorted)
    permutation_distinct(order, unsorted, rank => index_of(rank))
  }

  order
}

// Adds a rank for each estimate that's high enough. They're for every other group from `first`.
inline fn add_ranks(edit order: List<Rank>, estimates: Row, squares: Row, first: Int, least: F32) {
  proved require least >= 0.0
    and 0 <= first < (1 << 22) - 30
    and order.all_distinct(rank => index_of(rank))
  proved require every rank in order { index_of(rank) < first or (index_of(rank) - first) % 2 == 1 }
  claim order.all_distinct(rank => index_of(rank)) and (old order).is_prefix_of(order)
  claim are_added(order, old order.size, estimates, first, least, row_size)

  lanes = masks.bitmask_x16(k => estimates[k] >= least)
  for k in bits_of(lanes) {
    invariant are_added(order, old order.size, estimates, first, least, min(_rest.done, row_size))

    order.push(rank_of(estimates[k], squares[k], first + 2 * k))
  }
}

inline fn at_district(rows: [Row], index: Int) -> F32 { rows[index / row_size][index % row_size] }

inline fn Survey.take_rare_items(self, edit shortlist: Shortlist, index: Int) {
  require 0 <= index < @inquiry.root.districts.size
  proved require shortlist.is_valid(@inquiry)
    and @is_untouched(shortlist, 2 * index + 1, 0, capacity)
  claim @has_visited(shortlist, old shortlist, 2 * index + 1, 0, capacity)

  if @cap is some(cap)
      and not cap.may_beat(shortlist.best.floor, @inquiry, index, none, with_rare: true) {
    return
  }

  (rest, nearness) = (at_district(@estimates, index), at_district(@nearness, index))
  proof a_threshold_is_safe(shortlist, @inquiry)
  var next = @rare.first_links[index]
  while next != 0 {
    decreases next
    invariant shortlist.is_valid(@inquiry) and @is_in_chain(next, index)
    invariant every number: Int {
      if (old shortlist).has(number) { shortlist.has(number) }
    }

    invariant every number: Int {
      not shortlist.has(number) or (old shortlist).has(number) or any k in next..@rare.links.size {
        @rare.numbers[k] == number and @group_of(number) == 2 * index + 1
      }
    }

    invariant every k in next..@rare.links.size {
      home_of(@rare.numbers[k], @inquiry.root) != index
        or @is_dealt_with(shortlist, @rare.numbers[k])
    }

    link = @rare.links[next - 1]
    proof a_link_is_high_enough(self, next - 1, index)
    if link.estimate + rest >= shortlist.best.threshold and @may_qualify(index, Place(link.place)) {
      shortlist.add_rare(@inquiry, index, Place(link.place), link.estimate, nearness)
    }

    next = link.next
  }
}

// Says whether the item in this place may meet every quota.
inline fn Survey.may_qualify(self, index: Int, place: Place) -> Bool {
  spec number = @inquiry.number_at(index, place)
  claim result or @inquiry.goal(number) is none

  for quota in @quotas {
    if @inquiry.is_quicker_to_score(index, place, quota.lead_count) { continue }
    proof a_goal_meets_its_quota(quota, @inquiry, number)
    if not quota.admits(@inquiry.root.districts[index], place) { return false }
  }

  true
}

inline fn Survey.leave_out_rare_items(self, edit sifted: Sifted, index: Int) {
  proved require 0 <= index < @inquiry.root.districts.size
  claim every place: Place {
    sifted.keeps(place) == ((old sifted).keeps(place) and not @has_rare_at(index, place, 0))
  }

  var next = @rare.first_links[index]
  while next != 0 {
    decreases next
    invariant @is_in_chain(next, index)
    invariant every place: Place {
      sifted.keeps(place) == ((old sifted).keeps(place) and not @has_rare_at(index, place, next))
    }

    link = @rare.links[next - 1]
    sifted.leave_out(Place(link.place))
    next = link.next
  }
}

// Says whether a branch's items that have no rare term may include one that's above the floor.
inline fn Survey.is_worth_opening(self, floor: Hit, estimate: F32, index: Int, leaf: Int?) -> Bool {
  proved require floor.score >= -1.0 and floor.distance >= 0.0
  claim result or every number: Int {
    if @inquiry.goal(number) is some(goal)
        and goal.is_in(index, leaf)
        and @inquiry.has_no_rare_term(goal) {
      floor.is_no_worse_than(goal.hit)
    }
  }

  if @cap is some(cap) {
    return cap.may_beat(floor, @inquiry, index, leaf, with_rare: false)
  }

  @inquiry.estimator.is_well_above(estimate, floor.score)
    or @inquiry.bound_for(index, leaf).ranks_above(floor)
}

// Looks among a district's items that have no rare term.
simd fn Survey.open(self, edit shortlist: Shortlist, edit sifted: Sifted, index: Int) {
  require 0 <= index < @inquiry.root.districts.size
  proved require shortlist.is_valid(@inquiry) and @is_untouched(shortlist, 2 * index, 0, capacity)
  claim @has_visited(shortlist, old shortlist, 2 * index, 0, capacity)

  (estimate, nearness) = (at_district(@estimates, index), at_district(@nearness, index))
  proof {
    a_threshold_is_safe(shortlist, @inquiry)
    a_plain_group_has_no_rare_term(self, index)
  }

  if not @is_worth_opening(shortlist.best.floor, estimate, index, none) { return }

  sifted.sift(@inquiry, index, nearness, shortlist.best.threshold)
  if not @quotas.is_empty() { @hold_to_quotas(edit sifted, index) }
  if sifted.leaves == 0 { return }
  @leave_out_rare_items(edit sifted, index)

  if sifted.has_more_than(few_in_a_district) {
    @open_best_leaves(edit shortlist, sifted, index)
  } else {
    @open_every_leaf(edit shortlist, sifted, index, nearness)
  }
}

// Leaves out the items whose common terms fall short of a quota.
simd fn Survey.hold_to_quotas(self, edit sifted: Sifted, index: Int) {
  claim identical(sifted.text_estimates, old sifted.text_estimates)
  claim @keeps_every_goal(sifted, old sifted, index)

  district = @inquiry.root.districts[index]
  for quota in @quotas {
    invariant @keeps_every_goal(sifted, old sifted, index)

    // A result that has no rare term meets the quota by its common ones, so its lane is kept.
    prove every number: Int {
      if @inquiry.goal(number) is some(goal)
          and goal.index() == index
          and @inquiry.has_no_rare_term(goal) {
        quota.is_met_at(district, goal.place())
      }
    } by {
      a_goal_meets_its_quota(quota, @inquiry, number)
    }

    for leaf in bits_of(sifted.leaves) { sifted.narrow(leaf, quota.lanes_in(district, leaf)) }
  }
}

inline fn Survey.open_every_leaf(
  self,
  edit shortlist: Shortlist,
  sifted: Sifted,
  index: Int,
  nearness: F32,
) {
  proved require shortlist.is_valid(@inquiry) and @is_untouched(shortlist, 2 * index, 0, capacity)
  proved require @is_sifted(sifted, shortlist, index)
    and @is_near_enough(nearness, shortlist, index, 0, capacity)
  claim @has_visited(shortlist, old shortlist, 2 * index, 0, capacity)

  for leaf in bits_of(sifted.leaves) {
    invariant @has_visited(shortlist, old shortlist, 2 * index, 0, _rest.done * leaf_size)

    @take_items(edit shortlist, sifted, index, leaf, nearness)
  }
}

simd fn Survey.open_best_leaves(self, edit shortlist: Shortlist, sifted: Sifted, index: Int) {
  proved require shortlist.is_valid(@inquiry) and @is_untouched(shortlist, 2 * index, 0, capacity)
  proved require @is_sifted(sifted, shortlist, index)
  claim @has_visited(shortlist, old shortlist, 2 * index, 0, capacity)

  var ranks = [Rank(0); leaf_count], nearness = [F32(0); leaf_count]
  @rank_leaves(sifted, index, edit ranks, edit nearness)
  spec ranked = ranks
  proof a_plain_group_has_no_rare_term(self, index)
  loop {
    decreases ranks.count(rank => rank != 0)
    invariant shortlist.is_valid(@inquiry) and shortlist.follows(old shortlist)
    invariant every leaf in 0..leaf_count { ranks[leaf] == 0 or ranks[leaf] == ranked[leaf] }
    invariant every number: Int {
      if @group_of(number) == 2 * index {
        if ranks[@place_of(number) / leaf_size] == 0 {
          @is_dealt_with(shortlist, number)
        } else {
          not shortlist.has(number)
        }
      } else {
        shortlist.has(number) == (old shortlist).has(number)
      }
    }

    best = greatest_of(ranks)
    if best == 0 { return }
    if estimate_of(best) < shortlist.best.threshold {
      proof a_threshold_is_safe(shortlist, @inquiry)
      return
    }

    leaf = index_of(best)
    prove 0 <= leaf < leaf_count and ranks[leaf] == best
    ranks[leaf] = 0
    if @is_worth_opening(shortlist.best.floor, estimate_of(best), index, leaf) {
      @take_items(edit shortlist, sifted, index, leaf, nearness[leaf])
      shortlist.catch_up_if_due(@inquiry)
    }
  }
}

inline fn greatest_of(ranks: [Rank; leaf_count]) -> Rank {
  claim (result == 0 or any rank in ranks { rank == result })
    and every rank in ranks { rank <= result }

  var best: Rank = 0
  for rank in ranks { best = max(best, rank) }
  best
}

// Gives each leaf in reach that has items left a rank, and an estimate of its best distance score.
inline fn Survey.rank_leaves(
  self,
  sifted: Sifted,
  index: Int,
  edit ranks: [Rank; leaf_count],
  edit nearness: [F32; leaf_count],
) {
  proved require every rank in ranks { rank == 0 }
  claim every leaf in 0..leaf_count {
    @is_leaf_ranked(sifted, index, leaf, ranks[leaf], nearness[leaf])
  }

  district = @inquiry.root.districts[index]
  proof every_goal_is_housed(@inquiry)
  for at in 0..leaf_count / row_size {
    invariant every leaf in 0..leaf_count {
      if leaf < at * row_size {
        @is_leaf_ranked(sifted, index, leaf, ranks[leaf], nearness[leaf])
      } else {
        ranks[leaf] == 0
      }
    }

    start = at * row_size
    leaves = u16.wrap(sifted.leaves >> start)
    if leaves == 0 { continue }
    (squares, row) = distances_to(district.extents[start..].first_items(row_size), @inquiry)
    for k in 0..row_size {
      invariant every leaf in 0..leaf_count {
        if leaf < start + k {
          @is_leaf_ranked(sifted, index, leaf, ranks[leaf], nearness[leaf])
        } else {
          ranks[leaf] == 0
        }
      }

      is_in_reach = row[k] >= 0.0
      estimate = if is_in_reach { sifted.text_estimates[start + k] + row[k] } else { 0.0 }
      rank = rank_of(estimate, squares[k], start + k)
      ranks[start + k] = if ((leaves >> k) & 1 == 1) & is_in_reach { rank } else { 0 }
      nearness[start + k] = row[k]
      proof a_leaf_is_ranked(self, sifted, index, start + k, row[k], ranks[start + k])
    }
  }
}

// Puts forward those of the items that are left in a leaf whose terms are good enough.
inline fn Survey.take_items(
  self,
  edit shortlist: Shortlist,
  sifted: Sifted,
  index: Int,
  leaf: Int,
  nearness: F32,
) {
  spec first = leaf * leaf_size
  proved require shortlist.is_valid(@inquiry)
    and @is_untouched(shortlist, 2 * index, first, first + leaf_size)
  proved require has_bit(sifted.leaves, leaf) and @is_sifted(sifted, shortlist, index)
  proved require @is_near_enough(nearness, shortlist, index, first, first + leaf_size)
  claim @has_visited(shortlist, old shortlist, 2 * index, first, first + leaf_size)
  claim identical(shortlist.best, old shortlist.best)

  (texts, ungraded) = texts_in(index, leaf, @inquiry)
  threshold = shortlist.best.threshold
  lanes = sifted.lanes[leaf] & masks.bitmask_x32(lane => texts[lane] + nearness >= threshold)
  prove every number: Int {
    place = @place_of(number)
    if @group_of(number) == 2 * index and first <= place < first + leaf_size {
      has_bit(lanes, place - first) or shortlist.rules_out(@inquiry, number)
    }
  } by {
    if @is_in(number, 2 * index, first, first + leaf_size)
        and @inquiry.goal(number) is some(goal)
        and not shortlist.rules_out(@inquiry, number) {
      a_threshold_is_safe(shortlist, @inquiry)
      a_plain_group_has_no_rare_term(self, index)
      the_parts_are_enough(@inquiry, goal)
      lane = goal.place() - first
      prove @inquiry.number_at(index, leaf * leaf_size + lane) == number
      prove goal.is_met(texts[lane], points_of(@inquiry.leads, goal))
        and goal.is_met(nearness, goal.nearness())
      a_sum_loses_little(texts[lane], nearness, goal.scale())
      prove goal.is_met(texts[lane] + nearness, goal.needed(@inquiry.scorer))
      prove texts[lane] + nearness >= threshold and has_bit(sifted.lanes[leaf], lane)
    }
  }

  for lane in bits_of(lanes) {
    invariant _rest.mask == lanes
    invariant @has_visited(
      shortlist,
      old shortlist,
      2 * index,
      first,
      first + min(_rest.done, leaf_size),
    )

    spec number = @inquiry.number_at(index, first + lane)
    prove lane < leaf_size and sifted.keeps(first + lane)
    prove number == nobody or (@group_of(number) == 2 * index and @place_of(number) == first + lane)
    proof if @inquiry.goal(number) is some(goal) {
      a_plain_group_has_no_rare_term(self, index)
      the_parts_are_enough(@inquiry, goal)
    }

    shortlist.add(@inquiry, Candidate {
      district: u32(index),
      place: u32(leaf * leaf_size + lane),
      text: texts[lane],
      ungraded: ungraded[lane],
    })
  }
}

// For each lane of a leaf, estimates the common terms' part of its score, and the ungraded ones'.
inline fn texts_in(
  index: Int,
  leaf: Int,
  inquiry: Inquiry,
) -> ([F32; leaf_size], [F32; leaf_size]) {
  require 0 <= leaf < leaf_count, 0 <= index < inquiry.root.districts.size
  claim every lane in 0..leaf_size {
    if inquiry.goal(inquiry.number_at(index, leaf * leaf_size + lane)) is some(goal) {
      goal.is_met(result.0[lane], points_of(inquiry.leads, goal))
        and goal.is_met(result.1[lane], points_of(inquiry.ungraded, goal))
    }
  }

  district = inquiry.root.districts[index]
  var texts = [F32(0); leaf_size], ungraded = [F32(0); leaf_size]
  for done, lead in inquiry.leads {
    invariant every lane in 0..leaf_size {
      are_enough_for(texts[lane], ungraded[lane], index, leaf * leaf_size + lane, done, inquiry)
    }

    column = lead.column_in(district)
    (part, having) = (lead.estimate(column.tops[leaf]), column.lanes[leaf])
    ungraded_part = if lead.is_graded() { 0.0 } else { part }
    for lane in 0..leaf_size {
      invariant every each in 0..leaf_size {
        are_enough_for(
          texts[each],
          ungraded[each],
          index,
          leaf * leaf_size + each,
          done + Int(each < lane),
          inquiry,
        )
      }

      has_it = having & (1 << lane) != 0
      prove has_it == lead.is_at(district, leaf * leaf_size + lane)
      proof a_lane_takes_in_a_lead(
        texts[lane],
        ungraded[lane],
        index,
        leaf * leaf_size + lane,
        done,
        inquiry,
      )
      texts[lane] += if has_it { part } else { 0.0 }
      ungraded[lane] += if has_it { ungraded_part } else { 0.0 }
    }
  }

  prove identical(inquiry.leads[..inquiry.leads.size], inquiry.leads)
  (texts, ungraded)
}
