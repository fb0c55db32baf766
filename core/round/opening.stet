// Looks inside one group, and puts forward the items that could be among the best. Those with a
// rare term are already listed. The rest are found by sifting the district and opening its leaves.

part of round

// With no more items than this left in a district, it isn't worth measuring to its leaves.
const few_in_a_district = 32

inline fn Survey.take_rare_items(self, edit shortlist: Shortlist, index: Int) {
  require 0 <= index < @inquiry.root.districts.size
  proved require shortlist.is_valid(@inquiry)
    and @is_untouched(shortlist, Group.rare(index), 0, capacity)
  claim @has_visited(shortlist, old shortlist, Group.rare(index), 0, capacity)

  if @cap is some(cap)
      and not cap.bound_with_rare_terms(@inquiry, index).ranks_above(shortlist.best.floor) {
    return
  }

  (rest, nearness) = (at_district(@estimates, index), at_district(@nearness, index))
  proof a_threshold_is_safe(shortlist, @inquiry)
  var next = @rare.first_links[index]
  while next != 0 {
    decreases next
    invariant shortlist.is_valid(@inquiry) and @is_in_chain(next, index)
    invariant every number: Int {
      if (old shortlist).has(number) { shortlist.has(number) }
    }

    invariant every number: Int {
      not shortlist.has(number) or (old shortlist).has(number) or any k in next..@rare.links.size {
        @rare.numbers[k] == number and @group_of(number) == Group.rare(index)
      }
    }

    invariant every k in next..@rare.links.size {
      home_of(@rare.numbers[k], @inquiry.root) != index
        or @is_dealt_with(shortlist, @rare.numbers[k])
    }

    link = @rare.links[next - 1]
    proof a_link_is_high_enough(self, next - 1, index)
    if link.estimate + rest >= shortlist.best.threshold and @may_qualify(index, Place(link.place)) {
      shortlist.add_rare(@inquiry, index, Place(link.place), link.estimate, nearness)
    }

    next = link.next
  }
}

// Says whether the item in this place may meet every quota.
inline fn Survey.may_qualify(self, index: Int, place: Place) -> Bool {
  spec number = @inquiry.number_at(index, place)
  claim result or @inquiry.goal(number) is none

  for quota in @quotas {
    if @inquiry.is_quicker_to_score(index, place, quota.lead_count) { continue }
    proof a_goal_meets_its_quota(quota, @inquiry, number)
    if not quota.admits(@inquiry.root.districts[index], place) { return false }
  }

  true
}

inline fn Survey.leave_out_rare_items(self, edit sifted: Sifted, index: Int) {
  proved require 0 <= index < @inquiry.root.districts.size
  claim every place: Place {
    sifted.keeps(place) == ((old sifted).keeps(place) and not @has_rare_at(index, place, 0))
  }

  var next = @rare.first_links[index]
  while next != 0 {
    decreases next
    invariant @is_in_chain(next, index)
    invariant every place: Place {
      sifted.keeps(place) == ((old sifted).keeps(place) and not @has_rare_at(index, place, next))
    }

    link = @rare.links[next - 1]
    sifted.leave_out(Place(link.place))
    next = link.next
  }
}

// Says whether a branch's items that have no rare term may include one that's above the floor.
inline fn Survey.is_worth_opening(self, floor: Hit, estimate: F32, index: Int, leaf: Int?) -> Bool {
  proved require floor.score >= -1.0 and floor.distance >= 0.0
  claim result or every number: Int {
    if @inquiry.goal(number) is some(goal)
        and goal.is_in(index, leaf)
        and @inquiry.has_no_rare_term(goal) {
      floor.is_no_worse_than(goal.hit)
    }
  }

  if @cap is some(cap) {
    return cap.bound_for(@inquiry, index, leaf).ranks_above(floor)
  }

  @inquiry.estimator.is_well_above(estimate, floor.score)
    or @inquiry.bound_for(index, leaf).ranks_above(floor)
}

// Looks among a district's items that have no rare term.
simd fn Survey.open(self, edit shortlist: Shortlist, edit sifted: Sifted, index: Int) {
  require 0 <= index < @inquiry.root.districts.size
  proved require shortlist.is_valid(@inquiry)
    and @is_untouched(shortlist, Group.plain(index), 0, capacity)
  claim @has_visited(shortlist, old shortlist, Group.plain(index), 0, capacity)

  (estimate, nearness) = (at_district(@estimates, index), at_district(@nearness, index))
  proof {
    a_threshold_is_safe(shortlist, @inquiry)
    a_plain_group_has_no_rare_term(self, index)
  }

  if not @is_worth_opening(shortlist.best.floor, estimate, index, none) { return }

  sifted.sift(@inquiry, index, nearness, shortlist.best.threshold)
  if not @quotas.is_empty() { @hold_to_quotas(edit sifted, index) }
  if sifted.leaves == 0 { return }
  @leave_out_rare_items(edit sifted, index)

  if sifted.has_more_than(few_in_a_district) {
    @open_best_leaves(edit shortlist, sifted, index)
  } else {
    @open_every_leaf(edit shortlist, sifted, index, nearness)
  }
}

// Leaves out the items whose common terms fall short of a quota.
simd fn Survey.hold_to_quotas(self, edit sifted: Sifted, index: Int) {
  claim identical(sifted.text_estimates, old sifted.text_estimates)
  claim @keeps_every_goal(sifted, old sifted, index)

  district = @inquiry.root.districts[index]
  for quota in @quotas {
    invariant @keeps_every_goal(sifted, old sifted, index)

    // A result that has no rare term meets the quota by its common ones, so its lane is kept.
    prove every number: Int {
      if @inquiry.goal(number) is some(goal)
          and goal.index() == index
          and @inquiry.has_no_rare_term(goal) {
        quota.is_met_at(district, goal.place())
      }
    } by {
      a_goal_meets_its_quota(quota, @inquiry, number)
    }

    for leaf in bits_of(sifted.leaves) { sifted.narrow(leaf, quota.lanes_in(district, leaf)) }
  }
}

inline fn Survey.open_every_leaf(
  self,
  edit shortlist: Shortlist,
  sifted: Sifted,
  index: Int,
  nearness: F32,
) {
  proved require shortlist.is_valid(@inquiry)
    and @is_untouched(shortlist, Group.plain(index), 0, capacity)
  proved require @is_sifted(sifted, shortlist, index)
    and @is_near_enough(nearness, shortlist, index, 0, capacity)
  claim @has_visited(shortlist, old shortlist, Group.plain(index), 0, capacity)

  for leaf in bits_of(sifted.leaves) {
    invariant @has_visited(shortlist, old shortlist, Group.plain(index), 0, _rest.done * leaf_size)

    @take_items(edit shortlist, sifted, index, leaf, nearness)
  }
}

simd fn Survey.open_best_leaves(self, edit shortlist: Shortlist, sifted: Sifted, index: Int) {
  proved require shortlist.is_valid(@inquiry)
    and @is_untouched(shortlist, Group.plain(index), 0, capacity)
  proved require @is_sifted(sifted, shortlist, index)
  claim @has_visited(shortlist, old shortlist, Group.plain(index), 0, capacity)

  var ranks = [Rank(0); leaf_count], nearness = [F32(0); leaf_count]
  @rank_leaves(sifted, index, edit ranks, edit nearness)
  spec ranked = ranks
  proof a_plain_group_has_no_rare_term(self, index)
  loop {
    decreases ranks.count(rank => rank != 0)
    invariant shortlist.is_valid(@inquiry) and shortlist.follows(old shortlist)
    invariant every leaf in 0..leaf_count { ranks[leaf] == 0 or ranks[leaf] == ranked[leaf] }
    invariant every number: Int {
      if @group_of(number) == Group.plain(index) {
        if ranks[@place_of(number) / leaf_size] == 0 {
          @is_dealt_with(shortlist, number)
        } else {
          not shortlist.has(number)
        }
      } else {
        shortlist.has(number) == (old shortlist).has(number)
      }
    }

    best = greatest_of(ranks)
    if best == 0 { return }
    if estimate_of(best) < shortlist.best.threshold {
      proof a_threshold_is_safe(shortlist, @inquiry)
      return
    }

    leaf = index_of(best)
    prove 0 <= leaf < leaf_count and ranks[leaf] == best
    ranks[leaf] = 0
    if @is_worth_opening(shortlist.best.floor, estimate_of(best), index, leaf) {
      @take_items(edit shortlist, sifted, index, leaf, nearness[leaf])
      shortlist.catch_up_if_due(@inquiry)
    }
  }
}

inline fn greatest_of(ranks: [Rank; leaf_count]) -> Rank {
  claim (result == 0 or any rank in ranks { rank == result })
    and every rank in ranks { rank <= result }

  var best: Rank = 0
  for rank in ranks { best = max(best, rank) }
  best
}

// Gives each leaf in reach that has items left a rank, and an estimate of its best distance score.
inline fn Survey.rank_leaves(
  self,
  sifted: Sifted,
  index: Int,
  edit ranks: [Rank; leaf_count],
  edit nearness: [F32; leaf_count],
) {
  proved require every rank in ranks { rank == 0 }
  claim every leaf in 0..leaf_count {
    @is_leaf_ranked(sifted, index, leaf, ranks[leaf], nearness[leaf])
  }

  district = @inquiry.root.districts[index]
  proof every_goal_is_housed(@inquiry)
  for at in 0..leaf_count / row_size {
    invariant every leaf in 0..leaf_count {
      if leaf < at * row_size {
        @is_leaf_ranked(sifted, index, leaf, ranks[leaf], nearness[leaf])
      } else {
        ranks[leaf] == 0
      }
    }

    start = at * row_size
    leaves = u16.wrap(sifted.leaves >> start)
    if leaves == 0 { continue }
    (squares, row) = distances_to(district.extents[start..].first_items(row_size), @inquiry)
    for k in 0..row_size {
      invariant every leaf in 0..leaf_count {
        if leaf < start + k {
          @is_leaf_ranked(sifted, index, leaf, ranks[leaf], nearness[leaf])
        } else {
          ranks[leaf] == 0
        }
      }

      is_in_reach = row[k] >= 0.0
      estimate = if is_in_reach { sifted.text_estimates[start + k] + row[k] } else { 0.0 }
      rank = rank_of(estimate, squares[k], start + k)
      ranks[start + k] = if ((leaves >> k) & 1 == 1) & is_in_reach { rank } else { 0 }
      nearness[start + k] = row[k]
      proof a_leaf_is_ranked(self, sifted, index, start + k, row[k], ranks[start + k])
    }
  }
}

// Puts forward those of the items that are left in a leaf whose terms are good enough.
inline fn Survey.take_items(
  self,
  edit shortlist: Shortlist,
  sifted: Sifted,
  index: Int,
  leaf: Int,
  nearness: F32,
) {
  spec first = leaf * leaf_size
  proved require shortlist.is_valid(@inquiry)
    and @is_untouched(shortlist, Group.plain(index), first, first + leaf_size)
  proved require has_bit(sifted.leaves, leaf) and @is_sifted(sifted, shortlist, index)
  proved require @is_near_enough(nearness, shortlist, index, first, first + leaf_size)
  claim @has_visited(shortlist, old shortlist, Group.plain(index), first, first + leaf_size)
  claim identical(shortlist.best, old shortlist.best)

  (texts, ungraded) = texts_in(index, leaf, @inquiry)
  threshold = shortlist.best.threshold
  lanes = sifted.lanes[leaf] & masks.bitmask_x32(lane => texts[lane] + nearness >= threshold)
  prove every number: Int {
    place = @place_of(number)
    if @group_of(number) == Group.plain(index) and first <= place < first + leaf_size {
      has_bit(lanes, place - first) or shortlist.rules_out(@inquiry, number)
    }
  } by {
    if @is_in(number, Group.plain(index), first, first + leaf_size)
        and @inquiry.goal(number) is some(goal)
        and not shortlist.rules_out(@inquiry, number) {
      a_threshold_is_safe(shortlist, @inquiry)
      a_plain_group_has_no_rare_term(self, index)
      the_parts_are_enough(@inquiry, goal)
      lane = goal.place() - first
      prove @inquiry.number_at(index, leaf * leaf_size + lane) == number
      prove goal.is_met(texts[lane], points_of(@inquiry.leads, goal))
        and goal.is_met(nearness, goal.nearness())
      a_sum_loses_little(texts[lane], nearness, goal.scale())
      prove goal.is_met(texts[lane] + nearness, goal.needed(@inquiry.words))
      prove texts[lane] + nearness >= threshold and has_bit(sifted.lanes[leaf], lane)
    }
  }

  for lane in bits_of(lanes) {
    invariant _rest.mask == lanes
    invariant @has_visited(
      shortlist,
      old shortlist,
      Group.plain(index),
      first,
      first + min(_rest.done, leaf_size),
    )

    spec number = @inquiry.number_at(index, first + lane)
    prove lane < leaf_size and sifted.keeps(first + lane)
    prove number == nobody
      or (@group_of(number) == Group.plain(index) and @place_of(number) == first + lane)
    proof if @inquiry.goal(number) is some(goal) {
      a_plain_group_has_no_rare_term(self, index)
      the_parts_are_enough(@inquiry, goal)
    }

    shortlist.add(@inquiry, Candidate {
      district: u32(index),
      place: u32(leaf * leaf_size + lane),
      text: texts[lane],
      ungraded: ungraded[lane],
    })
  }
}

// For each lane of a leaf, estimates the common terms' part of its score, and the ungraded ones'.
inline fn texts_in(
  index: Int,
  leaf: Int,
  inquiry: Inquiry,
) -> ([F32; leaf_size], [F32; leaf_size]) {
  require 0 <= leaf < leaf_count, 0 <= index < inquiry.root.districts.size
  claim every lane in 0..leaf_size {
    if inquiry.goal(inquiry.number_at(index, leaf * leaf_size + lane)) is some(goal) {
      goal.is_met(result.0[lane], points_of(inquiry.leads, goal))
        and goal.is_met(result.1[lane], points_of(inquiry.ungraded, goal))
    }
  }

  district = inquiry.root.districts[index]
  var texts = [F32(0); leaf_size], ungraded = [F32(0); leaf_size]
  for done, lead in inquiry.leads {
    invariant every lane in 0..leaf_size {
      are_enough_for(texts[lane], ungraded[lane], index, leaf * leaf_size + lane, done, inquiry)
    }

    column = lead.column_in(district)
    (part, having) = (lead.estimate(column.tops[leaf]), column.lanes[leaf])
    ungraded_part = if lead.is_graded() { 0.0 } else { part }
    for lane in 0..leaf_size {
      invariant every each in 0..leaf_size {
        are_enough_for(
          texts[each],
          ungraded[each],
          index,
          leaf * leaf_size + each,
          done + Int(each < lane),
          inquiry,
        )
      }

      has_it = having & (1 << lane) != 0
      prove has_it == lead.is_at(district, leaf * leaf_size + lane)
      proof a_lane_takes_in_a_lead(
        texts[lane],
        ungraded[lane],
        index,
        leaf * leaf_size + lane,
        done,
        inquiry,
      )
      texts[lane] += if has_it { part } else { 0.0 }
      ungraded[lane] += if has_it { ungraded_part } else { 0.0 }
    }
  }

  prove identical(inquiry.leads[..inquiry.leads.size], inquiry.leads)
  (texts, ungraded)
}
