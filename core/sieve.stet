// Rules out most of a district's items by its columns alone, a row of leaves at a time.

part lemmas/sieve

import masks
import ./district { District, Lanes, Place, capacity, leaf_count, leaf_size }
import ./estimate { Row, greater, huge_query, lesser, row_size }
import ./goal { Goal }
import ./inquiry { Inquiry, every_goal_is_housed, the_parts_are_enough }
import ./lead { Lead, points_of }
import ./points {
  a_close_estimate_loses_little, a_higher_estimate_is_worth_more, a_sum_loses_little, is_close,
  points, rounding, whole,
}

// The items that are left.
pub data Sifted {
  // A bit for each leaf that has any. The lists are only filled in for those.
  leaves: u64 = 0,
  lanes: [Lanes; leaf_count] = [0; leaf_count],
  text_estimates: [F32; leaf_count] = [0.0; leaf_count],
}

const all_lanes: Lanes = 0xffff_ffff

// For a row of leaves, each one's sum of parts, and its two greatest.
data Parts { total: Row, first: Row, second: Row }

pub spec fn Sifted.keeps(self, place: Place) -> Bool {
  has_bit(@leaves, place / leaf_size) and has_bit(@lanes[place / leaf_size], place % leaf_size)
}

// Keeps each item whose text estimate, plus `nearness`, could reach the threshold.
internal inline fn Sifted.sift(
  edit self,
  inquiry: Inquiry,
  index: Int,
  nearness: F32,
  threshold: F32,
) {
  proved require threshold <= 0.0 or inquiry.leads.size < huge_query
  claim every number: Int {
    if inquiry.goal(number) is some(goal)
        and goal.index() == index
        and inquiry.has_no_rare_term(goal)
        and goal.is_met(nearness, goal.nearness())
        and goal.reaches(threshold, inquiry.words) {
      @keeps(goal.place())
        and goal.is_met(@text_estimates[goal.place() / leaf_size], points_of(inquiry.leads, goal))
    }
  }

  @sift_district(inquiry.root.districts[index], inquiry.leads, nearness, threshold)
  proof every_goal_is_housed(inquiry)
  prove every number: Int {
    if inquiry.goal(number) is some(goal)
        and goal.index() == index
        and inquiry.has_no_rare_term(goal)
        and goal.is_met(nearness, goal.nearness())
        and goal.reaches(threshold, inquiry.words) {
      passes(inquiry.leads, inquiry.root.districts[index], goal.place(), nearness, threshold)
        and goal.is_met(
          total_of(
            inquiry.leads,
            inquiry.root.districts[index],
            goal.place() / leaf_size,
            inquiry.leads.size,
          ),
          points_of(inquiry.leads, goal),
        )
    }
  } by {
    if inquiry.goal(number) is some(goal) {
      the_parts_are_enough(inquiry, goal)
      a_goal_passes(inquiry.leads, inquiry.root.districts[index], goal, nearness, threshold)
    }
  }
}

inline fn Sifted.sift_district(
  edit self,
  district: District,
  leads: [Lead],
  nearness: F32,
  threshold: F32,
) {
  claim if district.has_an_extent_for_each_leaf() {
    @has_sifted(district.members.size, leads, district, nearness, threshold)
  }

  @leaves = 0
  for row in 0..leaf_count / row_size {
    invariant @has_sifted(
      min(row * row_size, district.extents.size) * leaf_size,
      leads,
      district,
      nearness,
      threshold,
    )

    start = row * row_size
    if start >= district.extents.size { break }
    parts = parts_of(district, leads, start)
    if masks.bitmask_x16(k => parts.total[k] + nearness >= threshold) == 0 { continue }

    kept = lanes_to_keep(district, leads, start, parts, nearness, threshold)
    @record(start, kept, parts.total)
  }

  @trim(district.members.size, district.extents.size)
}

inline fn Sifted.record(edit self, start: Int, kept: [Lanes; row_size], totals: Row) {
  require 0 <= start <= leaf_count - row_size
  claim every leaf in 0..start {
    identical(@text_estimates[leaf], (old @text_estimates)[leaf])
      and @lanes[leaf] == (old @lanes)[leaf]
      and if has_bit(old @leaves, leaf) { has_bit(@leaves, leaf) }
  }

  claim every leaf in start..start + row_size {
    identical(@text_estimates[leaf], totals[leaf - start])
      and @lanes[leaf] == kept[leaf - start]
      and (kept[leaf - start] == 0 or has_bit(@leaves, leaf))
  }

  @lanes[start..start + row_size].copy_from(kept)
  @text_estimates[start..start + row_size].copy_from(totals)
  @leaves |= u64(masks.bitmask_x16(k => kept[k] != 0)) << start
}

// The places past the last item have no terms, which may not have ruled them out.
inline fn Sifted.trim(edit self, size: Size, leaves_in_use: Size) {
  claim every place in 0..min(min(size, leaves_in_use * leaf_size), capacity) {
    if (old self).keeps(place) { @keeps(place) }
  }

  if size < capacity {
    @lanes[size / leaf_size] &= (1 << (size % leaf_size)) - 1
    if leaves_in_use < leaf_count { @leaves &= (1 << leaves_in_use) - 1 }
  }
}

inline fn parts_of(district: District, leads: [Lead], start: Int) -> Parts {
  require 0 <= start <= leaf_count - row_size
  claim result.are_of(leads, district, start, leads.size)

  var total = [F32(0); row_size], first = [F32(0); row_size], second = [F32(0); row_size]
  for done, lead in leads {
    invariant Parts { total, first, second }.are_of(leads, district, start, done)

    tops = lead.column_in(district).tops[start..start + row_size]
    for k in 0..row_size {
      invariant every j in 0..row_size {
        Parts { total, first, second }.has_lane(j, leads, district, start, done + Int(j < k))
      }

      part = lead.estimate(tops[k])
      total[k] += part
      second[k] = greater(second[k], lesser(first[k], part))
      first[k] = greater(first[k], part)
    }
  }

  Parts { total, first, second }
}

inline fn lanes_to_keep(
  district: District,
  leads: [Lead],
  start: Int,
  parts: Parts,
  nearness: F32,
  threshold: F32,
) -> [Lanes; row_size] {
  require 0 <= start <= leaf_count - row_size
  proved require parts.are_of(leads, district, start, leads.size)
  claim every place in start * leaf_size..(start + row_size) * leaf_size {
    if passes(leads, district, place, nearness, threshold) {
      has_bit(result[place / leaf_size - start], place % leaf_size)
    }
  }

  Parts { total, first, second } = parts
  slack = slack_for(leads.size)

  // The items that have every term that they can't do without, and that have 1, 2 and 3 terms.
  var kept = [all_lanes; row_size]
  var one = [Lanes(0); row_size], two = [Lanes(0); row_size], three = [Lanes(0); row_size]
  for done, lead in leads {
    invariant every j in 0..row_size {
      has_those_that_can_pass(kept[j], leads, district, start + j, done, nearness, threshold)
        and are_counted(one[j], two[j], three[j], leads, district, start + j, done)
    }

    column = lead.column_in(district)
    (tops, lanes) = (column.tops[start..start + row_size], column.lanes[start..start + row_size])
    without_it: Lanes = if lead.is_required { 0 } else { all_lanes }
    for k in 0..row_size {
      invariant every j in 0..row_size {
        has_those_that_can_pass(
          kept[j],
          leads,
          district,
          start + j,
          done + Int(j < k),
          nearness,
          threshold,
        ) and are_counted(one[j], two[j], three[j], leads, district, start + j, done + Int(j < k))
      }

      proof {
        one_more_is_counted(one[k], two[k], three[k], leads, district, start + k, done)
        one_more_is_needed(kept[k], leads, district, start + k, done, nearness, threshold)
      }

      is_essential = total[k] * slack - lead.estimate(tops[k]) + nearness < threshold
      kept[k] &= lanes[k] | if is_essential { 0 } else { without_it }
      three[k] |= two[k] & lanes[k]
      two[k] |= one[k] & lanes[k]
      one[k] |= lanes[k]
    }
  }

  for k in 0..row_size {
    invariant every j in 0..k {
      every lane in 0..leaf_size {
        if passes(leads, district, (start + j) * leaf_size + lane, nearness, threshold) {
          has_bit(kept[j], lane)
        }
      }
    }

    kept[k] &= if nearness < threshold { one[k] } else { all_lanes }
    kept[k] &= if first[k] + nearness < threshold { two[k] } else { all_lanes }
    kept[k] &= if first[k] + second[k] + nearness < threshold { three[k] } else { all_lanes }
    kept[k] &= if total[k] + nearness < threshold { 0 } else { all_lanes }
  }

  kept
}

// Taking a large part out of a total leaves the total's rounding error, which this makes up for.
inline fn slack_for(lead_count: Size) -> F32 { 1.0 + 2.0 * F32.epsilon() * F32(lead_count + 1) }

pub inline fn Sifted.leave_out(edit self, place: Place) {
  claim every other: Place {
    @keeps(other) == (other != place and (old self).keeps(other))
  }

  @lanes[place / leaf_size] &= ~(1 << (place % leaf_size))
}

// Leaves out all of a leaf's items but those in these lanes.
pub inline fn Sifted.narrow(edit self, leaf: Int, lanes: Lanes) {
  require 0 <= leaf < leaf_count
  claim every place: Place {
    @keeps(place)
      == ((old self).keeps(place)
        and (place / leaf_size != leaf or has_bit(lanes, place % leaf_size)))
  }

  @lanes[leaf] &= lanes
  @leaves &= ~(u64(@lanes[leaf] == 0) << leaf)
}

pub inline fn Sifted.has_more_than(self, limit: Int) -> Bool {
  var leaves = @leaves, count = 0
  while leaves != 0 and count <= limit {
    count += @lanes[leaves.trailing_zeros()].count_ones()
    leaves &= leaves - 1
  }

  count > limit
}
