// Rules out most of a district's items by its columns alone, a row of leaves at a time.

import masks
import ./district { District, Lanes, Place, capacity, leaf_count, leaf_size }
import ./estimate { greater, lesser, row_size }
import ./lead { Lead }

// The items that are left.
pub data Sifted {
  // A bit for each leaf that has any. The lists are only filled in for those.
  leaves: u64 = 0,
  lanes: [Lanes; leaf_count] = [0; leaf_count],
  text_estimates: [F32; leaf_count] = [0.0; leaf_count],
}

const all_lanes: Lanes = 0xffff_ffff

// Keeps each item whose text estimate, plus `nearness`, could reach the threshold.
pub inline fn Sifted.sift(
  edit self,
  district: District,
  leads: [Lead],
  nearness: F32,
  threshold: F32,
) {
  // Taking a large part out of a total leaves the total's rounding error, which this makes up for.
  slack = 1.0 + 2.0 * F32.epsilon() * F32(leads.size + 1)
  @leaves = 0
  for start in 0..leaf_count by row_size {
    if start >= district.extents.size { break }

    // Each leaf's sum of parts, and its two greatest.
    var total = [F32(0); row_size], first = [F32(0); row_size], second = [F32(0); row_size]
    for lead in leads {
      tops = lead.column_in(district).tops[start..start + row_size]
      for k in 0..row_size {
        part = lead.estimate(tops[k])
        total[k] += part
        second[k] = greater(second[k], lesser(first[k], part))
        first[k] = greater(first[k], part)
      }
    }

    if masks.bitmask_x16(k => total[k] + nearness >= threshold) == 0 { continue }

    // The items that have every term that they can't do without, and that have 1, 2 and 3 terms.
    var kept = [all_lanes; row_size]
    var one = [Lanes(0); row_size], two = [Lanes(0); row_size], three = [Lanes(0); row_size]
    for lead in leads {
      column = lead.column_in(district)
      (tops, lanes) = (column.tops[start..start + row_size], column.lanes[start..start + row_size])
      without_it: Lanes = if lead.is_required { 0 } else { all_lanes }
      for k in 0..row_size {
        is_essential = total[k] * slack - lead.estimate(tops[k]) + nearness < threshold
        kept[k] &= lanes[k] | if is_essential { 0 } else { without_it }
        three[k] |= two[k] & lanes[k]
        two[k] |= one[k] & lanes[k]
        one[k] |= lanes[k]
      }
    }

    for k in 0..row_size {
      kept[k] &= if nearness < threshold { one[k] } else { all_lanes }
      kept[k] &= if first[k] + nearness < threshold { two[k] } else { all_lanes }
      kept[k] &= if first[k] + second[k] + nearness < threshold { three[k] } else { all_lanes }
      kept[k] &= if total[k] + nearness < threshold { 0 } else { all_lanes }
    }

    @lanes[start..start + row_size].copy_from(kept)
    @text_estimates[start..start + row_size].copy_from(total)
    @leaves |= u64(masks.bitmask_x16(k => kept[k] != 0)) << start
  }

  // The places past the last item have no terms, which may not have ruled them out.
  size = district.members.size
  if size < capacity {
    @lanes[size / leaf_size] &= (1 << (size % leaf_size)) - 1
    if district.extents.size < leaf_count { @leaves &= (1 << district.extents.size) - 1 }
  }
}

pub inline fn Sifted.leave_out(edit self, place: Place) {
  @lanes[place / leaf_size] &= ~(1 << (place % leaf_size))
}

pub inline fn Sifted.has_more_than(self, limit: Int) -> Bool {
  var leaves = @leaves, count = 0
  while leaves != 0 and count <= limit {
    count += @lanes[leaves.trailing_zeros()].count_ones()
    leaves &= leaves - 1
  }

  count > limit
}
