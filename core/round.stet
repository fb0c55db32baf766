// Finds the next few results by branch and bound. It opens the most promising branches first, and
// skips each one whose bound is no better than the worst of the hits that it has.
//
// A district has two bounds: one for its items that have a rare term of the query, and one for the
// rest. Each is an estimate. Where that's too close to call, as in a tie, an exact bound decides.

import masks
import sorted/numbers { sort_u64s }
import ./best { Best }
import ./district { Extent, Place, each_bit, leaf_count, leaf_size }
import ./estimate { Row, greater, nothing, row_size }
import ./geometry { Position }
import ./inquiry { Inquiry }
import ./rank { Rank, estimate_of, index_of, rank_of }
import ./rare { RareItems }
import ./root { Root, are_stored }
import ./scoring { Hit, Scorer }
import ./shortlist { Candidate, Shortlist }
import ./sieve { Sifted }
import ./store { Store }

// How many districts ahead a round starts loading columns.
const lookahead = 4

// With no more items than this left in a district, it isn't worth measuring to its leaves.
const few_in_a_district = 32

// What every round of a search starts from. The rows have a place for each district.
pub type Survey {
  inquiry: Inquiry,
  rare: RareItems,
  squared_distances: List<Row> = [],
  nearness: List<Row> = [],
  // The nearness plus the common terms' parts. It isn't at least 0 if a required one is missing.
  estimates: List<Row> = [],
}

pub fn Survey.new(root: Root, store: Store, take scorer: Scorer) -> Survey {
  proved require root.is_valid() and are_stored(root.entries, store)

  inquiry = Inquiry.new(root, store, scorer)
  var survey = Survey { rare: RareItems.new(inquiry), inquiry }
  survey.estimate_districts()
  survey
}

simd fn Survey.estimate_districts(edit self) {
  extents = @inquiry.root.extents
  row_count = extents.size.ceil_div(row_size)
  @squared_distances.reserve(row_count)
  @nearness.reserve(row_count)
  @estimates.reserve(row_count)
  for start in 0..extents.size by row_size {
    squares = squared_distances_of(extents[start..].first_items(row_size), @inquiry.scorer.origin)
    var row = [F32(0); row_size]
    for k in 0..row_size { row[k] = F32(squares[k]) }
    @squared_distances.push(row)

    row = @inquiry.estimator.distance_scores(squares)
    @nearness.push(row)
    for lead in @inquiry.leads {
      tops = lead.district_tops[start..start + row_size]
      if_missing = if lead.is_required { nothing } else { 0.0 }
      for k in 0..row_size {
        row[k] += if tops[k] == 0 { if_missing } else { lead.estimate(tops[k]) }
      }
    }

    @estimates.push(row)
  }

  for index in extents.size..row_count * row_size {
    @estimates[row_count - 1][index % row_size] = nothing
  }
}

inline fn squared_distances_of(extents: [Extent], origin: Position) -> [F64; row_size] {
  require extents.size <= row_size

  var squares = [0.0; row_size]
  for k, extent in extents { squares[k] = extent.area.squared_distance_from(origin) }
  squares
}

// Returns the best `count` hits that rank below `after`, in order, and how many items it scored.
pub simd fn Survey.best_after(self, after: Hit?, count: Size) -> (List<Hit>, Int) {
  if @inquiry.scorer.terms.any(wanted => wanted.is_required and wanted.term is none) {
    return ([], 0)
  }

  // The best district usually gives a floor that spares most of the others from being sorted.
  var shortlist = Shortlist.new(Best.new(after, count, @inquiry.estimator)), sifted = Sifted {}
  first = if @rare.is_any_required { none } else { @best_district() }
  if first is some(index) {
    @open(edit shortlist, edit sifted, index)
    shortlist.catch_up(@inquiry)
  }

  // Each index here is twice a district's, plus one if it stands for the items with a rare term.
  order = @districts_in_order(max(shortlist.best.threshold, 0.0))
  for at in reverse 0..order.size {
    if estimate_of(order[at]) < shortlist.best.threshold { break }
    if at >= lookahead and index_of(order[at - lookahead]) % 2 == 0 {
      later = @inquiry.root.districts[index_of(order[at - lookahead]) / 2]
      for lead in @inquiry.leads { lead.prefetch(later) }
    }

    index = index_of(order[at]) / 2
    if index_of(order[at]) % 2 == 1 {
      @take_rare_items(edit shortlist, index)
    } else if first != index {
      @open(edit shortlist, edit sifted, index)
    }

    shortlist.catch_up_if_due(@inquiry)
  }

  shortlist.finish(@inquiry)
}

inline fn Survey.best_district(self) -> Int? {
  var tops = [F32(0); row_size]
  for row in @estimates {
    for k in 0..row_size { tops[k] = greater(row[k], tops[k]) }
  }

  var top = F32(0), best: Rank = 0
  for each in tops { top = greater(each, top) }
  for at, row in @estimates {
    each_bit(masks.bitmask_x16(k => row[k] == top), k => {
      best = max(best, rank_of(top, @squared_distances[at][k], at * row_size + k))
    })
  }

  if best == 0 { none } else { index_of(best) }
}

// Returns the ranks whose estimates reach the threshold, with the best last.
inline fn Survey.districts_in_order(self, threshold: F32) -> List<Rank> {
  var order = List<Rank>()
  order.reserve(256)
  for at, row in @estimates {
    (squares, start) = (@squared_distances[at], at * row_size)
    if not @rare.is_any_required {
      each_bit(masks.bitmask_x16(k => row[k] >= threshold), k => {
        order.push(rank_of(row[k], squares[k], 2 * (start + k)))
      })
    }

    rare = @rare.best_estimates[start..start + row_size]
    each_bit(masks.bitmask_x16(k => row[k] + rare[k] >= threshold), k => {
      order.push(rank_of(row[k] + rare[k], squares[k], 2 * (start + k) + 1))
    })
  }

  sort_u64s(edit order)
  order
}

inline fn at_district(rows: [Row], index: Int) -> F32 { rows[index / row_size][index % row_size] }

inline fn Survey.take_rare_items(self, edit shortlist: Shortlist, index: Int) {
  (rest, nearness) = (at_district(@estimates, index), at_district(@nearness, index))
  var next = @rare.first_links[index]
  while next != 0 {
    link = @rare.links[next - 1]
    if link.estimate + rest >= shortlist.best.threshold {
      shortlist.add_rare(@inquiry, index, Place(link.place), link.estimate, nearness)
    }

    next = link.next
  }
}

inline fn Survey.leave_out_rare_items(self, edit sifted: Sifted, index: Int) {
  var next = @rare.first_links[index]
  while next != 0 {
    link = @rare.links[next - 1]
    sifted.leave_out(Place(link.place))
    next = link.next
  }
}

// Says whether a branch's items that have no rare term may include one that's above the floor.
inline fn Survey.is_worth_opening(self, floor: Hit, estimate: F32, index: Int, leaf: Int?) -> Bool {
  @inquiry.estimator.is_well_above(estimate, floor.score)
    or @inquiry.bound_for(index, leaf).ranks_above(floor)
}

// Looks among a district's items that have no rare term.
simd fn Survey.open(self, edit shortlist: Shortlist, edit sifted: Sifted, index: Int) {
  (estimate, nearness) = (at_district(@estimates, index), at_district(@nearness, index))
  if not @is_worth_opening(shortlist.best.floor, estimate, index, none) { return }

  sifted.sift(@inquiry, index, nearness, shortlist.best.threshold)
  if sifted.leaves == 0 { return }
  @leave_out_rare_items(edit sifted, index)

  if sifted.has_more_than(few_in_a_district) {
    @open_best_leaves(edit shortlist, sifted, index)
  } else {
    each_bit(sifted.leaves, leaf => {
      @take_items(edit shortlist, index, leaf, sifted.lanes[leaf], nearness)
    })
  }
}

simd fn Survey.open_best_leaves(self, edit shortlist: Shortlist, sifted: Sifted, index: Int) {
  district = @inquiry.root.districts[index]
  var ranks = [Rank(0); leaf_count], nearness = [F32(0); leaf_count]
  for start in 0..district.extents.size by row_size {
    leaves = u16.wrap(sifted.leaves >> start)
    if leaves == 0 { continue }
    squares =
      squared_distances_of(district.extents[start..].first_items(row_size), @inquiry.scorer.origin)
    row = @inquiry.estimator.distance_scores(squares)
    nearness[start..start + row_size].copy_from(row)
    for k in 0..row_size {
      rank = rank_of(sifted.text_estimates[start + k] + row[k], F32(squares[k]), start + k)
      ranks[start + k] = if (leaves >> k) & 1 == 1 { rank } else { 0 }
    }
  }

  loop {
    var best: Rank = 0
    for rank in ranks { best = max(best, rank) }
    if best == 0 or estimate_of(best) < shortlist.best.threshold { return }
    leaf = index_of(best)
    ranks[leaf] = 0
    if @is_worth_opening(shortlist.best.floor, estimate_of(best), index, leaf) {
      @take_items(edit shortlist, index, leaf, sifted.lanes[leaf], nearness[leaf])
      shortlist.catch_up_if_due(@inquiry)
    }
  }
}

// Puts forward those of some items in a leaf whose terms are good enough.
inline fn Survey.take_items(
  self,
  edit shortlist: Shortlist,
  index: Int,
  leaf: Int,
  lanes: u32,
  nearness: F32,
) {
  district = @inquiry.root.districts[index]
  var texts = [F32(0); leaf_size], ungraded = [F32(0); leaf_size]
  for lead in @inquiry.leads {
    column = lead.column_in(district)
    (part, having) = (lead.estimate(column.tops[leaf]), column.lanes[leaf])
    ungraded_part = if lead.is_graded() { 0.0 } else { part }
    for lane in 0..leaf_size {
      has_it = having & (1 << lane) != 0
      texts[lane] += if has_it { part } else { 0.0 }
      ungraded[lane] += if has_it { ungraded_part } else { 0.0 }
    }
  }

  threshold = shortlist.best.threshold
  each_bit(lanes & masks.bitmask_x32(lane => texts[lane] + nearness >= threshold), lane => {
    shortlist.add(district, Candidate {
      district: u32(index),
      place: u32(leaf * leaf_size + lane),
      text: texts[lane],
      ungraded: ungraded[lane],
    })
  })
}
