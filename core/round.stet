// Finds the next few results by branch and bound. It opens the most promising branches first, and
// skips each one whose bound is no better than the worst of the hits that it has.
//
// Estimates rule out most branches. Where one is too close to call, as in a tie, the exact bound
// decides. That goes through the same operations as a score, in the same order, and each keeps the
// order of its arguments as it rounds. So it needs no margin for error.

import masks
import sorted/numbers { sort_u64s }
import ./district { District, Extent, Lanes, Member, Place, leaf_count, leaf_size, nobody }
import ./entry { Entry, Weights }
import ./estimate { Estimator, Row, row_size }
import ./geometry { Position }
import ./lead { Lead }
import ./level { Level }
import ./root { Root }
import ./scoring { Hit, Scorer }
import ./sieve { Sifted }
import ./store { Store }

// How many districts ahead a round starts loading columns.
const lookahead = 4

// With no more candidates than this in a district, it isn't worth ranking their leaves.
const few_candidates = 12

// Candidates are scored once this many are waiting, so that their cache misses overlap.
const batch_size = 16

// What every round of a search starts from.
pub type Survey {
  root: read Root,
  store: read Store,
  scorer: Scorer,
  estimator: Estimator,
  leads: List<Lead>,
  // By district: the estimate of its best score, and of its best distance score.
  estimates: List<F32> = [],
  nearness: List<F32> = [],
  squared_distances: List<F32> = [],
}

// An item that the estimates couldn't rule out.
data Candidate { district: u32, place: u32, text_estimate: F32 }

type Round {
  after: Hit?,
  count: Size,
  // The worst is on top.
  best: Heap<Hit> = Heap(),
  // Only what ranks above this can be among the best, and its estimate is at least `threshold`.
  floor: Hit = Hit { id: 0, score: -1.0, text_score: 0.0, distance_score: 0.0, distance: 0.0 },
  threshold: F32 = -1.0,
  sifted: Sifted = Sifted {},
  candidates: List<Candidate> = [],
  members: List<Member> = [],
  scored: Int = 0,
}

pub fn Survey.new(root: Root, store: Store, take scorer: Scorer) -> Survey {
  leads = scorer.terms.filter_map(wanted => Lead.new(root, wanted, try wanted.term))
  var survey = Survey { root, store, estimator: Estimator.new(scorer), scorer, leads }
  survey.estimate_districts()
  survey
}

simd fn Survey.estimate_districts(edit self) {
  extents = @root.extents
  var nearness = List<F32>(), squared_distances = List<F32>()
  nearness.reserve(extents.size + row_size)
  squared_distances.reserve(extents.size + row_size)
  for start in 0..extents.size by row_size {
    squares = squared_distances_of(extents[start..].first_items(row_size), @scorer.origin)
    nearness.extend(@estimator.distance_scores(squares))
    for square in squares { squared_distances.push(F32(square)) }
  }

  var estimates = copy nearness[..extents.size]
  for lead in @leads {
    tops = lead.district_tops(@root)[..estimates.size]
    if_missing = if lead.is_required { -F32.infinity() } else { 0.0 }
    for index in 0..estimates.size {
      estimates[index] += if tops[index] == 0 { if_missing } else { lead.estimate(tops[index]) }
    }
  }

  (@estimates, @nearness, @squared_distances) = (estimates, nearness, squared_distances)
}

inline fn squared_distances_of(extents: [Extent], origin: Position) -> [F64; row_size] {
  require extents.size <= row_size

  var squares = [0.0; row_size]
  for k, extent in extents { squares[k] = extent.area.squared_distance_from(origin) }
  squares
}

// Returns the best `count` hits that rank below `after`, in order, and how many items it scored.
pub simd fn Survey.best_after(edit self, after: Hit?, count: Size) -> (List<Hit>, Int) {
  if @scorer.terms.any(wanted => wanted.is_required and wanted.term is none) { return ([], 0) }

  var round = Round { after, count }
  var order = List<u64>()
  for index in 0..@estimates.size {
    if @estimates[index] >= 0.0 {
      order.push(rank_of(@estimates[index], @squared_distances[index], index))
    }
  }

  // The best district usually gives a floor that spares most of the others from being sorted.
  if order.max() is some(first) {
    @open(edit round, index_of(first))
    @score_candidates(edit round)
    order.retain(rank => rank != first and @estimates[index_of(rank)] >= round.threshold)
    sort_u64s(edit order)
  }

  for at in reverse 0..order.size {
    if at >= lookahead {
      for lead in @leads {
        lead.prefetch(@root.districts[index_of(order[at - lookahead])])
      }
    }

    if @estimates[index_of(order[at])] < round.threshold { break }
    @open(edit round, index_of(order[at]))
  }

  @score_candidates(edit round)
  round.members.extend(@root.arrivals)
  @score_members(edit round)

  var hits = round.best.into_list()
  hits.sort_with((a, b) => a.ranks_above(b))
  (hits, round.scored)
}

const index_bits = 22

// Packs a branch's index with its estimate. Of two, the more promising is greater.
inline fn rank_of(estimate: F32, squared_distance: F32, index: Int) -> u64 {
  remoteness = (u64(squared_distance.bits() >> 20) << index_bits) | u64(index)
  (u64(estimate.bits()) << 33) | (remoteness ^ ((1 << 33) - 1))
}

inline fn index_of(rank: u64) -> Int { Int(~rank & ((1 << index_bits) - 1)) }

// Says whether a branch, given its estimate and its summary, may hold something above the floor.
inline fn Survey.is_worth_opening(
  self,
  floor: Hit,
  estimate: F32,
  extent: Extent,
  top_of: fn(Lead) -> Level,
) -> Bool {
  if @estimator.is_well_above(estimate, floor.score) { return true }

  var text_score = 0.0
  for lead in @leads { text_score += lead.bound(top_of(lead)) }
  distance = extent.area.distance_from(@scorer.origin)
  distance_score = @scorer.distance_score(distance)
  score = text_score + distance_score
  Hit { id: extent.least_id, score, text_score, distance_score, distance }.ranks_above(floor)
}

simd fn Survey.open(edit self, edit round: Round, index: Int) {
  extent = @root.extents[index]
  if not @is_worth_opening(
    round.floor,
    @estimates[index],
    extent,
    lead => lead.district_tops(@root)[index],
  ) {
    return
  }

  for edit lead in @leads { lead.enter(index) }
  district = @root.districts[index]
  round.sifted.sift(district, @leads, @nearness[index], round.threshold)

  var leaves = round.sifted.leaves, count = 0
  while leaves != 0 and count <= few_candidates {
    count += round.sifted.lanes[leaves.trailing_zeros()].count_ones()
    leaves &= leaves - 1
  }

  if count > few_candidates {
    @open_best_leaves(edit round, index)
  } else {
    @take_sifted(edit round, index)
  }

  if round.candidates.size >= batch_size { @score_candidates(edit round) }
}

inline fn Survey.take_sifted(self, edit round: Round, index: Int) {
  district = @root.districts[index]
  var leaves = round.sifted.leaves
  while leaves != 0 {
    leaf = leaves.trailing_zeros()
    var lanes = round.sifted.lanes[leaf] & district.lanes_in_use(leaf)
    while lanes != 0 {
      lane = lanes.trailing_zeros()
      var text_estimate = F32(0)
      for lead in @leads {
        column = lead.column_in(district)
        text_estimate += lead.estimate(column.tops[leaf] * Level((column.lanes[leaf] >> lane) & 1))
      }

      if text_estimate + @nearness[index] >= round.threshold {
        round.add_candidate(district, index, leaf * leaf_size + lane, text_estimate)
      }

      lanes &= lanes - 1
    }

    leaves &= leaves - 1
  }
}

simd fn Survey.open_best_leaves(self, edit round: Round, index: Int) {
  district = @root.districts[index]
  var ranks = [u64(0); leaf_count], estimates = [F32(0); leaf_count]
  for start in 0..district.extents.size by row_size {
    leaves = u16.wrap(round.sifted.leaves >> start)
    if leaves == 0 { continue }
    squares = squared_distances_of(district.extents[start..].first_items(row_size), @scorer.origin)
    nearness = @estimator.distance_scores(squares)
    for k in 0..row_size {
      estimate = round.sifted.text_estimates[start + k] + nearness[k]
      estimates[start + k] = estimate
      rank = rank_of(estimate, F32(squares[k]), start + k)
      ranks[start + k] = if (leaves >> k) & 1 == 1 { rank } else { 0 }
    }
  }

  loop {
    var best: u64 = 0
    for rank in ranks { best = max(best, rank) }
    if best == 0 { return }
    leaf = index_of(best)
    if estimates[leaf] < round.threshold { return }
    ranks[leaf] = 0
    if @is_worth_opening(
      round.floor,
      estimates[leaf],
      district.extents[leaf],
      lead => lead.column_in(district).tops[leaf],
    ) {
      @open_leaf(edit round, index, leaf)
      if round.candidates.size >= batch_size { @score_candidates(edit round) }
    }
  }
}

inline fn Survey.open_leaf(self, edit round: Round, index: Int, leaf: Int) {
  district = @root.districts[index]
  sifted = round.sifted.lanes[leaf] & district.lanes_in_use(leaf)
  for start in 0..leaf_size by row_size {
    wanted = u16.wrap(sifted >> start)
    if wanted == 0 { continue }

    var texts = [F32(0); row_size], squares = [0.0; row_size]
    for lead in @leads {
      column = lead.column_in(district)
      (part, lanes) = (lead.estimate(column.tops[leaf]), column.lanes[leaf] >> start)
      for k in 0..row_size {
        texts[k] += if (lanes >> k) & 1 == 1 { part } else { 0.0 }
      }
    }

    first = leaf * leaf_size + start
    for k, position in district.positions[first..].first_items(row_size) {
      squares[k] = position.squared_distance_from(@scorer.origin)
    }

    nearness = @estimator.distance_scores(squares)
    var left = wanted & masks.bitmask_x16(k => texts[k] + nearness[k] >= round.threshold)
    while left != 0 {
      round.add_candidate(
        district,
        index,
        first + left.trailing_zeros(),
        texts[left.trailing_zeros()],
      )
      left &= left - 1
    }
  }
}

inline fn Round.add_candidate(
  edit self,
  district: District,
  index: Int,
  place: Int,
  text_estimate: F32,
) {
  district.positions.prefetch(place)
  district.numbers.prefetch(place)
  @candidates.push(Candidate { district: u32(index), place: u32(place), text_estimate })
}

simd fn Survey.score_candidates(self, edit round: Round) {
  for start in 0..round.candidates.size by row_size {
    batch = round.candidates[start..].first_items(row_size)
    var squares = [0.0; row_size]
    for k, each in batch {
      position = @root.districts[each.district].positions[each.place]
      squares[k] = position.squared_distance_from(@scorer.origin)
    }

    nearness = @estimator.distance_scores(squares)
    for k, each in batch {
      district = @root.districts[each.district]
      number = district.numbers[each.place]
      if number != nobody and each.text_estimate + nearness[k] >= round.threshold {
        @store.prefetch_record(number)
        round.members.push(Member { position: district.positions[each.place], number })
      }
    }
  }

  round.candidates.clear()
  @score_members(edit round)
}

simd fn Survey.score_members(self, edit round: Round) {
  for member in round.members { @store.prefetch_terms(member.number) }
  for at in 0..round.members.size {
    Member { position, number } = round.members[at]
    weights = Weights { terms: @store.terms_of(number), values: @store.weights_of(number) }
    if @scorer.hit(Entry { id: @store.id_of(number), position, weights }) is some(hit) {
      round.offer(hit)
    }
  }

  round.scored += round.members.size
  round.members.clear()
  round.threshold = @estimator.threshold_for(round.floor.score)
}

fn is_worse(a: Hit, b: Hit) -> Bool { b.ranks_above(a) }

inline fn Round.offer(edit self, hit: Hit) {
  if not hit.ranks_above(@floor) { return }
  if @after is some(last) and not last.ranks_above(hit) { return }

  if @best.size < @count { @best.push(hit, is_worse) } else { @best.replace_first(hit, is_worse) }
  if @best.size == @count { @floor = @best.peek() else panic("the count isn't 0") }
}
