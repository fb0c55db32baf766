// Scores the items that a round puts forward. They wait in queues, so that their
// cache misses overlap, and each queue's test spares some of them from the next.

part lemmas/shortlist

import masks
import ./best { Best }
import ./district { Place, bits_of, leaf_size, nobody }
import ./estimate { Row, a_huge_query_has_no_threshold, huge_query, lesser, row_size }
import ./geometry { Area, Position, a_position_is_no_further }
import ./goal { what_beats_the_floor_reaches_its_threshold }
import ./inquiry {
  Inquiry, a_goal_is_in_reach, a_square_is_near_enough, each_goal_has_its_own_id,
  every_goal_is_housed, the_best_nearness_is_enough, the_parts_are_enough,
}
import ./lead { points_of }
import ./points { a_sum_loses_little, every_sum_loses_little, the_ends_of_the_scale }
import ./root { nowhere }
import ./scoring { Hit, is_among }
import ./store { Number }

// An item, with estimates of its text score, and of the part of that which no grade tells of.
pub data Candidate { district: u32, place: u32, text: F32, ungraded: F32 }

// An item with a rare term. `rest` estimates all of its score but those and the ungraded terms.
data RareCandidate { district: u32, place: u32, rare: F32, rest: F32 }

// An item, with an estimate of its own distance score.
data Finalist { position: Position, number: Number, nearness: F32 }

pub type Shortlist {
  pub readonly best: Best,
  unprobed: List<RareCandidate> = [],
  candidates: List<Candidate> = [],
  finalists: List<Finalist> = [],
  scored: Int = 0,
  // The last queue that each item has been put in.
  pub readonly stages: ProofOnly<SpecMap<Int, Stage>> = proof_only(SpecMap<Int, Stage>()),
}

// No item that has been put forward is in two queues, or is lost unless it's out of the running.
pub spec fn Shortlist.is_valid(self, inquiry: Inquiry) -> Bool {
  opaque
  @is_valid_from(inquiry, 0, 0, 0)
}

// The item has been put forward.
pub spec fn Shortlist.has(self, number: Int) -> Bool { @stages.has(number) }

// The item isn't a result, or can't be among the best.
pub spec fn Shortlist.rules_out(self, inquiry: Inquiry, number: Int) -> Bool {
  if inquiry.goal(number) is some(goal) { @best.floor.is_no_worse_than(goal.hit) } else { true }
}

// It's the same round, and its floor is no lower.
pub spec fn Shortlist.follows(self, earlier: Shortlist) -> Bool {
  identical(@best.after, earlier.best.after)
    and @best.count == earlier.best.count
    and @best.floor.is_no_worse_than(earlier.best.floor)
}

// It has just the items that it had, and perhaps this one.
pub spec fn Shortlist.has_gained(self, earlier: Shortlist, number: Int) -> Bool {
  every each: Int {
    @has(each) == (earlier.has(each) or (each == number and each != nobody))
  }
}

pub fn Shortlist.new(inquiry: Inquiry, after: Hit?, count: Size) -> Shortlist {
  require count > 0
  claim result.is_valid(inquiry) and result.stages.size() == 0
  claim identical(result.best.after, after) and result.best.count == count

  var shortlist = Shortlist { best: Best.new(after, count, inquiry.estimator) }
  shortlist.candidates.reserve(64)
  shortlist.finalists.reserve(64)
  shortlist
}

internal inline fn Shortlist.add(edit self, inquiry: Inquiry, candidate: Candidate) {
  spec number = inquiry.number_at(candidate.district, candidate.place)
  proved require @is_valid(inquiry) and candidate.is_high_enough(inquiry)
  proved require number == nobody or not @has(number)
  claim @is_valid(inquiry) and @has_gained(old self, number)

  @queue(inquiry, candidate)
}

inline fn Shortlist.queue(edit self, inquiry: Inquiry, candidate: Candidate) {
  inquiry.root.districts[candidate.district].members.prefetch(candidate.place)
  @stages = proof_only(
    moved(
      @stages,
      inquiry.number_at(candidate.district, candidate.place),
      :candidate(@candidates.size),
    )
  )
  @candidates.push(candidate)
}

// Neither of its estimates is too low.
pub spec fn Candidate.is_high_enough(self, inquiry: Inquiry) -> Bool {
  if inquiry.goal(inquiry.number_at(@district, @place)) is some(goal) {
    goal.is_met(@text, points_of(inquiry.leads, goal) + inquiry.rare_points(goal))
      and goal.is_met(@ungraded, points_of(inquiry.ungraded, goal) + inquiry.rare_points(goal))
  }
}

// Adds an item, given estimates of its rare terms' part and of the best distance score near it.
internal inline fn Shortlist.add_rare(
  edit self,
  inquiry: Inquiry,
  index: Int,
  place: Place,
  rare: F32,
  nearness: F32,
) {
  spec number = inquiry.number_at(index, place)
  proved require @is_valid(inquiry) and (number == nobody or not @has(number))
  proved require if inquiry.goal(number) is some(goal) {
    goal.is_met(rare, inquiry.rare_points(goal)) and goal.is_met(nearness, goal.nearness())
  }

  claim @is_valid(inquiry) and @has_gained(old self, number)

  has_nothing_to_probe = inquiry.ungraded.is_empty()
  if has_nothing_to_probe or inquiry.is_quicker_to_score(index, place, inquiry.leads.size) {
    return @add(inquiry, Candidate {
      district: u32(index),
      place: u32(place),
      text: F32.infinity(),
      ungraded: if has_nothing_to_probe { rare } else { F32.infinity() },
    })
  }

  rest = with_graded_tops(inquiry, index, nearness, proof_only(number))
  district = inquiry.root.districts[index]
  for lead in inquiry.ungraded { lead.column_in(district).lanes.prefetch(place / leaf_size) }

  @stages = proof_only(moved(@stages, number, :unprobed(@unprobed.size)))
  @unprobed.push(RareCandidate { district: u32(index), place: u32(place), rare, rest })
}

// Adds the most that the graded terms can in a district.
inline fn with_graded_tops(
  inquiry: Inquiry,
  index: Int,
  nearness: F32,
  number: ProofOnly<Number>,
) -> F32 {
  proved require if inquiry.goal(number) is some(goal) {
    goal.index() == index and goal.slot != nowhere and goal.is_met(nearness, goal.nearness())
  }

  claim if inquiry.goal(number) is some(goal) {
    goal.is_met(result, goal.nearness() + points_of(inquiry.graded, goal))
  }

  proof {
    every_goal_is_housed(inquiry)
    every_sum_loses_little()
  }

  var rest = nearness
  for done, lead in inquiry.graded {
    invariant if inquiry.goal(number) is some(goal) {
      goal.is_met(rest, goal.nearness() + points_of(inquiry.graded[..done], goal))
    }

    rest += lead.estimate(lead.district_tops[index])
  }

  rest
}

// The floor rises fast at first, so batches start small.
internal inline fn Shortlist.catch_up_if_due(edit self, inquiry: Inquiry) {
  proved require @is_valid(inquiry)
  claim @is_valid(inquiry) and @follows(old self) and @has_gained(old self, nobody)

  batch_size = if @scored < 2 * @best.count { 8 } else { 16 }
  if @unprobed.size >= batch_size { @probe(inquiry) }
  if @candidates.size >= 2 * batch_size { @locate(inquiry) }
  if @finalists.size >= batch_size { @score(inquiry) }
}

// Deals with every item that's waiting.
internal fn Shortlist.catch_up(edit self, inquiry: Inquiry) {
  proved require @is_valid(inquiry)
  claim @is_valid(inquiry) and @follows(old self) and @has_gained(old self, nobody)
  claim @unprobed.size == 0 and @candidates.size == 0 and @finalists.size == 0

  @probe(inquiry)
  @locate(inquiry)
  @score(inquiry)
}

// Returns the hits in order, once the arrivals have had their chance too, and how many it scored.
internal fn Shortlist.finish(take self, inquiry: Inquiry) -> (List<Hit>, Int) {
  proved require @is_valid(inquiry)
  proved require every number, slot in inquiry.root.slots {
    if slot == nowhere { not @has(number) } else { @has(number) or @rules_out(inquiry, number) }
  }

  claim inquiry.has_next(result.0, @best.after, @best.count)

  @catch_up(inquiry)
  @add_arrivals(inquiry)
  @score(inquiry)
  prove every number: Int { @is_done_with(inquiry, number) }

  spec best = @best
  proof the_offers_are_enough(self, inquiry)
  hits = @best.in_order()
  prove every number: Int {
    if inquiry.goal(number) is some(goal) and goal.hit.is_after(best.after) {
      is_among(goal.hit, hits) or (hits.size == best.count and goal.hit.is_after(hits.last()))
    }
  }

  (hits, @scored)
}

inline fn Shortlist.add_arrivals(edit self, inquiry: Inquiry) {
  proved require @is_valid(inquiry)
  proved require every number, slot in inquiry.root.slots { slot != nowhere or not @has(number) }
  claim @is_valid(inquiry) and every number: Int {
    if (old self).has(number) { @has(number) }
  }

  claim every number: Int {
    if inquiry.goal(number) is some(goal) and goal.slot == nowhere { @has(number) }
  }

  arrivals = inquiry.root.arrivals
  for at, member in arrivals {
    invariant @is_valid(inquiry) and every number: Int {
      if (old self).has(number) { @has(number) }
    }

    invariant every k in 0..arrivals.size { @has(arrivals[k].number) == (k < at) }

    proof the_best_nearness_is_enough(inquiry, member.number)
    nearness = inquiry.estimator.best_distance_score()
    @stages = proof_only(moved(@stages, member.number, :finalist(@finalists.size)))
    @finalists.push(Finalist { position: member.position, number: member.number, nearness })
  }
}

// Asks the columns which of the ungraded common terms each item has.
fn Shortlist.probe(edit self, inquiry: Inquiry) {
  proved require @is_valid(inquiry)
  claim @is_valid(inquiry) and @has_gained(old self, nobody) and @unprobed.size == 0

  proof a_threshold_is_safe(self, inquiry)
  for at in 0..@unprobed.size {
    invariant @is_valid_from(inquiry, at, 0, 0) and @has_gained(old self, nobody)

    each = @unprobed[at]
    (ungraded, has_required) = each.probed(inquiry)
    proof if inquiry.goal(inquiry.number_at(each.district, each.place)) is some(goal) {
      the_ends_of_the_scale(goal.scale())
      the_parts_are_enough(inquiry, goal)
      a_sum_loses_little(ungraded, each.rest, goal.scale())
      prove goal.is_met(ungraded + each.rest, goal.needed(inquiry.words))
      prove @rules_out(inquiry, inquiry.number_at(each.district, each.place))
        or ungraded + each.rest >= @best.threshold
    }

    if has_required & (ungraded + each.rest >= @best.threshold) {
      candidate = Candidate {
        district: each.district,
        place: each.place,
        text: F32.infinity(),
        ungraded,
      }

      spec before = self
      @queue(inquiry, candidate)
      proof queuing_keeps_it_valid(before, self, inquiry, at, candidate)
    }
  }

  @unprobed.clear()
}

// Estimates the part of its text score that no grade tells of, and says if it has what's required.
inline fn RareCandidate.probed(self, inquiry: Inquiry) -> (F32, Bool) {
  spec number = inquiry.number_at(@district, @place)
  proved require @is_high_enough(inquiry)
  claim if inquiry.goal(number) is some(goal) {
    result.1
      and goal.is_met(result.0, points_of(inquiry.ungraded, goal) + inquiry.rare_points(goal))
  }

  proof {
    every_goal_is_housed(inquiry)
    every_sum_loses_little()
  }

  district = inquiry.root.districts[@district]
  var ungraded = @rare, has_required = true
  for done, lead in inquiry.ungraded {
    invariant if inquiry.goal(number) is some(goal) {
      has_required
        and goal.is_met(
          ungraded,
          points_of(inquiry.ungraded[..done], goal) + inquiry.rare_points(goal),
        )
    }

    proof if inquiry.goal(number) is some(goal) {
      prove goal.index() == @district and goal.place() == @place and inquiry.houses(number, goal)
      prove any each in inquiry.leads { identical(each, lead) }
      prove lead.serves(goal, district)
      prove points_of(inquiry.ungraded[..done + 1], goal)
        == points_of(inquiry.ungraded[..done], goal) + goal.points_for(lead.wanted)
    }

    has_it = lead.column_in(district).has(Place(@place))
    ungraded += lead.estimate(lead.district_tops[@district] * u16(has_it))
    has_required &= has_it | (not lead.is_required)
  }

  (ungraded, has_required)
}

// Estimates each item's score by its own position and grades.
simd fn Shortlist.locate(edit self, inquiry: Inquiry) {
  proved require @is_valid(inquiry)
  claim @is_valid(inquiry) and @has_gained(old self, nobody) and @candidates.size == 0

  proof a_threshold_is_safe(self, inquiry)
  var start = 0
  while start < @candidates.size {
    invariant start >= 0 and @is_valid_from(inquiry, 0, start, 0) and @has_gained(old self, nobody)

    row = @candidates[start..].first_items(row_size)
    (lanes, nearness) = sift_by_grades(inquiry, row, @best.threshold)
    prove every at in start..min(start + row_size, @candidates.size) {
      has_bit(lanes, at - start)
        or @rules_out(inquiry, inquiry.number_at(@candidates[at].district, @candidates[at].place))
    }

    spec var next = 0
    for k in bits_of(lanes) {
      invariant _rest.mask == lanes and @has_gained(old self, nobody)
      invariant 0 <= next <= min(_rest.done, row_size)
        and every j in next.._rest.done { not has_bit(lanes, j) }
      invariant @is_valid_from(inquiry, 0, start + next, 0)

      proof candidates_can_be_skipped(self, inquiry, start + next, start + k)
      @promote(inquiry, start + k, nearness[k])
      spec next = k + 1
    }

    proof candidates_can_be_skipped(self, inquiry, start + next, start + row_size)
    start += row_size
  }

  @candidates.clear()
}

// Makes a candidate a finalist, unless it's beyond the distance limit.
inline fn Shortlist.promote(edit self, inquiry: Inquiry, at: Int, nearness: F32) {
  spec candidate = (old @candidates)[at]
  spec number = inquiry.number_at(candidate.district, candidate.place)
  proved require 0 <= at < @candidates.size
    and @is_valid_from(inquiry, 0, at, 0)
    and number != nobody
  proved require if inquiry.goal(number) is some(goal) { goal.is_met(nearness, goal.nearness()) }
  claim @is_valid_from(inquiry, 0, at + 1, 0) and @has_gained(old self, nobody)

  member = inquiry.root.districts[@candidates[at].district].members[@candidates[at].place]
  proof a_goal_is_in_reach(inquiry, number, Area.at(member.position))
  if not inquiry.scorer.reaches(Area.at(member.position)) { return }

  inquiry.store.prefetch_record(member.number)
  @stages = proof_only(moved(@stages, member.number, :finalist(@finalists.size)))
  @finalists.push(Finalist { position: member.position, number: member.number, nearness })
}

// Returns a bit for each candidate that could reach the threshold, and estimates of their distance
// scores.
inline fn sift_by_grades(inquiry: Inquiry, row: [Candidate], threshold: F32) -> (u16, Row) {
  require row.size <= row_size
  proved require every each in row { each.is_high_enough(inquiry) }
  claim every k, each in row {
    number = inquiry.number_at(each.district, each.place)
    (number != nobody or not has_bit(result.0, k))
      and if inquiry.goal(number) is some(goal) {
        goal.is_met(result.1[k], goal.nearness())
          and (has_bit(result.0, k) or not goal.reaches(threshold, inquiry.words))
      }
  }

  var squares = [0.0; row_size], texts = [F32(0); row_size], possible: u16 = 0
  for k, each in row {
    invariant every j in k..row_size { not has_bit(possible, j) }
    invariant every j in 0..k {
      row[j].is_weighed_at(inquiry, squares[j], texts[j], has_bit(possible, j))
    }

    (square, text, is_possible) = each.weighed(inquiry)
    (squares[k], texts[k]) = (square, text)
    possible |= u16(is_possible) << k
  }

  nearness = inquiry.estimator.distance_scores(squares)
  prove every k, each in row {
    if inquiry.goal(inquiry.number_at(each.district, each.place)) is some(goal) {
      goal.is_met(texts[k] + nearness[k], inquiry.needs(goal))
    }
  } by {
    if inquiry.goal(inquiry.number_at(each.district, each.place)) is some(goal) {
      the_parts_are_enough(inquiry, goal)
      a_sum_loses_little(texts[k], nearness[k], goal.scale())
    }
  }

  (possible & masks.bitmask_x16(k => texts[k] + nearness[k] >= threshold), nearness)
}

// Returns its squared distance, an estimate of its text score, and whether it may be a result.
inline fn Candidate.weighed(self, inquiry: Inquiry) -> (F64, F32, Bool) {
  spec number = inquiry.number_at(@district, @place)
  proved require @is_high_enough(inquiry)
  claim @is_weighed_at(inquiry, result.0, result.1, result.2)

  proof {
    every_goal_is_housed(inquiry)
    every_sum_loses_little()
  }

  member = inquiry.root.districts[@district].members[@place]
  square = member.position.squared_distance_from(inquiry.scorer.origin)
  proof if inquiry.goal(number) is some(goal) {
    the_parts_are_enough(inquiry, goal)
    a_position_is_no_further(member.position, inquiry.scorer.origin)
    a_square_is_near_enough(inquiry, number, square)
  }

  var text = @ungraded, is_possible = member.number != nobody
  if inquiry.is_quicker_to_score(@district, @place, inquiry.graded.size) {
    return (square, @text, is_possible)
  }

  for done, lead in inquiry.graded {
    invariant number != nobody or not is_possible
    invariant if inquiry.goal(number) is some(goal) {
      earlier = points_of(inquiry.ungraded, goal) + inquiry.rare_points(goal)
      is_possible and goal.is_met(text, earlier + points_of(inquiry.graded[..done], goal))
    }

    // Without these, the proof is at the limit of the search that a user's program makes.
    proof if inquiry.goal(number) is some(goal) {
      prove goal.index() == @district and goal.place() == @place and inquiry.houses(number, goal)
      prove any each in inquiry.leads { identical(each, lead) }
      prove lead.is_graded() and lead.serves(goal, inquiry.root.districts[@district])
    }

    grade = lead.grade_in(member.grades)
    text += lead.estimate_by_grade(grade)
    is_possible &= (grade != 0) | (not lead.is_required)
  }

  (square, lesser(text, @text), is_possible)
}

// Reads each item's own weights.
simd fn Shortlist.score(edit self, inquiry: Inquiry) {
  proved require @is_valid(inquiry)
  claim @is_valid(inquiry) and @follows(old self) and @has_gained(old self, nobody)
  claim @finalists.size == 0

  for each in @finalists { inquiry.store.prefetch_terms(each.number) }
  for at in 0..@finalists.size {
    // Each finalist before this one has been offered, or can't beat the floor.
    invariant @is_valid_from(inquiry, 0, 0, at)
      and @follows(old self)
      and @has_gained(old self, nobody)

    @score_one(inquiry, at)
  }

  @scored += @finalists.size
  @finalists.clear()
}

inline fn Shortlist.score_one(edit self, inquiry: Inquiry, at: Int) {
  proved require 0 <= at < @finalists.size and @is_valid_from(inquiry, 0, 0, at)
  claim @is_valid_from(inquiry, 0, 0, at + 1)
    and @follows(old self)
    and @has_gained(old self, nobody)

  Finalist { position, number, nearness } = @finalists[at]
  text = inquiry.estimate_text(number)
  proof if inquiry.goal(number) is some(goal) {
    a_threshold_is_safe(self, inquiry)
    a_sum_loses_little(text, nearness, goal.scale())
    prove goal.is_met(text + nearness, goal.needed(inquiry.words))
    prove @rules_out(inquiry, number) or text + nearness >= @best.threshold
  }

  if text + nearness < @best.threshold { return }
  hit = inquiry.hit_of(number, position) else return
  @best.offer(hit)
  @stages = proof_only(moved(@stages, number, :offered))
  proof an_offer_keeps_it_valid(old self, self, inquiry, at, hit)
}

// Whatever isn't ruled out has estimates that reach the threshold.
pub proof fn a_threshold_is_safe(shortlist: Shortlist, inquiry: Inquiry) {
  require identical(shortlist.best.estimator, inquiry.estimator)
  claim shortlist.best.threshold <= 0.0 or inquiry.words.size < huge_query
  claim every number: Int {
    if inquiry.goal(number) is some(goal) {
      shortlist.rules_out(inquiry, number) or goal.reaches(shortlist.best.threshold, inquiry.words)
    }
  } by {
    if inquiry.goal(number) is some(goal) and not shortlist.rules_out(inquiry, number) {
      what_beats_the_floor_reaches_its_threshold(
        goal, inquiry.scorer, inquiry.words, shortlist.best.floor.score,
      )
    }
  }

  if inquiry.words.size >= huge_query {
    a_huge_query_has_no_threshold(inquiry.scorer, inquiry.words.size, shortlist.best.floor.score)
  }
}
