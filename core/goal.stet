// What the claims about a search say of each item that it should find. Nothing here runs.

import ./district { Place, leaf_size }
import ./entry { Entry }
import ./estimate {
  Estimator, a_threshold_leaves_room, a_tiny_floor_has_no_threshold, least_points,
}
import ./points {
  Scale, a_close_estimate_loses_little, an_exact_sum_gains_little, is_close, is_worth,
  more_is_worth_more, points, rounding, the_ends_of_the_scale, whole,
}
import ./root { Root, Slot, column_for, district_of, place_of }
import ./scoring { Hit, Scorer }
import ./wanted { Wanted, a_weighted_sum_is_bounded, has_required, weighted_sum }

// An item that's a result, with its hit and its slot.
pub spec data Goal { entry: Entry, hit: Hit, slot: Slot }

// It's none if no item has the number, or the item isn't a result.
pub spec fn goal_for(root: Root, scorer: Scorer, number: Int) -> Goal? {
  if number < 0 or number >= root.entries.size or number >= root.slots.size { return none }
  entry = try root.entries[number]
  Goal { entry, hit: try scorer.hit(entry), slot: root.slots[number] }
}

// An item that's among the arrivals is past the last district.
pub spec fn Goal.index(self) -> Int { district_of(@slot) }

pub spec fn Goal.place(self) -> Place { place_of(@slot) }

// It's in this district, and in this leaf of it if there's one.
pub spec fn Goal.is_in(self, index: Int, leaf: Int?) -> Bool {
  @index() == index and if leaf is some(at) { @place() / leaf_size == at }
}

// It has each of the words that's required, and they add up to at least its text score.
pub spec fn Goal.is_covered_by(self, words: [Wanted]) -> Bool {
  has_required(words, @entry.weights)
    and @hit.text_score <= weighted_sum(words, @entry.weights) <= 1e59
}

pub spec fn Goal.scale(self) -> Scale {
  opaque
  if @hit.score > 1e-30 { min(@hit.score, 2e59) } else { 1e-30 }
}

pub spec fn Goal.is_met(self, estimate: F32, needed: Int) -> Bool {
  is_worth(estimate, needed, @scale())
}

// What a word is sure to add to an estimate: its part of the score, less the rounding of its
// product and of the sum that takes it in.
pub spec fn Goal.points_for(self, wanted: Wanted) -> Int {
  opaque

  claim if @lacks(wanted) { result == -7 * rounding }

  if wanted.weight_in(@entry.weights) is some(weight) {
    points(wanted.weight * weight, @scale()) - 7 * rounding
  } else {
    -7 * rounding
  }
}

pub spec fn Goal.lacks(self, wanted: Wanted) -> Bool { wanted.weight_in(@entry.weights) is none }

pub spec fn Goal.points_in(self, words: [Wanted]) -> Int {
  words.sum(wanted => @points_for(wanted))
}

// The same for the distance score.
pub spec fn Goal.nearness(self) -> Int { points(@hit.distance_score, @scale()) - 6 * rounding }

// What any estimate of the whole score is sure to be worth.
pub spec fn Goal.needed(self, words: [Wanted]) -> Int {
  text = min(@points_in(words), points(@hit.text_score, @scale()) - 6 * rounding)
  min(text + @nearness(), whole) - 8 * rounding
}

// No estimate that's worth what the item needs is under the threshold.
pub spec fn Goal.reaches(self, threshold: F32, words: [Wanted]) -> Bool {
  every estimate: F32 {
    if @is_met(estimate, @needed(words)) { estimate >= threshold }
  }
}

pub spec fn is_common(root: Root, wanted: Wanted) -> Bool {
  wanted.term is some(term) and column_for(root.columns, term) != 0
}

pub spec fn is_rare(root: Root, wanted: Wanted) -> Bool {
  wanted.term is some(term) and column_for(root.columns, term) == 0
}

pub proof fn a_close_part_is_worth_its_word(goal: Goal, wanted: Wanted, estimate: F32) {
  require estimate >= 0.0
  require if wanted.weight_in(goal.entry.weights) is some(weight) {
    is_close(estimate, wanted.weight * weight)
  }

  claim goal.is_met(estimate, goal.points_for(wanted) + rounding)

  if wanted.weight_in(goal.entry.weights) is some(weight) {
    prove 0.0 <= wanted.weight * weight <= 2e40
    a_close_estimate_loses_little(estimate, wanted.weight * weight, goal.scale())
  }
}

// This is why a search may rule out what's under the threshold.
pub proof fn what_beats_the_floor_reaches_its_threshold(
  goal: Goal,
  scorer: Scorer,
  words: [Wanted],
  floor: F64,
) {
  require identical(scorer.hit(goal.entry), some(goal.hit)), goal.is_covered_by(words)
  require words.size <= Size.largest(), -1.0 <= floor <= goal.hit.score
  claim goal.reaches(Estimator.new(scorer, words.size).threshold_for(floor), words)

  if goal.hit.score < 1e-30 {
    a_tiny_floor_has_no_threshold(scorer, words.size, floor)
  } else {
    a_goal_needs_nearly_the_whole(goal, scorer, words)
    prove every estimate: F32 {
      if goal.is_met(estimate, goal.needed(words)) {
        estimate >= Estimator.new(scorer, words.size).threshold_for(floor)
      }
    } by {
      a_threshold_leaves_room(scorer, words.size, floor, goal.scale(), estimate)
    }
  }
}

proof fn a_goal_needs_nearly_the_whole(goal: Goal, scorer: Scorer, words: [Wanted]) {
  require identical(scorer.hit(goal.entry), some(goal.hit)), goal.is_covered_by(words)
  require goal.scale() == goal.hit.score
  claim goal.needed(words) >= least_points(words.size)

  the_words_make_up_the_text_score(goal, words)
  more_is_worth_more(goal.hit.text_score, weighted_sum(words, goal.entry.weights), goal.scale())
  an_exact_sum_gains_little(goal.hit.text_score, goal.hit.distance_score, goal.scale())
}

proof fn the_words_make_up_the_text_score(goal: Goal, words: [Wanted]) {
  claim goal.points_in(words)
    >= points(weighted_sum(words, goal.entry.weights), goal.scale())
      - (7 * rounding + 3) * words.size

  the_ends_of_the_scale(goal.scale())
  last = words.last() else return
  earlier = words[..words.size - 1]
  the_words_make_up_the_text_score(goal, earlier)
  a_weighted_sum_is_bounded(earlier, goal.entry.weights)
  if last.weight_in(goal.entry.weights) is some(weight) {
    prove 0.0 <= last.weight * weight <= 2e40
    an_exact_sum_gains_little(
      weighted_sum(earlier, goal.entry.weights),
      last.weight * weight,
      goal.scale(),
    )
  }
}
