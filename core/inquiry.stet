// A query, and the index that it's put to.

part lemmas/inquiry

import ./district { capacity, leaf_size, nobody }
import ./entry { Entry, Weights }
import ./estimate { Estimator, a_distance_score_is_close, no_distance_score_is_better }
import ./geometry { Area, Distance, Position, enclosing_is_no_further, is_no_further }
import ./goal { Goal, goal_for, is_common, is_rare }
import ./lead { Lead, a_lead_serves_every_goal, are_leads_of, points_of }
import ./level { Level }
import ./points { a_close_estimate_loses_little, is_close, points, rounding, whole }
import ./root { Root, are_stored, has_posting, nowhere }
import ./scoring {
  Clause, Hit, Scorer, are_in_order, better_parts_score_no_less, is_among, sum_rises,
}
import ./store { Number, Store }
import ./text_scorer { TextScorer }
import ./wanted {
  Wanted, all_words, every_choice_is_wanted, the_words_allow_for_their_clauses, weighted_sum,
  words_in,
}

// Asking this many leads about an item takes no longer than finding out how long the item is.
const few_leads = 128

// Scoring one of an item's terms takes about as long as asking this many leads.
const leads_per_term = 4

pub type Inquiry {
  pub readonly root: read Root,
  pub readonly store: read Store,
  pub readonly scorer: Scorer,
  // What the estimates go by. A score goes by the scorer's clauses.
  pub readonly words: List<Wanted>,
  pub readonly estimator: Estimator,
  // The common terms. An exact bound has to add them in this order, which is the query's.
  pub readonly leads: List<Lead>,
  // The same, in two parts.
  pub readonly graded: List<Lead>,
  pub readonly ungraded: List<Lead>,
  // How many of the leads an item has, on average.
  leads_per_item: Int,
  text_scorer: TextScorer,
}
  claim @root.is_valid() and are_stored(@root.entries, @store)
  claim identical(@words, words_in(@scorer.clauses))
  claim identical(@estimator, Estimator.new(@scorer, @words.size))
  claim are_for(@leads, @root, @words)
  claim identical(@graded, @leads.filter(lead => lead.is_graded()))
  claim identical(@ungraded, @leads.filter(lead => not lead.is_graded()))
  claim @text_scorer.is_for(@scorer)

internal fn Inquiry.new(root: Root, store: Store, take scorer: Scorer) -> Inquiry {
  proved require root.is_valid() and are_stored(root.entries, store)
  claim identical(result.root, root) and identical(result.scorer, scorer)

  words = all_words(scorer.clauses)
  var leads = List<Lead>()
  for wanted in words {
    if Lead.of(root, wanted) is some(lead) { leads.push(lead) }
  }

  graded = leads.filter(lead => lead.is_graded())
  ungraded = leads.filter(lead => not lead.is_graded())
  Inquiry {
    root,
    store,
    estimator: Estimator.new(scorer, words.size),
    text_scorer: TextScorer.new(scorer),
    scorer,
    words,
    leads,
    graded,
    ungraded,
    leads_per_item: leads.sum(lead => lead.item_count(root)) / max(root.slots.size, 1),
  }
}

// Returns a hit that's no worse than that of any item in a district, or in one of its leaves, that
// has no rare term. It goes through the same operations as a score, in the same order, and each
// keeps the order of its arguments as it rounds. So it needs no margin for error.
pub inline fn Inquiry.bound_for(self, index: Int, leaf: Int?) -> Hit {
  claim every number: Int {
    if @goal(number) is some(goal) and goal.is_in(index, leaf) and @has_no_rare_term(goal) {
      result.is_no_worse_than(goal.hit)
    }
  }

  district = @root.districts[index]
  spec tops = @leads.map(lead => lead.top_of(district, index, leaf))
  var text_score = 0.0
  for done, lead in @leads {
    invariant identical(text_score, text_bound(@leads, tops, done))

    text_score += lead.bound(lead.top_in(district, index, leaf))
  }

  proof every_goal_is_housed(self)
  prove every number: Int {
    if @goal(number) is some(goal) and goal.is_in(index, leaf) and @has_no_rare_term(goal) {
      goal.hit.text_score <= text_score <= 1e59
    }
  } by {
    a_bound_is_no_lower(self, number, tops)
  }

  @best_hit_in(index, leaf, text_score)
}

// Returns a hit that's no worse than that of any item in a branch that has no more text score.
pub inline fn Inquiry.best_hit_in(self, index: Int, leaf: Int?, text_score: F64) -> Hit {
  claim every number: Int {
    if @goal(number) is some(goal)
        and goal.is_in(index, leaf)
        and goal.hit.text_score <= text_score <= 1e59 {
      result.is_no_worse_than(goal.hit)
    }
  }

  extent = if leaf is some(at) { @root.districts[index].extents[at] } else { @root.extents[index] }
  distance = extent.area.distance_from(@scorer.origin)
  distance_score = @scorer.distance_score(distance)
  score = text_score + distance_score
  proof every_goal_is_housed(self)
  prove every number: Int {
    if @goal(number) is some(goal)
        and goal.is_in(index, leaf)
        and goal.hit.text_score <= text_score <= 1e59 {
      score >= goal.hit.score and distance <= goal.hit.distance and extent.least_id <= goal.hit.id
    }
  } by {
    an_area_scores_no_less(self, number, extent.area, text_score)
  }

  Hit { id: extent.least_id, score, text_score, distance_score, distance }
}

// Says that scoring the item in this place would be quicker than asking so many leads about it. No
// answer depends on this choice.
pub inline fn Inquiry.is_quicker_to_score(self, index: Int, place: Int, lead_count: Size) -> Bool {
  if lead_count <= few_leads { return false }

  number = @root.districts[index].members[place].number
  size = if number == nobody { 0 } else { @store.terms_of(number).size }
  lead_count > leads_per_term * (size + @leads_per_item)
}

// Estimates an item's text score by its own weights.
pub inline fn Inquiry.estimate_text(self, number: Number) -> F32 {
  claim if @goal(number) is some(goal) {
    goal.is_met(result, points(goal.hit.text_score, goal.scale()) - 6 * rounding)
  }

  // This adds up every word, which is only worth it if the exact score would have to.
  if not @text_scorer.adds_every_word(@store.terms_of(number).size) { return F32.infinity() }

  var text = 0.0
  for at, wanted in @words {
    invariant if @goal(number) is some(goal) {
      0.0 <= weighted_sum(@words[..at], goal.entry.weights) <= text <= 1e59
    }

    proof if @goal(number) is some(goal) {
      weight = wanted.weight_in(goal.entry.weights) else 0.0
      prove identical(@words[..at + 1][..at], @words[..at])
      sum_rises(weighted_sum(@words[..at], goal.entry.weights), text, wanted.weight, weight, weight)
    }

    if wanted.term is some(term) { text += wanted.weight * @store.weight_or_zero(number, term) }
  }

  proof if @goal(number) is some(goal) {
    prove identical(@words[..@words.size], @words)
    a_narrowed_sum_is_close(text, goal.hit.text_score)
    a_close_estimate_loses_little(F32(text), goal.hit.text_score, goal.scale())
  }

  F32(text)
}

// Scores an item, given where it is.
internal inline fn Inquiry.hit_of(self, number: Number, position: Position) -> Hit? {
  proved require @has_at(number, position)
  claim identical(result, @goal(number)?.hit)

  weights = Weights { terms: @store.terms_of(number), values: @store.weights_of(number) }
  entry = Entry { id: @store.id_of(number), position, weights }
  @scorer.hit_with(entry, try @text_scorer.score(@scorer, weights))
}

pub spec fn Inquiry.has_clause(self, clause: Clause) -> Bool {
  any each in @scorer.clauses { identical(each, clause) }
}

pub spec fn Inquiry.has_at(self, number: Int, position: Position) -> Bool {
  @root.has(number) and @root.entries[number] is some(entry) and identical(entry.position, position)
}

// It's the hit of one of the items.
pub spec fn Inquiry.is_result(self, hit: Hit) -> Bool {
  any number: Int { @goal(number) is some(goal) and identical(goal.hit, hit) }
}

// These are the best `count` of the results that rank below `after`, or all if there are fewer.
pub spec fn Inquiry.has_next(self, hits: [Hit], after: Hit?, count: Size) -> Bool {
  are_in_order(hits)
    and hits.size <= count
    and (every hit in hits { @is_result(hit) and hit.is_after(after) })
    and every number: Int {
      if @goal(number) is some(goal) and goal.hit.is_after(after) {
        is_among(goal.hit, hits) or (hits.size == count and goal.hit.is_after(hits.last()))
      }
    }
}

pub proof fn each_goal_has_its_own_id(inquiry: Inquiry) {
  claim every a: Int {
    every b: Int {
      if inquiry.goal(a) is some(one)
          and inquiry.goal(b) is some(other)
          and one.hit.id == other.hit.id {
        a == b
      }
    }
  }
}

// The estimate for a square that's no further than the item is enough for its distance score.
pub proof fn a_square_is_near_enough(inquiry: Inquiry, number: Int, square: F64) {
  claim if inquiry.goal(number) is some(goal)
      and is_no_further(square, goal.entry.position.straight_line_to(inquiry.scorer.origin)) {
    goal.is_met(inquiry.estimator.at_square(square), goal.nearness())
  }

  goal = inquiry.goal(number) else return
  straight = goal.entry.position.straight_line_to(inquiry.scorer.origin)
  if not is_no_further(square, straight) { return }
  prove is_no_further(square, goal.hit.distance) by {
    an_equal_distance_will_do(square, straight, goal.hit.distance)
  }

  a_distance_score_is_close(inquiry.scorer, inquiry.words.size, square, goal.hit.distance)
  a_close_estimate_loses_little(
    inquiry.estimator.at_square(square),
    goal.hit.distance_score,
    goal.scale(),
  )
}

// No result is in an area that's beyond the distance limit.
pub proof fn a_goal_is_in_reach(inquiry: Inquiry, number: Int, area: Area) {
  claim if inquiry.goal(number) is some(goal) and area.encloses(Area.at(goal.entry.position)) {
    inquiry.scorer.reaches(area)
  }

  goal = inquiry.goal(number) else return
  if area.encloses(Area.at(goal.entry.position)) {
    enclosing_is_no_further(area, Area.at(goal.entry.position), inquiry.scorer.origin)
  }
}

pub proof fn the_best_nearness_is_enough(inquiry: Inquiry, number: Int) {
  claim if inquiry.goal(number) is some(goal) {
    goal.is_met(inquiry.estimator.best_distance_score(), goal.nearness())
  }

  goal = inquiry.goal(number) else return
  no_distance_score_is_better(inquiry.scorer, inquiry.words.size, goal.hit.distance)
  a_close_estimate_loses_little(
    inquiry.estimator.best_distance_score(),
    goal.hit.distance_score,
    goal.scale(),
  )
}

// It's none unless the number is that of an item that's a result.
pub spec fn Inquiry.goal(self, number: Int) -> Goal? {
  opaque

  claim identical(result, goal_for(@root, @scorer, number))
  claim if result is some(goal) {
    0 <= number < @root.slots.size
      and number != nobody
      and goal.slot == @root.slots[number]
      and goal.hit.is_ordered()
      and goal.hit.id == goal.entry.id
      and goal.is_covered_by(@words)
      and (goal.index() < @root.districts.size) == (goal.slot != nowhere)
  }

  goal = try goal_for(@root, @scorer, number)
  proof the_words_allow_for_their_clauses(@scorer.clauses, goal.entry.weights)
  goal
}

// It's `nobody` if the place is empty.
pub spec fn Inquiry.number_at(self, index: Int, place: Int) -> Number {
  opaque

  claim if result != nobody {
    0 <= index < @root.districts.size
      and 0 <= place < capacity
      and result < @root.slots.size
      and @root.slots[result] == index * capacity + place
  }

  claim if 0 <= index < @root.districts.size and 0 <= place < @root.districts[index].members.size {
    member = @root.districts[index].members[place]
    result == member.number and (result == nobody or @has_at(result, member.position))
  }

  if @root.districts.get(index) is some(district) and district.members.get(place) is some(member) {
    member.number
  } else {
    nobody
  }
}

pub spec fn Inquiry.rare_words(self) -> [Wanted] { @words.filter(wanted => is_rare(@root, wanted)) }

pub spec fn Inquiry.has_no_rare_term(self, goal: Goal) -> Bool {
  every wanted in @words {
    if is_rare(@root, wanted) { goal.lacks(wanted) }
  }
}

pub spec fn Inquiry.rare_points(self, goal: Goal) -> Int {
  opaque

  claim result == goal.points_in(@rare_words())

  goal.points_in(@rare_words())
}

pub spec fn Inquiry.needs(self, goal: Goal) -> Int {
  opaque

  claim result == goal.needed(@words)

  goal.needed(@words)
}

// An estimate of the whole score is put together from these parts, with room for a few more sums.
pub proof fn the_parts_are_enough(inquiry: Inquiry, goal: Goal) {
  spec common = points_of(inquiry.leads, goal)
  claim inquiry.needs(goal)
    <= min(common + inquiry.rare_points(goal) + goal.nearness(), whole) - 8 * rounding
  claim common == points_of(inquiry.graded, goal) + points_of(inquiry.ungraded, goal)
  claim if inquiry.has_no_rare_term(goal) { inquiry.rare_points(goal) <= 0 }

  each_word_counts_once(inquiry.root, inquiry.words, goal)
  leads_count_as_their_words(inquiry.leads, goal)
}

// The item is where its slot says, and all that's above it covers it.
pub spec fn Inquiry.houses(self, number: Int, goal: Goal) -> Bool {
  district = @root.districts.get(goal.index()) else return false
  place = goal.place()
  place < district.members.size
    and @number_at(goal.index(), place) == number
    and identical(district.members[place].position, goal.entry.position)
    and goal.index() < @root.extents.size
    and @root.extents[goal.index()].covers(goal.entry.position, goal.entry.id)
    and district.has_an_extent_for_each_leaf()
    and district.extents[place / leaf_size].covers(goal.entry.position, goal.entry.id)
    and every lead in @leads { lead.serves(goal, district) }
}

pub proof fn every_goal_is_housed(inquiry: Inquiry) {
  claim every number: Int {
    if inquiry.goal(number) is some(goal) and goal.slot != nowhere { inquiry.houses(number, goal) }
  } by {
    a_goal_is_housed(inquiry, number)
  }
}

// If the item has one of a clause's words, either a lead or a posting tells of it.
pub proof fn a_choice_is_summarized(
  inquiry: Inquiry,
  number: Int,
  clause: Clause,
  at: Int,
  leads: [Lead],
) {
  spec choice = clause.choices[at]

  require 0 <= at < clause.choices.size
  require inquiry.has_clause(clause), are_leads_of(leads, inquiry.root, clause)

  claim if inquiry.goal(number) is some(goal)
      and goal.slot != nowhere
      and choice.weight_in(goal.entry.weights) is some(weight) {
    if is_common(inquiry.root, Wanted.of(clause, choice)) {
      any lead in leads {
        identical(lead.wanted, Wanted.of(clause, choice))
          and lead.serves(goal, inquiry.root.districts[goal.index()])
      }
    } else {
      has_posting(inquiry.root.posted(choice.term), number, weight)
        and not inquiry.has_no_rare_term(goal)
    }
  }

  goal = inquiry.goal(number) else return
  term = choice.term else return
  if goal.slot == nowhere { return }
  nth = inquiry.scorer.clauses.find_where(each => identical(each, clause)) else return
  every_choice_is_wanted(inquiry.scorer.clauses, nth, at)
  prove inquiry.root.summarizes(number, term)
  lead = leads.first_where(
    each => identical(each.wanted, Wanted.of(clause, choice)) and each.is_in(inquiry.root)
  ) else return
  a_lead_serves_every_goal(lead, inquiry.root, inquiry.scorer, number)
}
