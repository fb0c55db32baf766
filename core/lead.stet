// One of a query's common terms, and where its part of each branch's summary is.

part lemmas/lead

import ./district { Column, District, Place, leaf_size }
import ./entry { Weight }
import ./estimate { a_product_is_close, factor_of, nothing }
import ./goal { Goal, a_close_part_is_worth_its_word, goal_for, is_common }
import ./grades { Grade, Grades, graded_columns, is_fair, part_of_heaviest }
import ./level { Level, ceiling_of, level_of, reaches }
import ./points { rounding }
import ./root { Root, column_for, nowhere }
import ./scoring { Clause, Scorer }
import ./wanted { Wanted, the_words_allow_for_their_clauses, words_in }

// A sixteenth of this still has an F32's full precision.
const least_ceiling: F32 = 1e-36

pub type Lead {
  pub readonly wanted: ProofOnly<Wanted>,
  weight: Weight,
  factor: F32,
  pub readonly is_required: Bool,
  // No item has the term at a greater weight. A bound is exact at this one, so ties can be skipped.
  heaviest: Weight,
  ceiling: F32,
  column: u32,
  pub readonly district_tops: [Level],
}
  claim identical(@weight, @wanted.weight) and identical(@factor, factor_of(@weight))
  claim @is_required == @wanted.is_required
  claim least_ceiling <= @ceiling <= 2e20 and F64(@ceiling) >= @heaviest

// Returns none unless the term is common.
pub fn Lead.of(root: Root, wanted: Wanted) -> Lead? {
  from root
  claim (result is not none) == is_common(root, wanted)
  claim if result is some(lead) { identical(lead.wanted, wanted) and lead.is_in(root) }

  column = root.column_of(try wanted.term)
  if column == 0 { return none }
  level = level_of(root.commons[column].heaviest)
  Lead {
    wanted: proof_only(wanted),
    weight: wanted.weight,
    factor: factor_of(wanted.weight),
    is_required: wanted.is_required,
    heaviest: root.commons[column].heaviest,
    ceiling: max(ceiling_of(level), least_ceiling),
    column,
    district_tops: root.commons[column].district_tops,
  }
}

// Returns a lead for each of a clause's common terms.
pub fn leads_of(root: Root, clause: Clause) -> List<Lead> {
  from root
  claim are_leads_of(result, root, clause)

  clause.choices.filter_map(choice => Lead.of(root, Wanted.of(clause, choice)))
}

pub inline fn Lead.column_in(self, district: District) -> read Column {
  from district
  claim @column < district.columns.size and identical(result, @summary_in(district))

  district.columns[@column]
}

// Its top level in a district, or in one of its leaves.
pub inline fn Lead.top_in(self, district: District, index: Int, leaf: Int?) -> Level {
  claim result == @top_of(district, index, leaf)

  if leaf is some(at) { @column_in(district).tops[at] } else { @district_tops[index] }
}

// Starts loading the part of the column that's in use.
pub inline fn Lead.prefetch(self, district: District) {
  column = @column_in(district)
  last = district.extents.size - 1
  column.tops.prefetch(0)
  column.tops.prefetch(last)
  for leaf in [0, 16, min(32, last), min(48, last), last] { column.lanes.prefetch(leaf) }
}

// About how many items have the term.
pub fn Lead.item_count(self, root: Root) -> Size { root.commons[@column].count }

pub inline fn Lead.is_graded(self) -> Bool { @column < graded_columns }

pub inline fn Lead.grade_in(self, grades: Grades) -> Grade { grades.get(@column) }

pub inline fn Lead.estimate_by_grade(self, grade: Grade) -> F32 {
  @factor * (@ceiling * part_of_heaviest(grade))
}

pub inline fn Lead.estimate(self, top: Level) -> F32 {
  claim result >= 0.0

  proof a_product_is_close(@weight, ceiling_of(top), 0.0)

  @factor * ceiling_of(top)
}

// The same, but it's `nothing` where a required term is missing.
pub inline fn Lead.estimate_or_veto(self, top: Level) -> F32 {
  if top != 0 { @estimate(top) } else if @is_required { nothing } else { 0.0 }
}

// Returns the most that the term adds to a score in a branch whose top level is this.
pub inline fn Lead.bound(self, top: Level) -> F64 { @weight * @most_at(top) }

pub inline fn Lead.most_at(self, top: Level) -> F64 { min(F64(ceiling_of(top)), @heaviest) }

pub spec fn Lead.summary_in(self, district: District) -> Column {
  if @column < district.columns.size { district.columns[@column] } else { Column {} }
}

pub spec fn Lead.top_of(self, district: District, index: Int, leaf: Int?) -> Level {
  (if leaf is some(at) { @summary_in(district).tops.get(at) } else { @district_tops.get(index) })
    else 0
}

pub spec fn Lead.is_at(self, district: District, place: Place) -> Bool {
  has_bit(@summary_in(district).lanes[place / leaf_size], place % leaf_size)
}

// At this level, neither its estimate nor its exact bound is under what it adds to the item's
// score.
pub spec fn Lead.allows_for(self, goal: Goal, top: Level) -> Bool {
  goal.is_met(@estimate(top), goal.points_for(@wanted) + rounding)
    and (@wanted.weight_in(goal.entry.weights) else 0.0) <= @most_at(top) <= 1e20
    and (top != 0 or @can_be_missed(goal))
}

pub spec fn Lead.can_be_missed(self, goal: Goal) -> Bool {
  goal.lacks(@wanted) and not @is_required
}

// Everything that it reads of an item's district, leaf and grades allows for the item.
pub spec fn Lead.serves(self, goal: Goal, district: District) -> Bool {
  place = goal.place()
  @allows_for(goal, @district_tops.get(goal.index()) else 0)
    and @allows_for(goal, @summary_in(district).tops[place / leaf_size])
    and (@is_at(district, place) or @can_be_missed(goal))
    and if @is_graded() and place < district.members.size {
      grade = @grade_in(district.members[place].grades)
      goal.is_met(@estimate_by_grade(grade), goal.points_for(@wanted) + rounding)
        and (grade != 0 or @can_be_missed(goal))
    }
}

pub proof fn a_lead_serves_every_goal(lead: Lead, root: Root, scorer: Scorer, number: Int) {
  require root.is_valid(),
    lead.is_in(root),
    any wanted in words_in(scorer.clauses) { identical(wanted, lead.wanted) }
  claim if goal_for(root, scorer, number) is some(goal) and goal.index() < root.districts.size {
    lead.serves(goal, root.districts[goal.index()])
  }

  goal = goal_for(root, scorer, number) else return
  if goal.index() >= root.districts.size { return }
  term = lead.wanted.term else return
  the_words_allow_for_their_clauses(scorer.clauses, goal.entry.weights)
  prove goal.slot != nowhere and root.summarizes(number, term)
  (district, place) = (root.districts[goal.index()], goal.place())
  a_level_allows_for(lead, goal, lead.district_tops.get(goal.index()) else 0)
  a_level_allows_for(lead, goal, lead.summary_in(district).tops[place / leaf_size])
  if lead.is_graded() and place < district.members.size {
    a_grade_allows_for(lead, goal, lead.grade_in(district.members[place].grades))
  }
}

pub spec fn points_of(leads: [Lead], goal: Goal) -> Int {
  leads.sum(lead => goal.points_for(lead.wanted))
}
