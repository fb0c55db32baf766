part of lead

pub spec fn Lead.is_in(self, root: Root) -> Bool {
  @wanted.term is some(term)
    and @column == column_for(root.columns, term)
    and 0 < @column < root.commons.size
    and identical(@heaviest, root.commons[@column].heaviest)
    and @district_tops == root.commons[@column].district_tops
}

pub spec fn are_leads_of(leads: [Lead], root: Root, clause: Clause) -> Bool {
  every choice in clause.choices {
    if is_common(root, Wanted.of(clause, choice)) {
      any lead in leads {
        identical(lead.wanted, Wanted.of(clause, choice)) and lead.is_in(root)
      }
    }
  }
}

proof fn a_level_allows_for(lead: Lead, goal: Goal, top: Level) {
  require if lead.wanted.weight_in(goal.entry.weights) is some(weight) {
    reaches(top, weight) and weight <= lead.heaviest
  } else {
    not lead.is_required
  }

  claim lead.allows_for(goal, top)

  a_product_is_close(
    lead.weight,
    ceiling_of(top),
    lead.wanted.weight_in(goal.entry.weights) else 0.0,
  )
  a_close_part_is_worth_its_word(goal, lead.wanted, lead.estimate(top))
}

proof fn a_grade_allows_for(lead: Lead, goal: Goal, grade: Grade) {
  require if lead.wanted.weight_in(goal.entry.weights) is some(weight) {
    is_fair(grade, weight, lead.heaviest)
  }

  claim goal.is_met(lead.estimate_by_grade(grade), goal.points_for(lead.wanted) + rounding)

  weight = lead.wanted.weight_in(goal.entry.weights) else 0.0
  a_part_of_the_ceiling(lead.ceiling, lead.heaviest, grade, weight)
  a_product_is_close(lead.weight, lead.ceiling * part_of_heaviest(grade), weight)
  a_close_part_is_worth_its_word(goal, lead.wanted, lead.estimate_by_grade(grade))
}

proof fn a_part_of_the_ceiling(ceiling: F32, heaviest: Weight, grade: Grade, weight: Weight) {
  spec part = ceiling * part_of_heaviest(grade)

  require least_ceiling <= ceiling <= 2e20, F64(ceiling) >= heaviest
  require weight == 0.0 or is_fair(grade, weight, heaviest)

  claim 0.0 <= part <= 2e20 and F64(part) >= weight * (1.0 - 8e-8)

  prove F64(part_of_heaviest(grade)) == if grade == 0 { 0.0 } else { F64(grade + 1) / 16.0 } by {
    cases grade
  }

  prove 0.0 <= part_of_heaviest(grade) <= 1.0 by { cases grade }
  if grade > 0 {
    a_share_of_a_ceiling(ceiling, heaviest, part_of_heaviest(grade), F64(grade + 1), weight)
  }
}

proof fn a_share_of_a_ceiling(
  ceiling: F32,
  heaviest: F64,
  share: F32,
  sixteenths: F64,
  weight: F64,
) {
  require least_ceiling <= ceiling <= 2e20, 0.0 <= heaviest <= 1e20, F64(ceiling) >= heaviest
  require 2.0 <= sixteenths <= 16.0,
    0.0 <= share <= 1.0,
    F64(share) == sixteenths / 16.0,
    0.0 <= weight <= 1e20
  require weight == 0.0 or weight <= sixteenths * heaviest * (1.000000000001 / 16.0) + 1e-50
  claim F64(ceiling * share) >= weight * (1.0 - 8e-8)
}

pub proof fn a_bound_is_in_range(lead: Lead, top: Level) {
  claim 0.0 <= lead.most_at(top) <= 1e20 and 0.0 <= lead.bound(top) <= 2e40
  claim identical(lead.bound(top), lead.wanted.weight * lead.most_at(top))
}
