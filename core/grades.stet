// A rough copy of an item's weights for the commonest terms, which is kept beside its position.
//
// Many items in a leaf share such a term, so the leaf's top weight says little about any one of
// them. Grades rule most of them out before their own weights are loaded.

import ./entry { Weight }

// Terms get their columns in about the order of how common they are, so the first are graded.
pub const graded_columns = 24

// It's 0 if the item doesn't have the term. Otherwise its weight is at most `grade + 1` sixteenths
// of the term's heaviest, which stays true as heavier ones arrive.
pub type Grade = Int where 0 <= it <= top_grade

pub const top_grade = 15

const sixteenths: [F32; 16] = [0, 2, 3, 4, 5, 6, 7, 8, 9, 10, 11, 12, 13, 14, 15, 16]

// Keeps a division by a heaviest of 0 from giving a NaN. It's far below any level's ceiling.
const least_heaviest = 1e-55

// Four bits for each column.
pub type Grades { words: [u32; 3] = [0; 3] }

pub fn Grades.new() -> Grades { Grades {} }

// The item has the term, and the grade doesn't understate its weight.
pub spec fn is_fair(grade: Grade, weight: F64, heaviest: Weight) -> Bool {
  grade > 0 and weight <= F64(grade + 1) * heaviest * (1.000000000001 / 16.0) + 1e-50
}

pub proof fn a_grade_stays_fair(heaviest: Weight, heavier: Weight) {
  require heaviest <= heavier
  claim every grade: Grade {
    every weight: Weight {
      if is_fair(grade, weight, heaviest) { is_fair(grade, weight, heavier) }
    }
  }
}

pub proof fn the_top_grade_is_fair(heaviest: Weight) {
  claim every weight: Weight {
    if weight <= heaviest { is_fair(top_grade, weight, heaviest) }
  }
}

pub inline fn grade_of(weight: Weight, heaviest: Weight) -> Grade {
  claim if weight <= heaviest { is_fair(result, weight, heaviest) }

  share = weight / (heaviest + least_heaviest) * 16.0
  grade = share.to_int_clamped(1, top_grade)
  proof if 1e-51 <= heaviest and weight <= heaviest {
    share_is_under_its_grade(weight, heaviest, grade)
  }

  grade
}

// Returns the most that a weight with this grade can be, as a part of the heaviest.
pub inline fn part_of_heaviest(grade: Grade) -> F32 { sixteenths[grade] / 16.0 }

pub inline fn Grades.get(self, column: Size) -> Grade {
  require column < graded_columns

  Int(@words[column / 8] >> (column % 8 * 4)) & top_grade
}

// Column 0 is never read, so it stands in for those that aren't graded.
pub inline fn Grades.set(edit self, column: Size, grade: Grade) {
  claim every other in 1..graded_columns {
    @get(other) == if other == column { grade } else { (old self).get(other) }
  }

  at = column * Int(column < graded_columns)
  shift = at % 8 * 4
  @words[at / 8] = (@words[at / 8] & ~(u32(top_grade) << shift)) | (u32(grade) << shift)
}

proof fn share_is_under_its_grade(weight: Weight, heaviest: Weight, grade: Grade) {
  require 1e-51 <= heaviest <= 1e20, 0.0 <= weight <= heaviest
  require grade == (weight / (heaviest + least_heaviest) * 16.0).to_int_clamped(1, top_grade)
  claim is_fair(grade, weight, heaviest)

  share = weight / (heaviest + least_heaviest) * 16.0
  prove 0.0 <= share <= 16.1
  if grade < top_grade { prove share <= F64(grade + 1) }
}
