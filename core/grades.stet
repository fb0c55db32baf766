// A rough copy of an item's weights for the commonest terms, which is kept beside its position.
//
// Many items in a leaf share such a term, so the leaf's top weight says little about any one of
// them. Grades rule most of them out before their own weights are loaded.

// Terms get their columns in about the order of how common they are, so the first are graded.
pub const graded_columns = 24

// It's 0 if the item doesn't have the term. Otherwise its weight is at most `grade + 1` sixteenths
// of the term's heaviest, which stays true as heavier ones arrive.
pub type Grade = Int where 0 <= it <= top_grade

pub const top_grade = 15

const sixteenths: [F32; 16] = [0, 2, 3, 4, 5, 6, 7, 8, 9, 10, 11, 12, 13, 14, 15, 16]

// Keeps a division by a heaviest of 0 from giving a NaN. It's far below any level's ceiling.
const least_heaviest = 1e-300

// Four bits for each column.
pub type Grades { words: [u32; 3] = [0; 3] }

pub fn Grades.new() -> Grades { Grades {} }

pub inline fn grade_of(weight: F64, heaviest: F64) -> Grade {
  (weight / (heaviest + least_heaviest) * 16.0).to_int_clamped(1, top_grade)
}

// Returns the most that a weight with this grade can be, as a part of the heaviest.
pub inline fn part_of_heaviest(grade: Grade) -> F32 { sixteenths[grade] / 16.0 }

pub inline fn Grades.get(self, column: Size) -> Grade {
  require column < graded_columns

  Int(@words[column / 8] >> (column % 8 * 4)) & top_grade
}

// Column 0 is never read, so it stands in for those that aren't graded.
pub inline fn Grades.set(edit self, column: Size, grade: Grade) {
  at = column * Int(column < graded_columns)
  shift = at % 8 * 4
  @words[at / 8] = (@words[at / 8] & ~(u32(top_grade) << shift)) | (u32(grade) << shift)
}
