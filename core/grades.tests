expect grade_of(0.0, 0.0) == 1
expect grade_of(0.7, 0.7) == top_grade
expect part_of_heaviest(0) == 0.0

test "a grade is a little above its weight" {
  heaviest = each(1e-30, 0.7, 1e20)
  for step in 0..=1000 {
    part = F64(part_of_heaviest(grade_of(F64(step) / 1000.0 * heaviest, heaviest)))
    expect F64(step) / 1000.0 <= part <= max(F64(step) / 1000.0, 0.0625) + 0.0626
  }
}

test "setting a grade leaves the others alone" (changes: List<(u8, Grade)>) {
  var grades = Grades.new(), model = [0; 256]
  for (column, grade) in changes {
    grades.set(column % 32, grade)
    model[column % 32] = grade
  }

  for column in 1..graded_columns { expect grades.get(column) == model[column] }
}
