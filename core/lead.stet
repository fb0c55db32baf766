// One of a query's common terms, and where its part of each branch's summary is.

import ./district { Column, District }
import ./entry { Weight }
import ./estimate { factor_of }
import ./grades { Grade, Grades, graded_columns, part_of_heaviest }
import ./level { Level, ceiling_of, level_of }
import ./root { Root }
import ./scoring { Wanted }

pub type Lead {
  weight: Weight,
  factor: F32,
  pub readonly is_required: Bool,
  // No item has the term at a greater weight. A bound is exact at this one, so ties can be skipped.
  heaviest: Weight,
  ceiling: F32,
  column: u32,
  pub readonly district_tops: [Level],
}

// Returns none unless the term is common.
pub fn Lead.of(root: Root, wanted: Wanted) -> Lead? {
  from root

  column = root.column_of(try wanted.term)
  if column == 0 { return none }
  Lead {
    weight: wanted.weight,
    factor: factor_of(wanted.weight),
    is_required: wanted.is_required,
    heaviest: root.commons[column].heaviest,
    ceiling: ceiling_of(level_of(root.commons[column].heaviest)),
    column,
    district_tops: root.commons[column].district_tops,
  }
}

pub inline fn Lead.column_in(self, district: District) -> read Column {
  from district

  district.columns[@column]
}

// Starts loading the part of the column that's in use.
pub inline fn Lead.prefetch(self, district: District) {
  column = @column_in(district)
  last = district.extents.size - 1
  column.tops.prefetch(0)
  column.tops.prefetch(last)
  for leaf in [0, 16, min(32, last), min(48, last), last] { column.lanes.prefetch(leaf) }
}

pub inline fn Lead.is_graded(self) -> Bool { @column < graded_columns }

pub inline fn Lead.grade_in(self, grades: Grades) -> Grade { grades.get(@column) }

pub inline fn Lead.estimate_by_grade(self, grade: Grade) -> F32 {
  @factor * (@ceiling * part_of_heaviest(grade))
}

pub inline fn Lead.estimate(self, top: Level) -> F32 { @factor * ceiling_of(top) }

// Returns the most that the term adds to a score in a branch whose top level is this.
pub inline fn Lead.bound(self, top: Level) -> F64 { @weight * min(F64(ceiling_of(top)), @heaviest) }
