// One of a query's common terms, and where its part of each branch's summary is.

import ./district { Column, District }
import ./entry { Weight }
import ./estimate { factor_of }
import ./level { Level, ceiling_of }
import ./root { Root }
import ./scoring { Wanted }

pub type Lead {
  weight: Weight,
  factor: F32,
  pub readonly is_required: Bool,
  // No item has the term at a greater weight. A bound is exact at this one, so ties can be skipped.
  heaviest: Weight,
  column: u32,
  pub readonly district_tops: [Level],
}

// Returns none unless the term is common.
pub fn Lead.of(root: Root, wanted: Wanted) -> Lead? {
  from root

  column = root.column_of(try wanted.term)
  if column == 0 { return none }
  Lead {
    weight: wanted.weight,
    factor: factor_of(wanted.weight),
    is_required: wanted.is_required,
    heaviest: root.commons[column].heaviest,
    column,
    district_tops: root.commons[column].district_tops,
  }
}

pub inline fn Lead.column_in(self, district: District) -> read Column {
  from district

  district.columns[@column]
}

pub inline fn Lead.prefetch(self, district: District) { district.columns.prefetch(@column) }

pub inline fn Lead.estimate(self, top: Level) -> F32 { @factor * ceiling_of(top) }

// Returns the most that the term adds to a score in a branch whose top level is this.
pub inline fn Lead.bound(self, top: Level) -> F64 { @weight * min(F64(ceiling_of(top)), @heaviest) }
