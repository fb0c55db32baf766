// What a search knows of one of its terms: the term's part of each branch's summary.

import ./district { Column, District, Place }
import ./entry { TermId, Weight }
import ./estimate { factor_of }
import ./level { Level, ceiling_of }
import ./root { Root, district_of, place_of }
import ./scoring { Wanted }

// A rare term's posting, in a chain of those in one district. `next` counts from 1, or is 0.
data Link { next: u32, place: u16, level: Level }

pub type Lead {
  weight: Weight,
  factor: F32,
  pub readonly is_required: Bool,
  // No item has the term at a greater weight. A bound is exact at this one, so ties can be skipped.
  heaviest: Weight,
  // It's 0 for a rare term, which has the rest of these fields instead.
  column: Int,
  rare_tops: List<Level> = [],
  first_links: List<u32> = [],
  links: List<Link> = [],
  rare_column: Column = Column {},
}

pub fn Lead.new(root: Root, wanted: Wanted, term: TermId) -> Lead {
  column = root.column_of(term)
  heaviest = if column == 0 { 1e20 } else { root.commons[column].heaviest }
  Wanted { weight, is_required, .. } = wanted
  var lead = Lead { weight, factor: factor_of(weight), is_required, heaviest, column }
  if column == 0 { lead.sort_postings(root, term) }
  lead
}

// Chains the postings by district. Those of removed items go to a spare one at the end.
fn Lead.sort_postings(edit self, root: Root, term: TermId) {
  postings = root.postings[term]
  spare = root.districts.size
  slots = postings.map(posting => root.slots[posting.number()])
  var tops = List.filled(spare + 1, Level(0)), first_links = List.filled(spare + 1, u32(0))
  @links = List.filled_by(postings.size, at => {
    (index, level) = (min(district_of(slots[at]), spare), postings[at].level)
    tops[index] = max(tops[index], level)
    Link {
      next: replace(edit first_links[index], u32(at + 1)),
      place: u16(place_of(slots[at])),
      level,
    }
  })

  (@rare_tops, @first_links) = (tops, first_links)
}

pub fn Lead.district_tops(self, root: Root) -> [Level] {
  if @column == 0 { @rare_tops[..root.districts.size] } else { root.commons[@column].district_tops }
}

// Makes `column_in` right for a district.
pub inline fn Lead.enter(edit self, index: Int) {
  if @column != 0 { return }
  @rare_column = Column {}
  var next = @first_links[index]
  while next != 0 {
    link = @links[next - 1]
    @rare_column.include(Place(link.place), link.level)
    next = link.next
  }
}

pub inline fn Lead.prefetch(self, district: District) {
  if @column != 0 { district.columns.prefetch(@column) }
}

pub inline fn Lead.column_in(self, district: District) -> read Column {
  if @column == 0 { @rare_column } else { district.columns[@column] }
}

pub inline fn Lead.estimate(self, top: Level) -> F32 { @factor * ceiling_of(top) }

// Returns the most that the term adds to a score in a branch whose top level is this.
pub inline fn Lead.bound(self, top: Level) -> F64 {
  ceiling = F64(ceiling_of(top))
  @weight * if ceiling < @heaviest { ceiling } else { @heaviest }
}
