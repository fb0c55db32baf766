// A branch of the tree, which has up to 64 leaves of 32 items each.
//
// A district starts with its items arranged into compact leaves. Those that join it later fill the
// next leaves in order of arrival, until it's full and is built again.

import sorted/numbers { sort_u64s }
import ./entry { Weight }
import ./geometry { Area, Axis, Position }
import ./grades { Grades, graded_columns, top_grade }
import ./growth { growth_step_for }
import ./level { Level, a_higher_level_reaches, reaches }
import ./store { Number }

pub const leaf_size = 32
pub const leaf_count = 64
pub const capacity = leaf_size * leaf_count

// A district makes room for this many members at a time.
pub const members_step = 256

// An item's place in its district. Its leaf is `place / leaf_size`, and the remainder is its lane.
pub type Place = Int where 0 <= it < capacity

// A bit for each lane of a leaf.
pub type Lanes = u32

// What's left in the place of an item that has been removed.
pub const nobody: Number = 0xffff_ffff

// The area that a branch's items lie in, and their least id.
pub data Extent { area: Area, least_id: Int }

// What a district's leaves have of one term: which of their items have it, and its top weight.
pub data Column {
  tops: [Level; leaf_count] = [0; leaf_count],
  lanes: [Lanes; leaf_count] = [0; leaf_count],
}

pub data Member { position: Position, number: Number, grades: Grades = Grades.new() }

// A removal leaves the extents and columns as they were, since they still cover what's left.
pub type District {
  // By place.
  pub members: List<Member> = [],
  pub readonly extents: List<Extent> = [],
  pub columns: List<Column> = [],
  removed: Size = 0,
}

pub fn Extent.empty() -> Extent { Extent { area: Area.empty(), least_id: Int.max_value() } }

pub spec fn Extent.covers(self, position: Position, id: Int) -> Bool {
  @area.encloses(Area.at(position)) and @least_id <= id
}

pub inline fn Extent.include(edit self, position: Position, id: Int) {
  claim @covers(position, id)
  claim @area.encloses(old @area) and @least_id <= old @least_id

  @area = @area.joined(Area.at(position))
  @least_id = min(@least_id, id)
}

// The column shows that the item has the term, and doesn't understate its weight.
pub spec fn Column.covers(self, place: Place, weight: Weight) -> Bool {
  has_bit(@lanes[place / leaf_size], place % leaf_size)
    and reaches(@tops[place / leaf_size], weight)
}

pub spec fn Column.covers_all_that(self, other: Column) -> Bool {
  every place: Place {
    every weight: Weight {
      if other.covers(place, weight) { @covers(place, weight) }
    }
  }
}

pub inline fn Column.include(edit self, place: Place, level: Level) {
  claim every weight: Weight {
    if reaches(level, weight) { @covers(place, weight) }
  }

  claim @covers_all_that(old self)

  leaf = place / leaf_size
  proof {
    a_higher_level_reaches(level, max(@tops[leaf], level))
    a_higher_level_reaches(@tops[leaf], max(@tops[leaf], level))
  }

  @tops[leaf] = max(@tops[leaf], level)
  @lanes[leaf] |= 1 << (place % leaf_size)
}

pub fn Column.top(self) -> Level {
  claim every place: Place {
    every weight: Weight {
      if @covers(place, weight) { reaches(result, weight) }
    }
  }

  top = @tops.max() else 0
  prove every level in @tops {
    every weight: Weight {
      if reaches(level, weight) { reaches(top, weight) }
    }
  } by {
    a_higher_level_reaches(level, top)
  }

  top
}

pub inline fn Column.prefetch(self, place: Place) {
  @tops.prefetch(place / leaf_size)
  @lanes.prefetch(place / leaf_size)
}

pub inline fn Column.has(self, place: Place) -> Bool {
  claim result == has_bit(@lanes[place / leaf_size], place % leaf_size)

  (@lanes[place / leaf_size] >> (place % leaf_size)) & 1 == 1
}

// The index of each bit that's set in a mask of lanes or leaves, from the lowest.
pub type Bits { rest: u64, pub readonly mask: ProofOnly<u64>, pub readonly done: ProofOnly<Int> }
  claim 0 <= @done <= 64
  claim every at in 0..64 { has_bit(@rest, at) == (at >= @done and has_bit(@mask, at)) }

pub inline fn bits_of(mask: u64) -> Bits {
  claim result.mask == mask and result.done == 0

  Bits { rest: mask, mask: proof_only(mask), done: proof_only(0) }
}

pub Bits is Iterator {
  inline fn next(edit self) -> Int? {
    claim @mask == old @mask
    claim every at in old @done..(result else 64) { not has_bit(@mask, at) }
    claim if result is some(at) {
      old @done <= at and has_bit(@mask, at) and @done == at + 1
    } else {
      @done == 64
    }

    if @rest == 0 {
      @done = proof_only(64)
      return none
    }

    at = @rest.trailing_zeros()
    @rest &= @rest - 1
    @done = proof_only(at + 1)
    at
  }
}

pub fn District.new(column_count: Size) -> District {
  District { columns: List.filled(column_count, Column {}) }
}

pub spec fn District.has_an_extent_for_each_leaf(self) -> Bool {
  @members.size <= capacity and @extents.size == (@members.size + leaf_size - 1) / leaf_size
}

// How many of its items are left.
pub fn District.size(self) -> Int { @members.size - @removed }

pub fn District.is_full(self) -> Bool { @members.size == capacity }

pub fn District.is_mostly_removed(self) -> Bool { @removed * 2 > @members.size }

pub inline fn District.prefetch_next_place(self) {
  @members.prefetch(@members.size)
  @extents.prefetch(@members.size / leaf_size)
}

// Gives an item the next place. The caller has to add its terms to the columns.
internal inline fn District.add(edit self, member: Member, id: Int) -> Place {
  proved require @has_an_extent_for_each_leaf()
  claim @has_an_extent_for_each_leaf()
  claim result == old @members.size and identical(@members, old @members + [member])
  claim @extents[result / leaf_size].covers(member.position, id)
  claim every leaf, extent in old @extents {
    @extents[leaf].area.encloses(extent.area) and @extents[leaf].least_id <= extent.least_id
  }

  place = Place(@members.size)
  if place % leaf_size == 0 { @extents.push(Extent.empty()) }
  @extents[place / leaf_size].include(member.position, id)
  if place % members_step == 0 { @members.reserve_exact(members_step) }
  @members.push(member)
  place
}

pub fn District.remove(edit self, place: Place) {
  @members[place].number = nobody
  @removed += 1
}

pub fn District.reserve_columns(edit self, more: Size) {
  claim identical(self, old self)

  size = @columns.size + more
  @columns.reserve_exact(size.round_up(growth_step_for(size)) - @columns.size)
}

pub inline fn District.add_column(edit self) { @columns.push(Column {}) }

// The last column takes its place. Its term's weights aren't at hand, so they get the top grade.
pub fn District.remove_column(edit self, column: Size) {
  claim @has_lost_a_column(old self, column)

  @columns.swap_remove(column)
  if column >= graded_columns { return }
  for place in 0..@members.size {
    has_it = column < @columns.size and @columns[column].has(Place(place))
    @members[place].grades.set(column, if has_it { top_grade } else { 0 })
  }
}

pub spec fn District.has_lost_a_column(self, was: District, column: Size) -> Bool {
  @members.size == was.members.size
    and identical(@extents, was.extents)
    and @columns.size == was.columns.size - 1
    and (every at, summary in @columns {
      identical(summary, was.columns[if at == column { @columns.size } else { at }])
    })
    and every place, member in @members {
      member.is_regraded(was.members[place], column, @has_term(column, place))
    }
}

spec fn District.has_term(self, column: Size, place: Int) -> Bool {
  0 <= place < capacity
    and column < @columns.size
    and has_bit(@columns[column].lanes[place / leaf_size], place % leaf_size)
}

spec fn Member.is_regraded(self, was: Member, column: Size, has_it: Bool) -> Bool {
  @number == was.number and identical(@position, was.position) and every at in 1..graded_columns {
    @grades.get(at)
      == if at != column { was.grades.get(at) } else if has_it { top_grade } else { 0 }
  }
}

pub fn District.remaining(self) -> List<Member> {
  claim if has_nobody_twice(@members) { has_nobody_twice(result) }
  claim every member in result { member.number != nobody and is_among(member, @members) }
  claim every member in @members { member.number == nobody or is_among(member, result) }

  @members.filter(each => each.number != nobody)
}

pub spec fn has_nobody_twice(members: [Member]) -> Bool {
  every a in 0..members.size {
    every b in 0..a {
      members[a].number == nobody or members[a].number != members[b].number
    }
  }
}

pub spec fn is_among(member: Member, members: [Member]) -> Bool {
  any each in members { identical(each, member) }
}

// Sorts members along the longer side of their area, and returns that side.
pub fn sort_lengthwise(edit members: [Member]) -> Axis {
  claim is_permutation(members, old members)

  var area = Area.empty()
  for member in members { area = area.joined(Area.at(member.position)) }
  axis = area.longer_axis()
  sort_along(edit members, axis)
  axis
}

// Given members that are sorted along an axis, orders them so that each leaf is compact. It cuts
// them into slabs, and sorts each slab the other way.
pub fn arrange_in_leaves(edit members: [Member], sorted_along: Axis) {
  claim is_permutation(members, old members)

  slab_size = 8 * leaf_size
  for start in 0..members.size by slab_size {
    end = min(start + slab_size, members.size)
    sort_along(edit members[start..end], if sorted_along is :x { :y } else { :x })
  }
}

// The last bits of each coordinate give way to its index, so very close ones keep their order.
fn sort_along(edit members: [Member], axis: Axis) {
  require members.size <= capacity
  claim is_permutation(members, old members)

  index_bits = u64(capacity - 1)
  var keys = List.filled_by(members.size, at => {
    (members[at].position.along(axis).ordered_bits() & ~index_bits) | u64(at)
  })

  spec unsorted = keys
  prove every at, key in keys { key & index_bits == at }
  sort_u64s(edit keys)
  proof if members.first() is some(first) {
    permutation_map(keys, unsorted, key => members.get(Int(key & index_bits)) else first)
    prove identical(unsorted.map(key => members.get(Int(key & index_bits)) else first), members)
  }

  spec before = members
  sorted = keys.map(key => members[key & index_bits])
  prove if before.first() is some(first) {
    identical(keys.map(key => before.get(Int(key & index_bits)) else first), sorted)
  }

  members.copy_from(sorted)
}
