// The top of a tree of three wide levels: the root has districts, a district has leaves, and a leaf
// has items. Every district and leaf has a summary of its extent and of each term's top weight.
//
// The summaries are kept by term, so that a search reads only those of its own terms. A common term
// has a column in every district. A rare one would leave those nearly empty, so it just has a list
// of postings, which a search sorts into the districts.

import ./district as branches {
  Column, District, Extent, Member, Place, arrange_in_leaves, capacity, each_bit, growth_step,
  leaf_size, nobody, sort_lengthwise,
}
import ./entry { TermId, Weight }
import ./estimate { row_size }
import ./geometry { Axis, Position }
import ./grades { grade_of, graded_columns, top_grade }
import ./level { Level, ceiling_of, level_of }
import ./router { Router }
import ./store { Number, Store }

// An item's district times `capacity`, plus its place there.
pub type Slot = u32

// The slot of an item that has been removed, or is still among the arrivals.
pub const nowhere: Slot = 0xffff_ffff

// Items enter the tree this many at a time, so that their cache misses overlap.
const batch_size = 32

// An item with this many terms doesn't wait for the rest of its batch, since every search reads the
// arrivals.
const long_item = 128

// How far ahead of its work a loop starts loading memory.
const lookahead = 16

// A term is common once one item in this many has it, and at least `least_common` do.
const common_share = 128
const least_common = 64

// Says that an item has a rare term. The number is in halves so that there's no padding.
pub type Posting { low: u16, high: u16, pub readonly level: Level }

// `count` and `heaviest` include items that have been removed since. `district_tops` is padded to
// whole rows.
pub data Common { term: TermId, count: Size, heaviest: Weight, district_tops: List<Level> }

// One term of an arriving item. For a common term, `key` is its column and `item` is a slot. For a
// rare one, they're its id and a number.
data Mention { key: u32, item: u32, weight: Weight }

pub type Root {
  pub readonly districts: List<District>,
  pub readonly extents: List<Extent>,
  // The newest items, which are in no district yet.
  pub readonly arrivals: List<Member>,
  // By item number.
  pub readonly slots: List<Slot>,
  // By term, but only as far as the last common one and one more. Common terms tend to be among
  // the first, so this stays in the cache.
  columns: List<u32>,
  // By term, and each in order of number.
  pub readonly postings: List<List<Posting>>,
  // By column.
  pub readonly commons: List<Common>,
  router: Router,
  // The district that each of the arrivals will join.
  homes: List<Int>,
  scratch: List<Mention>,
}

fn Posting.new(number: Number, level: Level) -> Posting {
  Posting { low: u16.wrap(number), high: u16(number >> 16), level }
}

pub fn Posting.number(self) -> Number { (u32(@high) << 16) | u32(@low) }

pub fn district_of(slot: Slot) -> Int { Int(slot) / capacity }

pub fn place_of(slot: Slot) -> Place { Int(slot) % capacity }

pub fn Root.new() -> Root {
  Root {
    districts: [District.new(1)],
    extents: [Extent.empty()],
    arrivals: [],
    slots: [],
    columns: [0],
    postings: [],
    commons: [Common { term: 0, count: 0, heaviest: 0.0, district_tops: List.filled(row_size, 0) }],
    router: Router.new(),
    homes: [],
    scratch: [],
  }
}

// Makes room for every term id below `count`.
pub fn Root.expect_terms(edit self, count: Size) {
  if count > @postings.size { @postings.grow_to(count, []) }
}

// Every rare term has column 0, which nothing reads, so that loops needn't branch.
pub inline fn Root.column_of(self, term: TermId) -> u32 {
  @columns[min(Int(term), @columns.size - 1)]
}

// Returns the district for a new item, and starts loading it.
pub fn Root.home_for(self, position: Position) -> Int {
  home = @router.district_for(position)
  @districts.prefetch(home)
  @extents.prefetch(home)
  home
}

// Adds the item that was last added to the store.
pub fn Root.insert(edit self, store: Store, number: Number, position: Position, home: Int) {
  require number == @slots.size

  if @homes.last() is some(earlier) { @districts[earlier].prefetch_next_place() }
  @slots.push(nowhere)
  @arrivals.push(Member { position, number })
  @homes.push(home)
  if @arrivals.size == batch_size or store.terms_of(number).size >= long_item {
    @settle_arrivals(store)
  }
}

// Takes out an item that's in the tree, and returns its position.
pub fn Root.remove(edit self, store: Store, number: Number) -> Position {
  slot = replace(edit @slots[number], nowhere)
  if slot == nowhere {
    at = @arrivals.find_where(each => each.number == number) else panic("it's in no other place")
    @homes.remove(at)
    return @arrivals.remove(at).position
  }

  edit district = @districts[district_of(slot)]
  position = district.members[place_of(slot)].position
  district.remove(place_of(slot))
  if district.is_mostly_removed() { @rebuild(store, district_of(slot), district.remaining()) }
  position
}

// Returns every item's number and position, in the order in which they arrived.
pub fn Root.members(self) -> List<Member> {
  var members = List<Member>()
  for number, slot in @slots {
    if slot == nowhere { continue }
    position = @districts[district_of(slot)].members[place_of(slot)].position
    members.push(Member { position, number: Number(number) })
  }

  members + @arrivals
}

// Moves the arrivals into districts.
pub fn Root.settle_arrivals(edit self, store: Store) {
  var mention_count = 0
  district_count = @districts.size
  for at in 0..@arrivals.size {
    while @districts[@homes[at]].is_full() {
      @make_room(store, @homes[at], @arrivals[at].position)
      @homes = @arrivals.map(member => @router.district_for(member.position))
    }

    @admit(store, @arrivals[at], @homes[at])
    mention_count += store.terms_of(@arrivals[at].number).size
  }

  // The common terms go at the front of the list, and the rare ones at its back. Each is
  // written to both ends, to save a branch, so there's a spare place between them.
  var mentions = @scratch.take(), front = 0, back = mention_count
  mentions.grow_to(mention_count + 1, Mention { key: 0, item: 0, weight: 0.0 })
  for member in @arrivals {
    slot = @slots[member.number]
    weights = store.weights_of(member.number)
    for at, term in store.terms_of(member.number) {
      column = @column_of(term)
      mentions[front] = Mention { key: column, item: slot, weight: weights[at] }
      mentions[back] = Mention { key: term, item: member.number, weight: weights[at] }
      @postings.prefetch(term)
      front += Int(column != 0)
      back -= Int(column == 0)
    }
  }

  @arrivals.clear()
  @homes.clear()
  @add_to_columns(mentions[..front])
  for term in @add_postings(mentions[back + 1..=mention_count]) {
    if @column_of(term) == 0 { @make_common(store, term) }
  }

  @scratch = mentions
  if @districts.size > district_count { @drop_thin_columns() }
}

inline fn Root.admit(edit self, store: Store, member: Member, home: Int) {
  id = store.id_of(member.number)
  @slots[member.number] = Slot(home * capacity + @districts[home].add(member, id))
  @extents[home].include(member.position, id)
}

fn Root.add_to_columns(edit self, mentions: [Mention]) {
  for at, mention in mentions {
    later = mentions[min(at + lookahead, mentions.size - 1)]
    @districts[district_of(later.item)].columns[later.key].prefetch(place_of(later.item))
    @commons[later.key].district_tops.prefetch(district_of(later.item))
    @add_to_column(mention.key, mention.item, mention.weight)
  }
}

inline fn Root.add_to_column(edit self, column: Int, slot: Slot, weight: Weight) {
  level = level_of(weight)
  @districts[district_of(slot)].columns[column].include(place_of(slot), level)
  edit common = @commons[column]
  common.count += 1
  common.heaviest = max(common.heaviest, weight)
  @districts[district_of(slot)].members[place_of(slot)].grades.set(
    column,
    grade_of(weight, common.heaviest),
  )
  edit top = common.district_tops[district_of(slot)]
  top = max(top, level)
}

// Takes the mentions with the newest first, and returns the terms that have become common. One
// may be there more than once.
fn Root.add_postings(edit self, mentions: [Mention]) -> List<TermId> {
  common_count = @common_count()
  var now_common = List<TermId>()
  for at, mention in reverse mentions {
    later = mentions[max(at - lookahead, 0)].key
    @postings[later].prefetch(@postings[later].size)
    edit postings = @postings[mention.key]
    grow_gently(edit postings)
    postings.push(Posting.new(mention.item, level_of(mention.weight)))
    if postings.size >= common_count { now_common.push(mention.key) }
  }

  now_common
}

// Makes room for a push. A list grows by at most a half at a time, where `push` would double it.
inline fn grow_gently(edit postings: List<Posting>) {
  step = max(1 << u64(postings.size / 4).bit_width(), 8)
  if postings.size & (step - 1) == 0 { postings.reserve_exact(step) }
}

fn Root.common_count(self) -> Size { max(@slots.size / common_share, least_common) }

fn Root.make_common(edit self, store: Store, term: TermId) {
  column = @commons.size
  @columns.grow_to(Int(term) + 2, 0)
  @columns[term] = u32(column)
  @commons.push(Common {
    term,
    count: 0,
    heaviest: 0.0,
    district_tops: List.filled(@districts.size.round_up(row_size), 0),
  })

  for edit district in @districts {
    district.columns.reserve_exact(8 - column % 8)
    district.columns.push(Column {})
  }

  for posting in @postings[term].take() {
    slot = @slots[posting.number()]
    if slot == nowhere { continue }

    // The exact weight only helps with ties, which isn't worth a search through a long item.
    weight = if store.terms_of(posting.number()).size < long_item {
      store.weight_or_zero(posting.number(), term)
    } else {
      min(F64(ceiling_of(posting.level)), 1e20)
    }

    @add_to_column(column, slot, weight)
  }
}

// A term that was common while the index was small may not be any more.
fn Root.drop_thin_columns(edit self) {
  for column in reverse 1..@commons.size {
    if @commons[column].count < @common_count() / 2 { @make_rare(column) }
  }
}

// Turns a column back into postings, each of which has its leaf's top level.
fn Root.make_rare(edit self, column: Int) {
  edit postings = @postings[@commons[column].term]
  for district in @districts {
    summary = district.columns[column]
    for leaf in 0..district.extents.size {
      each_bit(summary.lanes[leaf], lane => {
        number = district.members[leaf * leaf_size + lane].number
        if number != nobody { postings.push(Posting.new(number, summary.tops[leaf])) }
      })
    }
  }

  postings.sort_by_int(posting => Int(posting.number()))

  // The last column takes its place.
  @columns[@commons[@commons.size - 1].term] = u32(column)
  @columns[@commons.swap_remove(column).term] = 0
  for edit district in @districts {
    district.columns.swap_remove(column)
    if column >= graded_columns { continue }
    for place, edit member in district.members {
      has_it = column < district.columns.size and district.columns[column].has(Place(place))
      member.grades.set(column, if has_it { top_grade } else { 0 })
    }
  }
}

// Builds a full district again, as two unless many of its items have been removed. The router has
// to send `inside` to it.
fn Root.make_room(edit self, store: Store, full: Int, inside: Position) {
  var members = @districts[full].remaining()
  if members.size <= capacity * 3 / 4 { return @rebuild(store, full, members) }

  axis = sort_lengthwise(edit members)
  half = (members.size / 2).round_up(leaf_size)
  is_balanced = @router.divide(inside, axis, members[half].position.along(axis))
  @districts.push(District.new(0))
  @extents.push(Extent.empty())
  for edit common in @commons {
    common.district_tops.grow_to(@districts.size.round_up(row_size), 0)
  }

  @build(store, full, edit members[..half], axis)
  @build(store, @districts.size - 1, edit members[half..], axis)
  if not is_balanced {
    @router = Router.among(@extents.map(extent => extent.area.center()))
  }
}

fn Root.rebuild(edit self, store: Store, index: Int, take members: List<Member>) {
  axis = sort_lengthwise(edit members)
  @build(store, index, edit members, axis)
}

// Replaces a district by one with exact summaries of some members, which are sorted along `axis`.
fn Root.build(edit self, store: Store, index: Int, edit members: [Member], axis: Axis) {
  arrange_in_leaves(edit members, axis)
  for member in members { store.prefetch_record(member.number) }

  var district = District.new(@commons.size), extent = Extent.empty()
  district.members.reserve_exact((members.size + 1).round_up(growth_step))
  for at, member in members {
    if members.get(at + lookahead) is some(later) {
      store.prefetch_terms(later.number)
      @slots.prefetch(later.number)
    }

    id = store.id_of(member.number)
    place = district.add(member, id)
    extent.include(member.position, id)
    @slots[member.number] = Slot(index * capacity + place)
    weights = store.weights_of(member.number)
    for nth, term in store.terms_of(member.number) {
      district.columns[@column_of(term)].include(place, level_of(weights[nth]))
    }
  }

  for column, summary in district.columns {
    @commons[column].district_tops[index] = summary.tops.max() else 0
  }

  (@districts[index], @extents[index]) = (district, extent)
}
