// The top of a tree of three wide levels: the root has districts, a district has leaves, and a leaf
// has items. Every district and leaf has a summary of its extent and of each term's top weight.
//
// The summaries are kept by term, so that a search reads only those of its own terms. A common term
// has a column in every district. A rare one would leave those nearly empty, so it just has a list
// of postings, which a search sorts into the districts.

part lemmas/placement, lemmas/summaries

import ./district as branches {
  Column, District, Extent, Member, Place, arrange_in_leaves, bits_of, capacity, growth_step,
  has_nobody_twice, is_among, leaf_size, nobody, sort_lengthwise,
}
import ./entry { Entry, TermId, Weight, Weights }
import ./estimate { row_size }
import ./geometry { Position }
import ./grades { a_grade_stays_fair, grade_of, graded_columns, is_fair, the_top_grade_is_fair }
import ./level { Level, a_higher_level_reaches, ceiling_of, level_of, reaches }
import ./router { Router }
import ./store { Number, Store, Stored }

// An item's district times `capacity`, plus its place there.
pub type Slot = u32

// The slot of an item that has been removed, or is still among the arrivals.
pub const nowhere: Slot = 0xffff_ffff

// With one more, a slot could be `nowhere`. It takes some two billion items to get there.
pub const most_districts = (1 << 21) - 1

// Items enter the tree this many at a time, so that their cache misses overlap.
const batch_size = 32

// An item with this many terms doesn't wait for the rest of its batch, since every search reads the
// arrivals.
const long_item = 128

// How far ahead of its work a loop starts loading memory.
const lookahead = 16

// A term is common once one item in this many has it, and at least `least_common` do.
const common_share = 128
const least_common = 64

// Says that an item has a rare term. The number is in halves so that there's no padding.
pub type Posting { low: u16, high: u16, pub readonly level: Level }

// `count` and `heaviest` include items that have been removed since. `district_tops` is padded to
// whole rows.
pub data Common { term: TermId, count: Size, heaviest: Weight, district_tops: List<Level> }

// One term of an arriving item. For a common term, `key` is its column and `item` is a slot. For a
// rare one, they're its id and a number.
data Mention { key: u32, item: u32, weight: Weight }

pub type Root {
  // By item number, and none once it's removed. The claims say that the tree has just these.
  pub readonly entries: ProofOnly<List<Entry?>> = proof_only([]),
  pub readonly districts: List<District>,
  pub readonly extents: List<Extent>,
  // The newest items, which are in no district yet.
  pub readonly arrivals: List<Member>,
  // By item number.
  pub readonly slots: List<Slot>,
  // By term, but only as far as the last common one and one more. Common terms tend to be among
  // the first, so this stays in the cache.
  pub readonly columns: List<u32>,
  // By term, and each in order of number.
  pub readonly postings: List<List<Posting>>,
  // By column.
  pub readonly commons: List<Common>,
  router: Router,
  // The district that each of the arrivals will join.
  homes: List<Int>,
  scratch: List<Mention>,
}

fn Posting.new(number: Number, level: Level) -> Posting {
  claim result.number() == number and result.level == level

  Posting { low: u16.wrap(number), high: u16(number >> 16), level }
}

pub fn Posting.number(self) -> Number { (u32(@high) << 16) | u32(@low) }

pub fn district_of(slot: Slot) -> Int { Int(slot) / capacity }

pub fn place_of(slot: Slot) -> Place { Int(slot) % capacity }

// Every item is in one place, which is in a district or among the arrivals, and the summaries cover
// each one that's in a district.
pub spec fn Root.is_valid(self) -> Bool {
  opaque
  @is_in_order()
    and are_waiting(@arrivals, @entries, @slots)
    and are_below(@postings, @first_waiting())
    and every number, slot in @slots {
      slot == nowhere or every term: TermId { @summarizes(number, term) }
    }
}

// The store has these items' ids and weights, under the same numbers.
pub spec fn are_stored(entries: [Entry?], store: Store) -> Bool {
  store.is_valid() and entries.size <= store.items.size and every number, each in entries {
    if each is some(entry) {
      identical(store.items[number], some(Stored { id: entry.id, weights: entry.weights }))
    }
  }
}

pub spec fn Root.has(self, number: Int) -> Bool {
  0 <= number < @entries.size and @entries[number] is not none
}

pub fn Root.new() -> Root {
  claim result.is_valid() and result.entries.size == 0

  Root {
    districts: [District.new(1)],
    extents: [Extent.empty()],
    arrivals: [],
    slots: [],
    columns: [0],
    postings: [],
    commons: [Common { term: 0, count: 0, heaviest: 0.0, district_tops: List.filled(row_size, 0) }],
    router: Router.new(),
    homes: [],
    scratch: [],
  }
}

// Makes room for every term id below `count`.
internal fn Root.expect_terms(edit self, count: Size) {
  proved require @is_valid()
  claim @is_valid() and identical(@entries, old @entries)

  if count > @postings.size { @postings.grow_to(count, []) }
}

// Every rare term has column 0, which nothing reads, so that loops needn't branch.
pub inline fn Root.column_of(self, term: TermId) -> u32 {
  claim result == column_for(@columns, term)

  @columns[min(Int(term), @columns.size - 1)]
}

// There are none unless the term is rare.
pub fn Root.postings_of(self, term: TermId?) -> [Posting] {
  claim identical(result, @posted(term))

  if term is some(id) { @postings[id] } else { [] }
}

// Returns the district for a new item, and starts loading it.
pub fn Root.home_for(self, position: Position) -> Int {
  home = @router.district_for(position)
  @districts.prefetch(home)
  @extents.prefetch(home)
  home
}

// Adds the item that was last added to the store.
internal fn Root.insert(edit self, store: Store, number: Number, position: Position, home: Int) {
  spec added =
    store.items[number].map(item => Entry { id: item.id, position, weights: item.weights })
  require number == @slots.size, number != nobody
  proved require @is_valid() and are_stored(@entries, store) and store.has(number)
  proved require added is some(entry) and entry.weights.terms.all_distinct(term => term)
  claim @is_valid() and identical(@entries, old @entries + [added])

  @entries = proof_only(@entries + [added])
  if @homes.last() is some(earlier) { @districts[earlier].prefetch_next_place() }
  @slots.push(nowhere)
  @arrivals.push(Member { position, number })
  @homes.push(home)
  if @arrivals.size == batch_size or store.terms_of(number).size >= long_item {
    @settle_arrivals(store)
  }
}

// Takes out an item that's in the tree, and returns its position.
internal fn Root.remove(edit self, store: Store, number: Number) -> Position {
  proved require @is_valid() and are_stored(@entries, store) and @has(number)
  claim @is_valid() and identical(@entries, (old @entries).with_item_at(number, none))
  claim (old @entries)[number] is some(entry) and identical(result, entry.position)

  @entries = proof_only(@entries.with_item_at(number, none))
  slot = replace(edit @slots[number], nowhere)
  if slot == nowhere {
    at = @arrivals.find_where(each => each.number == number) else panic("it's in no other place")
    @homes.remove(at)
    return @arrivals.remove(at).position
  }

  edit district = @districts[district_of(slot)]
  position = district.members[place_of(slot)].position
  district.remove(place_of(slot))
  if district.is_mostly_removed() { @rebuild(store, district_of(slot)) }
  position
}

// Returns each item's position by its number, or none if it has been removed.
internal fn Root.positions(self) -> List<Position?> {
  proved require @is_valid()
  claim result.size == @entries.size
  claim every number, entry in @entries { identical(result[number], entry?.position) }

  var positions = List<Position?>.filled(@slots.size, none)
  for number, slot in @slots {
    invariant positions.size == @slots.size and every n in 0..@slots.size {
      identical(
        positions[n],
        if n < number and @slots[n] != nowhere { @entries[n]?.position } else { none },
      )
    }

    if slot == nowhere { continue }
    positions[number] = @districts[district_of(slot)].members[place_of(slot)].position
  }

  for at, member in @arrivals {
    invariant positions.size == @slots.size and every n in 0..@slots.size {
      if @slots[n] != nowhere or @entries[n] is none {
        identical(positions[n], @entries[n]?.position)
      }
    }

    invariant every k in 0..at {
      identical(positions[@arrivals[k].number], some(@arrivals[k].position))
    }

    positions[member.number] = member.position
  }

  positions
}

// Moves the arrivals into districts.
internal fn Root.settle_arrivals(edit self, store: Store) {
  proved require @is_valid() and are_stored(@entries, store)
  claim @is_valid() and identical(@entries, old @entries)

  district_count = @districts.size
  spec first_new = @first_waiting()
  mention_count = @admit_arrivals(store)
  var mentions = @scratch.take()
  mentions.grow_to(mention_count + 1, Mention { key: 0, item: 0, weight: 0.0 })
  spare = @gather(store, edit mentions[..=mention_count])

  prove every number in 0..@slots.size {
    every term: TermId {
      @summarizes(number, term)
        or @is_mentioned(
          Number(number),
          term,
          mentions[..spare],
          mentions[spare + 1..=mention_count],
        )
    }
  }

  @add_to_columns(mentions[..spare])
  prove every number in 0..@slots.size {
    every term: TermId {
      @summarizes(number, term) or any mention in mentions[spare + 1..=mention_count] {
        mention.key == term and mention.item == number
      }
    }
  }

  now_common = @add_postings(mentions[spare + 1..=mention_count], proof_only(first_new))

  // Each of the arrivals' terms was in one of the two lists, so now the summaries lack nothing.
  prove every number in 0..@slots.size {
    every term: TermId { @summarizes(number, term) }
  }

  @arrivals.clear()
  @homes.clear()
  if not now_common.is_empty() { @reserve_columns(Set.of(now_common).size) }
  for term in now_common {
    invariant @is_settled()

    if @column_of(term) == 0 { @make_common(store, term) }
  }

  @scratch = mentions
  if @districts.size > district_count { @drop_thin_columns() }
}

// Puts the arrivals' common terms at the front of the list, and their rare ones at its back. Each
// is written to both ends, to save a branch, so there's a spare place between them, which it
// returns.
inline fn Root.gather(self, store: Store, edit mentions: [Mention]) -> Size {
  proved require @is_in_order() and are_stored(@entries, store) and @has_admitted(@arrivals)
  proved require mentions.size == term_count(@arrivals, @entries) + 1
  claim result < mentions.size
  claim every mention in mentions[..result] { @is_for_a_column(mention) }
  claim @are_for_postings(mentions[result + 1..], @first_waiting())
  claim every member in @arrivals {
    every term: TermId {
      @is_mentioned(member.number, term, mentions[..result], mentions[result + 1..])
    }
  }

  var front = 0, back = mentions.size - 1
  for nth, member in @arrivals {
    invariant 0 <= front <= back < mentions.size
      and back - front == term_count(@arrivals[nth..], @entries)

    invariant every earlier in @arrivals[..nth] {
      every term: TermId {
        @is_mentioned(earlier.number, term, mentions[..front], mentions[back + 1..])
      }
    }

    slot = @slots[member.number]
    (terms, weights) = (store.terms_of(member.number), store.weights_of(member.number))
    for at, term in terms {
      invariant back - front == terms.size - at + term_count(@arrivals[nth + 1..], @entries)
      invariant every mention in mentions[..front] { @is_for_a_column(mention) }
      invariant @are_for_postings(mentions[back + 1..], @first_waiting())
      invariant every mention in mentions[back + 1..] {
        mention.item < member.number
          or (mention.item == member.number and terms[..at].has(mention.key))
      }

      invariant every earlier in @arrivals[..nth] {
        every other: TermId {
          @is_mentioned(earlier.number, other, mentions[..front], mentions[back + 1..])
        }
      }

      invariant every other in terms[..at] {
        @is_mentioned(member.number, other, mentions[..front], mentions[back + 1..])
      }

      prove identical(weight_of(@entries, member.number, term), some(weights[at]))
      column = @column_of(term)
      mentions[front] = Mention { key: column, item: slot, weight: weights[at] }
      mentions[back] = Mention { key: term, item: member.number, weight: weights[at] }
      @postings.prefetch(term)
      front += Int(column != 0)
      back -= Int(column == 0)
    }
  }

  front
}

// Gives each arrival a place, and returns how many terms they have.
inline fn Root.admit_arrivals(edit self, store: Store) -> Int {
  proved require @is_valid() and are_stored(@entries, store)
  claim @is_in_order() and are_waiting([], @entries, @slots) and @keeps_summaries_of(old self)
  claim @has_admitted(@arrivals) and result == term_count(@arrivals, @entries)

  var mention_count = 0
  for at in 0..@arrivals.size {
    invariant @is_in_order() and are_waiting(@arrivals[at..], @entries, @slots)
    invariant mention_count == term_count(@arrivals[..at], @entries)

    while @districts[@homes[at]].is_full() {
      invariant @is_in_order() and are_waiting(@arrivals[at..], @entries, @slots)

      @make_room(store, @homes[at], @arrivals[at].position)
      @homes = @arrivals.map(member => @router.district_for(member.position))
    }

    @admit(store, @arrivals[at], @homes[at])
    mention_count += store.terms_of(@arrivals[at].number).size
  }

  mention_count
}

inline fn Root.admit(edit self, store: Store, member: Member, home: Int) {
  proved require @is_in_order() and are_stored(@entries, store)
  proved require is_an_entry(member, @entries) and @slots[member.number] == nowhere
  claim @is_in_order() and @slots[member.number] != nowhere and @keeps_summaries_of(old self)
  claim every n in 0..@slots.size { n == member.number or @slots[n] == (old @slots)[n] }

  id = store.id_of(member.number)
  @slots[member.number] = Slot(home * capacity + @districts[home].add(member, id))
  @extents[home].include(member.position, id)
}

fn Root.add_to_columns(edit self, mentions: [Mention]) {
  proved require @is_in_order() and every mention in mentions { @is_for_a_column(mention) }
  claim @is_in_order() and @keeps_summaries_of(old self)
  claim every mention in mentions { @has_in_column(mention.key, mention.item) }

  for at, mention in mentions {
    later = mentions[min(at + lookahead, mentions.size - 1)]
    @districts[district_of(later.item)].columns[later.key].prefetch(place_of(later.item))
    @commons[later.key].district_tops.prefetch(district_of(later.item))
    @add_to_column(mention.key, mention.item, mention.weight)
  }
}

inline fn Root.add_to_column(edit self, column: u32, slot: Slot, weight: Weight) {
  proved require @is_in_order() and @is_for_a_column(Mention { key: column, item: slot, weight })
  claim @is_in_order() and @keeps_summaries_of(old self) and @has_in_column(column, slot)

  level = level_of(weight)
  edit district = @districts[district_of(slot)]
  district.columns[column].include(place_of(slot), level)
  edit common = @commons[column]
  common.count += 1
  proof a_grade_stays_fair(common.heaviest, max(common.heaviest, weight))
  common.heaviest = max(common.heaviest, weight)
  district.members[place_of(slot)].grades.set(column, grade_of(weight, common.heaviest))
  edit top = common.district_tops[district_of(slot)]
  proof {
    a_higher_level_reaches(level, max(top, level))
    a_higher_level_reaches(top, max(top, level))
  }

  top = max(top, level)
  prove have_the_same_places(old @districts, @districts)
}

// Takes the mentions with the newest first, and returns the terms that have become common. One
// may be there more than once.
fn Root.add_postings(edit self, mentions: [Mention], first_new: ProofOnly<Int>) -> List<TermId> {
  proved require @is_in_order() and are_below(@postings, first_new) and first_new <= @slots.size
  proved require @are_for_postings(mentions, first_new)
  claim @is_in_order() and are_below(@postings, @slots.size) and @keeps_summaries_of(old self)
  claim every mention in mentions { @summarizes(mention.item, mention.key) }

  common_count = @common_count()
  var now_common = List<TermId>()
  for at, mention in reverse mentions {
    invariant are_orderly(@postings, @columns) and are_below(@postings, @slots.size)
    invariant @postings.size == old @postings.size
      and every term, list in @postings { (old @postings)[term].is_prefix_of(list) }
    invariant every later in mentions[..at] {
      later.key >= @postings.size
        or every posting in @postings[later.key] { posting.number() < later.item }
    }

    later = mentions[max(at - lookahead, 0)].key
    @postings[later].prefetch(@postings[later].size)
    edit postings = @postings[mention.key]
    grow_gently(edit postings)
    postings.push(Posting.new(mention.item, level_of(mention.weight)))
    if postings.size >= common_count { now_common.push(mention.key) }
  }

  now_common
}

// Makes room for a push. A list grows by at most a half at a time, where `push` would double it.
inline fn grow_gently(edit postings: List<Posting>) {
  step = max(1 << u64(postings.size / 4).bit_width(), 8)
  if postings.size & (step - 1) == 0 { postings.reserve_exact(step) }
}

fn Root.common_count(self) -> Size { max(@slots.size / common_share, least_common) }

// Thousands of terms can become common at once, and the districts should only move once for them.
fn Root.reserve_columns(edit self, more: Size) {
  claim identical(self, old self)

  for edit district in @districts { district.reserve_columns(more) }
}

fn Root.make_common(edit self, store: Store, term: TermId) {
  proved require @is_settled() and are_stored(@entries, store) and column_for(@columns, term) == 0
  claim @is_settled()

  postings = @postings[term].take()
  column = @add_column(term)
  for at, posting in postings {
    invariant @is_in_order() and @column_of(term) == column
    invariant every number in 0..@slots.size {
      every other: TermId { other == term or @summarizes(number, other) }
    }

    invariant every earlier in postings[..at] { @summarizes(earlier.number(), term) }

    slot = @slots[posting.number()]
    if slot == nowhere { continue }

    // The exact weight only helps with ties, which isn't worth a search through a long item.
    weight = if store.terms_of(posting.number()).size < long_item {
      store.weight_or_zero(posting.number(), term)
    } else {
      min(F64(ceiling_of(posting.level)), 1e20)
    }

    @add_to_column(column, slot, weight)
  }
}

// Gives a term an empty column in every district.
fn Root.add_column(edit self, term: TermId) -> u32 {
  proved require @is_in_order() and column_for(@columns, term) == 0
  proved require term < @postings.size and @postings[term].size == 0
  claim @is_in_order() and result != 0 and column_for(@columns, term) == result
  claim every number in 0..@slots.size {
    every other: TermId {
      if other != term and (old self).summarizes(number, other) { @summarizes(number, other) }
    }
  }

  column = u32(@commons.size)
  @columns.grow_to(Int(term) + 2, 0)
  @columns[term] = column
  @commons.push(Common {
    term,
    count: 0,
    heaviest: 0.0,
    district_tops: List.filled(@districts.size.round_up(row_size), 0),
  })

  for edit district in @districts { district.add_column() }

  column
}

// A term that was common while the index was small may not be any more.
fn Root.drop_thin_columns(edit self) {
  proved require @is_settled()
  claim @is_settled()

  for column in reverse 1..@commons.size {
    if @commons[column].count < @common_count() / 2 { @make_rare(column) }
  }
}

fn Root.make_rare(edit self, column: Size) {
  proved require @is_settled() and column > 0
  claim @is_settled()

  term = @commons[column].term
  postings = @postings_from(column)
  @remove_column(column)
  @postings[term] = postings
}

// Turns a column back into postings, each of which has its leaf's top level.
fn Root.postings_from(self, column: Size) -> List<Posting> {
  proved require @is_well_placed()
  claim are_in_order(result) and every posting in result { posting.number() < @slots.size }
  claim @have_all_before(@districts.size * capacity, column, result)

  var postings = List<Posting>()
  for index, district in @districts {
    summary = district.columns[column]
    for leaf in 0..district.extents.size {
      spec start = index * capacity + leaf * leaf_size

      invariant @are_all_before(start, postings) and @have_all_before(start, column, postings)

      for lane in bits_of(summary.lanes[leaf]) {
        invariant @are_all_before(start + min(_rest.done, leaf_size), postings)
        invariant @have_all_before(start + min(_rest.done, leaf_size), column, postings)

        number = district.members[leaf * leaf_size + lane].number
        if number != nobody { postings.push(Posting.new(number, summary.tops[leaf])) }
      }
    }
  }

  postings.sort_by_int(posting => Int(posting.number()))

  postings
}

// The last column takes its place.
fn Root.remove_column(edit self, column: Size) {
  spec term = (old @commons)[column].term
  proved require @is_in_order() and 0 < column < @commons.size
  claim @is_in_order() and column_for(@columns, term) == 0
  claim every number in 0..@slots.size {
    every other: TermId {
      if other != term and (old self).summarizes(number, other) { @summarizes(number, other) }
    }
  }

  proof the_top_grade_is_fair(@commons[@commons.size - 1].heaviest)
  @columns[@commons[@commons.size - 1].term] = u32(column)
  @columns[@commons.swap_remove(column).term] = 0
  for index in 0..@districts.size { @districts[index].remove_column(column) }
}

// Builds a full district again, as two unless many of its items have been removed. The router has
// to send `inside` to it.
fn Root.make_room(edit self, store: Store, full: Int, inside: Position) {
  proved require @is_in_order() and are_stored(@entries, store)
  claim @is_in_order() and have_the_same_items(old @slots, @slots) and @keeps_summaries_of(old self)

  if @districts[full].size() <= capacity * 3 / 4 { return @rebuild(store, full) }
  if @districts.size == most_districts { panic("the index has no room for another district") }

  var members = @members_of(full)
  spec given = members
  axis = sort_lengthwise(edit members)
  half = (members.size / 2).round_up(leaf_size)
  is_balanced = @router.divide(inside, axis, members[half].position.along(axis))
  arrange_in_leaves(edit members[..half], axis)
  arrange_in_leaves(edit members[half..], axis)
  proof any_order_will_do(self, full, given, members)
  @split(store, full, members, half)
  if not is_balanced {
    @router = Router.among(@extents.map(extent => extent.area.center()))
  }
}

fn Root.members_of(self, index: Int) -> List<Member> {
  proved require @is_well_placed()
  claim @lists(index, result)

  @districts[index].remaining()
}

// Leaves a district its first `half` members, and gives the rest to a new one.
fn Root.split(edit self, store: Store, full: Int, members: [Member], half: Size) {
  proved require @is_in_order() and are_stored(@entries, store) and @lists(full, members)
  proved require @districts.size < most_districts
  claim @is_in_order() and have_the_same_items(old @slots, @slots) and @keeps_summaries_of(old self)

  @districts.push(District.new(0))
  @extents.push(Extent.empty())
  pad_tops(edit @commons, @districts.size)
  @build(store, full, members[..half])
  @build(store, @districts.size - 1, members[half..])
  prove @is_in_order() and @has_summarized(full) and @has_summarized(@districts.size - 1)
  prove every number in 0..@slots.size { @has_carried(number, old self) }
  proof moving_keeps_summaries(old self, self)
}

fn pad_tops(edit commons: [Common], district_count: Size) {
  claim differ_only_in_tops(old commons, commons, -1)

  for edit common in commons {
    common.district_tops.grow_to(district_count.round_up(row_size), 0)
  }
}

fn Root.rebuild(edit self, store: Store, index: Int) {
  proved require @is_in_order() and are_stored(@entries, store)
  claim @is_in_order() and have_the_same_items(old @slots, @slots) and @keeps_summaries_of(old self)

  var members = @members_of(index)
  spec given = members
  axis = sort_lengthwise(edit members)
  arrange_in_leaves(edit members, axis)
  proof any_order_will_do(self, index, given, members)
  @build(store, index, members)
  proof moving_keeps_summaries(old self, self)
}

// Replaces a district by one with exact summaries of some members.
fn Root.build(edit self, store: Store, index: Int, members: [Member]) {
  proved require @has_sizes_that_agree() and are_stored(@entries, store)
  proved require 0 <= index < @districts.size
  proved require has_nobody_twice(members)
    and every member in members { is_an_entry(member, @entries) }
  claim @has_sizes_that_agree() and @districts.size == old @districts.size
  claim identical(@districts[index].members, members)
  claim is_occupied_rightly(@districts[index], @extents[index], index, @entries, @slots)
  claim every other in 0..@districts.size {
    other == index
      or (identical(@districts[other], (old @districts)[other])
        and identical(@extents[other], (old @extents)[other]))
  }

  claim every n in 0..@slots.size {
    @slots[n] == (old @slots)[n] or any member in members { member.number == n }
  }

  claim differ_only_in_tops(old @commons, @commons, index)
    and @districts[index].columns.size == @commons.size
  claim @has_summarized(index)

  for member in members { store.prefetch_record(member.number) }

  var district = District.new(@commons.size), extent = Extent.empty()
  district.members.reserve_exact((members.size + 1).round_up(growth_step))
  for at, member in members {
    invariant identical(district.members, members[..at]) and @slots.size == old @slots.size
    invariant is_occupied_rightly(district, extent, index, @entries, @slots)
    invariant district.columns.size == @commons.size
      and covers_its_members(district, @entries, @columns)

    if members.get(at + lookahead) is some(later) {
      store.prefetch_terms(later.number)
      @slots.prefetch(later.number)
    }

    id = store.id_of(member.number)
    place = district.add(member, id)
    extent.include(member.position, id)
    @slots[member.number] = Slot(index * capacity + place)
    weights = Weights {
      terms: store.terms_of(member.number),
      values: store.weights_of(member.number),
    }

    @include(edit district.columns, place, weights)
  }

  for column, summary in district.columns {
    invariant every done in 0..column { has_top_of(district.columns[done], index, @commons[done]) }

    @commons[column].district_tops[index] = summary.top()
  }

  (@districts[index], @extents[index]) = (district, extent)
}

inline fn Root.include(self, edit summaries: [Column], place: Place, weights: Weights) {
  claim every column, summary in summaries { summary.covers_all_that((old summaries)[column]) }
  claim every term: TermId {
    if weights.get(term) is some(weight) {
      covers_at(summaries, column_for(@columns, term), place, weight)
    }
  }

  for nth, term in weights.terms {
    invariant every k in 0..nth {
      covers_at(summaries, column_for(@columns, weights.terms[k]), place, weights.values[k])
    }

    summaries[@column_of(term)].include(place, level_of(weights.values[nth]))
  }
}
