// The top of a tree of three wide levels: the root has districts, a district has leaves, and a leaf
// has items. Every district and leaf has a summary of its extent and of each term's top weight.
//
// This file takes items in and out. root/placement.stet gives each one a place, and
// root/summaries.stet keeps its terms' summaries.

part root/placement, root/summaries, lemmas/placement, lemmas/summaries

import ./district as branches {
  Column, District, Extent, Member, Place, arrange_in_leaves, bits_of, capacity, has_nobody_twice,
  is_among, leaf_size, members_step, nobody, sort_lengthwise,
}
import ./entry { Entry, TermId, Weight, Weights }
import ./estimate { row_size }
import ./geometry { Position }
import ./grades { a_grade_stays_fair, grade_of, graded_columns, is_fair, the_top_grade_is_fair }
import ./growth { growth_step_for }
import ./level { Level, a_higher_level_reaches, ceiling_of, level_of, reaches }
import ./router { Router }
import ./store { Number, Store, Stored }

// An item's district times `capacity`, plus its place there.
pub type Slot = u32

// The slot of an item that has been removed, or is still among the arrivals.
pub const nowhere: Slot = 0xffff_ffff

// With one more, a slot could be `nowhere`. It takes some two billion items to get there.
pub const most_districts = (1 << 21) - 1

// Items enter the tree this many at a time, so that their cache misses overlap.
const batch_size = 32

// An item with this many terms doesn't wait for the rest of its batch, since every search reads the
// arrivals.
const long_item = 128

// How far ahead of its work a loop starts loading memory.
const lookahead = 16

pub type Root {
  // By item number, and none once it's removed. The claims say that the tree has just these.
  pub readonly entries: ProofOnly<List<Entry?>> = proof_only([]),
  pub readonly districts: List<District>,
  pub readonly extents: List<Extent>,
  // The newest items, which are in no district yet.
  pub readonly arrivals: List<Member>,
  // By item number.
  pub readonly slots: List<Slot>,
  // By term, but only as far as the last common one and one more. Common terms tend to be among
  // the first, so this stays in the cache.
  pub readonly columns: List<u32>,
  // By term, and each in order of number.
  pub readonly postings: List<List<Posting>>,
  // By column.
  pub readonly commons: List<Common>,
  router: Router,
  // The district that each of the arrivals will join.
  homes: List<Int>,
  // These are only kept so that settling the arrivals needn't allocate.
  common_mentions: List<CommonMention> = [],
  rare_mentions: List<RareMention> = [],
}

pub fn district_of(slot: Slot) -> Int { Int(slot) / capacity }

pub fn place_of(slot: Slot) -> Place { Int(slot) % capacity }

// Every item is in one place, which is in a district or among the arrivals, and the summaries cover
// each one that's in a district.
pub spec fn Root.is_valid(self) -> Bool {
  opaque
  @is_in_order()
    and are_waiting(@arrivals, @entries, @slots)
    and are_below(@postings, @first_waiting())
    and every number, slot in @slots {
      slot == nowhere or every term: TermId { @summarizes(number, term) }
    }
}

// The store has these items' ids and weights, under the same numbers.
pub spec fn are_stored(entries: [Entry?], store: Store) -> Bool {
  store.is_valid() and entries.size <= store.items.size and every number, each in entries {
    if each is some(entry) {
      identical(store.items[number], some(Stored { id: entry.id, weights: entry.weights }))
    }
  }
}

pub spec fn Root.has(self, number: Int) -> Bool {
  0 <= number < @entries.size and @entries[number] is not none
}

pub fn Root.new() -> Root {
  claim result.is_valid() and result.entries.size == 0

  Root {
    districts: [District.new(1)],
    extents: [Extent.empty()],
    arrivals: [],
    slots: [],
    columns: [0],
    postings: [],
    commons: [Common { term: 0, count: 0, heaviest: 0.0, district_tops: List.filled(row_size, 0) }],
    router: Router.new(),
    homes: [],
  }
}

// Adds the item that was last added to the store.
internal fn Root.insert(edit self, store: Store, number: Number, position: Position, home: Int) {
  spec added =
    store.items[number].map(item => Entry { id: item.id, position, weights: item.weights })
  require number == @slots.size, number != nobody
  proved require @is_valid() and are_stored(@entries, store) and store.has(number)
  proved require added is some(entry) and entry.weights.terms.all_distinct(term => term)
  claim @is_valid() and identical(@entries, old @entries + [added])

  @entries = proof_only(@entries + [added])
  if @homes.last() is some(earlier) { @districts[earlier].prefetch_next_place() }
  @slots.push(nowhere)
  @arrivals.push(Member { position, number })
  @homes.push(home)
  if @arrivals.size == batch_size or store.terms_of(number).size >= long_item {
    @settle_arrivals(store)
  }
}

// Takes out an item that's in the tree, and returns its position.
internal fn Root.remove(edit self, store: Store, number: Number) -> Position {
  proved require @is_valid() and are_stored(@entries, store) and @has(number)
  claim @is_valid() and identical(@entries, (old @entries).with_item_at(number, none))
  claim (old @entries)[number] is some(entry) and identical(result, entry.position)

  @entries = proof_only(@entries.with_item_at(number, none))
  slot = replace(edit @slots[number], nowhere)
  if slot == nowhere {
    at = @arrivals.find_where(each => each.number == number) else panic("it's in no other place")
    @homes.remove(at)
    return @arrivals.remove(at).position
  }

  edit district = @districts[district_of(slot)]
  position = district.members[place_of(slot)].position
  district.remove(place_of(slot))
  if district.is_mostly_removed() { @repack_district(store, district_of(slot)) }
  position
}

// Returns each item's position by its number, or none if it has been removed.
internal fn Root.positions(self) -> List<Position?> {
  proved require @is_valid()
  claim result.size == @entries.size
  claim every number, entry in @entries { identical(result[number], entry?.position) }

  var positions = List<Position?>.filled(@slots.size, none)
  for number, slot in @slots {
    invariant positions.size == @slots.size and every n in 0..@slots.size {
      identical(
        positions[n],
        if n < number and @slots[n] != nowhere { @entries[n]?.position } else { none },
      )
    }

    if slot == nowhere { continue }
    positions[number] = @districts[district_of(slot)].members[place_of(slot)].position
  }

  for at, member in @arrivals {
    invariant positions.size == @slots.size and every n in 0..@slots.size {
      if @slots[n] != nowhere or @entries[n] is none {
        identical(positions[n], @entries[n]?.position)
      }
    }

    invariant every k in 0..at {
      identical(positions[@arrivals[k].number], some(@arrivals[k].position))
    }

    positions[member.number] = member.position
  }

  positions
}

// Moves the arrivals into districts.
internal fn Root.settle_arrivals(edit self, store: Store) {
  proved require @is_valid() and are_stored(@entries, store)
  claim @is_valid() and identical(@entries, old @entries)

  district_count = @districts.size
  spec first_new = @first_waiting()
  mention_count = @admit_arrivals(store)
  var common = @common_mentions.take(), rare = @rare_mentions.take()
  common.grow_to(mention_count, CommonMention { column: 0, slot: 0, weight: 0.0 })
  rare.grow_to(mention_count, RareMention { term: 0, number: 0, weight: 0.0 })
  (common_count, rare_count) =
    @gather(store, edit common[..mention_count], edit rare[..mention_count])

  prove every number in 0..@slots.size {
    every term: TermId {
      @summarizes(number, term)
        or @is_mentioned(Number(number), term, common[..common_count], rare[..rare_count])
    }
  }

  @add_to_columns(common[..common_count])
  prove every number in 0..@slots.size {
    every term: TermId {
      @summarizes(number, term)
        or any mention in rare[..rare_count] { mention.term == term and mention.number == number }
    }
  }

  now_common = @add_postings(rare[..rare_count], proof_only(first_new))

  // Each of the arrivals' terms was in one of the two lists, so now the summaries lack nothing.
  prove every number in 0..@slots.size {
    every term: TermId { @summarizes(number, term) }
  }

  @arrivals.clear()
  @homes.clear()
  if not now_common.is_empty() { @reserve_columns(Set.of(now_common).size) }
  for term in now_common {
    invariant @is_settled()

    if @column_of(term) == 0 { @make_common(store, term) }
  }

  (@common_mentions, @rare_mentions) = (common, rare)
  if @districts.size > district_count { @drop_thin_columns() }
}
