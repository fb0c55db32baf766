// Keeps the summaries of which items have each term, and at what weight.
//
// The summaries are kept by term, so that a search reads only those of its own terms. A common term
// has a column in every district. A rare one would leave those nearly empty, so it just has a list
// of postings, which a search sorts into the districts.

part of root

// A term is common once one item in this many has it, and at least `least_common` do.
const common_share = 128
const least_common = 64

// Says that an item has a rare term. The number is in halves so that there's no padding.
pub type Posting { low: u16, high: u16, pub readonly level: Level }

// `count` and `heaviest` include items that have been removed since. `district_tops` is padded to
// whole rows.
pub data Common { term: TermId, count: Size, heaviest: Weight, district_tops: List<Level> }

// One of an arriving item's terms, on its way to a column or to a list of postings.
data CommonMention { column: u32, slot: Slot, weight: Weight }
data RareMention { term: TermId, number: Number, weight: Weight }

fn Posting.new(number: Number, level: Level) -> Posting {
  claim result.number() == number and result.level == level

  Posting { low: u16.wrap(number), high: u16(number >> 16), level }
}

pub fn Posting.number(self) -> Number { (u32(@high) << 16) | u32(@low) }

// Makes room for every term id below `count`.
internal fn Root.expect_terms(edit self, count: Size) {
  proved require @is_valid()
  claim @is_valid() and identical(@entries, old @entries)

  if count > @postings.size { @postings.grow_to(count, []) }
}

// Every rare term has column 0, which nothing reads, so that loops needn't branch.
pub inline fn Root.column_of(self, term: TermId) -> u32 {
  claim result == column_for(@columns, term)

  @columns[min(Int(term), @columns.size - 1)]
}

// There are none unless the term is rare.
pub fn Root.postings_of(self, term: TermId?) -> [Posting] {
  claim identical(result, @posted(term))

  if term is some(id) { @postings[id] } else { [] }
}

// Lists the arrivals' common terms and their rare ones, and returns how many there are of each.
// Every term is written to both lists, to save a branch, so each has to have room for them all.
inline fn Root.gather(
  self,
  store: Store,
  edit common: [CommonMention],
  edit rare: [RareMention],
) -> (Size, Size) {
  proved require @is_in_order() and are_stored(@entries, store) and @has_admitted(@arrivals)
  proved require common.size == rare.size == term_count(@arrivals, @entries)
  claim result.0 <= common.size and result.1 <= rare.size
  claim every mention in common[..result.0] { @is_for_a_column(mention) }
  claim @are_for_postings(rare[..result.1], @first_waiting())
  claim every member in @arrivals {
    every term: TermId {
      @is_mentioned(member.number, term, common[..result.0], rare[..result.1])
    }
  }

  var common_count = 0, rare_count = 0
  for nth, member in @arrivals {
    invariant every earlier in @arrivals[..nth] {
      every term: TermId {
        @is_mentioned(earlier.number, term, common[..common_count], rare[..rare_count])
      }
    }

    slot = @slots[member.number]
    (terms, weights) = (store.terms_of(member.number), store.weights_of(member.number))
    for at, term in terms {
      invariant every mention in common[..common_count] { @is_for_a_column(mention) }
      invariant @are_for_postings(rare[..rare_count], @first_waiting())
      invariant every mention in rare[..rare_count] {
        mention.number < member.number
          or (mention.number == member.number and terms[..at].has(mention.term))
      }

      invariant every earlier in @arrivals[..nth] {
        every other: TermId {
          @is_mentioned(earlier.number, other, common[..common_count], rare[..rare_count])
        }
      }

      invariant every other in terms[..at] {
        @is_mentioned(member.number, other, common[..common_count], rare[..rare_count])
      }

      prove identical(weight_of(@entries, member.number, term), some(weights[at]))
      column = @column_of(term)
      common[common_count] = CommonMention { column, slot, weight: weights[at] }
      rare[rare_count] = RareMention { term, number: member.number, weight: weights[at] }
      @postings.prefetch(term)
      common_count += Int(column != 0)
      rare_count += Int(column == 0)
    }
  }

  (common_count, rare_count)
}

fn Root.add_to_columns(edit self, mentions: [CommonMention]) {
  proved require @is_in_order() and every mention in mentions { @is_for_a_column(mention) }
  claim @is_in_order() and @keeps_summaries_of(old self)
  claim every mention in mentions { @has_in_column(mention.column, mention.slot) }

  for at, mention in mentions {
    later = mentions[min(at + lookahead, mentions.size - 1)]
    @districts[district_of(later.slot)].columns[later.column].prefetch(place_of(later.slot))
    @commons[later.column].district_tops.prefetch(district_of(later.slot))
    @add_to_column(mention.column, mention.slot, mention.weight)
  }
}

inline fn Root.add_to_column(edit self, column: u32, slot: Slot, weight: Weight) {
  proved require @is_in_order() and @is_for_a_column(CommonMention { column, slot, weight })
  claim @is_in_order() and @keeps_summaries_of(old self) and @has_in_column(column, slot)

  level = level_of(weight)
  edit district = @districts[district_of(slot)]
  district.columns[column].include(place_of(slot), level)
  edit common = @commons[column]
  common.count += 1
  proof a_grade_stays_fair(common.heaviest, max(common.heaviest, weight))
  common.heaviest = max(common.heaviest, weight)
  district.members[place_of(slot)].grades.set(column, grade_of(weight, common.heaviest))
  edit top = common.district_tops[district_of(slot)]
  proof {
    a_higher_level_reaches(level, max(top, level))
    a_higher_level_reaches(top, max(top, level))
  }

  top = max(top, level)
  prove have_the_same_places(old @districts, @districts)
}

// Returns the terms that have become common. One may be there more than once.
fn Root.add_postings(
  edit self,
  mentions: [RareMention],
  first_new: ProofOnly<Int>,
) -> List<TermId> {
  proved require @is_in_order() and are_below(@postings, first_new) and first_new <= @slots.size
  proved require @are_for_postings(mentions, first_new)
  claim @is_in_order() and are_below(@postings, @slots.size) and @keeps_summaries_of(old self)
  claim every mention in mentions { @summarizes(mention.number, mention.term) }

  threshold = @common_threshold()
  var now_common = List<TermId>()
  for at, mention in mentions {
    invariant are_orderly(@postings, @columns) and are_below(@postings, @slots.size)
    invariant @postings.size == old @postings.size
      and every term, list in @postings { (old @postings)[term].is_prefix_of(list) }
    invariant every later in mentions[at..] {
      later.term >= @postings.size
        or every posting in @postings[later.term] { posting.number() < later.number }
    }

    later = mentions[min(at + lookahead, mentions.size - 1)].term
    @postings[later].prefetch(@postings[later].size)
    edit postings = @postings[mention.term]
    grow_gently(edit postings)
    postings.push(Posting.new(mention.number, level_of(mention.weight)))
    if postings.size >= threshold { now_common.push(mention.term) }
  }

  now_common
}

// Makes room for a push.
inline fn grow_gently(edit postings: List<Posting>) {
  step = growth_step_for(postings.size)
  if postings.size & (step - 1) == 0 { postings.reserve_exact(step) }
}

// A term becomes common once this many items have it.
fn Root.common_threshold(self) -> Size { max(@slots.size / common_share, least_common) }

// Thousands of terms can become common at once, and the districts should only move once for them.
fn Root.reserve_columns(edit self, more: Size) {
  claim identical(self, old self)

  for edit district in @districts { district.reserve_columns(more) }
}

fn Root.make_common(edit self, store: Store, term: TermId) {
  proved require @is_settled() and are_stored(@entries, store) and column_for(@columns, term) == 0
  claim @is_settled()

  postings = @postings[term].take()
  column = @add_column(term)
  for at, posting in postings {
    invariant @is_in_order() and @column_of(term) == column
    invariant every number in 0..@slots.size {
      every other: TermId { other == term or @summarizes(number, other) }
    }

    invariant every earlier in postings[..at] { @summarizes(earlier.number(), term) }

    slot = @slots[posting.number()]
    if slot == nowhere { continue }

    // The exact weight only helps with ties, which isn't worth a search through a long item.
    weight = if store.terms_of(posting.number()).size < long_item {
      store.weight_or_zero(posting.number(), term)
    } else {
      min(F64(ceiling_of(posting.level)), 1e20)
    }

    @add_to_column(column, slot, weight)
  }
}

// Gives a term an empty column in every district.
fn Root.add_column(edit self, term: TermId) -> u32 {
  proved require @is_in_order() and column_for(@columns, term) == 0
  proved require term < @postings.size and @postings[term].size == 0
  claim @is_in_order() and result != 0 and column_for(@columns, term) == result
  claim every number in 0..@slots.size {
    every other: TermId {
      if other != term and (old self).summarizes(number, other) { @summarizes(number, other) }
    }
  }

  column = u32(@commons.size)
  @columns.grow_to(Int(term) + 2, 0)
  @columns[term] = column
  @commons.push(Common {
    term,
    count: 0,
    heaviest: 0.0,
    district_tops: List.filled(@districts.size.round_up(row_size), 0),
  })

  for edit district in @districts { district.add_column() }

  column
}

// A term that was common while the index was small may not be any more.
fn Root.drop_thin_columns(edit self) {
  proved require @is_settled()
  claim @is_settled()

  for column in reverse 1..@commons.size {
    if @commons[column].count < @common_threshold() / 2 { @make_rare(column) }
  }
}

fn Root.make_rare(edit self, column: Size) {
  proved require @is_settled() and column > 0
  claim @is_settled()

  term = @commons[column].term
  postings = @postings_from(column)
  @remove_column(column)
  @postings[term] = postings
}

// Turns a column back into postings, each of which has its leaf's top level.
fn Root.postings_from(self, column: Size) -> List<Posting> {
  proved require @is_well_placed()
  claim are_in_order(result) and every posting in result { posting.number() < @slots.size }
  claim @have_all_before(@districts.size * capacity, column, result)

  var postings = List<Posting>()
  for index, district in @districts {
    summary = district.columns[column]
    for leaf in 0..district.extents.size {
      spec start = index * capacity + leaf * leaf_size

      invariant @are_all_before(start, postings) and @have_all_before(start, column, postings)

      for lane in bits_of(summary.lanes[leaf]) {
        invariant @are_all_before(start + min(_rest.done, leaf_size), postings)
        invariant @have_all_before(start + min(_rest.done, leaf_size), column, postings)

        number = district.members[leaf * leaf_size + lane].number
        if number != nobody { postings.push(Posting.new(number, summary.tops[leaf])) }
      }
    }
  }

  postings.sort_by_int(posting => Int(posting.number()))

  postings
}

// The last column takes its place.
fn Root.remove_column(edit self, column: Size) {
  spec term = (old @commons)[column].term
  proved require @is_in_order() and 0 < column < @commons.size
  claim @is_in_order() and column_for(@columns, term) == 0
  claim every number in 0..@slots.size {
    every other: TermId {
      if other != term and (old self).summarizes(number, other) { @summarizes(number, other) }
    }
  }

  proof the_top_grade_is_fair(@commons[@commons.size - 1].heaviest)
  @columns[@commons[@commons.size - 1].term] = u32(column)
  @columns[@commons.swap_remove(column).term] = 0
  for index in 0..@districts.size { @districts[index].remove_column(column) }
}

fn pad_tops(edit commons: [Common], district_count: Size) {
  claim differ_only_in_tops(old commons, commons, -1)

  for edit common in commons {
    common.district_tops.grow_to(district_count.round_up(row_size), 0)
  }
}

inline fn Root.include(self, edit summaries: [Column], place: Place, weights: Weights) {
  claim every column, summary in summaries { summary.covers_all_that((old summaries)[column]) }
  claim every term: TermId {
    if weights.get(term) is some(weight) {
      covers_at(summaries, column_for(@columns, term), place, weight)
    }
  }

  for nth, term in weights.terms {
    invariant every k in 0..nth {
      covers_at(summaries, column_for(@columns, weights.terms[k]), place, weights.values[k])
    }

    summaries[@column_of(term)].include(place, level_of(weights.values[nth]))
  }
}
