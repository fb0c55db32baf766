part of root

// What holds even partway through settling the arrivals.
spec fn Root.is_in_order(self) -> Bool {
  @is_well_placed()
    and have_a_column_each(@columns, @commons)
    and (every district in @districts { district.columns.size == @commons.size })
    and are_orderly(@postings, @columns)
    and every each in @entries {
      if each is some(entry) { entry.weights.terms.all_distinct(term => term) }
    }
}

// Every item is in a district, and in its summaries.
spec fn Root.is_settled(self) -> Bool {
  @is_in_order()
    and are_waiting([], @entries, @slots)
    and are_below(@postings, @slots.size)
    and every number in 0..@slots.size {
      every term: TermId { @summarizes(number, term) }
    }
}

pub spec fn weight_of(entries: [Entry?], number: Int, term: TermId) -> Weight? {
  if 0 <= number < entries.size and entries[number] is some(entry) {
    entry.weights.get(term)
  } else {
    none
  }
}

pub spec fn column_for(columns: [u32], term: TermId) -> u32 {
  if columns.size == 0 { 0 } else { columns[min(Int(term), columns.size - 1)] }
}

// If the item has the term, every summary above it says so, and none understates its weight.
pub spec fn Root.summarizes(self, number: Int, term: TermId) -> Bool {
  weight = weight_of(@entries, number, term) else return true
  column = column_for(@columns, term)
  if number >= @slots.size or @slots[number] == nowhere { return false }
  if column == 0 {
    return term < @postings.size and has_posting(@postings[term], number, weight)
  }

  (index, place) = (district_of(@slots[number]), place_of(@slots[number]))
  index < @districts.size
    and column < @commons.size
    and covers_at(@districts[index].columns, column, place, weight)
    and @commons[column].covers(index, weight)
    and place < @districts[index].members.size
    and (column >= graded_columns
      or is_fair(
        @districts[index].members[place].grades.get(column),
        weight,
        @commons[column].heaviest,
      ))
}

pub spec fn Root.posted(self, term: TermId?) -> [Posting] {
  if term is some(id) and id < @postings.size { @postings[id] } else { [] }
}

pub spec fn has_posting(postings: [Posting], number: Int, weight: Weight) -> Bool {
  any posting in postings {
    posting.number() == number and reaches(posting.level, weight)
  }
}

spec fn covers_at(summaries: [Column], column: u32, place: Place, weight: Weight) -> Bool {
  column < summaries.size and summaries[column].covers(place, weight)
}

spec fn Common.covers(self, index: Int, weight: Weight) -> Bool {
  weight <= @heaviest
    and 0 <= index < @district_tops.size
    and reaches(@district_tops[index], weight)
}

spec fn Root.keeps_summaries_of(self, earlier: Root) -> Bool {
  every number in 0..earlier.slots.size {
    every term: TermId {
      if earlier.summarizes(number, term) { @summarizes(number, term) }
    }
  }
}

spec fn have_a_column_each(columns: [u32], commons: [Common]) -> Bool {
  columns.size > 0
    and columns[columns.size - 1] == 0
    and (every term, column in columns {
      column < commons.size and (column == 0 or commons[column].term == term)
    })
    and every column in 1..commons.size {
      commons[column].term < columns.size and columns[commons[column].term] == column
    }
}

pub spec fn are_in_order(postings: [Posting]) -> Bool {
  every a in 0..postings.size {
    every b in 0..a { postings[b].number() < postings[a].number() }
  }
}

// Only the rare terms have postings.
spec fn are_orderly(postings: [List<Posting>], columns: [u32]) -> Bool {
  every term, list in postings {
    are_in_order(list) and (list.size == 0 or term >= columns.size or columns[term] == 0)
  }
}

spec fn are_below(postings: [List<Posting>], limit: Int) -> Bool {
  every list in postings {
    every posting in list { posting.number() < limit }
  }
}

spec fn Root.first_waiting(self) -> Int {
  if @arrivals.size == 0 { @slots.size } else { @arrivals[0].number }
}

spec fn Root.has_admitted(self, members: [Member]) -> Bool {
  (every member in members {
    is_an_entry(member, @entries)
      and member.number < @slots.size
      and @slots[member.number] != nowhere
  })
    and every a in 0..members.size {
      every b in 0..a { members[b].number < members[a].number }
    }
}

spec fn term_count(members: [Member], entries: [Entry?]) -> Int {
  members.sum(member => if entries.get(member.number) is some(some(entry)) {
    entry.weights.terms.size
  } else {
    0
  })
}

// It doesn't understate the weight of the item in its slot.
spec fn Root.is_for_a_column(self, mention: CommonMention) -> Bool {
  mention.column != 0 and mention.slot != nowhere and every number, slot in @slots {
    every term: TermId {
      if slot == mention.slot
          and column_for(@columns, term) == mention.column
          and weight_of(@entries, number, term) is some(weight) {
        weight <= mention.weight
      }
    }
  }
}

spec fn Root.has_in_column(self, column: u32, slot: Slot) -> Bool {
  every number in 0..@slots.size {
    every term: TermId {
      if @slots[number] == slot and column_for(@columns, term) == column {
        @summarizes(number, term)
      }
    }
  }
}

// They're new items' rare terms, each once, with the oldest item first.
spec fn Root.are_for_postings(self, mentions: [RareMention], first_new: Int) -> Bool {
  (every mention in mentions {
    first_new <= mention.number < @slots.size
      and @slots[mention.number] != nowhere
      and column_for(@columns, mention.term) == 0
      and identical(weight_of(@entries, mention.number, mention.term), some(mention.weight))
  })
    and every a in 0..mentions.size {
      every b in 0..a {
        if mentions[a].term == mentions[b].term { mentions[b].number < mentions[a].number }
      }
    }
}

spec fn Root.is_mentioned(
  self,
  number: Number,
  term: TermId,
  common: [CommonMention],
  rare: [RareMention],
) -> Bool {
  column = column_for(@columns, term)
  weight_of(@entries, number, term) is none
    or if column == 0 {
      any mention in rare { mention.term == term and mention.number == number }
    } else {
      number < @slots.size
        and any mention in common { mention.column == column and mention.slot == @slots[number] }
    }
}

// They're of different items, whose slots are before `end`.
spec fn Root.are_all_before(self, end: Int, postings: [Posting]) -> Bool {
  postings.all_distinct(posting => posting.number()) and every posting in postings {
    posting.number() < @slots.size and @slots[posting.number()] < end
  }
}

// They say all that the column does of the items whose slots are before `end`.
spec fn Root.have_all_before(self, end: Int, column: Size, postings: [Posting]) -> Bool {
  every number, slot in @slots {
    every weight: Weight {
      if slot < end
          and slot != nowhere
          and @districts.get(district_of(slot)) is some(district)
          and column < district.columns.size
          and district.columns[column].covers(place_of(slot), weight) {
        has_posting(postings, number, weight)
      }
    }
  }
}

spec fn covers_its_members(district: District, entries: [Entry?], columns: [u32]) -> Bool {
  district.members.size <= capacity and every place, member in district.members {
    every term: TermId {
      if weight_of(entries, member.number, term) is some(weight) {
        covers_at(district.columns, column_for(columns, term), place, weight)
      }
    }
  }
}

spec fn has_top_of(summary: Column, index: Int, common: Common) -> Bool {
  0 <= index < common.district_tops.size and every place: Place {
    every weight: Weight {
      if summary.covers(place, weight) { reaches(common.district_tops[index], weight) }
    }
  }
}

spec fn has_tops_of(district: District, index: Int, commons: [Common]) -> Bool {
  every column, summary in district.columns {
    column < commons.size and has_top_of(summary, index, commons[column])
  }
}

// Only one district's tops have changed, though there may be more of them.
spec fn differ_only_in_tops(before: [Common], after: [Common], index: Int) -> Bool {
  before.size == after.size and every column, was in before {
    now = after[column]
    now.term == was.term
      and identical(now.heaviest, was.heaviest)
      and now.district_tops.size >= was.district_tops.size
      and every at, top in was.district_tops { at == index or now.district_tops[at] == top }
  }
}

spec fn Root.has_summarized(self, index: Int) -> Bool {
  0 <= index < @districts.size
    and covers_its_members(@districts[index], @entries, @columns)
    and has_tops_of(@districts[index], index, @commons)
}

// The item's district is as it was, or else it has taken its grades to one with new summaries.
spec fn Root.has_carried(self, number: Int, earlier: Root) -> Bool {
  require 0 <= number < @slots.size, @slots.size == earlier.slots.size

  (was, now) = (earlier.slots[number], @slots[number])
  if was == nowhere { return true }
  index = district_of(now)
  now != nowhere
    and is_in_its_slot(number, was, earlier.districts)
    and is_in_its_slot(number, now, @districts)
    and identical(
      @districts[index].members[place_of(now)],
      earlier.districts[district_of(was)].members[place_of(was)],
    )
    and (@has_summarized(index)
      or (now == was
        and identical(@districts[index], earlier.districts[index])
        and have_the_same_top(earlier.commons, @commons, index)))
}

spec fn have_the_same_top(before: [Common], after: [Common], index: Int) -> Bool {
  before.size == after.size and every column, was in before {
    if was.district_tops.get(index) is some(top) { after[column].district_tops.get(index) == top }
  }
}

proof fn moving_keeps_summaries(before: Root, after: Root) {
  require identical(before.entries, after.entries), before.columns == after.columns
  require identical(before.postings, after.postings), before.slots.size == after.slots.size
  require before.commons.size == after.commons.size
  require every column, common in before.commons {
    identical(after.commons[column].heaviest, common.heaviest)
  }

  require every number in 0..after.slots.size { after.has_carried(number, before) }
  claim after.keeps_summaries_of(before)
}
