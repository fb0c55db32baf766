part of root

// Each item that has a slot is in it, inside its branches' extents, and no other item is in a
// district.
spec fn Root.is_well_placed(self) -> Bool {
  @has_sizes_that_agree()
    and (every index, district in @districts {
      is_occupied_rightly(district, @extents[index], index, @entries, @slots)
    })
    and every number, slot in @slots { slot == nowhere or is_in_its_slot(number, slot, @districts) }
}

spec fn Root.has_sizes_that_agree(self) -> Bool {
  @slots.size == @entries.size <= nobody and @extents.size == @districts.size <= most_districts
}

spec fn is_in_its_slot(number: Int, slot: Slot, districts: [District]) -> Bool {
  district_of(slot) < districts.size
    and place_of(slot) < districts[district_of(slot)].members.size
    and districts[district_of(slot)].members[place_of(slot)].number == number
}

spec fn is_an_entry(member: Member, entries: [Entry?]) -> Bool {
  member.number < entries.size
    and entries[member.number] is some(entry)
    and identical(entry.position, member.position)
}

spec fn is_occupied_rightly(
  district: District,
  extent: Extent,
  index: Int,
  entries: [Entry?],
  slots: [Slot],
) -> Bool {
  require slots.size == entries.size

  district.has_an_extent_for_each_leaf() and every place, member in district.members {
    member.number == nobody
      or (is_an_entry(member, entries)
        and slots[member.number] == index * capacity + place
        and entries[member.number] is some(entry)
        and extent.covers(member.position, entry.id)
        and district.extents[place / leaf_size].covers(member.position, entry.id))
  }
}

// These are the items that have no slot, in order of number.
spec fn are_waiting(members: [Member], entries: [Entry?], slots: [Slot]) -> Bool {
  require slots.size == entries.size

  (every member in members {
    is_an_entry(member, entries) and slots[member.number] == nowhere
  })
    and (every a in 0..members.size {
      every b in 0..a { members[b].number < members[a].number }
    })
    and every number, slot in slots {
      if slot == nowhere and entries[number] is not none {
        any member in members { member.number == number }
      }
    }
}

spec fn have_the_same_items(before: [Slot], after: [Slot]) -> Bool {
  before.size == after.size
    and every n in 0..before.size { (before[n] == nowhere) == (after[n] == nowhere) }
}

// Only their columns and grades differ.
spec fn have_the_same_places(before: [District], after: [District]) -> Bool {
  before.size == after.size and every index in 0..before.size {
    (was, now) = (before[index], after[index])
    identical(was.extents, now.extents)
      and was.members.size == now.members.size
      and every place, member in now.members {
        member.number == was.members[place].number
          and identical(member.position, was.members[place].position)
      }
  }
}

// These are the members that a district has left, each once.
spec fn Root.lists(self, index: Int, members: [Member]) -> Bool {
  0 <= index < @districts.size
    and has_nobody_twice(members)
    and (every member in members {
      member.number != nobody and is_among(member, @districts[index].members)
    })
    and every member in @districts[index].members {
      member.number == nobody or is_among(member, members)
    }
}

proof fn any_order_will_do(root: Root, index: Int, given: [Member], arranged: [Member]) {
  require root.lists(index, given), is_permutation(arranged, given)
  claim root.lists(index, arranged)
}
