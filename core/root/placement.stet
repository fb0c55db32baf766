// Gives each item a place in a district, and splits or repacks the districts as they fill or empty.

part of root

// Returns the district for a new item, and starts loading it.
pub fn Root.home_for(self, position: Position) -> Int {
  home = @router.district_for(position)
  @districts.prefetch(home)
  @extents.prefetch(home)
  home
}

// Gives each arrival a place, and returns how many terms they have.
inline fn Root.admit_arrivals(edit self, store: Store) -> Int {
  proved require @is_valid() and are_stored(@entries, store)
  claim @is_in_order() and are_waiting([], @entries, @slots) and @keeps_summaries_of(old self)
  claim @has_admitted(@arrivals) and result == term_count(@arrivals, @entries)

  var mention_count = 0
  for at in 0..@arrivals.size {
    invariant @is_in_order() and are_waiting(@arrivals[at..], @entries, @slots)
    invariant mention_count == term_count(@arrivals[..at], @entries)

    while @districts[@homes[at]].is_full() {
      invariant @is_in_order() and are_waiting(@arrivals[at..], @entries, @slots)

      @make_room(store, @homes[at], @arrivals[at].position)
      @homes = @arrivals.map(member => @router.district_for(member.position))
    }

    @admit(store, @arrivals[at], @homes[at])
    mention_count += store.terms_of(@arrivals[at].number).size
  }

  mention_count
}

inline fn Root.admit(edit self, store: Store, member: Member, home: Int) {
  proved require @is_in_order() and are_stored(@entries, store)
  proved require is_an_entry(member, @entries) and @slots[member.number] == nowhere
  claim @is_in_order() and @slots[member.number] != nowhere and @keeps_summaries_of(old self)
  claim every n in 0..@slots.size { n == member.number or @slots[n] == (old @slots)[n] }

  id = store.id_of(member.number)
  @slots[member.number] = Slot(home * capacity + @districts[home].add(member, id))
  @extents[home].include(member.position, id)
}

// Splits a full district in two, or just repacks it if many of its items have been removed. The
// router has to send `inside` to it.
fn Root.make_room(edit self, store: Store, full: Int, inside: Position) {
  proved require @is_in_order() and are_stored(@entries, store)
  claim @is_in_order() and have_the_same_items(old @slots, @slots) and @keeps_summaries_of(old self)

  if @districts[full].size() <= capacity * 3 / 4 { return @repack_district(store, full) }
  if @districts.size == most_districts { panic("the index has no room for another district") }

  var members = @members_of(full)
  spec given = members
  axis = sort_lengthwise(edit members)
  half = (members.size / 2).round_up(leaf_size)
  is_balanced = @router.divide(inside, axis, members[half].position.along(axis))
  arrange_in_leaves(edit members[..half], axis)
  arrange_in_leaves(edit members[half..], axis)
  proof any_order_will_do(self, full, given, members)
  @split(store, full, members, half)
  if not is_balanced {
    @router = Router.among(@extents.map(extent => extent.area.center()))
  }
}

fn Root.members_of(self, index: Int) -> List<Member> {
  proved require @is_well_placed()
  claim @lists(index, result)

  @districts[index].remaining()
}

// Leaves a district its first `half` members, and gives the rest to a new one.
fn Root.split(edit self, store: Store, full: Int, members: [Member], half: Size) {
  proved require @is_in_order() and are_stored(@entries, store) and @lists(full, members)
  proved require @districts.size < most_districts
  claim @is_in_order() and have_the_same_items(old @slots, @slots) and @keeps_summaries_of(old self)

  @districts.push(District.new(0))
  @extents.push(Extent.empty())
  pad_tops(edit @commons, @districts.size)
  @build(store, full, members[..half])
  @build(store, @districts.size - 1, members[half..])
  prove @is_in_order() and @has_summarized(full) and @has_summarized(@districts.size - 1)
  prove every number in 0..@slots.size { @has_carried(number, old self) }
  proof moving_keeps_summaries(old self, self)
}

// Closes the gaps that removed items have left in a district, and makes its leaves compact again.
fn Root.repack_district(edit self, store: Store, index: Int) {
  proved require @is_in_order() and are_stored(@entries, store)
  claim @is_in_order() and have_the_same_items(old @slots, @slots) and @keeps_summaries_of(old self)

  var members = @members_of(index)
  spec given = members
  axis = sort_lengthwise(edit members)
  arrange_in_leaves(edit members, axis)
  proof any_order_will_do(self, index, given, members)
  @build(store, index, members)
  proof moving_keeps_summaries(old self, self)
}

// Replaces a district by one with exact summaries of some members.
fn Root.build(edit self, store: Store, index: Int, members: [Member]) {
  proved require @has_sizes_that_agree() and are_stored(@entries, store)
  proved require 0 <= index < @districts.size
  proved require has_nobody_twice(members)
    and every member in members { is_an_entry(member, @entries) }
  claim @has_sizes_that_agree() and @districts.size == old @districts.size
  claim identical(@districts[index].members, members)
  claim is_occupied_rightly(@districts[index], @extents[index], index, @entries, @slots)
  claim every other in 0..@districts.size {
    other == index
      or (identical(@districts[other], (old @districts)[other])
        and identical(@extents[other], (old @extents)[other]))
  }

  claim every n in 0..@slots.size {
    @slots[n] == (old @slots)[n] or any member in members { member.number == n }
  }

  claim differ_only_in_tops(old @commons, @commons, index)
    and @districts[index].columns.size == @commons.size
  claim @has_summarized(index)

  for member in members { store.prefetch_record(member.number) }

  var district = District.new(@commons.size), extent = Extent.empty()
  district.members.reserve_exact((members.size + 1).round_up(members_step))
  for at, member in members {
    invariant identical(district.members, members[..at]) and @slots.size == old @slots.size
    invariant is_occupied_rightly(district, extent, index, @entries, @slots)
    invariant district.columns.size == @commons.size
      and covers_its_members(district, @entries, @columns)

    if members.get(at + lookahead) is some(later) {
      store.prefetch_terms(later.number)
      @slots.prefetch(later.number)
    }

    id = store.id_of(member.number)
    place = district.add(member, id)
    extent.include(member.position, id)
    @slots[member.number] = Slot(index * capacity + place)
    weights = Weights {
      terms: store.terms_of(member.number),
      values: store.weights_of(member.number),
    }

    @include(edit district.columns, place, weights)
  }

  for column, summary in district.columns {
    invariant every done in 0..column { has_top_of(district.columns[done], index, @commons[done]) }

    @commons[column].district_tops[index] = summary.top()
  }

  (@districts[index], @extents[index]) = (district, extent)
}
