import random
import ./geometry { Area }
import ./grades { part_of_heaviest }
import ./level { ceiling_of }

// Orders of arrival that tend to unbalance a tree, or to give it ties.
type Layout = scattered | along_a_line | one_spot | small_grid | spreading_out

// A tree and its store, beside the position of each item that they should have.
type Rig {
  layout: Layout,
  rng: random.Rng = random.new(1),
  root: Root = Root.new(),
  store: Store = Store.new(),
  model: Map<Number, Position> = Map(),
}

const term_count = 400

fn Rig.some_position(edit self, id: Int) -> Position {
  (x, y) = match @layout {
    :scattered => (@rng.float() * 100.0, @rng.float() * 100.0)
    :along_a_line => (F64(id), 0.0)
    :one_spot => (if @rng.chance(0.5) { 0.0 } else { -0.0 }, 5.0)
    :small_grid => (F64(@rng.below(3)), F64(@rng.below(3)))
    :spreading_out => (1.001.powi(id), -(1.001.powi(id)))
  }

  Position { x, y }
}

fn Rig.insert(edit self, terms: [TermId]) { @insert_at(@some_position(@root.slots.size), terms) }

fn Rig.insert_at(edit self, position: Position, terms: [TermId]) {
  id = @root.slots.size
  number = @store.add(id, terms.map(term => (term, Weight(F64(@rng.below(9)) * 0.7))))
  @root.expect_terms(term_count)
  @root.insert(@store, number, position, @root.home_for(position))
  @model[number] = position
}

fn Rig.insert_any(edit self) {
  var terms = List<TermId>()
  for _ in 0..@rng.below(4) {
    terms.push_unique(TermId(@rng.below(1 + @rng.below(term_count))))
  }

  @insert(terms)
}

fn Rig.remove(edit self, number: Number) {
  expect @root.remove(@store, number) == @model.swap_remove(number)
  @store.remove(number)
}

fn covers(extent: Extent, position: Position, id: Int) -> Bool {
  extent.area.joined(Area.at(position)) == extent.area and extent.least_id <= id
}

// Checks that the tree has just the model's items, and that every summary covers those beneath it.
fn Rig.check(self) {
  all = @root.arrivals + @root.districts.flat_map(district => district.remaining())
  expect all.size == @model.size and Map.of(all, each => (each.number, each.position)) == @model
  expect @root.positions() == List.filled_by(@root.slots.size, n => @model.get(Number(n)))
  expect @root.districts.all(district => not district.is_mostly_removed())
  expect @root.slots.count(slot => slot != nowhere) == @model.size - @root.arrivals.size

  for number, position in @model {
    slot = @root.slots[number]
    if slot == nowhere { continue }
    district = @root.districts[district_of(slot)]
    expect district.members[place_of(slot)].number == number
    expect covers(@root.extents[district_of(slot)], position, @store.id_of(number))
    expect covers(district.extents[place_of(slot) / leaf_size], position, @store.id_of(number))
    for at, term in @store.terms_of(number) {
      @check_term(number, slot, term, @store.weights_of(number)[at])
    }
  }
}

fn Rig.check_term(self, number: Number, slot: Slot, term: TermId, weight: F64) {
  column = @root.column_of(term)
  if column == 0 {
    expect @root.postings[term].is_sorted_by(posting => posting.number())
    postings = @root.postings[term].filter(posting => posting.number() == number)
    expect postings.size == 1 and F64(ceiling_of(postings[0].level)) >= weight
    return
  }

  common = @root.commons[column]
  summary = @root.districts[district_of(slot)].columns[column]
  leaf = place_of(slot) / leaf_size
  expect common.term == term and common.heaviest >= weight
  expect common.district_tops[district_of(slot)] >= summary.tops[leaf]
  expect F64(ceiling_of(summary.tops[leaf])) >= weight
  expect summary.has(place_of(slot))
  if column < graded_columns {
    grade = @root.districts[district_of(slot)].members[place_of(slot)].grades.get(column)
    expect grade > 0 and F64(part_of_heaviest(grade)) * common.heaviest >= weight
  }
}

test "a growing tree keeps its entries, in districts that are at least half full" {
  set_time_limit(120s)
  var rig = Rig { layout: each(Layout.all) }
  for count in 0..16_000 {
    rig.insert_any()
    if count is 20 | 47 | 2100 { rig.check() }
  }

  rig.check()
  expect rig.root.districts.all(district => district.members.size >= capacity / 2)
}

test "a tree stays in shape while it's thinned, refilled and emptied" {
  set_time_limit(120s)
  is_oldest_first = each(true, false)
  var rig = Rig { layout: each(Layout.all) }, oldest: Number = 0
  for target in [3000, 500, 2500, 0] {
    while rig.model.size != target {
      // Four steps in five go toward the target.
      if rig.model.is_empty() or rig.rng.chance(0.8) == (rig.model.size < target) {
        rig.insert_any()
      } else if is_oldest_first {
        rig.remove(oldest)
        oldest += 1
      } else {
        rig.remove(rig.model.key_at(rig.rng.below(rig.model.size)))
      }
    }

    rig.check()
  }

  expect rig.root.extents.all(extent => extent == Extent.empty())
}

test "a term has a column only while it's common" {
  set_time_limit(120s)
  var rig = Rig { layout: :scattered }
  for _ in 0..64 { rig.insert([1, 2, 3]) }
  expect rig.root.columns[1..4].sorted() == [1, 2, 3]

  rig.remove(5)
  for _ in 0..34_000 { rig.insert([3]) }
  expect rig.root.columns[1..4] == [0, 0, 1] and rig.root.postings[1].size == 63
  rig.check()
  expect rig.root.districts.all(district => district.columns.size == 2)
}

// Fills every district. The last is the eastmost, and stretches further east as it's filled.
fn Rig.fill_districts(edit self) {
  for index in 0..@root.districts.size {
    area = @root.extents[index].area
    is_last = index == @root.districts.size - 1
    for n in 0..capacity - @root.districts[index].members.size {
      east = Position { x: max(area.high.x, 1.0) * 1.001.powi(n + 1), y: 0.0 }
      @insert_at(if is_last { east } else { area.center() }, [])
    }
  }

  @root.settle_arrivals(@store)
}

test "an item finds room even if a redrawn router sends it to another full district" {
  set_time_limit(120s)
  var rig = Rig { layout: :along_a_line }, splits = 0
  while splits < 2 {
    count = rig.root.districts.size
    expect count < 20

    // Each split deepens the router. Once it's redrawn, this edge is the narrower neighbor's.
    rig.fill_districts()
    rig.insert_at(rig.root.extents[count - 1].area.low, [])
    rig.root.settle_arrivals(rig.store)
    splits = rig.root.districts.size - count
  }

  rig.check()
}

test "a full district that has lost only a few items is split, or it would soon be full again" {
  var rig = Rig { layout: :along_a_line }
  rig.fill_districts()
  rig.remove(0)
  rig.insert([])
  rig.root.settle_arrivals(rig.store)
  expect rig.root.districts.size == 2
}
