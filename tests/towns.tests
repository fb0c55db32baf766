// Compares the index with the plain search on thousands of items, laid out and weighted in the ways
// that a fast search could get wrong. It reads only the first results, since that's when a search
// skips the most.

import nearby { Hit, Index, Item, Point, Query, preferred, required }
import random
import ./plain
import ./queries { Mix, Source, falloffs }

type Layout = towns | along_a_line | one_spot | small_grid | spreading_out | closing_in

// Weights of 0.7 tie, and aren't round in binary. The extreme ones don't fit in an F32, and nor do
// their products.
type Weighting = even | all_alike | few_values | extreme

type World { layout: Layout, weighting: Weighting, rng: random.Rng, items: Map<Int, Item> = Map() }

fn World.some_point(edit self) -> Point {
  step = F64(@items.size)
  (x, y) = match @layout {
    :towns => {
      town = F64(@rng.below(1 + @rng.below(6)))
      (town * 40.0 + @rng.normal() * 3.0, town * town * 9.0 + @rng.normal() * 3.0)
    }
    :along_a_line => (step / 50.0, 0.0)
    :one_spot => (if @rng.chance(0.5) { 0.0 } else { -0.0 }, 5.0)
    :small_grid => (F64(@rng.below(3)), F64(@rng.below(3)))
    :spreading_out => (1.004.pow(step), -(1.004.pow(step)))
    :closing_in => (1e-140 * 0.95.pow(step), 1e-140 * 0.95.pow(step) * @rng.normal())
  }

  Point { x, y }
}

fn World.some_weight(edit self) -> F64 {
  match @weighting {
    :even => @rng.float()
    :all_alike => 0.7
    :few_values => [0.0, 0.1, 0.5, 0.7, 1.0][@rng.below(5)]
    :extreme => [0.0, 5e-324, 1e-300, 1e-45, 1e-25, 0.9, 1e19, 1e20][@rng.below(8)]
  }
}

fn World.put(edit self, edit index: Index, id: Int, most_words: Int = 6) {
  var terms = Map<Text, F64>()
  for _ in 0..@rng.below(most_words + 1) { terms.put(@some_word(), @some_weight()) }
  item = Item { id, position: @some_point(), terms: terms.into_list() }
  index.put(item)
  @items[id] = item
}

// Returns some item's very distance times one of the factors, or none if there's no item.
fn World.some_distance(edit self, near: Point, factors: [F64]) -> F64? {
  if @items.is_empty() { return none }

  other = @items.value_at(@rng.below(@items.size))
  distance = plain.search([other], Query { near, terms: [], falloff: :linear(1.0) })[0].distance
  min(distance * factors[@rng.below(factors.size)], 1e20)
}

World is Source {
  fn chance(edit self, share: F64) -> Bool { @rng.chance(share) }
  fn below(edit self, count: Int) -> Int { @rng.below(count) }

  // The nth word is used about 1/n as often as the first. Some words are long.
  fn some_word(edit self) -> Text {
    rank = 2000.0.pow(@rng.float()).to_int_clamped()
    if rank % 7 == 0 { "a rather long word {rank}" } else { "w{rank}" }
  }

  fn some_query_weight(edit self) -> F64 {
    if @rng.chance(0.5) { 1.0 } else { @some_weight() }
  }

  fn some_origin(edit self) -> Point {
    at = @rng.below(@items.size + 1)
    if at < @items.size { @items.value_at(at).position } else { @some_point() }
  }

  fn some_half_distance(edit self) -> F64 { 0.1 * 1000.0.pow(@rng.float()) }

  fn some_distance_weight(edit self) -> F64 {
    if @rng.chance(0.6) { 1.0 } else { @some_weight() }
  }

  fn some_limit(edit self, origin: Point) -> F64? {
    @some_distance(origin, [1.0, 1.0 - 2e-16, 0.1])
  }

  fn some_radius(edit self, origin: Point) -> F64 {
    @some_distance(origin, [1.0, 1.0 - 2e-16, 0.1, 0.01]) else 0.0
  }
}

const mix = Mix {
  most_terms: 5,
  required_share: 0.2,
  plain_share: 0.5,
  required_list_share: 0.3,
  list_sizes: [0, 1, 2, 2, 2, 3, 3, 5, 12, 40],
  limit_share: 0.4,
  exclusion_share: 0.4,
  most_excluded: 3,
  minimum_share: 0.5,
  minimums: [1, 1, 1, 2, 2, 3, 4],
}

// Reads the results in pieces of several sizes, and then one at a time.
fn first_hits(index: Index, query: Query, first: Int) -> List<Hit> {
  var results = index.search(query)
  var hits = results.top(first) + results.top(7)
  while hits.size < 120 { hits.push(results.next() else break) }
  hits
}

fn World.check_searches(edit self, index: Index, count: Int) {
  expect index.size() == @items.size

  items = @items.values()
  for at in 0..3 * count {
    query = match at / count {
      0 => mix.some_query(edit self)
      1 => mix.some_strict_query(edit self)
      else => mix.some_walking_query(edit self)
    }

    expect first_hits(index, query, @rng.below(12)) == plain.search(items, query).first_items(120)
  }
}

// Grows to each size in turn or shrinks to it, with a few changes of the other kinds on the way.
fn check_sizes(layout: Layout, weighting: Weighting, seed: Int, sizes: [Int]) {
  var world = World { layout, weighting, rng: random.new(seed) }, index = Index.new()
  for size in sizes {
    while world.items.size != size {
      if world.items.is_empty() or world.rng.chance(0.9) == (world.items.size < size) {
        world.put(edit index, world.rng.between(-20_000, 20_000))
      } else {
        id = world.items.key_at(world.rng.below(world.items.size))
        expect index.remove(id) == world.items.swap_remove(id)
      }
    }

    world.check_searches(index, 10)
  }
}

test "the first results are the plain search's, in every layout" {
  set_time_limit(120s)
  check_sizes(each(Layout.all), each(Weighting.all), 1, [900, 6000, 2500, 40, 0])
}

test "the first results are the plain search's, in generated worlds" (
  layout: Layout,
  weighting: Weighting,
  seed: Int,
  sizes: [u8; 2],
) {
  set_time_limit(120s)
  check_sizes(layout, weighting, seed, sizes.map(size => Int(size) * 12))
}

test "the first results are the plain search's, among items with hundreds of words" {
  set_time_limit(120s)
  var world = World { layout: :towns, weighting: each(Weighting.all), rng: random.new(2) }
  var index = Index.new()
  for id in 0..150 { world.put(edit index, id, 600) }
  world.check_searches(index, 10)
}

test "a bound adds its terms in the query's order, since a sum in another could round lower" {
  set_time_limit(120s)
  var world = World { layout: :towns, weighting: :even, rng: random.new(3) }, index = Index.new()
  terms = List.filled_by(40, n => ("w{n}", world.rng.float()))
  for id in 0..200 {
    world.items[id] = Item { id, position: world.some_point(), terms }
    index.put(world.items[id])
  }

  for _ in 0..40 {
    wanted = world.rng.sample(terms, 5).map(((word, _)) => preferred(word))
    query = Query { near: world.some_point(), terms: wanted, falloff: :linear(1e-9) }
    expect first_hits(index, query, 10)
      == plain.search(world.items.values(), query).first_items(120)
  }
}

test "the first results are the plain search's, where the falloff is in the radius's last digits" {
  set_time_limit(120s)
  var rng = random.new(5), index = Index.new()
  radius = each(1e-3, 1e19)
  half = radius * 1e-15
  items = List.filled_by(3000, id => {
    (angle, distance) = (rng.float() * 6.3, radius + half * (rng.float() * 8.0 - 1.0))
    position = Point { x: distance * angle.cos(), y: distance * angle.sin() }
    Item { id, position, terms: [("shop", rng.float())] }
  })

  for item in items { index.put(item) }
  for falloff in falloffs(half) {
    query = Query {
      near: Point { x: 0.0, y: 0.0 },
      terms: [preferred("shop")],
      falloff,
      walking_radius: radius,
    }

    expect first_hits(index, query, 10) == plain.search(items, query).first_items(120)
  }
}

test "the first results are the plain search's, after the common words have become rare" {
  set_time_limit(120s)
  var world = World { layout: :towns, weighting: :even, rng: random.new(4) }, index = Index.new()
  for id in 0..70 {
    terms = List.filled_by(30, n => ("w{1999 - n}", world.rng.float()))
    world.items[id] = Item { id, position: world.some_point(), terms }
    index.put(world.items[id])
  }

  for id in 70..22_000 { world.put(edit index, id) }
  world.check_searches(index, 20)
  query = Query {
    ..mix.some_query(edit world),
    terms: [required("w1999"), preferred("w1980"), preferred("w1")],
  }

  expect first_hits(index, query, 10) == plain.search(world.items.values(), query)
}
