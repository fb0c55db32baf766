// Compares the index with a plain Map of items, each of which is scored for every query.

import nearby { Falloff, Hit, Index, Item, Point, Query, QueryTerm }
import random
import ./plain
import ./queries { Mix, Source }

type Model = Map<Int, Item>

fn weight_of(item: Item, word: Str) -> F64? { item.terms.first_where(term => term.0 == word)?.1 }

fn meets(item: Item, term: QueryTerm) -> Bool {
  plain.words_of(term).any(each => weight_of(item, each.word) is not none)
}

fn is_result(item: Item, query: Query) -> Bool {
  distance = (item.position.x - query.near.x).hypot(item.position.y - query.near.y)
  query.terms.all(term => not term.is_required or meets(item, term))
    and query.terms.count(term => not term.is_required and meets(item, term)) >= query.minimum
    and query.excluded.all(word => weight_of(item, word) is none)
    and distance <= (query.distance_limit else F64.infinity())
}

fn closeness(falloff: Falloff, distance: F64) -> F64 {
  match falloff {
    :linear(half) => max(0.0, 1.0 - distance / half / 2.0)
    :reciprocal(half) => half / (half + distance)
    :exponential(half) => 0.5.pow(distance / half)
    :gaussian(half) => 0.5.pow((distance / half).powi(2))
  }
}

fn check_parts(hit: Hit, item: Item, query: Query) {
  var text = 0.0
  for term in query.terms {
    products = plain.words_of(term).map(each => each.weight * (weight_of(item, each.word) else 0.0))
    text += products.max() else 0.0
  }

  distance = (item.position.x - query.near.x).hypot(item.position.y - query.near.y)

  // Just past a wide radius, even a distance's last digit counts, so this goes by the hit's.
  beyond = if query.walking_radius == 0.0 { distance } else { hit.distance - query.walking_radius }
  nearness = query.distance_weight * closeness(query.falloff, max(beyond, 0.0))

  expect hit.text_score == text
  expect (hit.distance - distance).abs() <= distance * 1e-15
  expect (hit.distance_score - nearness).abs() <= query.distance_weight * 1e-12
  expect hit.score == hit.text_score + hit.distance_score
}

fn check_search(index: Index, model: Model, query: Query) {
  hits = index.search(query).list()
  wanted = model.values().filter(item => is_result(item, query))
  expect hits.map(hit => hit.id).sorted() == wanted.map(item => item.id).sorted()
  expect hits == hits.sorted_by(hit => (-hit.score, hit.distance, hit.id))
  expect hits == plain.search(wanted, query)

  // Among items with the same terms, the distances never fall as the results go on.
  var furthest = Map<Text, F64>()
  for hit in hits {
    item = model[hit.id]
    check_parts(hit, item, query)
    earlier = furthest.put("{item.terms.sorted_by(term => term.0[..])}", hit.distance)
    expect (earlier else 0.0) <= hit.distance
  }
}

// The coarse scale makes ties common, and the wild one makes sums round away their smaller part.
type Scale = coarse | fine | wild

type Dice { scale: Scale, rng: random.Rng }

fn Dice.some_size(edit self) -> F64 {
  match @scale {
    :coarse => F64(@rng.below(4))
    :fine => @rng.float() * 4.0
    :wild => @rng.float() * 10.0.powi(@rng.between(-19, 19))
  }
}

fn Dice.some_point(edit self) -> Point {
  [x, y] = [@some_size(), @some_size()]
  Point { x: if @rng.chance(0.5) { x } else { -x }, y: if @rng.chance(0.5) { y } else { -y } }
}

fn Dice.some_item(edit self, id: Int) -> Item {
  var terms = Map<Text, F64>()
  for _ in 0..@rng.below(4) { terms.put(@some_word(), @some_size()) }
  Item { id, position: @some_point(), terms: terms.into_list() }
}

Dice is Source {
  fn chance(edit self, share: F64) -> Bool { @rng.chance(share) }
  fn below(edit self, count: Int) -> Int { @rng.below(count) }

  // A few words are common, and the rest are rare enough to drop out of the index and come back.
  fn some_word(edit self) -> Text { "w{@rng.below(if @rng.chance(0.8) { 4 } else { 150 })}" }

  fn some_query_weight(edit self) -> F64 { @some_size() }
  fn some_origin(edit self) -> Point { @some_point() }
  fn some_half_distance(edit self) -> F64 { @some_size() + 1e-20 }
  fn some_distance_weight(edit self) -> F64 { @some_size() }
  fn some_limit(edit self, _origin: Point) -> F64? { 2.0 * @some_size() }
  fn some_radius(edit self, _origin: Point) -> F64 { @some_size() }
}

const mix = Mix {
  most_terms: 3,
  required_share: 0.25,
  plain_share: 0.3,
  required_list_share: 0.25,
  list_sizes: [0, 1, 2, 3, 4],
  limit_share: 0.6,
  exclusion_share: 2.0 / 3.0,
  most_excluded: 2,
  minimum_share: 2.0 / 3.0,
  minimums: [1, 2],
}

// Each step makes up to 255 changes, so that a few steps fill many leaves. The ids all fit in one
// district, and towns.tests has indexes of several.
type Step = put(u8) | remove(u8) | clear_the_west
type Steps = List<Step> where it.size <= 10

fn check_steps(steps: [Step], scale: Scale, seed: Int) {
  var dice = Dice { scale, rng: random.new(seed) }, index = Index.new(), model = Model()
  for step in steps {
    match step {
      :put(count) => for _ in 0..count {
        item = dice.some_item(dice.rng.between(-600, 600))
        index.put(item)
        model[item.id] = item
      }
      :remove(count) => for id in dice.rng.sample(model.keys() + [9999], count) {
        expect index.remove(id) == model.swap_remove(id)
      }
      :clear_the_west => for item in model.values().filter(item => item.position.x < 0.0) {
        expect index.remove(item.id) == model.swap_remove(item.id)
      }
    }

    expect index.size() == model.size
    for _ in 0..2 { check_search(index, model, mix.some_query(edit dice)) }
    for _ in 0..2 { check_search(index, model, mix.some_strict_query(edit dice)) }

    check_search(index, model, mix.some_walking_query(edit dice))
  }
}

test "results match scoring every item, after any changes" (steps: Steps, scale: Scale, seed: Int) {
  set_time_limit(120s)
  check_steps(steps, scale, seed)
}

test "results match scoring every item, as one district grows and is emptied" {
  grow = List.filled(8, Step.put(255))
  shrink = List.filled(5, Step.remove(255))
  check_steps(grow + [Step.clear_the_west] + grow + shrink, each(Scale.all), each(0..3))
}
