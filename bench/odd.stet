// Times loads that are unlike the day's, to see that tuning for it hasn't made them slow. It prints
// a digest of each one's answers, so that two builds can be compared.

import nearby { Falloff, Index, Item, Point, Query, preferred, required }
import random
import ./helpers/timing { timed }

const item_count = 200_000
const search_count = 300

type Shape =
  | scattered
  | equal_weights
  | no_distance
  | one_spot
  | along_a_line
  | long_words
  | long_items
  | same_long_items
  | huge_weights

fn some_word(shape: Shape, edit rng: random.Rng) -> Text {
  rank = 20_000.0.pow(rng.float()).floor()
  if shape is :long_words { "a category with a long name/{rank}" } else { "w{rank}" }
}

fn some_point(shape: Shape, id: Int, edit rng: random.Rng) -> Point {
  match shape {
    :one_spot => Point { x: 5.0, y: 5.0 }
    :along_a_line => Point { x: F64(id), y: F64(id) }
    else => Point { x: rng.float() * 1e5, y: rng.float() * 1e5 }
  }
}

fn some_item(shape: Shape, id: Int, edit rng: random.Rng) -> Item {
  var terms = Map<Text, F64>()
  if shape is :same_long_items {
    for rank in 0..10_000 { terms["w{rank}"] = rng.float() }
  }

  for _ in 0..if shape is :long_items { 500 } else { 6 } {
    terms[some_word(shape, edit rng)] = match shape {
      :equal_weights | :one_spot => 0.7
      :huge_weights => 1e20 * rng.float().powi(8)
      else => rng.float()
    }
  }

  Item { id, position: some_point(shape, id, edit rng), terms: terms.into_list() }
}

fn some_query(shape: Shape, edit rng: random.Rng) -> Query {
  terms = List.filled_by(rng.below(3), _ => {
    (word, weight) = (some_word(shape, edit rng), if shape is :huge_weights { 1e20 } else { 1.0 })
    if rng.chance(0.3) { required(word, weight) } else { preferred(word, weight) }
  })

  half = if shape is :equal_weights { 50.0 } else { 2000.0 }
  Query {
    near: some_point(shape, rng.below(item_count), edit rng),
    terms,
    falloff: if rng.chance(0.5) { Falloff.linear(half) } else { :gaussian(half) },
    distance_weight: if shape is :no_distance { 0.0 } else { 1.0 },
  }
}

fn digest_of(index: Index, queries: [Query], count: Size) -> u64 {
  var digest: u64 = 0
  for query in queries {
    var results = index.search(query)
    for hit in results.top(count) {
      digest = digest *% 31 +% (u64.wrap(hit.id) ^ hit.score.bits())
    }
  }

  digest
}

// Prints the time for each of `count` steps, and the digest that the work returns.
fn report<E>(title: Str, count: Int, work: fn() -> u64 fails E) fails E {
  var digest: u64 = 0
  time = timed(() => { digest = work() })
  each_time = F64(time.micros()) / F64(count)
  Console.print("{title.pad_end(30)} {each_time.to_fixed(2).pad_start(10)} us  {digest.hex(16)}")
}

fn put_all(edit index: Index, items: [Item]) -> u64 {
  for item in items { index.put(item) }
  u64(index.size())
}

fn time_shape(shape: Shape, edit rng: random.Rng) {
  count = match shape {
    :long_items => item_count / 50
    :same_long_items => 200
    else => item_count
  }

  items = List.filled_by(count, id => some_item(shape, id, edit rng))
  queries = List.filled_by(search_count, _ => some_query(shape, edit rng))
  var index = Index.new()
  report("{shape.name}: put", count, () => put_all(edit index, items))
  report("{shape.name}: search", search_count, () => digest_of(index, queries, 10))
  if shape is not :scattered { return }

  report("read every result", 5, () => digest_of(index, queries[..5], count))
  report("replace everything", count, () => put_all(edit index, items))
  report("remove everything", count, () => u64(items.count(item => index.remove(item.id) == item)))
}

fn main() {
  var rng = random.new(1)
  items = List.filled_by(5, id => some_item(:scattered, id, edit rng))
  queries = [some_query(:scattered, edit rng)]
  report("five puts and a search", 10_000, () => {
    var digest: u64 = 0
    for _ in 0..10_000 {
      var index = Index.new()
      digest = put_all(edit index, items) ^ digest_of(index, queries, 10)
    }

    digest
  })

  for shape in Shape.all { time_shape(shape, edit rng) }
}
