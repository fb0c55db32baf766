// Compares the index with the plain search on queries of hundreds of words. An F32 estimate rounds
// once for each word, so these need its margins to grow with the query.

import nearby { Index, Item, Point, Query, QueryTerm, preferred }
import random
import ./plain

// Each of these is a little under half of an F32's last digit at 1, so adding it changes nothing.
const crumb = 0.99 / 16_777_216.0

// With 40 items no word is common, and with 400 every word is.
test "crumbs that an estimate rounds away still decide the order" {
  set_time_limit(120s)
  (item_count, word_count) = (each(40, 400), each(30, 300))
  var rng = random.new(1), index = Index.new(), items = List<Item>()
  for id in 0..item_count {
    crumbs = List.filled_by(word_count, n => ("w{n}", crumb * (0.9 + 0.1 * rng.float())))
    position = Point { x: rng.float(), y: rng.float() }

    // The first word is in fewer items, so that its postings are added up first.
    items.push(Item { id, position, terms: if id == 0 { crumbs } else { [("big", 1.0)] + crumbs } })
    index.put(items[id])
  }

  query = Query {
    near: Point { x: 0.0, y: 0.0 },
    terms: items[1].terms.map(((word, _)) => preferred(word)),
    falloff: :linear(1.0),
    distance_weight: 0.0,
  }

  check_first_hits(index, items, query)
}

test "the first results are the plain search's, for long queries" (seed: Int, size: u8) {
  set_time_limit(120s)
  var rng = random.new(seed), index = Index.new(), items = List<Item>()
  for id in 0..200 {
    var terms = Map<Text, F64>()
    for _ in 0..40 { terms.put(some_word(edit rng), some_weight(edit rng)) }
    position = Point { x: rng.normal(), y: rng.normal() }
    items.push(Item { id, position, terms: terms.into_list() })
    index.put(items[id])
  }

  terms = List.filled_by(size, _ => QueryTerm {
    word: some_word(edit rng),
    weight: some_weight(edit rng),
    is_required: rng.chance(0.005),
  })

  check_first_hits(index, items, Query { near: items[0].position, terms, falloff: :gaussian(1.0) })
}

fn some_word(edit rng: random.Rng) -> Text { "w{300.0.pow(rng.float()).floor()}" }

fn some_weight(edit rng: random.Rng) -> F64 { [1.0, crumb, rng.float()][rng.below(3)] }

fn check_first_hits(index: Index, items: [Item], query: Query) {
  all = plain.search(items, query)
  for count in [1, 3, 10] {
    var results = index.search(query)
    expect results.top(count) == all.first_items(count)
  }
}
