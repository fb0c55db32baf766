// Compares the index with the plain search on queries of hundreds of words. An F32 estimate rounds
// once for each word, so these need its margins to grow with the query.

import nearby {
  Index, Item, Point, Query, QueryTerm, alternative, preferred, preferred_any, required,
}
import random
import ./plain

// Each of these is a little under half of an F32's last digit at 1, so adding it changes nothing.
const crumb = 0.99 / 16_777_216.0

// With 40 items no word is common, and with 400 every word is.
test "crumbs that an estimate rounds away still decide the order" {
  set_time_limit(120s)
  (item_count, word_count) = (each(40, 400), each(30, 300))
  var rng = random.new(1)
  items = List.filled_by(item_count, id => {
    crumbs = List.filled_by(word_count, n => ("w{n}", crumb * (0.9 + 0.1 * rng.float())))
    position = Point { x: rng.float(), y: rng.float() }

    // The first word is in fewer items, so that its postings are added up first.
    Item { id, position, terms: if id == 0 { crumbs } else { [("big", 1.0)] + crumbs } }
  })

  query = Query {
    near: Point { x: 0.0, y: 0.0 },
    terms: items[1].terms.map(((word, _)) => preferred(word)),
    falloff: :linear(1.0),
    distance_weight: 0.0,
  }

  check_first_hits(items, query)
}

test "the first results are the plain search's, for long queries" (seed: Int, size: u8) {
  set_time_limit(120s)
  var rng = random.new(seed)
  items = List.filled_by(200, id => {
    var terms = Map<Text, F64>()
    for _ in 0..40 { terms.put(some_word(edit rng), some_weight(edit rng)) }
    position = Point { x: rng.normal(), y: rng.normal() }
    Item { id, position, terms: terms.into_list() }
  })

  terms = List.filled_by(size, _ => QueryTerm {
    word: some_word(edit rng),
    weight: some_weight(edit rng),
    is_required: rng.chance(0.005),
  })

  check_first_hits(items, Query { near: items[0].position, terms, falloff: :gaussian(1.0) })
}

// A third of the items share many words, which makes those common. The rest have just a few.
fn short_and_long_items(edit rng: random.Rng) -> List<Item> {
  List.filled_by(240, id => {
    var terms = Map<Text, F64>()
    if id % 3 == 0 {
      for n in rng.sample(List.filled_by(150, n => n), 140) {
        terms["w{n}"] = some_weight(edit rng)
      }
    }

    for _ in 0..rng.below(4) { terms["w{rng.below(300)}"] = some_weight(edit rng) }
    Item { id, position: Point { x: rng.normal(), y: rng.normal() }, terms: terms.into_list() }
  })
}

fn some_term(edit rng: random.Rng, list_share: F64) -> QueryTerm {
  words = List.filled_by([0, 1, 2, 2, 3, 20][rng.below(6)], _ => {
    alternative(some_word(edit rng), if rng.chance(0.1) { -0.0 } else { some_weight(edit rng) })
  })

  if rng.chance(list_share) { return preferred_any(words) }
  preferred(some_word(edit rng), some_weight(edit rng))
}

test "every result is the plain search's, for a long query of any kind" {
  set_time_limit(120s)
  (size, list_share) = (each(16, 130, 400), each(0.0, 0.3))
  var rng = random.new(each(0..4))
  items = short_and_long_items(edit rng)
  var index = index_of(items)
  for id in 200..240 { _ = index.remove(id) }

  var terms = List.filled_by(size, _ => some_term(edit rng, list_share))
  for _ in 0..rng.below(3) { terms[rng.below(size)].is_required = true }
  query = Query {
    near: items[0].position,
    terms,
    falloff: :gaussian(1.0),
    excluded: List.filled_by(rng.below(3), _ => "w{150 + rng.below(150)}"),
    minimum: rng.below(4),
  }

  expect index.search(query).list() == plain.search(items[..200], query)
}

test "the first results are the plain search's, if far more items have the required word" {
  set_time_limit(120s)
  var rng = random.new(each(0..5))
  items = List.filled_by(200, id => {
    kind = if id % 4 == 0 { "hub" } else { "shop" }
    terms: List<(Text, F64)> = [(kind, 1.0), ("w{rng.below(150)}", rng.float())]
    Item { id, position: Point { x: rng.normal(), y: rng.normal() }, terms }
  })

  terms = [required("hub")] + List.filled_by(200, _ => preferred("w{rng.below(150)}", rng.float()))
  check_first_hits(items, Query { near: items[0].position, terms, falloff: :gaussian(1.0) })
}

fn some_word(edit rng: random.Rng) -> Text { "w{300.0.pow(rng.float()).floor()}" }

fn some_weight(edit rng: random.Rng) -> F64 { [1.0, crumb, rng.float()][rng.below(3)] }

fn index_of(items: [Item]) -> Index {
  var index = Index.new()
  for item in items { index.put(item) }
  index
}

fn check_first_hits(items: [Item], query: Query) {
  (index, all) = (index_of(items), plain.search(items, query))
  for count in [1, 3, 10] {
    var results = index.search(query)
    expect results.top(count) == all.first_items(count)
  }
}
