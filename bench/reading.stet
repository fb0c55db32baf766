// Times long queries whose results tie, or are read to the end. It exits with 1 if one takes far
// longer than storing and reading its items does, so it doesn't depend on the machine's speed.

import nearby {
  Hit, Index, Item, Point, Query, QueryTerm, alternative, preferred, preferred_any, required,
  required_any,
}
import ./helpers/failure { Failure }
import ./helpers/places { spot }
import ./helpers/timing { check_ratio, timed }

const word_count = 10_000

fn query_for(take terms: List<QueryTerm>) -> Query {
  Query { near: spot(500_500), terms, falloff: :linear(100.0) }
}

type Reading = together | one_at_a_time

fn Reading.first(self, count: Size, index: Index, query: Query) -> List<Hit> {
  var results = index.search(query)
  if self is :together { return results.top(count) }

  var hits = List<Hit>()
  while hits.size < count { hits.push(results.next() else break) }
  hits
}

// A search of its index may take `ratio` times as long as the yardstick, which is the time that it
// took to store the items and read them back by distance.
data Load { index: Index, yardstick: Duration, ratio: Int }

fn Load.new(count: Size, ratio: Int, item_for: fn(Int) -> Item) -> Load {
  var index = Index.new()
  yardstick = timed(() => {
    for id in 0..count { index.put(item_for(id)) }
    _ = Reading.one_at_a_time.first(count, index, query_for([]))
  })

  Load { index, yardstick, ratio }
}

fn Load.first(self, count: Size, reading: Reading, title: Str, query: Query) -> List<Hit> {
  var hits = List<Hit>()
  check_ratio("{title}, {reading.name}", @ratio, () => {
    time = timed(() => { hits = reading.first(count, @index, query) })
    (time, @yardstick)
  })

  hits
}

fn a_million(weight_for: fn(Int) -> F64) -> Load {
  Load.new(1_000_000, 5, id => {
    Item { id, position: spot(id), terms: [("w{id % word_count}", weight_for(id))] }
  })
}

fn check_a_tie() {
  load = a_million(_ => 1.0)
  query = Query { ..Form.single.query(Words.rare.list()), walking_radius: 1000.0 }
  ids = [500500, 499500, 500499, 500501, 501500, 499499, 499501, 501499, 501501, 498500, 500498]
  for reading in Reading.all {
    hits = load.first(ids.size, reading, "a tie", query)
    if hits.map(hit => (hit.id, hit.text_score, hit.distance_score))
        != ids.map(id => (id, 1.0, 1.0)) {
      fail Failure.wrong_answer("a tie")
    }
  }
}

fn check_every_result() {
  load = a_million(id => F64(id % 997 + 1) / 1024.0)
  query = Query { ..Form.single.query(Words.rare.list()), minimum: 1 }
  for reading in Reading.all {
    hits = load.first(2_000_000, reading, "every result", query)
    if hits.size != 1_000_000 or hits[..3].map(hit => hit.id) != [498499, 498498, 497501] {
      fail Failure.wrong_answer("every result")
    }
  }
}

const shop_count = 200_000

// There are just enough of the chain's items for their words to be common, and of hubs to be rare.
const chain_count = 1600
const chain_word_count = 2000
const hub_count = 1500

// Each shop has one rare word, and the chain's items all have the same long list.
fn shops_and_chain() -> Load {
  chain = List.filled_by(chain_word_count, n => ("chain{n}", 1.0))
  Load.new(shop_count + chain_count, 2, id => {
    if id >= shop_count {
      return Item { id, position: spot(id * 125 % shop_count), terms: chain }
    }

    kind = if id < hub_count { "hub" } else { "shop" }
    Item { id, position: spot(id), terms: [("w{id % word_count}", 1.0), (kind, 1.0)] }
  })
}

// No item and word are paired more often by any of these than they were when the items were stored.
type Words = rare | unknown | common | repeated | rare_and_common

fn Words.list(self) -> List<Text> {
  rare = List.filled_by(word_count, n => "w{n}")
  common = List.filled_by(chain_word_count, n => "chain{n}")
  match self {
    :rare => rare
    :unknown => List.filled_by(4 * word_count, n => "unknown{n}")
    :common => common
    :repeated => List.filled(chain_word_count, "chain0")
    :rare_and_common => rare + common
  }
}

type Form = single | pairs | one_list | minimum | one_required | excluded

fn Form.query(self, words: [Text]) -> Query {
  (terms, list) = (words.map(word => preferred(word)), words.map(word => alternative(word)))
  match self {
    :single => query_for(terms)
    :pairs => query_for(list.chunks(2).map(pair => preferred_any(pair)))
    :one_list => query_for([required_any(list)])
    :minimum => Query { ..query_for(terms), minimum: 2 }
    :one_required => query_for([required("hub")] + terms)
    :excluded => Query { ..query_for([]), excluded: words }
  }
}

fn check_every_kind() {
  load = shops_and_chain()
  for words in Words.all {
    for form in Form.all {
      query = form.query(words.list())
      _ = load.first(load.index.size(), :together, "{words.name} {form.name}", query)
    }
  }
}

// Thousands of items have the required word, and just one has each of the others.
fn check_words_of_their_own() {
  load = Load.new(1_000_000, 2, id => {
    kind = if id > 20_000 and id % 130 == 0 { "hub" } else { "shop" }
    Item { id, position: spot(id), terms: [("w{id}", 1.0), (kind, 1.0)] }
  })

  query = Form.one_required.query(List.filled_by(400_000, n => "w{n}"))
  _ = load.first(10, :together, "words of their own", query)
}

fn main() {
  check_every_kind()
  check_words_of_their_own()
  check_a_tie()
  check_every_result()
}
