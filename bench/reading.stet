// Times long queries whose results tie, or are read to the end. It exits with 1 if one takes far
// longer than a plain search of the same items does, so it doesn't depend on the machine's speed.

import nearby { Hit, Index, Item, Point, Query, QueryTerm, preferred }

const word_count = 10_000

// If a query went through its words for each item, it would take a hundred times as long.
const most_ratio = 10
const tries = 3

data TooSlow {}
data WrongAnswer {}

fn spot(n: Int) -> Point { Point { x: F64(n % 1000), y: F64(n / 1000) } }

fn query_for(take terms: List<QueryTerm>) -> Query {
  Query { near: spot(500_500), terms, falloff: :linear(100.0) }
}

fn all_preferred(prefix: Str, count: Size) -> List<QueryTerm> {
  List.filled_by(count, n => preferred("{prefix}{n}"))
}

type Reading = together | one_at_a_time

fn Reading.first(self, count: Size, index: Index, query: Query) -> List<Hit> {
  var results = index.search(query)
  if self is :together { return results.top(count) }

  var hits = List<Hit>()
  while hits.size < count { hits.push(results.next() else break) }
  hits
}

// An index, and how long it took to store its items and read them all back by distance.
data Timed { index: Index, yardstick: Duration }

fn Timed.new(count: Size, item_for: fn(Int) -> Item) -> Timed {
  start = Clock.monotonic()
  var index = Index.new()
  for id in 0..count { index.put(item_for(id)) }
  _ = Reading.one_at_a_time.first(count, index, query_for([]))
  Timed { index, yardstick: Clock.monotonic() - start }
}

// Other work on the machine only ever adds time, so a search that's too slow gets more tries.
fn Timed.first(self, count: Size, reading: Reading, title: Str, query: Query) -> List<Hit> {
  for _ in 0..tries {
    start = Clock.monotonic()
    hits = reading.first(count, @index, query)
    time = Clock.monotonic() - start
    Console.print("{title}, {reading.name}: {time.ms()} ms, against {@yardstick.ms()}")
    if time <= @yardstick * most_ratio { return hits }
  }

  fail TooSlow {}
}

fn a_million(weight_for: fn(Int) -> F64) -> Timed {
  Timed.new(1_000_000, id => {
    Item { id, position: spot(id), terms: [("w{id % word_count}", weight_for(id))] }
  })
}

fn check_a_tie() {
  timed = a_million(_ => 1.0)
  query = Query { ..query_for(all_preferred("w", word_count)), walking_radius: 1000.0 }
  ids = [500500, 499500, 500499, 500501, 501500, 499499, 499501, 501499, 501501, 498500, 500498]
  for reading in Reading.all {
    hits = timed.first(ids.size, reading, "a tie", query)
    if hits.map(hit => (hit.id, hit.text_score, hit.distance_score))
        != ids.map(id => (id, 1.0, 1.0)) {
      fail WrongAnswer {}
    }
  }
}

fn check_every_result() {
  timed = a_million(id => F64(id % 997 + 1) / 1024.0)
  query = Query { ..query_for(all_preferred("w", word_count)), minimum: 1 }
  for reading in Reading.all {
    hits = timed.first(2_000_000, reading, "every result", query)
    if hits.size != 1_000_000 or hits[..3].map(hit => hit.id) != [498499, 498498, 497501] {
      fail WrongAnswer {}
    }
  }
}

fn main() {
  check_a_tie()
  check_every_result()
}
