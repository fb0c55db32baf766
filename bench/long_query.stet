// Times a query of a thousand words and one of sixteen thousand. It exits with 1 if a word costs
// far more in the longer, so it depends on how the time grows and not on the machine's speed.

import nearby { Index, Item, Point, Query, QueryTerm, preferred }
import random

const item_count = 200_000
const rare_word_count = 20_000
const few = 1000
const many = 16_000

// If the time grew with the square of the query's size, a word would cost 16 times as much.
const most_growth = 5.0

data TooSlow {}

fn some_index() -> Index {
  var rng = random.new(1), index = Index.new()
  for id in 0..item_count {
    position = Point { x: rng.float() * 1e5, y: rng.float() * 1e5 }
    index.put(Item { id, position, terms: [("rare{id % rare_word_count}", rng.float())] })
  }

  index
}

// Takes the best of several tries, since other work on the machine only ever adds time.
fn micros_per_word(index: Index, take terms: List<QueryTerm>) -> F64 {
  size = terms.size
  query = Query { near: Point { x: 5e4, y: 5e4 }, terms, falloff: :exponential(500.0) }
  var best = F64.infinity()
  for _ in 0..5 {
    start = Clock.monotonic()
    var results = index.search(query)
    _ = results.top(10)
    best = min(best, F64((Clock.monotonic() - start).micros()))
  }

  best / F64(size)
}

fn main() {
  index = some_index()
  short = micros_per_word(index, List.filled_by(few, n => preferred("rare{n}")))
  long = micros_per_word(index, List.filled_by(many, n => preferred("rare{n}")))
  Console.print("{short.to_fixed(2)} us a word, and then {long.to_fixed(2)}")
  if long > short * most_growth { fail TooSlow {} }
}
