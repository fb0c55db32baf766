// Times the searches that say what counts as a match, on a million items. It exits with 1 if one on
// the grid gives the wrong results, or if any skips less than it should.

import nearby {
  Index, Item, Point, Query, QueryTerm, alternative, preferred, preferred_any, required,
  required_any,
}
import random

const item_count = 1_000_000
const region_width = 100_000.0
const word_count = 50_000.0
const searches = 500
const most_scored = 10_000

data Mistake { what: Text }

Mistake is Shown {
  fn text(self) -> Text { @what }
}

// A shop at each whole-numbered point, and a few kilns and forges. An id is `y * 1000 + x`.
fn grid() -> Index {
  var index = Index.new()
  for id in 0..item_count {
    (x, y) = (id % 1000, id / 1000)
    var terms: List<(Text, F64)> = [("shop", 1.0)]
    if [(0, 0), (10, 900), (999, 999)].has((x, y)) { terms.push(("kiln", 1.0)) }
    if [(700, 20), (500, 510)].has((x, y)) { terms.push(("forge", 1.0)) }
    index.put(Item { id, position: Point { x: F64(x), y: F64(y) }, terms })
  }

  index
}

// Reads to the end, and returns the ids.
fn read_all(title: Str, index: Index, query: Query) -> List<Int> {
  start = Clock.monotonic()
  var results = index.search(query), ids = List<Int>()
  while results.next() is some(hit) { ids.push(hit.id) }
  report(title, Clock.monotonic() - start, results.items_scored)
  ids
}

// Reads the top ten, and returns the best one's id.
fn read_first(title: Str, index: Index, query: Query) -> Int? {
  start = Clock.monotonic()
  var results = index.search(query)
  hits = results.top(10)
  report(title, Clock.monotonic() - start, results.items_scored)
  hits.first()?.id
}

fn report(title: Str, time: Duration, scored: Int) {
  Console.print(
    "{title.pad_end(24)} {time.micros().with_commas().pad_start(7)} us, scoring {scored}"
  )
  if scored >= most_scored { fail Mistake { what: "{title}: too little was skipped" } }
}

fn check_the_grid() {
  index = grid()
  shops = Query {
    near: Point { x: 500.0, y: 500.0 },
    terms: [preferred("shop")],
    falloff: :reciprocal(100.0),
    distance_limit: 5.0,
  }

  either = Query {
    ..shops,
    terms: [required_any([alternative("kiln"), alternative("forge")])],
    distance_limit: none,
  }

  one_of = Query { ..either, terms: [preferred("kiln"), preferred("forge")], minimum: 1 }
  walking = Query { ..shops, distance_limit: none, walking_radius: 300.0 }
  far_off = Query { ..shops, near: Point { x: 5000.0, y: 5000.0 } }
  the_five: List<Int> = [510_500, 20_700, 900_010, 999_999, 0]
  are_right = [
    read_all("shops within 5", index, shops).size == 81,
    read_all("kiln or forge", index, either) == the_five,
    read_all("one of kiln and forge", index, one_of) == the_five,
    read_all("nothing in reach", index, far_off).is_empty(),
    read_first("shops in a short walk", index, walking) == 500_500,
  ]
  if are_right.find(false) is some(at) { fail Mistake { what: "search {at} on the grid is wrong" } }
}

// As in real text, the nth commonest word is used about 1/n as often as the first.
fn some_word(edit rng: random.Rng) -> Text { "word{word_count.pow(rng.float()).floor()}" }

fn some_point(edit rng: random.Rng) -> Point {
  Point { x: rng.float() * region_width, y: rng.float() * region_width }
}

fn places(edit rng: random.Rng) -> Index {
  var index = Index.new()
  for id in 0..item_count {
    var terms = Map<Text, F64>()
    while terms.size < 6 { terms.put(some_word(edit rng), rng.float()) }
    index.put(Item { id, position: some_point(edit rng), terms: terms.into_list() })
  }

  index
}

type Kind = plain | limit | exclusion | alternatives | minimum | all_four | walking | wide_walking

fn Kind.some_query(self, edit rng: random.Rng) -> Query {
  [a, b, c, d] = List.filled_by(4, _ => some_word(edit rng)) else panic("there are four")
  plain = Query {
    near: some_point(edit rng),
    terms: [preferred(a), required(b)],
    falloff: :exponential(2000.0),
  }

  either: List<QueryTerm> = [preferred(a), required_any([alternative(b), alternative(c)])]
  match self {
    :plain => plain
    :limit => Query { ..plain, distance_limit: 2000.0 }
    :exclusion => Query { ..plain, excluded: [d] }
    :alternatives => Query { ..plain, terms: either }
    :minimum => Query { ..plain, terms: [preferred(a), preferred(b), preferred(c)], minimum: 2 }
    :all_four => Query { ..plain, terms: either, distance_limit: 2000.0, excluded: [d], minimum: 1 }
    :walking => Query { ..plain, walking_radius: 1000.0 }
    :wide_walking => Query { ..plain, walking_radius: 1e20 }
  }
}

fn time_the_places() {
  var rng = random.new(1)
  index = places(edit rng)
  for kind in Kind.all {
    queries = List.filled_by(searches, _ => kind.some_query(edit rng))
    start = Clock.monotonic()
    var scored = 0
    for query in queries {
      var results = index.search(query)
      _ = results.top(10)
      scored += results.items_scored
    }

    report("top ten, {kind.name}", (Clock.monotonic() - start) / searches, scored / searches)
  }
}

fn main() {
  check_the_grid()
  time_the_places()
}
