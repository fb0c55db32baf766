// Times the searches that say what counts as a match, on a million items. It exits with 1 if one on
// the grid gives the wrong results, or if any skips less than it should.

import nearby {
  Hit, Index, Item, Point, Query, QueryTerm, Results, alternative, preferred, preferred_any,
  required, required_any,
}
import random
import ./helpers/failure { Failure }
import ./helpers/places { some_item, some_point, some_word, spot }
import ./helpers/timing { timed }

const item_count = 1_000_000
const searches = 500
const most_scored = 10_000

// A shop at each whole-numbered point, and a few kilns and forges. An id is `y * 1000 + x`.
fn grid() -> Index {
  var index = Index.new()
  for id in 0..item_count {
    (x, y) = (id % 1000, id / 1000)
    var terms: List<(Text, F64)> = [("shop", 1.0)]
    if [(0, 0), (10, 900), (999, 999)].has((x, y)) { terms.push(("kiln", 1.0)) }
    if [(700, 20), (500, 510)].has((x, y)) { terms.push(("forge", 1.0)) }
    index.put(Item { id, position: spot(id), terms })
  }

  index
}

// Times a search, and returns the ids of the hits that `read_hits` takes from it.
fn ids_read(
  title: Str,
  index: Index,
  query: Query,
  read_hits: fn(edit Results) -> List<Hit>,
) -> List<Int> {
  var hits = List<Hit>(), scored = 0
  time = timed(() => {
    var results = index.search(query)
    hits = read_hits(edit results)
    scored = results.items_scored
  })

  report(title, time, scored)
  hits.map(hit => hit.id)
}

fn to_the_end(edit results: Results) -> List<Hit> {
  var hits = List<Hit>()
  while results.next() is some(hit) { hits.push(hit) }
  hits
}

fn report(title: Str, time: Duration, scored: Int) {
  Console.print(
    "{title.pad_end(24)} {time.micros().with_commas().pad_start(7)} us, scoring {scored}"
  )
  if scored >= most_scored { fail Failure.too_little_skipped(title) }
}

fn check_the_grid() {
  index = grid()
  shops = Query {
    near: Point { x: 500.0, y: 500.0 },
    terms: [preferred("shop")],
    falloff: :reciprocal(100.0),
    distance_limit: 5.0,
  }

  either = Query {
    ..shops,
    terms: [required_any([alternative("kiln"), alternative("forge")])],
    distance_limit: none,
  }

  one_of = Query { ..either, terms: [preferred("kiln"), preferred("forge")], minimum: 1 }
  walking = Query { ..shops, distance_limit: none, walking_radius: 300.0 }
  far_off = Query { ..shops, near: Point { x: 5000.0, y: 5000.0 } }
  the_five: List<Int> = [510_500, 20_700, 900_010, 999_999, 0]
  are_right = [
    ids_read("shops within 5", index, shops, to_the_end).size == 81,
    ids_read("kiln or forge", index, either, to_the_end) == the_five,
    ids_read("one of kiln and forge", index, one_of, to_the_end) == the_five,
    ids_read("nothing in reach", index, far_off, to_the_end).is_empty(),
    ids_read("shops in a short walk", index, walking, results => results.top(10)).first()
      == 500_500,
  ]
  if are_right.find(false) is some(at) { fail Failure.wrong_answer("search {at} on the grid") }
}

type Kind = plain | limit | exclusion | alternatives | minimum | all_four | walking | wide_walking

fn Kind.some_query(self, edit rng: random.Rng) -> Query {
  [a, b, c, d] = List.filled_by(4, _ => some_word(edit rng)) else panic("there are four")
  plain = Query {
    near: some_point(edit rng),
    terms: [preferred(a), required(b)],
    falloff: :exponential(2000.0),
  }

  either: List<QueryTerm> = [preferred(a), required_any([alternative(b), alternative(c)])]
  match self {
    :plain => plain
    :limit => Query { ..plain, distance_limit: 2000.0 }
    :exclusion => Query { ..plain, excluded: [d] }
    :alternatives => Query { ..plain, terms: either }
    :minimum => Query { ..plain, terms: [preferred(a), preferred(b), preferred(c)], minimum: 2 }
    :all_four => Query { ..plain, terms: either, distance_limit: 2000.0, excluded: [d], minimum: 1 }
    :walking => Query { ..plain, walking_radius: 1000.0 }
    :wide_walking => Query { ..plain, walking_radius: 1e20 }
  }
}

fn time_the_places() {
  var rng = random.new(1), index = Index.new()
  for id in 0..item_count { index.put(some_item(id, edit rng)) }
  for kind in Kind.all {
    queries = List.filled_by(searches, _ => kind.some_query(edit rng))
    var scored = 0
    time = timed(
      () => for query in queries {
        var results = index.search(query)
        _ = results.top(10)
        scored += results.items_scored
      }
    )

    report("top ten, {kind.name}", time / searches, scored / searches)
  }
}

fn main() {
  check_the_grid()
  time_the_places()
}
