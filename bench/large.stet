// Times an index of as many items as the argument says, and checks some searches against a scan.
// It exits with 1 if one differs, or if the searches skip less than they should.

import nearby { Index, Item, Point, Query, QueryTerm, preferred, required }
import random

const town_width = 100_000.0
const half_distance = 2000.0
const word_count = 50_000.0
const searches = 1000
const checked_searches = 5

data Mistake { what: Text }

Mistake is Shown {
  fn text(self) -> Text { @what }
}

// As in real text, the nth commonest word is used about 1/n as often as the first.
fn some_word(edit rng: random.Rng) -> Text { "word{word_count.pow(rng.float()).floor()}" }

fn some_point(edit rng: random.Rng) -> Point {
  Point { x: rng.float() * town_width, y: rng.float() * town_width }
}

fn some_item(id: Int, edit rng: random.Rng) -> Item {
  var terms = Map<Text, F64>()
  while terms.size < 6 { terms.put(some_word(edit rng), rng.float()) }
  Item { id, position: some_point(edit rng), terms: terms.into_list() }
}

fn some_query(edit rng: random.Rng) -> Query {
  var terms: List<QueryTerm> = [preferred(some_word(edit rng))]
  word = some_word(edit rng)
  terms.push(if rng.chance(0.5) { required(word) } else { preferred(word) })
  Query { near: some_point(edit rng), terms, falloff: :reciprocal(half_distance) }
}

fn scanned_score(item: Item, query: Query) -> F64? {
  var text = 0.0
  for term in query.terms {
    match item.terms.first_where(each => each.0 == term.word) {
      some((_, weight)) => text += term.weight * weight
      none => if term.is_required { return none }
    }
  }

  distance = (item.position.x - query.near.x).hypot(item.position.y - query.near.y)
  text + half_distance / (half_distance + distance)
}

fn scanned_top_ten(items: [Item], query: Query) -> List<Int> {
  scored = items.filter_map(item => (try scanned_score(item, query), item.id))
  scored.sorted_by(((score, _)) => -score).first_items(10).map(((_, id)) => id)
}

fn timed<E>(title: Str, count: Int, work: fn() fails E) fails E {
  start = Clock.monotonic()
  work()
  Console.print("{title}: {(Clock.monotonic() - start) / count} each")
}

fn time_searches(index: Index, items: [Item], edit rng: random.Rng) {
  queries = List.filled_by(searches, _ => some_query(edit rng))
  var scored = 0, found = List<List<Int>>()
  timed(
    "search for the top ten",
    searches,
    () => for query in queries {
      var results = index.search(query)
      found.push(results.top(10).map(hit => hit.id))
      scored += results.items_scored
    },
  )

  Console.print("  scoring {scored / searches} of {items.size} items")
  if scored / searches > 1000 + items.size / 50 { fail Mistake { what: "too little was skipped" } }

  timed(
    "  scan and sort instead",
    checked_searches,
    () => for at in 0..checked_searches {
      if found[at] != scanned_top_ten(items, queries[at]) {
        fail Mistake { what: "search {at} differs from a scan" }
      }
    },
  )
}

fn time_index(order: Str, items: [Item], edit rng: random.Rng) {
  var index = Index.new()
  timed("put, {order}", items.size, () => for item in items { index.put(item) })
  time_searches(index, items, edit rng)

  half = items.size / 2
  timed("remove half, {order}", half, () => for item in items[..half] { _ = index.remove(item.id) })
  time_searches(index, items[half..], edit rng)
}

fn main() {
  [argument] = Env.args() else fail Mistake { what: "give the number of items" }
  count = argument.to_int() else fail Mistake { what: "the argument isn't a number" }
  if count < 2 { fail Mistake { what: "there have to be at least 2 items" } }

  var rng = random.new(1)
  var items = List.filled_by(count, id => some_item(id, edit rng))
  time_index("in random order", items, edit rng)
  items.sort_by(item => item.position.x)
  time_index("from west to east", items, edit rng)
}
