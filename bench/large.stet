// Times an index of as many items as the argument says, and checks some searches against a scan.
// It exits with 1 if one differs, or if the searches skip less than they should.

import nearby { Index, Item, Point, Query, QueryTerm, preferred, required }
import random
import ./helpers/failure { Failure }
import ./helpers/places { some_item, some_point, some_word }
import ./helpers/timing { timed }

const half_distance = 2000.0
const searches = 1000
const checked_searches = 5

fn some_query(edit rng: random.Rng) -> Query {
  var terms: List<QueryTerm> = [preferred(some_word(edit rng))]
  word = some_word(edit rng)
  terms.push(if rng.chance(0.5) { required(word) } else { preferred(word) })
  Query { near: some_point(edit rng), terms, falloff: :reciprocal(half_distance) }
}

fn scanned_score(item: Item, query: Query) -> F64? {
  var text = 0.0
  for term in query.terms {
    match item.terms.first_where(each => each.0 == term.word) {
      some((_, weight)) => text += term.weight * weight
      none => if term.is_required { return none }
    }
  }

  distance = (item.position.x - query.near.x).hypot(item.position.y - query.near.y)
  text + half_distance / (half_distance + distance)
}

fn scanned_top_ten(items: [Item], query: Query) -> List<Int> {
  scored = items.filter_map(item => (try scanned_score(item, query), item.id))
  scored.sorted_by(((score, _)) => -score).first_items(10).map(((_, id)) => id)
}

fn report(title: Str, count: Int, time: Duration) { Console.print("{title}: {time / count} each") }

fn time_searches(index: Index, items: [Item], edit rng: random.Rng) {
  queries = List.filled_by(searches, _ => some_query(edit rng))
  var scored = 0, found = List<List<Int>>()
  searching = timed(
    () => for query in queries {
      var results = index.search(query)
      found.push(results.top(10).map(hit => hit.id))
      scored += results.items_scored
    }
  )

  report("search for the top ten", searches, searching)
  Console.print("  scoring {scored / searches} of {items.size} items")
  if scored / searches > 1000 + items.size / 50 { fail Failure.too_little_skipped("the top ten") }

  scanning = timed(
    () => for at in 0..checked_searches {
      if found[at] != scanned_top_ten(items, queries[at]) {
        fail Failure.wrong_answer("search {at}")
      }
    }
  )

  report("  scan and sort instead", checked_searches, scanning)
}

fn time_index(order: Str, items: [Item], edit rng: random.Rng) {
  var index = Index.new()
  report("put, {order}", items.size, timed(() => for item in items { index.put(item) }))
  time_searches(index, items, edit rng)

  half = items.size / 2
  removing = timed(() => for item in items[..half] { _ = index.remove(item.id) })
  report("remove half, {order}", half, removing)
  time_searches(index, items[half..], edit rng)
}

fn main() {
  [argument] = Env.args() else fail Failure.bad_argument("give the number of items")
  count = argument.to_int() else fail Failure.bad_argument("the argument isn't a number")
  if count < 2 {
    fail Failure.bad_argument("there have to be at least 2 items")
  }

  var rng = random.new(1)
  var items = List.filled_by(count, id => some_item(id, edit rng))
  time_index("in random order", items, edit rng)
  items.sort_by(item => item.position.x)
  time_index("from west to east", items, edit rng)
}
