// Times each kind of query at a thousand words and at sixteen thousand. It exits with 1 if a word
// costs far more in the longer, so it depends on how the time grows and not on the machine's speed.

import nearby {
  Index, Item, Point, Query, QueryTerm, alternative, preferred, preferred_any, required,
  required_any,
}
import random
import ./helpers/failure { Failure }
import ./helpers/timing { timed }

const item_count = 200_000
const rare_word_count = 20_000
const common_word_count = 50
const few = 1000
const many = 16_000

// If the time grew with the square of the query's size, a word would cost 16 times as much.
// Half of that leaves room for a busy machine.
const most_growth = 8.0

type Kind =
  | rare
  | rare_and_common
  | one_required
  | all_required
  | repeated
  | common
  | unknown
  | pairs
  | one_list
  | repeating_list
  | minimum
  | excluded

fn Kind.query(self, size: Size) -> Query {
  terms = List.filled_by(size, n => @term(n))
  query = Query { near: Point { x: 5e4, y: 5e4 }, terms, falloff: :exponential(500.0) }
  list = terms.map(term => alternative(term.word))
  match self {
    :one_list => Query { ..query, terms: [required_any(list)] }
    // Every estimate is twice too high and no area is hopeless, so most of the items are scored.
    :repeating_list => Query { ..query, terms: [required_any(list + list)], distance_weight: 0.0 }
    // No item meets three, so this times the counting and the bounds.
    :pairs => Query { ..query, minimum: 3 }
    :minimum => Query { ..query, minimum: 2 }
    :excluded => Query {
      ..query,
      terms: [preferred("common0")],
      excluded: terms.map(term => term.word),
    }
    else => query
  }
}

fn Kind.term(self, n: Int) -> QueryTerm {
  match self {
    :rare | :one_list | :repeating_list | :minimum | :excluded => preferred("rare{n}")
    :pairs => preferred_any([alternative("rare{n}"), alternative("rare{n + 1}")])
    :rare_and_common => preferred(if n < common_word_count { "common{n}" } else { "rare{n}" })
    :one_required => if n == few / 2 { required("rare{n}") } else { preferred("rare{n}") }
    :all_required => required("rare{n}")
    :repeated => preferred("rare0")
    :common => preferred("common{n % common_word_count}")
    :unknown => preferred("unknown{n}")
  }
}

fn some_index() -> Index {
  var rng = random.new(1), index = Index.new()
  for id in 0..item_count {
    position = Point { x: rng.float() * 1e5, y: rng.float() * 1e5 }
    rare = ("rare{id % rare_word_count}", rng.float())
    common = ("common{rng.below(common_word_count)}", rng.float())
    index.put(Item { id, position, terms: [rare, common] })
  }

  index
}

// Takes the best of several tries, since other work on the machine only ever adds time. Each try
// has as many words in all, so that a short query is as likely to be interrupted as a long one.
fn micros_per_word(index: Index, kind: Kind, size: Size) -> F64 {
  query = kind.query(size)
  var best = F64.infinity()
  for _ in 0..3 {
    time = timed(
      () => for _ in 0..many / size {
        var results = index.search(query)
        _ = results.top(10)
      }
    )

    best = min(best, F64(time.micros()))
  }

  best / F64(many)
}

fn main() {
  index = some_index()
  var is_too_slow = false
  for kind in Kind.all {
    (short, long) = (micros_per_word(index, kind, few), micros_per_word(index, kind, many))
    Console.print("{kind.name}: {short.to_fixed(2)} us a word, and then {long.to_fixed(2)}")
    is_too_slow |= long > short * most_growth
  }

  if is_too_slow { fail Failure.too_slow("a long query") }
}
