#!/bin/sh
# Checks that a program with claims is proved and released, even if they rest on the package's.
# Each new program searches for the package's proofs again, so this takes several minutes.
set -e
. test/helpers/importing.sh

# Prints a `main` that makes this call on two bakeries, and prints the ids that it finds.
main_that_calls() {
  cat <<END

fn main() {
  var index = Index.new()
  index.put(Item { id: 1, position: Point { x: 60.0, y: 80.0 }, terms: [("bakery", 0.8)] })
  index.put(Item { id: 2, position: Point { x: 900.0, y: 0.0 }, terms: [("bakery", 1.0)] })
  query = Query {
    near: Point { x: 0.0, y: 0.0 },
    terms: [preferred("bakery")],
    falloff: :linear(500.0),
  }

  for hit in $1 { Console.print("{hit.id}") }
}
END
}

# README.md says that this one waits, but only once, and not at all if its claim is left to tests.
new_program unrelated
readme_example | sed 's/^fn main() {$/&\n  Console.print("{larger(1, 2)}")/' > src/main.stet
cat >> src/main.stet <<'END'

fn larger(a: Int, b: Int) -> Int {
  tested claim result >= a

  max(a, b)
}
END
stet prove --time-limit 15
sed -i 's/tested claim/claim/' src/main.stet
stet prove --json > "$work/report"
grep -q '"file":"deps/' "$work/report" || { echo "It no longer waits, so tell README.md."; exit 1; }
sed -i 's/result >= a/result >= a and result >= b/' src/main.stet
stet prove --time-limit 15
expect_release_to_print 2 "2: 1.90 + 0.29" "1: 0.80 + 0.87" "2 is 900 away" "3 is 500 away"

new_program removal
cat > src/main.stet <<'END'
import local/nearby { Hit, Index, Item, Point, Query, preferred }

fn best_without(edit index: Index, id: Int, query: Query) -> List<Hit> {
  claim if succeeds {
    every hit in result { hit.id != id }
  }

  _ = index.remove(id)
  var results = index.search(query)
  results.top(10)
}
END
main_that_calls "best_without(edit index, 1, query)" >> src/main.stet
stet prove
expect_release_to_print 2

new_program limit
cat > src/main.stet <<'END'
import local/nearby { Hit, Index, Item, Point, Query, preferred }

fn best_in_reach(index: Index, query: Query) -> List<Hit> {
  claim if succeeds and query.distance_limit is some(limit) {
    every hit in result { hit.distance <= limit }
  }

  var results = index.search(query)
  results.top(10)
}
END
main_that_calls "best_in_reach(index, Query { ..query, distance_limit: 100.0 })" >> src/main.stet
stet prove
expect_release_to_print 1

# Between them, proved.stet's laws and these two rest on every claim of an index and its results.
new_program laws
as_a_user_writes_it "$package/proved.stet" > src/main.stet
cat >> src/main.stet <<'END'

pub fn is_alone(index: Index, id: Int) -> Bool {
  claim result == (index.items.has(id) and index.items.size() == 1)

  index.has(id) and index.size() == 1
}

pub fn runners_up(index: Index, query: Query) -> List<Hit> {
  claim terminates

  var results = index.search(query)
  _ = results.next()
  results.top(10)
}

fn main() { Console.print("{is_alone(Index.new(), 1)}") }
END
stet prove
expect_release_to_print false

new_program example
readme_example > src/main.stet
stet prove deps
