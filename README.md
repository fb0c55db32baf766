# nearby
A Stet package that ranks items by a blend of word relevance and distance, so that a search for
"late bakery" can weigh a good match across town against a fair one next door. It keeps the items in
a k-d tree whose branches summarize their vocabulary, and skips each branch that can't hold the next
result.

Add it to your project with `stet add PATH_TO_THIS_FOLDER local/nearby`.

```stet
import local/nearby { Index, Item, Point, Query, preferred, required }

fn main() {
  var index = Index.new()
  index.put(Item { id: 1, position: Point { x: 60.0, y: 80.0 }, terms: [("bakery", 0.8)] })
  index.put(Item { id: 2, position: Point { x: 900.0, y: 0.0 }, terms: [("bakery", 1.0), ("late", 0.9)] })

  var results = index.search(Query {
    near: Point { x: 0.0, y: 0.0 },
    terms: [preferred("late"), required("bakery")],
    falloff: :exponential(500.0),  // The distance score halves every 500 units.
  })

  for hit in results.top(10) {
    Console.print("{hit.id}: {hit.text_score.to_fixed(2)} + {hit.distance_score.to_fixed(2)}")
  }
}
```
That prints `2: 1.90 + 0.29` and then `1: 0.80 + 0.87`. demo/main.stet is a longer example, which
`stet run demo/main.stet` builds and runs.

| Call | What it does |
|-|-|
| `index.put(item)` | Stores an item, in place of any that has its id. |
| `index.remove(id)` | Takes an item out and returns it, or returns none. |
| `index.has(id)`, `index.size()` | Say whether an id is stored, and how many are. |
| `index.search(query)` | Starts a search, which borrows the index. |
| `results.next()`, `for hit in results` | Work out one result at a time, best first. |
| `results.top(n)` | Returns the next `n` results, or as many as there are. |
| `results.items_scored` | Says how many items the search has looked at so far. |

## Scores
    score          = text_score + distance_score
    text_score     = the sum, over the query's terms, of the query's weight * the item's weight
    distance_score = the query's distance_weight * the falloff

A query's weights are 1 unless you give others, as in `preferred("late", 2.0)`. Every item that has
all the required terms is a result. Equal scores go to the nearer item, and then to the smaller id.

A falloff is given the distance at which it has fallen from 1 to a half. At `r` times that distance:

| `:linear` | `:reciprocal` | `:exponential` | `:gaussian` |
|-|-|-|-|
| 1 - r/2, down to 0 | 1 / (1 + r) | 2^-r | 2^-(r²) |

Words are compared exactly, so fold their case and split your text first. Distances are straight
lines, so project latitudes and longitudes first. So that no score overflows, coordinates are from
-1e20 to 1e20, weights from 0 to 1e20, and a falloff's distance from 1e-20 to 1e20. `put` and
`search` fail with a `Problem` on any other number, and `put` also does if an item repeats a word.

## Speed
On a million items of six terms each, a search for the top ten takes 1 to 2 ms and scores about
2,000 of them. A `put` or a `remove` takes 5 to 16 µs on average, and the index takes about 1.3 GB.
Now and then a change rebuilds a lopsided branch, which at that size can take a second. To time it
yourself, run `stet build bench/main.stet -o tmp/bench && tmp/bench 1000000`.

## What's proved
These hold for the floating-point numbers that the code really computes, with no tolerance.
- A search returns exactly what scoring every item in the tree would, each once, best first. No
  skipped branch holds anything better than the result that you're given.
- Inserting into the tree adds just that item, and removing from it takes out at most one, with the
  id that was asked for. After either, every branch's summary covers all that's beneath it.
- Of two items with the same terms and weights, the one with the smaller `distance` ranks higher.
- An item is a result exactly when it has every required term.
- A score is the sum of its two parts, and the text part is the weighted sum above.
- An item or a query is refused exactly when a number is out of range or an item repeats a word,
  and a refused item changes nothing.

The proofs are about the tree, which knows each word by a number. The rest is only tested, mostly
against a plain Map whose items are all scored, through generated changes:
- that words get the right numbers, and that `put` and `remove` pass the right item to the tree;
- that distances and falloffs follow their formulas, the falloffs to within 1e-12;
- that the tree stays balanced, and that searches end and skip as much as they should.

That a removal finds its item in the tree is tested, and also checked on every call.
