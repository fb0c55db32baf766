# nearby
A Stet package that ranks items by a blend of word relevance and distance, so that a search for
"late bakery" can weigh a good match across town against a fair one next door. It keeps the items in
a wide spatial tree whose branches summarize their vocabulary, and skips each branch that can't hold
the next results.

Add it to your project with `stet add PATH_TO_THIS_FOLDER local/nearby`.

```stet
import local/nearby { Index, Item, Point, Query, preferred, required }

fn main() {
  var index = Index.new()
  index.put(Item { id: 1, position: Point { x: 60.0, y: 80.0 }, terms: [("bakery", 0.8)] })
  index.put(Item { id: 2, position: Point { x: 900.0, y: 0.0 }, terms: [("bakery", 1.0), ("late", 0.9)] })

  var results = index.search(Query {
    near: Point { x: 0.0, y: 0.0 },
    terms: [preferred("late"), required("bakery")],
    falloff: :exponential(500.0),  // The distance score halves every 500 units.
  })

  for hit in results.top(10) {
    Console.print("{hit.id}: {hit.text_score.to_fixed(2)} + {hit.distance_score.to_fixed(2)}")
  }
}
```
That prints `2: 1.90 + 0.29` and then `1: 0.80 + 0.87`. demo/main.stet is a longer example, which
`stet run demo/main.stet` builds and runs.

| Call | What it does |
|-|-|
| `index.put(item)` | Stores an item, in place of any that has its id. |
| `index.remove(id)` | Takes an item out and returns it, or returns none. |
| `index.has(id)`, `index.size()` | Say whether an id is stored, and how many are. |
| `index.search(query)` | Starts a search, which borrows the index. |
| `results.next()`, `for hit in results` | Return one result at a time, best first. |
| `results.top(n)` | Returns the next `n` results, or as many as there are. |
| `results.items_scored` | Says how many items the search has looked at so far. |

## Scores
    score          = text_score + distance_score
    text_score     = the sum, over the query's terms, of the query's weight * the item's weight
    distance_score = the query's distance_weight * the falloff

A query's weights are 1 unless you give others, as in `preferred("late", 2.0)`. Every item that has
all the required terms is a result. Equal scores go to the nearer item, and then to the smaller id.

A falloff is given the distance at which it has fallen from 1 to a half. At `r` times that distance:

| `:linear` | `:reciprocal` | `:exponential` | `:gaussian` |
|-|-|-|-|
| 1 - r/2, down to 0 | 1 / (1 + r) | 2^-r | 2^-(r²) |

Words are compared exactly, so fold their case and split your text first. Distances are straight
lines, so project latitudes and longitudes first. So that no score overflows, coordinates are from
-1e20 to 1e20, weights from 0 to 1e20, and a falloff's distance from 1e-20 to 1e20. `put` and
`search` fail with a `Problem` on any other number, and `put` also does if an item repeats a word.

## Speed
bench/day.stet puts a million items of 3 to 20 words in 300 towns, and then mixes 20,000 searches
with 200,000 changes. On one core of a shared 2 GHz server, that takes 5 to 6 s and 350 MB:

| A `put` | A change | A search for the top ten | One that reads on to a hundred |
|-|-|-|-|
| 1.7 µs | 3.5 µs | 120 µs | 350 µs |

To time it yourself, run `stet build bench/day.stet -o tmp/day && tmp/day`. bench/odd.stet times
tiny indexes, ties, sorted arrivals and other loads that are unlike it.
- Once half as much has been removed or replaced as is left, that change builds the index again. It
  takes about as long as putting the items did, and needs room for a second copy of their terms.
- Scoring an item reads through its words, so items of thousands of words are slower to search.

## How it works
The tree has three levels: a root, districts of up to 2,048 items, and leaves of 32. Each district
and leaf knows its area, and the summaries of their vocabulary are kept by word, so that a search
reads only its own words'. In core/:

| To | Read |
|-|-|
| Turn words into numbers, and keep each item's weights | vocabulary, store |
| Place an item, and keep the summaries | root, router, district, level, grades |
| Bound the branches for a query, and open the best | round, lead, rare, sieve, estimate, rank |
| Score the items that are left, and hand out the hits | shortlist, scoring, falloff, search |

## What's proved
These hold for the floating-point numbers that the code really computes, with no tolerance.
- Of two items with the same terms and weights, the one with the smaller `distance` gets the hit
  that ranks higher.
- Scoring an item gives a hit exactly when it has every required term.
- A score is the sum of its two parts, and the text part is the weighted sum above.
- An item or a query is refused exactly when a number is out of range or an item repeats a word,
  and a refused item changes nothing.

Those are about one item's score, in which each word is a number. **That a search finds the right
items is only tested,** against a plain version that scores and sorts every item (tests/plain.tests),
through generated changes. So these are tested and not proved:
- that a search returns exactly what scoring every item would, each once, best first;
- that `put` and `remove` change just that item, and every summary still covers all beneath it;
- that words get the right numbers, and an item is scored by its own weights;
- that distances and falloffs follow their formulas, the falloffs to within 1e-12;
- that searches end, and skip as much as they should.
