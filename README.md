# nearby
nearby is a Stet package for searching places by their words and their distance together. A search
for "late bakery" can weigh a good match across town against a fair one next door.

You store items in an index, which is kept in memory, and a search gives them back one at a time,
best first. You get just what scoring and sorting every item would give, but sooner, because the
search skips the areas that can't hold the next results.

## Storing and searching
Add the package to your project with `stet add PATH_TO_THIS_FOLDER local/nearby`.

An item has an id that you choose, a position in the plane, and a list of terms. Each of those is a
word, and a weight that says how well the word describes the item. A query has a position, the terms
that it prefers or requires, and a falloff, which says how fast a score fades with distance.

This program stores three shops and searches them twice.

```stet
import local/nearby { Index, Item, Point, Query, alternative, preferred, required, required_any }

fn main() {
  var index = Index.new()
  index.put(Item { id: 1, position: Point { x: 60.0, y: 80.0 }, terms: [("bakery", 0.8)] })
  index.put(Item { id: 2, position: Point { x: 900.0, y: 0.0 }, terms: [("bakery", 1.0), ("late", 0.9)] })
  index.put(Item { id: 3, position: Point { x: 0.0, y: 500.0 }, terms: [("patisserie", 1.0), ("late", 0.5)] })

  var results = index.search(Query {
    near: Point { x: 0.0, y: 0.0 },
    terms: [preferred("late"), required("bakery")],
    falloff: :exponential(500.0),  // The distance score halves every 500 units.
  })

  for hit in results.top(10) {
    Console.print("{hit.id}: {hit.text_score.to_fixed(2)} + {hit.distance_score.to_fixed(2)}")
  }

  // A late bakery or patisserie within two kilometres, and not a chain.
  var matches = index.search(Query {
    near: Point { x: 0.0, y: 0.0 },
    terms: [preferred("late"), required_any([alternative("bakery"), alternative("patisserie", 0.8)])],
    falloff: :exponential(500.0),
    distance_limit: 2000.0,
    excluded: ["chain"],
    minimum: 1,
  })

  for hit in matches.top(10) { Console.print("{hit.id} is {hit.distance} away") }
}
```
It prints these lines. The first two give each hit's text score and distance score.

    2: 1.90 + 0.29
    1: 0.80 + 0.87
    2 is 900 away
    3 is 500 away

demo/main.stet is a longer example, which `stet run demo/main.stet` builds and runs. nearby.stet has
the types that you give an index, and these are its calls:

| Call | What it does |
|-|-|
| `index.put(item)` | Stores an item, in place of any that has its id. |
| `index.remove(id)` | Takes an item out and returns it, or returns none. |
| `index.has(id)`, `index.size()` | Say whether an id is stored, and how many are. |
| `index.search(query)` | Starts a search. Changing the index while its results are in use is a compile error. |
| `results.next()`, `for hit in take results` | Return one result at a time, best first. |
| `results.top(n)` | Returns the next `n` results, or as many as there are. |
| `results.items_scored` | Says how many times the search has scored an item so far. |

## What counts as a match
An item meets a query's term if it has the word. A `preferred` term only adds to the scores of the
items that meet it, while a `required` one also rules out the rest. Every item that meets all the
required terms is a result, unless the query says more. Each of these is optional, and they work in
any mix.

| In a query | What it does |
|-|-|
| `distance_limit: 2000.0` | Strikes out the items whose `distance` is greater, whatever the falloff. |
| `excluded: ["chain"]` | Strikes out the items that have any of the words, even one that's required. |
| `minimum: 2` | Strikes out the items that meet fewer of the preferred terms. A list is one term. |
| `preferred_any(list)`, `required_any(list)` | Make a term that any `alternative(word, weight)` in the list meets. |

An item that has a word at weight 0 still has it. An empty list is never met. A list's words and
weights belong on its alternatives, so `search` fails with a `Problem` if such a term's own `word`
isn't empty, or its own `weight` isn't 1.

## Scores
Each result is a `Hit`, which has the item's `id`, its `distance` from the query, and three scores:

    score          = text_score + distance_score
    text_score     = the sum, over the query's terms, of the query's weight * the item's weight
    distance_score = the query's distance_weight * the falloff at max(distance - walking_radius, 0)

A query's weights are 1 unless you give others, as in `preferred("late", 2.0)`. A list of
alternatives adds only the largest of its words' products. Equal scores go to the nearer item, and
then to the smaller id.

A falloff is given the distance at which it has fallen from 1 to a half. At `r` times that distance,
it has fallen to this:

| `:linear` | `:reciprocal` | `:exponential` | `:gaussian` |
|-|-|-|-|
| 1 - r/2, down to 0 | 1 / (1 + r) | 2^-r | 2^-(r²) |

With `walking_radius: 300.0` in a query, every item that's up to 300 away gets the whole distance
weight, and the falloff starts at that edge. So a falloff of 500 has halved at 800. The radius is 0
unless you give one. It strikes nothing out and changes no text score. A hit's `distance`, the
distance limit and ties all go by the true distance, and the radius may be greater than the limit.

## Limits
Words are compared exactly, so split your text, fold its case and normalize its accents first.
Distances are straight lines, so project latitudes and longitudes first.

These ranges keep every score from overflowing:

| Number | Range |
|-|-|
| A coordinate | -1e20 to 1e20 |
| A weight, a distance limit or a walking radius | 0 to 1e20 |
| A falloff's distance | 1e-20 to 1e20 |

`put` and `search` fail with a `Problem` on any other number, or on a negative minimum. `put` also
fails if an item repeats a word.

## What's proved
Stet proves these rules for every index and query. The claims are on the calls in core/index.stet and
core/search.stet, and their words are defined in rules/definitions.stet.
- `put` and `remove` change just the item with that id, even when they rebuild the index. `remove`
  returns the item exactly as it was put, and `has` and `size` are right.
- An item or a query is refused exactly when a number is out of range, an item repeats a word, or a
  term has a word or a weight of its own beside a list. A refused item changes nothing.
- A search's results are exactly the items that meet every required term and the minimum, have no
  excluded word and are within the limit, each once.
- `next` and `top`, in any mix, hand the results out best first, with ties broken as above, and only
  run short when there are no more. So skipping a branch never hides anything better.
- A hit's scores follow the three formulas under "Scores". Its `distance` is what Pythagoras's
  formula gives, and is only 0 for an item that's exactly at the query's position.
- The linear and reciprocal falloffs follow their formulas. All four falloffs are from 0 to 1, and
  never rise with distance.
- Of two items with the same terms and weights, the nearer ranks higher.
- A limit, an excluded word or a minimum only strikes out results, and the rest keep their scores
  and their order.
- An item within the walking radius, or on its edge, gets exactly the whole distance weight.
- A larger walking radius never lowers a score. It doesn't change which items are results, their
  text scores or their distances.
- Adding a word to a list of alternatives never loses a result or lowers its score.
- `search`, `next` and `top` never loop forever.

rules/laws.stet has the laws that your own proofs can cite. proved.stet draws out what all this means
over several calls, such as that a removed item is never found.

**The rules are about the floating-point numbers that hits report, which are rounded.** So
"nearer", the limit and the radius all go by a hit's `distance`. Two distances that agree to 15
digits may tie, and an item that's truly on the edge may be rounded past it: from x = 0.1, an item
at x = 0.4 is beyond a limit of 0.3.

**The proofs cover the calls that return, and don't rule out a panic.** Bounds and overflows are
checked as the code runs, so a bug there would panic, and not give a wrong answer. An index also
panics when it runs out of places for its items, which takes some two billion of them. `top` takes a
`Size`, so your program panics if it passes a count that's negative or over 2^56.

## What's only tested
- No call panics, and `put` and `remove` end. Generated changes and queries are compared with a plain
  version that scores and sorts every item (tests/plain.tests), and test/day.sh and test/matching.sh
  run a million items.
- A `distance` is within 15 digits of the true one, at every scale (tests/distances.tests).
- The exponential and Gaussian falloffs follow their formulas, to within 1e-12, and to four digits
  down to 1e-30. From there to 1e-307 they're up to 2.5 times too high.
- A refusal gives the right `Problem`.
- A search skips as much as it should, and `items_scored` counts what it scores.
- For the loads that are tried, no single change stalls, and a search's time grows in proportion to
  its query.
- A new program can add the package, and be proved and released. test/importer.sh tries programs
  that have no claims, and slow/importer_claims.sh tries ones that have.

## Proving and releasing your program
A program with no claims of its own is proved in about a second, since it needs none of the
package's proofs.

**If your program has any claim of its own, its first `stet prove` or `stet release` takes over a
minute, even if the claim has nothing to do with the package.** That's 70 to 100 s on four cores, or
four to six minutes of one core's time, for a program that puts and searches. Once Stet has a claim
to prove, it also proves the rules that the package's types and functions rely on, in all the code
that the program reaches. Those rules are what let you prove things of any index, so the package
can't drop them without proving less for you.

- **Keep Stet's cache,** and you wait only once. Later proofs take about a second, even after you
  edit your own code. In CI, set `STET_CACHE` to a folder that's kept between runs. Committing
  proofs/found/ isn't enough. You may wait again when you first call more of the package, or for a
  new version of it or of Stet.
- `stet test` and `stet build` don't wait for these proofs.
- Nor does a program whose only claims are `tested claim`s, but those are only tested.

Moving the claim to another module doesn't help. `stet prove deps`, which proves all of the
package's claims, takes a little longer.

## Speed
bench/day.stet puts a million items of 3 to 20 words in 300 towns, and then mixes 20,000 searches
with 200,000 changes. On one core of a shared 2 GHz server, that takes 5 to 6 s and 350 MB:

| A `put` | A change | A search for the top ten | One that reads on to a hundred |
|-|-|-|-|
| 1.7 µs | 3.5 µs | 120 µs | 350 µs |

To time it yourself, run `stet build bench/day.stet -o tmp/day && tmp/day`. bench/odd.stet times
tiny indexes, ties, sorted arrivals and other loads that are unlike it.

bench/matching.stet times a search for the top ten of two or three words, among a million items of
six words each that are spread over 100 km:

| Plain | With a limit of 2 km | An excluded word | Required alternatives | A minimum of 2 | All four |
|-|-|-|-|-|-|
| 80 µs | 50 µs | 70 µs | 250 µs | 270 µs | 90 µs |

The plain search takes no longer with a walking radius of 1 km, and a third longer with one that
takes in every item.

On its grid of a million, it takes about 20 µs to find that nothing is in reach, or to read the
only five items that have either of two words.

A long query costs about in proportion to its words and the items that have them, however far you
read. With 10,000 words that a million items have between them, reading every result takes under a
second. bench/long_query.stet and bench/reading.stet time such queries.

Some loads are slower:
- **Excluding a word that most items have can be slow.** An item with an excluded word is only
  struck out as it's scored, so a search scores each one that would have ranked above its results.
  That takes 0.1 s if a million items all have the word.
- Alternatives are slower where many items have several words of one list, and the distance score
  rules out few areas. With a distance weight of 0, two words that a million items all have take 15 ms.
- Once half as much has been removed or replaced as is left, that change builds the index again. It
  takes about as long as putting the items in the quickest order does, and needs room for a second
  copy of their terms. No other change takes much longer, which bench/chain.stet checks.
- Until then, it keeps the words of removed items. It goes by their number and not their length, so
  limit the length of words that come from outside.
- Scoring an item reads through its words, so items of thousands of words are slower to search. They
  also slow down changes to the items near them.
- If a great many items tie for the best score, a search may have to score them all. That's
  likeliest with equal weights, where the distance weight is 0 or the falloff has already reached 0.
- With weights under 1e-40 and a distance weight of 0, a search scores every item. That takes about
  60 ms for a million of them.
- Distance rules out no area within the walking radius, so a search there is as slow as one with a
  distance weight of 0.

## How it works
You only need this section to change the package. Its files are in core/, unless it says otherwise.

**Storing.** index.stet checks each item and query. vocabulary.stet gives each word a number, which
core/ calls a *term*, and store.stet keeps each item's terms and weights. The items are placed in a
tree of three levels. The *root* (root.stet) has *districts* of up to 2,048 items (district.stet),
and a district has *leaves* of 32. Each district and leaf knows the area that its items lie in.

The summaries of their words are kept by term, so that a search reads only its own
(root/summaries.stet). A *common* term has a *column* in every district, which says which items have
it, and its top weight in each leaf. A *rare* term just has a *posting* for each item that has it.

**Scoring.** In a checked query (scoring.stet), each `QueryTerm` becomes a *clause*, whose words
are its *choices*. text_scorer.stet works out an item's exact text score. For a long query it uses a
*concordance*, which lists the clauses that each word is in.

**Searching.** A search works in *rounds*, each of which finds the next few results (search.stet and
round.stet). The worst of the hits that a round is keeping is its *floor* (best.stet). It looks at
the most promising items first, and skips whatever can't beat the floor. It goes by these:
- An *inquiry* is a query together with the index that it's put to (inquiry.stet).
- An *estimate* is a quick guess at the best score in a branch, which is never too low
  (estimate.stet). It adds up all of the query's words, whatever their clauses (wanted.stet).
- A *lead* is a common word of the query, with the place of its summaries (lead.stet).
- A *group* is either the items of a district that have a rare word of the query, or the rest of them
  (group.stet and rare.stet).
- A *cap* is a closer bound for a query with alternatives, which counts only the best word of each
  clause (cap.stet).
- A *quota* counts the clauses that an item meets, to rule out those that miss a required list or
  the minimum (quota.stet).
- The *sieve* rules out most of a district's items by its columns alone (sieve.stet).
- The *shortlist* holds the items that are left until they're scored (shortlist.stet).

**Proving.** The proofs' longer parts are in core/lemmas/, and points.stet and goal.stet explain how
they allow for rounding. `stet doc FILE --code` prints a file without its proofs.

After you change a claim, a proof or the code under one, run `sh slow/importer_claims.sh` from the
package's top. It checks that a user's program can still find the proofs, and takes several minutes.
`stet test --scripts` only checks that no proof is at the limit of the usual search
(test/saved_proofs.sh).
