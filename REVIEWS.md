# Reviews

## 2027-01-07, at 8201140
I found no wrong answer, lost item or panic in the package. I found two loads that take over a
minute where seconds would do. Both need large inputs.

### Bugs
Here `at(n)` is the point (n % 1000, n / 1000), by whole division. Weights are 1 unless it says so.

**1. One `put` takes 75 s, when many items share a long list of words,** as a chain's branches share
its products.
- Input: put ids 0 to 999,999 at `at(id)`, each with the word "shop". Then, for n from 0 to 7,999,
  put id 1,000,000 + n at `at(125 * n)`, with the 6,000 words "w0" to "w5999". Remove nothing.
- Right: a few seconds in all. With the 8,000 put first, the same items take 4.7 s, and no `put`
  takes over 45 ms. The only pause that README.md gives is a rebuild after removals.
- Seen: everything up to n = 7,799 takes 2.1 s, and then the `put` of n = 7,873 alone takes 75 s.
  It takes 22 s with 3,000 words, and 6.5 s with 1,500.

**2. A long query's time can grow with the square of its words, and 11 hits take 77 s.**
- Input: put ids 0 to 999,999 at `at(id)`, each with the one word "w{id % 10000}". Search from
  (500, 500) with `:linear(100.0)`, `walking_radius: 1000.0` and the 10,000 terms `preferred("w0")`
  to `preferred("w9999")`. Call `next` 11 times.
- Right: a second or so. README.md says that a long query costs about in proportion to its words and
  the items that have them. It allows for scoring every tied item, but a plain loop with the query's
  words in a Map scores and sorts them all in 0.09 s, and gives the same top ten.
- Seen: 77 s. `top(10)` takes 39 s, against 3.5 s for the first 3,000 terms and 0.4 s for 1,000.
  With a radius of 300 it takes 11 s, and with none 0.08 s. One `preferred_any` of the same words
  takes 0.05 s.
- It needs neither a tie nor a radius. With random weights on the items, no radius and `minimum: 1`,
  reading every result by one `top` takes 57 s, against 0.5 s for a tenth of the terms and results.

### Gaps, for the owner to decide
- **`top(-1)` and `top(Int.max_value())` panic,** in the caller, since the count is a `Size`. A bad
  number in a query is a `Problem`, so a user might pass on a page size unchecked.
- **An item that's truly on the edge may be rounded past it.** From (0, 0), an item at
  (178647272, 334963635) is exactly 379625453 away, but reports 379625453.00000006. That limit
  strikes it out, and that radius gives it 0.99999999994 of the weight with `:linear(500.0)`. From
  (0.1, 0), a limit of 0.3 strikes out (0.4, 0). Going by the reported distance is deliberate.
- **One long item slows down its neighbours' changes.** Beside an item of 100,000 words, replacing a
  one-word item takes 15 µs, and not 0.14 µs.

The gaps that the owner has already accepted are as they were described. Items at (1e8, 1) and
(1e8, 0) tie. The exponential falloff is up to 2.13 times too high far out. Replacing one item
10,000 times with new 100 KB words holds 400 MB. Excluding a word that a million items have takes
27 ms. I didn't try the limit of two billion items.

### What I tried
All of it was from a separate program that added the package.
- 41,580 queries in 1,386 generated indexes of up to 40,000 items, read to the end by a mix of `top`
  and `next`, and compared with a model of my own that uses `hypot` and `exp2`. They mixed every
  option with removals, replacements, emptying, mass ties, sorted arrivals, extreme ids, weights of
  -0 to 1e20, scales of 1e-318 to 1e20, and words that are empty, all NULs or alike at both ends.
- Refused radii and weights, copying an index and its results, and changing an index during a
  search, which doesn't compile.
- Times on a million items, changing one thing at a time: the falloff, the radius, the distance from
  the items and the query's length. Also three million puts in each of seven layouts.
- slow/importer_claims.sh, which passes.
