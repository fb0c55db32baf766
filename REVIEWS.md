# Reviews

## 2027-01-07, at 8201140
I found no wrong answer, lost item or panic in the package. I found two loads that take over a
minute where seconds would do. Both need large inputs.

### Bugs
Here `at(n)` is the point (n % 1000, n / 1000), by whole division. Weights are 1 unless it says so.

**1. One `put` takes 75 s, when many items share a long list of words,** as a chain's branches share
its products.
- Input: put ids 0 to 999,999 at `at(id)`, each with the word "shop". Then, for n from 0 to 7,999,
  put id 1,000,000 + n at `at(125 * n)`, with the 6,000 words "w0" to "w5999". Remove nothing.
- Right: a few seconds in all. With the 8,000 put first, the same items take 4.7 s, and no `put`
  takes over 45 ms. The only pause that README.md gives is a rebuild after removals.
- Seen: everything up to n = 7,799 takes 2.1 s, and then the `put` of n = 7,873 alone takes 75 s.
  It takes 22 s with 3,000 words, and 6.5 s with 1,500.

**2. A long query's time can grow with the square of its words, and 11 hits take 77 s.**
- Input: put ids 0 to 999,999 at `at(id)`, each with the one word "w{id % 10000}". Search from
  (500, 500) with `:linear(100.0)`, `walking_radius: 1000.0` and the 10,000 terms `preferred("w0")`
  to `preferred("w9999")`. Call `next` 11 times.
- Right: a second or so. README.md says that a long query costs about in proportion to its words and
  the items that have them. It allows for scoring every tied item, but a plain loop with the query's
  words in a Map scores and sorts them all in 0.09 s, and gives the same top ten.
- Seen: 77 s. `top(10)` takes 39 s, against 3.5 s for the first 3,000 terms and 0.4 s for 1,000.
  With a radius of 300 it takes 11 s, and with none 0.08 s. One `preferred_any` of the same words
  takes 0.05 s.
- It needs neither a tie nor a radius. With random weights on the items, no radius and `minimum: 1`,
  reading every result by one `top` takes 57 s, against 0.5 s for a tenth of the terms and results.

### Gaps, for the owner to decide
- **`top(-1)` and `top(Int.max_value())` panic,** in the caller, since the count is a `Size`. A bad
  number in a query is a `Problem`, so a user might pass on a page size unchecked.
- **An item that's truly on the edge may be rounded past it.** From (0, 0), an item at
  (178647272, 334963635) is exactly 379625453 away, but reports 379625453.00000006. That limit
  strikes it out, and that radius gives it 0.99999999994 of the weight with `:linear(500.0)`. From
  (0.1, 0), a limit of 0.3 strikes out (0.4, 0). Going by the reported distance is deliberate.
- **One long item slows down its neighbours' changes.** Beside an item of 100,000 words, replacing a
  one-word item takes 15 µs, and not 0.14 µs.

The gaps that the owner has already accepted are as they were described. Items at (1e8, 1) and
(1e8, 0) tie. The exponential falloff is up to 2.13 times too high far out. Replacing one item
10,000 times with new 100 KB words holds 400 MB. Excluding a word that a million items have takes
27 ms. I didn't try the limit of two billion items.

### What I tried
All of it was from a separate program that added the package.
- 41,580 queries in 1,386 generated indexes of up to 40,000 items, read to the end by a mix of `top`
  and `next`, and compared with a model of my own that uses `hypot` and `exp2`. They mixed every
  option with removals, replacements, emptying, mass ties, sorted arrivals, extreme ids, weights of
  -0 to 1e20, scales of 1e-318 to 1e20, and words that are empty, all NULs or alike at both ends.
- Refused radii and weights, copying an index and its results, and changing an index during a
  search, which doesn't compile.
- Times on a million items, changing one thing at a time: the falloff, the radius, the distance from
  the items and the query's length. Also three million puts in each of seven layouts.
- slow/importer_claims.sh, which passes.

## 2027-01-07, a second review, at 0c43ae4
I found no wrong answer, lost item or panic either. I found one new wait of over a minute, a way for
the slow `put` above to keep coming back, and a line of README.md that doesn't compile.

### Bugs
**3. A program with any claim of its own waits 90 s for the package's proofs,** even if that claim
has nothing to do with the package.
- Input: make a program by `stet new DIR tool empty`, add the package, and paste in README.md's
  example. Add this function, print `larger(1, 2)` in `main`, and run `stet prove` with an empty
  `STET_CACHE`.

      fn larger(a: Int, b: Int) -> Int {
        claim result >= a

        max(a, b)
      }

- Right: a few seconds. The example alone takes 4 s, and `larger` alone 3 s. The owner's ticket at
  26ed89f lets a program "wait for the proofs that it rests on", and this one rests on none.
  README.md also gives the wait only for a claim that "rests on the package's".
- Seen: 91 s on four cores, or five minutes of one core's time, to prove 148 claims, of which 147
  are the package's. It passes. A `stet release` of a like program takes 107 s. Later runs take
  under a second, but each empty cache, as in CI, costs 88 s again, even with proofs/found/ kept.
  I don't know whether the package can avoid this, or can only say so.

**4. Putting the same items again stalls for over a minute, time after time.** It may be bug 1 again,
but the order that avoids that one doesn't avoid this, so try a cure on both.
- Input: bug 1's items, with the 8,000 long ones put first. Then put those 8,000 again, unchanged
  and in order, twice over, as a nightly refresh would.
- Right: README.md says that a rebuild "takes about as long as putting the items did", which was 8 s.
- Seen: in the first pass, the `put` of n = 4,167 takes 9 s. In the second, that of n = 335 takes
  67 s, and that of n = 4,503 takes 66 s. With 1,500 words and three passes, the first pause is 3 s,
  and each of the other four is 6 to 7 s.

**5. `for hit in results`, in README.md's table of calls, doesn't compile.** This one is small.
- Input: README.md's example, with `results` in place of `results.top(10)`.
- Right: the same four lines, since the table offers that loop.
- Seen: the error `invalid-for-loop`. It suggests `for hit in take results`, which works.

### Gaps, for the owner to decide
- **A weight on a list of alternatives is ignored without warning.** For an item with bakery 1,
  `QueryTerm { ..preferred_any([alternative("bakery")]), weight: 2.0 }` scores 1, where the plain
  term scores 2. So do weights of 0 and -1, and the -1 isn't refused. README.md says that it isn't
  used, but a caller who scales every term's `weight` gets a different order than they meant.
- **Long items and a long list multiply.** Among just 60 items of the same 50,000 words, one
  `preferred_any` of 50,001 words takes 4.9 s. README.md allows for it.
- **With tiny scores, a search skips nothing.** With weights under 1e-40 and a distance weight of 0,
  the top ten of a million items scores them all, in 62 ms. README.md doesn't list that load.
- **A panic isn't ruled out, and would end a server that keeps an index in a `shared port`.** Such a
  server's release warns of 114 guards or loops in its code and the package. I couldn't trip one.

### What I tried
All of it was from programs that I didn't commit, or the package's own benchmarks.
- 67 million changes in 2,000 generated indexes, in runs that sit on the package's inner limits: 31
  to 33, 63 to 65 and 2,047 to 2,049 items, and items of 15 to 17, 127 to 129, 32,766 to 32,768 and
  65,536 words. Positions were 0 and -0, neighbouring floats, subnormals and the plane's corners.
  I compared removed items and sizes with a Map. For 112,000 queries I checked the number of
  results, and that the first 150 by `next` match one `top` of them all. I didn't recompute scores.
- 20 of those indexes as JavaScript, as Wasm and in a released program, all through a second package
  that imports this one. The hits' digests are the same as the native build's.
- Releasing a server that shares an index, a JavaScript library, and a program that says
  `must only panic explicitly`. All pass. I didn't run the server.
- Search times on a million items in 19 layouts, such as roads, postcodes, a stray item and 40% on
  one spot. All take under 50 µs, but for 0.4 ms in a town at (1e18, 1e18).
- Five million moves in a fleet of a million, and as many in a sliding window, with words that come
  and go. Neither slows down, and each peaks at about 610 MB.
- Queries of 10,000 repeated or unknown words, and of a million alternatives or excluded words. Each
  takes under a second.
- The package before the walking radius (69ea890) against today's. bench/day.stet and bench/odd.stet
  give the same digests, and the day takes as long. At the best of nine runs, odd's searches are from
  4% faster to 13% slower, which is less than this machine varies from run to run.
