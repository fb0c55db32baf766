# Notes

## Open questions about the spec
- **Is an item that has none of the query's terms a result?** The spec only rules out an item that
  misses a required term, so it is one, and scores by its distance alone.
- **What's the blend?** The spec gives no formula. It asks for separate contributions, so the score
  is their sum.
- **How exact is "nearer"?** It goes by a hit's `distance`, which is an F64. Two distances that
  agree to about 15 digits, or to the last digit that an F64 has under 1e-308, may tie or come out
  in either order. From (0, 0), items at (1e8, 1) and (1e8, 0) tie, so the smaller id is first. The
  alternative is to break such ties by exact arithmetic, in the bounds as well as the hits.
- **Is 1e-12 close enough for the exponential and Gaussian falloffs?** The spec gives no curves.
  These give up digits far out (README.md), so that rounding can never rank a nearer item lower. A
  longer series would keep more, but would change the last digits of their scores.
- **Should a word's length be limited?** The spec gives no limit, so there's none. An index keeps
  removed words until it's rebuilt, so replacing one item again and again with new words of 100 KB
  holds 400 MB. The alternatives are to refuse long words, or to count their bytes toward a rebuild.

## Rules that must always hold
1. A search gives me what I'd get by scoring every item and sorting them: nothing is missing,
   repeated or out of order, whatever I've inserted or removed.
2. A branch is never skipped if something in it is better than the result that I'm given.
3. Of two items with the same terms and weights, the nearer never ranks lower.
4. An item that's missing a required term is never returned, however close it is.
5. A result's text and distance contributions add up to its score.
6. If my item is refused, the index is as it was.

## Other rules
- A term of weight 0 adds nothing to a score, but still meets a requirement for its word.
- A word that's twice in a query scores twice.
- A query with no terms ranks every item by distance, and an item may have no terms.
- An item past the end of a linear falloff is still a result, with a distance score of 0.
- Changing an index while its results are still in use is a compile error.
- A search works out a few more results than were asked for, so `items_scored` rises in steps. It
  scores earlier items again as it reads on, so that count can pass the index's size.
- A removed item comes back with its terms in the order in which they were given.
