# Notes

## Open questions about the spec
None.

## Rules that must always hold
1. A search gives me what I'd get by scoring every item and sorting them: nothing is missing,
   repeated or out of order, whatever I've inserted or removed. That holds with any mix of a
   distance limit, excluded words, alternatives, a minimum and a walking radius.
2. A branch is never skipped if something in it is better than the result that I'm given.
3. Of two items with the same terms and weights, the nearer never ranks lower. "Nearer" goes by the
   distance that their hits report.
4. An item that's missing a required term is never returned, however close it is.
5. A result's text and distance contributions add up to its score.
6. If my item is refused, the index is as it was.
7. A limit, an excluded word or a minimum only strikes out results. I get what I'd get without it,
   less those that it rules out, with the same scores and order.
8. Adding a word to a term's alternatives never loses a result or lowers its score.
9. If my program has no claims of its own, it doesn't wait for any of the package's proofs. If it
   has one, README.md truly says how long it waits, and what I can do about it.
10. I can add the package to a new program, and prove and release that program, whether or not it
    relies on the package's claims. I needn't edit my copy, copy anything more or give an option.
11. Every item within my walking radius, or on its edge, gets exactly the whole distance weight.
12. A larger walking radius never loses a result or lowers its score.
13. A query with no walking radius gets the answers of the falloff alone, and the option doesn't
    slow it down.
14. No weight or word that I give a query's term is silently ignored.
15. No single change takes much longer than storing all the items in the quickest order, however
    they arrived or were replaced.
16. A long query costs about in proportion to its words and the items that have them, however far
    I read.

## Other rules
- An item that has a word at weight 0 still has it: it meets a term, counts toward a minimum, and
  is struck out if the word is excluded.
- Each of a query's terms is judged alone, so a term that's given twice scores twice and counts
  twice toward a minimum. A word that's twice in one list of alternatives scores once.
- An empty list of alternatives is never met.
- Exclusion wins over every term, so a word that's both required and excluded gives no results, and
  isn't refused. A word that no item has excludes nothing.
- An item that's exactly at the distance limit is a result, so a limit of 0 leaves the very spot.
- Items within the walking radius score as equally near, but a tie between two of them still goes to
  the one that's really nearer, as rule 3 needs.
- Whether an item is within the walking radius goes by the distance that its hit reports.
- A minimum above the number of preferred terms gives no results, and a negative one is refused.
- A query with no terms ranks every item by distance, and an item may have no terms.
- An item past the end of a linear falloff is still a result, with a distance score of 0.
- Changing an index while its results are still in use is a compile error.
- A search works out a few more results than were asked for, so `items_scored` rises in steps. It
  scores earlier items again as it reads on, so that count can pass the index's size.
- A removed item comes back with its terms in the order in which they were given.
