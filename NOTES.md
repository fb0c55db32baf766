# Notes

## Open questions about the spec
None.

## Rules that must always hold
1. A search gives me what I'd get by scoring every item and sorting them, whatever I've inserted or
   removed, and with any mix of a query's options. Nothing is missing, repeated or out of order, so
   a skipped branch never hides a better result.
2. Of two items with the same terms and weights, the nearer never ranks lower. "Nearer" goes by the
   distance that their hits report.
3. An item that's missing a required term is never returned, however close it is.
4. A result's text and distance contributions add up to its score.
5. If my item is refused, the index is as it was.
6. A limit, an excluded word or a minimum only strikes out results. I get what I'd get without it,
   less those that it rules out, with the same scores and order.
7. Neither another word among a term's alternatives nor a larger walking radius ever loses a result
   or lowers its score.
8. Every item within my walking radius, or on its edge, gets exactly the whole distance weight.
9. No weight or word that I give a query's term is silently ignored.
10. I can add the package to a new program, and prove and release that program, whether or not it
    relies on the package's claims. I needn't edit my copy, copy anything more or give an option.
    It waits for the package's proofs only if it has a claim of its own, and README.md truly says
    how long that takes and what I can do about it.
11. No single change takes much longer than storing all the items in the quickest order, however
    they arrived or were replaced.
12. A long query costs about in proportion to its words and the items that have them, however far
    I read.

## Other rules
- Each of a query's terms is judged alone, so a term that's given twice scores twice and counts
  twice toward a minimum.
- A query that nothing can match isn't refused, and just has no results. So it is with a word that's
  both required and excluded, and with a minimum above the number of preferred terms.
- A query with no terms ranks every item by distance, and an item may have no terms.
- A query with several faults is refused for the first in this order: its position, its terms, its
  falloff, its distance weight, its limit, its minimum and its walking radius.
- A search works out a few more results than were asked for, so `items_scored` rises in steps. It
  scores earlier items again as it reads on, so that count can pass the index's size.
