// Gives a search's results one at a time. They're worked out in rounds, each of which finds the
// next few. The rounds grow, so that reading every result takes only a few.

import ./round { Survey }
import ./root { Root, are_stored }
import ./scoring { Hit, Scorer }
import ./store { Store }

const first_round_size = 10

// The results of a search, best first. This borrows the index, so the index can't change while
// it's in use.
pub type Results {
  survey: Survey,
  // The latest round's hits, of which the first `taken` have been returned.
  hits: List<Hit> = [],
  taken: Size = 0,
  found_in_all: Size = 0,
  is_exhausted: Bool = false,
  // How many items the search has had to look at so far.
  pub readonly items_scored: Int = 0,
}

pub fn start(root: Root, store: Store, take scorer: Scorer) -> Results {
  proved require root.is_valid() and are_stored(root.entries, store)

  Results { survey: Survey.new(root, store, scorer) }
}

pub Results is Iterator {
  // Returns the best result that hasn't been returned yet, or none if there are no more.
  fn next(edit self) -> Hit? {
    if @taken == @hits.size { @find_more(first_round_size) }
    hit = try @hits.get(@taken)
    @taken += 1
    hit
  }
}

// Returns the next `count` results, or as many as there are.
pub fn Results.top(edit self, count: Size) -> List<Hit> {
  var hits = List<Hit>()
  while hits.size < count {
    if @taken == @hits.size { @find_more(count - hits.size) }
    more = @hits[@taken..].first_items(count - hits.size)
    if more.is_empty() { break }
    hits.extend(more)
    @taken += more.size
  }

  hits
}

fn Results.find_more(edit self, at_least: Size) {
  if @is_exhausted { return }

  count = max(at_least, min(9 * @found_in_all, 3 * @found_in_all + 60))
  (hits, scored) = @survey.best_after(@hits.last(), count)
  (@taken, @is_exhausted) = (0, hits.size < count)
  @found_in_all += hits.size
  @items_scored += scored
  @hits = hits
}
