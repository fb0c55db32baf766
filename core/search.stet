// Gives a search's results one at a time. They're worked out in rounds, each of which finds the
// next few. The rounds grow, so that reading every result takes only a few.

import ./inquiry { Inquiry }
import ./round { Survey }
import ./root { Root, are_stored }
import ./scoring { Hit, Scorer, are_in_order, is_among }
import ./store { Store }

const first_round_size = 10

// A later round finds this many hits for each of the first ten that have been found, so that one
// more round takes a caller from ten to a hundred.
const early_growth = 9

// It finds this many for each of the others. A larger round would waste more if the caller stopped.
const late_growth = 3

// The results of a search, best first. This borrows the index, so the index can't change while
// it's in use.
pub type Results {
  survey: Survey,
  // The latest round's hits, of which the first `taken` have been returned.
  hits: List<Hit> = [],
  taken: Size = 0,
  found_in_all: Size = 0,
  is_exhausted: Bool = false,
  // How many times the search has scored an item so far. A later round may score one again.
  pub readonly items_scored: Int = 0,
  // The last hit that was returned.
  latest: ProofOnly<Hit?> = proof_only(none),
}
  claim @taken <= @hits.size and if @latest is some(hit) { hit.is_ordered() }
  claim @is_exhausted or @taken < @hits.size or identical(@hits.last(), @latest)
  // The hits that haven't been taken are the next results, and if it's exhausted they're all of
  // them.
  claim @survey.inquiry.has_next(@hits[@taken..], @latest, @hits.size - @taken + Int(@is_exhausted))

// The hit is a result that hasn't been returned yet. It's opaque so that a caller's proofs don't
// get lost in the search's workings.
pub spec fn Results.has_left(self, hit: Hit) -> Bool {
  opaque
  @survey.inquiry.is_result(hit) and hit.is_after(@latest)
}

// These were the best of the results that it had left, in order, and it still has all the others.
pub spec fn Results.has_given(self, hits: [Hit], earlier: Results) -> Bool {
  are_in_order(hits) and (every hit in hits { earlier.has_left(hit) }) and every other: Hit {
    @has_left(other) == (earlier.has_left(other) and not is_among(other, hits))
      and if @has_left(other) {
        every hit in hits { hit.ranks_above(other) }
      }
  }
}

pub spec fn Results.has_none_left(self) -> Bool {
  every hit: Hit { not @has_left(hit) }
}

pub spec fn inquiry_of(results: Results) -> Inquiry { results.survey.inquiry }

internal fn start(root: Root, store: Store, take scorer: Scorer) -> Results {
  proved require root.is_valid() and are_stored(root.entries, store)
  claim identical(inquiry_of(result).root, root) and identical(inquiry_of(result).scorer, scorer)
  claim every hit: Hit { result.has_left(hit) == inquiry_of(result).is_result(hit) }

  Results { survey: Survey.new(root, store, scorer) }
}

pub Results is Iterator {
  // Returns the best result that hasn't been returned yet, or none if there are no more.
  fn next(edit self) -> Hit? {
    claim terminates
    claim if result is some(hit) {
      @has_given([hit], old self)
    } else {
      @has_given([], old self) and @has_none_left()
    }

    if @taken == @hits.size { @find_more(first_round_size) }
    hit = try @hits.get(@taken)
    @pass(1)
    hit
  }
}

// Returns the next `count` results, or as many as there are.
pub fn Results.top(edit self, count: Size) -> List<Hit> {
  claim terminates
  claim @has_given(result, old self)
  claim result.size == count or (result.size < count and @has_none_left())

  var hits = List<Hit>()
  while hits.size < count {
    // Whichever rounds they came from, the hits so far are the best that were left.
    invariant hits.size <= count and @has_given(hits, old self)

    if @taken == @hits.size { @find_more(count - hits.size) }
    more = min(@hits.size - @taken, count - hits.size)
    if more == 0 { break }
    hits.extend(@hits[@taken..@taken + more])
    @pass(more)
  }

  hits
}

// Counts the next few of the round's hits as returned.
inline fn Results.pass(edit self, count: Size) {
  spec passed = (old @hits)[old @taken..old @taken + count]
  proved require 0 < count <= @hits.size - @taken
  claim @has_given(passed, old self)

  @latest = proof_only(@hits[@taken + count - 1])
  @taken += count
}

fn Results.find_more(edit self, at_least: Size) {
  proved require @taken == @hits.size
  claim @taken < @hits.size or @has_none_left()
  claim every hit: Hit { @has_left(hit) == (old self).has_left(hit) }

  if @is_exhausted { return }

  count = max(at_least, round_size_after(@found_in_all))
  (hits, scored) = @survey.best_after(@hits.last(), count)
  (@taken, @is_exhausted) = (0, hits.size < count)
  @found_in_all += hits.size
  @items_scored += scored
  @hits = hits
}

fn round_size_after(found: Size) -> Int {
  early = min(found, first_round_size)
  early_growth * early + late_growth * (found - early)
}
