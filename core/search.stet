// A best-first search, which opens a branch only when its bound is the best thing left.

import ./scoring { Hit, Scorer }
import ./tree { Node }

// The results of a search, best first. Each is worked out when it's asked for. This borrows the
// index, so the index can't change while it's in use.
pub type Results {
  scorer: Scorer,
  waiting: Heap<Candidate>,
  // How many items the search has had to look at so far.
  pub readonly items_scored: Int,
}

// An item and its hit, or else a branch that hasn't been opened and its bound.
type Candidate { best: Hit, branch: read Node? }

fn goes_first(a: Candidate, b: Candidate) -> Bool { a.best.ranks_above(b.best) }

pub fn start(root: Node, take scorer: Scorer) -> Results {
  var waiting = Heap<Candidate>()
  if scorer.bound(root.summary) is some(best) {
    waiting.push(Candidate { best, branch: root }, goes_first)
  }

  Results { scorer, waiting, items_scored: 0 }
}

pub Results is Iterator {
  // Returns the best result that hasn't been returned yet, or none if there are no more.
  fn next(edit self) -> Hit? {
    loop {
      candidate = try @waiting.pop(goes_first)
      node = candidate.branch else return candidate.best
      match node.contents {
        :leaf(entries) => for entry in entries {
          @items_scored += 1
          best = @scorer.hit(entry) else continue
          @waiting.push(Candidate { best, branch: none }, goes_first)
        }
        :fork(_, children) => for child in children {
          best = @scorer.bound(child.summary) else continue
          @waiting.push(Candidate { best, branch: child }, goes_first)
        }
      }
    }
  }
}

// Returns the next `count` results, or as many as there are.
pub fn Results.top(edit self, count: Size) -> List<Hit> {
  var hits = List<Hit>()
  while hits.size < count { hits.push(@next() else break) }
  hits
}
