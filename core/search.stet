// A best-first search, which opens a branch only when its bound is the best thing left.

part lemmas/search

import ./scoring { Hit, Scorer, has_required }
import ./summary { Entry }
import ./tree { Contents, Node }

// The results of a search, best first. Each is worked out when it's asked for. This borrows the
// index, so the index can't change while it's in use.
pub type Results {
  scorer: Scorer,
  waiting: Heap<Candidate>,
  // How many items the search has had to look at so far.
  pub readonly items_scored: Int,
}
  claim is_ready(@scorer, @waiting.items())

// An item and its hit, or else a branch that hasn't been opened and its bound.
type Candidate { best: Hit, branch: read Node? }

fn goes_first(a: Candidate, b: Candidate) -> Bool { a.best.ranks_above(b.best) }

pub fn start(root: Node, take scorer: Scorer) -> Results {
  // A new search owes the hit of every entry in the tree, and nothing else.
  claim every hit: Hit { result.owed(hit) == hits_in(old scorer, root.contents, hit) }

  proof bounds_a_node(scorer, root)
  var waiting = Heap<Candidate>()
  if scorer.bound(root.summary) is some(best) {
    offer(edit waiting, scorer, Candidate { best, branch: root })
  }

  Results { scorer, waiting, items_scored: 0 }
}

pub Results is Iterator {
  // Returns the best result that hasn't been returned yet, or none if there are no more.
  fn next(edit self) -> Hit? {
    // It returns a hit that's owed, which is then owed no longer. No other hit is lost.
    claim every hit: Hit {
      @owed(hit) == (old self).owed(hit) - Int(identical(some(hit), result))
    }

    // Nothing that's still owed is better, and it only stops when nothing is.
    claim every hit: Hit {
      if @owed(hit) > 0 { result is some(best) and best.is_no_worse_than(hit) }
    }

    loop {
      invariant every hit: Hit {
        owed_by(@scorer, @waiting.items(), hit) == (old self).owed(hit)
      }

      spec before = @waiting.items()
      proof is_an_order(before)
      candidate = try @waiting.pop(goes_first)
      proof after_a_pop(@scorer, before, candidate, @waiting.items())
      node = candidate.branch else return candidate.best
      match node.contents {
        :leaf(entries) => {
          @items_scored += entries.size
          offer_entries(edit @waiting, @scorer, entries)
        }
        :fork(_, children) => offer_branches(edit @waiting, @scorer, children)
      }
    }
  }
}

fn offer(edit waiting: Heap<Candidate>, scorer: Scorer, take candidate: Candidate) {
  proved require is_ready(scorer, waiting.items()) and candidate.is_sound(scorer)
  claim is_ready(scorer, waiting.items())
  claim every hit: Hit {
    owed_by(scorer, waiting.items(), hit)
      == owed_by(scorer, (old waiting).items(), hit) + (old candidate).owes(scorer, hit)
  }

  waiting.push(candidate, goes_first)
}

fn offer_entries(edit waiting: Heap<Candidate>, scorer: Scorer, entries: [Entry]) {
  proved require is_ready(scorer, waiting.items())
  claim is_ready(scorer, waiting.items())
  claim every hit: Hit {
    owed_by(scorer, waiting.items(), hit)
      == owed_by(scorer, (old waiting).items(), hit) + hits_among(scorer, entries, hit)
  }

  for entry in entries {
    best = scorer.hit(entry) else continue
    offer(edit waiting, scorer, Candidate { best, branch: none })
  }
}

fn offer_branches(edit waiting: Heap<Candidate>, scorer: Scorer, nodes: [Node]) {
  from nodes
  proved require is_ready(scorer, waiting.items())
  claim is_ready(scorer, waiting.items())
  claim every hit: Hit {
    owed_by(scorer, waiting.items(), hit)
      == owed_by(scorer, (old waiting).items(), hit)
        + nodes.sum(node => hits_in(scorer, node.contents, hit))
  }

  for node in nodes {
    proof bounds_a_node(scorer, node)
    best = scorer.bound(node.summary) else continue
    offer(edit waiting, scorer, Candidate { best, branch: node })
  }
}

// Returns the next `count` results, or as many as there are.
pub fn Results.top(edit self, count: Size) -> List<Hit> {
  claim every hit: Hit { result.count_of(hit) + @owed(hit) == (old self).owed(hit) }
  claim result.size == count or (result.size < count and every hit: Hit { @owed(hit) == 0 })
  claim @is_led_by(result)

  var hits = List<Hit>()
  while hits.size < count { hits.push(@next() else break) }

  hits
}

// How many more times the search has to return a hit.
pub spec fn Results.owed(self, hit: Hit) -> Int { owed_by(@scorer, @waiting.items(), hit) }

// The hits are in order, and nothing that's still owed is better than any of them.
pub spec fn Results.is_led_by(self, hits: [Hit]) -> Bool {
  (every i in 1..hits.size { hits[i - 1].is_no_worse_than(hits[i]) }) and every hit: Hit {
    if @owed(hit) > 0 {
      every given in hits { given.is_no_worse_than(hit) }
    }
  }
}

// How many times scoring every entry would give a hit.
pub spec fn hits_in(scorer: Scorer, contents: Contents, hit: Hit) -> Int {
  claim result >= 0

  match contents {
    :leaf(entries) => hits_among(scorer, entries, hit)
    :fork(_, children) => children.sum(child => hits_in(scorer, child.contents, hit))
  }
}

spec fn hits_among(scorer: Scorer, entries: [Entry], hit: Hit) -> Int {
  entries.count(entry => identical(scorer.hit(entry), some(hit)))
}

spec fn owed_by(scorer: Scorer, waiting: [Candidate], hit: Hit) -> Int {
  waiting.sum(candidate => candidate.owes(scorer, hit))
}

spec fn Candidate.owes(self, scorer: Scorer, hit: Hit) -> Int {
  claim result >= 0

  if @branch is some(node) {
    hits_in(scorer, node.contents, hit)
  } else {
    Int(identical(@best, hit))
  }
}

// Its place in the heap is no worse than any hit that it owes.
spec fn Candidate.is_sound(self, scorer: Scorer) -> Bool {
  @best.is_ordered() and every hit: Hit {
    if @owes(scorer, hit) > 0 { @best.is_no_worse_than(hit) }
  }
}

spec fn is_ready(scorer: Scorer, waiting: [Candidate]) -> Bool {
  is_heap(waiting, goes_first) and every candidate in waiting { candidate.is_sound(scorer) }
}

// A search owes a hit exactly when an entry in the tree has it, and that entry has every required
// term.
pub proof fn hits_come_from_entries(scorer: Scorer, contents: Contents, hit: Hit) {
  claim (hits_in(scorer, contents, hit) > 0) == any entry: Entry {
    contents.copies_of(entry) > 0
      and has_required(scorer.terms, entry.weights)
      and identical(scorer.hit(entry), some(hit))
  }

  if contents is :fork(_, children) {
    prove every child in children {
      (hits_in(scorer, child.contents, hit) > 0) == any entry: Entry {
        child.contents.copies_of(entry) > 0
          and has_required(scorer.terms, entry.weights)
          and identical(scorer.hit(entry), some(hit))
      }
    } by {
      hits_come_from_entries(scorer, child.contents, hit)
    }
  }
}
