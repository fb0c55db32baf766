part of search

proof fn is_an_order(candidates: [Candidate]) {
  require every candidate in candidates { candidate.best.is_ordered() }
  claim is_strict_weak_order(candidates, goes_first)
}

proof fn bounds_a_node(scorer: Scorer, node: Node) {
  claim every hit: Hit {
    if hits_in(scorer, node.contents, hit) > 0 {
      scorer.bound(node.summary) is some(best) and best.is_no_worse_than(hit)
    }
  }

  prove every entry: Entry {
    if node.contents.copies_of(entry) > 0 and scorer.hit(entry) is some(hit) {
      scorer.bound(node.summary) is some(best) and best.is_no_worse_than(hit)
    }
  } by {
    scoring.bounds_an_entry(scorer, node.summary, entry)
  }

  prove every hit: Hit {
    if hits_in(scorer, node.contents, hit) > 0 {
      scorer.bound(node.summary) is some(best) and best.is_no_worse_than(hit)
    }
  } by {
    hits_come_from_entries(scorer, node.contents, hit)
  }
}

proof fn after_a_pop(scorer: Scorer, before: [Candidate], taken: Candidate, after: [Candidate]) {
  require every candidate in before { candidate.is_sound(scorer) }
  require is_permutation(after + [taken], before) and is_minimum(taken, before, goes_first)
  claim taken.is_sound(scorer) and every candidate in after { candidate.is_sound(scorer) }
  claim every hit: Hit {
    owed_by(scorer, after, hit) + taken.owes(scorer, hit) == owed_by(scorer, before, hit)
  }

  claim every hit: Hit {
    if owed_by(scorer, after, hit) > 0 { taken.best.is_no_worse_than(hit) }
  }

  prove every candidate in after { taken.best.is_no_worse_than(candidate.best) }
}
