// Rules about several calls, proved from the claims that any caller can use. They say what mustn't
// happen to a caller, without the words that the claims are written in.

import ./nearby {
  Hit, Index, Item, Query, Results, a_filter_changes_no_hit, a_larger_radius_scores_no_less,
  a_match_stays_a_match, a_radius_strikes_nothing_out, a_short_walk_costs_nothing,
  a_stricter_match_is_a_match, a_wider_query_scores_no_less, is_hit_for, is_match, is_stricter,
  is_wider, meets,
}

pub fn nothing_better_is_left_out(index: Index, query: Query, count: Size) -> List<Hit> {
  // An item that isn't in the top few scores no more than any that is, and there's no room for it.
  claim if succeeds {
    every id, item in index.items {
      if is_match(item, query) and every hit in result { hit.id != id } {
        result.size == count and any own: Hit {
          is_hit_for(own, item, query) and every hit in result { hit.score >= own.score }
        }
      }
    }
  }

  var results = index.search(query)
  hits = results.top(count)

  // Each item that was left out is among the results that are still to come.
  prove every id, item in index.items {
    if is_match(item, query) and every hit in hits { hit.id != id } {
      any own: Hit { own.id == id and results.has_left(own) }
    }
  }

  prove every own: Hit {
    if results.has_left(own) {
      index.items.get(own.id) is some(item) and is_hit_for(own, item, query)
    }
  }

  hits
}

pub fn pages_follow_on(index: Index, query: Query, count: Size) -> List<Hit> {
  // However they're read, no item comes twice, and the scores never rise.
  claim if succeeds {
    every later in 0..result.size {
      every at in 0..later {
        result[at].id != result[later].id and result[at].score >= result[later].score
      }
    }
  }

  var results = index.search(query)
  var hits = results.top(count)
  if results.next() is some(hit) { hits.push(hit) }
  hits + results.top(count)
}

pub fn a_required_word_is_never_missing(index: Index, query: Query, count: Size) -> List<Hit> {
  claim if succeeds {
    every hit in result {
      index.items.get(hit.id) is some(item) and every term in query.terms {
        if term.is_required {
          any wanted in term.words() {
            any each in item.terms { each.0 == wanted.word }
          }
        }
      }
    }
  }

  var results = index.search(query)

  // Without this, the proof takes a longer search than a user's program makes.
  prove every _, item in index.items {
    if is_match(item, query) {
      every term in query.terms {
        if term.is_required {
          any wanted in term.words() {
            any each in item.terms { each.0 == wanted.word }
          }
        }
      }
    }
  } by {
    unfold is_match(item, query)
  }

  results.top(count)
}

pub fn nothing_in_a_term_is_ignored(index: Index, query: Query) -> Results {
  from index

  // An item meets a term, and scores for it, by `words()` alone. So if the term has a word or a
  // weight of its own, those have to be among them.
  claim if succeeds {
    every term in query.terms {
      (term.word == "" and term.weight == 1.0)
        or any each in term.words() { each.word == term.word and each.weight == term.weight }
    }
  }

  index.search(query)
}

pub fn nothing_struck_out_is_returned(index: Index, query: Query, count: Size) -> List<Hit> {
  claim if succeeds {
    every hit in result {
      (if query.distance_limit is some(limit) { hit.distance <= limit })
        and index.items.get(hit.id) is some(item)
        and (every each in item.terms { not query.excluded.has(each.0) })
        and query.terms.count(term => not term.is_required and meets(item, term)) >= query.minimum
    }
  }

  var results = index.search(query)
  prove every _, item in index.items {
    if is_match(item, query) {
      every each in item.terms { not query.excluded.has(each.0) }
    }
  } by {
    unfold is_match(item, query)
  }

  results.top(count)
}

// The order goes by the hits' own numbers, so the same hits come in the same order.
pub fn a_filter_only_strikes_out(index: Index, loose: Query, strict: Query) -> (Results, Results) {
  from index
  proved require is_stricter(strict, loose)

  // Nothing is added or changed.
  claim if succeeds {
    every hit: Hit {
      if result.1.has_left(hit) { has_the_same(result.0, hit) }
    }
  }

  // Nothing else is lost.
  claim if succeeds {
    every hit: Hit {
      if result.0.has_left(hit)
          and index.items.get(hit.id) is some(item)
          and is_match(item, strict) {
        has_the_same(result.1, hit)
      }
    }
  }

  (all, fewer) = (index.search(loose), index.search(strict))
  prove every _, item in index.items {
    if is_match(item, strict) { is_match(item, loose) }
  } by {
    a_stricter_match_is_a_match(item, loose, strict)
  }

  prove every a: Hit {
    every b: Hit {
      if all.has_left(a) and fewer.has_left(b) and a.id == b.id { a == b }
    }
  } by {
    if index.items.get(a.id) is some(item) { a_filter_changes_no_hit(item, loose, a, strict, b) }
  }

  (all, fewer)
}

spec fn has_the_same(results: Results, hit: Hit) -> Bool {
  any other: Hit {
    other.id == hit.id and results.has_left(other) and other == hit
  }
}

pub fn more_alternatives_lose_nothing(
  index: Index,
  narrow: Query,
  wide: Query,
) -> (Results, Results) {
  from index
  proved require is_wider(wide, narrow)
  claim if succeeds {
    every hit: Hit {
      if result.0.has_left(hit) {
        any other: Hit {
          other.id == hit.id and result.1.has_left(other) and other.score >= hit.score
        }
      }
    }
  }

  (fewer, more) = (index.search(narrow), index.search(wide))
  prove every _, item in index.items {
    if is_match(item, narrow) { is_match(item, wide) }
  } by {
    a_match_stays_a_match(item, narrow, wide)
  }

  prove every a: Hit {
    every b: Hit {
      if fewer.has_left(a) and more.has_left(b) and a.id == b.id { b.score >= a.score }
    }
  } by {
    if index.items.get(a.id) is some(item) {
      a_wider_query_scores_no_less(item, narrow, a, wide, b)
    }
  }

  (fewer, more)
}

pub fn a_short_walk_gets_the_whole_weight(index: Index, query: Query, count: Size) -> List<Hit> {
  claim if succeeds {
    every hit in result {
      if hit.distance <= query.walking_radius { hit.distance_score == query.distance_weight }
    }
  }

  var results = index.search(query)
  prove every hit: Hit {
    if results.has_left(hit) and hit.distance <= query.walking_radius {
      hit.distance_score == query.distance_weight
    }
  } by {
    if index.items.get(hit.id) is some(item) { a_short_walk_costs_nothing(query, item, hit) }
  }

  results.top(count)
}

pub fn a_larger_radius_loses_nothing(
  index: Index,
  short: Query,
  radius: F64,
) -> (Results, Results) {
  from index
  require radius >= short.walking_radius
  claim if succeeds {
    every hit: Hit {
      if result.0.has_left(hit) {
        any other: Hit {
          other.id == hit.id and result.1.has_left(other) and other.score >= hit.score
        }
      }
    }
  }

  long = Query { ..short, walking_radius: radius }
  (before, after) = (index.search(short), index.search(long))
  prove every _, item in index.items {
    if is_match(item, short) { is_match(item, long) }
  } by {
    // What counts as a match doesn't depend on the radius.
    a_radius_strikes_nothing_out(item, short, long)
  }

  prove every a: Hit {
    every b: Hit {
      if before.has_left(a) and after.has_left(b) and a.id == b.id { b.score >= a.score }
    }
  } by {
    if index.items.get(a.id) is some(item) {
      a_larger_radius_scores_no_less(item, short, a, long, b)
    }
  }

  (before, after)
}

pub fn a_removed_item_is_never_found(
  edit index: Index,
  id: Int,
  query: Query,
  count: Size,
) -> List<Hit> {
  claim if succeeds {
    every hit in result { hit.id != id }
  }

  _ = index.remove(id)
  var results = index.search(query)
  results.top(count)
}

pub fn other_changes_never_lose_an_item(
  edit index: Index,
  item: Item,
  changes: [Item],
  query: Query,
  count: Size,
) -> List<Hit> {
  require every other in changes { other.id != item.id }
  claim if succeeds and result.size < count and is_match(item, query) {
    any hit in result { is_hit_for(hit, item, query) }
  }

  index.put(item)
  for at, other in changes {
    invariant identical(index.items.get(item.id), some(item))

    if at % 2 == 0 { index.put(other) } else { _ = index.remove(other.id) }
  }

  var results = index.search(query)
  prove if is_match(item, query) {
    any hit: Hit { hit.id == item.id and results.has_left(hit) }
  }

  prove every hit: Hit {
    if hit.id == item.id and results.has_left(hit) { is_hit_for(hit, item, query) }
  }

  results.top(count)
}
