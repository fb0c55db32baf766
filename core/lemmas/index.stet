part of index

spec fn have_the_same_numbers(entries: [Entry?], stored: [Stored?]) -> Bool {
  entries.size == stored.size
    and every number in 0..entries.size { (entries[number] is none) == (stored[number] is none) }
}

// Each entry is one of the items, with its words as numbers, and each item has an entry.
spec fn stand_for(entries: [Entry?], items: SpecMap<Int, Item>, words: [Text]) -> Bool {
  (every each in entries {
    if each is some(entry) {
      items.get(entry.id) is some(item) and stands_for(entry, item, words)
    }
  })
    and every id, _ in items {
      any each in entries { each is some(entry) and entry.id == id }
    }
}

spec fn stands_for(entry: Entry, item: Item, words: [Text]) -> Bool {
  entry.id == item.id
    and is_at(item.position, entry.position)
    and has_terms(entry.weights, item.terms, words)
    and are_valid(item.terms)
}

spec fn is_at(point: Point, position: Position) -> Bool {
  identical(point.x, F64(position.x)) and identical(point.y, F64(position.y))
}

spec fn is_term(id: TermId, weight: Weight, term: (Text, F64), words: [Text]) -> Bool {
  id < words.size and words[id] == term.0 and identical(F64(weight), term.1)
}

spec fn has_terms(weights: Weights, terms: [(Text, F64)], words: [Text]) -> Bool {
  weights.terms.size == terms.size and every at in 0..terms.size {
    is_term(weights.terms[at], weights.values[at], terms[at], words)
  }
}

spec fn spell(given: [(TermId, Weight)], terms: [(Text, F64)], words: [Text]) -> Bool {
  given.size == terms.size
    and every at in 0..terms.size { is_term(given[at].0, given[at].1, terms[at], words) }
}

spec fn are_new_ids(new_ids: [TermId?], earlier: [Text], words: [Text]) -> Bool {
  new_ids.size == earlier.size and every at, each in new_ids {
    if each is some(id) { id < words.size and words[id] == earlier[at] }
  }
}

// No term is dropped, and a required one stays required, even if no item has its word.
spec fn is_for(scorer: Scorer, query: Query, words: [Text]) -> Bool {
  is_at(query.near, scorer.origin)
    and identical(F64(scorer.distance_weight), query.distance_weight)
    and scorer.falloff.curve == query.falloff.curve()
    and identical(F64(scorer.falloff.half_distance), query.falloff.half_distance())
    and identical(F64(scorer.walking_radius), query.walking_radius)
    and identical(scorer.distance_limit.map(limit => F64(limit)), query.distance_limit)
    and are_clauses_for(scorer.clauses, query.terms, scorer.excluded, words)
    and scorer.minimum == query.minimum
    and are_terms_for(scorer.excluded, query.excluded, words)
}

spec fn are_terms_for(terms: Set<TermId>, given: [Text], words: [Text]) -> Bool {
  every term: TermId {
    terms.has(term) == (term < words.size and given.has(words[term]))
  }
}

spec fn are_clauses_for(
  clauses: [Clause],
  terms: [QueryTerm],
  excluded: Set<TermId>,
  words: [Text],
) -> Bool {
  clauses.size == terms.size
    and every at, term in terms { is_clause_for(clauses[at], term, excluded, words) }
}

spec fn is_clause_for(
  clause: Clause,
  term: QueryTerm,
  excluded: Set<TermId>,
  words: [Text],
) -> Bool {
  clause.is_required == term.is_required
    and are_choices_for(clause.choices, term.words(), excluded, words)
}

spec fn are_choices_for(
  choices: [Choice],
  given: [Alternative],
  excluded: Set<TermId>,
  words: [Text],
) -> Bool {
  choices.size == given.size and every at, each in given {
    (is_term_for(words, each.word, choices[at].term)
        or (choices[at].term is none
          and any term in excluded { is_term_for(words, each.word, term) }))
      and identical(F64(choices[at].weight), each.weight)
  }
}

proof fn words_score_as_their_terms(
  weights: Weights,
  item: Item,
  clauses: [Clause],
  terms: [QueryTerm],
  excluded: Set<TermId>,
  words: [Text],
) {
  require has_no_repeats(words),
    has_terms(weights, item.terms, words),
    are_clauses_for(clauses, terms, excluded, words)
  require every term in weights.terms { not excluded.has(term) }
  claim identical(sum_of_best(clauses, weights), text_score_for(item, terms))
  claim every at, term in terms { clauses[at].is_met_by(weights) == meets(item, term) }
  claim preferred_met(clauses, weights)
    == terms.count(term => not term.is_required and meets(item, term))

  if terms.size == 0 { return }
  last = terms.size - 1
  words_score_as_their_terms(weights, item, clauses[..last], terms[..last], excluded, words)
  words_score_as_their_choices(
    weights,
    item,
    clauses[last].choices,
    terms[last].words(),
    excluded,
    words,
  )
}

proof fn words_score_as_their_choices(
  weights: Weights,
  item: Item,
  choices: [Choice],
  given: [Alternative],
  excluded: Set<TermId>,
  words: [Text],
) {
  require has_no_repeats(words),
    has_terms(weights, item.terms, words),
    are_choices_for(choices, given, excluded, words)
  require every term in weights.terms { not excluded.has(term) }
  claim identical(best_product(choices, weights), best_product_for(item, given))
  claim every at, each in given {
    (choices[at].weight_in(weights) is none) == (weight_in(item, each.word) is none)
  }

  if given.size == 0 { return }
  last = given.size - 1
  words_score_as_their_choices(weights, item, choices[..last], given[..last], excluded, words)
}

proof fn an_entry_scores_as_its_item(
  entry: Entry,
  item: Item,
  scorer: Scorer,
  query: Query,
  words: [Text],
) {
  require has_no_repeats(words), stands_for(entry, item, words), is_for(scorer, query, words)
  claim (scorer.hit(entry) is not none) == is_match(item, query)
  claim if scorer.hit(entry) is some(hit) { is_hit_for(hit, item, query) }

  prove has_no_excluded_word(item, query)
    == every term in entry.weights.terms { not scorer.excluded.has(term) }

  if not has_no_excluded_word(item, query) { return }
  words_score_as_their_terms(
    entry.weights, item, scorer.clauses, query.terms, scorer.excluded, words,
  )

  prove meets_required(scorer.clauses, entry.weights) == has_required_words(item, query)
  prove identical(position_at(item.position), some(entry.position))
  prove identical(position_at(query.near), some(scorer.origin))
}

proof fn the_goals_are_the_items(
  inquiry: Inquiry,
  query: Query,
  items: SpecMap<Int, Item>,
  words: [Text],
) {
  require has_no_repeats(words),
    stand_for(inquiry.root.entries, items, words),
    is_for(inquiry.scorer, query, words)
  claim every hit: Hit {
    if inquiry.is_result(hit) {
      items.get(hit.id) is some(item) and is_match(item, query) and is_hit_for(hit, item, query)
    }
  }

  claim every id, item in items {
    if is_match(item, query) {
      any hit: Hit { hit.id == id and inquiry.is_result(hit) }
    }
  }

  prove every number in 0..inquiry.root.entries.size {
    is_the_items_goal(inquiry, number, query, items)
  } by {
    a_goal_is_its_item(inquiry, number, query, items, words)
  }
}

spec fn is_the_items_goal(
  inquiry: Inquiry,
  number: Int,
  query: Query,
  items: SpecMap<Int, Item>,
) -> Bool {
  if inquiry.root.entries.get(number) is some(some(entry)) and items.get(entry.id) is some(item) {
    if inquiry.goal(number) is some(goal) {
      goal.hit.id == entry.id
        and is_match(item, query)
        and is_hit_for(goal.hit, item, query)
        and inquiry.is_result(goal.hit)
    } else {
      not is_match(item, query)
    }
  }
}

proof fn a_goal_is_its_item(
  inquiry: Inquiry,
  number: Int,
  query: Query,
  items: SpecMap<Int, Item>,
  words: [Text],
) {
  require has_no_repeats(words),
    stand_for(inquiry.root.entries, items, words),
    is_for(inquiry.scorer, query, words)
  require 0 <= number < inquiry.root.entries.size
  claim is_the_items_goal(inquiry, number, query, items)

  entry = inquiry.root.entries[number] else return
  item = items.get(entry.id) else return
  an_entry_scores_as_its_item(entry, item, inquiry.scorer, query, words)
}
