part of nearby

spec fn have_the_same_numbers(entries: [Entry?], stored: [Stored?]) -> Bool {
  entries.size == stored.size
    and every number in 0..entries.size { (entries[number] is none) == (stored[number] is none) }
}

// Each entry is one of the items, with its words as numbers, and each item has an entry.
spec fn stand_for(entries: [Entry?], items: SpecMap<Int, Item>, words: [Text]) -> Bool {
  (every each in entries {
    if each is some(entry) {
      items.get(entry.id) is some(item) and stands_for(entry, item, words)
    }
  })
    and every id, _ in items {
      any each in entries { each is some(entry) and entry.id == id }
    }
}

spec fn stands_for(entry: Entry, item: Item, words: [Text]) -> Bool {
  entry.id == item.id
    and is_at(item.position, entry.position)
    and has_terms(entry.weights, item.terms, words)
    and are_valid(item.terms)
}

spec fn is_at(point: Point, position: Position) -> Bool {
  identical(point.x, F64(position.x)) and identical(point.y, F64(position.y))
}

spec fn is_term(id: TermId, weight: Weight, term: (Text, F64), words: [Text]) -> Bool {
  id < words.size and words[id] == term.0 and identical(F64(weight), term.1)
}

spec fn has_terms(weights: Weights, terms: [(Text, F64)], words: [Text]) -> Bool {
  weights.terms.size == terms.size and every at in 0..terms.size {
    is_term(weights.terms[at], weights.values[at], terms[at], words)
  }
}

spec fn spell(given: [(TermId, Weight)], terms: [(Text, F64)], words: [Text]) -> Bool {
  given.size == terms.size
    and every at in 0..terms.size { is_term(given[at].0, given[at].1, terms[at], words) }
}

spec fn are_new_ids(new_ids: [TermId?], earlier: [Text], words: [Text]) -> Bool {
  new_ids.size == earlier.size and every at, each in new_ids {
    if each is some(id) { id < words.size and words[id] == earlier[at] }
  }
}
