// The index that callers use. It checks what they give it, turns their words into numbers, and
// keeps the root, the store and the vocabulary in step.

part lemmas/index

import masks
import ../nearby {
  Alternative, Falloff, Item, Point, Problem, Query, QueryTerm, are_valid, best_product_for,
  has_no_excluded_word, has_required_words, have_valid_weights, is_hit_for, is_in_range,
  is_in_the_plane, is_match, meets, position_at, text_score_for, weight_in,
}
import ./entry { Entry, TermId, Weight, Weights }
import ./falloff as curves { Curve, HalfDistance }
import ./geometry { Coordinate, Distance, Position }
import ./inquiry { Inquiry, each_goal_has_its_own_id }
import ./root { Root, are_stored }
import ./scoring {
  Choice, Clause, Hit, Scorer, best_product, meets_required, preferred_met, sum_of_best,
}
import ./search { Results, inquiry_of }
import ./store { Number, Store, Stored }
import ./vocabulary { Vocabulary, has_no_repeats, is_term_for }

pub type Index {
  // What the index holds, by id. Only claims can read it, and it takes no room.
  pub readonly items: ProofOnly<SpecMap<Int, Item>> = proof_only(SpecMap<Int, Item>()),
  root: Root,
  store: Store,
  vocabulary: Vocabulary,
  // The terms of the item that's being added. It's kept so that a put needn't allocate.
  incoming: List<(TermId, Weight)> = [],
}
  claim @root.is_valid() and @vocabulary.is_valid() and are_stored(@root.entries, @store)
  claim have_the_same_numbers(@root.entries, @store.items) and @store.size == @items.size()
  claim stand_for(@root.entries, @items, @vocabulary.words)

pub fn Index.new() -> Index {
  claim result.items.size() == 0

  Index { root: Root.new(), store: Store.new(), vocabulary: Vocabulary.new() }
}

pub fn Index.size(self) -> Size {
  claim result == @items.size()

  @store.size
}

pub fn Index.has(self, id: Int) -> Bool {
  claim result == @items.has(id)

  @store.find(id) is not none
}

// Stores an item, in place of any that has its id. If it's refused, nothing changes.
pub fn Index.put(edit self, item: Item) fails Problem {
  claim succeeds == (is_in_the_plane(item.position) and are_valid(item.terms))
  claim if fails { identical(self, old self) }
  claim if succeeds { identical(@items.get(item.id), some(item)) }
  claim differ_only_at(item.id, old @items, @items)

  position = checked_position(item.position)
  @store.prefetch_id(item.id)
  if not are_plainly_valid(item.terms, @vocabulary) { check_terms(item.terms) }

  if @store.find(item.id) is some(number) {
    _ = @root.remove(@store, number)
    @store.remove(number)
    @items = proof_only(@items.without(item.id))
  }

  // This comes before the words are looked up, so that it's done while they're being loaded.
  home = @root.home_for(position)
  @receive(item.terms)
  @add(item.id, position, home, proof_only(item))
  if @store.is_wasteful() { @rebuild() }
}

// Puts an item's terms in `incoming`, with an id for each word.
inline fn Index.receive(edit self, terms: [(Text, F64)]) {
  claim spell(@incoming, terms, @vocabulary.words)

  @incoming.clear()
  for (word, weight) in terms { @incoming.push((@vocabulary.intern(word), weight)) }
}

// Adds an item whose id is new, and whose terms are in `incoming`.
inline fn Index.add(edit self, id: Int, position: Position, home: Int, item: ProofOnly<Item>) {
  proved require item.id == id and not @items.has(id) and is_at(item.position, position)
  proved require spell(@incoming, item.terms, @vocabulary.words) and are_valid(item.terms)
  claim identical(@items.get(id), some(item)) and differ_only_at(id, old @items, @items)
  claim @items.size() == old @items.size() + 1

  number = @store.add(id, @incoming)
  @root.expect_terms(@vocabulary.size())
  @root.insert(@store, number, position, home)
  @items = proof_only(@items.with_entry(id, item))
}

// Removes an item and returns it, or returns none if no item has this id.
pub fn Index.remove(edit self, id: Int) -> Item? {
  claim identical(result, (old @items).get(id))
  claim not @items.has(id) and differ_only_at(id, old @items, @items)

  number = try @store.find(id)
  @store.prefetch_terms(number)
  position = @root.remove(@store, number)

  (ids, weights) = (@store.terms_of(number), @store.weights_of(number))
  @vocabulary.prefetch_words(ids)
  terms = List.filled_by(ids.size, at => (copy @vocabulary.word(ids[at]), F64(weights[at])))
  prove identical(terms, @items[id].terms)
  @store.remove(number)
  @items = proof_only(@items.without(id))
  if @store.is_wasteful() { @rebuild() }
  Item { id, position: Point { x: position.x, y: position.y }, terms }
}

// Builds the index again, without the words, postings and room that removed items have left.
fn Index.rebuild(edit self) {
  claim every id: Int { identical(@items.get(id), (old @items).get(id)) }

  spec (items, entries) = (@items, @root.entries)
  positions = replace(edit @root, Root.new()).positions()
  old_store = replace(edit @store, Store.new())
  old_vocabulary = replace(edit @vocabulary, Vocabulary.new())
  @items = proof_only(SpecMap<Int, Item>())
  var new_ids = List<TermId?>.filled(old_vocabulary.size(), none)

  // Long items go last. Otherwise each split that the short ones cause would read their terms
  // again, and give the new district a column for every word that had been common among them.
  order = old_store.shortest_first()
  for done, number in order {
    invariant every id, item in @items { identical(items.get(id), some(item)) }
    invariant every at, n in order {
      if entries[n] is some(kept) { @items.has(kept.id) == (at < done) }
    }

    position = positions[number] else continue
    id = old_store.id_of(number)
    (ids, weights) = (old_store.terms_of(number), old_store.weights_of(number))
    @receive_again(ids, weights, old_vocabulary, edit new_ids, proof_only(items[id].terms))
    @add(id, position, @root.home_for(position), proof_only(items[id]))
  }
}

// Like `receive`, for terms whose ids are an earlier vocabulary's. It looks each word up only once.
inline fn Index.receive_again(
  edit self,
  ids: [TermId],
  weights: [Weight],
  earlier: Vocabulary,
  edit new_ids: [TermId?],
  terms: ProofOnly<List<(Text, F64)>>,
) {
  proved require ids.size == weights.size
    and has_terms(Weights { terms: ids, values: weights }, terms, earlier.words)
  proved require are_new_ids(new_ids, earlier.words, @vocabulary.words)
  claim are_new_ids(new_ids, earlier.words, @vocabulary.words)
  claim spell(@incoming, terms, @vocabulary.words)

  @incoming.clear()
  for at, old_id in ids {
    term = new_ids[old_id] else @vocabulary.intern(earlier.word(old_id))
    new_ids[old_id] = term
    @incoming.push((term, weights[at]))
  }
}

// Starts a search. Its results are the items that match the query, by falling score. Ties go to the
// nearer item, and then to the smaller id.
pub fn Index.search(self, query: Query) -> Results fails Problem {
  from self
  claim terminates
  claim succeeds == is_in_range(query)

  // Every result is an item that matches, with its own scores.
  claim if succeeds {
    every hit: Hit {
      if result.has_left(hit) {
        @items.get(hit.id) is some(item) and is_match(item, query) and is_hit_for(hit, item, query)
      }
    }
  }

  // Every such item is a result.
  claim if succeeds {
    every id, item in @items {
      if is_match(item, query) {
        any hit: Hit { hit.id == id and result.has_left(hit) }
      }
    }
  }

  // No item is two results.
  claim if succeeds {
    every a: Hit {
      every b: Hit {
        if result.has_left(a) and result.has_left(b) and a.id == b.id { identical(a, b) }
      }
    }
  }

  results = search.start(@root, @store, scorer_for(query, @vocabulary))
  proof {
    each_goal_has_its_own_id(inquiry_of(results))
    the_goals_are_the_items(inquiry_of(results), query, @items, @vocabulary.words)
  }

  results
}

fn scorer_for(query: Query, known: Vocabulary) -> Scorer fails Problem {
  proved require known.is_valid()
  claim succeeds == is_in_range(query)
  claim if succeeds { is_for(result, query, known.words) }

  excluded = terms_for(query.excluded, known)
  Scorer {
    origin: checked_position(query.near),
    clauses: query.terms.map(term => clause_for(term, excluded, known)),
    falloff: checked_falloff(query.falloff),
    distance_weight: Weight.of(query.distance_weight) else fail :bad_distance_weight,
    distance_limit: checked_limit(query.distance_limit),
    excluded,
    minimum: if query.minimum >= 0 { query.minimum } else { fail :bad_minimum },
    walking_radius: checked_radius(query.walking_radius),
  }
}

// A word that no item has is left out.
fn terms_for(words: [Text], known: Vocabulary) -> Set<TermId> {
  proved require known.is_valid()
  claim are_terms_for(result, words, known.words)

  var terms = Set<TermId>()
  for done, word in words {
    invariant are_terms_for(terms, words[..done], known.words)

    if known.find(word) is some(term) { terms.add(term) }
  }

  terms
}

fn clause_for(term: QueryTerm, excluded: Set<TermId>, known: Vocabulary) -> Clause fails Problem {
  proved require known.is_valid()
  claim succeeds == (term.has_nothing_beside_a_list() and have_valid_weights(term.words()))
  claim if succeeds { is_clause_for(result, term, excluded, known.words) }

  choices: List<Choice> = if term.alternatives is some(list) {
    if term.word != "" or term.weight != 1.0 { fail :word_or_weight_beside_list }
    list.map(each => choice_for(each.word, each.weight, excluded, known))
  } else {
    [choice_for(term.word, term.weight, excluded, known)]
  }

  Clause { choices, is_required: term.is_required }
}

// No result has an excluded word, so it's left without an id, and draws no search to its items.
inline fn choice_for(word: Str, weight: F64, excluded: Set<TermId>, known: Vocabulary) -> Choice
    fails Problem {
  found = known.find(word)
  term = if found is some(id) and excluded.has(id) { none } else { found }
  Choice { term, weight: checked_weight(word, weight) }
}

fn checked_falloff(falloff: Falloff) -> curves.Falloff fails Problem {
  (curve, distance) = match falloff {
    :linear(half) => (Curve.linear, half)
    :reciprocal(half) => (Curve.reciprocal, half)
    :exponential(half) => (Curve.exponential, half)
    :gaussian(half) => (Curve.gaussian, half)
  }

  curves.Falloff { curve, half_distance: HalfDistance.of(distance) else fail :bad_falloff }
}

fn checked_limit(given: F64?) -> Distance? fails Problem {
  limit = try given
  if 0.0 <= limit <= 1e20 { Distance(limit) } else { fail :bad_distance_limit }
}

fn checked_radius(radius: F64) -> Distance fails Problem {
  if 0.0 <= radius <= 1e20 { Distance(radius) } else { fail :bad_walking_radius }
}

fn checked_position(point: Point) -> Position fails Problem {
  x = Coordinate.of(point.x) else fail :bad_position
  y = Coordinate.of(point.y) else fail :bad_position
  Position { x, y }
}

fn checked_weight(word: Str, weight: F64) -> Weight fails Problem {
  Weight.of(weight) else fail :bad_weight(word)
}

// A quick test that nearly every valid item passes. It also starts loading the item's words.
simd fn are_plainly_valid(terms: [(Text, F64)], known: Vocabulary) -> Bool {
  claim if result { are_valid(terms) }

  var hashes = [u32(0); 32], are_in_range = true
  if terms.size > hashes.size { return false }
  for at, (word, weight) in terms {
    hashes[at] = known.prefetch(word)
    are_in_range &= (0.0 <= weight) & (weight <= 1e20)
  }

  // Words with different hashes are different, so each hash should first be found in its own place.
  for at in 0..terms.size {
    hash = hashes[at]
    if masks.bitmask_x32(lane => hashes[lane] == hash).trailing_zeros() < at { return false }
  }

  are_in_range
}

// A repeated word is refused, since it could mean the sum of its weights, the greatest or the last.
fn check_terms(terms: [(Text, F64)]) fails Problem {
  claim succeeds == are_valid(terms)

  var checked = Map<Str, Weight>()
  for at, (word, weight) in terms {
    // The map has just the words so far.
    invariant every i in 0..at { checked.has(terms[i].0) }
    invariant every seen, _ in checked {
      any i in 0..at { terms[i].0 == seen }
    }

    if checked.put(word, checked_weight(word, weight)) is not none { fail :repeated_word(word) }
  }
}

spec fn differ_only_at(id: Int, before: SpecMap<Int, Item>, after: SpecMap<Int, Item>) -> Bool {
  every other: Int {
    other == id or identical(after.get(other), before.get(other))
  }
}
