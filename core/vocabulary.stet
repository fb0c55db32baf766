// Gives each word that's in use a small id.

import ./summary { TermId }

// An id that has been released keeps its place in `words` until it's used again.
pub type Vocabulary { ids: Map<Text, TermId>, words: List<Text>, released: List<TermId> }

pub fn Vocabulary.new() -> Vocabulary { Vocabulary { ids: Map(), words: [], released: [] } }

pub fn Vocabulary.find(self, word: Str) -> TermId? { try @ids.get(word) }

pub fn Vocabulary.word(self, term: TermId) -> Str { @words[term] }

// Returns the word's id, giving it one if it has none.
pub fn Vocabulary.intern(edit self, word: Str) -> TermId {
  if @find(word) is some(known) { return known }

  // A Map holds fewer than 2^32 entries, so the ids don't run out before it does.
  term = @released.pop() else TermId(@words.size)
  if term == @words.size { @words.push(word) } else { @words[term] = word }
  @ids[word] = term
  term
}

// Forgets a word, so that its id can be given to another.
pub fn Vocabulary.release(edit self, term: TermId) {
  @ids.swap_remove(replace(edit @words[term], ""))
  @released.push(term)
}
