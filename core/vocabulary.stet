// Gives each word a small id.
//
// Most words are short enough to be compared as two numbers, and are found in one cache line. A
// long word, or one whose bucket and the next are full, goes in a Map. So words that were chosen to
// collide only slow this down to a Map's speed.

part lemmas/vocabulary

import ./entry { TermId }

const longest_short_word = 15
const bucket_size = 3
const words_per_bucket = 2

// A word's first 15 bytes, and then its size plus one. So no word's key is all zeros.
data Key { low: u64, high: u64 }

const no_key = Key { low: 0, high: 0 }

type Bucket {
  keys: [Key; bucket_size] = [no_key; bucket_size],
  terms: [TermId; bucket_size] = [0; bucket_size],
}

pub type Vocabulary {
  buckets: List<Bucket>,
  others: Map<Text, TermId>,
  pub readonly words: List<Text>,
}

// Each word has a number of its own, by which it can be found.
pub spec fn Vocabulary.is_valid(self) -> Bool {
  opaque
  @has_placed(@words.size) and has_no_repeats(@words)
}

pub spec fn has_no_repeats(words: [Text]) -> Bool {
  every a in 0..words.size {
    every b in 0..words.size {
      if words[a] == words[b] { a == b }
    }
  }
}

// The term is the word's place in the list, or none if it isn't there.
pub spec fn is_term_for(words: [Text], word: Str, term: TermId?) -> Bool {
  if term is some(at) {
    at < words.size and words[at] == word
  } else {
    every each in words { each != word }
  }
}

pub fn Vocabulary.new() -> Vocabulary {
  claim result.is_valid() and result.words.size == 0

  Vocabulary { buckets: [Bucket {}, Bucket {}], others: Map(), words: [] }
}

// Only a short word has a key to itself. A long one's is made of its two ends.
inline fn key_of(word: Str) -> Key {
  claim never panics

  bytes = word.bytes
  mark = u64(min(bytes.size, longest_short_word + 1) + 1) << 56
  if bytes.size < 8 { return Key { low: bytes.load_le64_padded(), high: mark } }

  // The last eight bytes overlap the first eight, and the shifts drop those that do.
  overlap = max(longest_short_word - bytes.size, 0)
  rest = (bytes.load_le64(bytes.size - 8) >> 8) >> (8 * overlap)
  Key { low: bytes.load_le64(0), high: rest | mark }
}

inline fn Key.equals(self, other: Key) -> Bool {
  claim result == (self == other)

  (@low ^ other.low) | (@high ^ other.high) == 0
}

fn Key.hash(self) -> u64 {
  ((@low *% 0x9e37_79b9_7f4a_7c15).rotate_left(29) ^ @high) *% 0xd6e8_feb8_6659_fd93
}

// It's never the last, so that there's always a next one.
fn Vocabulary.bucket_for(self, key: Key) -> Int { key.home_among(@buckets.size) }

fn Key.home_among(self, bucket_count: Size) -> Int {
  require bucket_count >= 2
  claim never panics
  claim 0 <= result < bucket_count - 1

  Int(@hash().mul_high(u64(bucket_count - 1)))
}

// Returns `bucket_size` if the key isn't there. It has no branch, since none could be predicted.
inline fn Bucket.place_of(self, key: Key) -> Int {
  claim 0 <= result <= bucket_size
  claim result == bucket_size or @keys[result] == key
  claim every at in 0..result { @keys[at] != key }

  var matches: u32 = 1 << bucket_size
  for at in 0..bucket_size {
    invariant every k in 0..=bucket_size {
      has_bit(matches, k) == (k == bucket_size or (k < at and @keys[k] == key))
    }

    matches |= u32(@keys[at].equals(key)) << at
  }

  matches.trailing_zeros()
}

internal inline fn Vocabulary.find(self, word: Str) -> TermId? {
  proved require @is_valid()
  claim is_term_for(@words, word, result)

  proof keys_tell_words_apart(@words, word)
  key = key_of(word)
  bucket = @buckets[@bucket_for(key)]
  at = bucket.place_of(key)
  if at < bucket_size { bucket.terms[at] } else { @find_further(word) }
}

fn Vocabulary.find_further(self, word: Str) -> TermId? {
  proved require @is_valid()
  claim is_term_for(@words, word, result)

  proof keys_tell_words_apart(@words, word)
  if word.size <= longest_short_word {
    key = key_of(word)
    home = @bucket_for(key)
    for bucket in @buckets[home..home + 2] {
      if bucket.terms.get(bucket.place_of(key)) is some(term) { return term }
      if bucket.place_of(no_key) < bucket_size { return none }
    }
  }

  try @others.get(word)
}

// Starts loading what `find` will need, and returns a hash of the word.
pub inline fn Vocabulary.prefetch(self, word: Str) -> u32 {
  key = key_of(word)
  @buckets.prefetch(@bucket_for(key))
  u32(key.hash() >> 32)
}

pub fn Vocabulary.prefetch_words(self, terms: [TermId]) {
  for term in terms { @words[term].bytes.prefetch(0) }
}

pub fn Vocabulary.word(self, term: TermId) -> Str { @words[term] }

pub fn Vocabulary.size(self) -> Size { @words.size }

// Returns the word's id, giving it the next one if it has none.
internal inline fn Vocabulary.intern(edit self, word: Str) -> TermId {
  proved require @is_valid()
  claim @is_valid() and is_term_for(@words, word, result)
  claim (old @words).is_prefix_of(@words)

  @find(word) else @add(word)
}

fn Vocabulary.add(edit self, word: Str) -> TermId {
  proved require @is_valid() and is_term_for(@words, word, none)
  claim @is_valid() and is_term_for(@words, word, result)
  claim (old @words).is_prefix_of(@words)

  if @words.size >= @buckets.size * words_per_bucket { @grow() }
  term = TermId(@words.size)
  @words.push(word)
  @place(term)
  term
}

// The oldest words tend to be the commonest, and are placed first.
fn Vocabulary.grow(edit self) {
  proved require @is_valid()
  claim @is_valid() and @words == old @words

  @buckets = List.filled(@buckets.size * 2, Bucket {})
  @others.clear()
  for term in 0..@words.size { @place(TermId(term)) }
}

fn Vocabulary.place(edit self, term: TermId) {
  proved require term < @words.size and @has_placed(term) and has_no_repeats(@words)
  claim @has_placed(Int(term) + 1) and @words == old @words

  if @words[term].size <= longest_short_word {
    key = key_of(@words[term])
    home = @bucket_for(key)
    for index in home..home + 2 {
      edit bucket = @buckets[index]
      at = bucket.place_of(no_key)
      if at == bucket_size { continue }
      (bucket.keys[at], bucket.terms[at]) = (key, term)
      return
    }
  }

  @others[@words[term]] = term
}
