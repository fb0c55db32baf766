// Gives each word a small id.
//
// Most words are short enough to be compared as two numbers, and are found in one cache line. A
// long word, or one whose bucket and the next are full, goes in a Map. So words that were chosen to
// collide only slow this down to a Map's speed.

import ./entry { TermId }

const longest_short_word = 15
const bucket_size = 3
const words_per_bucket = 2

// A word's first 15 bytes, and then its size plus one. So no word's key is all zeros.
data Key { low: u64, high: u64 }

const no_key = Key { low: 0, high: 0 }

type Bucket {
  keys: [Key; bucket_size] = [no_key; bucket_size],
  terms: [TermId; bucket_size] = [0; bucket_size],
}

pub type Vocabulary { buckets: List<Bucket>, others: Map<Text, TermId>, words: List<Text> }

pub fn Vocabulary.new() -> Vocabulary {
  Vocabulary { buckets: [Bucket {}, Bucket {}], others: Map(), words: [] }
}

// Only a short word has a key to itself. A long one's is made of its two ends.
inline fn key_of(word: Str) -> Key {
  bytes = word.bytes
  mark = u64(min(bytes.size, longest_short_word + 1) + 1) << 56
  if bytes.size < 8 { return Key { low: bytes.load_le64_padded(), high: mark } }

  // The last eight bytes overlap the first eight, and the shifts drop those that do.
  overlap = max(longest_short_word - bytes.size, 0)
  rest = (bytes.load_le64(bytes.size - 8) >> 8) >> (8 * overlap)
  Key { low: bytes.load_le64(0), high: rest | mark }
}

fn Key.hash(self) -> u64 {
  ((@low *% 0x9e37_79b9_7f4a_7c15).rotate_left(29) ^ @high) *% 0xd6e8_feb8_6659_fd93
}

// It's never the last, so that there's always a next one.
fn Vocabulary.bucket_for(self, key: Key) -> Int { Int(key.hash().mul_high(u64(@buckets.size - 1))) }

// Returns `bucket_size` if the key isn't there. It has no branch, since none could be predicted.
inline fn Bucket.place_of(self, key: Key) -> Int {
  var matches: u32 = 1 << bucket_size
  for at in 0..bucket_size {
    matches |= u32((@keys[at].low ^ key.low) | (@keys[at].high ^ key.high) == 0) << at
  }

  matches.trailing_zeros()
}

pub inline fn Vocabulary.find(self, word: Str) -> TermId? {
  key = key_of(word)
  bucket = @buckets[@bucket_for(key)]
  at = bucket.place_of(key)
  if at < bucket_size { bucket.terms[at] } else { @find_further(word) }
}

fn Vocabulary.find_further(self, word: Str) -> TermId? {
  if word.size <= longest_short_word {
    key = key_of(word)
    home = @bucket_for(key)
    for bucket in @buckets[home..home + 2] {
      if bucket.terms.get(bucket.place_of(key)) is some(term) { return term }
      if bucket.place_of(no_key) < bucket_size { return none }
    }
  }

  try @others.get(word)
}

// Starts loading what `find` will need, and returns a hash of the word.
pub inline fn Vocabulary.prefetch(self, word: Str) -> u32 {
  key = key_of(word)
  @buckets.prefetch(@bucket_for(key))
  u32(key.hash() >> 32)
}

pub fn Vocabulary.prefetch_words(self, terms: [TermId]) {
  for term in terms { @words[term].bytes.prefetch(0) }
}

pub fn Vocabulary.word(self, term: TermId) -> Str { @words[term] }

pub fn Vocabulary.size(self) -> Size { @words.size }

// Returns the word's id, giving it the next one if it has none.
pub inline fn Vocabulary.intern(edit self, word: Str) -> TermId { @find(word) else @add(word) }

fn Vocabulary.add(edit self, word: Str) -> TermId {
  if @words.size >= @buckets.size * words_per_bucket { @grow() }
  term = TermId(@words.size)
  @words.push(word)
  @place(term)
  term
}

// The oldest words tend to be the commonest, and are placed first.
fn Vocabulary.grow(edit self) {
  @buckets = List.filled(@buckets.size * 2, Bucket {})
  @others.clear()
  for term in 0..@words.size { @place(TermId(term)) }
}

fn Vocabulary.place(edit self, term: TermId) {
  if @words[term].size <= longest_short_word {
    key = key_of(@words[term])
    home = @bucket_for(key)
    for edit bucket in @buckets[home..home + 2] {
      at = bucket.place_of(no_key)
      if at == bucket_size { continue }
      (bucket.keys[at], bucket.terms[at]) = (key, term)
      return
    }
  }

  @others[@words[term]] = term
}
