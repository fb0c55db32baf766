part of vocabulary

// The buckets and the Map have just the first `count` words, each where a search for it will look.
spec fn Vocabulary.has_placed(self, count: Int) -> Bool {
  @buckets.size >= 2
    and count <= @words.size
    and (every bucket in @buckets { bucket.is_true_to(@words, count) })
    and (every word, term in @others { term < count and @words[term] == word })
    and every term in 0..count { @leads_to(@words[term]) }
}

spec fn Bucket.is_true_to(self, words: [Text], count: Int) -> Bool {
  require count <= words.size

  every at in 0..bucket_size {
    term = @terms[at]
    @keys[at] == no_key
      or (term < count
        and words[term].size <= longest_short_word
        and key_of(words[term]) == @keys[at])
  }
}

spec fn Bucket.has(self, key: Key) -> Bool { @keys[0] == key or @keys[1] == key or @keys[2] == key }

spec fn Vocabulary.leads_to(self, word: Str) -> Bool {
  require @buckets.size >= 2

  if word.size > longest_short_word { return @others.has(word) }
  key = key_of(word)
  home = key.home_among(@buckets.size)
  (first, second) = (@buckets[home], @buckets[home + 1])
  first.has(key)
    or (not first.has(no_key)
      and (second.has(key) or (not second.has(no_key) and @others.has(word))))
}

proof fn keys_tell_words_apart(words: [Text], word: Str) {
  require word.size <= Size.max_items()
  claim key_of(word) != no_key
  claim every other in words {
    if other.size <= longest_short_word and key_of(other) == key_of(word) { other == word }
  } by {
    a_short_key_is_unique(other, word)
  }
}

proof fn a_short_key_is_unique(short: Str, word: Str) {
  require short.size <= Size.max_items(), word.size <= Size.max_items()
  claim if short.size <= longest_short_word and key_of(short) == key_of(word) { short == word }

  a_key_spells_its_word(short)
  a_key_spells_its_word(word)
}

spec fn Key.byte(self, at: Int) -> u8 {
  require 0 <= at < 16

  if at < 8 { u8.wrap(@low >> (8 * at)) } else { u8.wrap(@high >> (8 * (at - 8))) }
}

proof fn a_key_spells_its_word(word: Str) {
  require word.size <= Size.max_items()
  claim key_of(word).high >> 56 == min(word.size, longest_short_word + 1) + 1
  claim if word.size <= longest_short_word {
    every at in 0..word.size { key_of(word).byte(at) == word.bytes[at] }
  }
}
