test "a word keeps its id" {
  var vocabulary = Vocabulary.new()
  late = vocabulary.intern("late")
  bakery = vocabulary.intern("bakery")
  expect late != bakery and vocabulary.intern("late") == late
  expect vocabulary.find("early") is none and vocabulary.word(late) == "late"
}

test "words that differ only in one byte, or in their size, have different ids" {
  var words = List<Text>()
  for size in 0..20 {
    words.push("\u{0}".repeat(size))
    for at in 0..size {
      words.push("\u{0}".repeat(at) + "a" + "\u{0}".repeat(size - at - 1))
    }
  }

  var vocabulary = Vocabulary.new()
  for at, word in words { expect vocabulary.intern(word) == at }
  for at, word in words { expect vocabulary.find(word) == TermId(at) }
}

test "it agrees with a Map as words are added" (words: List<Text>, picks: List<u8>) {
  all = words + List.filled_by(100, n => "w".repeat(n % 20) + "{n}")
  var vocabulary = Vocabulary.new(), model = Map<Text, TermId>()
  for pick in List.filled_by(80, n => u8(n)) + picks {
    word = all[Int(pick) % all.size]
    expect vocabulary.intern(word) == model.get_or_insert(word, TermId(model.size))
  }

  for word in all { expect vocabulary.find(word) == model.get(word) }
  for word, term in model { expect vocabulary.word(term) == word }
}
