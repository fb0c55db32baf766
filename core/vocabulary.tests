test "a word keeps its id until it's released, and then another word gets it" {
  var vocabulary = Vocabulary.new()
  late = vocabulary.acquire("late")
  bakery = vocabulary.acquire("bakery")
  expect late != bakery and vocabulary.acquire("late") == late

  expect not vocabulary.release(late) and vocabulary.release(late)
  expect vocabulary.find("late") is none and vocabulary.find("bakery") == bakery
  expect vocabulary.acquire("early") == late and vocabulary.word(late) == "early"
}

test "words that differ only in one byte, or in their size, have different ids" {
  var words = List<Text>()
  for size in 0..20 {
    words.push("\u{0}".repeat(size))
    for at in 0..size {
      words.push("\u{0}".repeat(at) + "a" + "\u{0}".repeat(size - at - 1))
    }
  }

  var vocabulary = Vocabulary.new()
  for at, word in words { expect vocabulary.acquire(word) == at }
  for at, word in words { expect vocabulary.find(word) == TermId(at) }
}

test "it agrees with a Map as words come and go" (words: List<Text>, picks: List<u8>) {
  all = words + List.filled_by(100, n => "w".repeat(n % 20) + "{n}")
  var vocabulary = Vocabulary.new(), model = Map<Text, TermId>()
  for pick in List.filled_by(80, n => u8(n)) + picks {
    word = all[Int(pick) % all.size]
    match model.swap_remove(word) {
      some(term) => expect vocabulary.release(term)
      none => model[word] = vocabulary.acquire(word)
    }
  }

  for word in all { expect vocabulary.find(word) == model.get(word) }
  for word, term in model { expect vocabulary.word(term) == word }
}
