test "a word keeps its id until it's released, and then another word gets it" {
  var vocabulary = Vocabulary.new()
  late = vocabulary.intern("late")
  bakery = vocabulary.intern("bakery")
  expect late != bakery and vocabulary.intern("late") == late

  vocabulary.release(late)
  expect vocabulary.find("late") is none and vocabulary.find("bakery") == bakery
  expect vocabulary.intern("early") == late and vocabulary.word(late) == "early"
}
