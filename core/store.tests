type Model = Map<Int, List<(TermId, Weight)>>

// Removes the id if it's there, and otherwise adds it.
fn toggle(edit store: Store, edit model: Model, id: Int, size: Size) {
  if model.swap_remove(id) is not none {
    store.remove(store.find(id) else panic("the id is missing"))
  } else {
    terms = List.filled_by(size, at => (u32.wrap(id) ^ u32(at), Weight(F64(model.size + at))))
    expect store.find(id) is none
    number = store.add(id, terms)
    expect store.find(id) == number
    model[id] = terms
  }
}

fn check(store: Store, model: Model) {
  expect store.size == model.size
  for id, terms in model {
    number = store.find(id) else panic("the id is missing")
    expect store.id_of(number) == id
    expect store.terms_of(number) == terms.map(term => term.0)
    expect store.weights_of(number) == terms.map(term => term.1)
    for (term, weight) in terms { expect store.weight_or_zero(number, term) == weight }
    expect store.weight_or_zero(number, ~u32.wrap(id)) == 0.0
  }
}

test "it agrees with a Map as items come and go" (ids: List<Int>, picks: List<u8>) {
  all = ids + List.filled_by(100, n => n)
  var store = Store.new(), model = Model()
  for id in all { toggle(edit store, edit model, id, id & 3) }
  for pick in picks {
    toggle(edit store, edit model, all[Int(pick) % all.size], pick % 40)
  }

  check(store, model)
}

test "ids that all want one bucket are kept too" {
  var store = Store.new(), model = Model()
  ids = List.filled_by(4000, n => n).filter(id => home_of(id, 32).0 == 0)
  for id in ids { toggle(edit store, edit model, id, 2) }
  expect store.spilled.size == ids.size - bucket_size
  for at, id in ids {
    if at % 3 != 0 { toggle(edit store, edit model, id, 2) }
  }

  check(store, model)
  for id in ids { toggle(edit store, edit model, id, 1) }
  check(store, model)
}

test "a removed item's room goes to the next one of its size" {
  var store = Store.new(), model = Model()
  for id in [1, 2, 1, 3] { toggle(edit store, edit model, id, 4) }
  expect store.terms.size == Store.new().terms.size + 8
}

test "an item may have more terms than its record can count" {
  var store = Store.new(), model = Model()
  for id, size in [long - 1, long, 3 * long, 2] { toggle(edit store, edit model, id, size) }
  for id, terms in model {
    number = store.find(id) else panic("the id is missing")
    expect store.terms_of(number) == terms.map(term => term.0)
    expect store.weight_or_zero(number, terms[terms.size - 1].0) == terms[terms.size - 1].1
  }
}

test "long items are listed after short ones, which keep their order" {
  var store = Store.new(), model = Model()
  for id, size in [40_000, 20, 100, 3, 40, 0] { toggle(edit store, edit model, id, size) }
  expect store.shortest_first() == [1, 3, 5, 4, 2, 0]
}
