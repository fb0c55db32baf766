// Times the storing of many short items, the shops, beside a chain of long ones that share their
// words. It exits with 1 if that's far slower in one order than in another, so it doesn't depend on
// the machine's speed.

import nearby { Index, Item, Point, Query, preferred }
import ./helpers/failure { Failure }
import ./helpers/places { spot }
import ./helpers/timing { check_ratio, timed }

// A heaped chain is all at one end of a line, and its shops arrive from the other end.
type Layout = spread | heaped

data Load { shop_count: Size, chain_count: Size, word_count: Size, layout: Layout = :spread }

// An index, and how long its changes have taken.
type Run { load: Load, index: Index = Index.new(), total: Duration = 0s, longest: Duration = 0s }

fn Run.apply<E>(edit self, change: fn(edit Index) fails E) fails E {
  taken = timed(() => change(edit @index))
  @total += taken
  @longest = max(@longest, taken)
}

fn Run.put_shops(edit self, from: Int, to: Int) {
  var shop = Item { id: 0, position: spot(0), terms: [("shop", 1.0)] }
  for id in from..to {
    shop.id = id
    shop.position = match @load.layout {
      :spread => spot(id)
      :heaped => Point { x: F64(@load.shop_count - id), y: 0.0 }
    }

    @apply(index => index.put(shop))
  }
}

fn Run.put_chain(edit self, from: Int, to: Int) {
  Load { shop_count, chain_count, word_count, layout } = @load
  terms = List.filled_by(word_count, n => ("w{n}", 1.0))
  var branch = Item { id: 0, position: spot(0), terms }
  for n in from..to {
    branch.id = shop_count + n
    if layout is :spread { branch.position = spot(shop_count / chain_count * n) }
    @apply(index => index.put(branch))
  }
}

type Order = chain_first | shops_first | by_turns

fn Load.stored(self, order: Order) -> Run {
  var run = Run { load: self }
  turns = if order is :by_turns { 10 } else { 1 }
  for turn in 0..turns {
    (from, to) = (@chain_count * turn / turns, @chain_count * (turn + 1) / turns)
    if order is :chain_first { run.put_chain(from, to) }
    run.put_shops(@shop_count * turn / turns, @shop_count * (turn + 1) / turns)
    if order is not :chain_first { run.put_chain(from, to) }
  }

  run
}

fn large_load(word_count: Size) -> Load {
  Load { shop_count: 1_000_000, chain_count: 8000, word_count }
}

fn check_large_index(index: Index) {
  var results =
    index.search(Query { near: spot(0), terms: [preferred("w0")], falloff: :linear(500.0) })

  for (id, nearness) in [(1_000_000, 1.0), (1_000_008, 0.999), (1_000_016, 0.998)] {
    hit = results.next() else fail Failure.wrong_answer("the top three")
    if hit.id != id or hit.text_score != 1.0 or (hit.distance_score - nearness).abs() > 1e-12 {
      fail Failure.wrong_answer("the top three")
    }
  }

  if index.size() != 1_008_000 { fail Failure.wrong_answer("the size") }
}

fn time_to_store(order: Order) -> Duration {
  run = large_load(3000).stored(order)
  check_large_index(run.index)
  run.total
}

// Returns the longest change, and how long it took to store the items at first.
fn time_a_refresh() -> (Duration, Duration) {
  var run = large_load(2000).stored(:chain_first)
  at_first = run.total
  for _ in 0..2 { run.put_chain(0, run.load.chain_count) }
  check_large_index(run.index)
  (run.longest, at_first)
}

// Returns the longest change of any kind after any order, and the time of the quickest order.
fn Load.time_every_change(self) -> (Duration, Duration) {
  var longest = 0s, quickest = 24h
  for order in Order.all {
    var run = @stored(order)
    quickest = min(quickest, run.total)
    run.put_chain(0, @chain_count)
    for n in 0..@chain_count {
      run.apply(index => { _ = index.remove(@shop_count + n) })
    }

    longest = max(longest, run.longest)
  }

  (longest, quickest)
}

fn main() {
  check_ratio("shops first", 2, () => (time_to_store(:shops_first), time_to_store(:chain_first)))
  check_ratio("a refresh", 2, time_a_refresh)

  // The chain's words end up common in every order, in only some, or in none.
  for chain_count in [1600, 1000, 600] {
    for layout in Layout.all {
      load = Load { shop_count: 200_000, chain_count, word_count: 2000, layout }
      check_ratio("a chain of {chain_count}, {layout.name}", 3, () => load.time_every_change())
    }
  }
}
