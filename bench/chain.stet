// Times the storing of many short items, the shops, beside a chain of long ones that share their
// words. It exits with 1 if that's far slower in one order than in another, so it doesn't depend on
// the machine's speed.

import nearby { Index, Item, Point, Query, preferred }

const tries = 3

data TooSlow {}
data WrongAnswer {}

data Load { shop_count: Size, chain_count: Size, word_count: Size }

// An index, and how long its changes have taken.
type Run { load: Load, index: Index = Index.new(), total: Duration = 0s, longest: Duration = 0s }

fn spot(n: Int) -> Point { Point { x: F64(n % 1000), y: F64(n / 1000) } }

fn Run.put(edit self, item: Item) {
  start = Clock.monotonic()
  @index.put(item)
  taken = Clock.monotonic() - start
  @total += taken
  @longest = max(@longest, taken)
}

fn Run.put_shops(edit self) {
  var shop = Item { id: 0, position: spot(0), terms: [("shop", 1.0)] }
  for id in 0..@load.shop_count {
    (shop.id, shop.position) = (id, spot(id))
    @put(shop)
  }
}

fn Run.put_chain(edit self) {
  Load { shop_count, chain_count, word_count } = @load
  terms = List.filled_by(word_count, n => ("w{n}", 1.0))
  var branch = Item { id: 0, position: spot(0), terms }
  for n in 0..chain_count {
    (branch.id, branch.position) = (shop_count + n, spot(shop_count / chain_count * n))
    @put(branch)
  }
}

type Order = chain_first | shops_first

fn Load.stored(self, order: Order) -> Run {
  var run = Run { load: self }
  if order is :chain_first { run.put_chain() }
  run.put_shops()
  if order is :shops_first { run.put_chain() }
  run
}

// Other work on the machine only ever adds time, so a ratio that's too high gets more tries.
fn check_ratio<E>(title: Str, most: Int, measure: fn() -> (Duration, Duration) fails E)
    fails E | TooSlow {
  for _ in 0..tries {
    (time, yardstick) = measure()
    Console.print("{title}: {time.ms()} ms, against {yardstick.ms()}")
    if time <= yardstick * most { return }
  }

  fail TooSlow {}
}

fn large_load(word_count: Size) -> Load {
  Load { shop_count: 1_000_000, chain_count: 8000, word_count }
}

fn check_large_index(index: Index) {
  var results =
    index.search(Query { near: spot(0), terms: [preferred("w0")], falloff: :linear(500.0) })

  for (id, nearness) in [(1_000_000, 1.0), (1_000_008, 0.999), (1_000_016, 0.998)] {
    hit = results.next() else fail WrongAnswer {}
    if hit.id != id or hit.text_score != 1.0 or (hit.distance_score - nearness).abs() > 1e-12 {
      fail WrongAnswer {}
    }
  }

  if index.size() != 1_008_000 { fail WrongAnswer {} }
}

fn time_to_store(order: Order) -> Duration {
  run = large_load(3000).stored(order)
  check_large_index(run.index)
  run.total
}

// Returns the longest change, and how long it took to store the items at first.
fn time_a_refresh() -> (Duration, Duration) {
  var run = large_load(2000).stored(:chain_first)
  at_first = run.total
  for _ in 0..2 { run.put_chain() }
  check_large_index(run.index)
  (run.longest, at_first)
}

fn main() {
  check_ratio("shops first", 2, () => (time_to_store(:shops_first), time_to_store(:chain_first)))
  check_ratio("a refresh", 2, time_a_refresh)
}
