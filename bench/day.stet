// Times a places service's day: a million puts, and then 20,000 searches among 200,000 changes. An
// argument gives another number of puts, and the rest are scaled to it.
//
// Only the calls to the index are timed. It prints a digest of every answer, so that two builds can
// be compared.

import nearby { Falloff, Hit, Index, Item, Point, Query, QueryTerm }
import random
import ./helpers/timing { timed }

const region_width = 300_000.0
const town_count = 300
const word_count = 100_000
const changes_per_search = 10

// The items are made this many at a time, so that they don't count toward the peak of memory.
const batch_size = 500

data Town { center: Point, radius: F64 }

type World { rng: random.Rng, towns: List<Town>, ids: List<Int>, next_id: Int }

type Change = put(Item) | move(Int, Point) | remove(Int)

// Returns a number below `count`, where n comes up about 1/(n + 1) as often as 0.
fn some_rank(edit rng: random.Rng, count: Int) -> Int {
  (0.6 * (F64(count) / 0.6).pow(rng.float()) - 0.5).to_int_clamped(0, count - 1)
}

fn World.new() -> World {
  var rng = random.new(1)
  towns = List.filled_by(town_count, rank => Town {
    center: Point { x: rng.float() * region_width, y: rng.float() * region_width },
    radius: 300.0 + 6000.0 / F64(rank + 1).sqrt(),
  })

  World { rng, towns, ids: [], next_id: 0 }
}

fn World.some_spot(edit self) -> Point {
  town = @towns[some_rank(edit @rng, town_count)]
  Point {
    x: town.center.x + @rng.normal() * town.radius,
    y: town.center.y + @rng.normal() * town.radius,
  }
}

fn World.some_words(edit self, count: Int) -> List<Text> {
  var ranks = List<Int>()
  while ranks.size < count { ranks.push_unique(some_rank(edit @rng, word_count)) }
  ranks.map(rank => "word{rank}")
}

fn World.some_item(edit self, id: Int) -> Item {
  var terms = List<(Text, F64)>()
  for word in take @some_words(@rng.between(3, 20)) { terms.push((word, @rng.float())) }
  Item { id, position: @some_spot(), terms }
}

fn World.new_item(edit self) -> Item {
  @next_id += 1 + @rng.below(1000)
  @ids.push(@next_id)
  @some_item(@next_id)
}

fn World.some_change(edit self) -> Change {
  at = @rng.below(@ids.size)
  match @rng.below(4) {
    0 => :put(@new_item())
    1 => :put(@some_item(@ids[at]))
    2 => :move(@ids[at], @some_spot())
    else => :remove(@ids.swap_remove(at))
  }
}

fn World.some_query(edit self) -> Query {
  size = [1, 1, 2, 2, 2, 2, 3, 3, 4, 5][@rng.below(10)]
  required = [0, 0, 0, 1, 1, 2][@rng.below(6)]
  var terms = List<QueryTerm>()
  for at, word in @some_words(size) {
    terms.push(QueryTerm { word, weight: 1.0, is_required: at < required })
  }

  half = 500.0 * 20.0.pow(@rng.float())
  falloffs: [Falloff; 4] = [:linear(half), :reciprocal(half), :exponential(half), :gaussian(half)]
  Query { near: @some_spot(), terms, falloff: falloffs[@rng.below(4)] }
}

type Digest { value: u64 = 0 }

fn Digest.add(edit self, n: u64) {
  @value = (@value.rotate_left(5) ^ n) *% 0x9e37_79b9_7f4a_7c15
}

fn Digest.add_hit(edit self, hit: Hit) {
  @add(u64.wrap(hit.id))
  for part in [hit.score, hit.text_score, hit.distance_score, hit.distance] { @add(part.bits()) }
}

fn apply(edit index: Index, change: Change, edit digest: Digest) {
  match change {
    :put(item) => index.put(item)
    :move(id, position) => {
      var item = index.remove(id) else panic("the world only moves items that it has")
      item.position = position
      index.put(item)
    }
    :remove(id) => {
      item = index.remove(id) else panic("the world only removes items that it has")
      for (word, weight) in item.terms { digest.add(u64(word.size) ^ weight.bits()) }
    }
  }
}

// Returns how many items the search scored.
fn search(index: Index, query: Query, reads_on: Bool, edit digest: Digest) -> Int {
  var results = index.search(query)
  for hit in results.top(10) { digest.add_hit(hit) }
  if reads_on {
    for _ in 10..100 { digest.add_hit(results.next() else break) }
  }

  results.items_scored
}

fn main() {
  puts = Env.args().first()?.to_int() else 1_000_000
  searches = max(puts / 50, 1)
  var world = World.new(), index = Index.new(), digest = Digest {}, scored = 0
  var putting = 0s, changing = 0s, searching = 0s
  for done in 0..puts by batch_size {
    items = List.filled_by(min(batch_size, puts - done), _ => world.new_item())
    putting += timed(() => for item in items { index.put(item) })
  }

  for number in 0..searches {
    changes = List.filled_by(changes_per_search, _ => world.some_change())
    changing += timed(() => for change in changes { apply(edit index, change, edit digest) })
    query = world.some_query()
    searching += timed(() => {
      scored += search(index, query, number % 10 == 9, edit digest)
    })
  }

  Log.line("puts {putting.ms()} ms, changes {changing.ms()} ms, searches {searching.ms()} ms")
  Log.line(
    "in all {(putting + changing + searching).ms()} ms, scoring {scored / searches} a search"
  )
  Console.print("{index.size()} items, digest {digest.value.hex(16)}")
}
