// The positions, words and items that several benchmarks use.

import nearby { Item, Point }
import random

const region_width = 100_000.0
const word_count = 50_000.0

// The nth point of a grid that's a thousand wide.
pub fn spot(n: Int) -> Point { Point { x: F64(n % 1000), y: F64(n / 1000) } }

// As in real text, the nth commonest word is used about 1/n as often as the first.
pub fn some_word(edit rng: random.Rng) -> Text { "word{word_count.pow(rng.float()).floor()}" }

pub fn some_point(edit rng: random.Rng) -> Point {
  Point { x: rng.float() * region_width, y: rng.float() * region_width }
}

pub fn some_item(id: Int, edit rng: random.Rng) -> Item {
  var terms = Map<Text, F64>()
  while terms.size < 6 { terms.put(some_word(edit rng), rng.float()) }
  Item { id, position: some_point(edit rng), terms: terms.into_list() }
}
