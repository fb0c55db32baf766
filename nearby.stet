// Ranks items by a blend of word relevance and distance.
//
// Put items in an Index, each with a position and weighted terms. A search gives them back one at a
// time, best first, and skips the areas that can't hold the next result.

pub module

import ./core/geometry { Coordinate, Position }
import ./core/summary { Entry, Weight, Weights }
import ./core/tree { Node }
import ./core/vocabulary { Vocabulary }

// A place in the plane, in any unit. Each coordinate has to be from -1e20 to 1e20.
pub data Point { x: F64, y: F64 }

// Each term is a word and its weight, which has to be from 0 to 1e20. Words are compared exactly.
pub data Item { id: Int, position: Point, terms: List<(Text, F64)> }

// Why an item or a query was refused.
pub type Problem = bad_position | bad_weight(Text) | repeated_word(Text)

pub Problem is Shown {
  fn text(self) -> Text {
    match self {
      :bad_position => "a coordinate has to be from -1e20 to 1e20"
      :bad_weight(word) => "the weight of \"{word}\" has to be from 0 to 1e20"
      :repeated_word(word) => "the item has \"{word}\" more than once"
    }
  }
}

// The tree finds an entry by its position, so `positions` has that for each id.
pub type Index { root: Node, positions: Map<Int, Position>, vocabulary: Vocabulary }

pub fn Index.new() -> Index {
  Index { root: Node.empty(), positions: Map(), vocabulary: Vocabulary.new() }
}

pub fn Index.size(self) -> Size { @positions.size }

pub fn Index.has(self, id: Int) -> Bool { @positions.has(id) }

// Stores an item, in place of any that has its id. If it's refused, nothing changes.
pub fn Index.put(edit self, item: Item) fails Problem {
  position = checked_position(item.position)
  terms = checked_terms(item.terms)

  _ = @remove(item.id)
  var weights = Weights()
  for word, weight in terms { weights[@vocabulary.intern(word)] = weight }
  @root.insert(Entry { id: item.id, position, weights })
  @positions[item.id] = position
}

// Removes an item and returns it, or returns none if no item has this id.
pub fn Index.remove(edit self, id: Int) -> Item? {
  position = try @positions.swap_remove(id)
  entry = @root.remove(position, id) else panic("every id that has a position is in the tree")
  var terms = List<(Text, F64)>()
  for term, weight in entry.weights {
    terms.push((@vocabulary.word(term), weight))

    // The root's summary has exactly the terms that some item still uses.
    if not @root.summary.weights.has(term) { @vocabulary.release(term) }
  }

  Item { id, position: Point { x: position.x, y: position.y }, terms }
}

fn checked_position(point: Point) -> Position fails Problem {
  x = Coordinate.of(point.x) else fail :bad_position
  y = Coordinate.of(point.y) else fail :bad_position
  Position { x, y }
}

fn checked_weight(word: Str, weight: F64) -> Weight fails Problem {
  Weight.of(weight) else fail :bad_weight(word)
}

// A repeated word is refused, since it could mean the sum of its weights, the greatest or the last.
fn checked_terms(terms: [(Text, F64)]) -> Map<Str, Weight> fails Problem {
  var checked = Map<Str, Weight>()
  for (word, weight) in terms {
    if checked.put(word, checked_weight(word, weight)) is not none { fail :repeated_word(word) }
  }

  checked
}
