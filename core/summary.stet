// What a branch of the tree knows about the items beneath it.

import ./geometry { Area, Position }

// Stands for a word, so that the tree doesn't have to store or hash text.
pub type TermId = u32

// The limit keeps sums of products of weights far from overflowing. It also rules out a NaN.
pub type Weight = F64 where 0.0 <= it <= 1e20

pub type Weights = Map<TermId, Weight>

// An item, as the tree stores it.
pub data Entry { id: Int, position: Position, weights: Weights }

// Describes an imaginary item that's at least as good as each of some real ones, for any query. It
// is everywhere in their area, has their least id, and has each of their terms at its top weight.
pub data Summary { area: Area, least_id: Int, weights: Weights }

pub fn Summary.empty() -> Summary {
  Summary { area: Area.empty(), least_id: Int.max_value(), weights: Map() }
}

// Widens the summary to cover an item or another summary, given the parts of it.
pub fn Summary.include(edit self, area: Area, least_id: Int, weights: Weights) {
  claim @covers(area, least_id, weights)
  claim @covers(old @area, old @least_id, old @weights)

  @area = @area.joined(area)
  @least_id = min(@least_id, least_id)
  for term, weight in weights {
    invariant outweighs(@weights, old @weights)
    invariant every done, its in weights { _rest.has(done) or has_at_least(@weights, done, its) }

    edit top = @weights.get_or_insert(term, weight)
    top = max(top, weight)
  }
}

pub spec fn Summary.covers(self, area: Area, least_id: Int, weights: Weights) -> Bool {
  @area.encloses(area) and @least_id <= least_id and outweighs(@weights, weights)
}

pub spec fn Summary.covers_entry(self, entry: Entry) -> Bool {
  @covers(Area.at(entry.position), entry.id, entry.weights)
}

// The first has every term of the second, at no less a weight.
pub spec fn outweighs(heavier: Weights, lighter: Weights) -> Bool {
  every term, weight in lighter { has_at_least(heavier, term, weight) }
}

pub spec fn has_at_least(weights: Weights, term: TermId, weight: Weight) -> Bool {
  weights.get(term) is some(top) and weight <= top
}
