// An item, as a search sees it.

import ./geometry { Position }

// Stands for a word, so that the tree doesn't have to store or hash text.
pub type TermId = u32

// The limit keeps sums of products of weights far from overflowing. It also rules out a NaN.
pub type Weight = F64 where 0.0 <= it <= 1e20

// Each term's weight is at the same index as the term.
pub data Weights { terms: [TermId], values: [Weight] } where terms.size == values.size

pub data Entry { id: Int, position: Position, weights: Weights }

pub inline fn Weights.get(self, term: TermId) -> Weight? { @values[try @terms.find(term)] }

pub spec fn Weights.has(self, term: TermId) -> Bool { @get(term) is not none }
