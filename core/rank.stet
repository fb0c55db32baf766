// Orders branches by how promising they are, with one comparison of integers.

// A branch's estimate, then its nearness to a few bits, and then its index. Of two ranks, the more
// promising is the greater, and none is 0.
pub type Rank = u64

const index_bits = 22
const estimate_shift = 33

// The estimate mustn't be negative.
pub inline fn rank_of(estimate: F32, squared_distance: F32, index: Int) -> Rank {
  remoteness = (u64(squared_distance.bits() >> 20) << index_bits) | u64(index)
  (u64(estimate.bits()) << estimate_shift) | (remoteness ^ ((1 << estimate_shift) - 1))
}

pub inline fn estimate_of(rank: Rank) -> F32 { F32.from_bits(u32(rank >> estimate_shift)) }

pub inline fn index_of(rank: Rank) -> Int { Int(~rank & ((1 << index_bits) - 1)) }
