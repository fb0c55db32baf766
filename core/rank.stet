// Orders branches by how promising they are, with one comparison of integers.

// A branch's estimate, then its nearness to a few bits, and then its index. Of two ranks, the more
// promising is the greater, and none is 0.
pub type Rank = u64

const index_bits = 22
const estimate_shift = 33

// The estimate mustn't be negative.
pub inline fn rank_of(estimate: F32, squared_distance: F32, index: Int) -> Rank {
  claim if 0 <= index < 1 << index_bits {
    index_of(result) == index and if estimate >= 0.0 { identical(estimate_of(result), estimate) }
  }

  claim if 0 <= index < (1 << index_bits) - 1 { result != 0 }

  remoteness = (u64(squared_distance.abs().bits() >> 20) << index_bits) | u64(index)
  (u64(estimate.bits()) << estimate_shift) | (remoteness ^ ((1 << estimate_shift) - 1))
}

pub inline fn estimate_of(rank: Rank) -> F32 { F32.from_bits(u32(rank >> estimate_shift)) }

pub inline fn index_of(rank: Rank) -> Int { Int(~rank & ((1 << index_bits) - 1)) }

pub proof fn a_lower_rank_has_no_higher_estimate(low: Rank, high: Rank, threshold: F32) {
  require low <= high, estimate_of(high) < threshold
  claim estimate_of(low) < threshold
}
