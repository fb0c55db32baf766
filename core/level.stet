// Summaries keep each weight in 16 bits, rounded up by at most one part in 256.

// The exponent and the first eight bits of the fraction of an F32. So levels are in the same order
// as their weights, at any scale. Level 0 stands for a term that isn't there.
pub type Level = u16 where it <= top_level

// The level of 2^67, which is more than any weight.
const top_level = (127 + 67) << 8

// The level of the least normal F32, which every smaller weight is rounded up to.
const least_level = 256

const dropped_bits = 44
const exponent_gap = (1023 - 127) << 8

pub inline fn level_of(weight: F64) -> Level {
  require 0.0 <= weight <= 1e20
  claim reaches(result, weight)

  rounded_up = (weight.abs().bits() + ((1 << dropped_bits) - 1)) >> dropped_bits
  Level(max(Int(rounded_up) - exponent_gap, least_level))
}

// Returns the greatest weight that has this level.
pub inline fn ceiling_of(level: Level) -> F32 { F32.from_bits(u32(level) << 15) }

// The level stands for a term that's there, at no less than this weight.
pub spec fn reaches(level: Level, weight: F64) -> Bool {
  level > 0 and F64(ceiling_of(level)) >= weight
}

pub proof fn ceilings_rise(low: Level, high: Level) {
  require low <= high
  claim 0.0 <= ceiling_of(low) <= ceiling_of(high) <= 2e20
}

pub proof fn a_higher_level_reaches(low: Level, high: Level) {
  require low <= high
  claim every weight: F64 {
    if reaches(low, weight) { reaches(high, weight) }
  }

  ceilings_rise(low, high)
}
