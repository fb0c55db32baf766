// Estimates of scores, which are never too low. They're F32s, so that a search can work out a whole
// row at once, and they only choose what's worth an exact look.

import ./falloff { Curve }
import ./scoring { Scorer }

pub const row_size = 16

pub type Row = [F32; row_size]

// The estimate for a branch that has no result. No sum that it's in is at least 0.
pub const nothing = -F32.infinity()

// This is more than all the rounding in a falloff's estimate, and the falloff's own 1e-12.
const falloff_margin = 1.0001

// Below this, an F32 may have lost its precision, so no estimate is trusted.
const least_trusted = 1e-30

// A query's numbers, as estimates need them.
pub type Estimator {
  curve: Curve,
  per_squared_half: F64,
  distance_weight: F32,
  // What's left of a score after the rounding of an estimate's sums and products.
  leeway: F64,
}

pub fn Estimator.new(scorer: Scorer) -> Estimator {
  half = scorer.falloff.half_distance
  Estimator {
    curve: scorer.falloff.curve,
    per_squared_half: 1.0 / (half * half),
    distance_weight: factor_of(scorer.distance_weight * falloff_margin),
    leeway: max(1.0 - 4.0 * F64(F32.epsilon()) * F64(scorer.terms.size + 4), 0.0),
  }
}

// Returns a query's weight as an F32 that has its full precision.
pub fn factor_of(weight: F64) -> F32 { max(F32(weight), F32.smallest_normal()) }

// Returns the least estimate that an item with this score could have.
pub fn Estimator.threshold_for(self, score: F64) -> F32 {
  lowered = score * @leeway
  if lowered < least_trusted { -1.0 } else { F32(min(lowered, 1e38)) }
}

// Says that an exact bound wouldn't be as low as this score either, so it isn't worth working out.
pub fn Estimator.is_well_above(self, estimate: F32, score: F64) -> Bool {
  F64(estimate) - 0.01 * (F64(estimate) + F64(@distance_weight)) > score + least_trusted
}

pub fn Estimator.best_distance_score(self) -> F32 { @distance_weight }

// Estimates the distance score at each of some squared distances.
pub inline fn Estimator.distance_scores(self, squares: [F64; row_size]) -> Row {
  var row = [F32(0); row_size]
  for k in 0..row_size { row[k] = lesser(F32(squares[k] * @per_squared_half), 1e30) }
  if @curve is not :gaussian {
    for k in 0..row_size { row[k] = row[k].sqrt() }
  }

  match @curve {
    // The subtraction loses precision near the end of the line, and the margin makes up for it.
    :linear => for k in 0..row_size { row[k] = greater(falloff_margin - row[k] * 0.5, 0.0) }
    :reciprocal => for k in 0..row_size { row[k] = 1.0 / (1.0 + row[k]) }
    :exponential | :gaussian => for k in 0..row_size { row[k] = over_half_to_the(row[k]) }
  }

  for k in 0..row_size { row[k] *= @distance_weight }
  row
}

// A series for e^x that's cut short is too small, so this is too large.
inline fn over_half_to_the(power: F32) -> F32 {
  x = lesser(power, 200.0) * (0.6931471805599453 / 4.0)
  root = 1.0 / (1.0 + x * (1.0 + x * (0.5 + x * (1.0 / 6.0))))
  (root * root) * (root * root)
}

// Unlike `min` and `max`, these are one instruction each.
pub inline fn lesser(a: F32, b: F32) -> F32 {
  if a < b { a } else { b }
}

pub inline fn greater(a: F32, b: F32) -> F32 {
  if a > b { a } else { b }
}
