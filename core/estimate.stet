// Estimates of scores, which are never too low. They're F32s, so that a search can work out a whole
// row at once, and they only choose what's worth an exact look.

part lemmas/estimate

import ./entry { Weight }
import ./falloff {
  Curve, Falloff, HalfDistance, a_steep_curve_is_under_the_cubic, cubic, fourth_root,
}
import ./geometry {
  Distance, a_square_beyond_is_no_further, distance_beyond, is_no_further, square_beyond,
}
import ./points {
  Scale, a_higher_estimate_is_worth_more, few_points_are_under, is_close, is_worth, rounding, whole,
}
import ./scoring { Scorer }

pub const row_size = 16

pub type Row = [F32; row_size]

// The estimate for a branch that has no result. No sum that it's in is at least 0.
pub const nothing = -F32.infinity()

// This is more than all the rounding in a falloff's estimate, and the falloff's own 1e-12.
const falloff_margin = 1.0001

// Below this, an F32 may have lost its precision, so no estimate is trusted.
const least_trusted = 1e-30

// With this many words, the allowance for their rounding is the whole score, and leaves no leeway.
pub const huge_query = 1 << 21

// A query's numbers, as estimates need them.
pub type Estimator {
  curve: Curve,
  walking_radius: Distance,
  per_squared_half: F64,
  distance_weight: F32,
  // What's left of a score after the rounding of an estimate's sums and products.
  leeway: F64,
}

pub fn Estimator.new(scorer: Scorer, word_count: Size) -> Estimator {
  claim never panics

  half = scorer.falloff.half_distance
  Estimator {
    curve: scorer.falloff.curve,
    walking_radius: scorer.walking_radius,
    per_squared_half: 1.0 / (half * half),
    distance_weight: factor_of(scorer.distance_weight * falloff_margin),
    leeway: max(1.0 - 4.0 * F64(F32.epsilon()) * F64(word_count + 4), 0.0),
  }
}

// Returns a query's weight as an F32 that has its full precision.
pub fn factor_of(weight: F64) -> F32 { max(F32(weight), F32.smallest_normal()) }

// Returns the least estimate that an item with this score could have.
pub fn Estimator.threshold_for(self, score: F64) -> F32 {
  lowered = score * @leeway
  if lowered < least_trusted { -1.0 } else { F32(min(lowered, 1e38)) }
}

// Says that an exact bound wouldn't be as low as this score either, so it isn't worth working out.
pub fn Estimator.is_well_above(self, estimate: F32, score: F64) -> Bool {
  F64(estimate) - 0.01 * (F64(estimate) + F64(@distance_weight)) > score + least_trusted
}

pub fn Estimator.best_distance_score(self) -> F32 { @distance_weight }

// Estimates the distance score at each of some squared distances.
pub inline fn Estimator.distance_scores(self, squares: [F64; row_size]) -> Row {
  claim every k in 0..row_size { identical(result[k], @at_square(squares[k])) }

  // A query with no radius is spared these square roots.
  var beyond = squares
  if @walking_radius > 0.0 {
    for k in 0..row_size { beyond[k] = square_beyond(@walking_radius, squares[k]) }
  }

  var row = [F32(0); row_size]
  for k in 0..row_size { row[k] = lesser(F32(beyond[k] * @per_squared_half), 1e30) }
  if @curve is not :gaussian {
    for k in 0..row_size { row[k] = row[k].sqrt() }
  }

  match @curve {
    // The subtraction loses precision near the end of the line, and the margin makes up for it.
    :linear => for k in 0..row_size { row[k] = greater(falloff_margin - row[k] * 0.5, 0.0) }
    :reciprocal => for k in 0..row_size { row[k] = 1.0 / (1.0 + row[k]) }
    :exponential | :gaussian => for k in 0..row_size { row[k] = over_half_to_the(row[k]) }
  }

  for k in 0..row_size { row[k] *= @distance_weight }
  row
}

// A series for e^x that's cut short is too small, so this is too large.
inline fn over_half_to_the(power: F32) -> F32 {
  x = lesser(power, 200.0) * (0.6931471805599453 / 4.0)
  root = 1.0 / (1.0 + x * (1.0 + x * (0.5 + x * (1.0 / 6.0))))
  (root * root) * (root * root)
}

// Unlike `min` and `max`, these are one instruction each.
pub inline fn lesser(a: F32, b: F32) -> F32 {
  if a < b { a } else { b }
}

pub inline fn greater(a: F32, b: F32) -> F32 {
  if a > b { a } else { b }
}

// One lane of `distance_scores`.
pub spec fn Estimator.at_square(self, square: F64) -> F32 {
  opaque
  beyond = if @walking_radius > 0.0 { square_beyond(@walking_radius, square) } else { square }
  along(@curve, lesser(F32(beyond * @per_squared_half), 1e30)) * @distance_weight
}

pub proof fn a_distance_score_is_close(
  scorer: Scorer,
  word_count: Size,
  square: F64,
  distance: Distance,
) {
  require is_no_further(square, distance)
  claim is_close(
    Estimator.new(scorer, word_count).at_square(square),
    scorer.distance_score(distance),
  )

  (radius, half) = (scorer.walking_radius, scorer.falloff.half_distance)
  beyond = distance_beyond(radius, distance)
  squared_beyond = if radius > 0.0 { square_beyond(radius, square) } else { square }
  squared_ratio = lesser(F32(squared_beyond * (1.0 / (half * half))), 1e30)
  a_square_beyond_is_no_further(radius, square, distance)
  a_squared_ratio_is_close(squared_beyond, beyond, half)
  a_curve_is_close(scorer.falloff, beyond, squared_ratio)
  the_margin_makes_up(
    scorer.distance_weight,
    scorer.closeness(distance),
    along(scorer.falloff.curve, squared_ratio),
  )
}

pub proof fn no_distance_score_is_better(scorer: Scorer, word_count: Size, distance: Distance) {
  claim is_close(
    Estimator.new(scorer, word_count).best_distance_score(),
    scorer.distance_score(distance),
  )

  the_whole_weight_is_enough(scorer.distance_weight, scorer.closeness(distance))
}

// A ceiling may be a rounding under the weight that it stands for.
pub proof fn a_product_is_close(wanted: Weight, ceiling: F32, weight: Weight) {
  require 0.0 <= ceiling <= 2e20, F64(ceiling) >= weight * (1.0 - 8e-8)
  claim is_close(factor_of(wanted) * ceiling, wanted * weight)

  a_factor_is_close(wanted)
  close_factors_multiply(F64(factor_of(wanted)), F64(ceiling), wanted, weight)
  a_product_rounds_once(factor_of(wanted), ceiling)
}

// What a search's estimates of an item are sure to be worth, however many words the query has.
pub spec fn least_points(word_count: Int) -> Int {
  whole - (7 * rounding + 3) * word_count - 21 * rounding
}

// An estimate that's worth that much reaches the threshold of any floor that the item could beat.
pub proof fn a_threshold_leaves_room(
  scorer: Scorer,
  word_count: Size,
  floor: F64,
  score: Scale,
  estimate: F32,
) {
  require -1.0 <= floor <= score, is_worth(estimate, least_points(word_count), score)
  claim estimate >= Estimator.new(scorer, word_count).threshold_for(floor)

  estimator = Estimator.new(scorer, word_count)
  prove 0.0 <= estimator.leeway <= 1.0
  if floor * estimator.leeway >= least_trusted {
    prove 0.0 <= floor and estimator.leeway > 0.0
    prove word_count < huge_query
    threshold = estimator.threshold_for(floor)
    prove 0.0 <= threshold <= 2e38
    prove estimator.leeway <= 1.0 - F64(word_count + 4) / F64(huge_query) + 1e-15
    prove F64(threshold) <= score * (estimator.leeway + 6.1e-8)
    few_points_are_under(F64(threshold), score, 524_288 * (word_count + 4) - 2 * rounding)
    if estimate < threshold { a_higher_estimate_is_worth_more(estimate, threshold, score) }
  }
}

// No estimate is trusted to rule out a score that's too small to be a scale.
pub proof fn a_tiny_floor_has_no_threshold(scorer: Scorer, word_count: Size, floor: F64) {
  require -1.0 <= floor < 1e-30
  claim Estimator.new(scorer, word_count).threshold_for(floor) == -1.0
}

// Nor is any trusted at all in a huge query.
pub proof fn a_huge_query_has_no_threshold(scorer: Scorer, word_count: Size, floor: F64) {
  require -1.0 <= floor <= 2e59, word_count >= huge_query
  claim Estimator.new(scorer, word_count).threshold_for(floor) == -1.0
}
