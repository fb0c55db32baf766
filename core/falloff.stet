// Turns a distance into a closeness, which is 1 at no distance and falls toward 0.
//
// Ranking relies on a greater distance never giving a greater closeness, even in the last digit. So
// each curve uses only operations whose rounding keeps their order.

part lemmas/falloff

import ./geometry { Distance }

pub type Curve = linear | reciprocal | exponential | gaussian

// The limits keep a distance divided by this from overflowing.
pub type HalfDistance = F64 where 1e-20 <= it <= 1e20

pub type Closeness = F64 where 0.0 <= it <= 1.0

// Every curve has fallen to one half at `half_distance`.
pub data Falloff { curve: Curve, half_distance: HalfDistance }

type Ratio = F64 where 0.0 <= it <= 1e41

// One half to this power is too small for an F64, and rounds to 0.
const vanishing_power = 1100.0

type Power = F64 where 0.0 <= it <= vanishing_power

const ln_2 = 0.6931471805599453

pub fn Falloff.closeness(self, distance: Distance) -> Closeness {
  claim never panics
  claim terminates
  claim if @curve is :linear { result == max(1.0 - distance / @half_distance / 2.0, 0.0) }
  claim if @curve is :reciprocal { result == 1.0 / (1.0 + distance / @half_distance) }

  ratio: Ratio = distance / @half_distance
  match @curve {
    :linear => max(1.0 - ratio * 0.5, 0.0)
    :reciprocal => 1.0 / (1.0 + ratio)
    :exponential => half_to_the(capped(ratio))
    :gaussian => half_to_the(capped(capped(ratio) * capped(ratio)))
  }
}

fn capped(power: Ratio) -> Power { min(power, vanishing_power) }

// Returns 2^-power, to within 1e-12. `exp2` is more exact, but doesn't promise to keep its
// arguments' order. This sums a series for a 1024th of the power, and raises that to the 1024th.
// The series is short, so it has only four good digits at 2^-100, and is twice too high at 2^-1000.
fn half_to_the(power: Power) -> Closeness {
  to_the_32nd(to_the_32nd(1.0 / exp_series(power * (ln_2 / 1024.0))))
}

// The first terms of the series for e^x.
fn exp_series(x: F64) -> F64 {
  1.0 + x * (1.0 + x * (0.5 + x * (1.0 / 6.0 + x * (1.0 / 24.0))))
}

fn to_the_32nd(base: Closeness) -> Closeness { squared(squared(squared(squared(squared(base))))) }

fn squared(base: Closeness) -> Closeness { base * base }

// No curve ever rises with distance, even by rounding.
pub proof fn nearer_is_no_less_close(falloff: Falloff, near: Distance, far: Distance) {
  require near <= far
  claim falloff.closeness(near) >= falloff.closeness(far)

  near_ratio = near / falloff.half_distance
  far_ratio = far / falloff.half_distance
  ratio_rises(near, far, falloff.half_distance)
  simple_curves_fall(near_ratio, far_ratio)
  steep_curves_fall(near_ratio, far_ratio)
}

// Every curve starts at exactly 1, with nothing lost to rounding.
pub proof fn no_distance_is_wholly_close(falloff: Falloff, distance: Distance) {
  require distance == 0.0
  claim falloff.closeness(distance) == 1.0
}

// The start of the series for e^x, which is what an estimate of a steep curve divides by.
pub spec fn cubic(x: F64) -> F64 { 1.0 + x * (1.0 + x * (0.5 + x * (1.0 / 6.0))) }

// The power of one half that a steep curve has at a distance, up to the most that estimates use.
pub spec fn Falloff.power_at(self, distance: Distance) -> Power {
  ratio = capped(distance / @half_distance)
  min(if @curve is :gaussian { capped(ratio * ratio) } else { ratio }, 200.0)
}

// The fourth root of `half_to_the(power)`.
pub spec fn fourth_root(power: Power) -> Closeness {
  squared(squared(squared(to_the_32nd(1.0 / exp_series(power * (ln_2 / 1024.0))))))
}

pub proof fn a_steep_curve_is_under_the_cubic(falloff: Falloff, distance: Distance) {
  spec power = falloff.power_at(distance)
  spec root = fourth_root(power)

  require falloff.curve is :exponential | :gaussian

  claim falloff.closeness(distance) <= (root * root) * (root * root)
  claim root * cubic(power * (ln_2 / 1024.0) * 256.0) <= 1.000001

  ratio = capped(distance / falloff.half_distance)
  half_to_the_falls(power, if falloff.curve is :gaussian { capped(ratio * ratio) } else { ratio })
  a_fourth_root_is_under_the_cubic(power)
}

// A spec function's calls aren't known to return unless a proof says so.
pub proof fn a_closeness_always_returns(falloff: Falloff, distance: Distance) {
  claim falloff.closeness(distance) returns _
}
