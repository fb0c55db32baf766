// How the claims say that an estimate is high enough, whatever order it was added up in. Nothing
// here runs.
//
// Take one item, and count its score as `whole` points. Each part of the score, and each estimate,
// is then worth a whole number of points, and rounding a sum of F32s loses at most `rounding` of
// them. Unlike floats, points can be added in any order.

part lemmas/points

pub const whole = 1 << 40

// A little over half of an F32's last digit.
pub const rounding = 66_000

// The score that counts as `whole`. No estimate is trusted to rule out a smaller one.
pub type Scale = F64 where 1e-30 <= it <= 2e59

pub spec fn points(amount: F64, scale: Scale) -> Int {
  opaque

  claim 0 <= result <= whole

  rounded_down(share_of(amount, scale))
}

// The estimate is worth this many points, or else the whole score.
pub spec fn is_worth(estimate: F32, needed: Int, scale: Scale) -> Bool {
  estimate >= 0.0 and points(F64(estimate), scale) >= min(needed, whole)
}

// The estimate is too low by no more than six roundings, and an underflow.
pub spec fn is_close(estimate: F32, exact: F64) -> Bool {
  estimate >= 0.0 and F64(estimate) >= exact * (1.0 - 3.4e-7) - 1.5e-38
}

pub proof fn more_is_worth_more(low: F64, high: F64, scale: Scale) {
  require low <= high
  claim points(low, scale) <= points(high, scale)

  shares_rise(low, high, scale)
  rounding_down_keeps_order(share_of(low, scale), share_of(high, scale))
}

pub proof fn a_higher_estimate_is_worth_more(low: F32, high: F32, scale: Scale) {
  require 0.0 <= low <= high
  claim points(F64(low), scale) <= points(F64(high), scale)

  prove F64(low) <= F64(high) by { cases low <= F32.max_value(), high <= F32.max_value() }

  more_is_worth_more(F64(low), F64(high), scale)
}

pub proof fn the_ends_of_the_scale(scale: Scale) {
  claim points(0.0, scale) == 0
  claim every amount: F64 {
    if amount >= scale { points(amount, scale) == whole }
  }
}

pub proof fn a_close_estimate_loses_little(estimate: F32, exact: F64, scale: Scale) {
  require is_close(estimate, exact), 0.0 <= exact <= 1e59
  claim is_worth(estimate, points(exact, scale) - 6 * rounding, scale)

  a_close_share(F64(estimate), exact, scale)
  rounding_down_a_sum(share_of(exact, scale), 0.0, share_of(F64(estimate), scale), 395_000)
}

pub proof fn a_sum_loses_little(a: F32, b: F32, scale: Scale) {
  require a >= 0.0, b >= 0.0
  claim a + b >= a and a + b >= b
  claim is_worth(a + b, points(F64(a), scale) + points(F64(b), scale) - rounding, scale)
  claim points(F64(a + b), scale) >= max(points(F64(a), scale), points(F64(b), scale))

  a_sum_is_no_less(a, b)
  a_higher_estimate_is_worth_more(a, a + b, scale)
  a_higher_estimate_is_worth_more(b, a + b, scale)
  the_ends_of_the_scale(scale)
  if F64(a + b) < scale {
    the_share_of_a_sum(a, b, scale)
    rounding_down_a_sum(
      share_of(F64(a), scale),
      share_of(F64(b), scale),
      share_of(F64(a + b), scale),
      65_900,
    )
  }
}

pub proof fn every_sum_loses_little() {
  claim every a: F32 {
    every b: F32 {
      if a >= 0.0 and b >= 0.0 { a + b >= a and a + b >= b }
    }
  }

  claim every a: F32 {
    every b: F32 {
      every scale: Scale {
        if a >= 0.0 and b >= 0.0 {
          (one, other) = (points(F64(a), scale), points(F64(b), scale))
          points(F64(a + b), scale) >= max(min(one + other - rounding, whole), max(one, other))
        }
      }
    }
  } by {
    if a >= 0.0 and b >= 0.0 { a_sum_loses_little(a, b, scale) }
  }
}

pub proof fn an_exact_sum_gains_little(a: F64, b: F64, scale: Scale) {
  require 0.0 <= a <= 1e59, 0.0 <= b <= 1e59
  claim points(a + b, scale) <= points(a, scale) + points(b, scale) + 3

  the_share_of_an_exact_sum(a, b, scale)
  rounding_down_gains_little(share_of(a, scale), share_of(b, scale), share_of(a + b, scale))
}

pub proof fn few_points_are_under(amount: F64, scale: Scale, missing: Int) {
  require 0.0 <= amount <= 1e39, 1 <= missing <= 2 * whole
  require amount <= scale * (1.0 - F64(missing) / whole_share + 1e-13)
  claim points(amount, scale) <= max(whole - missing + 2, 0)

  prove share_of(amount, scale) <= max(whole_share - F64(missing) + 1.0, 0.5) by {
    cases amount > 0.0
  }

  rounding_down_stays_under(share_of(amount, scale), missing)
}
