part of points

const whole_share = 1_099_511_627_776.0

type Share = F64 where 0.0 <= it <= whole_share

spec fn share_of(amount: F64, scale: Scale) -> Share {
  if amount >= scale {
    whole_share
  } else if amount > 0.0 {
    min(amount / scale * whole_share, whole_share)
  } else {
    0.0
  }
}

spec fn rounded_down(share: Share) -> Int { share.to_int_clamped(0, whole) }

proof fn shares_rise(low: F64, high: F64, scale: Scale) {
  require low <= high
  claim share_of(low, scale) <= share_of(high, scale)

  if 0.0 < low and high < scale { prove low / scale <= high / scale }
}

proof fn rounding_down_keeps_order(low: Share, high: Share) {
  require low <= high
  claim rounded_down(low) <= rounded_down(high)
}

proof fn rounding_down_a_sum(a: Share, b: Share, sum: Share, loss: Int) {
  require 0 <= loss <= 1_000_000, sum >= a + b - F64(loss)
  claim rounded_down(sum) >= rounded_down(a) + rounded_down(b) - loss - 2
}

proof fn rounding_down_gains_little(a: Share, b: Share, sum: Share) {
  require sum <= a + b + 0.5
  claim rounded_down(sum) <= rounded_down(a) + rounded_down(b) + 3
}

proof fn a_sum_is_no_less(a: F32, b: F32) {
  require a >= 0.0, b >= 0.0
  claim a + b >= a and a + b >= b
}

proof fn a_close_share(estimate: F64, exact: F64, scale: Scale) {
  require estimate >= 0.0, 0.0 <= exact <= 1e59, estimate >= exact * (1.0 - 3.4e-7) - 1.5e-38
  claim share_of(estimate, scale) >= share_of(exact, scale) + 0.0 - 395_000.0

  cases estimate >= scale, estimate > 0.0, exact >= scale, exact > 0.0
}

proof fn the_share_of_a_sum(a: F32, b: F32, scale: Scale) {
  require a >= 0.0, b >= 0.0, F64(a + b) < scale
  claim share_of(F64(a + b), scale) >= share_of(F64(a), scale) + share_of(F64(b), scale) - 65_900.0

  a_sum_is_no_less(a, b)
  prove a <= F32.max_value() and b <= F32.max_value() and a + b <= F32.max_value()
  cases a > 0.0, b > 0.0
}

proof fn the_share_of_an_exact_sum(a: F64, b: F64, scale: Scale) {
  require 0.0 <= a <= 1e59, 0.0 <= b <= 1e59
  claim share_of(a + b, scale) <= share_of(a, scale) + share_of(b, scale) + 0.5

  if a < scale and b < scale { cases a > 0.0, b > 0.0, a + b >= scale }
}

proof fn rounding_down_stays_under(share: Share, missing: Int) {
  require 1 <= missing <= 2 * whole, share <= max(whole_share - F64(missing) + 1.0, 0.5)
  claim rounded_down(share) <= max(whole - missing + 2, 0)
}
