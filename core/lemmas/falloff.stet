part of falloff

proof fn ratio_rises(near: Distance, far: Distance, half: HalfDistance) {
  require near <= far
  claim 0.0 <= near / half <= far / half <= 1e41
}

proof fn simple_curves_fall(low: Ratio, high: Ratio) {
  require low <= high
  claim max(1.0 - low * 0.5, 0.0) >= max(1.0 - high * 0.5, 0.0)
  claim 1.0 / (1.0 + low) >= 1.0 / (1.0 + high)

  // Without this, the proof takes a longer search than an importer's makes.
  inverses_fall(1.0 + low, 1.0 + high)
}

proof fn inverses_fall(low: F64, high: F64) {
  require 1.0 <= low <= high <= 2e41
  claim 1.0 / low >= 1.0 / high
}

proof fn steep_curves_fall(low: Ratio, high: Ratio) {
  require low <= high
  claim half_to_the(capped(low)) >= half_to_the(capped(high))
  claim half_to_the(capped(capped(low) * capped(low)))
    >= half_to_the(capped(capped(high) * capped(high)))

  half_to_the_falls(capped(low), capped(high))
  square_rises(capped(low), capped(high))
  half_to_the_falls(capped(capped(low) * capped(low)), capped(capped(high) * capped(high)))
}

proof fn half_to_the_falls(low: Power, high: Power) {
  require low <= high
  claim half_to_the(low) >= half_to_the(high)

  series_rises(low * (ln_2 / 1024.0), high * (ln_2 / 1024.0))
  big = 1.0 / exp_series(low * (ln_2 / 1024.0))
  small = 1.0 / exp_series(high * (ln_2 / 1024.0))
  prove 0.0 <= small <= big <= 1.0
  power_rises(small, big)
  power_rises(to_the_32nd(small), to_the_32nd(big))
}

proof fn series_rises(low: F64, high: F64) {
  require 0.0 <= low <= high <= 1.0
  claim 1.0 <= exp_series(low) <= exp_series(high) <= 3.0
}

proof fn power_rises(low: Closeness, high: Closeness) {
  require low <= high
  claim to_the_32nd(low) <= to_the_32nd(high)
}

proof fn square_rises(low: Power, high: Power) {
  require low <= high
  claim 0.0 <= low * low <= high * high <= 1e41
}

// The cubic at 2x is under the square of that at x, so each squaring keeps the product under 1.
proof fn a_fourth_root_is_under_the_cubic(power: Power) {
  require power <= 200.0
  claim fourth_root(power) * cubic(power * (ln_2 / 1024.0) * 256.0) <= 1.000001

  x = power * (ln_2 / 1024.0)
  prove 0.0 <= x <= 0.136
  the_series_is_over_the_cubic(x)
  doublings(x)
  base = 1.0 / exp_series(x)
  squaring_doubles(base, x, x * 2.0, 1.00000000001, 1.00000000004)
  squaring_doubles(squared(base), x * 2.0, x * 4.0, 1.00000000004, 1.0000000001)
  fourth = squared(squared(base))
  squaring_doubles(fourth, x * 4.0, x * 8.0, 1.0000000001, 1.0000000003)
  squaring_doubles(squared(fourth), x * 8.0, x * 16.0, 1.0000000003, 1.000000001)
  squaring_doubles(squared(squared(fourth)), x * 16.0, x * 32.0, 1.000000001, 1.000000003)
  later = to_the_32nd(base)
  squaring_doubles(later, x * 32.0, x * 64.0, 1.000000003, 1.00000001)
  squaring_doubles(squared(later), x * 64.0, x * 128.0, 1.00000001, 1.00000003)
  squaring_doubles(squared(squared(later)), x * 128.0, x * 256.0, 1.00000003, 1.000001)
}

proof fn the_series_is_over_the_cubic(x: F64) {
  require 0.0 <= x <= 0.136
  claim 0.0 <= 1.0 / exp_series(x) <= 1.0 and 1.0 / exp_series(x) * cubic(x) <= 1.00000000001
}

proof fn squaring_doubles(base: Closeness, x: F64, twice: F64, limit: F64, next_limit: F64) {
  require is_twice(x, twice)
  require 1.0 <= limit <= 1.1, limit * limit * 1.000000000002 <= next_limit
  require base * cubic(x) <= limit
  claim squared(base) * cubic(twice) <= next_limit

  the_cubic_at_twice(x, twice)
  squares_keep_a_limit(base, cubic(x), cubic(twice), limit)
}

proof fn the_cubic_at_twice(x: F64, twice: F64) {
  require is_twice(x, twice)
  claim 1.0 <= cubic(x) <= 2000.0
  claim 1.0 <= cubic(twice) <= 20_000.0 and cubic(twice) <= cubic(x) * cubic(x) * 1.000000000001
}

proof fn squares_keep_a_limit(base: Closeness, low: F64, high: F64, limit: F64) {
  require 1.0 <= low <= 2000.0, 1.0 <= high <= 20_000.0, high <= low * low * 1.000000000001
  require 1.0 <= limit <= 1.1, base * low <= limit
  claim base * base * high <= limit * limit * 1.000000000002

  prove base * base * high <= base * low * (base * low) * 1.0000000000015 + 1e-20
  prove base * low * (base * low) <= limit * limit
}

spec fn is_twice(x: F64, twice: F64) -> Bool {
  opaque
  0.0 <= x <= 20.0 and 0.0 <= twice <= x * 2.00000000000001 + 1e-20
}

proof fn doublings(x: F64) {
  require 0.0 <= x <= 0.136
  claim is_twice(x, x * 2.0) and is_twice(x * 2.0, x * 4.0) and is_twice(x * 4.0, x * 8.0)
  claim is_twice(x * 8.0, x * 16.0)
    and is_twice(x * 16.0, x * 32.0)
    and is_twice(x * 32.0, x * 64.0)
  claim is_twice(x * 64.0, x * 128.0) and is_twice(x * 128.0, x * 256.0)
}
