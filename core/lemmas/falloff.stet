part of falloff

proof fn ratio_rises(near: Distance, far: Distance, half: HalfDistance) {
  require near <= far
  claim 0.0 <= near / half <= far / half <= 1e41
}

proof fn simple_curves_fall(low: Ratio, high: Ratio) {
  require low <= high
  claim max(1.0 - low * 0.5, 0.0) >= max(1.0 - high * 0.5, 0.0)
  claim 1.0 / (1.0 + low) >= 1.0 / (1.0 + high)
}

proof fn steep_curves_fall(low: Ratio, high: Ratio) {
  require low <= high
  claim half_to_the(capped(low)) >= half_to_the(capped(high))
  claim half_to_the(capped(capped(low) * capped(low)))
    >= half_to_the(capped(capped(high) * capped(high)))

  half_to_the_falls(capped(low), capped(high))
  square_rises(capped(low), capped(high))
  half_to_the_falls(capped(capped(low) * capped(low)), capped(capped(high) * capped(high)))
}

proof fn half_to_the_falls(low: Power, high: Power) {
  require low <= high
  claim half_to_the(low) >= half_to_the(high)

  series_rises(low * (ln_2 / 1024.0), high * (ln_2 / 1024.0))
  big = 1.0 / exp_series(low * (ln_2 / 1024.0))
  small = 1.0 / exp_series(high * (ln_2 / 1024.0))
  prove 0.0 <= small <= big <= 1.0
  power_rises(small, big)
  power_rises(to_the_32nd(small), to_the_32nd(big))
}

proof fn series_rises(low: F64, high: F64) {
  require 0.0 <= low <= high <= 1.0
  claim 1.0 <= exp_series(low) <= exp_series(high) <= 3.0
}

proof fn power_rises(low: Closeness, high: Closeness) {
  require low <= high
  claim to_the_32nd(low) <= to_the_32nd(high)
}

proof fn square_rises(low: Power, high: Power) {
  require low <= high
  claim 0.0 <= low * low <= high * high <= 1e41
}
