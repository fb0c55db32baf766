part of estimate

spec fn along(curve: Curve, squared_ratio: F32) -> F32 {
  match curve {
    :linear => greater(falloff_margin - squared_ratio.sqrt() * 0.5, 0.0)
    :reciprocal => 1.0 / (1.0 + squared_ratio.sqrt())
    :exponential => over_half_to_the(squared_ratio.sqrt())
    :gaussian => over_half_to_the(squared_ratio)
  }
}

spec fn is_about_squared(squared_ratio: F32, ratio: F64) -> Bool {
  0.0 <= squared_ratio <= 1e30
    and F64(squared_ratio) <= min(ratio, 1e16) * min(ratio, 1e16) * 1.0000002 + 1e-13
}

proof fn a_squared_ratio_is_close(square: F64, distance: Distance, half: HalfDistance) {
  require is_no_further(square, distance)
  claim is_about_squared(lesser(F32(square * (1.0 / (half * half))), 1e30), distance / half)

  ratio = distance / half
  per = 1.0 / (half * half)
  prove 0.0 <= per <= 1.1e40 and 0.0 <= ratio <= 1e41
  prove square * per >= 0.0
  if ratio < 1e16 {
    if half >= 1e-7 {
      prove per <= 1.1e14
      prove square * per <= ratio * ratio * 1.00000001 + 2e-15
    } else {
      prove distance <= 1.1e9
      prove square <= 1.3e18
      prove square * per <= ratio * ratio * 1.00000001 + 2e-15
    }

    prove square * per <= 2e32
  }
}

proof fn a_curve_is_close(falloff: Falloff, distance: Distance, squared_ratio: F32) {
  spec estimate = along(falloff.curve, squared_ratio)

  require is_about_squared(squared_ratio, distance / falloff.half_distance)

  claim 0.0 <= estimate <= 2.0 and F64(estimate) >= falloff.closeness(distance) * (1.0 - 9e-5)

  ratio = distance / falloff.half_distance
  prove 0.0 <= ratio <= 1e41
  a_root_is_close(squared_ratio, ratio)
  if falloff.curve is :linear {
    a_line_is_close(squared_ratio.sqrt(), ratio)
  } else if falloff.curve is :reciprocal {
    a_reciprocal_is_close(squared_ratio.sqrt(), ratio)
  } else {
    a_steep_curve_is_under_the_cubic(falloff, distance)
    power = falloff.power_at(distance)
    rough = if falloff.curve is :gaussian { squared_ratio } else { squared_ratio.sqrt() }
    if falloff.curve is :gaussian {
      prove power == min(min(ratio, 1100.0) * min(ratio, 1100.0), 200.0)
      prove F64(rough) <= power * 1.000001 + 1e-6 or power == 200.0 by { cases ratio < 1100.0 }
    } else {
      prove power == min(ratio, 200.0)
      prove F64(rough) <= power * 1.000001 + 1e-6 or power == 200.0
    }

    a_limit_keeps_it_close(rough, power)

    a_steep_curve_is_close(rough, power, fourth_root(power))
  }
}

proof fn a_root_is_close(squared_ratio: F32, ratio: F64) {
  require 0.0 <= ratio <= 1e41, is_about_squared(squared_ratio, ratio)
  claim 0.0 <= squared_ratio.sqrt() <= 2e15
    and F64(squared_ratio.sqrt()) <= ratio * 1.0000005 + 1e-6
}

proof fn a_line_is_close(rough: F32, ratio: F64) {
  spec estimate = greater(falloff_margin - rough * 0.5, 0.0)

  require 0.0 <= ratio <= 1e41, 0.0 <= rough <= 2e15, F64(rough) <= ratio * 1.0000005 + 1e-6

  claim 0.0 <= estimate <= 2.0 and F64(estimate) >= max(1.0 - ratio / 2.0, 0.0) * (1.0 - 9e-5)
}

proof fn a_reciprocal_is_close(rough: F32, ratio: F64) {
  spec estimate = 1.0 / (1.0 + rough)

  require 0.0 <= ratio <= 1e41, 0.0 <= rough <= 2e15, F64(rough) <= ratio * 1.0000005 + 1e-6

  claim 0.0 <= estimate <= 2.0 and F64(estimate) >= 1.0 / (1.0 + ratio) * (1.0 - 9e-5)
}

proof fn an_inverse_is_close(rough: F32, exact: F64) {
  require 1.0 <= rough <= 3e15, 1.0 <= exact <= 2e41, F64(rough) <= exact * 1.00001
  claim 0.0 <= 1.0 / rough <= 1.0 and F64(1.0 / rough) >= 1.0 / exact * (1.0 - 1.1e-5)
}

proof fn a_steep_curve_is_close(rough: F32, power: F64, root: F64) {
  spec exact_x = power * (0.6931471805599453 / 1024.0) * 256.0

  require 0.0 <= rough <= 1e30,
    0.0 <= power <= 200.0,
    F64(lesser(rough, 200.0)) <= power * 1.000001 + 1e-6
  require 0.0 <= root <= 1.0, root * cubic(exact_x) <= 1.000001

  claim 0.0 <= over_half_to_the(rough) <= 2.0
  claim F64(over_half_to_the(rough)) >= (root * root) * (root * root) * (1.0 - 9e-5)

  x = lesser(rough, 200.0) * (0.6931471805599453 / 4.0)
  a_cubic_is_close(x, exact_x)
  series = 1.0 + x * (1.0 + x * (0.5 + x * (1.0 / 6.0)))
  an_inverse_is_close(series, cubic(exact_x))
  prove F64(1.0 / series) >= root * (1.0 - 1.3e-5) and 1.0 / series >= 1e-4
  a_fourth_power_is_close(1.0 / series, root)
}

proof fn a_cubic_is_close(x: F32, exact_x: F64) {
  spec series = 1.0 + x * (1.0 + x * (0.5 + x * (1.0 / 6.0)))

  require 0.0 <= x <= 35.0, 0.0 <= exact_x <= 35.0, F64(x) <= exact_x * 1.0000012 + 2e-7

  claim 1.0 <= series <= 9000.0
    and 1.0 <= cubic(exact_x) <= 9000.0
    and F64(series) <= cubic(exact_x) * 1.00001

  high = exact_x * 1.0000012 + 2e-7
  prove cubic(high) <= cubic(exact_x) * 1.000006
}

proof fn a_fourth_power_is_close(rough: F32, root: F64) {
  spec estimate = (rough * rough) * (rough * rough)

  require 1e-4 <= rough <= 1.0, 0.0 <= root <= 1.0, F64(rough) >= root * (1.0 - 1.3e-5)

  claim 0.0 <= estimate <= 2.0 and F64(estimate) >= (root * root) * (root * root) * (1.0 - 9e-5)
}

proof fn a_factor_is_close(weight: F64) {
  require 0.0 <= weight <= 2e20
  claim 0.0 <= factor_of(weight) <= 3e20 and F64(factor_of(weight)) >= weight * (1.0 - 1.85e-7)
}

proof fn a_product_rounds_once(a: F32, b: F32) {
  require 0.0 <= a <= 3e20, 0.0 <= b <= 2e20
  claim a * b >= 0.0 and F64(a * b) >= F64(a) * F64(b) * (1.0 - 6e-8) - 1e-44
}

proof fn the_margin_makes_up(weight: Weight, closeness: F64, rough: F32) {
  require 0.0 <= closeness <= 1.0, 0.0 <= rough <= 2.0, F64(rough) >= closeness * (1.0 - 9e-5)
  claim is_close(rough * factor_of(weight * falloff_margin), weight * closeness)

  factor = factor_of(weight * falloff_margin)
  a_factor_is_close(weight * falloff_margin)
  prove F64(factor) >= weight * 1.000099 - 1e-50
}

proof fn a_limit_keeps_it_close(rough: F32, power: F64) {
  require 0.0 <= rough <= 1e30,
    0.0 <= power <= 200.0,
    F64(rough) <= power * 1.000001 + 1e-6 or power == 200.0
  claim F64(lesser(rough, 200.0)) <= power * 1.000001 + 1e-6
}

proof fn close_factors_multiply(rough_a: F64, rough_b: F64, a: F64, b: F64) {
  require 0.0 <= rough_a <= 4e20, 0.0 <= rough_b <= 4e20, 0.0 <= a <= 1e20, 0.0 <= b <= 1e20
  require rough_a >= a * (1.0 - 1.85e-7), rough_b >= b * (1.0 - 8e-8)
  claim rough_a * rough_b >= a * b * (1.0 - 2.7e-7) - 1e-46
}

proof fn the_whole_weight_is_enough(weight: Weight, closeness: F64) {
  require 0.0 <= closeness <= 1.0
  claim is_close(factor_of(weight * falloff_margin), weight * closeness)

  a_factor_is_close(weight * falloff_margin)
  prove 0.0 <= weight * closeness <= weight * 1.000001 + 1e-50
}
