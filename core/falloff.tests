fn closeness_at(curve: Curve, distance: Distance) -> F64 {
  Falloff { curve, half_distance: 100.0 }.closeness(distance)
}

test "every curve starts at 1, and is one half at the half distance" {
  curve = each(Curve.all)
  expect closeness_at(curve, 0.0) == 1.0
  expect (closeness_at(curve, 100.0) - 0.5).abs() <= 1e-12
}

expect closeness_at(:linear, 50.0) == 0.75
expect closeness_at(:linear, 200.0) == 0.0
expect closeness_at(:linear, 900.0) == 0.0
expect closeness_at(:reciprocal, 300.0) == 0.25
expect closeness_at(:exponential, 3e20) == 0.0
expect closeness_at(:gaussian, 3e20) == 0.0

test "the exponential and Gaussian curves agree with exp2" {
  for step in 0..12_000 {
    ratio = F64(step) / 100.0
    expect (closeness_at(:exponential, F64(step)) - (-ratio).exp2()).abs() <= 1e-12
    expect (closeness_at(:gaussian, F64(step)) - (-ratio * ratio).exp2()).abs() <= 1e-12
  }
}

// A large distance weight makes even these matter, and 1e-12 says nothing about them.
test "the steep curves keep four digits down to 2^-100, and are at most 2.5 times too high after" {
  for power in 0..=1020 {
    exact = F64(-power).exp2()
    most = exact * if power <= 100 { 1.0001 } else { 2.5 }
    expect exact * 0.9999 <= closeness_at(:exponential, 100.0 * F64(power)) <= most
    expect exact * 0.9999 <= closeness_at(:gaussian, 100.0 * F64(power).sqrt()) <= most
  }
}

test "the next float up is never closer" (falloff: Falloff, distance: Distance) {
  further = Distance.of(distance.nextafter(F64.infinity())) else return
  expect falloff.closeness(further) <= falloff.closeness(distance)
}
