expect ceiling_of(0) == 0.0
expect ceiling_of(level_of(1.0)) == 1.0
expect ceiling_of(level_of(0.75)) == 0.75
expect level_of(-0.0) == level_of(5e-324)

test "a level is just above its weight, at every scale" {
  var weight = 1e20
  while weight > 1e-37 {
    expect weight <= F64(ceiling_of(level_of(weight))) <= weight * (1.0 + 1.0 / 256.0)
    weight *= 0.93
  }
}
