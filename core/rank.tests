expect rank_of(2.0, 900.0, 7) > rank_of(1.9999, 0.0, 0)
expect rank_of(2.0, 4.0, 7) > rank_of(2.0, 9.0, 0)
expect rank_of(2.0, 4.0, 3) > rank_of(2.0, 4.0, 7)

test "a rank keeps its estimate and its index" {
  (estimate, square) = (each(F32(0), 0.3, F32.infinity()), each(F32(0), F32.infinity()))
  index = each(0, (1 << index_bits) - 1)
  rank = rank_of(estimate, square, index)
  expect rank != 0 and estimate_of(rank) == estimate and index_of(rank) == index
}
