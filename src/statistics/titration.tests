const phthalate: EquivalentMass = 204.2212

test "a replicate's concentration is its moles of standard over its volume" {
  expect concentration(510_553, 25_000, phthalate) == 0.1
  expect concentration(512_300, 25_060, phthalate) == 0.10010193
  expect concentration(132_500, 25_000, 52.9942) == 0.10001094
}

test "a tie goes to the even digit" {
  expect concentration(3, 200_000_000, 1) == 0.00000002
  expect concentration(5, 200_000_000, 1) == 0.00000002
  expect mean([0.00000001, 0.00000002]) == 0.00000002
  expect mean([0.00000002, 0.00000003]) == 0.00000002
}

test "half of the last place rounds to zero, and anything more doesn't" {
  expect concentration(1, 200_000_000, 1) is none
  expect concentration(1, 199_999_999, 1) == 0.00000001
}

test "the largest masses and volumes don't overflow" {
  most = Int.max_value()
  expect concentration(Micrograms(most), Microlitres(most), 1) == 1
  expect concentration(Micrograms(most), 1, phthalate) is none
  expect concentration(1, Microlitres(most), GramsPerMole.units(most)) is none
}

test "the mean of the largest concentrations doesn't overflow" {
  most: Concentration = MolesPerLitre.units(Int.max_value())
  expect mean([most, most, most]) == most
}

expect mean([0.1001, 0.1002, 0.1006]) == 0.1003
expect nanomoles(25_000, 0.1) == 2_500_000
expect nanomoles(18_420, 0.10010193) == 1_843_878
