// The quantities in a titration, and the arithmetic on them. It's all done in whole numbers, and
// each result is rounded once, with a tie going to the even digit.
pub module

import big { is_rounded_quotient }

pub type Micrograms = distinct Int where it > 0
pub type Microlitres = distinct Int where it > 0

// The microlitres of titrant that the water and the indicator use up by themselves.
pub type Blank = distinct Int where it >= 0

pub type GramsPerMole = Decimal(6)
pub type MolesPerLitre = Decimal(8)

// The mass of a primary standard that reacts with one mole of titrant.
pub type EquivalentMass = GramsPerMole where it > 0
pub type Concentration = MolesPerLitre where it > 0

internal fn divide_rounded(dividend: i128, divisor: i128) -> i128 {
  require dividend >= 0, divisor > 0
  claim is_rounded_quotient(result, dividend, divisor, :half_even)

  quotient = dividend / divisor
  below = dividend % divisor
  above = divisor - below
  if below > above or (below == above and quotient % 2 == 1) { quotient + 1 } else { quotient }
}

// Returns the reading less the blank, or none if that would leave nothing.
pub fn net_volume(reading: Microlitres, blank: Blank) -> Microlitres? {
  if Int(blank) >= Int(reading) { return none }
  Microlitres(Int(reading) - Int(blank))
}

// Whether the exact concentration rounds to between one unit and the most that an Int holds.
pub spec fn is_in_range(
  micrograms: Int,
  microlitres: Int,
  equivalent_mass: EquivalentMass,
) -> Bool {
  dividend = micrograms * 1_000_000 * 100_000_000
  divisor = equivalent_mass.units * microlitres
  divisor < 2 * dividend < divisor * (2 * Int.max_value() + 1)
}

// Returns the concentration that one replicate shows, or none if it rounds to zero or is too large
// to hold.
pub fn concentration(
  mass: Micrograms,
  volume: Microlitres,
  equivalent_mass: EquivalentMass,
) -> Concentration? {
  spec dividend = Int(mass) * 1_000_000 * 100_000_000
  spec divisor = equivalent_mass.units * Int(volume)
  claim if result is some(found) {
    is_rounded_quotient(found.units, dividend, divisor, :half_even)
  }

  claim (result is not none) == is_in_range(Int(mass), Int(volume), equivalent_mass)

  // Micrograms over grams per mole are micromoles, and micromoles per microlitre are moles per
  // litre. The factor makes up for the six places of the divisor and the eight of the result.
  units =
    divide_rounded(i128(Int(mass)) * 100_000_000_000_000, i128(equivalent_mass.units) * Int(volume))
  Concentration.of(MolesPerLitre.units(try Int.of(units)))
}

internal fn total_units(values: [Concentration]) -> i128 {
  claim result == values.sum(value => value.units)

  var total: i128 = 0
  for value in values { total += value.units }
  total
}

pub fn mean(values: [Concentration]) -> Concentration {
  require not values.is_empty()
  claim is_rounded_quotient(result.units, values.sum(value => value.units), values.size, :half_even)
  claim values.any(value => value <= result) and values.any(value => value >= result)

  MolesPerLitre.units(Int(divide_rounded(total_units(values), values.size)))
}

// Returns the amount of titrant in a volume. It's an i128 so that no assay is too large to correct.
pub fn nanomoles(volume: Microlitres, concentration: Concentration) -> i128 {
  claim is_rounded_quotient(
    result,
    Int(volume) * concentration.units * 1000,
    100_000_000,
    :half_even,
  )

  divide_rounded(i128(Int(volume)) * concentration.units, 100_000)
}
