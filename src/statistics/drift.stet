// A titrant is taken to drift at a steady rate from one standardization to the next.
pub module

import big { is_rounded_quotient }
import ./titration { Concentration, MolesPerLitre }

pub const jump_percent = 5

// What a standardization found, and when.
pub data Point { at: Moment, concentration: Concentration }

// Whether the change from one standardization to the next is too large to take for drift.
pub fn is_jump(previous: Concentration, new: Concentration) -> Bool {
  claim result == not (95 * previous.units <= 100 * new.units <= 105 * previous.units)

  i128((new.units - previous.units).abs()) * 100 > i128(previous.units) * jump_percent
}

// Whether `found` is the earlier concentration, plus the share of the drift that had passed by
// `at`.
pub spec fn is_interpolated(
  found: Concentration,
  earlier: Point,
  later: Point,
  at: Moment,
) -> Bool {
  span = later.at.micros() - earlier.at.micros()
  elapsed = at.micros() - earlier.at.micros()
  drift = later.concentration.units - earlier.concentration.units
  is_rounded_quotient(
    found.units,
    earlier.concentration.units * span + drift * elapsed,
    span,
    :half_even,
  )
}

pub fn interpolate(earlier: Point, later: Point, at: Moment) -> Concentration {
  require earlier.at < later.at, earlier.at <= at <= later.at
  claim is_interpolated(result, earlier, later, at)

  // A correction never overshoots what was measured.
  claim min(earlier.concentration, later.concentration) <= result
  claim result <= max(earlier.concentration, later.concentration)

  elapsed = at.micros() - earlier.at.micros()
  remaining = later.at.micros() - at.micros()
  weighted =
    i128(earlier.concentration.units) * remaining + i128(later.concentration.units) * elapsed
  MolesPerLitre.units(Int(titration.divide_rounded(weighted, elapsed + remaining)))
}
