import ./titration { MolesPerLitre }

fn numbered(values: [Concentration]) -> List<Replicate> {
  List.filled_by(values.size, at => Replicate { number: at + 1, concentration: values[at] })
}

fn verdicts(values: [Concentration]) -> List<(Int, Verdict)> {
  screen(numbered(values)).passes.map(pass => (pass.suspect.number, pass.verdict))
}

// These were worked out separately, from the incomplete beta function at 30 digits.
test "critical scores match a reference" {
  expect critical_score(3) == 1.154305
  expect critical_score(4) == 1.481250
  expect critical_score(5) == 1.715037
  expect critical_score(6) == 1.887145
  expect critical_score(7) == 2.019969
  expect critical_score(8) == 2.126645
  expect critical_score(10) == 2.289954
  expect critical_score(20) == 2.708246
  expect critical_score(101) == 3.387474
  expect critical_score(1000) == 4.039978
}

// This is the example in the NIST handbook, 1.3.5.17.1, which gives G = 2.4687.
test "a published outlier is dropped" {
  passes = screen(numbered([199.31, 199.53, 200.19, 200.82, 201.92, 201.95, 202.18, 245.57])).passes
  expect passes.map(pass => pass.verdict) == [:dropped, :no_outlier]
  expect passes[0].suspect.number == 8 and 2.4687 <= passes[0].score < 2.4688
}

test "two outliers take a pass each" {
  expect verdicts([0.1001, 0.2, 0.1002, 0.09, 0.1003])
    == [(2, :dropped), (4, :dropped), (1, :no_outlier)]
}

test "an outlier among three is spared" {
  expect verdicts([0.1, 0.1, 0.2]) == [(3, :spared)]
  expect verdicts([0.1, 9, 0.1, 0.2]) == [(2, :dropped), (4, :spared)]
}

test "equal replicates have no outlier" {
  expect verdicts([0.1, 0.1, 0.1, 0.1]) == [(1, :no_outlier)]
}

test "of two outliers that are equally far, the earlier goes first" {
  expect verdicts(List<Concentration>.filled(20, 0.2) + [0.3, 0.1])
    == [(21, :dropped), (22, :dropped), (1, :no_outlier)]
}

test "the largest concentrations keep their differences" {
  most: Concentration = MolesPerLitre.units(Int.max_value())
  expect verdicts([most, most, most - 0.00000001, most]) == [(3, :dropped), (1, :no_outlier)]
  expect verdicts([most, 0.00000001, most, most]) == [(2, :dropped), (1, :no_outlier)]
}

test "agreement doesn't overflow at the largest concentrations" {
  most: Concentration = MolesPerLitre.units(Int.max_value())
  expect agree(numbered([most, most - 0.00000001, most]), most)
  expect not agree(numbered([most, 0.00000001, most]), most)
}

test "each pass matches the textbook's formula" (first: [u16; 3], more: List<u16>) {
  var left = numbered((first[..] + more).map(units => MolesPerLitre.units(Int(units) + 1)))
  screening = screen(left)
  for pass in screening.passes {
    values = left.map(replicate => F64(replicate.concentration.units))
    mean = values.sum() / F64(values.size)
    deviation = (values.sum(value => (value - mean).powi(2)) / F64(values.size - 1)).sqrt()
    distance = (F64(pass.suspect.concentration.units) - mean).abs()

    expect pass.size == left.size and pass.critical == critical_score(left.size)
    expect values.all(value => (value - mean).abs() <= distance)
    expect (F64(pass.score) * deviation - distance).abs() <= deviation * 0.000001
    if pass.verdict is :dropped { left.retain(replicate => replicate != pass.suspect) }
  }

  expect screening.kept == left
}
