fn hour(count: Int) -> Moment { Moment.epoch() + 1h * count }

test "a concentration moves steadily from one point to the next" {
  earlier = Point { at: hour(10), concentration: 0.1 }
  later = Point { at: hour(14), concentration: 0.098 }
  expect interpolate(earlier, later, hour(10)) == 0.1
  expect interpolate(earlier, later, hour(11)) == 0.0995
  expect interpolate(earlier, later, hour(14)) == 0.098
}

test "a rising concentration is rounded to the nearest unit" {
  earlier = Point { at: hour(0), concentration: 0.1 }
  later = Point { at: hour(3), concentration: 0.2 }
  expect interpolate(earlier, later, hour(1)) == 0.13333333
  expect interpolate(earlier, later, hour(2)) == 0.16666667
}

test "the longest span and the largest concentration don't overflow" {
  most = MolesPerLitre.units(Int.max_value())
  earlier = Point { at: Moment.from_seconds(-576_460_752_303), concentration: 0.00000001 }
  later = Point { at: Moment.from_seconds(576_460_752_303), concentration: most }
  expect interpolate(earlier, later, Moment.epoch()).units == 1 << 62
}
