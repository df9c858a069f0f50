fn hour(count: Int) -> Moment { Moment.epoch() + 1h * count }

// With this standard, 25,000 µL for each 250,000 µg is 0.1 mol/L.
fn fresh() -> Titrant { Titrant(Standard { name: "standard", equivalent_mass: 100 }) }

fn Titrant.log(edit self, at_hour: Int, request: Request) -> Event {
  entry = @decide(request, hour(at_hour), now: hour(1000))
  expect @push(entry)
  entry.event
}

test "a replicate is recorded with its concentration" {
  var titrant = fresh()
  expect titrant.log(1, :weigh(250_000, 25_000))
    == :weighed(Weighing { mass: 250_000, volume: 25_000, concentration: 0.1 })
}

test "a mass or a volume that isn't positive is refused" {
  var titrant = fresh()
  bad = each(0, -1, Int.min_value())
  expect titrant.log(1, :weigh(bad, 25_000)) fails :mass_not_positive
  expect titrant.log(1, :weigh(250_000, bad)) fails :volume_not_positive
  expect titrant.log(1, :weigh(bad, bad)) fails :mass_not_positive
}

test "a concentration that can't be held is refused" {
  var titrant = fresh()
  expect titrant.log(1, :weigh(1, Int.max_value())) fails :concentration_out_of_range
  expect titrant.log(1, :weigh(Int.max_value(), 1)) fails :concentration_out_of_range
}

test "entries go forward in time, and no further than now" {
  var titrant = fresh()
  _ = titrant.log(5, :weigh(1, 1))
  _ = titrant.log(5, :weigh(1, 1))
  expect titrant.log(4, :weigh(1, 1)) fails :before_latest_entry(_)
  expect titrant.log(1001, :weigh(1, 1)) fails :in_future
  _ = titrant.log(1000, :weigh(1, 1))
}
