fn hour(count: Int) -> Moment { Moment.epoch() + 1h * count }

// With this standard, 25,000 µL for each 250,000 µg is 0.1 mol/L.
fn fresh() -> Titrant { Titrant(Standard { name: "standard", equivalent_mass: 100 }) }

fn Titrant.log(edit self, at_hour: Int, request: Request) -> Event {
  entry = @decide(request, hour(at_hour), now: hour(1000))
  expect @push(entry)
  entry.event
}

test "a replicate is recorded with its concentration" {
  var titrant = fresh()
  expect titrant.log(1, :weigh(250_000, 25_000, none))
    == :weighed(Weighing { mass: 250_000, volume: 25_000, blanked: none, concentration: 0.1 })
}

test "a mass or a volume that isn't positive is refused" {
  var titrant = fresh()
  bad = each(0, -1, Int.min_value())
  expect titrant.log(1, :weigh(bad, 25_000, none)) fails :mass_not_positive
  expect titrant.log(1, :weigh(250_000, bad, none)) fails :volume_not_positive
  expect titrant.log(1, :weigh(bad, bad, none)) fails :mass_not_positive
}

test "a replicate's concentration comes from its net volume" {
  var titrant = fresh()
  blank = each(0, 40, Int.max_value() - 25_000)
  blanked = Blanked { reading: Microlitres(25_000 + blank), blank: Blank(blank) }
  expect titrant.log(1, :weigh(250_000, 25_000 + blank, blank))
    == :weighed(Weighing { mass: 250_000, volume: 25_000, blanked, concentration: 0.1 })
}

test "a replicate's blank is from zero to one less than its reading" {
  var titrant = fresh()
  expect titrant.log(1, :weigh(1, 100, each(-1, Int.min_value()))) fails :blank_negative
  expect titrant.log(
    1,
    :weigh(1, 100, each(100, 101, Int.max_value())),
  ) fails :blank_not_below_reading
  expect titrant.log(1, :weigh(1, 100, 99)) is :weighed(weighing) and weighing.volume == 1

  // Taking a negative blank from these would leave a volume above zero.
  expect titrant.log(1, :weigh(1, each(0, -1), -100)) fails :volume_not_positive
}

test "repeats that a history already holds still count, and a refusal gives the latest" {
  var titrant = fresh()
  request = Request.weigh(250_000, 25_000, none)
  for now in 1..=3 {
    expect titrant.push(fresh().decide(request, hour(1), hour(now)))
  }

  expect titrant.log(1, request) fails :repeated_weighing(3)
  expect titrant.log(1, :weigh(250_000, 24_960, -40)) fails :blank_negative
  expect titrant.standardize_with(1, []).screening.kept.size == 3

  // They've been used now.
  _ = titrant.log(1, request)
  expect titrant.warning() is none
}

test "a concentration that can't be held is refused" {
  var titrant = fresh()
  expect titrant.log(1, :weigh(1, Int.max_value(), none)) fails :concentration_out_of_range
  expect titrant.log(1, :weigh(Int.max_value(), 1, none)) fails :concentration_out_of_range
}

test "entries go forward in time, and no further than now" {
  var titrant = fresh()
  _ = titrant.log(5, :weigh(1, 1, none))
  _ = titrant.log(5, :weigh(2, 1, none))
  expect titrant.log(4, :weigh(1, 1, none)) fails :before_latest_entry(_)
  expect titrant.log(1001, :weigh(1, 1, none)) fails :in_future
  _ = titrant.log(1000, :weigh(1, 1, none))
}

// Weighs replicates that have these masses for each 25,000 µL, and standardizes at the same hour.
// Each is larger than the last, so that none repeats another.
fn Titrant.standardize_with(edit self, at_hour: Int, masses: [Int]) -> Standardization {
  for mass in masses {
    portions = @entries.size + 1
    _ = @log(at_hour, :weigh(mass * portions, 25_000 * portions, none))
  }

  :standardized(new) = @log(at_hour, :standardize) else panic("that's what was asked for")
  new
}

test "a standardization is the mean without the outlier" {
  var titrant = fresh()
  new = titrant.standardize_with(1, [250_000, 260_000, 250_250, 250_500])
  expect new.screening.kept.map(replicate => replicate.number) == [1, 3, 4]
  expect titrant.current() == Point { at: hour(1), concentration: 0.1001 }
}

test "each standardization needs three replicates of its own" {
  var titrant = fresh()
  expect titrant.log(1, :standardize) fails :too_few_replicates(0)
  _ = titrant.standardize_with(1, [250_000, 250_000, 250_000])
  expect titrant.standardize_with(2, [500_000, 500_000]) fails :too_few_replicates(2)
  expect titrant.standardize_with(2, [500_000]).concentration == 0.2
}

test "the limit is 2% of the mean of those kept, whatever was dropped or voided" {
  var titrant = fresh()
  _ = titrant.log(1, :weigh(500_000, 25_000, none))
  _ = titrant.log(1, :void(1, "typo"))
  expect titrant.standardize_with(1, [252_500, 25_000, 247_500, 250_000]).concentration == 0.1

  // Those kept are just as far apart, but their mean is a little lower.
  expect titrant.standardize_with(2, [
    252_500, 2_500_000, 247_500, 249_999,
  ]) fails :replicates_disagree(_)
}

test "the limit is on the mean as it's recorded, after rounding" {
  var titrant = fresh()

  // These give 99, 99, 101 and 100 units of the last place, whose mean is 99.75.
  for (mass, volume) in [(99, 1_000_000), (198, 2_000_000), (101, 1_000_000), (100, 1_000_000)] {
    _ = titrant.log(1, :weigh(mass, volume, none))
  }

  expect titrant.standardize_with(1, []).concentration == 0.000001
}

test "two standardizations can't have the same time" {
  var titrant = fresh()
  _ = titrant.standardize_with(1, [1, 1, 1])
  expect titrant.standardize_with(1, [1, 1, 1]) fails :same_time_as_previous
}

test "an assay takes the latest concentration, and needs one" {
  var titrant = fresh()
  expect titrant.log(0, :assay("lot 1", 100, none)) fails :not_standardized
  _ = titrant.standardize_with(1, [250_000, 250_000, 250_000])
  _ = titrant.standardize_with(2, [500_000, 500_000, 500_000])
  expect titrant.log(3, :assay("lot 1", each(0, -1), none)) fails :volume_not_positive
  expect titrant.log(3, :assay("lot 1", 100, none))
    == :assayed(Assay { sample: "lot 1", volume: 100, blanked: none, concentration: 0.2 })
}

test "assays that are alike all stay, even if the clock stands still, and none can be duplicated" {
  var titrant = fresh()
  _ = titrant.standardize_with(1, [250_000, 250_100, 250_200])
  for sample in ["a", "a", "b", "a"] { _ = titrant.log(1, :assay(sample, 100, none)) }
  expect titrant.entries[4..].map(entry => entry.entered - hour(1000)) == [0us, 1us, 0us, 2us]
  for entry in copy titrant.entries { expect not titrant.push(entry) }
}

test "a standardization corrects only the assays since the previous one" {
  var titrant = fresh()
  expect titrant.standardize_with(0, [250_000, 250_000, 250_000]).corrections.is_empty()
  _ = titrant.log(1, :assay("a", 100, none))
  _ = titrant.log(3, :assay("b", 100, none))
  expect titrant.standardize_with(4, [240_000, 240_000, 240_000]).corrections == [
    Correction { assay: 5, concentration: 0.099 },
    Correction { assay: 6, concentration: 0.097 },
  ]

  _ = titrant.log(5, :assay("c", 100, none))
  expect titrant.standardize_with(6, [250_000, 250_000, 250_000]).corrections
    == [Correction { assay: 11, concentration: 0.098 }]
  expect titrant.standardize_with(7, [250_000, 250_000, 250_000]).corrections.is_empty()
}

test "the journal's order places an assay that has a standardization's time" {
  var titrant = fresh()
  _ = titrant.standardize_with(0, [250_000, 250_000, 250_000])
  _ = titrant.log(0, :assay("just after the first", 100, none))
  _ = titrant.log(1, :assay("just before the second", 100, none))
  expect titrant.standardize_with(1, [500_000, 500_000, 500_000]).corrections
    == [Correction { assay: 5, concentration: 0.1 }, Correction { assay: 6, concentration: 0.2 }]

  _ = titrant.log(1, :assay("just after the second", 100, none))
  expect titrant.standardize_with(2, [750_000, 750_000, 750_000]).corrections
    == [Correction { assay: 11, concentration: 0.2 }]
}

test "a voided replicate is left out, and only a waiting one can be voided" {
  var titrant = fresh()
  _ = titrant.log(1, :weigh(25_000, 25_000, none))
  expect titrant.log(1, :void(each(0, 2, Int.min_value()), "typo")) fails :not_waiting(_)
  expect titrant.log(1, :void(1, "typo")) == :voided(1, "typo")
  expect titrant.log(1, :void(1, "typo")) fails :not_waiting(1)
  expect titrant.standardize_with(1, [250_000, 250_000]) fails :too_few_replicates(2)
  expect titrant.standardize_with(1, [250_000]).concentration == 0.1
  expect titrant.log(1, :void(3, "too late")) fails :not_waiting(3)
}
