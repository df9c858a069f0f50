// What an analyst can ask to record, and the decision to accept or refuse it.
part of titrants

// What an analyst asks to record, before any of it has been checked.
pub type Request =
  | weigh(mass: Int, reading: Int, blank: Int?)
  | standardize
  | assay(sample: Label, reading: Int, blank: Int?)
  | void(replicate: EntryNumber, reason: Label)
  | withdraw(entry: EntryNumber, reason: Label)

pub type Refusal =
  | mass_not_positive
  | volume_not_positive
  | blank_negative
  | blank_not_below_reading
  | concentration_out_of_range
  | repeated_weighing(replicate: EntryNumber)
  | not_waiting(replicate: EntryNumber)
  | not_standing(entry: EntryNumber)
  | too_few_replicates(Int)
  | same_time_as_previous
  | replicates_disagree(kept: List<Replicate>)
  | not_standardized
  | in_future
  | before_latest_entry(at: Moment)

// Whether the request should be accepted.
pub spec fn Titrant.allows(self, request: Request, at: Moment, now: Moment) -> Bool {
  is_timely = at <= now and @entries.all(entry => entry.at <= at)
  is_timely and match request {
    :weigh(mass, reading, blank) => mass > 0
      and 0 <= (blank else 0) < reading
      and titration.is_in_range(mass, reading - (blank else 0), @standard.equivalent_mass)
      and every number in 1..@next_number() {
        not @is_repeated_by(number, mass, reading - (blank else 0), at)
      }
    :void(number, _) => @is_waiting(number)
    :withdraw(number, _) => @is_standing_assay(number) or @is_standing_standardization(number)
    :assay(_, reading, blank) => 0 <= (blank else 0) < reading and @current() is not none
    :standardize => @waiting_replicates().size >= 3
      and (if @current() is some(previous) { previous.at < at })
      and @kept_replicates_agree()
  }
}

// Returns the entry for work that was done at `at`, or fails with the reason to refuse it.
pub fn Titrant.decide(self, request: Request, at: Moment, now: Moment) -> Entry fails Refusal {
  claim succeeds == @allows(request, at, now)
  claim if succeeds {
    result.at == at and @can_log_at(at) and not @entries.has(result)
  }

  claim if succeeds {
    result.entered == now
      or (result.entered > now and @entries.has(Entry { at, entered: now, event: result.event }))
  }

  claim if request is :weigh(mass, reading, blank)
      and (mass <= 0 or reading <= 0 or reading - (blank else 0) <= 0) {
    fails and titration.concentration never called
  }

  claim if succeeds and request is :weigh(mass, reading, blank) {
    result.event is :weighed(weighing)
      and Int(weighing.mass) == mass
      and Int(weighing.volume) == reading - (blank else 0)
      and is_as_typed(weighing.blanked, reading, blank)
      and titration.concentration(weighing.mass, weighing.volume, @standard.equivalent_mass)
        == weighing.concentration
  }

  // One weighing never counts as two replicates.
  claim if succeeds and result.event is :weighed(new) {
    every number in 1..@next_number() {
      if @entry(number).at == result.at {
        not @is_waiting_with(number, Int(new.mass), Int(new.volume))
      }
    }
  }

  claim if succeeds and request is :void(number, reason) { result.event == :voided(number, reason) }

  claim if succeeds and request is :withdraw(number, reason) {
    result.event is :withdrew(withdrawal)
      and withdrawal.entry == number
      and withdrawal.reason == reason
  }

  claim if succeeds and result.event is :withdrew(withdrawal) { @has_right_effects(withdrawal) }

  // An assay has the latest standing standardization's concentration.
  claim if succeeds and request is :assay(sample, reading, blank) {
    result.event is :assayed(assay)
      and assay.sample == sample
      and Int(assay.volume) == reading - (blank else 0)
      and is_as_typed(assay.blanked, reading, blank)
      and assay.concentration == @current()?.concentration
  }

  claim if succeeds and result.event is :weighed(new) { adds_up(new.volume, new.blanked) }
  claim if succeeds and result.event is :assayed(new) { adds_up(new.volume, new.blanked) }

  // A standardization saves Grubbs's test of all the waiting replicates.
  claim if succeeds and request is :standardize {
    result.event is :standardized(new) and new.screening == grubbs.screen(@waiting_replicates())
  }

  // A replicate that was voided, or that an earlier standardization used, never counts.
  claim if succeeds and result.event is :standardized(new) {
    every replicate in new.screening.kept {
      @waiting_replicates().has(replicate) and @is_waiting(replicate.number)
    }
  }

  // A standardization is the mean of the replicates that were kept, and there are three or more.
  claim if succeeds and result.event is :standardized(new) {
    kept = new.screening.kept
    total = kept.sum(replicate => replicate.concentration.units)
    kept.size >= 3 and is_rounded_quotient(new.concentration.units, total, kept.size, :half_even)
  }

  claim if succeeds and result.event is :standardized(new) {
    grubbs.are_within_two_percent(new.screening.kept, new.concentration)
  }

  // So the mean is within 2% of each of them.
  claim if succeeds and result.event is :standardized(new) {
    every replicate in new.screening.kept {
      98 * new.concentration.units
        <= 100 * replicate.concentration.units
        <= 102 * new.concentration.units
    }
  }

  // It corrects the standing assays since the previous standing one, if there is one.
  claim if succeeds and result.event is :standardized(new) { @corrects_since_previous(new, at) }

  // This comes first, so that a weighing that's entered again after later ones is still named.
  if @repeated_by(request, at) is some(number) { fail Refusal.repeated_weighing(number) }
  if at > now { fail Refusal.in_future }
  if not @can_log_at(at) {
    fail Refusal.before_latest_entry(@entry(@latest_number()).at)
  }

  event: Event = match request {
    :weigh(mass, reading, blank) => :weighed(@weigh(mass, reading, blank))
    :void(number, reason) => {
      is_waiting = @waiting_replicates().any(replicate => replicate.number == number)
      if not is_waiting { fail Refusal.not_waiting(number) }
      :voided(number, reason)
    }
    :withdraw(number, reason) => :withdrew(@withdraw(number, reason))
    :standardize => :standardized(@standardize(at))
    :assay(sample, reading, blank) => :assayed(@assay(sample, reading, blank))
  }

  @made_distinct(Entry { at, entered: now, event })
}

fn Titrant.assay(self, sample: Label, reading: Int, blank: Int?) -> Assay {
  (volume, blanked) = subtract_blank(reading, blank)
  current = @current() else fail Refusal.not_standardized
  Assay { sample, volume, blanked, concentration: current.concentration }
}
