// One titrant's history, and the rules that decide what may come next in it. The history is the
// only state that's saved, and everything else is worked out from it. Entries are numbered from 1.
pub module

part standing, corrections, suspects, withdrawals, warnings, soundness

import big { is_rounded_quotient }
import statistics/drift { Point }
import statistics/grubbs { Replicate }
import statistics/titration { Blank, Concentration, Micrograms, Microlitres }
import ./records {
  Assay, Blanked, Correction, Entry, Event, Label, Standard, Standardization, Uncorrected, Weighing,
  Withdrawal,
}

pub type Titrant {
  pub readonly standard: Standard,
  pub readonly entries: List<Entry> = [],
  ties: Set<Entry> = Set(),  // The earlier entries that have the last one's time, to find a repeat.
}
  claim every later in 0..@entries.size {
    every earlier in 0..later { @entries[earlier].at <= @entries[later].at }
  }

  // No entry counts twice.
  claim every later in 0..@entries.size {
    every earlier in 0..later { @entries[earlier] != @entries[later] }
  }

  claim every entry: Entry {
    @ties.has(entry) == any earlier in 0..@entries.size - 1 {
      @entries[earlier] == entry and entry.at == @entries[@entries.size - 1].at
    }
  }

// What an analyst asks to record, before any of it has been checked.
pub type Request =
  | weigh(mass: Int, reading: Int, blank: Int?)
  | standardize
  | assay(sample: Label, reading: Int, blank: Int?)
  | void(replicate: Int, reason: Label)
  | withdraw(entry: Int, reason: Label)

pub type Refusal =
  | mass_not_positive
  | volume_not_positive
  | blank_negative
  | blank_not_below_reading
  | concentration_out_of_range
  | repeated(replicate: Int)
  | not_waiting(replicate: Int)
  | not_standing(entry: Int)
  | too_few_replicates(Int)
  | same_time_as_previous
  | replicates_disagree(kept: List<Replicate>)
  | not_standardized
  | in_future
  | before_latest_entry(at: Moment)

pub fn Titrant.new(take standard: Standard) -> Titrant {
  claim result.has_sound_corrections()

  Titrant { standard }
}

pub fn Titrant.entry(self, number: Int) -> read Entry {
  if not (1 <= number <= @entries.size) { panic("an entry's number comes from its own titrant") }
  @entries[number - 1]
}

// Returns false if the entry is out of order, or is already there.
internal fn Titrant.push(edit self, take entry: Entry) -> Bool {
  claim result
    == (old @entries).all(earlier => earlier.at <= (old entry).at and earlier != old entry)
  claim @entries == if result { old @entries + [old entry] } else { old @entries }

  if not @can_log_at(entry.at) or @has(entry) { return false }
  if @entries.last() is some(last) and last.at == entry.at {
    @ties.add(last)
  } else if not @ties.is_empty() {
    @ties = Set()
  }

  @entries.push(entry)
  true
}

fn Titrant.has(self, entry: Entry) -> Bool {
  require @can_log_at(entry.at)
  claim result == @entries.has(entry)

  last = @entries.last() else return false
  last.at == entry.at and (last == entry or @ties.has(entry))
}

// Two entries that are alike differ in when they were entered, and that's what tells them from a
// repeated record. If the clock gave both the same microsecond, this moves the new one to the next.
fn Titrant.made_distinct(self, take entry: Entry) -> Entry {
  require @can_log_at(entry.at)
  claim not @entries.has(result)
  claim result.at == (old entry).at and result.event == (old entry).event
  claim result.entered >= (old entry).entered
  claim if not @entries.has(old entry) { result.entered == (old entry).entered }

  var distinct = entry
  while @has(distinct) { distinct.entered += 1us }
  distinct
}

fn Titrant.can_log_at(self, at: Moment) -> Bool {
  @entries.is_empty() or @entries[@entries.size - 1].at <= at
}

// Whether the entry at this position came after the latest standardization, if there is one. A
// withdrawn one counts here, since its replicates stay used.
spec fn Titrant.is_recent(self, position: Int) -> Bool {
  0 <= position < @entries.size
    and every later in position..@entries.size { @entries[later].event is not :standardized(_) }
}

// Returns the position that follows the latest standardization, or 0 if there's none.
fn Titrant.first_recent(self) -> Int {
  claim every position in 0..@entries.size { @is_recent(position) == (position >= result) }

  latest = @entries.find_last_where(entry => entry.event is :standardized(_)) else return 0
  latest + 1
}

// Whether an entry between the one with this number and the position `end` voids it.
spec fn Titrant.is_voided(self, number: Int, end: Int) -> Bool {
  any later, entry in @entries {
    number <= later < end and entry.event is :voided(voided, _) and voided == number
  }
}

// Whether this is the number of a replicate that hasn't been used or voided.
spec fn Titrant.is_waiting(self, number: Int) -> Bool {
  @is_recent(number - 1)
    and @entries[number - 1].event is :weighed(_)
    and not @is_voided(number, @entries.size)
}

// Whether this is the number of a waiting replicate with this mass and net volume.
spec fn Titrant.is_waiting_with(self, number: Int, mass: Int, volume: Int) -> Bool {
  @is_waiting(number)
    and @entries[number - 1].event is :weighed(weighing)
    and Int(weighing.mass) == mass
    and Int(weighing.volume) == volume
}

// Returns the replicates that the next standardization will use.
pub fn Titrant.waiting_replicates(self) -> List<Replicate> {
  claim every replicate in result {
    @is_waiting(replicate.number)
      and @entries[replicate.number - 1].event is :weighed(weighing)
      and replicate.concentration == weighing.concentration
  }

  // None is left out.
  claim every number in 1..=@entries.size {
    if @is_waiting(number) { result.any(replicate => replicate.number == number) }
  }

  // They're in the order that they were weighed, so none counts twice.
  claim every later in 0..result.size {
    every earlier in 0..later { result[earlier].number < result[later].number }
  }

  var waiting = List<Replicate>()
  for position in @first_recent()..@entries.size {
    invariant every replicate in waiting {
      replicate.number <= position
        and @is_recent(replicate.number - 1)
        and @entries[replicate.number - 1].event is :weighed(weighing)
        and replicate.concentration == weighing.concentration
        and not @is_voided(replicate.number, position)
    }

    invariant every number in 1..=position {
      if @is_waiting(number) { waiting.any(replicate => replicate.number == number) }
    }

    invariant every later in 0..waiting.size {
      every earlier in 0..later { waiting[earlier].number < waiting[later].number }
    }

    match @entries[position].event {
      :weighed(weighing) =>
        waiting.push(Replicate { number: position + 1, concentration: weighing.concentration })
      :voided(number, _) => waiting.retain(replicate => replicate.number != number)
      :standardized(_) | :assayed(_) | :withdrew(_) => {}
    }
  }

  waiting
}

// Returns the numbers of the waiting replicates that have this mass and net volume, in order.
fn Titrant.waiting_with(self, mass: Int, volume: Int) -> List<Int> {
  claim every number in result { @is_waiting_with(number, mass, volume) }
  claim every number in 1..=@entries.size {
    if @is_waiting_with(number, mass, volume) { result.has(number) }
  }

  claim every later in 0..result.size {
    every earlier in 0..later { result[earlier] < result[later] }
  }

  @waiting_replicates().map(replicate => replicate.number).filter(number => {
    @entry(number).event is :weighed(weighing)
      and Int(weighing.mass) == mass
      and Int(weighing.volume) == volume
  })
}

spec fn Titrant.is_repeated_by(self, number: Int, mass: Int, volume: Int, at: Moment) -> Bool {
  @is_waiting_with(number, mass, volume) and @entries[number - 1].at == at
}

// Returns the number of a waiting replicate that the request would enter again.
fn Titrant.repeated_by(self, request: Request, at: Moment) -> Int? {
  claim if request is :weigh(mass, reading, blank) and 0 <= (blank else 0) < reading {
    if result is some(number) {
      @is_repeated_by(number, mass, reading - (blank else 0), at)
    } else {
      every number in 1..=@entries.size {
        not @is_repeated_by(number, mass, reading - (blank else 0), at)
      }
    }
  } else {
    result is none
  }

  :weigh(mass, reading, blank) = request else return none
  (volume, _) = subtract_blank(reading, blank) catch _ { return none }
  @waiting_with(mass, Int(volume)).last_where(number => @entry(number).at == at)
}

// Whether the request should be accepted.
pub spec fn Titrant.allows(self, request: Request, at: Moment, now: Moment) -> Bool {
  is_timely = at <= now and @entries.all(entry => entry.at <= at)
  is_timely and match request {
    :weigh(mass, reading, blank) => mass > 0
      and 0 <= (blank else 0) < reading
      and titration.is_in_range(mass, reading - (blank else 0), @standard.equivalent_mass)
      and every number in 1..=@entries.size {
        not @is_repeated_by(number, mass, reading - (blank else 0), at)
      }
    :void(number, _) => @is_waiting(number)
    :withdraw(number, _) =>
      @is_standing_assay(number - 1) or @is_standing_standardization(number - 1)
    :assay(_, reading, blank) => 0 <= (blank else 0) < reading and @current() is not none
    :standardize => @waiting_replicates().size >= 3
      and (if @current() is some(previous) { previous.at < at })
      and @kept_replicates_agree()
  }
}

spec fn Titrant.kept_replicates_agree(self) -> Bool {
  require @waiting_replicates().size >= 3

  kept = grubbs.screen(@waiting_replicates()).kept
  grubbs.are_within_two_percent(kept, titration.mean(kept.map(each => each.concentration)))
}

// Whether the reading and the blank are saved as they were typed, and just if a blank was.
spec fn is_as_typed(blanked: Blanked?, reading: Int, blank: Int?) -> Bool {
  saved = blanked else return blank is none
  Int(saved.reading) == reading and blank == Int(saved.blank)
}

// Whether an auditor who checks an entry's figures finds that they add up, and that the blank
// neither added titrant nor took all of it.
spec fn adds_up(net: Microlitres, blanked: Blanked?) -> Bool {
  if blanked is some(saved) {
    Int(net) + Int(saved.blank) == Int(saved.reading) and 0 < Int(net) <= Int(saved.reading)
  }
}

// Returns the entry for work that was done at `at`, or fails with the reason to refuse it.
pub fn Titrant.decide(self, request: Request, at: Moment, now: Moment) -> Entry fails Refusal {
  claim succeeds == @allows(request, at, now)
  claim if succeeds {
    result.at == at and @can_log_at(at) and not @entries.has(result)
  }

  claim if succeeds {
    result.entered == now
      or (result.entered > now and @entries.has(Entry { at, entered: now, event: result.event }))
  }

  claim if request is :weigh(mass, reading, blank)
      and (mass <= 0 or reading <= 0 or reading - (blank else 0) <= 0) {
    fails and titration.concentration never called
  }

  claim if succeeds and request is :weigh(mass, reading, blank) {
    result.event is :weighed(weighing)
      and Int(weighing.mass) == mass
      and Int(weighing.volume) == reading - (blank else 0)
      and is_as_typed(weighing.blanked, reading, blank)
      and titration.concentration(weighing.mass, weighing.volume, @standard.equivalent_mass)
        == weighing.concentration
  }

  // One weighing never counts as two replicates.
  claim if succeeds and result.event is :weighed(new) {
    every position, entry in @entries {
      if entry.at == result.at {
        not @is_waiting_with(position + 1, Int(new.mass), Int(new.volume))
      }
    }
  }

  claim if succeeds and request is :void(number, reason) { result.event == :voided(number, reason) }

  claim if succeeds and request is :withdraw(number, reason) {
    result.event is :withdrew(withdrawal)
      and withdrawal.entry == number
      and withdrawal.reason == reason
  }

  claim if succeeds and result.event is :withdrew(withdrawal) { @has_right_effects(withdrawal) }

  // An assay has the latest standing standardization's concentration.
  claim if succeeds and request is :assay(sample, reading, blank) {
    result.event is :assayed(assay)
      and assay.sample == sample
      and Int(assay.volume) == reading - (blank else 0)
      and is_as_typed(assay.blanked, reading, blank)
      and assay.concentration == @current()?.concentration
  }

  claim if succeeds and result.event is :weighed(new) { adds_up(new.volume, new.blanked) }
  claim if succeeds and result.event is :assayed(new) { adds_up(new.volume, new.blanked) }

  // A standardization saves Grubbs's test of all the waiting replicates.
  claim if succeeds and request is :standardize {
    result.event is :standardized(new) and new.screening == grubbs.screen(@waiting_replicates())
  }

  // A replicate that was voided, or that an earlier standardization used, never counts.
  claim if succeeds and result.event is :standardized(new) {
    every replicate in new.screening.kept {
      @waiting_replicates().has(replicate) and @is_waiting(replicate.number)
    }
  }

  // A standardization is the mean of the replicates that were kept, and there are three or more.
  claim if succeeds and result.event is :standardized(new) {
    kept = new.screening.kept
    total = kept.sum(replicate => replicate.concentration.units)
    kept.size >= 3 and is_rounded_quotient(new.concentration.units, total, kept.size, :half_even)
  }

  claim if succeeds and result.event is :standardized(new) {
    grubbs.are_within_two_percent(new.screening.kept, new.concentration)
  }

  // It corrects the standing assays since the previous standing one, if there is one.
  claim if succeeds and result.event is :standardized(new) { @corrects_since_previous(new, at) }

  // This comes first, so that a weighing that's entered again after later ones is still named.
  if @repeated_by(request, at) is some(number) { fail Refusal.repeated(number) }
  if at > now { fail Refusal.in_future }
  if not @can_log_at(at) {
    fail Refusal.before_latest_entry(@entries[@entries.size - 1].at)
  }

  event: Event = match request {
    :weigh(mass, reading, blank) => :weighed(@weigh(mass, reading, blank))
    :void(number, reason) => {
      is_waiting = @waiting_replicates().any(replicate => replicate.number == number)
      if not is_waiting { fail Refusal.not_waiting(number) }
      :voided(number, reason)
    }
    :withdraw(number, reason) => :withdrew(@withdraw(number, reason))
    :standardize => :standardized(@standardize(at))
    :assay(sample, reading, blank) => :assayed(@assay(sample, reading, blank))
  }

  @made_distinct(Entry { at, entered: now, event })
}

// Returns the net volume, and what it came from if a blank was run.
fn subtract_blank(typed_reading: Int, typed_blank: Int?) -> (Microlitres, Blanked?) {
  reading = Microlitres.of(typed_reading) else fail Refusal.volume_not_positive
  blank = Blank.of(typed_blank else return (reading, none)) else fail Refusal.blank_negative
  net = titration.net_volume(reading, blank) else fail Refusal.blank_not_below_reading
  (net, Blanked { reading, blank })
}

fn Titrant.weigh(self, micrograms: Int, reading: Int, blank: Int?) -> Weighing {
  claim if succeeds {
    Int(result.mass) == micrograms and Int(result.volume) == reading - (blank else 0)
  }

  mass = Micrograms.of(micrograms) else fail Refusal.mass_not_positive
  (volume, blanked) = subtract_blank(reading, blank)
  concentration = titration.concentration(mass, volume, @standard.equivalent_mass)
    else fail Refusal.concentration_out_of_range
  Weighing { mass, volume, blanked, concentration }
}

fn Titrant.standardize(self, at: Moment) -> Standardization {
  require @can_log_at(at)

  waiting = @waiting_replicates()
  if waiting.size < grubbs.min_replicates { fail Refusal.too_few_replicates(waiting.size) }

  // There would be no span to interpolate over.
  if @current()?.at == at { fail Refusal.same_time_as_previous }

  screening = grubbs.screen(waiting)
  concentration = titration.mean(screening.kept.map(replicate => replicate.concentration))
  if not grubbs.agree(screening.kept, concentration) {
    fail Refusal.replicates_disagree(screening.kept)
  }

  earlier = @standardization_before(@entries.size)
    else return Standardization { concentration, screening, corrections: [] }
  corrections = @corrections(earlier, @entries.size, Point { at, concentration })
  Standardization { concentration, screening, corrections }
}

spec fn Titrant.corrects_since_previous(self, new: Standardization, at: Moment) -> Bool {
  if @has_no_standardization(0, @entries.size) { return new.corrections.is_empty() }
  every earlier in 0..@entries.size {
    if @is_nearest_before(earlier, @entries.size) {
      @corrects(new.corrections, earlier, @entries.size, Point {
        at,
        concentration: new.concentration,
      })
    }
  }
}

fn Titrant.assay(self, sample: Label, reading: Int, blank: Int?) -> Assay {
  (volume, blanked) = subtract_blank(reading, blank)
  current = @current() else fail Refusal.not_standardized
  Assay { sample, volume, blanked, concentration: current.concentration }
}
