// One titrant's history, and the rules that decide what may come next in it. The history is the
// only state, and everything else is worked out from it. Entries are numbered from 1.
pub module

import statistics/titration { Micrograms, Microlitres }
import ./records { Entry, Event, Standard, Weighing }

pub type Titrant { pub readonly standard: Standard, pub readonly entries: List<Entry> = [] }
  claim every later in 0..@entries.size {
    every earlier in 0..later { @entries[earlier].at <= @entries[later].at }
  }

// What an analyst asks to record, before any of it has been checked.
pub type Request = weigh(mass: Int, volume: Int)

pub type Refusal =
  | mass_not_positive
  | volume_not_positive
  | concentration_out_of_range
  | in_future
  | before_latest_entry(at: Moment)

pub fn Titrant.new(take standard: Standard) -> Titrant { Titrant { standard } }

// Returns false if the entry is out of order.
internal fn Titrant.push(edit self, take entry: Entry) -> Bool {
  claim @entries == if result { old @entries + [old entry] } else { old @entries }

  if not @can_log_at(entry.at) { return false }
  @entries.push(entry)
  true
}

fn Titrant.can_log_at(self, at: Moment) -> Bool {
  @entries.is_empty() or @entries[@entries.size - 1].at <= at
}

// Returns the entry for work that was done at `at`, or fails with the reason to refuse it.
pub fn Titrant.decide(self, request: Request, at: Moment, now: Moment) -> Entry fails Refusal {
  claim if succeeds {
    result.at == at and result.entered == now and @can_log_at(at)
  }

  claim if request is :weigh(mass, volume) and (mass <= 0 or volume <= 0) {
    fails and titration.concentration never called
  }

  if at > now { fail Refusal.in_future }
  if not @can_log_at(at) {
    fail Refusal.before_latest_entry(@entries[@entries.size - 1].at)
  }

  event: Event = match request {
    :weigh(mass, volume) => :weighed(@weigh(mass, volume))
  }

  Entry { at, entered: now, event }
}

fn Titrant.weigh(self, micrograms: Int, microlitres: Int) -> Weighing {
  claim if succeeds {
    Int(result.mass) == micrograms and Int(result.volume) == microlitres
  }

  mass = Micrograms.of(micrograms) else fail Refusal.mass_not_positive
  volume = Microlitres.of(microlitres) else fail Refusal.volume_not_positive
  concentration = titration.concentration(mass, volume, @standard.equivalent_mass)
    else fail Refusal.concentration_out_of_range
  Weighing { mass, volume, concentration }
}
