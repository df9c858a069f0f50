// One titrant's history. It's the only state that's saved, and the parts work out everything else
// from it. Begin with requests.stet, which decides what may come next.
//
// Only this file indexes the list of entries. All other code knows an entry by its number.
pub module

part requests, replicates, blanks, standardizations, withdrawals, warnings
part duplicates, standing, corrections, suspects, soundness

import big { is_rounded_quotient }
import statistics/drift { Point }
import statistics/grubbs { Replicate }
import statistics/titration { Blank, Concentration, Micrograms, Microlitres }
import ./records {
  Assay, Blanked, Correction, Entry, EntryNumber, Event, Label, Standard, Standardization,
  Uncorrected, Weighing, Withdrawal,
}

pub type Titrant {
  pub readonly standard: Standard,
  pub readonly entries: List<Entry> = [],
  ties: Set<Entry> = Set(),  // The earlier entries with the last one's time, to find duplicates.
}
  claim every later in 0..@entries.size {
    every earlier in 0..later { @entries[earlier].at <= @entries[later].at }
  }

  // No entry counts twice.
  claim every later in 0..@entries.size {
    every earlier in 0..later { @entries[earlier] != @entries[later] }
  }

  claim every entry: Entry {
    @ties.has(entry) == any earlier in 0..@entries.size - 1 {
      @entries[earlier] == entry and entry.at == @entries[@entries.size - 1].at
    }
  }

pub fn Titrant.new(take standard: Standard) -> Titrant {
  claim result.has_sound_corrections()

  Titrant { standard }
}

// This is 0 if there are no entries.
pub fn Titrant.latest_number(self) -> EntryNumber { @entries.size }

// The number that a new entry would get, so that `1..next_number()` is every entry's.
pub fn Titrant.next_number(self) -> EntryNumber {
  claim every number: EntryNumber { (@event(number) is not none) == (1 <= number < result) }

  @latest_number() + 1
}

pub fn Titrant.has_entry(self, number: EntryNumber) -> Bool { 1 <= number <= @entries.size }

pub fn Titrant.entry(self, number: EntryNumber) -> read Entry {
  require @has_entry(number)

  @entries[number - 1]
}

// What the entry records, or none if no entry has this number.
pub spec fn Titrant.event(self, number: EntryNumber) -> Event? { @entries.get(number - 1)?.event }

// Returns false if the entry is out of order, or is a duplicate.
internal fn Titrant.push(edit self, take entry: Entry) -> Bool {
  claim result
    == (old @entries).all(earlier => earlier.at <= (old entry).at and earlier != old entry)
  claim @entries == if result { old @entries + [old entry] } else { old @entries }

  if not @can_log_at(entry.at) or @is_duplicate(entry) { return false }
  if @entries.last() is some(last) and last.at == entry.at {
    @ties.add(last)
  } else if not @ties.is_empty() {
    @ties = Set()
  }

  @entries.push(entry)
  true
}

fn Titrant.can_log_at(self, at: Moment) -> Bool {
  @entries.is_empty() or @entries[@entries.size - 1].at <= at
}

// Whether the numbers are in order, and none is there twice.
spec fn is_rising(numbers: [EntryNumber]) -> Bool {
  every later in 0..numbers.size {
    every earlier in 0..later { numbers[earlier] < numbers[later] }
  }
}
