// One titrant's history. It's the only state that's saved, and the parts work out everything else
// from it. Begin with requests.stet, which decides what may come next. Entries are numbered from 1.
pub module

part requests, replicates, blanks, standardizations, withdrawals, warnings
part duplicates, standing, corrections, suspects, soundness

import big { is_rounded_quotient }
import statistics/drift { Point }
import statistics/grubbs { Replicate }
import statistics/titration { Blank, Concentration, Micrograms, Microlitres }
import ./records {
  Assay, Blanked, Correction, Entry, Event, Label, Standard, Standardization, Uncorrected, Weighing,
  Withdrawal,
}

pub type Titrant {
  pub readonly standard: Standard,
  pub readonly entries: List<Entry> = [],
  ties: Set<Entry> = Set(),  // The earlier entries that have the last one's time, to find a repeat.
}
  claim every later in 0..@entries.size {
    every earlier in 0..later { @entries[earlier].at <= @entries[later].at }
  }

  // No entry counts twice.
  claim every later in 0..@entries.size {
    every earlier in 0..later { @entries[earlier] != @entries[later] }
  }

  claim every entry: Entry {
    @ties.has(entry) == any earlier in 0..@entries.size - 1 {
      @entries[earlier] == entry and entry.at == @entries[@entries.size - 1].at
    }
  }

pub fn Titrant.new(take standard: Standard) -> Titrant {
  claim result.has_sound_corrections()

  Titrant { standard }
}

pub fn Titrant.entry(self, number: Int) -> read Entry {
  if not (1 <= number <= @entries.size) { panic("an entry's number comes from its own titrant") }
  @entries[number - 1]
}

// Returns false if the entry is out of order, or is already there.
internal fn Titrant.push(edit self, take entry: Entry) -> Bool {
  claim result
    == (old @entries).all(earlier => earlier.at <= (old entry).at and earlier != old entry)
  claim @entries == if result { old @entries + [old entry] } else { old @entries }

  if not @can_log_at(entry.at) or @has(entry) { return false }
  if @entries.last() is some(last) and last.at == entry.at {
    @ties.add(last)
  } else if not @ties.is_empty() {
    @ties = Set()
  }

  @entries.push(entry)
  true
}

fn Titrant.can_log_at(self, at: Moment) -> Bool {
  @entries.is_empty() or @entries[@entries.size - 1].at <= at
}

// Whether the numbers are in order, and none is there twice.
spec fn is_rising(numbers: [Int]) -> Bool {
  every later in 0..numbers.size {
    every earlier in 0..later { numbers[earlier] < numbers[later] }
  }
}
