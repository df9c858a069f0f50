// Every titrant in the journal. Applying the saved records in order rebuilds it.
pub module

import ./records { Label, Record, Standard }
import ./titrants { Request, Titrant }

pub type Journal { pub readonly titrants: Map<Label, Titrant> = Map() }

pub type NameError = taken(Text) | unknown(Text)

pub fn Journal.new() -> Journal { Journal {} }

pub fn Journal.titrant(self, name: Label) -> read Titrant fails NameError {
  @titrants.get(name) else fail NameError.unknown(name)
}

// Returns the record that adds a titrant.
pub fn Journal.add(self, name: Label, standard: Standard) -> Record fails NameError {
  if @titrants.has(name) { fail NameError.taken(name) }
  :added(name, standard)
}

// Returns the record that logs a request against a titrant.
pub fn Journal.log(self, name: Label, request: Request, at: Moment, now: Moment) -> Record
    fails NameError | titrants.Refusal {
  :logged(name, @titrant(name).decide(request, at, now))
}

// Returns false if the record can't follow those before it.
pub fn Journal.apply(edit self, take record: Record) -> Bool {
  // No record erases or changes anything that's already in the journal.
  claim every name, was in old @titrants {
    @titrants.get(name) is some(now)
      and now.standard == was.standard
      and now.entries.size >= was.entries.size
      and now.entries[..was.entries.size] == was.entries
  }

  // An entry that's accepted goes at the end of its titrant's history.
  claim if result and old record is :logged(name, entry) {
    @titrants.get(name) is some(now) and now.entries.last() == entry
  }

  match take record {
    :added(name, standard) => {
      if @titrants.has(name) { return false }
      @titrants[name] = Titrant(standard)
      true
    }
    :logged(name, entry) => {
      edit titrant = @titrants.get(name) else return false
      titrant.push(entry)
    }
  }
}
