// Every titrant in the journal. Applying the saved records in order rebuilds it.
pub module

import unicode
import ./records { Label, Record, Standard }
import ./titrants { Request, Titrant }

pub type Journal { pub readonly titrants: Map<Label, Titrant> = Map() }

pub type NameError = taken(Text) | looks_like(existing: Text) | unknown(Text)

pub fn Journal.new() -> Journal { Journal {} }

pub fn Journal.titrant(self, name: Label) -> read Titrant fails NameError {
  claim succeeds == @titrants.has(name)
  claim if succeeds { @titrants.get(name) == result }

  @titrants.get(name) else fail NameError.unknown(name)
}

// Returns the record that adds a titrant.
pub fn Journal.add(self, name: Label, standard: Standard) -> Record fails NameError {
  claim fails == any existing, _ in @titrants { appearance(existing) == appearance(name) }
  claim if succeeds { result == :added(name, standard) and @accepts(result) }

  if @titrants.has(name) { fail NameError.taken(name) }

  wanted = appearance(name)
  for existing, _ in @titrants {
    if appearance(existing) == wanted { fail NameError.looks_like(existing) }
  }

  :added(name, standard)
}

// Returns a key that leaves out case, spaces at either end, invisible characters and how accents
// are encoded. Only `add` compares these, since an older journal may have several names with one
// key.
fn appearance(name: Str) -> Text {
  // These go first, since one could hide a space at the end, or part a letter from its accent.
  var visible = ""
  for char in name.chars {
    if not unicode.is_default_ignorable(char) { visible.push_char(char) }
  }

  unicode.name_key(visible)
}

// Returns the record that logs a request against a titrant.
pub fn Journal.log(self, name: Label, request: Request, at: Moment, now: Moment) -> Record
    fails NameError | titrants.Refusal {
  claim succeeds == (@titrants.get(name) is some(titrant) and titrant.allows(request, at, now))
  claim if succeeds {
    @titrants.get(name) is some(titrant)
      and result == :logged(name, titrant.decide(request, at, now))
  }

  claim if succeeds { @accepts(result) }

  :logged(name, @titrant(name).decide(request, at, now))
}

// Whether the record can follow those before it.
pub spec fn Journal.accepts(self, record: Record) -> Bool {
  match record {
    :added(name, _) => not @titrants.has(name)
    :logged(name, entry) => @titrants.get(name) is some(titrant)
      and titrant.entries.all(each => each.at <= entry.at and each != entry)
  }
}

spec fn titrant_of(record: Record) -> Label {
  match record {
    :added(name, _) | :logged(name, _) => name
  }
}

// Returns false if the record can't follow those before it.
pub fn Journal.apply(edit self, take record: Record) -> Bool {
  // No record erases or changes anything that's already in the journal.
  claim every name, was in old @titrants {
    @titrants.get(name) is some(now)
      and now.standard == was.standard
      and now.entries.size >= was.entries.size
      and now.entries[..was.entries.size] == was.entries
  }

  claim result == (old self).accepts(old record)
  claim if not result { @titrants == old @titrants }

  // An entry that's accepted goes at the end of its titrant's history, once.
  claim if result and old record is :logged(name, entry) {
    (old @titrants).get(name) is some(was)
      and @titrants.get(name) is some(now)
      and now.entries == was.entries + [entry]
  }

  claim if result and old record is :added(name, standard) {
    @titrants.get(name) is some(now) and now.standard == standard and now.entries.is_empty()
  }

  // A record for one titrant neither makes nor changes another.
  claim every other: Label {
    other == titrant_of(old record) or @titrants.get(other) == (old @titrants).get(other)
  }

  match take record {
    :added(name, standard) => {
      if @titrants.has(name) { return false }
      @titrants[name] = Titrant(standard)
      true
    }
    :logged(name, entry) => {
      edit titrant = @titrants.get(name) else return false
      titrant.push(entry)
    }
  }
}
