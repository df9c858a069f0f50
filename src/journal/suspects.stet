// Which standardization each assay used, so that those which used a withdrawn one can be marked.
part of titrants

// Whether `earlier` was a standing standardization when this entry was logged.
spec fn Titrant.stood_at(self, earlier: EntryNumber, number: EntryNumber) -> Bool {
  earlier < number
    and @event(earlier) is some(:standardized(_))
    and not @is_withdrawn_before(earlier, number)
}

// Whether the assay took its original concentration from `source`.
pub spec fn Titrant.used(self, source: EntryNumber, assay: EntryNumber) -> Bool {
  @stood_at(source, assay) and every later in source + 1..assay { not @stood_at(later, assay) }
}

spec fn Titrant.used_one_of(self, sources: Set<EntryNumber>, assay: EntryNumber) -> Bool {
  any source in 1..assay { @used(source, assay) and sources.has(source) }
}

// Whether these are standardizations before this entry, in order, with each that stood when it was
// logged.
spec fn Titrant.lists_all_that_stood(self, listed: [EntryNumber], number: EntryNumber) -> Bool {
  only_those = every earlier in listed {
    earlier < number and @event(earlier) is some(:standardized(_))
  }

  all_of_them = every earlier in 1..number {
    if @stood_at(earlier, number) { listed.has(earlier) }
  }

  only_those and all_of_them and is_rising(listed)
}

// Returns the assays whose original concentration came from one of these entries.
pub fn Titrant.assays_that_used(self, sources: Set<EntryNumber>) -> Set<EntryNumber> {
  claim every number in 1..@next_number() {
    if @event(number) is some(:assayed(_)) { result.has(number) == @used_one_of(sources, number) }
  }

  // An assay doesn't save which standardization it used, so this follows the history as it stood.
  var standardizations = List<EntryNumber>()
  var withdrawn = Set<EntryNumber>(), assays = Set<EntryNumber>()
  for number in 1..@next_number() {
    invariant every other: EntryNumber {
      withdrawn.has(other) == @is_withdrawn_before(other, number)
    }

    invariant @lists_all_that_stood(standardizations, number)
    invariant every assay in assays { assay < number }
    invariant every assay in 1..number {
      if @event(assay) is some(:assayed(_)) { assays.has(assay) == @used_one_of(sources, assay) }
    }

    match @entry(number).event {
      :standardized(_) => standardizations.push(number)
      :withdrew(withdrawal) => withdrawn.add(withdrawal.entry)
      :assayed(_) => {
        while standardizations.last() is some(latest) and withdrawn.has(latest) {
          invariant @lists_all_that_stood(standardizations, number)

          _ = standardizations.pop()
        }

        prove if standardizations.last() is some(source) { @used(source, number) }
        prove every source in 1..number {
          if @used(source, number) { standardizations.last() == source }
        }

        if standardizations.last() is some(source) and sources.has(source) { assays.add(number) }
      }
      :weighed(_) | :voided(_, _) => {}
    }
  }

  assays
}
