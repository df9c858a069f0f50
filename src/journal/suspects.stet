// Which standardization each assay used, so that those which used a withdrawn one can be marked.
part of titrants

// Whether the entry at `earlier` was a standing standardization when the one at `position` was
// logged.
spec fn Titrant.stood_at(self, earlier: Int, position: Int) -> Bool {
  0 <= earlier < min(position, @entries.size)
    and @entries[earlier].event is :standardized(_)
    and not @is_withdrawn(earlier + 1, position)
}

// Whether the assay at `position` took its original concentration from the entry at `source`.
pub spec fn Titrant.used(self, source: Int, position: Int) -> Bool {
  @stood_at(source, position)
    and every later in source + 1..position { not @stood_at(later, position) }
}

spec fn Titrant.used_one_of(self, numbers: Set<Int>, position: Int) -> Bool {
  any source in 0..position { @used(source, position) and numbers.has(source + 1) }
}

// Whether these are numbers of earlier standardizations, in order, with each that stood at
// `position`.
spec fn Titrant.lists_all_that_stood(self, numbers: [Int], position: Int) -> Bool {
  only_those = every number in numbers {
    1 <= number <= min(position, @entries.size) and @entries[number - 1].event is :standardized(_)
  }

  all_of_them = every earlier in 0..position {
    if @stood_at(earlier, position) { numbers.has(earlier + 1) }
  }

  only_those and all_of_them and is_rising(numbers)
}

// Returns the numbers of the assays whose original concentration came from one of these entries.
pub fn Titrant.assays_that_used(self, numbers: Set<Int>) -> Set<Int> {
  claim every position, entry in @entries {
    if entry.event is :assayed(_) { result.has(position + 1) == @used_one_of(numbers, position) }
  }

  // An assay doesn't save which standardization it used, so this follows the history as it stood.
  var standardizations = List<Int>(), withdrawn = Set<Int>(), assays = Set<Int>()
  for position, entry in @entries {
    invariant every number: Int { withdrawn.has(number) == @is_withdrawn(number, position) }
    invariant @lists_all_that_stood(standardizations, position)
    invariant every number in assays { number <= position }
    invariant every assay in 0..position {
      if @entries[assay].event is :assayed(_) {
        assays.has(assay + 1) == @used_one_of(numbers, assay)
      }
    }

    match entry.event {
      :standardized(_) => standardizations.push(position + 1)
      :withdrew(withdrawal) => withdrawn.add(withdrawal.entry)
      :assayed(_) => {
        while standardizations.last() is some(latest) and withdrawn.has(latest) {
          invariant @lists_all_that_stood(standardizations, position)

          _ = standardizations.pop()
        }

        prove if standardizations.last() is some(source) { @used(source - 1, position) }
        prove every source in 0..position {
          if @used(source, position) { standardizations.last() == source + 1 }
        }

        if standardizations.last() is some(source) and numbers.has(source) {
          assays.add(position + 1)
        }
      }
      :weighed(_) | :voided(_, _) => {}
    }
  }

  assays
}
