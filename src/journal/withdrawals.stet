// Withdrawing an entry. It stays in the history, and a later entry says that it no longer stands.
part of titrants

// Whether an entry before the position `end` withdraws the one with this number.
pub spec fn Titrant.is_withdrawn(self, number: Int, end: Int) -> Bool {
  any later, entry in @entries {
    later < end and entry.event is :withdrew(withdrawal) and withdrawal.entry == number
  }
}

pub spec fn Titrant.is_standing_assay(self, position: Int) -> Bool {
  0 <= position < @entries.size
    and @entries[position].event is :assayed(_)
    and not @is_withdrawn(position + 1, @entries.size)
}

spec fn Titrant.is_standing_standardization(self, position: Int) -> Bool {
  0 <= position < @entries.size
    and @entries[position].event is :standardized(_)
    and not @is_withdrawn(position + 1, @entries.size)
}

// Whether none stands between these positions.
spec fn Titrant.has_no_standardization(self, start: Int, end: Int) -> Bool {
  every position in start..end { not @is_standing_standardization(position) }
}

// Whether `earlier` is the position of the nearest standing standardization before this one.
spec fn Titrant.is_nearest_before(self, earlier: Int, position: Int) -> Bool {
  earlier < position
    and @is_standing_standardization(earlier)
    and @has_no_standardization(earlier + 1, position)
}

spec fn Titrant.is_nearest_after(self, later: Int, position: Int) -> Bool {
  later > position
    and @is_standing_standardization(later)
    and @has_no_standardization(position + 1, later)
}

// Returns the numbers of the entries that have been withdrawn.
pub fn Titrant.withdrawn(self) -> Set<Int> {
  claim every number: Int { result.has(number) == @is_withdrawn(number, @entries.size) }

  var withdrawn = Set<Int>()
  for entry in @entries {
    if entry.event is :withdrew(withdrawal) { withdrawn.add(withdrawal.entry) }
  }

  withdrawn
}

// Returns the position of the nearest standing standardization before this one.
fn Titrant.standardization_before(self, position: Int) -> Int? {
  require 0 <= position <= @entries.size
  claim if result is some(earlier) {
    @is_nearest_before(earlier, position)
  } else {
    @has_no_standardization(0, position)
  }

  withdrawn = @withdrawn()
  for earlier in reverse 0..position {
    if @entries[earlier].event is :standardized(_) and not withdrawn.has(earlier + 1) {
      return earlier
    }
  }

  none
}

fn Titrant.standardization_after(self, position: Int) -> Int? {
  require 0 <= position < @entries.size
  claim if result is some(later) {
    @is_nearest_after(later, position)
  } else {
    @has_no_standardization(position + 1, @entries.size)
  }

  withdrawn = @withdrawn()
  for later in position + 1..@entries.size {
    if @entries[later].event is :standardized(_) and not withdrawn.has(later + 1) { return later }
  }

  none
}

// Returns the positions of the standing assays between these two, in order.
fn Titrant.standing_assays(self, start: Int, end: Int) -> List<Int> {
  require 0 <= start, end <= @entries.size
  claim every position in result { start <= position < end and @is_standing_assay(position) }
  claim every position in start..end {
    if @is_standing_assay(position) { result.has(position) }
  }

  claim every second in 0..result.size {
    every first in 0..second { result[first] < result[second] }
  }

  withdrawn = @withdrawn()
  var assays = List<Int>()
  for position in start..end {
    if @entries[position].event is :assayed(_) and not withdrawn.has(position + 1) {
      assays.push(position)
    }
  }

  assays
}

// Whether the entry at `earlier` was a standing standardization when the one at `position` was
// logged.
spec fn Titrant.stood_at(self, earlier: Int, position: Int) -> Bool {
  0 <= earlier < min(position, @entries.size)
    and @entries[earlier].event is :standardized(_)
    and not @is_withdrawn(earlier + 1, position)
}

// Whether the assay at `position` took its original concentration from the entry at `source`.
pub spec fn Titrant.used(self, source: Int, position: Int) -> Bool {
  @stood_at(source, position)
    and every later in source + 1..position { not @stood_at(later, position) }
}

spec fn Titrant.used_one_of(self, numbers: Set<Int>, position: Int) -> Bool {
  any source in 0..position { @used(source, position) and numbers.has(source + 1) }
}

// Whether these are numbers of earlier standardizations, in order, with each that stood at
// `position`.
spec fn Titrant.lists_all_that_stood(self, numbers: [Int], position: Int) -> Bool {
  only_those = every number in numbers {
    1 <= number <= min(position, @entries.size) and @entries[number - 1].event is :standardized(_)
  }

  all_of_them = every earlier in 0..position {
    if @stood_at(earlier, position) { numbers.has(earlier + 1) }
  }

  only_those and all_of_them and every second in 0..numbers.size {
    every first in 0..second { numbers[first] < numbers[second] }
  }
}

// Returns the numbers of the assays whose original concentration came from one of these entries.
pub fn Titrant.assays_that_used(self, numbers: Set<Int>) -> Set<Int> {
  claim every position, entry in @entries {
    if entry.event is :assayed(_) { result.has(position + 1) == @used_one_of(numbers, position) }
  }

  // An assay doesn't save which standardization it used, so this follows the history as it stood.
  var standardizations = List<Int>(), withdrawn = Set<Int>(), assays = Set<Int>()
  for position, entry in @entries {
    invariant every number: Int { withdrawn.has(number) == @is_withdrawn(number, position) }
    invariant @lists_all_that_stood(standardizations, position)
    invariant every number in assays { number <= position }
    invariant every assay in 0..position {
      if @entries[assay].event is :assayed(_) {
        assays.has(assay + 1) == @used_one_of(numbers, assay)
      }
    }

    match entry.event {
      :standardized(_) => standardizations.push(position + 1)
      :withdrew(withdrawal) => withdrawn.add(withdrawal.entry)
      :assayed(_) => {
        while standardizations.last() is some(latest) and withdrawn.has(latest) {
          invariant @lists_all_that_stood(standardizations, position)

          _ = standardizations.pop()
        }

        prove if standardizations.last() is some(source) { @used(source - 1, position) }
        prove every source in 0..position {
          if @used(source, position) { standardizations.last() == source + 1 }
        }

        if standardizations.last() is some(source) and numbers.has(source) {
          assays.add(position + 1)
        }
      }
      :weighed(_) | :voided(_, _) => {}
    }
  }

  assays
}

// Whether the entry at this position is an assay that the withdrawal of a standardization affects.
spec fn Titrant.affects(self, withdrawn: Int, position: Int) -> Bool {
  @is_standing_assay(position)
    and @has_no_standardization(withdrawn + 1, position)
    and @has_no_standardization(position + 1, withdrawn)
}

// Whether a withdrawal that's about to be logged does what it should to each assay.
spec fn Titrant.has_right_effects(self, withdrawal: Withdrawal) -> Bool {
  withdrawn = withdrawal.entry - 1
  if @is_standing_assay(withdrawn) {
    return withdrawal.corrections.is_empty() and withdrawal.uncorrected.is_empty()
  }

  if @has_no_standardization(0, withdrawn)
      or @has_no_standardization(withdrawn + 1, @entries.size) {
    return withdrawal.corrections.is_empty() and @uncorrects(withdrawal.uncorrected, withdrawn)
  }

  withdrawal.uncorrected.is_empty() and every earlier in 0..@entries.size {
    every later in 0..@entries.size {
      if @is_nearest_before(earlier, withdrawn) and @is_nearest_after(later, withdrawn) {
        @point(later) is some(next) and @corrects(withdrawal.corrections, earlier, later, next)
      }
    }
  }
}

// Whether each affected assay is listed once and in order, with whether it's now suspect, and
// nothing else is.
spec fn Titrant.uncorrects(self, uncorrected: [Uncorrected], withdrawn: Int) -> Bool {
  only_those = every each in uncorrected {
    @affects(withdrawn, each.assay - 1)
      and each.is_suspect == any source in 0..each.assay - 1 {
        @used(source, each.assay - 1)
          and (source == withdrawn or @is_withdrawn(source + 1, @entries.size))
      }
  }

  all_of_them = every position in 0..@entries.size {
    if @affects(withdrawn, position) { uncorrected.any(each => each.assay == position + 1) }
  }

  only_those and all_of_them and every second in 0..uncorrected.size {
    every first in 0..second { uncorrected[first].assay < uncorrected[second].assay }
  }
}

fn Titrant.withdraw(self, number: Int, reason: Label) -> Withdrawal {
  if not (1 <= number <= @entries.size) or @withdrawn().has(number) {
    fail Refusal.not_standing(number)
  }

  match @entry(number).event {
    :assayed(_) => Withdrawal { entry: number, reason, corrections: [], uncorrected: [] }
    :standardized(_) => @withdraw_standardization(number, reason)
    :weighed(_) | :voided(_, _) | :withdrew(_) => fail Refusal.not_standing(number)
  }
}

fn Titrant.withdraw_standardization(self, number: Int, reason: Label) -> Withdrawal {
  require 1 <= number <= @entries.size

  before = @standardization_before(number - 1)
  after = @standardization_after(number - 1)
  if before is some(earlier) and after is some(later) {
    next = @found_at(later)
    if @entries[earlier].at == next.at { panic("no two standing standardizations share a time") }
    corrections = @corrections(earlier, later, next)
    return Withdrawal { entry: number, reason, corrections, uncorrected: [] }
  }

  suspects = @assays_that_used(@withdrawn().union(Set.of([number])))
  affected = @standing_assays(before else 0, after else @entries.size)
  uncorrected = affected.map(position => Uncorrected {
    assay: position + 1,
    is_suspect: suspects.has(position + 1),
  })

  Withdrawal { entry: number, reason, corrections: [], uncorrected }
}
