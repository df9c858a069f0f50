// Withdrawing an entry. It stays in the history, and a later entry says that it no longer stands.
part of titrants

fn Titrant.withdraw(self, number: Int, reason: Label) -> Withdrawal {
  if not (1 <= number <= @entries.size) or @withdrawn().has(number) {
    fail Refusal.not_standing(number)
  }

  match @entry(number).event {
    :assayed(_) => Withdrawal { entry: number, reason, corrections: [], uncorrected: [] }
    :standardized(_) => @withdraw_standardization(number, reason)
    :weighed(_) | :voided(_, _) | :withdrew(_) => fail Refusal.not_standing(number)
  }
}

fn Titrant.withdraw_standardization(self, number: Int, reason: Label) -> Withdrawal {
  require 1 <= number <= @entries.size

  before = @standardization_before(number - 1)
  after = @standardization_after(number - 1)
  if before is some(earlier) and after is some(later) {
    next = @found_at(later)
    if @entries[earlier].at == next.at { panic("no two standing standardizations share a time") }
    corrections = @corrections(earlier, later, next)
    return Withdrawal { entry: number, reason, corrections, uncorrected: [] }
  }

  suspects = @assays_that_used(@withdrawn().union(Set.of([number])))
  affected = @standing_assays(before else 0, after else @entries.size)
  uncorrected = affected.map(position => Uncorrected {
    assay: position + 1,
    is_suspect: suspects.has(position + 1),
  })

  Withdrawal { entry: number, reason, corrections: [], uncorrected }
}

// Whether the entry at this position is an assay that the withdrawal of a standardization affects.
spec fn Titrant.affects(self, withdrawn: Int, position: Int) -> Bool {
  @is_standing_assay(position)
    and @has_no_standardization(withdrawn + 1, position)
    and @has_no_standardization(position + 1, withdrawn)
}

// Whether a withdrawal that's about to be logged does what it should to each assay.
spec fn Titrant.has_right_effects(self, withdrawal: Withdrawal) -> Bool {
  withdrawn = withdrawal.entry - 1
  if @is_standing_assay(withdrawn) {
    return withdrawal.corrections.is_empty() and withdrawal.uncorrected.is_empty()
  }

  if @has_no_standardization(0, withdrawn)
      or @has_no_standardization(withdrawn + 1, @entries.size) {
    return withdrawal.corrections.is_empty() and @uncorrects(withdrawal.uncorrected, withdrawn)
  }

  withdrawal.uncorrected.is_empty() and every earlier in 0..@entries.size {
    every later in 0..@entries.size {
      if @is_nearest_before(earlier, withdrawn) and @is_nearest_after(later, withdrawn) {
        @point(later) is some(next) and @corrects(withdrawal.corrections, earlier, later, next)
      }
    }
  }
}

// Whether each affected assay is listed once and in order, with whether it's now suspect, and
// nothing else is.
spec fn Titrant.uncorrects(self, uncorrected: [Uncorrected], withdrawn: Int) -> Bool {
  only_those = every each in uncorrected {
    @affects(withdrawn, each.assay - 1)
      and each.is_suspect == any source in 0..each.assay - 1 {
        @used(source, each.assay - 1)
          and (source == withdrawn or @is_withdrawn(source + 1, @entries.size))
      }
  }

  all_of_them = every position in 0..@entries.size {
    if @affects(withdrawn, position) { uncorrected.any(each => each.assay == position + 1) }
  }

  only_those and all_of_them and is_rising(uncorrected.map(each => each.assay))
}
