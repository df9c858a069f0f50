// Withdrawing an entry. It stays in the history, and a later entry says that it no longer stands.
part of titrants

fn Titrant.withdraw(self, number: EntryNumber, reason: Label) -> Withdrawal {
  if not @has_entry(number) or @withdrawn().has(number) { fail Refusal.not_standing(number) }

  match @entry(number).event {
    :assayed(_) => Withdrawal { entry: number, reason, corrections: [], uncorrected: [] }
    :standardized(_) => @withdraw_standardization(number, reason)
    :weighed(_) | :voided(_, _) | :withdrew(_) => fail Refusal.not_standing(number)
  }
}

fn Titrant.withdraw_standardization(self, number: EntryNumber, reason: Label) -> Withdrawal {
  require @has_entry(number)

  before = @standing_standardization_before(number)
  after = @standing_standardization_after(number)
  if before is some(earlier) and after is some(later) {
    next = @found_by(later)
    if @entry(earlier).at == next.at { panic("no two standing standardizations share a time") }
    corrections = @corrections(earlier, later, next)
    return Withdrawal { entry: number, reason, corrections, uncorrected: [] }
  }

  suspects = @assays_that_used(@withdrawn().union(Set.of([number])))
  affected = @standing_assays_between(before else 0, after else @next_number())
  uncorrected = affected.map(assay => Uncorrected { assay, is_suspect: suspects.has(assay) })
  Withdrawal { entry: number, reason, corrections: [], uncorrected }
}

// Whether withdrawing the standardization affects the assay, which may be on either side of it.
spec fn Titrant.affects(self, standardization: EntryNumber, assay: EntryNumber) -> Bool {
  @is_standing_assay(assay)
    and @no_standardization_stands_between(standardization, assay)
    and @no_standardization_stands_between(assay, standardization)
}

// Whether a withdrawal that's about to be logged does what it should to each assay.
spec fn Titrant.has_right_effects(self, withdrawal: Withdrawal) -> Bool {
  number = withdrawal.entry
  if @is_standing_assay(number) {
    return withdrawal.corrections.is_empty() and withdrawal.uncorrected.is_empty()
  }

  if @no_standardization_stands_before(number) or @no_standardization_stands_after(number) {
    return withdrawal.corrections.is_empty() and @uncorrects(withdrawal.uncorrected, number)
  }

  withdrawal.uncorrected.is_empty() and every earlier in 1..@next_number() {
    every later in 1..@next_number() {
      if @is_nearest_standing_before(earlier, number)
          and @is_nearest_standing_after(later, number) {
        @point(later) is some(next) and @corrects(withdrawal.corrections, earlier, later, next)
      }
    }
  }
}

// Whether each assay that withdrawing the standardization affects is listed once and in order, with
// whether it's now suspect, and nothing else is.
spec fn Titrant.uncorrects(self, uncorrected: [Uncorrected], standardization: EntryNumber) -> Bool {
  only_those = every each in uncorrected {
    @affects(standardization, each.assay)
      and each.is_suspect == any source in 1..each.assay {
        @used(source, each.assay) and (source == standardization or @is_withdrawn(source))
      }
  }

  all_of_them = every assay in 1..@next_number() {
    if @affects(standardization, assay) { uncorrected.any(each => each.assay == assay) }
  }

  only_those and all_of_them and is_rising(uncorrected.map(each => each.assay))
}
