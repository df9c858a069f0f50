// The steps of the proof that each entry leaves every standing assay with the right correction.
part of titrants

// All that the proof needs to know about an entry that was decided.
spec fn Titrant.is_right_next(self, entry: Entry) -> Bool {
  match entry.event {
    :standardized(new) => @corrects_since_previous(new, entry.at)
    :withdrew(withdrawal) => @has_right_effects(withdrawal)
      and (@is_standing_assay(withdrawal.entry) or @is_standing_standardization(withdrawal.entry))
    :weighed(_) | :assayed(_) | :voided(_, _) => true
  }
}

spec fn Titrant.is_followed_by(self, entry: Entry, next: Titrant) -> Bool {
  @has_sound_corrections() and @is_right_next(entry) and next.entries == @entries + [entry]
}

spec fn withdraws(entry: Entry, number: EntryNumber) -> Bool {
  entry.event is :withdrew(withdrawal) and withdrawal.entry == number
}

proof fn right_entry_keeps_corrections_sound(was: Titrant, next: Titrant, entry: Entry) {
  require was.is_followed_by(entry, next)
  claim next.has_sound_corrections()

  names_only_earlier_entries(was, next, entry)
  prove every assay in 1..next.next_number() {
    if next.is_standing_assay(assay) { next.is_right_for(assay, in_force(next.entries, assay)) }
  } by {
    assay_stays_right(was, next, entry, assay)
  }
}

proof fn nearest_exists_before(titrant: Titrant, number: EntryNumber) {
  require 1 <= number
  claim titrant.no_standardization_stands_before(number)
    or any earlier in 1..number { titrant.is_nearest_standing_before(earlier, number) }

  if number > 1 {
    nearest_exists_before(titrant, number - 1)
    prove if titrant.is_standing_standardization(number - 1) {
      titrant.is_nearest_standing_before(number - 1, number)
    }
  }
}

proof fn nearest_exists_after(titrant: Titrant, number: EntryNumber) {
  require 1 <= number < titrant.next_number()
  decreases titrant.next_number() - number
  claim titrant.no_standardization_stands_after(number)
    or any later in 1..titrant.next_number() { titrant.is_nearest_standing_after(later, number) }

  if number + 1 < titrant.next_number() {
    nearest_exists_after(titrant, number + 1)
    prove if titrant.is_standing_standardization(number + 1) {
      titrant.is_nearest_standing_after(number + 1, number)
    }
  }
}

proof fn names_only_earlier_entries(was: Titrant, next: Titrant, entry: Entry) {
  require was.is_followed_by(entry, next)
  claim entry.event.corrections().all(correction => correction.assay < was.next_number())

  nearest_exists_before(was, was.next_number())
  if entry.event is :withdrew(withdrawal) {
    nearest_exists_before(was, withdrawal.entry)
    nearest_exists_after(was, withdrawal.entry)
  }
}

// An entry only changes whether the one that it withdraws stands.
proof fn what_stands_after(was: Titrant, next: Titrant, entry: Entry) {
  require was.is_followed_by(entry, next)
  claim every number in 1..was.next_number() {
    next.is_standing_standardization(number)
        == (was.is_standing_standardization(number) and not withdraws(entry, number))
      and next.is_standing_assay(number)
        == (was.is_standing_assay(number) and not withdraws(entry, number))
      and next.point(number) == was.point(number)
  }

  claim next.is_standing_standardization(was.next_number()) == (entry.event is :standardized(_))

  prove next.entry(was.next_number()) == entry
  prove every number in 1..was.next_number() { next.entry(number) == was.entry(number) }
  prove every number in 1..=was.next_number() {
    next.is_withdrawn(number) == (was.is_withdrawn(number) or withdraws(entry, number))
  }
}

proof fn unnamed_assay_is_uncorrected(entries: [Entry], assay: EntryNumber) {
  require every entry in entries { entry.event.corrections().all(each => each.assay != assay) }
  claim in_force(entries, assay) is none

  if entries.size > 0 {
    unnamed_assay_is_uncorrected(entries[..entries.size - 1], assay)
  }
}

proof fn assay_stays_right(was: Titrant, next: Titrant, entry: Entry, assay: EntryNumber) {
  require was.is_followed_by(entry, next), next.is_standing_assay(assay)
  claim next.is_right_for(assay, in_force(next.entries, assay))

  what_stands_after(was, next, entry)
  spec before = in_force(was.entries, assay)
  prove next.entries[..was.entries.size] == was.entries
  prove in_force(next.entries, assay) == revised(entry.event, assay, before)
  if assay == was.next_number() {
    unnamed_assay_is_uncorrected(was.entries, assay)
  } else {
    prove was.is_standing_assay(assay) and was.is_right_for(assay, before)
    if entry.event is :standardized(new) {
      after_standardizing(was, next, entry, new, assay, before)
    } else if entry.event is :withdrew(withdrawal)
        and was.is_standing_standardization(withdrawal.entry) {
      after_withdrawing(was, next, entry, withdrawal, assay, before)
    } else {
      prove revised(entry.event, assay, before) == before
      same_neighbors(was, next, entry, assay, before)
    }
  }
}

// A correction stays right if the entry neither adds nor withdraws one of the assay's neighbors.
proof fn same_neighbors(
  was: Titrant,
  next: Titrant,
  entry: Entry,
  assay: EntryNumber,
  before: Concentration?,
) {
  require was.is_followed_by(entry, next),
    was.is_standing_assay(assay),
    was.is_right_for(assay, before)
  require entry.event is not :standardized(_) or not was.no_standardization_stands_after(assay)
  require if entry.event is :withdrew(withdrawal)
      and was.is_standing_standardization(withdrawal.entry) {
    not was.affects(withdrawal.entry, assay)
  }

  claim next.is_right_for(assay, before)

  what_stands_after(was, next, entry)
  nearest_exists_before(was, assay)
  nearest_exists_after(was, assay)
  prove every earlier in 1..assay {
    if was.is_nearest_standing_before(earlier, assay) {
      next.is_nearest_standing_before(earlier, assay)
    }
  }

  prove every later in 1..was.next_number() {
    if was.is_nearest_standing_after(later, assay) { next.is_nearest_standing_after(later, assay) }
  }

  prove was.no_standardization_stands_before(assay) == next.no_standardization_stands_before(assay)
  prove was.no_standardization_stands_after(assay) == next.no_standardization_stands_after(assay)
  prove every earlier in 1..assay {
    if next.is_nearest_standing_before(earlier, assay) {
      was.is_nearest_standing_before(earlier, assay)
    }
  }

  prove every later in 1..next.next_number() {
    if next.is_nearest_standing_after(later, assay) { was.is_nearest_standing_after(later, assay) }
  }

  prove next.entry(assay) == was.entry(assay)
}

// A correction is right if it was made between the assay's neighbors.
proof fn corrected_between(
  was: Titrant,
  next: Titrant,
  entry: Entry,
  assay: EntryNumber,
  earlier: EntryNumber,
  later: EntryNumber,
  point: Point,
  before: Concentration?,
) {
  require next.entries == was.entries + [entry], was.is_standing_assay(assay)
  require next.is_nearest_standing_before(earlier, assay),
    next.is_nearest_standing_after(later, assay)
  require next.point(later) == point, was.corrects(entry.event.corrections(), earlier, later, point)
  claim next.is_right_for(assay, revised(entry.event, assay, before))

  prove next.entry(assay) == was.entry(assay) and next.point(earlier) == was.point(earlier)
  prove last_for(entry.event.corrections(), assay) is some(found)
    and next.interpolates(found, earlier, later, assay)
}

proof fn after_standardizing(
  was: Titrant,
  next: Titrant,
  entry: Entry,
  new: Standardization,
  assay: EntryNumber,
  before: Concentration?,
) {
  require was.is_followed_by(entry, next), entry.event == :standardized(new)
  require was.is_standing_assay(assay), was.is_right_for(assay, before)
  claim next.is_right_for(assay, revised(entry.event, assay, before))

  spec end = was.next_number()
  what_stands_after(was, next, entry)
  nearest_exists_before(was, end)
  if range_list(0, end).first_where(each => was.is_nearest_standing_before(each, end))
      is some(earlier) {
    spec point = Point { at: entry.at, concentration: new.concentration }
    prove was.corrects(new.corrections, earlier, end, point)
    if earlier < assay {
      corrected_between(was, next, entry, assay, earlier, end, point, before)
    } else {
      prove revised(entry.event, assay, before) == before
      same_neighbors(was, next, entry, assay, before)
    }
  } else {
    prove next.no_standardization_stands_before(assay)
  }
}

proof fn after_withdrawing(
  was: Titrant,
  next: Titrant,
  entry: Entry,
  withdrawal: Withdrawal,
  assay: EntryNumber,
  before: Concentration?,
) {
  require was.is_followed_by(entry, next), entry.event == :withdrew(withdrawal)
  require was.is_standing_standardization(withdrawal.entry)
  require was.is_standing_assay(assay), was.is_right_for(assay, before)
  claim next.is_right_for(assay, revised(entry.event, assay, before))

  spec standardization = withdrawal.entry
  spec end = was.next_number()
  what_stands_after(was, next, entry)
  nearest_exists_before(was, standardization)
  nearest_exists_after(was, standardization)
  if range_list(0, end).first_where(each => was.is_nearest_standing_before(each, standardization))
        is some(earlier)
      and range_list(0, end)
          .first_where(each => was.is_nearest_standing_after(each, standardization))
        is some(later)
      and was.point(later) is some(point) {
    prove withdrawal.uncorrected.is_empty()
      and was.corrects(withdrawal.corrections, earlier, later, point)
    if earlier < assay < later {
      corrected_between(was, next, entry, assay, earlier, later, point, before)
    } else {
      prove revised(entry.event, assay, before) == before
      same_neighbors(was, next, entry, assay, before)
    }
  } else {
    prove was.no_standardization_stands_before(standardization)
      or was.no_standardization_stands_after(standardization)
    prove withdrawal.corrections.is_empty()
      and was.uncorrects(withdrawal.uncorrected, standardization)
    if was.affects(standardization, assay) {
      prove revised(entry.event, assay, before) is none
      prove next.no_standardization_stands_before(assay)
        or next.no_standardization_stands_after(assay)
    } else {
      prove revised(entry.event, assay, before) == before
      same_neighbors(was, next, entry, assay, before)
    }
  }
}
