// The steps of the proof that each entry leaves every standing assay with the right correction.
part of titrants

// All that the proof needs to know about an entry that was decided.
spec fn Titrant.is_right_next(self, entry: Entry) -> Bool {
  match entry.event {
    :standardized(new) => @corrects_since_previous(new, entry.at)
    :withdrew(withdrawal) => @has_right_effects(withdrawal)
      and (@is_standing_assay(withdrawal.entry - 1)
        or @is_standing_standardization(withdrawal.entry - 1))
    :weighed(_) | :assayed(_) | :voided(_, _) => true
  }
}

spec fn Titrant.is_followed_by(self, entry: Entry, next: Titrant) -> Bool {
  @has_sound_corrections() and @is_right_next(entry) and next.entries == @entries + [entry]
}

spec fn withdraws(entry: Entry, position: Int) -> Bool {
  entry.event is :withdrew(withdrawal) and withdrawal.entry == position + 1
}

proof fn right_entry_keeps_corrections_sound(was: Titrant, next: Titrant, entry: Entry) {
  require was.is_followed_by(entry, next)
  claim next.has_sound_corrections()

  names_only_earlier_entries(was, next, entry)
  prove every position in 0..next.entries.size {
    if next.is_standing_assay(position) {
      next.is_right_for(position, in_force(next.entries, position + 1))
    }
  } by {
    assay_stays_right(was, next, entry, position)
  }
}

proof fn nearest_exists_before(titrant: Titrant, position: Int) {
  require 0 <= position
  claim titrant.has_no_standardization(0, position)
    or any earlier in 0..position { titrant.is_nearest_before(earlier, position) }

  if position > 0 {
    nearest_exists_before(titrant, position - 1)
    prove if titrant.is_standing_standardization(position - 1) {
      titrant.is_nearest_before(position - 1, position)
    }
  }
}

proof fn nearest_exists_after(titrant: Titrant, position: Int) {
  require 0 <= position < titrant.entries.size
  decreases titrant.entries.size - position
  claim titrant.has_no_standardization(position + 1, titrant.entries.size)
    or any later in 0..titrant.entries.size { titrant.is_nearest_after(later, position) }

  if position + 1 < titrant.entries.size {
    nearest_exists_after(titrant, position + 1)
    prove if titrant.is_standing_standardization(position + 1) {
      titrant.is_nearest_after(position + 1, position)
    }
  }
}

proof fn names_only_earlier_entries(was: Titrant, next: Titrant, entry: Entry) {
  require was.is_followed_by(entry, next)
  claim entry.event.corrections().all(correction => correction.assay <= was.entries.size)

  nearest_exists_before(was, was.entries.size)
  if entry.event is :withdrew(withdrawal) {
    nearest_exists_before(was, withdrawal.entry - 1)
    nearest_exists_after(was, withdrawal.entry - 1)
  }
}

// An entry only changes whether the one that it withdraws stands.
proof fn what_stands_after(was: Titrant, next: Titrant, entry: Entry) {
  require was.is_followed_by(entry, next)
  claim every position in 0..was.entries.size {
    next.is_standing_standardization(position)
        == (was.is_standing_standardization(position) and not withdraws(entry, position))
      and next.is_standing_assay(position)
        == (was.is_standing_assay(position) and not withdraws(entry, position))
      and next.point(position) == was.point(position)
  }

  claim next.is_standing_standardization(was.entries.size) == (entry.event is :standardized(_))

  prove next.entries[was.entries.size] == entry
  prove every position in 0..was.entries.size { next.entries[position] == was.entries[position] }
  prove every position in 0..=was.entries.size {
    next.is_withdrawn(position + 1, next.entries.size)
      == (was.is_withdrawn(position + 1, was.entries.size) or withdraws(entry, position))
  }
}

proof fn unnamed_assay_is_uncorrected(entries: [Entry], assay: Int) {
  require every entry in entries { entry.event.corrections().all(each => each.assay != assay) }
  claim in_force(entries, assay) is none

  if entries.size > 0 {
    unnamed_assay_is_uncorrected(entries[..entries.size - 1], assay)
  }
}

proof fn assay_stays_right(was: Titrant, next: Titrant, entry: Entry, position: Int) {
  require was.is_followed_by(entry, next), next.is_standing_assay(position)
  claim next.is_right_for(position, in_force(next.entries, position + 1))

  what_stands_after(was, next, entry)
  spec before = in_force(was.entries, position + 1)
  prove next.entries[..was.entries.size] == was.entries
  prove in_force(next.entries, position + 1) == revised(entry.event, position + 1, before)
  if position == was.entries.size {
    unnamed_assay_is_uncorrected(was.entries, position + 1)
  } else {
    prove was.is_standing_assay(position) and was.is_right_for(position, before)
    if entry.event is :standardized(new) {
      after_standardizing(was, next, entry, new, position, before)
    } else if entry.event is :withdrew(withdrawal)
        and was.is_standing_standardization(withdrawal.entry - 1) {
      after_withdrawing(was, next, entry, withdrawal, position, before)
    } else {
      prove revised(entry.event, position + 1, before) == before
      same_neighbors(was, next, entry, position, before)
    }
  }
}

// A correction stays right if the entry neither adds nor withdraws one of the assay's neighbors.
proof fn same_neighbors(
  was: Titrant,
  next: Titrant,
  entry: Entry,
  position: Int,
  before: Concentration?,
) {
  require was.is_followed_by(entry, next),
    was.is_standing_assay(position),
    was.is_right_for(position, before)
  require entry.event is not :standardized(_)
    or not was.has_no_standardization(position + 1, was.entries.size)
  require if entry.event is :withdrew(withdrawal)
      and was.is_standing_standardization(withdrawal.entry - 1) {
    not was.affects(withdrawal.entry - 1, position)
  }

  claim next.is_right_for(position, before)

  what_stands_after(was, next, entry)
  nearest_exists_before(was, position)
  nearest_exists_after(was, position)
  prove every earlier in 0..position {
    if was.is_nearest_before(earlier, position) { next.is_nearest_before(earlier, position) }
  }

  prove every later in 0..was.entries.size {
    if was.is_nearest_after(later, position) { next.is_nearest_after(later, position) }
  }

  prove was.has_no_standardization(0, position) == next.has_no_standardization(0, position)
  prove was.has_no_standardization(position + 1, was.entries.size)
    == next.has_no_standardization(position + 1, next.entries.size)
  prove every earlier in 0..position {
    if next.is_nearest_before(earlier, position) { was.is_nearest_before(earlier, position) }
  }

  prove every later in 0..next.entries.size {
    if next.is_nearest_after(later, position) { was.is_nearest_after(later, position) }
  }

  prove next.entries[position] == was.entries[position]
}

// A correction is right if it was made between the assay's neighbors.
proof fn corrected_between(
  was: Titrant,
  next: Titrant,
  entry: Entry,
  position: Int,
  earlier: Int,
  later: Int,
  point: Point,
  before: Concentration?,
) {
  require next.entries == was.entries + [entry], was.is_standing_assay(position)
  require next.is_nearest_before(earlier, position), next.is_nearest_after(later, position)
  require next.point(later) == point, was.corrects(entry.event.corrections(), earlier, later, point)
  claim next.is_right_for(position, revised(entry.event, position + 1, before))

  prove next.entries[position] == was.entries[position]
    and next.point(earlier) == was.point(earlier)
  prove last_for(entry.event.corrections(), position + 1) is some(found)
    and next.interpolates(found, earlier, later, position)
}

proof fn after_standardizing(
  was: Titrant,
  next: Titrant,
  entry: Entry,
  new: Standardization,
  position: Int,
  before: Concentration?,
) {
  require was.is_followed_by(entry, next), entry.event == :standardized(new)
  require was.is_standing_assay(position), was.is_right_for(position, before)
  claim next.is_right_for(position, revised(entry.event, position + 1, before))

  spec end = was.entries.size
  what_stands_after(was, next, entry)
  nearest_exists_before(was, end)
  if range_list(0, end).first_where(each => was.is_nearest_before(each, end)) is some(earlier) {
    spec point = Point { at: entry.at, concentration: new.concentration }
    prove was.corrects(new.corrections, earlier, end, point)
    if earlier < position {
      corrected_between(was, next, entry, position, earlier, end, point, before)
    } else {
      prove revised(entry.event, position + 1, before) == before
      same_neighbors(was, next, entry, position, before)
    }
  } else {
    prove next.has_no_standardization(0, position)
  }
}

proof fn after_withdrawing(
  was: Titrant,
  next: Titrant,
  entry: Entry,
  withdrawal: Withdrawal,
  position: Int,
  before: Concentration?,
) {
  require was.is_followed_by(entry, next), entry.event == :withdrew(withdrawal)
  require was.is_standing_standardization(withdrawal.entry - 1)
  require was.is_standing_assay(position), was.is_right_for(position, before)
  claim next.is_right_for(position, revised(entry.event, position + 1, before))

  spec withdrawn = withdrawal.entry - 1
  spec end = was.entries.size
  what_stands_after(was, next, entry)
  nearest_exists_before(was, withdrawn)
  nearest_exists_after(was, withdrawn)
  if range_list(0, end).first_where(each => was.is_nearest_before(each, withdrawn)) is some(earlier)
      and range_list(0, end).first_where(each => was.is_nearest_after(each, withdrawn))
        is some(later)
      and was.point(later) is some(point) {
    prove withdrawal.uncorrected.is_empty()
      and was.corrects(withdrawal.corrections, earlier, later, point)
    if earlier < position < later {
      corrected_between(was, next, entry, position, earlier, later, point, before)
    } else {
      prove revised(entry.event, position + 1, before) == before
      same_neighbors(was, next, entry, position, before)
    }
  } else {
    prove was.has_no_standardization(0, withdrawn) or was.has_no_standardization(withdrawn + 1, end)
    prove withdrawal.corrections.is_empty() and was.uncorrects(withdrawal.uncorrected, withdrawn)
    if was.affects(withdrawn, position) {
      prove revised(entry.event, position + 1, before) is none
      prove next.has_no_standardization(0, position)
        or next.has_no_standardization(position + 1, end + 1)
    } else {
      prove revised(entry.event, position + 1, before) == before
      same_neighbors(was, next, entry, position, before)
    }
  }
}
