// Corrections for drift: working out new ones, and finding the saved ones that are still in force.
part of titrants

// Corrects the assays between two standardizations. The later one, which may be new, found `next`.
fn Titrant.corrections(
  self,
  earlier: EntryNumber,
  later: EntryNumber,
  next: Point,
) -> List<Correction> {
  require 1 <= earlier < later <= @next_number()
  require @entry(earlier).at < next.at, @entry(later - 1).at <= next.at
  claim @corrects(result, earlier, later, next)

  previous = @found_by(earlier)
  @standing_assays_between(earlier, later).map(assay => Correction {
    assay,
    concentration: drift.interpolate(previous, next, @entry(assay).at),
  })
}

// Whether each standing assay between those standardizations is corrected once and in order, and
// nothing else is.
spec fn Titrant.corrects(
  self,
  corrections: [Correction],
  earlier: EntryNumber,
  later: EntryNumber,
  next: Point,
) -> Bool {
  previous = @point(earlier) else return false
  only_those = every correction in corrections {
    earlier < correction.assay < later
      and @is_standing_assay(correction.assay)
      and previous.at <= @entry(correction.assay).at <= next.at
      and drift.is_interpolated(
        correction.concentration,
        previous,
        next,
        @entry(correction.assay).at,
      )
  }

  all_of_them = every assay in earlier + 1..later {
    if @is_standing_assay(assay) { corrections.any(correction => correction.assay == assay) }
  }

  only_those and all_of_them and is_rising(corrections.map(each => each.assay))
}

// Returns each corrected concentration that's in force, by the number of its assay.
pub fn Titrant.corrected_concentrations(self) -> Map<EntryNumber, Concentration> {
  // The values are the ones that were saved, and no correction is missed.
  claim every number: EntryNumber { result.get(number) == in_force(@entries, number) }

  claim every assay in 1..@next_number() {
    if @has_sound_corrections() and @is_standing_assay(assay) {
      @is_right_for(assay, result.get(assay))
    }
  }

  var corrected = Map<EntryNumber, Concentration>()
  for done, entry in @entries {
    invariant every number: EntryNumber {
      corrected.get(number) == in_force(@entries[..done], number)
    }

    revise(edit corrected, entry.event)
  }

  corrected
}

fn revise(edit corrected: Map<EntryNumber, Concentration>, event: Event) {
  claim every number: EntryNumber {
    corrected.get(number) == revised(event, number, (old corrected).get(number))
  }

  if event is :withdrew(withdrawal) {
    _ = corrected.swap_remove(withdrawal.entry)
    for index, each in withdrawal.uncorrected {
      invariant every number: EntryNumber {
        corrected.get(number)
          == if number == withdrawal.entry
              or withdrawal.uncorrected[..index].any(done => done.assay == number) {
                none
              } else {
                (old corrected).get(number)
              }
      }

      _ = corrected.swap_remove(each.assay)
    }
  }

  spec left = corrected
  corrections = event.corrections()
  for index, correction in corrections {
    invariant every number: EntryNumber {
      corrected.get(number) == (last_for(corrections[..index], number) else left.get(number))
    }

    corrected[correction.assay] = correction.concentration
  }
}

// The latest correction that was saved for an assay, unless a withdrawal has since ended it.
spec fn in_force(entries: [Entry], assay: EntryNumber) -> Concentration? {
  latest = entries.last() else return none
  revised(latest.event, assay, in_force(entries[..entries.size - 1], assay))
}

// An assay's correction after this event, given the one that it had before.
spec fn revised(event: Event, assay: EntryNumber, before: Concentration?) -> Concentration? {
  is_ended = event is :withdrew(withdrawal)
    and (withdrawal.entry == assay or withdrawal.uncorrected.any(each => each.assay == assay))
  last_for(event.corrections(), assay) else if is_ended { none } else { before }
}

spec fn last_for(corrections: [Correction], assay: EntryNumber) -> Concentration? {
  claim if result is some(concentration) {
    corrections.any(each => each.assay == assay and each.concentration == concentration)
  } else {
    corrections.all(each => each.assay != assay)
  }

  last = corrections.last() else return none
  if last.assay == assay {
    last.concentration
  } else {
    last_for(corrections[..corrections.size - 1], assay)
  }
}

// Whether `corrected` is what an auditor should see beside this standing assay: the interpolation
// between the nearest standing standardizations, or nothing if either is missing.
pub spec fn Titrant.is_right_for(self, assay: EntryNumber, corrected: Concentration?) -> Bool {
  if @no_standardization_stands_before(assay) or @no_standardization_stands_after(assay) {
    return corrected is none
  }

  every later in assay + 1..@next_number() {
    every earlier in 1..assay {
      if @is_nearest_standing_before(earlier, assay) and @is_nearest_standing_after(later, assay) {
        corrected is some(found) and @interpolates(found, earlier, later, assay)
      }
    }
  }
}

spec fn Titrant.interpolates(
  self,
  found: Concentration,
  earlier: EntryNumber,
  later: EntryNumber,
  assay: EntryNumber,
) -> Bool {
  @point(earlier) is some(previous)
    and @point(later) is some(new)
    and @event(assay) is not none
    and drift.is_interpolated(found, previous, new, @entry(assay).at)
}

// Whether each standing assay has the right correction in force, and no entry names one that's yet
// to come. This isn't a claim on Titrant, since a saved history is replayed without being worked
// out again.
pub spec fn Titrant.has_sound_corrections(self) -> Bool {
  are_right = every assay in 1..@next_number() {
    if @is_standing_assay(assay) { @is_right_for(assay, in_force(@entries, assay)) }
  }

  are_right and every number in 1..@next_number() {
    (if @event(number) is some(:withdrew(withdrawal)) { withdrawal.entry < number })
      and @entry(number).event.corrections().all(correction => correction.assay < number)
  }
}

// A new titrant's corrections are sound, and each entry that's decided keeps them so.
pub proof fn deciding_keeps_corrections_sound(
  was: Titrant,
  next: Titrant,
  request: Request,
  at: Moment,
  now: Moment,
) {
  claim if was.has_sound_corrections() and was.decide(request, at, now) returns entry {
    if next.entries == was.entries + [entry] { next.has_sound_corrections() }
  }

  if was.has_sound_corrections()
      and was.decide(request, at, now) returns entry
      and next.entries == was.entries + [entry] {
    right_entry_keeps_corrections_sound(was, next, entry)
  }
}
