// Corrections for drift: working out new ones, and finding the saved ones that are still in force.
part of titrants

fn Titrant.corrections(self, earlier: Int, later: Int, next: Point) -> List<Correction> {
  require 0 <= earlier < later <= @entries.size
  require @entries[earlier].at < next.at, @entries[later - 1].at <= next.at
  claim @corrects(result, earlier, later, next)

  previous = @found_at(earlier)
  @standing_assays(earlier + 1, later).map(position => Correction {
    assay: position + 1,
    concentration: drift.interpolate(previous, next, @entries[position].at),
  })
}

// Whether each standing assay between two standardizations is corrected once and in order, and
// nothing else is. They're at these positions, and the later one, which may be new, found `next`.
spec fn Titrant.corrects(
  self,
  corrections: [Correction],
  earlier: Int,
  later: Int,
  next: Point,
) -> Bool {
  previous = @point(earlier) else return false
  only_those = every correction in corrections {
    earlier < correction.assay - 1 < later
      and @is_standing_assay(correction.assay - 1)
      and previous.at <= @entries[correction.assay - 1].at <= next.at
      and drift.is_interpolated(
        correction.concentration,
        previous,
        next,
        @entries[correction.assay - 1].at,
      )
  }

  all_of_them = every position in earlier + 1..later {
    if @is_standing_assay(position) {
      corrections.any(correction => correction.assay == position + 1)
    }
  }

  only_those and all_of_them and is_rising(corrections.map(each => each.assay))
}

// Returns each corrected concentration that's in force, by the number of its assay.
pub fn Titrant.corrected_concentrations(self) -> Map<Int, Concentration> {
  // The values are the ones that were saved, and no correction is missed.
  claim every number: Int { result.get(number) == in_force(@entries, number) }

  claim every position in 0..@entries.size {
    if @has_sound_corrections() and @is_standing_assay(position) {
      @is_right_for(position, result.get(position + 1))
    }
  }

  var corrected = Map<Int, Concentration>()
  for position, entry in @entries {
    invariant every number: Int {
      corrected.get(number) == in_force(@entries[..position], number)
    }

    revise(edit corrected, entry.event)
  }

  corrected
}

fn revise(edit corrected: Map<Int, Concentration>, event: Event) {
  claim every number: Int {
    corrected.get(number) == revised(event, number, (old corrected).get(number))
  }

  if event is :withdrew(withdrawal) {
    _ = corrected.swap_remove(withdrawal.entry)
    for index, each in withdrawal.uncorrected {
      invariant every number: Int {
        corrected.get(number)
          == if number == withdrawal.entry
              or withdrawal.uncorrected[..index].any(done => done.assay == number) {
                none
              } else {
                (old corrected).get(number)
              }
      }

      _ = corrected.swap_remove(each.assay)
    }
  }

  spec left = corrected
  corrections = event.corrections()
  for index, correction in corrections {
    invariant every number: Int {
      corrected.get(number) == (last_for(corrections[..index], number) else left.get(number))
    }

    corrected[correction.assay] = correction.concentration
  }
}

// The latest correction that was saved for an assay, unless a withdrawal has since ended it.
spec fn in_force(entries: [Entry], assay: Int) -> Concentration? {
  latest = entries.last() else return none
  revised(latest.event, assay, in_force(entries[..entries.size - 1], assay))
}

// An assay's correction after this event, given the one that it had before.
spec fn revised(event: Event, assay: Int, before: Concentration?) -> Concentration? {
  is_ended = event is :withdrew(withdrawal)
    and (withdrawal.entry == assay or withdrawal.uncorrected.any(each => each.assay == assay))
  last_for(event.corrections(), assay) else if is_ended { none } else { before }
}

spec fn last_for(corrections: [Correction], assay: Int) -> Concentration? {
  claim if result is some(concentration) {
    corrections.any(each => each.assay == assay and each.concentration == concentration)
  } else {
    corrections.all(each => each.assay != assay)
  }

  last = corrections.last() else return none
  if last.assay == assay {
    last.concentration
  } else {
    last_for(corrections[..corrections.size - 1], assay)
  }
}

// Whether `corrected` is what an auditor should see beside the standing assay at this position: the
// interpolation between the nearest standing standardizations, or nothing if either is missing.
pub spec fn Titrant.is_right_for(self, position: Int, corrected: Concentration?) -> Bool {
  if @has_no_standardization(0, position) or @has_no_standardization(position + 1, @entries.size) {
    return corrected is none
  }

  every later in position + 1..@entries.size {
    every earlier in 0..position {
      if @is_nearest_before(earlier, position) and @is_nearest_after(later, position) {
        corrected is some(found) and @interpolates(found, earlier, later, position)
      }
    }
  }
}

spec fn Titrant.interpolates(
  self,
  found: Concentration,
  earlier: Int,
  later: Int,
  assay: Int,
) -> Bool {
  @point(earlier) is some(previous)
    and @point(later) is some(new)
    and @entries.get(assay) is some(entry)
    and drift.is_interpolated(found, previous, new, entry.at)
}

// Whether each standing assay has the right correction in force, and no entry names one that's yet
// to come. This isn't a claim on Titrant, since a saved history is replayed without being worked
// out again.
pub spec fn Titrant.has_sound_corrections(self) -> Bool {
  are_right = every position in 0..@entries.size {
    if @is_standing_assay(position) { @is_right_for(position, in_force(@entries, position + 1)) }
  }

  are_right and every position, entry in @entries {
    (if entry.event is :withdrew(withdrawal) { withdrawal.entry <= position })
      and entry.event.corrections().all(correction => correction.assay <= position)
  }
}

// A new titrant's corrections are sound, and each entry that's decided keeps them so.
pub proof fn deciding_keeps_corrections_sound(
  was: Titrant,
  next: Titrant,
  request: Request,
  at: Moment,
  now: Moment,
) {
  claim if was.has_sound_corrections() and was.decide(request, at, now) returns entry {
    if next.entries == was.entries + [entry] { next.has_sound_corrections() }
  }

  if was.has_sound_corrections()
      and was.decide(request, at, now) returns entry
      and next.entries == was.entries + [entry] {
    right_entry_keeps_corrections_sound(was, next, entry)
  }
}
