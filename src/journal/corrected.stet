// Matches the saved corrections to their assays, for an auditor.
part of titrants

// Returns each corrected concentration, by the number of its assay.
pub fn Titrant.corrected_concentrations(self) -> Map<Int, Concentration> {
  // The values are the ones that were saved, and no correction is missed.
  claim every number, concentration in result { @is_saved(number, concentration) }
  claim every entry in @entries {
    if entry.event is :standardized(standardization) {
      every correction in standardization.corrections { result.has(correction.assay) }
    }
  }

  claim every position, entry in @entries {
    if @has_sound_corrections() and entry.event is :assayed(_) {
      @is_right_for(position, result.get(position + 1))
    }
  }

  var corrected = Map<Int, Concentration>()
  for entry in @entries {
    :standardized(standardization) = entry.event else continue
    for correction in standardization.corrections {
      corrected[correction.assay] = correction.concentration
    }
  }

  corrected
}

spec fn Titrant.is_saved(self, assay: Int, concentration: Concentration) -> Bool {
  any entry in @entries {
    entry.event is :standardized(standardization)
      and standardization.corrections.has(Correction { assay, concentration })
  }
}

// Whether `corrected` is what an auditor should see beside the assay at this position: nothing
// until the next standardization, and then the interpolation between the two around it.
pub spec fn Titrant.is_right_for(self, position: Int, corrected: Concentration?) -> Bool {
  if @is_recent(position) { return corrected is none }
  every later in position + 1..@entries.size {
    every earlier in 0..position {
      if @are_consecutive(earlier, later) {
        corrected is some(found) and @interpolates(found, earlier, later, position)
      }
    }
  }
}

// Whether each standardization corrects the assays since the previous one, and nothing else. This
// isn't a claim on Titrant, since a saved history is replayed without being worked out again.
pub spec fn Titrant.has_sound_corrections(self) -> Bool {
  every later, entry in @entries {
    if entry.event is :standardized(new) { @are_sound(new.corrections, later) }
  }
}

spec fn Titrant.are_sound(self, corrections: [Correction], later: Int) -> Bool {
  only_those = every correction in corrections {
    1 <= correction.assay <= later and @has_no_standardization(correction.assay - 1, later)
  }

  only_those and every earlier in 0..later {
    if @are_consecutive(earlier, later) {
      (every correction in corrections {
        @interpolates(correction.concentration, earlier, later, correction.assay - 1)
      })
        and every position, entry in @entries {
          if earlier < position < later and entry.event is :assayed(_) {
            corrections.any(correction => correction.assay == position + 1)
          }
        }
    }
  }
}

// Whether these are the positions of a standardization and the next one.
spec fn Titrant.are_consecutive(self, earlier: Int, later: Int) -> Bool {
  earlier < later
    and @point(earlier) is not none
    and @point(later) is not none
    and @has_no_standardization(earlier + 1, later)
}

spec fn Titrant.has_no_standardization(self, start: Int, end: Int) -> Bool {
  every position, entry in @entries {
    if start <= position < end { entry.event is not :standardized(_) }
  }
}

// What the standardization at this position found, if there's one there.
spec fn Titrant.point(self, position: Int) -> Point? {
  entry = @entries.get(position) else return none
  :standardized(standardization) = entry.event else return none
  Point { at: entry.at, concentration: standardization.concentration }
}

spec fn Titrant.interpolates(
  self,
  found: Concentration,
  earlier: Int,
  later: Int,
  assay: Int,
) -> Bool {
  @point(earlier) is some(previous)
    and @point(later) is some(new)
    and @entries.get(assay) is some(entry)
    and drift.is_interpolated(found, previous, new, entry.at)
}

// A new titrant's corrections are sound, and each entry that's decided keeps them so.
pub proof fn deciding_keeps_corrections_sound(
  was: Titrant,
  next: Titrant,
  request: Request,
  at: Moment,
  now: Moment,
) {
  claim if was.has_sound_corrections() and was.decide(request, at, now) returns entry {
    if next.entries == was.entries + [entry] { next.has_sound_corrections() }
  }
}
