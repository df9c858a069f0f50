// What an analyst should check about an entry that was just recorded. None of this is saved.
part of titrants

pub type Warning =
  | jumped(previous: Concentration, new: Concentration)
  | like_waiting(replicate: EntryNumber)

// Returns the warning for the latest entry, if it needs one.
pub fn Titrant.warning(self) -> Warning? {
  claim every previous: Concentration {
    every new: Concentration {
      (result == :jumped(previous, new))
        == (@is_latest_change(previous, new) and drift.is_jump(previous, new))
    }
  }

  claim every number: EntryNumber {
    (result == :like_waiting(number))
      == (@is_like_latest(number)
        and every later in number + 1..@latest_number() { not @is_like_latest(later) })
  }

  latest = try @entries.last()
  match latest.event {
    :weighed(new) => {
      alike = @waiting_with(Int(new.mass), Int(new.volume))
      :like_waiting(try alike.last_where(number => number < @latest_number()))
    }
    :standardized(new) => {
      previous = @found_by(try @standing_standardization_before(@latest_number())).concentration
      if not drift.is_jump(previous, new.concentration) { return none }
      :jumped(previous, new.concentration)
    }
    :assayed(_) | :voided(_, _) | :withdrew(_) => none
  }
}

// Whether the latest entry is a replicate, and this is another that's waiting with its mass and
// net volume.
spec fn Titrant.is_like_latest(self, number: EntryNumber) -> Bool {
  number < @latest_number()
    and @entries.last()?.event is some(:weighed(new))
    and @is_waiting_with(number, Int(new.mass), Int(new.volume))
}

// Whether the latest entry is a standardization that found `new`, and the nearest standing one
// before it found `previous`.
spec fn Titrant.is_latest_change(self, previous: Concentration, new: Concentration) -> Bool {
  latest = @latest_number()
  @point(latest)?.concentration == new and any earlier in 1..latest {
    @is_nearest_standing_before(earlier, latest) and @point(earlier)?.concentration == previous
  }
}
