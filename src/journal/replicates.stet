// Replicates: making one from a weighing, finding those that wait for a standardization, and
// noticing a weighing that's entered again.
part of titrants

fn Titrant.weigh(self, micrograms: Int, reading: Int, blank: Int?) -> Weighing {
  claim if succeeds {
    Int(result.mass) == micrograms and Int(result.volume) == reading - (blank else 0)
  }

  mass = Micrograms.of(micrograms) else fail Refusal.mass_not_positive
  (volume, blanked) = subtract_blank(reading, blank)
  concentration = titration.concentration(mass, volume, @standard.equivalent_mass)
    else fail Refusal.concentration_out_of_range
  Weighing { mass, volume, blanked, concentration }
}

// Whether the entry at this position came after the latest standardization, if there is one. A
// withdrawn one counts here, since its replicates stay used.
spec fn Titrant.is_recent(self, position: Int) -> Bool {
  0 <= position < @entries.size
    and every later in position..@entries.size { @entries[later].event is not :standardized(_) }
}

// Returns the position that follows the latest standardization, or 0 if there's none.
fn Titrant.first_recent(self) -> Int {
  claim every position in 0..@entries.size { @is_recent(position) == (position >= result) }

  latest = @entries.find_last_where(entry => entry.event is :standardized(_)) else return 0
  latest + 1
}

// Whether an entry between the one with this number and the position `end` voids it.
spec fn Titrant.is_voided(self, number: Int, end: Int) -> Bool {
  any later, entry in @entries {
    number <= later < end and entry.event is :voided(voided, _) and voided == number
  }
}

// Whether this is the number of a replicate that hasn't been used or voided.
spec fn Titrant.is_waiting(self, number: Int) -> Bool {
  @is_recent(number - 1)
    and @entries[number - 1].event is :weighed(_)
    and not @is_voided(number, @entries.size)
}

// Returns the replicates that the next standardization will use.
pub fn Titrant.waiting_replicates(self) -> List<Replicate> {
  claim every replicate in result {
    @is_waiting(replicate.number)
      and @entries[replicate.number - 1].event is :weighed(weighing)
      and replicate.concentration == weighing.concentration
  }

  // None is left out.
  claim every number in 1..=@entries.size {
    if @is_waiting(number) { result.any(replicate => replicate.number == number) }
  }

  // They're in the order that they were weighed, so none counts twice.
  claim is_rising(result.map(each => each.number))

  var waiting = List<Replicate>()
  for position in @first_recent()..@entries.size {
    invariant every replicate in waiting {
      replicate.number <= position
        and @is_recent(replicate.number - 1)
        and @entries[replicate.number - 1].event is :weighed(weighing)
        and replicate.concentration == weighing.concentration
        and not @is_voided(replicate.number, position)
    }

    invariant every number in 1..=position {
      if @is_waiting(number) { waiting.any(replicate => replicate.number == number) }
    }

    invariant is_rising(waiting.map(each => each.number))

    match @entries[position].event {
      :weighed(weighing) =>
        waiting.push(Replicate { number: position + 1, concentration: weighing.concentration })
      :voided(number, _) => waiting.retain(replicate => replicate.number != number)
      :standardized(_) | :assayed(_) | :withdrew(_) => {}
    }
  }

  waiting
}

// Whether this is the number of a waiting replicate with this mass and net volume.
spec fn Titrant.is_waiting_with(self, number: Int, mass: Int, volume: Int) -> Bool {
  @is_waiting(number)
    and @entries[number - 1].event is :weighed(weighing)
    and Int(weighing.mass) == mass
    and Int(weighing.volume) == volume
}

// Returns the numbers of the waiting replicates that have this mass and net volume, in order.
fn Titrant.waiting_with(self, mass: Int, volume: Int) -> List<Int> {
  claim every number in result { @is_waiting_with(number, mass, volume) }
  claim every number in 1..=@entries.size {
    if @is_waiting_with(number, mass, volume) { result.has(number) }
  }

  claim is_rising(result)

  @waiting_replicates().map(replicate => replicate.number).filter(number => {
    @entry(number).event is :weighed(weighing)
      and Int(weighing.mass) == mass
      and Int(weighing.volume) == volume
  })
}

spec fn Titrant.is_repeated_by(self, number: Int, mass: Int, volume: Int, at: Moment) -> Bool {
  @is_waiting_with(number, mass, volume) and @entries[number - 1].at == at
}

// Returns the number of a waiting replicate that the request would enter again.
fn Titrant.repeated_by(self, request: Request, at: Moment) -> Int? {
  claim if request is :weigh(mass, reading, blank) and 0 <= (blank else 0) < reading {
    if result is some(number) {
      @is_repeated_by(number, mass, reading - (blank else 0), at)
    } else {
      every number in 1..=@entries.size {
        not @is_repeated_by(number, mass, reading - (blank else 0), at)
      }
    }
  } else {
    result is none
  }

  :weigh(mass, reading, blank) = request else return none
  (volume, _) = subtract_blank(reading, blank) catch _ { return none }
  @waiting_with(mass, Int(volume)).last_where(number => @entry(number).at == at)
}
