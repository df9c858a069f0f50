// Replicates: making one from a weighing, finding those that wait for a standardization, and
// noticing a repeat, which is a weighing that's entered again.
part of titrants

fn Titrant.weigh(self, micrograms: Int, reading: Int, blank: Int?) -> Weighing {
  claim if succeeds {
    Int(result.mass) == micrograms and Int(result.volume) == reading - (blank else 0)
  }

  mass = Micrograms.of(micrograms) else fail Refusal.mass_not_positive
  (volume, blanked) = subtract_blank(reading, blank)
  concentration = titration.concentration(mass, volume, @standard.equivalent_mass)
    else fail Refusal.concentration_out_of_range
  Weighing { mass, volume, blanked, concentration }
}

// A withdrawn standardization counts here, since its replicates stay used.
spec fn Titrant.follows_every_recorded_standardization(self, number: EntryNumber) -> Bool {
  1 <= number < @next_number()
    and every later in number..@next_number() { @event(later) is not some(:standardized(_)) }
}

// Returns the latest standardization, even if it was withdrawn.
fn Titrant.last_recorded_standardization(self) -> EntryNumber? {
  claim every number in 1..@next_number() {
    @follows_every_recorded_standardization(number) == (number > (result else 0))
  }

  for number in reverse 1..@next_number() {
    if @entry(number).event is :standardized(_) { return number }
  }

  none
}

// Whether an entry between this one and `end` voids it.
spec fn Titrant.is_voided_before(self, number: EntryNumber, end: EntryNumber) -> Bool {
  any later in number + 1..end {
    @event(later) is some(:voided(voided, _)) and voided == number
  }
}

// Whether this is a replicate that hasn't been used or voided.
spec fn Titrant.is_waiting(self, number: EntryNumber) -> Bool {
  @follows_every_recorded_standardization(number)
    and @event(number) is some(:weighed(_))
    and not @is_voided_before(number, @next_number())
}

// Returns the replicates that the next standardization will use.
pub fn Titrant.waiting_replicates(self) -> List<Replicate> {
  claim every replicate in result {
    @is_waiting(replicate.number)
      and @event(replicate.number) is some(:weighed(weighing))
      and replicate.concentration == weighing.concentration
  }

  // None is left out.
  claim every number in 1..@next_number() {
    if @is_waiting(number) { result.any(replicate => replicate.number == number) }
  }

  // They're in the order that they were weighed, so none counts twice.
  claim is_rising(result.map(each => each.number))

  standardization = @last_recorded_standardization() else 0
  var waiting = List<Replicate>()
  for number in standardization + 1..@next_number() {
    invariant every replicate in waiting {
      replicate.number < number
        and @follows_every_recorded_standardization(replicate.number)
        and @event(replicate.number) is some(:weighed(weighing))
        and replicate.concentration == weighing.concentration
        and not @is_voided_before(replicate.number, number)
    }

    invariant every earlier in 1..number {
      if @is_waiting(earlier) { waiting.any(replicate => replicate.number == earlier) }
    }

    invariant is_rising(waiting.map(each => each.number))

    match @entry(number).event {
      :weighed(weighing) =>
        waiting.push(Replicate { number, concentration: weighing.concentration })
      :voided(voided, _) => waiting.retain(replicate => replicate.number != voided)
      :standardized(_) | :assayed(_) | :withdrew(_) => {}
    }
  }

  waiting
}

// Whether this is a waiting replicate with this mass and net volume.
spec fn Titrant.is_waiting_with(self, number: EntryNumber, mass: Int, volume: Int) -> Bool {
  @is_waiting(number)
    and @event(number) is some(:weighed(weighing))
    and Int(weighing.mass) == mass
    and Int(weighing.volume) == volume
}

// Returns the waiting replicates that have this mass and net volume, in order.
fn Titrant.waiting_with(self, mass: Int, volume: Int) -> List<EntryNumber> {
  claim every number in result { @is_waiting_with(number, mass, volume) }
  claim every number in 1..@next_number() {
    if @is_waiting_with(number, mass, volume) { result.has(number) }
  }

  claim is_rising(result)

  @waiting_replicates().map(replicate => replicate.number).filter(number => {
    @entry(number).event is :weighed(weighing)
      and Int(weighing.mass) == mass
      and Int(weighing.volume) == volume
  })
}

spec fn Titrant.is_repeated_by(
  self,
  number: EntryNumber,
  mass: Int,
  volume: Int,
  at: Moment,
) -> Bool {
  @is_waiting_with(number, mass, volume) and @entry(number).at == at
}

// Returns a waiting replicate that the request would enter again.
fn Titrant.repeated_by(self, request: Request, at: Moment) -> EntryNumber? {
  claim if request is :weigh(mass, reading, blank) and 0 <= (blank else 0) < reading {
    if result is some(number) {
      @is_repeated_by(number, mass, reading - (blank else 0), at)
    } else {
      every number in 1..@next_number() {
        not @is_repeated_by(number, mass, reading - (blank else 0), at)
      }
    }
  } else {
    result is none
  }

  :weigh(mass, reading, blank) = request else return none
  (volume, _) = subtract_blank(reading, blank) catch _ { return none }
  @waiting_with(mass, Int(volume)).last_where(number => @entry(number).at == at)
}
