// Which entries stand, and which standardizations are nearest to each. An entry stands until it's
// withdrawn.
part of titrants

// Whether an entry before `end` withdraws this one.
spec fn Titrant.is_withdrawn_before(self, number: EntryNumber, end: EntryNumber) -> Bool {
  any later in 1..end {
    @event(later) is some(:withdrew(withdrawal)) and withdrawal.entry == number
  }
}

pub spec fn Titrant.is_withdrawn(self, number: EntryNumber) -> Bool {
  @is_withdrawn_before(number, @next_number())
}

pub fn Titrant.withdrawn(self) -> Set<EntryNumber> {
  claim every number: EntryNumber { result.has(number) == @is_withdrawn(number) }

  var withdrawn = Set<EntryNumber>()
  for entry in @entries {
    if entry.event is :withdrew(withdrawal) { withdrawn.add(withdrawal.entry) }
  }

  withdrawn
}

pub spec fn Titrant.is_standing_assay(self, number: EntryNumber) -> Bool {
  @event(number) is some(:assayed(_)) and not @is_withdrawn(number)
}

spec fn Titrant.is_standing_standardization(self, number: EntryNumber) -> Bool {
  @event(number) is some(:standardized(_)) and not @is_withdrawn(number)
}

// Here and below, "between" leaves out both ends. So 0 and `next_number()` take in every entry.
fn Titrant.standing_assays_between(
  self,
  earlier: EntryNumber,
  later: EntryNumber,
) -> List<EntryNumber> {
  require 0 <= earlier < later <= @next_number()
  claim every number in result { earlier < number < later and @is_standing_assay(number) }
  claim every number in earlier + 1..later {
    if @is_standing_assay(number) { result.has(number) }
  }

  claim is_rising(result)

  withdrawn = @withdrawn()
  var assays = List<EntryNumber>()
  for number in earlier + 1..later {
    if @entry(number).event is :assayed(_) and not withdrawn.has(number) { assays.push(number) }
  }

  assays
}

spec fn Titrant.no_standardization_stands_between(
  self,
  earlier: EntryNumber,
  later: EntryNumber,
) -> Bool {
  every number in earlier + 1..later { not @is_standing_standardization(number) }
}

spec fn Titrant.no_standardization_stands_before(self, number: EntryNumber) -> Bool {
  @no_standardization_stands_between(0, number)
}

spec fn Titrant.no_standardization_stands_after(self, number: EntryNumber) -> Bool {
  @no_standardization_stands_between(number, @next_number())
}

// Whether `earlier` is the nearest standing standardization before this entry.
spec fn Titrant.is_nearest_standing_before(
  self,
  earlier: EntryNumber,
  number: EntryNumber,
) -> Bool {
  earlier < number
    and @is_standing_standardization(earlier)
    and @no_standardization_stands_between(earlier, number)
}

spec fn Titrant.is_nearest_standing_after(self, later: EntryNumber, number: EntryNumber) -> Bool {
  later > number
    and @is_standing_standardization(later)
    and @no_standardization_stands_between(number, later)
}

// Returns the nearest standing standardization before this entry, which may be a new one.
fn Titrant.standing_standardization_before(self, number: EntryNumber) -> EntryNumber? {
  require 1 <= number <= @next_number()
  claim if result is some(earlier) {
    @is_nearest_standing_before(earlier, number)
  } else {
    @no_standardization_stands_before(number)
  }

  withdrawn = @withdrawn()
  for earlier in reverse 1..number {
    if @entry(earlier).event is :standardized(_) and not withdrawn.has(earlier) { return earlier }
  }

  none
}

fn Titrant.standing_standardization_after(self, number: EntryNumber) -> EntryNumber? {
  require @has_entry(number)
  claim if result is some(later) {
    @is_nearest_standing_after(later, number)
  } else {
    @no_standardization_stands_after(number)
  }

  withdrawn = @withdrawn()
  for later in number + 1..@next_number() {
    if @entry(later).event is :standardized(_) and not withdrawn.has(later) { return later }
  }

  none
}

// What this entry found, if it's a standardization.
spec fn Titrant.point(self, number: EntryNumber) -> Point? {
  some(:standardized(standardization)) = @event(number) else return none
  Point { at: @entry(number).at, concentration: standardization.concentration }
}

// Returns what this standardization found.
fn Titrant.found_by(self, number: EntryNumber) -> Point {
  require @has_entry(number)

  entry = @entry(number)
  :standardized(standardization) = entry.event else panic("that's a standardization's number")
  Point { at: entry.at, concentration: standardization.concentration }
}

// Returns what the latest standing standardization found.
pub fn Titrant.current(self) -> Point? {
  claim (result is none) == @no_standardization_stands_before(@next_number())
  claim every number in 1..@next_number() {
    if @is_nearest_standing_before(number, @next_number()) { result == @point(number) }
  }

  @found_by(try @standing_standardization_before(@next_number()))
}
