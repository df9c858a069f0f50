// Which entries stand, and which standardizations are nearest to each. An entry stands until it's
// withdrawn.
part of titrants

// Whether an entry before the position `end` withdraws the one with this number.
pub spec fn Titrant.is_withdrawn(self, number: Int, end: Int) -> Bool {
  any later, entry in @entries {
    later < end and entry.event is :withdrew(withdrawal) and withdrawal.entry == number
  }
}

// Returns the numbers of the entries that have been withdrawn.
pub fn Titrant.withdrawn(self) -> Set<Int> {
  claim every number: Int { result.has(number) == @is_withdrawn(number, @entries.size) }

  var withdrawn = Set<Int>()
  for entry in @entries {
    if entry.event is :withdrew(withdrawal) { withdrawn.add(withdrawal.entry) }
  }

  withdrawn
}

pub spec fn Titrant.is_standing_assay(self, position: Int) -> Bool {
  0 <= position < @entries.size
    and @entries[position].event is :assayed(_)
    and not @is_withdrawn(position + 1, @entries.size)
}

spec fn Titrant.is_standing_standardization(self, position: Int) -> Bool {
  0 <= position < @entries.size
    and @entries[position].event is :standardized(_)
    and not @is_withdrawn(position + 1, @entries.size)
}

// Returns the positions of the standing assays between these two, in order.
fn Titrant.standing_assays(self, start: Int, end: Int) -> List<Int> {
  require 0 <= start, end <= @entries.size
  claim every position in result { start <= position < end and @is_standing_assay(position) }
  claim every position in start..end {
    if @is_standing_assay(position) { result.has(position) }
  }

  claim is_rising(result)

  withdrawn = @withdrawn()
  var assays = List<Int>()
  for position in start..end {
    if @entries[position].event is :assayed(_) and not withdrawn.has(position + 1) {
      assays.push(position)
    }
  }

  assays
}

// Whether none stands between these positions.
spec fn Titrant.has_no_standardization(self, start: Int, end: Int) -> Bool {
  every position in start..end { not @is_standing_standardization(position) }
}

// Whether `earlier` is the position of the nearest standing standardization before this one.
spec fn Titrant.is_nearest_before(self, earlier: Int, position: Int) -> Bool {
  earlier < position
    and @is_standing_standardization(earlier)
    and @has_no_standardization(earlier + 1, position)
}

spec fn Titrant.is_nearest_after(self, later: Int, position: Int) -> Bool {
  later > position
    and @is_standing_standardization(later)
    and @has_no_standardization(position + 1, later)
}

// Returns the position of the nearest standing standardization before this one.
fn Titrant.standardization_before(self, position: Int) -> Int? {
  require 0 <= position <= @entries.size
  claim if result is some(earlier) {
    @is_nearest_before(earlier, position)
  } else {
    @has_no_standardization(0, position)
  }

  withdrawn = @withdrawn()
  for earlier in reverse 0..position {
    if @entries[earlier].event is :standardized(_) and not withdrawn.has(earlier + 1) {
      return earlier
    }
  }

  none
}

fn Titrant.standardization_after(self, position: Int) -> Int? {
  require 0 <= position < @entries.size
  claim if result is some(later) {
    @is_nearest_after(later, position)
  } else {
    @has_no_standardization(position + 1, @entries.size)
  }

  withdrawn = @withdrawn()
  for later in position + 1..@entries.size {
    if @entries[later].event is :standardized(_) and not withdrawn.has(later + 1) { return later }
  }

  none
}

// What the standardization at this position found, if there's one there.
spec fn Titrant.point(self, position: Int) -> Point? {
  entry = @entries.get(position) else return none
  :standardized(standardization) = entry.event else return none
  Point { at: entry.at, concentration: standardization.concentration }
}

// Returns what the standardization at this position found.
fn Titrant.found_at(self, position: Int) -> Point {
  require 0 <= position < @entries.size

  entry = @entries[position]
  :standardized(standardization) = entry.event else panic("that's a standardization's position")
  Point { at: entry.at, concentration: standardization.concentration }
}

// Returns what the latest standing standardization found.
pub fn Titrant.current(self) -> Point? {
  claim (result is none) == @has_no_standardization(0, @entries.size)
  claim every position, entry in @entries {
    if entry.event is :standardized(latest) and @is_nearest_before(position, @entries.size) {
      result == Point { at: entry.at, concentration: latest.concentration }
    }
  }

  @found_at(try @standardization_before(@entries.size))
}
