// Keeps a duplicate, which is a record that was copied as by a bad merge, from counting as a second
// entry. A weighing that an analyst enters again is called a repeat, and is in replicates.stet.
part of titrants

fn Titrant.is_duplicate(self, entry: Entry) -> Bool {
  require @can_log_at(entry.at)
  claim result == @entries.has(entry)

  last = @entries.last() else return false
  last.at == entry.at and (last == entry or @ties.has(entry))
}

// Two entries that are alike differ in when they were entered, and that's what tells them from a
// duplicate. If the clock gave both the same microsecond, this moves the new one to the next.
fn Titrant.made_distinct(self, take entry: Entry) -> Entry {
  require @can_log_at(entry.at)
  claim not @entries.has(result)
  claim result.at == (old entry).at and result.event == (old entry).event
  claim result.entered >= (old entry).entered
  claim if not @entries.has(old entry) { result.entered == (old entry).entered }

  var distinct = entry
  while @is_duplicate(distinct) { distinct.entered += 1us }
  distinct
}
