// Withdrawing an entry. It stays in the history, and a later entry says that it no longer stands.
part of titrants

// Whether an entry before the position `end` withdraws the one with this number.
pub spec fn Titrant.is_withdrawn(self, number: Int, end: Int) -> Bool {
  any later, entry in @entries {
    later < end and entry.event is :withdrew(withdrawal) and withdrawal.entry == number
  }
}

pub spec fn Titrant.is_standing_assay(self, position: Int) -> Bool {
  0 <= position < @entries.size
    and @entries[position].event is :assayed(_)
    and not @is_withdrawn(position + 1, @entries.size)
}

// Returns the numbers of the entries that have been withdrawn.
pub fn Titrant.withdrawn(self) -> Set<Int> {
  claim every number: Int { result.has(number) == @is_withdrawn(number, @entries.size) }

  var withdrawn = Set<Int>()
  for entry in @entries {
    if entry.event is :withdrew(withdrawal) { withdrawn.add(withdrawal.entry) }
  }

  withdrawn
}

fn Titrant.withdraw(self, number: Int, reason: Label) -> Withdrawal {
  if not (1 <= number <= @entries.size) or @withdrawn().has(number) {
    fail Refusal.not_standing(number)
  }

  if @entry(number).event is not :assayed(_) { fail Refusal.not_standing(number) }
  Withdrawal { entry: number, reason }
}
