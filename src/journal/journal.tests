const phthalate = Standard { name: "KHP", equivalent_mass: 204.2212 }

test "a titrant is added once, before anything is logged against it" {
  var journal = Journal()
  now = Moment.epoch()
  expect journal.log("NaOH", :weigh(1, 1), now, now) fails NameError.unknown("NaOH")
  expect journal.apply(journal.add("NaOH", phthalate))
  expect journal.add("NaOH", phthalate) fails NameError.taken("NaOH")
  expect journal.apply(journal.log("NaOH", :weigh(1, 1), now, now))
  expect journal.titrant("NaOH").entries.size == 1
}

test "a record that can't follow the others isn't applied" {
  var journal = Journal()
  added = journal.add("NaOH", phthalate)
  expect journal.apply(added) and not journal.apply(added)

  now = Moment.from_seconds(100)
  early = journal.log("NaOH", :weigh(1, 1), now - 1s, now)
  expect journal.apply(journal.log("NaOH", :weigh(1, 1), now, now))
  expect not journal.apply(early)

  var empty = Journal()
  expect not empty.apply(early)
}

test "a label is one line that isn't blank" {
  expect records.is_label("NaOH 0.1 M, lot µ7")
  expect not records.is_label(each("", " ", "\u{a0}", "a\nb", "a\tb", "\u{1b}[2J", "a\u{202e}b"))
}
