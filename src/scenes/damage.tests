// Journals whose records have been altered, duplicated or put out of place.
import bytes
import journal/records { Entry, Record, Standard }
import server/scenarios {
  main_host, power_loss, read_file_bytes, remove_file, run_command, write_file,
}
import server/wal
import ../main {
  Example, Layout, contents, is_unreadable, ok, ordinary_journal, with_history, with_history_in,
  with_saved_journal,
}

// Returns a log's records, each with the empty line before it. Every record names its titrant.
fn record_lines(saved: [u8]) -> List<List<u8>> {
  saved.split('\n').filter(line => line.contains("NaOH")).map(line => concat(["\n", line, "\n"]))
}

test "a damaged journal is neither shown nor added to" with scenarios {
  layout = each(Layout.all)
  with_history_in(layout, () => {
    var saved = contents(layout.records)
    at = saved.find_bytes("vinegar") else panic("the assay is in it")
    saved[at] = 'w'
    write_file(layout.records, saved)
    for command in Example.all {
      expect is_unreadable(run_command(command.arguments), "damaged")
    }

    expect read_file_bytes(layout.records) == saved
  })
}

test "damage is noticed in every record, even the last" with scenarios {
  layout = each(Layout.all)
  with_history_in(layout, () => {
    // Each record names its titrant.
    saved = contents(layout.records)
    var record_count = 0
    for at in 0..saved.size {
      if not saved[at..].starts_with("NaOH") { continue }
      record_count += 1
      write_file(layout.records, concat([saved[..at], "M", saved[at + 1..]]))
      expect is_unreadable(run_command("list"), "damaged")
      expect is_unreadable(run_command(Example.weigh.arguments), "damaged")
    }

    expect record_count == 10
  })
}

// A power loss can take the log's note that its last record was complete.
test "damage that looks like an interrupted write is set aside, and costs no other entry"
    with scenarios {
  layout = each(Layout.all)
  with_history_in(layout, () => {
    before = ok("audit NaOH")
    _ = ok(Example.assay.arguments)
    power_loss()
    write_file(layout.records, contents(layout.records).replace("wine", "vine"))
    expect ok("audit NaOH") == before

    next = run_command(Example.weigh.arguments)
    expect next.exit_code == 0 and next.stderr.contains("saved in records.torn")
    expect contents("journal/records.torn").contains("vine")
    expect ok("audit NaOH").starts_with(before + next.stdout)
  })
}

test "a record that's intact but doesn't fit the journal isn't passed over" with scenarios {
  early = Entry { at: Moment.epoch(), entered: Moment.epoch(), event: :voided(6, "typo") }
  again = Standard { name: "again", equivalent_mass: 1 }
  damaged = "the journal is damaged: a record is repeated or out of place"
  (misfit, reason) = each(
    // A later build may have written it.
    (copy "not a record".bytes, "can't replay its record 11"),
    (bytes.encode(Record.added("NaOH", again)), damaged),
    (bytes.encode(Record.logged("unknown", early)), damaged),
    (bytes.encode(Record.logged("NaOH", early)), damaged),
  )

  with_history(() => {
    main_host().run_function(() => {
      var log = wal.open_blocking("journal", "records", _ => true)
      log.append(misfit)
      wal.ended(log)
    })

    expect is_unreadable(run_command("list"), reason)
    expect is_unreadable(run_command(Example.weigh.arguments), reason)

    // A journal with one file is read in another way.
    spare = Layout.all.first_where(layout => contents(layout.records).contains("vinegar"))?.spare
    remove_file(spare else panic("a file has the records"))
    expect is_unreadable(run_command("list"), reason)
  })
}

test "a journal in which an entry is duplicated is neither shown nor added to" with scenarios {
  number = each(6, 4)
  with_saved_journal(ordinary_journal, () => {
    file = Layout.as_made.records
    line = copy record_lines(contents(file))[number]
    merged = contents(file).replace(line, concat([line, line]))
    write_file(file, merged)

    for command in ["list", "audit NaOH"] { expect is_unreadable(run_command(command), "damaged") }
    for command in Example.all {
      expect is_unreadable(run_command(command.arguments), "damaged")
    }

    expect contents(file) == merged
  })
}

test "any record that's duplicated anywhere among the others is damage" with scenarios {
  layout = each(Layout.all)
  with_history_in(layout, () => {
    for command in [Example.void, :assay, :assay, :standardize, :withdraw] {
      _ = ok(command.arguments)
    }

    saved = contents(layout.records)
    lines = record_lines(saved)
    expect lines.size == 15
    for duplicate in lines {
      for previous in lines {
        write_file(layout.records, saved.replace(previous, concat([previous, duplicate])))
        expect is_unreadable(run_command("audit NaOH"), "damaged")
        expect is_unreadable(run_command(Example.add.arguments), "damaged")
      }
    }
  })
}

test "two assays that were logged alike both stay" with scenarios {
  with_history(() => {
    for _ in 0..2 { _ = ok(Example.assay.arguments) }
    expect ok("results NaOH").count("2027-01-06T09:00:00Z  wine") == 2
  })
}
