// Journals that have lost one of their files, or both.
import io
import system
import server/scenarios {
  main_host, power_loss, remove_file, run_command, set_disk_fault, start_command, write_file,
}
import ../main {
  Example, Layout, add, contents, is_unreadable, ok, ordinary_journal, refused, with_empty_disk,
  with_history, with_history_in, with_saved_journal, with_titrant,
}

// Removes or empties a file, in a way that a later power cut can't undo.
fn lose(file: Str) {
  is_removed = each(true, false)
  main_host().run_function(() => {
    path = system.any_path(file)
    if is_removed { io.remove(path) } else { io.save(path, "") }
  })
}

// Whichever of these comes first mustn't leave a journal that the other accepts.
fn read_and_add_in_each_order() -> [Str; 2] {
  each(["list", Example.add.arguments], [Example.add.arguments, "list"])
}

test "a journal that has lost its spare file loses nothing" with scenarios {
  layout = each(Layout.all)
  with_history_in(layout, () => {
    before = ok("audit NaOH")
    remove_file(layout.spare)
    expect run_command("audit NaOH").stdout == before
    added = ok(Example.assay.arguments)
    expect ok("audit NaOH").starts_with(before + added)
  })
}

test "two reads of a journal that has lost its spare file both succeed" with scenarios {
  with_history_in(:as_made, () => {
    before = ok("list")
    remove_file(Layout.as_made.spare)
    set_disk_fault(:slow(1s))
    readers = [start_command("list"), start_command("list")]
    for reader in readers {
      expect reader.wait_for_exit(1m) == 0
      expect reader.stdout() == before
    }
  })
}

test "a journal that has lost its records doesn't pass for an empty one" with scenarios {
  layout = each(Layout.all)
  with_history_in(layout, () => {
    // The spare may be one that was lost earlier, and made again.
    if each(false, true) {
      remove_file(layout.spare)
      expect run_command("list").exit_code == 0
    }

    lose(layout.records)
    for command in read_and_add_in_each_order() {
      expect is_unreadable(run_command(command), "damaged")
    }
  })
}

test "after a full disk, a journal that has lost its records is still refused" with scenarios {
  layout = each(Layout.all)
  with_history_in(layout, () => {
    _ = ok(Example.weigh.arguments)
    power_loss()
    set_disk_fault(:full)
    for _ in 0..2 { expect run_command(Example.assay.arguments).exit_code == 3 }
    set_disk_fault(:ok)
    expect contents(layout.spare).is_empty()

    lose(layout.records)
    for command in read_and_add_in_each_order() {
      expect is_unreadable(run_command(command), "damaged")
    }
  })
}

test "a journal with entries that has lost both files is refused, and left as it is"
    with scenarios {
  with_history(() => {
    for layout in Layout.all { lose(layout.records) }
    before = main_host().edit_disk(disk => disk.files)
    for command in Example.all {
      expect is_unreadable(run_command(command.arguments), "damaged")
    }

    expect main_host().edit_disk(disk => disk.files) == before
  })
}

test "records that are all zeros don't pass for an empty journal" with scenarios {
  with_history_in(:as_made, () => {
    write_file(Layout.as_made.records, List.filled(4096, u8(0)))
    lose(Layout.as_made.spare)
    for command in read_and_add_in_each_order() {
      expect is_unreadable(run_command(command), "damaged")
    }
  })
}

test "an earlier build's journal that has only an empty spare file is refused" with scenarios {
  with_empty_disk(() => {
    write_file(Layout.as_made.spare, "")
    for command in Example.all {
      expect is_unreadable(run_command(command.arguments), "damaged")
    }
  })
}

test "whatever stops a write, losing a file afterward is noticed or costs no entry" with scenarios {
  with_saved_journal(ordinary_journal, () => {
    before = ok("audit NaOH")

    // With no note that its last record is complete, the log is copied before it's added to.
    (complete, _) = contents(Layout.as_made.records).cut_bytes("\n1662567103 =1028\n")
    write_file(Layout.as_made.records, complete)
    simulate(() => { _ = run_command(Example.assay.arguments) })

    lose(each(Layout.all).records)

    // Each command is judged by itself, since a power cut may bring back a copy of the records.
    for _ in 0..2 {
      audit = run_command("audit NaOH")
      expect is_unreadable(audit, "damaged")
        or (audit.exit_code == 0 and audit.stdout.starts_with(before))
      added = run_command(add("NaOH"))
      expect is_unreadable(added, "damaged")
        or (added.exit_code == 1 and added.stderr.contains("already"))
    }
  })
}

test "a refused entry doesn't hide that a lost journal is being started again" with scenarios {
  with_titrant(() => {
    for layout in Layout.all { remove_file(layout.records) }
    expect run_command("weigh NaOH 1 1") == refused("the journal has no titrant named NaOH")
    expect run_command(Example.add.arguments).stderr.contains("a new empty one was created")
  })
}
