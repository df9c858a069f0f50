// Reading the arguments, finding the journal's folder, and losing the output.
import server/scenarios {
  main_host, read_file_bytes, remove_file, run_command, start_command, write_file,
}
import ../main { Example, add, contents, ok, refused, with_empty_disk, with_history, with_titrant }

// The ways for there to be no journal.
type Vacancy = no_folder | empty_folder | other_files

test "an argument that can't be read exits with 2" with scenarios {
  with_titrant(() => {
    for arguments in [
      "weigh NaOH 0.25 25000",
      "weigh NaOH 1 9223372036854775808",
      "weigh NaOH 1 1 --at yesterday",
      "standardize NaOH --blank 40",
      "add ' ' --standard KHP --equivalent-mass 1",
      "add HCl --standard KHP --equivalent-mass 0",
      "add HCl --standard KHP --equivalent-mass 1.0000001",
    ] {
      expect run_command(arguments).exit_code == 2
    }
  })
}

test "a mistyped folder isn't made into a journal" with scenarios {
  with_titrant(() => {
    unknown = refused("the journal has no titrant named NaOH")
    expect run_command("--journal typo weigh NaOH 1 1") == unknown
    expect run_command("--journal typo audit NaOH") == unknown
    expect read_file_bytes("typo/records.0") is none
    expect read_file_bytes("journal/records.0") is not none
  })
}

test "where there's no journal, only adding a titrant changes the disk" with scenarios {
  command = each(
    Example.all.filter(example => example != :add).map(example => copy example.arguments)
      + ["list", "audit NaOH"]
  )
  with_empty_disk(() => {
    vacancy = each(Vacancy.all)
    if vacancy is not :no_folder { write_file("journal/notes.txt", "not a journal") }
    if vacancy is :empty_folder { remove_file("journal/notes.txt") }

    before = main_host().edit_disk(disk => (disk.files, disk.folders))
    expect run_command(command).exit_code == if command == "list" { 0 } else { 1 }
    expect main_host().edit_disk(disk => (disk.files, disk.folders)) == before
  })
}

test "a folder that ends in /. is that folder" with scenarios {
  with_empty_disk(() => {
    added = run_command("--journal new/. {add("NaOH")}")
    expect added.exit_code == 0
    expect added.stdout == "NaOH, standardized against KHP at 204.2212 g/mol\n"
    expect contents("new/records.0").contains("NaOH")

    _ = ok("--journal new weigh NaOH 512300 25060")
    _ = ok("--journal new/. weigh NaOH 508900 24900")
    expect ok("--journal new/. list") == """
      titrant  mol/L  standardized  replicates waiting
      NaOH     -      never         2

      """
  })
}

test "every command reaches the same journal, however its folder is spelled" with scenarios {
  start = each("", "./", "journal/../")
  end = each("", "/", "/.") + each("", "/", "/.")
  with_history(() => {
    for command in Example.all {
      output = ok("--journal {start}journal{end} {command.arguments}")
      expect (ok("audit HCl") + ok("audit NaOH") + ok("results NaOH")).contains(output)
    }

    for view in ["list", "audit NaOH"] {
      expect ok("--journal {start}journal{end} {view}") == ok(view)
    }
  })
}

test "an entry whose output is lost is still recorded" with scenarios {
  with_titrant(() => {
    process = start_command("weigh NaOH 1 1")
    process.close_output()
    expect process.wait_for_exit(1m) == 4
    expect ok("audit NaOH").contains("#1")
  })
}
