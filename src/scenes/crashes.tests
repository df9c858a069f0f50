// Crashes, power cuts, failing disks and commands that overlap.
import server/scenarios {
  check_all_or_nothing, check_concurrent, power_loss, run_command, set_disk_fault, start_command,
}
import ../main { Example, ok, with_damp_standard, with_empty_disk, with_history, with_history_in }

const views: List<Text> = ["list", "results NaOH"]

test "a crash or a failing disk leaves an entry whole or absent" with scenarios {
  command = each(Example.add, :weigh, :void, :assay, :standardize, :withdraw)
  with_history(() => check_all_or_nothing(command.arguments, reads: views))
}

test "a crash leaves an entry with its reading and its blank, or absent" with scenarios {
  command = "{each(Example.weigh, :assay).arguments} --blank 35"
  with_history(() => check_all_or_nothing(command, reads: views))
}

test "a crash leaves a withdrawal with all of its corrections, or absent" with scenarios {
  withdraw = "withdraw NaOH 9 damp --at 2026-12-06T10:00:00Z"
  with_damp_standard(() => check_all_or_nothing(withdraw, reads: views))
}

test "a crash leaves a standardization whole or absent once the records have moved" with scenarios {
  with_history_in(:moved, () => check_all_or_nothing(Example.standardize.arguments, reads: views))
}

test "a crash while the journal is being made leaves it usable" with scenarios {
  with_empty_disk(() => { check_all_or_nothing(Example.add.arguments, reads: ["list"]) })
}

test "a power cut can't leave a new journal looking as if it had lost its first file"
    with scenarios {
  with_empty_disk(() => {
    faults = "crash(Disk.lock, 1), oppositely_torn_power_loss(crash, 1), order(171388354)"
    check_all_or_nothing(Example.add.arguments, reads: ["list"], replay: faults)
  })
}

test "every recorded entry survives a power loss" with scenarios {
  with_history(() => {
    for command in Example.all {
      _ = ok(command.arguments)
      before = ok("audit NaOH") + ok("list")
      power_loss()
      expect ok("audit NaOH") + ok("list") == before
    }
  })
}

test "a disk that fails is reported, and nothing is recorded" with scenarios {
  with_history(() => {
    before = ok("audit NaOH")
    set_disk_fault(each(:full, :error))
    failed = run_command(Example.standardize.arguments)
    expect failed.exit_code == 3 and failed.stdout == ""
    set_disk_fault(:ok)
    expect ok("audit NaOH") == before
  })
}

test "two commands at once act as if one ran after the other" (first: Example, second: Example)
    with scenarios {
  with_history(() => check_concurrent(first.arguments, second.arguments, reads: views))
}

test "two withdrawals at once each correct from what the other left" with scenarios {
  at = "--at 2026-12-06T10:00:00Z"
  other = "withdraw NaOH {each(5, 9, 14)} typo {at}"
  with_damp_standard(() => check_concurrent("withdraw NaOH 9 damp {at}", other, reads: views))
}

test "of two analysts who enter one weighing at once, just one is recorded" with scenarios {
  with_history(() => {
    analysts = [start_command(Example.weigh.arguments), start_command(Example.weigh.arguments)]
    expect analysts.filter_map(analyst => analyst.wait_for_exit(1m)).sorted() == [0, 1]
    expect ok("audit NaOH").count("240400 µg") == 1
  })
}
