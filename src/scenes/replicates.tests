// Weighing a replicate, voiding it, and entering it again by mistake.
import server/scenarios { CommandResult, run_command }
import ../main { add, ok, refused, to_the_second, with_titrant }

fn repeat_of(number: Int) -> CommandResult {
  refused("that repeats #{number}, a waiting replicate with the same mass, net volume and time")
}

fn repeat_warning(number: Int) -> Text {
  "titrant: WARNING: #{number} is waiting with the same mass and net volume. "
    + "If this one is a repeat, it can be voided\n"
}

test "replicates are saved, and an audit shows which were entered later" with scenarios {
  with_titrant(() => {
    expect ok("weigh NaOH 250000 25000 --at 2027-01-04T10:00:00+01:00")
      == "#1 2027-01-04T09:00:00Z replicate: 250000 µg, 25000 µL, 0.10000000 mol/L\n"
    _ = ok("weigh NaOH 250100 25000")
    expect to_the_second(ok("audit NaOH")) == """
      NaOH, standardized against acid at 100 g/mol
      #1 2027-01-04T09:00:00Z replicate: 250000 µg, 25000 µL, 0.10000000 mol/L
        entered later, at 2027-01-07T12:00:00Z
      #2 2027-01-07T12:00:00Z replicate: 250100 µg, 25000 µL, 0.10004000 mol/L

      """
  })
}

test "a refused entry leaves the journal as it was" with scenarios {
  with_titrant(() => {
    _ = ok("weigh NaOH 1 1 --at 2027-01-04T09:00:00Z")
    before = ok("audit NaOH")
    expect run_command("weigh NaOH 0 25000") == refused("the mass has to be more than zero")
    expect run_command("weigh NaOH 250000 -1") == refused("the volume has to be more than zero")
    expect run_command("weigh NaOH 9223372036854775807 1")
      == refused("that mass and volume give a concentration too small or too large to record")
    expect run_command("weigh NaOH 1 1 --at 2027-01-08T00:00:00Z")
      == refused("that time is in the future")
    expect run_command("weigh NaOH 1 1 --at 2027-01-03T00:00:00Z")
      == refused("that's earlier than the titrant's latest entry, at 2027-01-04T09:00:00Z")
    expect run_command("weigh HCl 1 1") == refused("the journal has no titrant named HCl")
    expect run_command("add NaOH --standard KHP --equivalent-mass 1")
      == refused("there's already a titrant named NaOH")
    expect ok("audit NaOH") == before
  })
}

test "a voided replicate stays in the audit" with scenarios {
  with_titrant(() => {
    replicate = ok("weigh NaOH 25000 25000")
    expect to_the_second(ok("void NaOH 1 'a digit is missing'"))
      == "#2 2027-01-07T12:00:00Z voided #1: a digit is missing\n"
    expect run_command("void NaOH 1 again")
      == refused("#1 isn't a replicate that's waiting to be used")
    expect ok("audit NaOH").contains(replicate)
  })
}

test "a weighing that's entered again is refused, or gets a warning if its time differs"
    with scenarios {
  with_titrant(() => {
    _ = ok(add("KOH"))
    first = "weigh KOH 512300 25060 --at 2026-12-01T09:00:00Z"
    expect ok(first) == "#1 2026-12-01T09:00:00Z replicate: 512300 µg, 25060 µL, 0.10010193 mol/L\n"
    expect run_command(first) == repeat_of(1)

    at = "--at 2026-12-01T09:10:00Z"
    expect run_command("weigh KOH 512300 25060 {at}") == CommandResult {
      stdout: "#2 2026-12-01T09:10:00Z replicate: 512300 µg, 25060 µL, 0.10010193 mol/L\n",
      stderr: repeat_warning(1),
    }

    // This one is out of order too, but it's more use to know that it's already there.
    expect run_command(first) == repeat_of(1)

    blanked = "weigh KOH 512300 25100 --blank 40 {at}"
    expect run_command(blanked) == repeat_of(2)
    expect ok("void KOH 2 'the blank is missing' {at}")
      == "#3 2026-12-01T09:10:00Z voided #2: the blank is missing\n"
    expect run_command(blanked) == CommandResult {
      stdout: "#4 2026-12-01T09:10:00Z replicate: 512300 µg, 25060 µL (read 25100, blank 40), 0.10010193 mol/L\n",
      stderr: repeat_warning(1),
    }

    expect ok("list").ends_with("KOH      -      never         2\n")
    expect not ok("audit KOH").contains("WARNING")
    expect run_command("weigh KOH 512300 25060").stderr == repeat_warning(4)
  })
}
