// The helpers that the tests in scenes/ share. Those tests have a file for each topic, and run the
// real main on a simulated machine.
import time
import server/scenarios {
  CommandResult, move_clock, power_loss, read_file_bytes, run_command, write_file,
}

// Runs a command that has to succeed, and returns what it printed.
pub fn ok(arguments: Str) -> Text {
  result = run_command(arguments)
  expect result == CommandResult { stdout: result.stdout }
  result.stdout
}

pub fn refused(message: Str) -> CommandResult {
  CommandResult { exit_code: 1, stderr: "titrant: {message}\n" }
}

// A simulated command takes some milliseconds, so this cuts the clock's readings to the second.
pub fn to_the_second(output: Str) -> Text {
  (before, some(rest)) = output.cut_text("T12:00:00.") else return output
  (_, some(after)) = rest.cut('Z') else return output
  "{before}T12:00:00Z{to_the_second(after)}"
}

pub fn jump_warning(previous: Str, new: Str) -> Text {
  "titrant: WARNING: {new} mol/L differs by more than 5% from the previous {previous} mol/L. "
    + "A mistaken standardization can be withdrawn, and a fresh batch needs a name of its own\n"
}

// Whether the command exited with 3 for this reason, and showed nothing from the journal.
pub fn is_unreadable(result: CommandResult, reason: Str) -> Bool {
  result.exit_code == 3 and result.stdout == "" and result.stderr.contains(reason)
}

pub fn contents(path: Str) -> List<u8> { read_file_bytes(path) else panic("the file is there") }

pub fn add(name: Str) -> Text { "add '{name}' --standard KHP --equivalent-mass 204.2212" }

// An example of each command, for the journal that with_history leaves. They give their times, so
// that their output doesn't depend on the clock.
pub table Example | arguments: Str {
  add             | "add HCl --standard base --equivalent-mass 50"
  weigh           | "weigh NaOH 240400 25000 --at 2027-01-06T09:00:00Z"
  void            | "void NaOH 6 typo --at 2027-01-06T09:00:00Z"
  assay           | "assay NaOH wine 5000 --at 2027-01-06T09:00:00Z"
  standardize     | "standardize NaOH --at 2027-01-06T09:00:00Z"
  withdraw        | "withdraw NaOH 4 damp --at 2027-01-06T09:00:00Z"
  results         | "results NaOH"
}

// Weighs replicates that have these masses for each `volume`. Each is larger than the last, so that
// none repeats another.
pub fn weigh_all(masses: [Int], at: Str, name: Str = "NaOH", volume: Int = 25_000) {
  for index, mass in masses {
    _ = ok("weigh {name} {mass * (index + 1)} {volume * (index + 1)} --at {at}")
  }
}

// Weighs the replicates and standardizes at the same time, and returns what that printed.
pub fn standardize_from(masses: [Int], at: Str, name: Str = "NaOH", volume: Int = 25_000) -> Text {
  weigh_all(masses, at, name, volume)
  ok("standardize {name} --at {at}")
}

pub fn with_empty_disk(scene: fn()) { scenarios.run(main, autostart: false, scene) }

// Starts at noon on 2027-01-07, with a titrant for which 250,000 µg and 25,000 µL are 0.1 mol/L.
pub fn with_titrant(scene: fn()) {
  with_empty_disk(() => {
    noon = time.parse("2027-01-07T12:00:00Z") else panic("that's a time")
    move_clock(noon - Clock.now())
    expect run_command("add NaOH --standard acid --equivalent-mass 100") == CommandResult {
      stdout: "NaOH, standardized against acid at 100 g/mol\n",
      stderr: "journal: records wasn't in journal, so a new empty one was created there\n",
    }

    scene()
  })
}

// Leaves NaOH with an assay to correct and four replicates waiting.
pub fn with_history(scene: fn()) {
  with_titrant(() => {
    _ = standardize_from([250_000, 250_000, 250_000], "2027-01-01T09:00:00Z")
    _ = ok("assay NaOH vinegar 20000 --at 2027-01-02T09:00:00Z")
    weigh_all([240_000, 240_100, 240_200, 240_300], "2027-01-05T09:00:00Z")
    scene()
  })
}

// Leaves NaOH with the standardizations #4, #9 and #14, and the assays #5 and #10 between them. A
// damp standard made #9 read 4% high.
pub fn with_damp_standard(scene: fn()) {
  with_titrant(() => {
    _ = standardize_from([250_000, 250_000, 250_000], "2026-12-01T10:00:00Z")
    _ = ok("assay NaOH a 20000 --at 2026-12-02T10:00:00Z")
    _ = standardize_from([260_000, 260_000, 260_000], "2026-12-03T10:00:00Z")
    _ = ok("assay NaOH b 20000 --at 2026-12-04T10:00:00Z")
    _ = standardize_from([247_500, 247_500, 247_500], "2026-12-05T10:00:00Z")
    scene()
  })
}

// One of the log's two files holds the records, and the other is spare.
pub table Layout | records: Str        | spare: Str {
  as_made        | "journal/records.0" | "journal/records.1"
  moved          | "journal/records.1" | "journal/records.0"
}

pub fn with_history_in(layout: Layout, scene: fn()) {
  with_history(() => {
    // After a power loss, opening the log to write copies it to the other file.
    if layout is :moved {
      power_loss()
      expect run_command("weigh NaOH 0 0") == refused("the mass has to be more than zero")
    }

    expect contents(layout.records).contains("vinegar")
    expect not contents(layout.spare).contains("NaOH")
    scene()
  })
}

// An earlier build wrote these files, in which #5 and #12 are standardizations and #6 is an assay.
// Don't make them again: they stand for the journals that labs already have.
pub const ordinary_journal = embed "scenes/journals/ordinary/"

// An earlier build wrote these too. They have a standardization from replicates that disagree,
// names that look alike, and a name, a standard, a sample and a reason that are only U+200B.
pub const misleading_journal = embed "scenes/journals/misleading/"

pub fn with_saved_journal(files: [(Str, [u8])], scene: fn()) {
  with_empty_disk(() => {
    for (name, saved) in files { write_file("journal/{name}", saved) }
    scene()
  })
}
