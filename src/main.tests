// These tests run the real main on a simulated machine. Those in scenes/ share its helpers.
import time
import server/scenarios {
  CommandResult, main_host, move_clock, power_loss, read_file_bytes, remove_file, run_command,
  start_command, write_file,
}

// Runs a command that has to succeed, and returns what it printed.
pub fn ok(arguments: Str) -> Text {
  result = run_command(arguments)
  expect result == CommandResult { stdout: result.stdout }
  result.stdout
}

pub fn refused(message: Str) -> CommandResult {
  CommandResult { exit_code: 1, stderr: "titrant: {message}\n" }
}

// A simulated command takes some milliseconds, so this cuts the clock's readings to the second.
pub fn to_the_second(output: Str) -> Text {
  (before, some(rest)) = output.cut_text("T12:00:00.") else return output
  (_, some(after)) = rest.cut('Z') else return output
  "{before}T12:00:00Z{to_the_second(after)}"
}

pub fn jump_warning(previous: Str, new: Str) -> Text {
  "titrant: WARNING: {new} mol/L differs by more than 5% from the previous {previous} mol/L. "
    + "A mistaken standardization can be withdrawn, and a fresh batch needs a name of its own\n"
}

pub fn is_unreadable(result: CommandResult, reason: Str) -> Bool {
  result.exit_code == 3 and result.stdout == "" and result.stderr.contains(reason)
}

pub fn contents(path: Str) -> List<u8> { read_file_bytes(path) else panic("the file is there") }

pub fn add(name: Str) -> Text { "add '{name}' --standard KHP --equivalent-mass 204.2212" }

// An example of each command, for the journal that with_history leaves. They give their times, so
// that their output doesn't depend on the clock.
pub table Example | arguments: Str {
  add             | "add HCl --standard base --equivalent-mass 50"
  weigh           | "weigh NaOH 240400 25000 --at 2027-01-06T09:00:00Z"
  void            | "void NaOH 6 typo --at 2027-01-06T09:00:00Z"
  assay           | "assay NaOH wine 5000 --at 2027-01-06T09:00:00Z"
  standardize     | "standardize NaOH --at 2027-01-06T09:00:00Z"
  withdraw        | "withdraw NaOH 4 damp --at 2027-01-06T09:00:00Z"
  results         | "results NaOH"
}

// Weighs replicates that have these masses for each `volume`. Each is larger than the last, so that
// none repeats another.
pub fn weigh_all(masses: [Int], at: Str, name: Str = "NaOH", volume: Int = 25_000) {
  for index, mass in masses {
    _ = ok("weigh {name} {mass * (index + 1)} {volume * (index + 1)} --at {at}")
  }
}

// Weighs the replicates and standardizes at the same time, and returns what that printed.
pub fn standardize_from(masses: [Int], at: Str, name: Str = "NaOH", volume: Int = 25_000) -> Text {
  weigh_all(masses, at, name, volume)
  ok("standardize {name} --at {at}")
}

pub fn with_empty_disk(scene: fn()) { scenarios.run(main, autostart: false, scene) }

// Starts at noon on 2027-01-07, with a titrant for which 250,000 µg and 25,000 µL are 0.1 mol/L.
pub fn with_titrant(scene: fn()) {
  with_empty_disk(() => {
    noon = time.parse("2027-01-07T12:00:00Z") else panic("that's a time")
    move_clock(noon - Clock.now())
    expect run_command("add NaOH --standard acid --equivalent-mass 100") == CommandResult {
      stdout: "NaOH, standardized against acid at 100 g/mol\n",
      stderr: "journal: records wasn't in journal, so a new empty one was created there\n",
    }

    scene()
  })
}

// Leaves NaOH with an assay to correct and four replicates waiting.
pub fn with_history(scene: fn()) {
  with_titrant(() => {
    _ = standardize_from([250_000, 250_000, 250_000], "2027-01-01T09:00:00Z")
    _ = ok("assay NaOH vinegar 20000 --at 2027-01-02T09:00:00Z")
    weigh_all([240_000, 240_100, 240_200, 240_300], "2027-01-05T09:00:00Z")
    scene()
  })
}

// Leaves NaOH with the standardizations #4, #9 and #14, and the assays #5 and #10 between them. A
// damp standard made #9 read 4% high.
pub fn with_damp_standard(scene: fn()) {
  with_titrant(() => {
    _ = standardize_from([250_000, 250_000, 250_000], "2026-12-01T10:00:00Z")
    _ = ok("assay NaOH a 20000 --at 2026-12-02T10:00:00Z")
    _ = standardize_from([260_000, 260_000, 260_000], "2026-12-03T10:00:00Z")
    _ = ok("assay NaOH b 20000 --at 2026-12-04T10:00:00Z")
    _ = standardize_from([247_500, 247_500, 247_500], "2026-12-05T10:00:00Z")
    scene()
  })
}

// One of the log's two files holds the records, and the other is spare.
pub table Layout | records: Str        | spare: Str {
  as_made        | "journal/records.0" | "journal/records.1"
  moved          | "journal/records.1" | "journal/records.0"
}

pub fn with_history_in(layout: Layout, scene: fn()) {
  with_history(() => {
    // After a power loss, opening the log to write copies it to the other file.
    if layout is :moved {
      power_loss()
      expect run_command("weigh NaOH 0 0") == refused("the mass has to be more than zero")
    }

    expect contents(layout.records).contains("vinegar")
    expect not contents(layout.spare).contains("NaOH")
    scene()
  })
}

// The built program wrote these files, for the commands in README.md. Don't make them again: they
// stand for the journals that labs already have.
pub const ordinary_journal = embed "samples/ordinary/"

// An earlier build wrote these too. They have a standardization from replicates that disagree,
// names that look alike, and a name, a standard, a sample and a reason that are only U+200B.
pub const misleading_journal = embed "samples/misleading/"

pub fn with_saved_journal(files: [(Str, [u8])], scene: fn()) {
  with_empty_disk(() => {
    for (name, saved) in files { write_file("journal/{name}", saved) }
    scene()
  })
}

test "replicates are saved, and an audit shows which were entered later" with scenarios {
  with_titrant(() => {
    expect ok("weigh NaOH 250000 25000 --at 2027-01-04T10:00:00+01:00")
      == "#1 2027-01-04T09:00:00Z replicate: 250000 µg, 25000 µL, 0.10000000 mol/L\n"
    _ = ok("weigh NaOH 250100 25000")
    expect to_the_second(ok("audit NaOH")) == """
      NaOH, standardized against acid at 100 g/mol
      #1 2027-01-04T09:00:00Z replicate: 250000 µg, 25000 µL, 0.10000000 mol/L
        entered later, at 2027-01-07T12:00:00Z
      #2 2027-01-07T12:00:00Z replicate: 250100 µg, 25000 µL, 0.10004000 mol/L

      """
  })
}

test "a refused entry leaves the journal as it was" with scenarios {
  with_titrant(() => {
    _ = ok("weigh NaOH 1 1 --at 2027-01-04T09:00:00Z")
    before = ok("audit NaOH")
    expect run_command("weigh NaOH 0 25000") == refused("the mass has to be more than zero")
    expect run_command("weigh NaOH 250000 -1") == refused("the volume has to be more than zero")
    expect run_command("weigh NaOH 9223372036854775807 1")
      == refused("that mass and volume give a concentration too small or too large to record")
    expect run_command("weigh NaOH 1 1 --at 2027-01-08T00:00:00Z")
      == refused("that time is in the future")
    expect run_command("weigh NaOH 1 1 --at 2027-01-03T00:00:00Z")
      == refused("that's earlier than the titrant's latest entry, at 2027-01-04T09:00:00Z")
    expect run_command("weigh HCl 1 1") == refused("the journal has no titrant named HCl")
    expect run_command("add NaOH --standard KHP --equivalent-mass 1")
      == refused("there's already a titrant named NaOH")
    expect ok("audit NaOH") == before
  })
}

fn looks_like(existing: Str) -> CommandResult {
  refused("that name looks too much like that of the titrant \"{existing}\"")
}

test "a name that looks like a titrant's is refused, and doesn't reach it" with scenarios {
  name = each("naoh", "NaOH ", "naoh ", "Na\u{200b}OH")
  with_titrant(() => {
    before = ok("list")
    expect run_command(add(name)) == looks_like("NaOH")
    expect run_command("weigh '{name}' 1 1") == refused("the journal has no titrant named {name}")
    expect ok("list") == before
  })
}

test "a name is saved as it was typed, and a refusal gives it that way" with scenarios {
  with_titrant(() => {
    name = " Ce\u{301}rium\u{200b} "
    expect ok(add(name)) == "{name}, standardized against KHP at 204.2212 g/mol\n"
    expect run_command(add("c\u{e9}rium")) == looks_like(name)
    _ = ok("weigh '{name}' 250000 25000")
  })
}

test "an argument that can't be read exits with 2" with scenarios {
  with_titrant(() => {
    for arguments in [
      "weigh NaOH 0.25 25000",
      "weigh NaOH 1 9223372036854775808",
      "weigh NaOH 1 1 --at yesterday",
      "standardize NaOH --blank 40",
      "add ' ' --standard KHP --equivalent-mass 1",
      "add HCl --standard KHP --equivalent-mass 0",
      "add HCl --standard KHP --equivalent-mass 1.0000001",
    ] {
      expect run_command(arguments).exit_code == 2
    }
  })
}

test "a mistyped folder isn't made into a journal" with scenarios {
  with_titrant(() => {
    unknown = refused("the journal has no titrant named NaOH")
    expect run_command("--journal typo weigh NaOH 1 1") == unknown
    expect run_command("--journal typo audit NaOH") == unknown
    expect read_file_bytes("typo/records.0") is none
    expect read_file_bytes("journal/records.0") is not none
  })
}

// The ways for there to be no journal.
type Vacancy = no_folder | empty_folder | other_files

test "where there's no journal, only adding a titrant changes the disk" with scenarios {
  command = each(
    Example.all.filter(example => example != :add).map(example => copy example.arguments)
      + ["list", "audit NaOH"]
  )
  with_empty_disk(() => {
    vacancy = each(Vacancy.all)
    if vacancy is not :no_folder { write_file("journal/notes.txt", "not a journal") }
    if vacancy is :empty_folder { remove_file("journal/notes.txt") }

    before = main_host().edit_disk(disk => (disk.files, disk.folders))
    expect run_command(command).exit_code == if command == "list" { 0 } else { 1 }
    expect main_host().edit_disk(disk => (disk.files, disk.folders)) == before
  })
}

test "an entry whose output is lost is still recorded" with scenarios {
  with_titrant(() => {
    process = start_command("weigh NaOH 1 1")
    process.close_output()
    expect process.wait_for_exit(1m) == 4
    expect ok("audit NaOH").contains("#1")
  })
}

// Adds KOH, whose replicates #1 to #3 have a blank of 40, no blank and a blank of 0. #4 is their
// standardization.
fn with_blanks(scene: fn()) {
  with_titrant(() => {
    _ = ok(add("KOH"))
    expect ok("weigh KOH 512300 25100 --blank 40 --at 2026-12-10T09:00:00Z")
      == "#1 2026-12-10T09:00:00Z replicate: 512300 µg, 25060 µL (read 25100, blank 40), 0.10010193 mol/L\n"
    expect run_command("weigh KOH 508900 24900 --blank -40 --at 2026-12-10T09:10:00Z")
      == refused("the blank can't be negative")
    expect ok("weigh KOH 508900 24900 --at 2026-12-10T09:10:00Z")
      == "#2 2026-12-10T09:10:00Z replicate: 508900 µg, 24900 µL, 0.10007654 mol/L\n"
    expect ok("weigh KOH 510700 24980 --blank 0 --at 2026-12-10T09:20:00Z")
      == "#3 2026-12-10T09:20:00Z replicate: 510700 µg, 24980 µL (read 24980, blank 0), 0.10010888 mol/L\n"
    expect ok("standardize KOH --at 2026-12-10T10:00:00Z") == """
      #4 2026-12-10T10:00:00Z standardized: 0.10009578 mol/L, the mean of #1 #2 #3
        Grubbs's test of 3: G = 1.130387 for #2, critical 1.154305, no outlier

      """
    scene()
  })
}

test "the audit shows each replicate's own reading and blank, if it had one" with scenarios {
  with_blanks(() => {
    expect ok("audit KOH").lines().filter(line => line.contains("replicate")).join("\n") == """
      #1 2026-12-10T09:00:00Z replicate: 512300 µg, 25060 µL (read 25100, blank 40), 0.10010193 mol/L
      #2 2026-12-10T09:10:00Z replicate: 508900 µg, 24900 µL, 0.10007654 mol/L
      #3 2026-12-10T09:20:00Z replicate: 510700 µg, 24980 µL (read 24980, blank 0), 0.10010888 mol/L
      """
  })
}

test "an assay's amount comes from its net volume, and its blank doesn't carry over"
    with scenarios {
  with_blanks(() => {
    at = "--at 2026-12-10T14:00:00Z"
    assay = ok("assay KOH vinegar-7 2000 --blank 35 {at}")
    expect assay
      == "#5 2026-12-10T14:00:00Z assay of vinegar-7: 1965 µL (read 2000, blank 35), 0.10009578 mol/L, 196.688 µmol\n"
    expect ok("results KOH") == """
      entry  time                  sample       µL       mol/L     µmol  corrected mol/L  corrected µmol
      #5     2026-12-10T14:00:00Z  vinegar-7  1965  0.10009578  196.688                -               -

      """
    expect ok("audit KOH").contains(assay)
    expect ok("assay KOH wine 2000 {at}")
      .ends_with("wine: 2000 µL, 0.10009578 mol/L, 200.192 µmol\n")
    expect ok("assay KOH wine 2000 --blank 0 {at}")
      .ends_with("wine: 2000 µL (read 2000, blank 0), 0.10009578 mol/L, 200.192 µmol\n")
  })
}

test "a standardization and a withdrawal each correct an assay by its net volume" with scenarios {
  with_blanks(() => {
    assay = ok("assay KOH vinegar-7 2000 --blank 35 --at 2026-12-10T14:00:00Z")

    // The assay is halfway to #9, and a quarter of the way to #13. Each gives it 0.099 mol/L.
    standardization = standardize_from([19_994_117; 3], "2026-12-10T18:00:00Z", "KOH", 1_000_000)
    _ = standardize_from([19_546_554; 3], "2026-12-11T02:00:00Z", "KOH", 1_000_000)

    correction =
      "  corrected #5 from 0.10009578 mol/L, 196.688 µmol to 0.09900000 mol/L, 194.535 µmol\n"
    results = """
      entry  time                  sample       µL       mol/L     µmol  corrected mol/L  corrected µmol
      #5     2026-12-10T14:00:00Z  vinegar-7  1965  0.10009578  196.688       0.09900000         194.535

      """
    expect standardization.ends_with(correction) and ok("results KOH") == results
    expect ok("withdraw KOH 9 damp").ends_with(correction) and ok("results KOH") == results
    expect ok("audit KOH").contains(assay) and ok("audit KOH").count(correction) == 2
  })
}

test "a blank that's negative, too large or not a whole number records nothing" with scenarios {
  command = each("weigh KOH 512300 2000", "assay KOH vinegar-7 2000")
  with_blanks(() => {
    before = ok("audit KOH")
    for blank in [-1, Int.min_value()] {
      expect run_command("{command} --blank {blank}") == refused("the blank can't be negative")
    }

    for blank in [2000, 2001, Int.max_value()] {
      expect run_command("{command} --blank {blank}")
        == refused("the blank has to be less than the volume that was read")
    }

    for blank in ["0.5", "-0.5", "40.0", "4e1", "forty", "''", "", "9223372036854775808"] {
      expect run_command("{command} --blank {blank}").exit_code == 2
    }

    expect ok("audit KOH") == before
  })
}

test "the list shows where each titrant stands" with scenarios {
  with_titrant(() => {
    _ = ok("add HCl --standard base --equivalent-mass 50")
    _ = ok("weigh HCl 250000 25000")
    _ = standardize_from([250_000, 250_000, 250_000], "2027-01-01T09:00:00Z")
    expect ok("list") == """
      titrant  mol/L       standardized          replicates waiting
      NaOH     0.10000000  2027-01-01T09:00:00Z  0
      HCl      -           never                 1

      """
  })
}

test "a voided replicate stays in the audit" with scenarios {
  with_titrant(() => {
    replicate = ok("weigh NaOH 25000 25000")
    expect to_the_second(ok("void NaOH 1 'a digit is missing'"))
      == "#2 2027-01-07T12:00:00Z voided #1: a digit is missing\n"
    expect run_command("void NaOH 1 again")
      == refused("#1 isn't a replicate that's waiting to be used")
    expect ok("audit NaOH").contains(replicate)
  })
}

// Each place where a command takes new text.
const text_commands: List<Text> = [
  "add 'TEXT' --standard KHP --equivalent-mass 1",
  "add HCl --standard 'TEXT' --equivalent-mass 1",
  "assay NaOH 'TEXT' 1000",
  "void NaOH 6 'TEXT'",
  "withdraw NaOH 5 'TEXT'",
]

test "new text with nothing to see is refused as blank text is" with scenarios {
  command = each(text_commands)
  with_history(() => {
    before = ok("list") + ok("audit NaOH")
    for text in [" ", "\u{200b}", " \u{feff} \u{a0}\u{ad}", "\u{3164}\u{fe0f}\u{e0001}"] {
      failed = run_command(command.replace("TEXT", text))
      expect failed.exit_code == 2 and failed.stdout == ""
      expect failed.stderr.contains("has to be one line of text that isn't blank")
    }

    expect ok("list") + ok("audit NaOH") == before
  })
}

test "text with something to see keeps its invisible characters" with scenarios {
  command = each(text_commands)
  text = "\u{200b} x\u{200d}"
  with_history(() => { expect ok(command.replace("TEXT", text)).contains(text) })
}

test "a journal that an earlier build wrote can be read and added to" with scenarios {
  with_saved_journal(ordinary_journal, () => {
    expect ok("results NaOH") == """
      entry  time                  sample        µL       mol/L      µmol  corrected mol/L  corrected µmol
      #6     2026-12-02T10:00:00Z  vinegar-7  18420  0.10009578  1843.764       0.09987206        1839.643

      """
    expect ok("assay NaOH wine 1000 --at 2026-12-04T09:00:00Z")
      == "#13 2026-12-04T09:00:00Z assay of wine: 1000 µL, 0.09964834 mol/L, 99.648 µmol\n"
  })
}

test "the entries that an earlier build recorded can be withdrawn" with scenarios {
  with_saved_journal(ordinary_journal, () => {
    before = ok("audit NaOH")
    at = "--at 2026-12-04T09:00:00Z"
    expect ok("withdraw NaOH 12 damp {at}").ends_with("#12: damp\n  uncorrected #6\n")
    expect ok("results NaOH").ends_with("1843.764                -               -\n")
    expect ok("withdraw NaOH 5 damp {at}").ends_with("#5: damp\n  uncorrected #6, suspect\n")
    expect ok("withdraw NaOH 6 typo {at}") == "#15 2026-12-04T09:00:00Z withdrew #6: typo\n"
    expect ok("audit NaOH").starts_with(before)
  })
}

test "a blank can be entered in an earlier build's journal, and changes no earlier entry"
    with scenarios {
  with_saved_journal(ordinary_journal, () => {
    before = ok("audit NaOH")
    expect not before.contains("blank")
    assay = ok("assay NaOH wine 1035 --blank 35 --at 2026-12-04T09:00:00Z")
    expect assay.ends_with("wine: 1000 µL (read 1035, blank 35), 0.09964834 mol/L, 99.648 µmol\n")
    expect ok("audit NaOH").starts_with(before + assay)
  })
}

test "misleading entries that an earlier build recorded read as they did" with scenarios {
  with_saved_journal(misleading_journal, () => {
    expect ok("list") == """
      titrant  mol/L       standardized          replicates waiting
      NaOH     0.07000000  2026-12-03T09:00:00Z  0
      naoh     -           never                 0
      NaOH     -           never                 0
      \u{200b}         -           never                 0

      """
    expect ok("results NaOH") == """
      entry  time                  sample    µL       mol/L     µmol  corrected mol/L  corrected µmol
      #5     2026-12-02T09:00:00Z  \u{200b}        1000  0.10000000  100.000       0.08500000          85.000

      """
    audit = ok("audit NaOH")
    expect audit.contains("voided #6: \u{200b}\n")
    expect audit.contains("standardized: 0.07000000 mol/L, the mean of #7 #8 #9\n")
    expect ok("audit \u{200b}") == "\u{200b}, standardized against \u{200b} at 20 g/mol\n"
  })
}

test "each titrant with a misleading name takes new entries under that exact name" with scenarios {
  // Their equivalent masses differ, so the concentration shows which was reached.
  (name, concentration) = each(
    ("NaOH", "0.10000000"),
    ("naoh", "0.20000000"),
    ("'NaOH '", "0.40000000"),
    ("\u{200b}", "0.50000000"),
  )

  with_saved_journal(misleading_journal, () => {
    at = "--at 2026-12-04T09:00:00Z"
    weigh_all([250_000; 4], "2026-12-04T09:00:00Z", name)
    _ = ok("void {name} {if name == "NaOH" { 12 } else { 1 }} spilled {at}")
    result = run_command("standardize {name} {at}")
    stderr = if name == "NaOH" { jump_warning("0.07000000", concentration) } else { "" }
    expect result == CommandResult { stdout: result.stdout, stderr }
    expect result.stdout.contains("standardized: {concentration} mol/L")
    _ = ok("assay {name} wine 1000 {at}")
    expect ok("results {name}").contains("wine    1000  {concentration}")
    _ = ok(Example.add.arguments)
  })
}

test "of names that already look alike, a refusal gives the exact one or else the first"
    with scenarios {
  with_saved_journal(misleading_journal, () => {
    expect run_command(add("naoh")) == refused("there's already a titrant named naoh")
    expect run_command(add("NAOH")) == looks_like("NaOH")
  })
}

fn repeat_of(number: Int) -> CommandResult {
  refused("that repeats #{number}, a waiting replicate with the same mass, net volume and time")
}

fn repeat_warning(number: Int) -> Text {
  "titrant: WARNING: #{number} is waiting with the same mass and net volume. "
    + "If this one is a repeat, it can be voided\n"
}

test "a weighing that's entered again is refused, or gets a warning if its time differs"
    with scenarios {
  with_titrant(() => {
    _ = ok(add("KOH"))
    first = "weigh KOH 512300 25060 --at 2026-12-01T09:00:00Z"
    expect ok(first) == "#1 2026-12-01T09:00:00Z replicate: 512300 µg, 25060 µL, 0.10010193 mol/L\n"
    expect run_command(first) == repeat_of(1)

    at = "--at 2026-12-01T09:10:00Z"
    expect run_command("weigh KOH 512300 25060 {at}") == CommandResult {
      stdout: "#2 2026-12-01T09:10:00Z replicate: 512300 µg, 25060 µL, 0.10010193 mol/L\n",
      stderr: repeat_warning(1),
    }

    // This one is out of order too, but it's more use to know that it's already there.
    expect run_command(first) == repeat_of(1)

    blanked = "weigh KOH 512300 25100 --blank 40 {at}"
    expect run_command(blanked) == repeat_of(2)
    expect ok("void KOH 2 'the blank is missing' {at}")
      == "#3 2026-12-01T09:10:00Z voided #2: the blank is missing\n"
    expect run_command(blanked) == CommandResult {
      stdout: "#4 2026-12-01T09:10:00Z replicate: 512300 µg, 25060 µL (read 25100, blank 40), 0.10010193 mol/L\n",
      stderr: repeat_warning(1),
    }

    expect ok("list").ends_with("KOH      -      never         2\n")
    expect not ok("audit KOH").contains("WARNING")
    expect run_command("weigh KOH 512300 25060").stderr == repeat_warning(4)
  })
}

test "a folder that ends in /. is that folder" with scenarios {
  with_empty_disk(() => {
    added = run_command("--journal new/. {add("NaOH")}")
    expect added.exit_code == 0
    expect added.stdout == "NaOH, standardized against KHP at 204.2212 g/mol\n"
    expect contents("new/records.0").contains("NaOH")

    _ = ok("--journal new weigh NaOH 512300 25060")
    _ = ok("--journal new/. weigh NaOH 508900 24900")
    expect ok("--journal new/. list") == """
      titrant  mol/L  standardized  replicates waiting
      NaOH     -      never         2

      """
  })
}

test "every command reaches the same journal, however its folder is spelled" with scenarios {
  start = each("", "./", "journal/../")
  end = each("", "/", "/.") + each("", "/", "/.")
  with_history(() => {
    for command in Example.all {
      output = ok("--journal {start}journal{end} {command.arguments}")
      expect (ok("audit HCl") + ok("audit NaOH") + ok("results NaOH")).contains(output)
    }

    for view in ["list", "audit NaOH"] {
      expect ok("--journal {start}journal{end} {view}") == ok(view)
    }
  })
}
