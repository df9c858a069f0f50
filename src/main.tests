// These tests run the real main on a simulated machine. Those in scenes/ share its helpers.
import time
import server/scenarios {
  CommandResult, main_host, move_clock, power_loss, read_file_bytes, remove_file, run_command,
  start_command, write_file,
}

// Runs a command that has to succeed, and returns what it printed.
pub fn ok(arguments: Str) -> Text {
  result = run_command(arguments)
  expect result == CommandResult { stdout: result.stdout }
  result.stdout
}

pub fn refused(message: Str) -> CommandResult {
  CommandResult { exit_code: 1, stderr: "titrant: {message}\n" }
}

// A simulated command takes some milliseconds, so this cuts the clock's readings to the second.
pub fn to_the_second(output: Str) -> Text {
  (before, some(rest)) = output.cut_text("T12:00:00.") else return output
  (_, some(after)) = rest.cut('Z') else return output
  "{before}T12:00:00Z{to_the_second(after)}"
}

pub fn jump_warning(previous: Str, new: Str) -> Text {
  "titrant: WARNING: {new} mol/L differs by more than 5% from the previous {previous} mol/L. "
    + "A mistaken standardization can be withdrawn, and a fresh batch needs a name of its own\n"
}

pub fn is_unreadable(result: CommandResult, reason: Str) -> Bool {
  result.exit_code == 3 and result.stdout == "" and result.stderr.contains(reason)
}

pub fn contents(path: Str) -> List<u8> { read_file_bytes(path) else panic("the file is there") }

pub fn add(name: Str) -> Text { "add '{name}' --standard KHP --equivalent-mass 204.2212" }

// An example of each command, for the journal that with_history leaves. They give their times, so
// that their output doesn't depend on the clock.
pub table Example | arguments: Str {
  add             | "add HCl --standard base --equivalent-mass 50"
  weigh           | "weigh NaOH 240400 25000 --at 2027-01-06T09:00:00Z"
  void            | "void NaOH 6 typo --at 2027-01-06T09:00:00Z"
  assay           | "assay NaOH wine 5000 --at 2027-01-06T09:00:00Z"
  standardize     | "standardize NaOH --at 2027-01-06T09:00:00Z"
  withdraw        | "withdraw NaOH 4 damp --at 2027-01-06T09:00:00Z"
  results         | "results NaOH"
}

// Weighs replicates that have these masses for each `volume`. Each is larger than the last, so that
// none repeats another.
pub fn weigh_all(masses: [Int], at: Str, name: Str = "NaOH", volume: Int = 25_000) {
  for index, mass in masses {
    _ = ok("weigh {name} {mass * (index + 1)} {volume * (index + 1)} --at {at}")
  }
}

// Weighs the replicates and standardizes at the same time, and returns what that printed.
pub fn standardize_from(masses: [Int], at: Str, name: Str = "NaOH", volume: Int = 25_000) -> Text {
  weigh_all(masses, at, name, volume)
  ok("standardize {name} --at {at}")
}

pub fn with_empty_disk(scene: fn()) { scenarios.run(main, autostart: false, scene) }

// Starts at noon on 2027-01-07, with a titrant for which 250,000 µg and 25,000 µL are 0.1 mol/L.
pub fn with_titrant(scene: fn()) {
  with_empty_disk(() => {
    noon = time.parse("2027-01-07T12:00:00Z") else panic("that's a time")
    move_clock(noon - Clock.now())
    expect run_command("add NaOH --standard acid --equivalent-mass 100") == CommandResult {
      stdout: "NaOH, standardized against acid at 100 g/mol\n",
      stderr: "journal: records wasn't in journal, so a new empty one was created there\n",
    }

    scene()
  })
}

// Leaves NaOH with an assay to correct and four replicates waiting.
pub fn with_history(scene: fn()) {
  with_titrant(() => {
    _ = standardize_from([250_000, 250_000, 250_000], "2027-01-01T09:00:00Z")
    _ = ok("assay NaOH vinegar 20000 --at 2027-01-02T09:00:00Z")
    weigh_all([240_000, 240_100, 240_200, 240_300], "2027-01-05T09:00:00Z")
    scene()
  })
}

// Leaves NaOH with the standardizations #4, #9 and #14, and the assays #5 and #10 between them. A
// damp standard made #9 read 4% high.
pub fn with_damp_standard(scene: fn()) {
  with_titrant(() => {
    _ = standardize_from([250_000, 250_000, 250_000], "2026-12-01T10:00:00Z")
    _ = ok("assay NaOH a 20000 --at 2026-12-02T10:00:00Z")
    _ = standardize_from([260_000, 260_000, 260_000], "2026-12-03T10:00:00Z")
    _ = ok("assay NaOH b 20000 --at 2026-12-04T10:00:00Z")
    _ = standardize_from([247_500, 247_500, 247_500], "2026-12-05T10:00:00Z")
    scene()
  })
}

// One of the log's two files holds the records, and the other is spare.
pub table Layout | records: Str        | spare: Str {
  as_made        | "journal/records.0" | "journal/records.1"
  moved          | "journal/records.1" | "journal/records.0"
}

pub fn with_history_in(layout: Layout, scene: fn()) {
  with_history(() => {
    // After a power loss, opening the log to write copies it to the other file.
    if layout is :moved {
      power_loss()
      expect run_command("weigh NaOH 0 0") == refused("the mass has to be more than zero")
    }

    expect contents(layout.records).contains("vinegar")
    expect not contents(layout.spare).contains("NaOH")
    scene()
  })
}

// The built program wrote these files, for the commands in README.md. Don't make them again: they
// stand for the journals that labs already have.
pub const ordinary_journal = embed "samples/ordinary/"

// An earlier build wrote these too. They have a standardization from replicates that disagree,
// names that look alike, and a name, a standard, a sample and a reason that are only U+200B.
pub const misleading_journal = embed "samples/misleading/"

pub fn with_saved_journal(files: [(Str, [u8])], scene: fn()) {
  with_empty_disk(() => {
    for (name, saved) in files { write_file("journal/{name}", saved) }
    scene()
  })
}

test "replicates are saved, and an audit shows which were entered later" with scenarios {
  with_titrant(() => {
    expect ok("weigh NaOH 250000 25000 --at 2027-01-04T10:00:00+01:00")
      == "#1 2027-01-04T09:00:00Z replicate: 250000 µg, 25000 µL, 0.10000000 mol/L\n"
    _ = ok("weigh NaOH 250100 25000")
    expect to_the_second(ok("audit NaOH")) == """
      NaOH, standardized against acid at 100 g/mol
      #1 2027-01-04T09:00:00Z replicate: 250000 µg, 25000 µL, 0.10000000 mol/L
        entered later, at 2027-01-07T12:00:00Z
      #2 2027-01-07T12:00:00Z replicate: 250100 µg, 25000 µL, 0.10004000 mol/L

      """
  })
}

test "a refused entry leaves the journal as it was" with scenarios {
  with_titrant(() => {
    _ = ok("weigh NaOH 1 1 --at 2027-01-04T09:00:00Z")
    before = ok("audit NaOH")
    expect run_command("weigh NaOH 0 25000") == refused("the mass has to be more than zero")
    expect run_command("weigh NaOH 250000 -1") == refused("the volume has to be more than zero")
    expect run_command("weigh NaOH 9223372036854775807 1")
      == refused("that mass and volume give a concentration too small or too large to record")
    expect run_command("weigh NaOH 1 1 --at 2027-01-08T00:00:00Z")
      == refused("that time is in the future")
    expect run_command("weigh NaOH 1 1 --at 2027-01-03T00:00:00Z")
      == refused("that's earlier than the titrant's latest entry, at 2027-01-04T09:00:00Z")
    expect run_command("weigh HCl 1 1") == refused("the journal has no titrant named HCl")
    expect run_command("add NaOH --standard KHP --equivalent-mass 1")
      == refused("there's already a titrant named NaOH")
    expect ok("audit NaOH") == before
  })
}

fn looks_like(existing: Str) -> CommandResult {
  refused("that name looks too much like that of the titrant \"{existing}\"")
}

test "a name that looks like a titrant's is refused, and doesn't reach it" with scenarios {
  name = each("naoh", "NaOH ", "naoh ", "Na\u{200b}OH")
  with_titrant(() => {
    before = ok("list")
    expect run_command(add(name)) == looks_like("NaOH")
    expect run_command("weigh '{name}' 1 1") == refused("the journal has no titrant named {name}")
    expect ok("list") == before
  })
}

test "a name is saved as it was typed, and a refusal gives it that way" with scenarios {
  with_titrant(() => {
    name = " Ce\u{301}rium\u{200b} "
    expect ok(add(name)) == "{name}, standardized against KHP at 204.2212 g/mol\n"
    expect run_command(add("c\u{e9}rium")) == looks_like(name)
    _ = ok("weigh '{name}' 250000 25000")
  })
}

test "an argument that can't be read exits with 2" with scenarios {
  with_titrant(() => {
    for arguments in [
      "weigh NaOH 0.25 25000",
      "weigh NaOH 1 9223372036854775808",
      "weigh NaOH 1 1 --at yesterday",
      "standardize NaOH --blank 40",
      "add ' ' --standard KHP --equivalent-mass 1",
      "add HCl --standard KHP --equivalent-mass 0",
      "add HCl --standard KHP --equivalent-mass 1.0000001",
    ] {
      expect run_command(arguments).exit_code == 2
    }
  })
}

test "a mistyped folder isn't made into a journal" with scenarios {
  with_titrant(() => {
    unknown = refused("the journal has no titrant named NaOH")
    expect run_command("--journal typo weigh NaOH 1 1") == unknown
    expect run_command("--journal typo audit NaOH") == unknown
    expect read_file_bytes("typo/records.0") is none
    expect read_file_bytes("journal/records.0") is not none
  })
}

// The ways for there to be no journal.
type Vacancy = no_folder | empty_folder | other_files

test "where there's no journal, only adding a titrant changes the disk" with scenarios {
  command = each(
    Example.all.filter(example => example != :add).map(example => copy example.arguments)
      + ["list", "audit NaOH"]
  )
  with_empty_disk(() => {
    vacancy = each(Vacancy.all)
    if vacancy is not :no_folder { write_file("journal/notes.txt", "not a journal") }
    if vacancy is :empty_folder { remove_file("journal/notes.txt") }

    before = main_host().edit_disk(disk => (disk.files, disk.folders))
    expect run_command(command).exit_code == if command == "list" { 0 } else { 1 }
    expect main_host().edit_disk(disk => (disk.files, disk.folders)) == before
  })
}

test "an entry whose output is lost is still recorded" with scenarios {
  with_titrant(() => {
    process = start_command("weigh NaOH 1 1")
    process.close_output()
    expect process.wait_for_exit(1m) == 4
    expect ok("audit NaOH").contains("#1")
  })
}

test "a standardization shows each pass of Grubbs's test" with scenarios {
  with_titrant(() => {
    expect standardize_from([250_000, 260_000, 250_250, 250_500], "2027-01-04T09:00:00Z") == """
      #5 2027-01-04T09:00:00Z standardized: 0.10010000 mol/L, the mean of #1 #3 #4
        Grubbs's test of 4: G = 1.498687 for #2, critical 1.481250, dropped
        Grubbs's test of 3: G = 1.000000 for #1, critical 1.154305, no outlier

      """
    weigh_all([250_000, 250_000], "2027-01-04T09:00:00Z")
    expect run_command("standardize NaOH --at 2027-01-04T09:00:00Z")
      == refused("a standardization needs 3 replicates, and the titrant has 2 waiting")
    weigh_all([253_000], "2027-01-04T09:00:00Z")
    expect run_command("standardize NaOH --at 2027-01-04T09:00:00Z")
      == refused("a standardization has to be later than the previous one")
    expect ok("standardize NaOH --at 2027-01-05T09:00:00Z") == """
      #9 2027-01-05T09:00:00Z standardized: 0.10040000 mol/L, the mean of #6 #7 #8
        Grubbs's test of 3: G = 1.154701 for #8, critical 1.154305, WARNING: an outlier, but kept to leave three

      """
  })
}

fn disagreement(kept: Str) -> CommandResult {
  refused(
    "the replicates disagree by more than 2% ({kept}), so void a mistaken one or weigh another"
  )
}

test "a missing digit among three replicates is refused, until a fourth outweighs it"
    with scenarios {
  with_titrant(() => {
    _ = ok("add KOH --standard KHP --equivalent-mass 204.2212")
    _ = ok("weigh KOH 511000 25110 --at 2026-12-03T09:00:00Z")
    _ = ok("weigh KOH 50940 25040 --at 2026-12-03T09:10:00Z")
    _ = ok("weigh KOH 513200 25210 --at 2026-12-03T09:20:00Z")
    expect run_command("standardize KOH --at 2026-12-03T09:30:00Z")
      == disagreement("#1 0.09964910 mol/L, #2 0.00996148 mol/L, #3 0.09968114 mol/L")

    expect ok("weigh KOH 509400 25040 --at 2026-12-03T09:25:00Z")
      == "#4 2026-12-03T09:25:00Z replicate: 509400 µg, 25040 µL, 0.09961478 mol/L\n"
    expect ok("standardize KOH --at 2026-12-03T09:30:00Z") == """
      #5 2026-12-03T09:30:00Z standardized: 0.09964834 mol/L, the mean of #1 #3 #4
        Grubbs's test of 4: G = 1.500000 for #2, critical 1.481250, dropped
        Grubbs's test of 3: G = 1.011254 for #4, critical 1.154305, no outlier

      """
  })
}

test "two slips that hide each other are refused, until they're voided" with scenarios {
  with_titrant(() => {
    for mass in [250_000, 250_100, 249_900, 25_000, 25_010] { _ = ok("weigh NaOH {mass} 12250") }
    good = "#1 0.20408163 mol/L, #2 0.20416327 mol/L, #3 0.20400000 mol/L"
    expect run_command("standardize NaOH")
      == disagreement("{good}, #4 0.02040816 mol/L, #5 0.02041633 mol/L")

    for number in [4, 5] { _ = ok("void NaOH {number} 'a digit is missing'") }
    expect ok("standardize NaOH").contains("0.20408163 mol/L, the mean of #1 #2 #3\n")
  })
}

test "replicates may be exactly 2% apart, and no more" with scenarios {
  with_titrant(() => {
    expect standardize_from([247_500, 250_000, 252_500], "2027-01-04T09:00:00Z")
      .contains("standardized: 0.10000000 mol/L")
    weigh_all([247_499, 250_000, 252_500], "2027-01-05T09:00:00Z")
    expect run_command("standardize NaOH --at 2027-01-05T09:00:00Z")
      == disagreement("#5 0.09899960 mol/L, #6 0.10000000 mol/L, #7 0.10100000 mol/L")
  })
}

test "replicates that disagree correct nothing, and even a dropped one still waits" with scenarios {
  with_titrant(() => {
    _ = standardize_from([250_000, 250_000, 250_000], "2027-01-01T09:00:00Z")
    _ = ok("assay NaOH vinegar 20000 --at 2027-01-02T09:00:00Z")
    weigh_all([240_000, 2_500_000, 250_000, 260_000], "2027-01-05T09:00:00Z")
    before = ok("audit NaOH") + ok("results NaOH")
    expect run_command("standardize NaOH --at 2027-01-05T09:00:00Z")
      == disagreement("#6 0.09600000 mol/L, #8 0.10000000 mol/L, #9 0.10400000 mol/L")
    expect ok("audit NaOH") + ok("results NaOH") == before
    expect ok("list").ends_with("  4\n")
    _ = ok("void NaOH 7 'a digit too many'")
  })
}

// Adds KOH, whose replicates #1 to #3 have a blank of 40, no blank and a blank of 0. #4 is their
// standardization.
fn with_blanks(scene: fn()) {
  with_titrant(() => {
    _ = ok(add("KOH"))
    expect ok("weigh KOH 512300 25100 --blank 40 --at 2026-12-10T09:00:00Z")
      == "#1 2026-12-10T09:00:00Z replicate: 512300 µg, 25060 µL (read 25100, blank 40), 0.10010193 mol/L\n"
    expect run_command("weigh KOH 508900 24900 --blank -40 --at 2026-12-10T09:10:00Z")
      == refused("the blank can't be negative")
    expect ok("weigh KOH 508900 24900 --at 2026-12-10T09:10:00Z")
      == "#2 2026-12-10T09:10:00Z replicate: 508900 µg, 24900 µL, 0.10007654 mol/L\n"
    expect ok("weigh KOH 510700 24980 --blank 0 --at 2026-12-10T09:20:00Z")
      == "#3 2026-12-10T09:20:00Z replicate: 510700 µg, 24980 µL (read 24980, blank 0), 0.10010888 mol/L\n"
    expect ok("standardize KOH --at 2026-12-10T10:00:00Z") == """
      #4 2026-12-10T10:00:00Z standardized: 0.10009578 mol/L, the mean of #1 #2 #3
        Grubbs's test of 3: G = 1.130387 for #2, critical 1.154305, no outlier

      """
    scene()
  })
}

test "the audit shows each replicate's own reading and blank, if it had one" with scenarios {
  with_blanks(() => {
    expect ok("audit KOH").lines().filter(line => line.contains("replicate")).join("\n") == """
      #1 2026-12-10T09:00:00Z replicate: 512300 µg, 25060 µL (read 25100, blank 40), 0.10010193 mol/L
      #2 2026-12-10T09:10:00Z replicate: 508900 µg, 24900 µL, 0.10007654 mol/L
      #3 2026-12-10T09:20:00Z replicate: 510700 µg, 24980 µL (read 24980, blank 0), 0.10010888 mol/L
      """
  })
}

test "an assay's amount comes from its net volume, and its blank doesn't carry over"
    with scenarios {
  with_blanks(() => {
    at = "--at 2026-12-10T14:00:00Z"
    assay = ok("assay KOH vinegar-7 2000 --blank 35 {at}")
    expect assay
      == "#5 2026-12-10T14:00:00Z assay of vinegar-7: 1965 µL (read 2000, blank 35), 0.10009578 mol/L, 196.688 µmol\n"
    expect ok("results KOH") == """
      entry  time                  sample       µL       mol/L     µmol  corrected mol/L  corrected µmol
      #5     2026-12-10T14:00:00Z  vinegar-7  1965  0.10009578  196.688                -               -

      """
    expect ok("audit KOH").contains(assay)
    expect ok("assay KOH wine 2000 {at}")
      .ends_with("wine: 2000 µL, 0.10009578 mol/L, 200.192 µmol\n")
    expect ok("assay KOH wine 2000 --blank 0 {at}")
      .ends_with("wine: 2000 µL (read 2000, blank 0), 0.10009578 mol/L, 200.192 µmol\n")
  })
}

test "a standardization and a withdrawal each correct an assay by its net volume" with scenarios {
  with_blanks(() => {
    assay = ok("assay KOH vinegar-7 2000 --blank 35 --at 2026-12-10T14:00:00Z")

    // The assay is halfway to #9, and a quarter of the way to #13. Each gives it 0.099 mol/L.
    standardization = standardize_from([19_994_117; 3], "2026-12-10T18:00:00Z", "KOH", 1_000_000)
    _ = standardize_from([19_546_554; 3], "2026-12-11T02:00:00Z", "KOH", 1_000_000)

    correction =
      "  corrected #5 from 0.10009578 mol/L, 196.688 µmol to 0.09900000 mol/L, 194.535 µmol\n"
    results = """
      entry  time                  sample       µL       mol/L     µmol  corrected mol/L  corrected µmol
      #5     2026-12-10T14:00:00Z  vinegar-7  1965  0.10009578  196.688       0.09900000         194.535

      """
    expect standardization.ends_with(correction) and ok("results KOH") == results
    expect ok("withdraw KOH 9 damp").ends_with(correction) and ok("results KOH") == results
    expect ok("audit KOH").contains(assay) and ok("audit KOH").count(correction) == 2
  })
}

test "a blank that's negative, too large or not a whole number records nothing" with scenarios {
  command = each("weigh KOH 512300 2000", "assay KOH vinegar-7 2000")
  with_blanks(() => {
    before = ok("audit KOH")
    for blank in [-1, Int.min_value()] {
      expect run_command("{command} --blank {blank}") == refused("the blank can't be negative")
    }

    for blank in [2000, 2001, Int.max_value()] {
      expect run_command("{command} --blank {blank}")
        == refused("the blank has to be less than the volume that was read")
    }

    for blank in ["0.5", "-0.5", "40.0", "4e1", "forty", "''", "", "9223372036854775808"] {
      expect run_command("{command} --blank {blank}").exit_code == 2
    }

    expect ok("audit KOH") == before
  })
}

test "an assay is logged against the latest standardization" with scenarios {
  with_titrant(() => {
    expect run_command("assay NaOH vinegar 18420")
      == refused("the titrant hasn't been standardized yet")
    _ = standardize_from([250_000, 250_250, 250_500], "2027-01-04T09:00:00Z")
    expect run_command("assay NaOH vinegar 0") == refused("the volume has to be more than zero")
    expect ok("assay NaOH 'vinegar 7' 18420 --at 2027-01-04T15:00:00Z")
      == "#5 2027-01-04T15:00:00Z assay of vinegar 7: 18420 µL, 0.10010000 mol/L, 1843.842 µmol\n"
    expect ok("assay NaOH sea 9223372036854775807").ends_with(" 923259540889163058.281 µmol\n")
  })
}

test "an audit shows an assay as it was logged, and its correction" with scenarios {
  with_titrant(() => {
    _ = standardize_from([250_000, 250_000, 250_000], "2027-01-01T09:00:00Z")
    assay = ok("assay NaOH vinegar 20000 --at 2027-01-02T09:00:00Z")
    weigh_all([240_000, 240_000, 240_000], "2027-01-05T09:00:00Z")
    before = ok("audit NaOH")
    standardization = ok("standardize NaOH --at 2027-01-05T09:00:00Z")
    expect standardization == """
      #9 2027-01-05T09:00:00Z standardized: 0.09600000 mol/L, the mean of #6 #7 #8
        Grubbs's test of 3: G = 0.000000 for #6, critical 1.154305, no outlier
        corrected #5 from 0.10000000 mol/L, 2000.000 µmol to 0.09900000 mol/L, 1980.000 µmol

      """
    expect before.contains(assay) and ok("audit NaOH").starts_with(before + standardization)
  })
}

test "results show both values, and one titrant's drift doesn't touch another's" with scenarios {
  with_titrant(() => {
    _ = ok("add HCl --standard base --equivalent-mass 50")
    _ = standardize_from([250_000, 250_000, 250_000], "2027-01-01T09:00:00Z", "HCl")
    _ = ok("assay HCl soda 500 --at 2027-01-02T09:00:00Z")

    _ = standardize_from([250_000, 250_000, 250_000], "2027-01-01T09:00:00Z")
    _ = ok("assay NaOH vinegar 20000 --at 2027-01-02T09:00:00Z")
    _ = standardize_from([240_000, 240_000, 240_000], "2027-01-05T09:00:00Z")
    _ = ok("assay NaOH wine 5000 --at 2027-01-06T09:00:00Z")

    expect ok("results NaOH") == """
      entry  time                  sample      µL       mol/L      µmol  corrected mol/L  corrected µmol
      #5     2027-01-02T09:00:00Z  vinegar  20000  0.10000000  2000.000       0.09900000        1980.000
      #10    2027-01-06T09:00:00Z  wine      5000  0.09600000   480.000                -               -

      """
    expect ok("results HCl") == """
      entry  time                  sample   µL       mol/L     µmol  corrected mol/L  corrected µmol
      #5     2027-01-02T09:00:00Z  soda    500  0.20000000  100.000                -               -

      """
  })
}

test "each assay keeps the correction from the standardization that followed it" with scenarios {
  with_titrant(() => {
    _ = standardize_from([250_000, 250_000, 250_000], "2027-01-01T09:00:00Z")
    _ = ok("assay NaOH a 20000 --at 2027-01-01T21:00:00Z")
    _ = ok("assay NaOH b 10 --at 2027-01-02T21:00:00Z")
    _ = standardize_from([240_000, 240_000, 240_000], "2027-01-03T09:00:00Z")
    _ = ok("assay NaOH c 1000 --at 2027-01-04T09:00:00Z")
    weigh_all([270_000, 270_000, 270_000], "2027-01-06T09:00:00Z")
    expect run_command("standardize NaOH --at 2027-01-06T09:00:00Z").stderr
      == jump_warning("0.09600000", "0.10800000")
    _ = ok("assay NaOH d 1000 --at 2027-01-06T09:00:00Z")

    expect ok("results NaOH") == """
      entry  time                  sample     µL       mol/L      µmol  corrected mol/L  corrected µmol
      #5     2027-01-01T21:00:00Z  a       20000  0.10000000  2000.000       0.09900000        1980.000
      #6     2027-01-02T21:00:00Z  b          10  0.10000000     1.000       0.09700000           0.970
      #11    2027-01-04T09:00:00Z  c        1000  0.09600000    96.000       0.10000000         100.000
      #16    2027-01-06T09:00:00Z  d        1000  0.10800000   108.000                -               -

      """
  })
}

test "the list shows where each titrant stands" with scenarios {
  with_titrant(() => {
    _ = ok("add HCl --standard base --equivalent-mass 50")
    _ = ok("weigh HCl 250000 25000")
    _ = standardize_from([250_000, 250_000, 250_000], "2027-01-01T09:00:00Z")
    expect ok("list") == """
      titrant  mol/L       standardized          replicates waiting
      NaOH     0.10000000  2027-01-01T09:00:00Z  0
      HCl      -           never                 1

      """
  })
}

test "a voided replicate stays in the audit" with scenarios {
  with_titrant(() => {
    replicate = ok("weigh NaOH 25000 25000")
    expect to_the_second(ok("void NaOH 1 'a digit is missing'"))
      == "#2 2027-01-07T12:00:00Z voided #1: a digit is missing\n"
    expect run_command("void NaOH 1 again")
      == refused("#1 isn't a replicate that's waiting to be used")
    expect ok("audit NaOH").contains(replicate)
  })
}

test "a withdrawn assay keeps its row, and is never corrected again" with scenarios {
  with_titrant(() => {
    _ = standardize_from([250_000, 250_000, 250_000], "2027-01-01T09:00:00Z")
    _ = ok("assay NaOH a 20000 --at 2027-01-02T09:00:00Z")
    _ = standardize_from([240_000, 240_000, 240_000], "2027-01-03T09:00:00Z")
    for sample in ["b", "c"] { _ = ok("assay NaOH {sample} 1000 --at 2027-01-04T09:00:00Z") }

    before = ok("audit NaOH")
    withdrawal = ok("withdraw NaOH 5 'wrong sample' --at 2027-01-04T10:00:00Z")
    expect withdrawal == "#12 2027-01-04T10:00:00Z withdrew #5: wrong sample\n"
    expect ok("audit NaOH").starts_with(before + withdrawal)

    _ = ok("withdraw NaOH 10 typo --at 2027-01-04T10:00:00Z")
    standardization = standardize_from([250_000, 250_000, 250_000], "2027-01-05T09:00:00Z")
    expect standardization.count("corrected") == 1 and standardization.contains("corrected #11")
    expect ok("results NaOH") == """
      entry  time                  sample     µL       mol/L      µmol  corrected mol/L  corrected µmol
      #5     2027-01-02T09:00:00Z  a       20000  0.10000000  2000.000        withdrawn       withdrawn
      #10    2027-01-04T09:00:00Z  b        1000  0.09600000    96.000        withdrawn       withdrawn
      #11    2027-01-04T09:00:00Z  c        1000  0.09600000    96.000       0.09800000          98.000

      """
  })
}

test "a day's work with an offset, a spared outlier, a tie in rounding and a withdrawal"
    with scenarios {
  with_titrant(() => {
    expect ok("add HCl --standard 'sodium carbonate' --equivalent-mass 52.9940")
      == "HCl, standardized against sodium carbonate at 52.994 g/mol\n"
    expect ok("weigh HCl 132485 25000 --at 2026-12-14T10:00:00+01:00")
      == "#1 2026-12-14T09:00:00Z replicate: 132485 µg, 25000 µL, 0.10000000 mol/L\n"
    expect ok("weigh HCl 105988 20000 --at 2026-12-14T09:10:00Z")
      == "#2 2026-12-14T09:10:00Z replicate: 105988 µg, 20000 µL, 0.10000000 mol/L\n"
    expect ok("weigh HCl 132500 25000 --at 2026-12-14T09:20:00Z")
      == "#3 2026-12-14T09:20:00Z replicate: 132500 µg, 25000 µL, 0.10001132 mol/L\n"
    expect ok("standardize HCl --at 2026-12-14T09:30:00Z") == """
      #4 2026-12-14T09:30:00Z standardized: 0.10000377 mol/L, the mean of #1 #2 #3
        Grubbs's test of 3: G = 1.154701 for #3, critical 1.154305, WARNING: an outlier, but kept to leave three

      """

    // The exact amount is 5000.1885 µmol.
    expect ok("assay HCl 'soda ash 3' 50000 --at 2026-12-14T09:30:00Z")
      == "#5 2026-12-14T09:30:00Z assay of soda ash 3: 50000 µL, 0.10000377 mol/L, 5000.188 µmol\n"
    expect ok("withdraw HCl 5 'the end point was overshot' --at 2026-12-14T11:00:00Z")
      == "#6 2026-12-14T11:00:00Z withdrew #5: the end point was overshot\n"
    expect ok("results HCl") == """
      entry  time                  sample         µL       mol/L      µmol  corrected mol/L  corrected µmol
      #5     2026-12-14T09:30:00Z  soda ash 3  50000  0.10000377  5000.188        withdrawn       withdrawn

      """
  })
}

test "withdrawing a standardization corrects afresh between its neighbors" with scenarios {
  with_damp_standard(() => {
    expect ok("withdraw NaOH 9 'damp KHP' --at 2026-12-06T10:00:00Z") == """
      #15 2026-12-06T10:00:00Z withdrew #9: damp KHP
        corrected #5 from 0.10000000 mol/L, 2000.000 µmol to 0.09975000 mol/L, 1995.000 µmol
        corrected #10 from 0.10400000 mol/L, 2080.000 µmol to 0.09925000 mol/L, 1985.000 µmol

      """
    expect ok("results NaOH") == """
      entry  time                  sample     µL       mol/L      µmol  corrected mol/L  corrected µmol
      #5     2026-12-02T10:00:00Z  a       20000  0.10000000  2000.000       0.09975000        1995.000
      #10    2026-12-04T10:00:00Z  b       20000  0.10400000  2080.000       0.09925000        1985.000

      """
    expect run_command("withdraw NaOH 9 again")
      == refused("#9 isn't an assay or a standardization that still stands")
  })
}

test "once the latest is withdrawn, the one before it is used, and no replicate is freed"
    with scenarios {
  with_damp_standard(() => {
    at = "--at 2026-12-05T10:00:00Z"
    _ = ok("weigh NaOH 125000 12500 {at}")
    expect ok("withdraw NaOH 14 'wrong bottle' {at}")
      == "#16 2026-12-05T10:00:00Z withdrew #14: wrong bottle\n  uncorrected #10\n"
    expect ok("list").ends_with("NaOH     0.10400000  2026-12-03T10:00:00Z  1\n")
    expect ok("assay NaOH c 1000 {at}").contains("0.10400000 mol/L")
    expect run_command("void NaOH 13 typo {at}")
      == refused("#13 isn't a replicate that's waiting to be used")

    // The next one may have the withdrawn one's time.
    expect standardize_from([250_000, 250_000], "2026-12-05T10:00:00Z") == """
      #20 2026-12-05T10:00:00Z standardized: 0.10000000 mol/L, the mean of #15 #18 #19
        Grubbs's test of 3: G = 0.000000 for #15, critical 1.154305, no outlier
        corrected #10 from 0.10400000 mol/L, 2080.000 µmol to 0.10200000 mol/L, 2040.000 µmol
        corrected #17 from 0.10400000 mol/L, 104.000 µmol to 0.10000000 mol/L, 100.000 µmol

      """
  })
}

test "an assay that loses its correction is suspect if it used a withdrawn standardization"
    with scenarios {
  with_damp_standard(() => {
    _ = ok("withdraw NaOH 9 'damp KHP' --at 2026-12-06T10:00:00Z")
    before = ok("audit NaOH")
    withdrawal = ok("withdraw NaOH 14 'wrong bottle' --at 2026-12-06T11:00:00Z")
    expect withdrawal == """
      #16 2026-12-06T11:00:00Z withdrew #14: wrong bottle
        uncorrected #5
        uncorrected #10, suspect

      """
    expect ok("results NaOH") == """
      entry  time                  sample     µL       mol/L      µmol  corrected mol/L  corrected µmol
      #5     2026-12-02T10:00:00Z  a       20000  0.10000000  2000.000                -               -
      #10    2026-12-04T10:00:00Z  b       20000  0.10400000  2080.000          suspect         suspect

      """

    // The audit keeps those lines, though #5 becomes suspect and #10 is withdrawn.
    _ = ok("withdraw NaOH 10 typo --at 2026-12-06T12:00:00Z")
    expect ok("withdraw NaOH 4 damp --at 2026-12-06T12:00:00Z")
      == "#18 2026-12-06T12:00:00Z withdrew #4: damp\n  uncorrected #5, suspect\n"
    expect ok("audit NaOH").starts_with(before + withdrawal)
  })
}

test "an assay is suspect by which standardization it used, though their values are equal"
    with scenarios {
  with_titrant(() => {
    for day in [1, 2] {
      _ = standardize_from([250_000, 250_000, 250_000], "2027-01-0{day}T09:00:00Z")
      _ = ok("assay NaOH a 1000 --at 2027-01-0{day}T10:00:00Z")
    }

    expect ok("withdraw NaOH 9 damp --at 2027-01-03T09:00:00Z")
      .ends_with("damp\n  uncorrected #5\n  uncorrected #10, suspect\n")

    // This one comes after #9, but uses #4.
    _ = ok("assay NaOH a 1000 --at 2027-01-03T10:00:00Z")
    expect ok("results NaOH") == """
      entry  time                  sample    µL       mol/L     µmol  corrected mol/L  corrected µmol
      #5     2027-01-01T10:00:00Z  a       1000  0.10000000  100.000                -               -
      #10    2027-01-02T10:00:00Z  a       1000  0.10000000  100.000          suspect         suspect
      #12    2027-01-03T10:00:00Z  a       1000  0.10000000  100.000                -               -

      """
    expect standardize_from([250_000, 250_000, 250_000], "2027-01-04T09:00:00Z").count("corrected")
      == 3
    expect not ok("results NaOH").contains("suspect")
  })
}

test "an assay whose only standardization is withdrawn stays suspect" with scenarios {
  with_titrant(() => {
    _ = ok("add KOH --standard KHP --equivalent-mass 204.2212")
    _ = ok("weigh KOH 531400 25110 --at 2026-12-08T09:00:00Z")
    _ = ok("weigh KOH 529800 25040 --at 2026-12-08T09:10:00Z")
    _ = ok("weigh KOH 533700 25210 --at 2026-12-08T09:20:00Z")
    _ = ok("standardize KOH --at 2026-12-08T09:30:00Z")
    _ = ok("assay KOH vinegar-7 18420 --at 2026-12-08T14:00:00Z")
    expect ok("withdraw KOH 4 'the KHP was damp' --at 2026-12-09T08:00:00Z")
      == "#6 2026-12-09T08:00:00Z withdrew #4: the KHP was damp\n  uncorrected #5, suspect\n"

    suspect = """
      entry  time                  sample        µL       mol/L      µmol  corrected mol/L  corrected µmol
      #5     2026-12-08T14:00:00Z  vinegar-7  18420  0.10363142  1908.891          suspect         suspect

      """
    expect ok("results KOH") == suspect
    _ = standardize_from([511_000; 3], "2027-01-07T09:00:00Z", "KOH", 25_110)
    expect ok("results KOH") == suspect
  })
}

test "with none standing, a titrant is as if never standardized" with scenarios {
  with_damp_standard(() => {
    for number in [9, 4, 14] {
      _ = ok("withdraw NaOH {number} damp --at 2026-12-06T10:00:00Z")
    }

    expect ok("list").ends_with("NaOH     -      never         0\n")
    expect run_command("assay NaOH c 1000") == refused("the titrant hasn't been standardized yet")
    for day in [7, 8] {
      expect not standardize_from([250_000, 250_000, 250_000], "2026-12-0{day}T10:00:00Z")
        .contains("corrected")
    }
  })
}

test "only an entry that stands can be withdrawn, and only at a time that's in order"
    with scenarios {
  with_history(() => {
    _ = ok("void NaOH 6 typo --at 2027-01-06T09:00:00Z")
    expect run_command("withdraw NaOH 5 typo --at 2027-01-08T00:00:00Z")
      == refused("that time is in the future")
    expect run_command("withdraw NaOH 5 typo --at 2027-01-05T09:00:00Z")
      == refused("that's earlier than the titrant's latest entry, at 2027-01-06T09:00:00Z")
    expect to_the_second(ok("withdraw NaOH 5 typo"))
      == "#11 2027-01-07T12:00:00Z withdrew #5: typo\n"

    // These are replicates, a withdrawn assay, a void, a withdrawal and numbers of no entry.
    before = ok("audit NaOH")
    for number in [1, 6, 7, 5, 10, 11, 12, 0, -1, Int.min_value(), Int.max_value()] {
      expect run_command("withdraw NaOH {number} again")
        == refused("#{number} isn't an assay or a standardization that still stands")
    }

    expect ok("audit NaOH") == before
  })
}

// Each place where a command takes new text.
const text_commands: List<Text> = [
  "add 'TEXT' --standard KHP --equivalent-mass 1",
  "add HCl --standard 'TEXT' --equivalent-mass 1",
  "assay NaOH 'TEXT' 1000",
  "void NaOH 6 'TEXT'",
  "withdraw NaOH 5 'TEXT'",
]

test "new text with nothing to see is refused as blank text is" with scenarios {
  command = each(text_commands)
  with_history(() => {
    before = ok("list") + ok("audit NaOH")
    for text in [" ", "\u{200b}", " \u{feff} \u{a0}\u{ad}", "\u{3164}\u{fe0f}\u{e0001}"] {
      failed = run_command(command.replace("TEXT", text))
      expect failed.exit_code == 2 and failed.stdout == ""
      expect failed.stderr.contains("has to be one line of text that isn't blank")
    }

    expect ok("list") + ok("audit NaOH") == before
  })
}

test "text with something to see keeps its invisible characters" with scenarios {
  command = each(text_commands)
  text = "\u{200b} x\u{200d}"
  with_history(() => { expect ok(command.replace("TEXT", text)).contains(text) })
}

test "a journal that an earlier build wrote can be read and added to" with scenarios {
  with_saved_journal(ordinary_journal, () => {
    expect ok("results NaOH") == """
      entry  time                  sample        µL       mol/L      µmol  corrected mol/L  corrected µmol
      #6     2026-12-02T10:00:00Z  vinegar-7  18420  0.10009578  1843.764       0.09987206        1839.643

      """
    expect ok("assay NaOH wine 1000 --at 2026-12-04T09:00:00Z")
      == "#13 2026-12-04T09:00:00Z assay of wine: 1000 µL, 0.09964834 mol/L, 99.648 µmol\n"
  })
}

test "the entries that an earlier build recorded can be withdrawn" with scenarios {
  with_saved_journal(ordinary_journal, () => {
    before = ok("audit NaOH")
    at = "--at 2026-12-04T09:00:00Z"
    expect ok("withdraw NaOH 12 damp {at}").ends_with("#12: damp\n  uncorrected #6\n")
    expect ok("results NaOH").ends_with("1843.764                -               -\n")
    expect ok("withdraw NaOH 5 damp {at}").ends_with("#5: damp\n  uncorrected #6, suspect\n")
    expect ok("withdraw NaOH 6 typo {at}") == "#15 2026-12-04T09:00:00Z withdrew #6: typo\n"
    expect ok("audit NaOH").starts_with(before)
  })
}

test "a blank can be entered in an earlier build's journal, and changes no earlier entry"
    with scenarios {
  with_saved_journal(ordinary_journal, () => {
    before = ok("audit NaOH")
    expect not before.contains("blank")
    assay = ok("assay NaOH wine 1035 --blank 35 --at 2026-12-04T09:00:00Z")
    expect assay.ends_with("wine: 1000 µL (read 1035, blank 35), 0.09964834 mol/L, 99.648 µmol\n")
    expect ok("audit NaOH").starts_with(before + assay)
  })
}

test "misleading entries that an earlier build recorded read as they did" with scenarios {
  with_saved_journal(misleading_journal, () => {
    expect ok("list") == """
      titrant  mol/L       standardized          replicates waiting
      NaOH     0.07000000  2026-12-03T09:00:00Z  0
      naoh     -           never                 0
      NaOH     -           never                 0
      \u{200b}         -           never                 0

      """
    expect ok("results NaOH") == """
      entry  time                  sample    µL       mol/L     µmol  corrected mol/L  corrected µmol
      #5     2026-12-02T09:00:00Z  \u{200b}        1000  0.10000000  100.000       0.08500000          85.000

      """
    audit = ok("audit NaOH")
    expect audit.contains("voided #6: \u{200b}\n")
    expect audit.contains("standardized: 0.07000000 mol/L, the mean of #7 #8 #9\n")
    expect ok("audit \u{200b}") == "\u{200b}, standardized against \u{200b} at 20 g/mol\n"
  })
}

test "each titrant with a misleading name takes new entries under that exact name" with scenarios {
  // Their equivalent masses differ, so the concentration shows which was reached.
  (name, concentration) = each(
    ("NaOH", "0.10000000"),
    ("naoh", "0.20000000"),
    ("'NaOH '", "0.40000000"),
    ("\u{200b}", "0.50000000"),
  )

  with_saved_journal(misleading_journal, () => {
    at = "--at 2026-12-04T09:00:00Z"
    weigh_all([250_000; 4], "2026-12-04T09:00:00Z", name)
    _ = ok("void {name} {if name == "NaOH" { 12 } else { 1 }} spilled {at}")
    result = run_command("standardize {name} {at}")
    stderr = if name == "NaOH" { jump_warning("0.07000000", concentration) } else { "" }
    expect result == CommandResult { stdout: result.stdout, stderr }
    expect result.stdout.contains("standardized: {concentration} mol/L")
    _ = ok("assay {name} wine 1000 {at}")
    expect ok("results {name}").contains("wine    1000  {concentration}")
    _ = ok(Example.add.arguments)
  })
}

test "of names that already look alike, a refusal gives the exact one or else the first"
    with scenarios {
  with_saved_journal(misleading_journal, () => {
    expect run_command(add("naoh")) == refused("there's already a titrant named naoh")
    expect run_command(add("NAOH")) == looks_like("NaOH")
  })
}

test "a tenfold jump is recorded with a warning, which the audit doesn't keep" with scenarios {
  with_saved_journal(ordinary_journal, () => {
    _ = ok("assay NaOH wine 2000 --at 2026-12-04T10:00:00Z")
    for mass in [511_000, 511_200, 510_900] {
      _ = ok("weigh NaOH {mass} 2511 --at 2026-12-05T09:00:00Z")
    }

    before = ok("audit NaOH")
    result = run_command("standardize NaOH --at 2026-12-05T10:00:00Z")
    expect result.exit_code == 0 and result.stderr == jump_warning("0.09964834", "0.99655596")
    expect result.stdout.ends_with(" 1096.204 µmol\n") and not result.stdout.contains("WARNING")
    expect ok("audit NaOH").starts_with(before + result.stdout)
    expect not ok("audit NaOH").contains("WARNING")
  })
}

// Standardizes to exactly this many units of 10⁻⁸ mol/L, on a day in December.
fn standardize_to(units: Int, day: Int) -> CommandResult {
  at = "2026-12-{day.zero_pad(2)}T09:00:00Z"
  weigh_all([units; 3], at, volume: 1_000_000)
  run_command("standardize NaOH --at {at}")
}

test "exactly 5% gets no warning, and one unit more does" with scenarios {
  (units, stderr) = each(
    (10_500_000, ""),
    (9_500_000, ""),
    (10_500_001, jump_warning("0.10000000", "0.10500001")),
    (9_499_999, jump_warning("0.10000000", "0.09499999")),
  )

  with_titrant(() => {
    expect standardize_to(10_000_000, day: 1).stderr == ""
    result = standardize_to(units, day: 2)
    expect result.exit_code == 0 and result.stderr == stderr
  })
}

test "a warning is given even if the output is lost" with scenarios {
  with_history(() => {
    _ = ok(Example.standardize.arguments)
    for mass in [500_000, 500_100, 500_200] { _ = ok("weigh NaOH {mass} 25000") }
    process = start_command("standardize NaOH")
    process.close_output()
    expect process.wait_for_exit(1m) == 4
    expect process.stderr().ends_with(jump_warning("0.09606000", "0.20004000"))
  })
}

// These are small and close together, so that a change is often near 5%.
type Units = Int where 36 <= it <= 44

test "a standardization warns just if it's more than 5% from the previous one that stands" (
  history: [(Units, Bool); 4],
) with scenarios {
  with_titrant(() => {
    var standing: Int? = none
    for index, (units, is_withdrawn) in history {
      result = standardize_to(units, day: index + 1)
      expect result.exit_code == 0
      expect result.stderr
        == if standing is some(previous) and not (95 * previous <= 100 * units <= 105 * previous) {
          jump_warning("0.000000{previous}", "0.000000{units}")
        } else {
          ""
        }

      if is_withdrawn {
        number = result.stdout.cut(' ').0.trim_prefix("#")
        _ = ok("withdraw NaOH {number} damp --at 2026-12-0{index + 1}T10:00:00Z")
      } else {
        standing = units
      }
    }
  })
}

fn repeat_of(number: Int) -> CommandResult {
  refused("that repeats #{number}, a waiting replicate with the same mass, net volume and time")
}

fn repeat_warning(number: Int) -> Text {
  "titrant: WARNING: #{number} is waiting with the same mass and net volume. "
    + "If this one is a repeat, it can be voided\n"
}

test "a weighing that's entered again is refused, or gets a warning if its time differs"
    with scenarios {
  with_titrant(() => {
    _ = ok(add("KOH"))
    first = "weigh KOH 512300 25060 --at 2026-12-01T09:00:00Z"
    expect ok(first) == "#1 2026-12-01T09:00:00Z replicate: 512300 µg, 25060 µL, 0.10010193 mol/L\n"
    expect run_command(first) == repeat_of(1)

    at = "--at 2026-12-01T09:10:00Z"
    expect run_command("weigh KOH 512300 25060 {at}") == CommandResult {
      stdout: "#2 2026-12-01T09:10:00Z replicate: 512300 µg, 25060 µL, 0.10010193 mol/L\n",
      stderr: repeat_warning(1),
    }

    // This one is out of order too, but it's more use to know that it's already there.
    expect run_command(first) == repeat_of(1)

    blanked = "weigh KOH 512300 25100 --blank 40 {at}"
    expect run_command(blanked) == repeat_of(2)
    expect ok("void KOH 2 'the blank is missing' {at}")
      == "#3 2026-12-01T09:10:00Z voided #2: the blank is missing\n"
    expect run_command(blanked) == CommandResult {
      stdout: "#4 2026-12-01T09:10:00Z replicate: 512300 µg, 25060 µL (read 25100, blank 40), 0.10010193 mol/L\n",
      stderr: repeat_warning(1),
    }

    expect ok("list").ends_with("KOH      -      never         2\n")
    expect not ok("audit KOH").contains("WARNING")
    expect run_command("weigh KOH 512300 25060").stderr == repeat_warning(4)
  })
}

test "a folder that ends in /. is that folder" with scenarios {
  with_empty_disk(() => {
    added = run_command("--journal new/. {add("NaOH")}")
    expect added.exit_code == 0
    expect added.stdout == "NaOH, standardized against KHP at 204.2212 g/mol\n"
    expect contents("new/records.0").contains("NaOH")

    _ = ok("--journal new weigh NaOH 512300 25060")
    _ = ok("--journal new/. weigh NaOH 508900 24900")
    expect ok("--journal new/. list") == """
      titrant  mol/L  standardized  replicates waiting
      NaOH     -      never         2

      """
  })
}

test "every command reaches the same journal, however its folder is spelled" with scenarios {
  start = each("", "./", "journal/../")
  end = each("", "/", "/.") + each("", "/", "/.")
  with_history(() => {
    for command in Example.all {
      output = ok("--journal {start}journal{end} {command.arguments}")
      expect (ok("audit HCl") + ok("audit NaOH") + ok("results NaOH")).contains(output)
    }

    for view in ["list", "audit NaOH"] {
      expect ok("--journal {start}journal{end} {view}") == ok(view)
    }
  })
}
