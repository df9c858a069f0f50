// Runs the built program on a journal far larger than a lab's: 200,000 assays that one
// standardization has to correct, and 2,000 replicates that it has to screen.
import bytes
import error
import exec
import journal { Journal }
import tasks
import journal/records { Record, Standard }
import journal/titrants { Request }
import server/wal

const assay_count = 200_000
const replicate_count = 2000

// Writes the log directly and syncs it once, since a command for each entry would take hours.
fn write_journal() {
  var loaded = Journal()
  var log = wal.open("journal", "records", _ => true)
  log.disable_checkpoints()
  with wal.Wal = edit log {
    save(edit loaded, loaded.add("NaOH", Standard { name: "acid", equivalent_mass: 100 }))
    for _ in 0..3 { enter(edit loaded, 0, :weigh(250_000, 25_000)) }
    enter(edit loaded, 0, :standardize)

    // Deciding an assay looks back to the standardization, so the rest are copies of the first.
    first = loaded.log("NaOH", :assay("sample", 20_000), minute(1), minute(1))
    for _ in 0..assay_count { save(edit loaded, first) }

    // Every hundredth replicate is an outlier.
    for index in 0..replicate_count {
      mass = if index % 100 == 0 { 300_000 + index } else { 240_000 }
      enter(edit loaded, 4, :weigh(mass, 25_000))
    }

    (is_synced, _) =
      tasks.race(() => wal.wait_synced(wal.last_seq()), () => wal.run_writer(_ => false, _ => true))
    check(is_synced, "the journal is written")
  }
}

fn minute(count: Int) -> Moment { Moment.epoch() + 1m * count }

fn enter(edit loaded: Journal, at: Int, request: Request) {
  save(edit loaded, loaded.log("NaOH", request, minute(at), minute(at)))
}

fn save(edit loaded: Journal, record: Record) {
  _ = wal.write(bytes.encode(record))
  check(loaded.apply(copy record), "each record follows from the last")
}

fn check(holds: Bool, what: Str) {
  if not holds { fail error.other("expected that {what}") }
}

fn main() {
  write_journal()
  program = Env.get("PROGRAM") else fail error.other("PROGRAM isn't set")

  standardized = exec.output("{program} standardize NaOH --at 1970-01-01T00:04:00Z", timeout: 1m)
  check(standardized.contains("standardized: 0.09600000 mol/L"), "the mean has no outlier in it")
  check(standardized.count(", dropped\n") == replicate_count / 100, "each outlier is dropped")

  results = exec.output("{program} results NaOH", timeout: 1m)
  check(results.count(" 1980.000") == assay_count, "the results have every correction")

  audit = exec.output("{program} audit NaOH", timeout: 1m)
  check(audit.count("2000.000 µmol to 0.09900000 mol/L") == assay_count, "the audit has them too")

  assay = exec.output("{program} assay NaOH last 1000", timeout: 1m)
  check(assay.contains("96.000 µmol"), "the journal can still be added to")
}
