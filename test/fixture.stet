// For the scripts: a journal whose assays are waiting for a standardization to correct them.
import bytes
import error
import journal { Journal }
import tasks
import journal/records { Entry, Record, Standard }
import journal/titrants { Request }
import server/wal

// Writes the log directly and syncs it once, since a command for each entry would take hours.
pub fn write_journal(assay_count: Int, replicate_count: Int) {
  var loaded = Journal()
  var log = wal.open("journal", "records", _ => true)
  log.disable_checkpoints()
  with wal.Wal = edit log {
    save(edit loaded, loaded.add("NaOH", Standard { name: "acid", equivalent_mass: 100 }))
    for portions in 1..=3 { enter(edit loaded, 0, replicate(250_000, portions)) }
    enter(edit loaded, 0, :standardize)

    // Deciding an assay looks back to the standardization, so these two are saved in turn, each
    // entered a little later. They have the same net volume.
    plain = loaded.titrant("NaOH").decide(:assay("sample", 20_000, none), minute(1), minute(1))
    blanked = loaded.titrant("NaOH").decide(:assay("sample", 20_035, 35), minute(1), minute(1))
    for index in 0..assay_count {
      assay = if index % 2 == 0 { plain } else { blanked }
      save(edit loaded, :logged("NaOH", Entry { ..assay, entered: minute(1) + 1ms * index }))
    }

    // Every hundredth replicate is an outlier.
    for index in 0..replicate_count {
      mass = if index % 100 == 0 { 300_000 + index } else { 240_000 }
      enter(edit loaded, 4, replicate(mass, portions: index + 1))
    }

    (is_synced, _) =
      tasks.race(() => wal.wait_synced(wal.last_seq()), () => wal.run_writer(_ => false, _ => true))
    check(is_synced, "the journal is written")
  }
}

// A portion has this mass and takes 25,000 µL, so replicates can agree without being repeats.
fn replicate(mass: Int, portions: Int) -> Request {
  :weigh(mass * portions, 25_000 * portions, none)
}

fn minute(count: Int) -> Moment { Moment.epoch() + 1m * count }

fn enter(edit loaded: Journal, at: Int, request: Request) {
  save(edit loaded, loaded.log("NaOH", request, minute(at), minute(at)))
}

fn save(edit loaded: Journal, record: Record) {
  _ = wal.write(bytes.encode(record))
  check(loaded.apply(copy record), "each record follows from the last")
}

pub fn check(holds: Bool, what: Str) {
  if not holds { fail error.other("expected that {what}") }
}
