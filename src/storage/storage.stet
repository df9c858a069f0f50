// Keeps the journal in a write-ahead log. The log is itself the data, so it's never checkpointed,
// and every command replays all of it.
pub module

import bytes
import error
import io
import journal { Journal }
import journal/records { Record }
import server/wal

const log_name = "records"

// Reads the journal, which takes only permission to read. One that doesn't exist is empty.
pub fn load(folder: Path) -> Journal fails error.Error | io.Error {
  var loaded = Journal()
  if not io.exists(folder) { return loaded }

  _lock = io.lock("{folder}/", shared: true)
  file_count = [0, 1].count(index => io.exists("{folder}/{log_name}.{index}"))
  match file_count {
    0 => {}

    // Either a crash interrupted the making of the log, or it has lost one of its two files. Only
    // opening it tells which, by finishing the job or failing.
    1 => _ = wal.open_blocking(folder, log_name, saved => replay(edit loaded, saved))
    else => wal.read(folder, log_name, saved => replay(edit loaded, saved))
  }

  loaded
}

// Saves the record that `decide` returns, and returns the journal with that record in it. Runs take
// turns, so the journal can't change between the decision and the save.
pub fn update<E>(folder: Path, decide: fn(Journal) -> Record fails E) -> Journal
    fails error.Error | io.Error | E {
  // A record is only reported as saved once the log has confirmed it.
  claim if succeeds { wal.BlockingLog.append returned _ }
  claim wal.BlockingLog.append.calls.size <= 1

  if not io.exists(folder) {
    _ = decide(Journal())  // A refusal here keeps a mistyped path from leaving a folder behind.
    io.make_folders(folder)
  }

  _lock = io.lock("{folder}/")
  var loaded = Journal()
  var log = wal.open_blocking(folder, log_name, saved => replay(edit loaded, saved))

  // Replaying the record first means that one which couldn't be read back is never written.
  saved = bytes.encode(decide(loaded))
  if not replay(edit loaded, saved) { panic("a new record follows from the journal") }
  log.append(saved)
  loaded
}

fn replay(edit loaded: Journal, saved: [u8]) -> Bool {
  record = bytes.try_decode<Record>(saved) else return false
  loaded.apply(record)
}
