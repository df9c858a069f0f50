// Keeps the journal in a write-ahead log. The log is itself the data, so it's never checkpointed,
// and every command replays all of it.
pub module

import bytes
import error
import io
import journal { Journal }
import journal/records { Record }
import server/wal

const log_name = "records"

// Reads the journal, which takes only permission to read, unless it lacks one of its two files. One
// that doesn't exist is empty.
pub fn load(folder: Path) -> Journal fails error.Error | io.Error {
  var loaded = Journal()
  if not io.exists(folder) { return loaded }

  shared_lock = io.lock("{folder}/", shared: true)
  match file_count(folder) {
    0 => {}

    // Either a crash interrupted the making of the log, or it has lost one of its two files. Only
    // opening it tells which, by finishing the job or failing. That writes, so it can't share a
    // turn.
    1 => {
      _ = take shared_lock
      _lock = io.lock("{folder}/")
      _ = wal.open_blocking(folder, log_name, saved => replay(edit loaded, saved))
    }
    else => wal.read(folder, log_name, saved => replay(edit loaded, saved))
  }

  loaded
}

// Saves the record that `decide` returns, and returns the journal with that record in it. Runs take
// turns, so the journal can't change between the decision and the save.
pub fn update<E>(folder: Path, decide: fn(Journal) -> Record fails E) -> Journal
    fails error.Error | io.Error | E {
  // A record is only reported as saved once the log has confirmed it.
  claim if succeeds { wal.BlockingLog.append returned _ }
  claim wal.BlockingLog.append.calls.size <= 1

  // What's appended is the record that was decided, in bytes that read back as it.
  claim before wal.BlockingLog.append(_, appended) {
    last ask returned record and bytes.try_decode<Record>(appended) == record
  }

  // That decision comes after the log is replayed, which comes after the folder is locked.
  claim before ask(_, _) { wal.open_blocking returned _ }
  claim before wal.open_blocking(_, _, _) { io.lock returned _ }

  // The entry that a command goes on to print is the one that was saved.
  claim if succeeds { last ask returned record and ends_with(result, record) }

  // Neither the folder nor the log is made for a request that an empty journal would refuse.
  if not io.exists(folder) {
    _ = decide(Journal())
    io.make_folders(folder)
  }

  _lock = io.lock("{folder}/")
  if file_count(folder) == 0 { _ = decide(Journal()) }

  var loaded = Journal()
  var log = wal.open_blocking(folder, log_name, saved => replay(edit loaded, saved))

  // Replaying the record first means that one which couldn't be read back is never written.
  saved = bytes.encode(ask(loaded, decide))
  if not replay(edit loaded, saved) { panic("a new record follows from the journal") }
  log.append(saved)
  loaded
}

// Returns how many of the log's two files are there.
fn file_count(folder: Path) -> Int {
  [0, 1].count(index => io.exists("{folder}/{log_name}.{index}"))
}

spec fn ends_with(loaded: Journal, record: Record) -> Bool {
  if record is :logged(name, entry) {
    loaded.titrants.get(name) is some(titrant) and titrant.entries.last() == entry
  }
}

// A claim can't name the calls of a closure, but it can name this.
fn ask<E>(loaded: Journal, decide: fn(Journal) -> Record fails E) -> Record fails E {
  decide(loaded)
}

fn replay(edit loaded: Journal, saved: [u8]) -> Bool {
  // No saved record is passed over, altered or applied twice.
  claim result == (bytes.try_decode<Record>(saved) is some(record) and (old loaded).accepts(record))
  claim if result { Journal.apply returned true }
  claim Journal.apply.calls.size <= 1
  claim before Journal.apply(_, record) { bytes.try_decode<Record>(saved) == record }

  record = bytes.try_decode<Record>(saved) else return false
  loaded.apply(record)
}
