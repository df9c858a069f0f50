// Keeps the journal in a write-ahead log. The log is itself the data, so it's never checkpointed,
// and every command replays all of it.
//
// The log tells a lost file from a new journal by what its spare file holds, but opening it to
// write may empty the spare. So before a log with records is opened, an empty marker is made beside
// it.
pub module

part damage

import bytes
import error
import io
import journal { Journal }
import journal/records { Record }
import server/wal

const log_name = "records"
const marker_name = "records.started"

// Reads the journal, which takes only permission to read, unless it lacks one of its two files. One
// that was never started is empty.
pub fn load(folder: Path) -> Journal fails error.Error | io.Error {
  if not io.exists(folder) { return Journal() }

  shared_lock = io.lock("{folder}/", shared: true)
  if has_both_files(folder) { return read_log(folder) }
  if inspect(folder) is :new { return Journal() }

  // Either a crash interrupted the making of the log, or it has lost one of its two files. Only
  // opening it tells which, by finishing the job or failing. That writes, so it can't share a turn,
  // and another run may change the folder while this one waits.
  _ = take shared_lock
  _lock = io.lock("{folder}/")
  prepare_to_open(folder, inspect(folder))

  var loaded = Journal()
  _ = open_log(folder, edit loaded)
  loaded
}

// Saves the record that `decide` returns, and returns the journal with that record in it. Runs take
// turns, so the journal can't change between the decision and the save.
pub fn update<E>(folder: Path, decide: fn(Journal) -> Record fails E) -> Journal
    fails error.Error | io.Error | E {
  // A record is only reported as saved once the log has confirmed it.
  claim if succeeds { wal.BlockingLog.append returned _ }
  claim wal.BlockingLog.append.calls.size <= 1

  // What's appended is the record that was decided, in bytes that read back as it.
  claim before wal.BlockingLog.append(_, appended) {
    last ask returned record and bytes.try_decode<Record>(appended) == record
  }

  // That decision comes after the log is replayed, which comes after the folder is locked.
  claim before ask(_, _) { wal.open_blocking returned _ }
  claim before wal.open_blocking(_, _, _) { io.lock returned _ }

  // The entry that a command goes on to print is the one that was saved.
  claim if succeeds { last ask returned record and ends_with(result, record) }

  // Neither the folder nor the log is made for a request that an empty journal would refuse.
  if not io.exists(folder) {
    _ = decide(Journal())
    io.make_folders(folder)
  }

  _lock = io.lock("{folder}/")
  condition = inspect(folder)
  if condition is :new { _ = decide(Journal()) }
  prepare_to_open(folder, condition)

  var loaded = Journal()
  var log = open_log(folder, edit loaded)

  // Replaying the record first means that one which couldn't be read back is never written.
  saved = bytes.encode(ask(loaded, decide))
  if not replay(edit loaded, saved) { panic("a new record follows from the journal") }
  log.append(saved)
  loaded
}

// Replays a log that has both of its files, and changes nothing.
fn read_log(folder: Path) -> Journal {
  var loaded = Journal()
  replay_log(folder, edit loaded, each_record => wal.read(folder, log_name, each_record))
  loaded
}

// Replays the log into `loaded`, which is empty, and returns it ready for appending.
fn open_log(folder: Path, edit loaded: Journal) -> wal.BlockingLog {
  replay_log(folder, edit loaded, each_record => wal.open_blocking(folder, log_name, each_record))
}

// Makes the files that let a later run judge the folder, however opening the log is interrupted.
fn prepare_to_open(folder: Path, condition: Condition) {
  // The log makes its files together, so a power cut could otherwise keep just the second.
  if condition is :new | :unfinished { make_file(folder, "{log_name}.0") }

  if needs_marker(folder) { mark_started(folder) }
}

// Whether the log has records and both of its files, but no marker. Finding that out takes an extra
// replay, but only until the marker is made.
fn needs_marker(folder: Path) -> Bool {
  not has_marker(folder) and has_both_files(folder) and not read_log(folder).titrants.is_empty()
}

fn mark_started(folder: Path) {
  // A killed `add` may not have synced its record, and the marker mustn't outlast that.
  for index in 0..2 { io.sync(log_file(folder, index)) }
  make_file(folder, marker_name)
}

// Makes an empty file if there's none, private as the log's are, and syncs its name.
fn make_file(folder: Path, name: Str) {
  _ = io.Folder.open_to_edit(folder).open_to_write(name, mode: 0o600)
}

fn has_marker(folder: Path) -> Bool { io.exists("{folder}/{marker_name}") }

fn log_file(folder: Path, index: Int) -> Path { "{folder}/{log_name}.{index}" }

fn has_both_files(folder: Path) -> Bool { [0, 1].all(index => io.exists(log_file(folder, index))) }

spec fn ends_with(loaded: Journal, record: Record) -> Bool {
  if record is :logged(name, entry) {
    loaded.titrants.get(name) is some(titrant) and titrant.entries.last() == entry
  }
}

// A claim can't name the calls of a closure, but it can name this.
fn ask<E>(loaded: Journal, decide: fn(Journal) -> Record fails E) -> Record fails E {
  decide(loaded)
}

fn replay(edit loaded: Journal, saved: [u8]) -> Bool {
  // No saved record is passed over, altered or applied twice.
  claim result == (bytes.try_decode<Record>(saved) is some(record) and (old loaded).accepts(record))
  claim if result { Journal.apply returned true }
  claim Journal.apply.calls.size <= 1
  claim before Journal.apply(_, record) { bytes.try_decode<Record>(saved) == record }

  record = bytes.try_decode<Record>(saved) else return false
  loaded.apply(record)
}
