// Decides which folders are refused. A journal is damaged if:
// - Its files are missing or empty, but the folder shows that they once held records.
// - Its log replays with no records, but the folder has the marker.
// - A record decodes, but is a duplicate or can't follow those before it.
// - The log finds its own files damaged, as by a checksum.
//
// `inspect` finds the first of those, and `replay_log` finds the others.
part of storage

// What a folder holds, going by the names and sizes of its files.
type Condition =
  | new         // It has neither of the log's files.
  | unfinished  // The first `add` stopped before it had written anything.
  | written     // A file has something in it, which only a replay can judge.

// This has to come before the log is opened, since opening makes a new log over empty files.
fn inspect(folder: Path) -> Condition {
  // The log writes one byte to test each file, so that much counts as empty.
  if [0, 1].any(index => (io.stat(log_file(folder, index))?.size else 0) > 1) { return :written }

  // A journal may have no marker yet. But its first file is made first, so that one was lost.
  has_first = io.exists(log_file(folder, 0))
  has_only_second = not has_first and io.exists(log_file(folder, 1))
  if has_only_second or has_marker(folder) { fail records_lost() }

  if has_first { :unfinished } else { :new }
}

// Rebuilds the journal in `loaded`, which is empty. `read_records` is the call to the log, which
// passes each record to the function that it's given. This returns that call's result.
fn replay_log<T>(
  folder: Path,
  edit loaded: Journal,
  read_records: fn(fn([u8]) -> Bool) -> T fails error.Error,
) -> T {
  var has_misfit = false
  outcome = read_records(saved => replay_noting(edit loaded, saved, edit has_misfit)) catch e {
    fail if has_misfit { damaged("a record is repeated or out of place") } else { e }
  }

  if loaded.titrants.is_empty() and has_marker(folder) { fail records_lost() }
  outcome
}

// The log blames a later build for any record that's refused. That's only right if it can't be
// decoded, so this notes one that can.
fn replay_noting(edit loaded: Journal, saved: [u8], edit has_misfit: Bool) -> Bool {
  claim replay.calls.size == 1 and replay returned result

  if replay(edit loaded, saved) { return true }
  has_misfit = bytes.try_decode<Record>(saved) is not none
  false
}

fn records_lost() -> error.Error {
  damaged("the file that held its records is missing or empty")
}

fn damaged(how: Literal) -> error.Error {
  error.failed("the journal is damaged: {how}. Restore a backup", :damaged, :app)
}
