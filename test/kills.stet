// Kills the built program during a standardization. It has so many assays to correct that a kill
// can land in the middle of writing its record.
import error
import exec
import io
import ./fixture { check, write_journal }

const assay_count = 50_000
const steps = 6

// When to kill a run.
type Trigger = after(Duration) | written_up_to(offset: Int) | output_begins

data Tool { program: Setting }

// All that an auditor can see, apart from when each entry was entered.
fn Tool.state(self) -> Text {
  list = exec.output("{@program} list", timeout: 1m)
  results = exec.output("{@program} results NaOH", timeout: 1m)
  audit = exec.output("{@program} audit NaOH", timeout: 1m)
  list + results + audit.lines().filter(line => not line.starts_with("  entered later")).join("\n")
}

fn Tool.standardize(self) -> Command { "{@program} standardize NaOH --at 1970-01-01T00:04:00Z" }

// Returns false if the run finished before it could be killed.
fn Tool.kill_standardization(self, trigger: Trigger) -> Bool {
  began = Clock.monotonic()
  :started(child) = exec.start(@standardize(), exec.Start { output: :file("printed", :truncate) })
    else fail error.other("the program didn't start")

  // This doesn't sleep, since the write takes less than a millisecond.
  while not exec.Exec.has_ended(child) {
    elapsed = Clock.monotonic() - began
    check(elapsed < 1m, "a standardization ends")
    is_due = match trigger {
      :after(delay) => elapsed >= delay
      :written_up_to(offset) => [0, 1].any(index => has_data_at(log_file(index), offset))
      :output_begins => size_of("printed") > 0
    }

    if is_due { break }
  }

  _ = exec.Exec.signal(child, :kill, false)
  ending = exec.wait_for_end(child)
  check(ending is :killed(9) | :exited(0), "a run succeeds unless it's killed")
  ending is :killed(_)
}

fn size_of(file: Path) -> Int { io.stat(file)?.size else 0 }

// The records may be in either file.
fn log_file(index: Int) -> Path { "journal/records.{index}" }

fn log_size() -> Int { max(size_of(log_file(0)), size_of(log_file(1))) }

// The log grows by zeros before it's written, so its size doesn't show how far a write has got.
fn has_data_at(file: Path, offset: Int) -> Bool {
  io.open(file).read_exact(offset, 16) is some(bytes) and bytes.any(byte => byte != 0)
}

fn start_again() {
  io.remove_tree("journal")
  write_journal(assay_count, replicate_count: 4)
}

fn main() {
  tool = Tool { program: Env.get("PROGRAM") else fail error.other("PROGRAM isn't set") }

  // A run that's left alone shows what to expect, and how long and large the work is.
  start_again()
  before = tool.state()
  size_before = log_size()
  began = Clock.monotonic()
  _ = exec.run(tool.standardize(), exec.Start { output: :discard }, timeout: 1m)
  duration = Clock.monotonic() - began
  growth = log_size() - size_before
  after = tool.state()
  check(before.count(" 1980.000") == 0, "nothing is corrected at first")
  check(
    after.count(" 1980.000") == 2 * assay_count,
    "the results and the audit have each correction",
  )

  var triggers: List<Trigger> = [:output_begins]
  for step in 0..steps {
    triggers.push(:after(duration * step / steps))
    triggers.push(:written_up_to(size_before + growth * step / steps))
  }

  var absent = 0, whole = 0, torn = 0
  for trigger in triggers {
    start_again()

    // If the first kill leaves the work undone, the second may interrupt the recovery.
    var is_recorded = false
    for attempt in [trigger, :after(duration / 2)] {
      was_killed = tool.kill_standardization(attempt)
      state = tool.state()
      is_recorded = state == after
      check(
        is_recorded or state == before,
        "a standardization has all of its corrections, or is absent",
      )
      check(
        is_recorded or (was_killed and size_of("printed") == 0),
        "what was reported is recorded",
      )
      if was_killed and is_recorded { whole += 1 }
      if is_recorded { break }
      absent += 1
    }

    again = exec.run(tool.standardize(), timeout: 1m)
    check(again.code() == if is_recorded { 1 } else { 0 }, "trying again works just if it's needed")
    check(tool.state() == after, "each assay ends up corrected once")
    if io.exists("journal/records.torn") { torn += 1 }
  }

  // Just where the kills land depends on the machine, so that's only reported.
  check(absent > 0, "some kills interrupted the work")
  Console.print(
    "{absent} kills left it absent and {whole} whole, and {torn} journals had a torn write"
  )
}
