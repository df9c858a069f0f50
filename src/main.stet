// The command: reads the arguments, has the journal decide, and prints what was saved.
must only panic explicitly

import bytes
import cli
import error
import io
import journal { Journal, NameError }
import storage
import system
import unicode
import journal/records { EntryNumber, Label, NewLabel, Record, Standard }
import journal/titrants { Refusal, Request, Warning }
import server/wal
import statistics/grubbs
import statistics/titration { EquivalentMass }
import ./reports

// The journal is only ever added to. Nothing here removes, replaces or checkpoints its files.
claim never uses files except [
  files.read,
  io.make_folders,
  io.lock,
  io.Folder.open_to_edit,
  io.Folder.open_to_write,
  io.sync,
  wal.open_blocking,
  wal.BlockingLog.append,
]

// Only `run` saves a record, so its claims cover every one.
claim never uses wal.BlockingLog.append except [run]

// Opening the log may change its files, so no command does that without taking a turn alone.
claim before wal.open_blocking(_, _, _) { last io.lock(shared: false) returned _ }

// Records titrant standardizations, and corrects assays for drift.
data Options {
  journal: cli.File?,  // the journal's folder, which is ./journal otherwise
  command: Command,
}

type Command =
  | add(titrant: NewLabel, Add)  // start a titrant's history
  // record a replicate
  | weigh(titrant: Label, micrograms: Int, microlitres: Int, BlankOption, When)
  // set a mistaken replicate aside
  | void(titrant: Label, entry: EntryNumber, reason: NewLabel, When)
  | standardize(titrant: Label, When)  // record the mean, and correct assays
  | assay(titrant: Label, sample: NewLabel, microlitres: Int, BlankOption, When)  // log an assay
  // retract an assay or a standardization
  | withdraw(titrant: Label, entry: EntryNumber, reason: NewLabel, When)
  | list                     // print each titrant's concentration
  | results(titrant: Label)  // print original and corrected assays
  | audit(titrant: Label)    // print every entry

data Add {
  standard: NewLabel,               // the primary standard's name
  equivalent_mass: EquivalentMass,  // the grams of it that react with a mole of titrant
}

data BlankOption {
  blank: Int?,  // the titrant that a blank used, to subtract from the volume
}

data When {
  at: Moment?,  // when the work was done, if not now, such as 2027-01-04T09:00:00Z
}

Options is cli.Cli { journal as "--journal FOLDER", command as "COMMAND" }

Add is cli.Cli {
  standard as "--standard NAME", equivalent_mass as "--equivalent-mass GRAMS"
}

BlankOption is cli.Cli { blank as "--blank MICROLITRES" }
When is cli.Cli { at as "--at TIME" }

table Exit       | code: u8 {
  refused        | 1
  storage_failed | 3
  output_lost    | 4
}

// What a command that succeeds has to print. The warning is for standard error.
data Output { text: Text, warning: Warning? = none }

// Whether the command asks to log this request, against this titrant and at this time.
spec fn asks_for(command: Command, name: Label, request: Request, at: Moment, now: Moment) -> Bool {
  match command {
    :weigh(titrant, mass, reading, options, when) => name == titrant
      and request == :weigh(mass, reading, options.blank)
      and at == (when.at else now)
    :void(titrant, number, reason, when) =>
      name == titrant and request == :void(number, reason) and at == (when.at else now)
    :withdraw(titrant, number, reason, when) =>
      name == titrant and request == :withdraw(number, reason) and at == (when.at else now)
    :standardize(titrant, when) =>
      name == titrant and request == :standardize and at == (when.at else now)
    :assay(titrant, sample, reading, options, when) => name == titrant
      and request == :assay(sample, reading, options.blank)
      and at == (when.at else now)
    :add(_, _) | :list | :results(_) | :audit(_) => false
  }
}

// Whether an auditor can see each text that the record brings into the journal. An entry's titrant
// is already there.
spec fn is_legible(record: Record) -> Bool {
  match record {
    :added(name, standard) => can_be_seen(name) and can_be_seen(standard.name)
    :logged(_, entry) => match entry.event {
      :assayed(assay) => can_be_seen(assay.sample)
      :voided(_, reason) => can_be_seen(reason)
      :withdrew(withdrawal) => can_be_seen(withdrawal.reason)
      :weighed(_) | :standardized(_) => true
    }
  }
}

spec fn can_be_seen(text: Str) -> Bool {
  not text.chars.all(char => char.is_space() or unicode.is_default_ignorable(char))
}

fn run(folder: Path, command: Command) -> Output {
  // A command saves a record, unless it only reads.
  claim if command is :list | :results(_) | :audit(_) {
    wal.BlockingLog.append never called
  } else {
    if succeeds { wal.BlockingLog.append returned _ }
  }

  claim wal.BlockingLog.append.calls.size <= 1
  claim if fails NameError(_) or fails Refusal(_) { wal.BlockingLog.append never called }

  // That record is the journal's answer to what the command asked for.
  claim before wal.BlockingLog.append(_, appended) {
    if command is :add(name, options) {
      bytes.try_decode<Record>(appended) is some(:added(added, standard))
        and added == name
        and standard.name == options.standard
        and standard.equivalent_mass == options.equivalent_mass
    } else {
      last Journal.log returned record and bytes.try_decode<Record>(appended) == record
    }
  }

  claim before Journal.log(_, name, request, at, now) { asks_for(command, name, request, at, now) }

  claim before wal.BlockingLog.append(_, appended) {
    bytes.try_decode<Record>(appended) is some(record) and is_legible(record)
  }

  // No command saves a standardization whose replicates disagree, or that's far from any of them.
  claim before wal.BlockingLog.append(_, appended) {
    if bytes.try_decode<Record>(appended) is some(:logged(_, entry))
        and entry.event is :standardized(new) {
      kept = new.screening.kept
      grubbs.are_within_two_percent(kept, new.concentration) and every replicate in kept {
        98 * new.concentration.units
          <= 100 * replicate.concentration.units
          <= 102 * new.concentration.units
      }
    }
  }

  match command {
    :add(name, options) => {
      standard = Standard { name: options.standard, equivalent_mass: options.equivalent_mass }
      _ = storage.update(folder, loaded => loaded.add(name, standard))
      Output { text: reports.heading(name, standard) }
    }
    :weigh(name, mass, reading, options, when) =>
      log(folder, name, :weigh(mass, reading, options.blank), when)
    :void(name, number, reason, when) => log(folder, name, :void(number, reason), when)
    :standardize(name, when) => log(folder, name, :standardize, when)
    :assay(name, sample, reading, options, when) =>
      log(folder, name, :assay(sample, reading, options.blank), when)
    :withdraw(name, number, reason, when) => log(folder, name, :withdraw(number, reason), when)
    :list => Output { text: reports.list(storage.load(folder)) }
    :results(name) => Output { text: reports.results(storage.load(folder).titrant(name)) }
    :audit(name) => Output { text: reports.audit(name, storage.load(folder).titrant(name)) }
  }
}

fn log(folder: Path, name: Label, request: Request, when: When) -> Output {
  claim if fails NameError(_) or fails Refusal(_) { wal.BlockingLog.append never called }

  updated = storage.update(folder, loaded => {
    // The clock is read during this run's turn, so that runs which overlap stay in time order.
    now = Clock.now()
    loaded.log(name, request, when.at else now, now)
  })

  titrant = updated.titrant(name)
  Output { text: reports.describe(titrant, titrant.latest_number()), warning: titrant.warning() }
}

fn journal_folder(option: cli.File?) -> Path {
  given = option else return "journal"
  if not given.text().ends_with("/.") { return given.path() }

  // Nothing can be joined to a Path that ends in /., so the slash is added before it becomes one.
  with_slash: Setting = "{given.setting()}/"
  "{with_slash}"
}

fn tell(message: Str) { Log.line("titrant: {system.unquoted_line(message)}") }

fn stop(exit: Exit, message: Str) -> u8 {
  tell(message)
  exit.code
}

fn print(text: Str) -> u8 {
  io.write_stdout(text) catch e {
    return stop(:output_lost, "the command was carried out, but its output was lost: {e}")
  }

  0
}

fn main() -> u8 {
  claim wal.BlockingLog.append.calls.size <= 1

  // The command that's run is the one that was given.
  claim cli.read<Options> called
  claim before run(_, command) {
    last cli.read<Options> returned options and command == options.command
  }

  // The exit code doesn't mislead about whether an entry was recorded.
  claim if result == 0 or result == Exit.output_lost.code {
    run never failed and after cli.read<Options>(_, _, _, _, _) returned _ { run returned _ }
  }

  claim if result == Exit.refused.code { wal.BlockingLog.append never called }

  options = cli.read<Options>("titrant") catch e { return cli.report(e) }
  output = run(journal_folder(options.journal), options.command) catch e {
    return match e {
      NameError(:taken(name)) => stop(:refused, "there's already a titrant named {name}")
      NameError(:looks_like(name)) =>
        stop(:refused, "that name looks too much like that of the titrant \"{name}\"")
      NameError(:unknown(name)) => stop(:refused, "the journal has no titrant named {name}")
      Refusal(refusal) => stop(:refused, reports.explain(refusal))
      io.Error(failure) => stop(:storage_failed, failure.unquoted())
      error.Error(failure) => {
        doubt = if failure.had_no_effect() { "" } else { ". The entry may have been recorded" }
        stop(:storage_failed, "{failure.operator_message()}{doubt}")
      }
    }
  }

  // The warning comes last, so that a long list of corrections doesn't push it off the screen.
  code = print(output.text)
  if output.warning is some(warning) { tell(reports.warn(warning)) }
  code
}
