# titrant

A journal of titrant standardizations. It works out each replicate's concentration from a weighing
of a primary standard, drops outliers by Grubbs's test, and records the mean. Each new
standardization corrects the assays since the previous one, by interpolating between the two in
time. The original values stay beside the corrected ones. A bad standardization or assay can be
withdrawn, and stays in the audit.

## Using it
Build it with `stet build -o tmp/titrant`, and put tmp/titrant on your PATH. Masses are whole
micrograms, and volumes are whole microlitres. The equivalent mass is the grams of standard that
react with a mole of titrant.

```sh
titrant add NaOH --standard KHP --equivalent-mass 204.2212

titrant weigh NaOH 512300 25060 --at 2026-12-01T09:00:00Z
titrant weigh NaOH 508900 24900 --at 2026-12-01T09:10:00Z
titrant weigh NaOH 515100 24310 --at 2026-12-01T09:20:00Z
titrant weigh NaOH 510700 24980 --at 2026-12-01T09:30:00Z
titrant standardize NaOH --at 2026-12-01T10:00:00Z    # drops #3 as an outlier

titrant assay NaOH vinegar-7 18420 --at 2026-12-02T10:00:00Z

titrant weigh NaOH 511000 25110 --at 2026-12-03T09:00:00Z
titrant weigh NaOH 50940 25040 --at 2026-12-03T09:10:00Z
titrant void NaOH 8 'a digit is missing' --at 2026-12-03T09:11:00Z
titrant weigh NaOH 509400 25040 --at 2026-12-03T09:12:00Z
titrant weigh NaOH 513200 25210 --at 2026-12-03T09:20:00Z
titrant standardize NaOH --at 2026-12-03T10:00:00Z    # corrects the assay

titrant list          # each titrant's concentration
titrant audit NaOH    # every entry, with each pass of the test and each correction
titrant results NaOH
```
```text
entry  time                  sample        µL       mol/L      µmol  corrected mol/L  corrected µmol
#6     2026-12-02T10:00:00Z  vinegar-7  18420  0.10009578  1843.764       0.09987206        1839.643
```

A standardization is refused if the highest and the lowest replicate that Grubbs's test kept differ
by more than 2% of the mean. Every replicate stays waiting, so void a mistaken one or weigh another. A
smaller slip can pass, so still check each replicate as you enter it.

Record a standardization right after its last replicate. It has the time of its own entry, so one
that's entered days late spreads the drift over too long a span.

Without `--at`, an entry has the current time. The journal is kept in ./journal, or in the folder
that `--journal` names.

| Exit code | Meaning |
|-|-|
| 0 | It's done, and any entry is on disk |
| 1 | It was refused, and nothing was recorded |
| 2 | The command line is wrong |
| 3 | The journal can't be read or written. The message says if the entry may have been recorded |
| 4 | It's done, but the output was lost |

## Warnings
These go to standard error, with the word `WARNING`. The entry is still recorded, and the exit code is 0.
The audit doesn't keep them, so act on one when you see it.

- **A large jump.** `standardize` warns if the new concentration differs from the previous standing one
  by more than 5% of that one, and gives both. If the standardization is mistaken, withdraw it. A fresh
  batch needs a name of its own, or the old batch's assays are corrected toward it.
- **A possible repeat.** `weigh` warns if a waiting replicate has the same mass and net volume, and gives
  the number of the latest. If the new one is a repeat, void it. With the same time as well, the weighing
  is refused instead. Voided and used replicates don't count.

## Subtracting a blank
Give `weigh` or `assay` the option `--blank MICROLITRES`, and type the burette's reading as the volume.
The *net volume* is the reading less the blank. A replicate's concentration comes from it, and so do an
assay's micromoles, both original and corrected.

```sh
titrant weigh NaOH 512300 25100 --blank 40 --at 2026-12-10T09:00:00Z
# ... two more replicates, and a standardization ...
titrant assay NaOH vinegar-7 2000 --blank 35 --at 2026-12-10T14:00:00Z
```
```text
#1 2026-12-10T09:00:00Z replicate: 512300 µg, 25060 µL (read 25100, blank 40), 0.10010193 mol/L
#5 2026-12-10T14:00:00Z assay of vinegar-7: 1965 µL (read 2000, blank 35), 0.10009578 mol/L, 196.688 µmol
```

`audit` has the same lines, and the µL column of `results` has the net volume. A blank never carries
over, so give it with each entry that needs one. `--blank 0` records that a blank was run and used
nothing. A blank that's negative, or isn't less than its reading, is refused.

## Recovering from a bad standardization
Say that the standard was damp for #12 above. Find its number with `audit`, withdraw it, and
standardize again from new replicates.

```sh
titrant assay NaOH vinegar-8 18420 --at 2026-12-04T10:00:00Z    # uses #12
titrant withdraw NaOH 12 'the KHP was damp' --at 2026-12-04T15:00:00Z
```
```text
#14 2026-12-04T15:00:00Z withdrew #12: the KHP was damp
  uncorrected #6
  uncorrected #13, suspect
```
```sh
titrant weigh NaOH 511500 25060 --at 2026-12-05T09:00:00Z
titrant weigh NaOH 508300 24900 --at 2026-12-05T09:10:00Z
titrant weigh NaOH 509800 24980 --at 2026-12-05T09:20:00Z
titrant standardize NaOH --at 2026-12-05T10:00:00Z    # corrects #6 and #13, from #5
```

An entry *stands* until it's withdrawn, and only standing standardizations are used. If a good one
already follows the bad one, the withdrawal itself corrects the assays between its two neighbors.
Assays with no standing standardization before them are never corrected, so run those again.

Withdraw a mistyped assay in the same way. A withdrawal is final, so check the number first. `audit`
keeps every earlier entry and correction, and `results` shows what's now in force:

| Corrected columns | Meaning |
|-|-|
| Numbers | The interpolation between the nearest standing standardizations on either side |
| `-` | No standardization stands after the assay yet |
| `suspect` | It has no correction, and its original value came from a withdrawn standardization |
| `withdrawn` | The assay was withdrawn |

## If the journal is damaged
Every command exits with 3, says that the journal is damaged, and records nothing. Restore the whole
folder from a backup. To start again instead, move the folder away.

**A lost file.** The records are in records.0 or records.1. Removing or emptying the one that holds them
is damage, even after a full disk or a killed command. The empty file records.started tells that from
a first `add` that didn't finish. It's made by the first command that tries to write to a journal which
already has a record and both files, so keep it with them.

Without records.started, the other file usually gives the loss away. But a folder with nothing in either
file can't be told from an unfinished first `add`, and reads as empty. That can happen if:
- records.started is lost too, or the whole folder is.
- Both files are lost when nothing has been tried since the first `add`.
- Only earlier builds have written to the journal, and both files are lost, or a failed write had emptied
  the other one.

A folder that has only an empty records.1 is always refused. A power cut during an earlier build's first
`add` could leave that, and then the folder has to be removed.

**A repeated record,** as from a bad merge, is damage too. An entry is a repeat if it matches an earlier
one in everything, including the microsecond when it was entered. So two assays that were logged alike
both stay, even with the same `--at`. The limits are these:
- A copy at the very end of the file, after the line with `=` that closes the log, looks like an
  interrupted write. It isn't counted, and the next command that writes moves it to records.torn.
- If an earlier build logged two entries alike in the same microsecond, which takes a clock that stood
  still or was set back, they look like a repeat. This build never saves such a pair.

## What's proved
Where a rule is about what's printed, the proof covers the text as it's put together. That the
command then prints that text, for the right entry, is only tested.

**Requests**
- A replicate with a mass, a reading or a net volume of zero or less is refused before its
  concentration is worked out.
- The check on a new titrant's name refuses it if it looks like an existing one, and accepts any
  other. Which names look alike, and that `add` runs this check, are only tested.
- A weighing, void, assay, standardization or withdrawal is accepted if its titrant is known, its time
  is in order and not in the future, and it has what NOTES.md says that kind of entry needs. Otherwise
  it's refused. The entry has the titrant, the time and the values that were asked for.
- No new replicate has the mass, net volume and time of one that's waiting. One is found to need a
  warning just if another that's waiting has its mass and net volume, and the warning holds the latest
  one's number. Its wording and printing are only tested.
- An assay takes the concentration of the latest standing standardization.
- A replicate's concentration, a standardization's mean and an assay's amount are each worked out
  exactly and then rounded. Means and amounts start from the rounded concentrations. No whole-number
  arithmetic overflows.

**Blanks**
- A new replicate or assay saves the reading and the blank that its own command gave, and has no blank
  if none was given. Its net volume is the reading less the blank, and is above zero and no more than
  the reading.
- A replicate's concentration comes from its net volume. So does an assay's original amount, and each
  corrected one, in the results and in the line for a correction.
- The audit has a line for each replicate and assay, with its net volume, and then its reading and its
  blank if it has them.

**Standardizations**
- A standardization tests every waiting replicate, counting each once, and saves Grubbs's test and the
  mean of those that it kept. A replicate waits until it's voided or a standardization uses it, and
  withdrawing that standardization doesn't free it.
- No new standardization is saved whose kept replicates are more than 2% of its mean apart, so the mean
  is within 2% of each of them. One that's within the limit is never refused for that.
- Each pass suspects the replicate that's farthest from the mean of those left, or the earlier of
  two that are equally far. It's dropped if its score is above the critical value and more than three
  are left, and otherwise the test ends. So at least three are kept. Working out the score and the
  critical value is only tested.
- A standardization corrects each standing assay of its titrant since the previous standing one exactly
  once, and nothing else. Each correction is the interpolation by time, and lies between the two
  concentrations.
- A new standardization is found to need a warning just if it's more than 5% from the previous standing
  one, and the warning holds those two concentrations. Its wording and printing are only tested.

**Withdrawals**
- Withdrawing a standardization affects each standing assay between the nearest standing
  standardizations on either side, or as far as the history goes if a side has none. It lists each
  once, in order, and nothing else.
- With a standing standardization on both sides, each of those assays gets the interpolation between
  them. Otherwise each is left uncorrected, and the ones that used a standardization that's now
  withdrawn are marked suspect.
- Withdrawing an assay affects no other assay.

**Results**
- The table of results has one row for each assay, in order, with its original values.
- A withdrawn assay shows `withdrawn`. Any other shows its latest correction, unless a withdrawal
  ended that. With no correction, it shows `suspect` if the standardization that it used is withdrawn,
  and otherwise `-`.
- After any order of entries and withdrawals, a standing assay's correction is the interpolation
  between the nearest standing standardizations on either side of it, and there's none if either is
  missing. Saved figures aren't worked out again when they're read, so this doesn't cover a journal
  that something else wrote or edited.

**Saving**
- The journal is a log of records. Each adds one titrant, or one entry at the end of its own titrant's
  history. It changes no earlier entry and no other titrant.
- No history has the same entry twice. A record is refused if it repeats a titrant or an entry, and a new
  entry is never refused as a repeated record. That the refusal is reported as damage is only tested.
- No new name, standard, sample or reason is saved that has only spaces and invisible characters, which
  are those that Unicode calls default ignorable.
- The bytes that a command appends read back as the record that it meant to save. When the journal is
  read, a record is used as it was saved, or refused.
- A command takes an exclusive lock before it opens the log for writing, and opens the log before it
  decides what to record. That the lock is the journal's own, and is kept until the command is done, is
  only tested.
- A command appends at most one record. One that records something only succeeds once the log has
  confirmed it, and one that exits with 1 has appended nothing.
- The program only writes to the journal by making and locking its folder, creating empty files,
  syncing, opening its log and appending. These proofs stop at the calls to the log, which is the library server/wal. Opening
  the log can change its files, as when it sets aside an interrupted write.

## What's only tested
- Grubbs's score and its critical value, which use floating point, against the textbook's formula
  and separately computed values.
- That the log gives back what was appended: that entries survive kills, power cuts and failing
  disks, and that overlapping commands take turns. These run on a simulated machine. The built
  program is run many times at once too, and is killed during assays and during a standardization
  with 50,000 corrections.
- That every record is replayed into the journal that a command then uses, and that one which is
  refused stops the command.
- That damage or a lost file is noticed, whichever of the log's two files holds the records, and that
  a lost file is noticed after any fault in a write. NOTES.md has cases that can't be told from a
  crash. A file whose end was overwritten with zeros can pass unnoticed too.
- That a withdrawal and its corrections survive a crash together, on the simulated machine, and that
  the audit prints earlier entries and withdrawals as it did before.
- Which names look alike, on drawn mixes of case, accents, spaces and invisible characters.
- That a repeated record is reported as damage, for each record in each place among the others, and that
  assays which were logged alike both stay.
- That only `add` makes a journal, and that one which an earlier build wrote can still be used.
- Reading the command line and the clock, choosing the folder and the titrant to report on, the
  layout of tables and times, and everything that's printed other than the results' cells and the
  lines for replicates, assays and corrections. That each correction gets its line is only tested too.

## What's checked as it runs
- Each record's bytes are read back into the journal before they're saved.
- A log whose checksums, titrants or times don't fit together is refused.
- A saved correction that names no assay stops the audit with a panic.
- A withdrawal panics, and records nothing, if it would interpolate between two standardizations with
  the same time. The rule on their times keeps this program from recording such a pair.

## The code
| Layer | What it does |
|-|-|
| src/statistics/ | Concentrations, Grubbs's test and interpolation |
| src/journal/ | The saved records, and the rules for what may be recorded |
| src/storage/ | The write-ahead log, and the lock on it |
| src/main.stet, src/reports.stet | The command and its output |

Every command replays the whole journal. With 200,000 entries, one takes about 0.1 s, and
printing them all takes about 0.3 s and 120 MB. If they all have the same time, looking for a repeat
adds about 0.05 s.
