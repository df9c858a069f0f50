# Notes

## Rules that must always hold
1. A replicate whose mass, reading or net volume is zero or negative is rejected before any arithmetic.
2. No new replicate has the mass, net volume and time of one that's waiting.
3. Grubbs's test drops at most one replicate per pass, and never leaves fewer than three.
4. A standardization records the mean of the replicates that the test kept, and no new one is recorded
   if they're more than 2% apart.
5. A new standardization corrects every standing assay of its titrant that was logged since the
   previous standing one, and no other.
6. No corrected result rests on a withdrawn standardization. A standing assay's corrected concentration
   is interpolated by time between the nearest standing standardizations on either side of it, and
   never lies outside them. It has none if either is missing.
7. An assay's original amount and each of its corrections use the same net volume.
8. No original value is ever erased or changed. The audit keeps every entry and correction as it was
   printed, with each reading and blank as they were entered.
9. Every recorded entry survives a crash, and neither a standardization nor a withdrawal is ever
   recorded without its corrections. A first `add` that fails or is killed leaves a folder that `add`
   can use.
10. A refused command records nothing.
11. Every undamaged journal that this program wrote still reads the same. So a new refusal of a request
    is for new entries alone, and never applies to replaying a record or to finding a titrant.
12. A damaged journal is refused with exit code 3, within the limits under "Damage" below. That includes
    one with a duplicated record, and one without the file that held its records. Entries that were
    really logged alike all stay.

## Other rules that a user would notice

### Times
- A titrant's entries are numbered from 1. Their times never go backward or lie in the future, and the
  journal's order settles equal ones. A standardization has to be later than the previous standing one.
- So once a later entry exists, an assay can't be slipped in before it, and a withdrawn one can't be
  entered again at its true time. An entry that was made while the clock was ahead, or before it was
  set back, holds up its titrant until that time comes.
- The audit shows when an entry with `--at` was really made. If it would match an earlier entry even in
  that microsecond, it's saved as entered in the next free one.

### Replicates and standardizations
- A standardization uses every waiting replicate, however old. Old ones can outvote a fresh one, so
  void those that are stale.
- Grubbs's test is two-sided at 5%, and runs again on the rest after each drop. Of two replicates that
  are equally far from the mean, the earlier is tested first.
- An outlier among the last three stays in the mean, with a warning that `results` doesn't show. Two
  equal replicates out of three give that warning, however close the third is.
- The 2% limit and the 5% warning go by rounded values, and exactly 2% or 5% passes. The refusal lists
  each replicate that was kept. The warning gives both concentrations, and is for 5% of the previous
  one. A withdrawal that leaves two neighbors further apart doesn't give it.
- The warning or refusal for a repeated weighing names the latest replicate that it repeats, and the
  refusal is given even if its time is out of order too. Repeats that an older journal already has
  count as replicates.
- A warning on standard error comes after the output, and is given even if that's lost.
- A replicate is refused if its concentration rounds to zero, or is above about 9 × 10¹⁰ mol/L.

### Assays, blanks and figures
- An assay needs a standing standardization and a net volume above zero. Its result is the micromoles
  of titrant in that volume, and is corrected however small the drift is.
- A titrant's equivalent mass may have up to 6 decimal places, and can't be changed. There's no
  correction for purity, but a purity can be folded into the equivalent mass.
- Concentrations have 8 decimal places, Grubbs's scores 6 and micromoles 3. Ties round to even, and
  later steps use the rounded values.
- A blank is a whole number from zero to one less than its reading, and any other whole number exits
  with 1. It never carries over to another entry. `--blank 0` records a blank that used nothing, and
  `--blank 040` shows as 40. The µL column of `results` has the net volume.
- An option that's given twice takes its last value.

### Voids and withdrawals
- Each is a numbered entry with a reason and a time. Any waiting replicate can be voided, and any
  standing assay or standardization can be withdrawn, however old. Any other number exits with 1.
- Withdrawing a standardization affects each standing assay between the nearest standing ones on either
  side, or to the start or end of the history. With one on both sides they're corrected afresh, and
  otherwise they lose any correction. Each gets a line, even if nothing changes for it. Its replicates
  stay used, and those that are waiting stay as they are.
- New assays and `list` use the latest standing standardization. If none stands, the titrant is as if
  never standardized.
- An assay is `suspect` by which standardization it used, even if a standing one has the same value.
  With no standing one before it, it's suspect for good, and has to be run again. A withdrawn assay is
  never corrected again.

### Names and other text
- Names, samples and reasons are one line, with no control character or direction mark. A new one needs
  more than spaces and invisible characters, which are those that Unicode calls default ignorable.
  Other text exits with 2, though other empty-looking characters pass, such as Braille's blank.
- A titrant's name is saved as it was typed, and the other commands match it exactly.
- `add` refuses a name that differs from an existing one only in case, spaces at either end, invisible
  characters or how an accented letter is encoded, and gives the existing name. Case is Unicode's
  default, so ß is SS, but Turkish ı isn't I. Any other difference makes a new name, such as a
  subscript, an inner space or a Cyrillic letter.
- A very long sample name widens every row of `results`, and a right-to-left one may reverse its row on
  screen.

### The journal's files
- A journal that doesn't exist reads as empty, and only `add` makes it. Its files are private to the
  user who made them, so an auditor with another account needs to be given permission to read them.
- The records are in records.0 or records.1, and move between them. If only the spare one is lost, the
  next command makes it again, and so needs permission to write even if it just reads.
- The empty file records.started tells lost records from a first `add` that didn't finish. It's made by
  the first command that tries to write to a journal which has a record and both files. If that command
  can't make it, it exits with 3 and records nothing.
- Upgrade every copy of the program together. A build from before `withdraw` exits with 3 on a journal
  that has a withdrawal. One from before `--blank` does so once a later build has added a replicate or
  an assay, even with no blank.

### Damage
- A copy that was cut short, or a file whose end is overwritten with zeros, can read as complete with no
  warning. The lost entries' numbers are then used again, so check that a backup is complete.
- Damage to the last entry before a power loss can look like an interrupted write, and so does a
  duplicate after the line with `=` that closes the log. That record isn't counted. The next command
  that writes moves it to records.torn, in place of what that held, and says so.
- A folder with nothing in either file reads as empty unless it has records.started. The marker may be
  lost too, or never made, if nothing has been tried since the first `add` or only earlier builds have
  written. Without it, losing one file is still noticed, unless a failed write had emptied the other.
- Two things that earlier builds could leave are refused. One is a folder with only an empty records.1,
  after a power cut during the first `add`, and that folder has to be removed. The other is two entries
  that were logged alike in the same microsecond, since that's how a duplicate is recognized.
- Saved figures aren't worked out again when they're read. In a journal that something else edited, a
  correction that names no assay stops `audit` with a panic. A withdrawal panics, and records nothing,
  if it would interpolate between two standardizations with the same time.
