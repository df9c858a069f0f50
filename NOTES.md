# Notes

## Open questions about the spec
There are none.

## Rules that must always hold
1. A replicate whose mass or volume is zero or negative is rejected before any arithmetic. That goes
   for its net volume too, which is the reading less any blank.
2. Grubbs's test drops at most one replicate per pass, and never leaves fewer than three.
3. A standardization records the mean of the replicates that the test kept.
4. A new standardization corrects every standing assay of its titrant that was logged since the
   previous standing one, and no other. An entry stands until it's withdrawn.
5. No corrected result rests on a withdrawn standardization. A standing assay's corrected concentration
   is interpolated by time between the nearest standing standardizations on either side of it, and
   never lies outside them. It has none if either is missing.
6. No original value is ever erased or changed, and nor is any entry or correction in the audit.
7. Every recorded entry survives a crash, and neither a standardization nor a withdrawal is ever
   recorded without its corrections.
8. No new standardization is recorded from kept replicates that are more than 2% apart.
9. A refused command records nothing.
10. Every undamaged journal that this program wrote still reads the same. So a new refusal of a request
    is for new entries alone, and never applies to replaying a record or to finding a titrant.
11. The audit shows a reading and its blank just as they were entered.
12. An assay's original amount and each of its corrections use the same net volume.
13. A journal without the file that held its records is refused, within the limits that README.md gives.
    A first `add` that fails or is killed leaves a folder that `add` can use.
14. A journal with a repeated record is refused, within the limits that README.md gives. Entries that were
    really logged alike all stay.
15. No new replicate has the mass, net volume and time of one that's waiting.

## Other rules that a user would notice
- A titrant's entries are numbered from 1, and their times never go backward. So an assay can't be
  slipped in before a later entry, and if the clock is set back, entries wait until it catches up.
- Of entries with equal times, the journal's order decides which is before and which is after.
- An entry that was made while the clock was ahead holds up its titrant until that time comes.
- `--at` can't be in the future. The audit shows when such an entry was really made.
- If a new entry would be the same as an earlier one in every way, even the microsecond when it was
  entered, it's saved as entered in the next free microsecond.
- A standardization's time is that of its own entry, however old its replicates are, and has to be
  later than the previous standing one's.
- A standardization uses every replicate since the previous one that isn't voided, and needs three.
  Withdrawing it doesn't free them, and leaves those that are waiting as they are.
- Grubbs's test is two-sided at 5%, and is repeated on the rest after each drop.
- The 2% limit is on the rounded concentrations and the rounded mean, and exactly 2% is accepted.
  Dropped and voided replicates don't count. The refusal lists each replicate that was kept.
- Within that limit, an outlier among the last three stays in the mean, and the standardization is
  recorded with a warning, which `results` doesn't repeat.
- A repeated weighing is refused as a repeat, even if its time is out of order too. If an older journal
  has several that it repeats, the message gives the latest. Those already there count as replicates.
- The 5% warning is on the rounded concentrations, and exactly 5% gets none. Only `standardize` gives it,
  so a withdrawal that leaves two neighbors further apart doesn't.
- A warning on standard error comes after the output, and is given even if that's lost.
- Only a replicate that's still waiting can be voided, and it stays in the audit with the reason.
- Any standing assay or standardization can be withdrawn, however old. Any other number exits with 1.
  A withdrawal is a numbered entry, with a reason and a time as a void has, and is final.
- A withdrawn assay is never corrected again. `results` keeps its row, and shows `withdrawn`.
- Withdrawing a standardization affects each standing assay between the nearest standing ones on either
  side, or to the start or end of the history. With one on both sides they're corrected afresh, and
  otherwise they lose any correction. Each gets a line, even if nothing changes for it.
- An uncorrected standing assay is `suspect` if the standardization that it used is now withdrawn,
  even if a standing one has the same value. With no standing one before it, it's suspect for good.
- `results` shows only the correction in force. `audit` shows each entry as it was printed.
- A build from before `withdraw` can't read a journal that has a withdrawal in it, and exits with 3.
- New assays and `list` use the latest standing standardization. If none stands, the titrant is as if
  never standardized.
- Of two replicates that are equally far from the mean, the earlier is tested first.
- An assay needs a standing standardization before it, and a net volume above zero.
- For now, an assay's result is the micromoles of titrant in its net volume, and there's no correction
  for purity. A purity can be folded into the standard's equivalent mass.
- A blank is a whole number, from zero to one less than its reading. Any other whole number exits with 1.
  It's saved as a number, as a volume is, so `--blank 040` shows as 40. Like any option that's given
  twice, it takes its last value.
- A build from before `--blank` exits with 3 on a journal to which a later one has added a replicate or
  an assay, even with no blank. So upgrade every copy together.
- Assays are corrected however small the drift is. Those since the latest standing standardization
  show `-`, unless they're suspect or withdrawn.
- Concentrations have 8 decimal places, Grubbs's scores 6 and micromoles 3, and ties round to even.
  Later steps use the rounded values. An equivalent mass may have up to 6 places.
- A replicate is refused if its concentration rounds to zero, or is above about 9 × 10¹⁰ mol/L.
- Names, samples and reasons are one line, and not blank. A new one that has only spaces and invisible
  characters is blank too, and exits with 2. Other empty-looking ones, such as Braille's blank, pass.
- Text with a control character or a direction mark exits with 2, even if it looks like a titrant's name.
- `add` refuses a name that differs from an existing one only in case, spaces at either end, invisible
  characters or how an accented letter is encoded, and gives the existing name. Invisible means
  what Unicode calls default ignorable. Case is Unicode's default, so ß is SS, but Turkish ı isn't I.
  Any other difference makes a new name, such as a subscript, an inner space or a Cyrillic letter.
- A titrant's name is saved as it was typed, and the other commands match it exactly.
- A journal that doesn't exist reads as empty, and `add` makes it. Its files are private to the user
  who made them, so an auditor with another account needs to be given permission to read them.
- A damaged journal is refused. But a copy that was cut short looks like an interrupted write, and
  may read as complete, with no warning. The lost entries' numbers are then used again, so check that
  a backup is complete.
- Damage to the last entry written before a power loss can look like an interrupted write too. That
  entry isn't shown, and the next command that writes moves its bytes to records.torn and says so.
  That replaces what records.torn held before.
- The records may be in records.0 or records.1, and move between them, so back up the whole folder.
- A command that has to make records.started needs permission to write in the folder. If it can't make
  the file, it exits with 3 and records nothing.
- A journal that has lost only the other file is mended by the next command, even one that just
  reads. That command needs permission to write, and the file that it makes is private to its user.
