# Reviews

## 2027-01-07, at 333400a
**No bug found.** The gaps below are for the owner to decide. The first two go beyond the exceptions
that NOTES.md gives to "A damaged journal is refused".

### What was tried, on the built program
- 30,000 random weighings, voids, assays, standardizations and withdrawals on two titrants, with
  blanks, equal times and refusals. Every line, exit code, `results` and `audit` matched a separate
  model, which used exact fractions and worked out Grubbs's critical values in another way.
- Odd and extreme numbers, blanks, times and names, and samples that look like options or audit lines.
- Each byte of a journal changed, removed, zeroed or made its end, with the records in either file.
  Holes of up to 9 MB, records removed, swapped or repeated, and lost, stale or foreign files.
- Links, one journal inside another, a folder replaced while a command waits, a limit on file size,
  and output that's full or closed.
- 6,000 commands, four at a time, of which about 2,200 were killed. Every printed entry was kept.
- 2,000,000 assays under one standardization, and 20,000 waiting replicates. No command took 3 s.

Not tried: a real power cut, a second user account, or a network disk.

### Gaps that could hurt a user, worst first
Most start from this journal, in which #9 finds 0.09964834 mol/L and corrects #5 to 196.249 µmol.

```sh
titrant add NaOH --standard KHP --equivalent-mass 204.2212
titrant weigh NaOH 512300 25100 --blank 40 --at 2026-12-01T09:00:00Z
titrant weigh NaOH 508900 24900 --at 2026-12-01T09:10:00Z
titrant weigh NaOH 510700 24980 --at 2026-12-01T09:30:00Z
titrant standardize NaOH --at 2026-12-01T10:00:00Z
titrant assay NaOH vinegar-7 2000 --blank 35 --at 2026-12-02T10:00:00Z
titrant weigh NaOH 511000 25110 --at 2026-12-03T09:00:00Z
titrant weigh NaOH 509400 25040 --at 2026-12-03T09:12:00Z
titrant weigh NaOH 513200 25210 --at 2026-12-03T09:20:00Z
titrant standardize NaOH --at 2026-12-03T10:00:00Z
```

1. **A journal whose end is lost reads as complete.** Run
   `dd if=/dev/zero of=journal/records.0 bs=512 seek=1 count=1 conv=notrunc`. Entries #6 to #9 vanish,
   and `list`, `results` and `audit` exit 0 with no warning. #5 has no correction, and the next assay
   is a second #6, at the old 0.10009578 mol/L. Only that write says anything, about 26 stray bytes.
   NOTES.md gives this for a copy that's cut short, but not for a file that keeps its size. Both look
   just like a crash. Should a read at least warn of an unfinished record?
2. **A whole record that's there twice isn't noticed.** In records.0, repeat #5's line and the empty
   line before it, as a hand edit or a merge might. `results` exits 0 and shows the assay twice, and
   later entries are renumbered. Repeat #3's instead, and `results` shows the assay without its
   correction, while `audit` panics. README.md says that saved figures aren't checked again.
3. **A mistyped assay can't be put right once a later entry exists.** Say that #5's blank was really 53.
   Withdraw it and enter it again: its true time is refused. Without `--at`, it's accepted as today's
   work, at 194.015 µmol, where the concentration on its own day gives 194.451. Later corrections use
   the wrong day too. The same goes for an assay that's logged after the next standardization.
4. **Any drift is accepted.** Log an assay of 2000 µL at 2026-12-04T10:00:00Z. Then weigh 511000, 511200
   and 510900 µg, each with 2511 µL for 25110, and standardize a day after the assay. It's corrected
   from 199.297 to 1096.204 µmol, with no warning. A new bottle under the old name would do the same.
5. **Old replicates can outvote a new one.** Leave those three masses waiting from 2026-12-04, with
   25110 µL each. On 2027-01-05, weigh 490000 µg with 25110 µL, and standardize. The only fresh
   replicate, 0.09555393 mol/L, is dropped, and 0.09965560 is recorded as that day's concentration.
6. **One entry made while the clock was ahead stops its titrant.** With entries a year ahead, `weigh`,
   `void` and `withdraw` are all refused until then, so nothing can undo it. The test fixture wrote
   that journal.
7. **A mistyped equivalent mass is permanent.** No command changes it, and `add` refuses the name again.
8. **Smaller ones, all in NOTES.md.** The warning about an outlier that was kept to leave three isn't in
   `list` or `results`. `NaОH`, with a Cyrillic О, is added beside `NaOH`. With both files emptied, or
   a mistyped `--journal`, `list` prints an empty table and exits 0.

## 2027-01-07, at 19c09cd
A second review, of what the first left out. **Two small bugs, both with the journal's folder.** In
neither does the program itself lose an entry or give a wrong figure. README.md's account of what's
proved wasn't checked this time.

### What was tried, on the built program
- About 10,600 runs in which strace failed a real call on a file or killed the command there, with the
  journal new, clean, torn, moved or short of a file. Each entry was whole or absent, each exit code
  and message was true to that, and the next command worked.
- About 2,400 runs stopped by a failed write or a signal, with each file then removed, emptied or
  zeroed, at once or after more entries. That found bug 1.
- Three real earlier builds (dae3fc5, f31999a and 32a4f94), reading and writing in turn with this one.
- A backup taken while the records move, and copies with changed line endings or encoding.
- About 50 spellings of the folder, which found bug 2. Time zones, leap seconds, forms of the
  equivalent mass, locales, and closed input, output and error streams.
- `results` piped into 1,500 withdrawals, writes among six busy readers, a lock that's held, 3,000
  titrants, and very long or right-to-left text.

Still not tried: a real power cut, a second user account, or a network disk.

### Bugs, worst first
Both start from the nine-entry journal of the review above.

1. **After a full disk, a journal that loses its records passes for an empty one.** Here a limit on
   file size stands in for the full disk.

   ```sh
   (trap '' XFSZ; ulimit -f 0; titrant assay NaOH a 100; titrant assay NaOH a 100)  # each exits with 3
   titrant list            # still right
   rm journal/records.0    # or empty it
   titrant list
   ```

   - **Right answer:** exit 3, saying that the journal is damaged, as it does without the first line.
     NOTES.md says of the two files that "Losing the one that holds them is damage". Its exception is
     for both being lost or emptied, and the user has touched only one.
   - **What it did:** `list` prints an empty table and exits 0, with no warning. It also makes a new
     records.0, so the folder looks whole. `audit NaOH` says that there's no such titrant, and
     `add NaOH …` succeeds and starts the history again. Nobody is told to restore a backup.
   - It's the same with ENOSPC on each write, or with two commands in a row killed as they write.
     records.1 then has 0 bytes, and reading doesn't mend it. Once another entry has been recorded,
     the loss is noticed again.
2. **A folder whose path ends in `/.` can't be used.** Run `titrant --journal journal/. list`.
   - **Right answer:** the same table as for `journal`, `journal/` or `journal/./`, which all work.
     README.md says that the journal is in the folder that `--journal` names.
   - **What it did:** it exits with 3, and says "(an invalid path, such as one with a name that's empty,
     . or .., or contains a slash): the path or the operation is invalid". So does `assay`. With
     `--journal new/.`, `add` makes the folder and then fails in the same way.

### More gaps for the owner, worst first
1. **A weighing that's entered again counts as a new replicate.** On a new titrant, run
   `weigh NaOH 512300 25060 --at 2026-12-01T09:00:00Z` three times, and then weigh 508900 µg with
   24900 µL. `standardize` drops that last one, though it's within 0.03%, and records 0.10010193 mol/L
   from a single weighing, with no warning. Should a repeat of the same mass, volume and time be refused?
2. **A right-to-left sample name can reverse its row in `results`.** Log an assay of `חומץ`, and have it
   corrected. The bytes are right, but laid out by Unicode's rules for such text, the row's last six
   cells run backward. The corrected amount comes under `sample`, and the original concentration under
   `µmol`. That was seen with the FriBidi library, and not in a terminal.
3. **Two equal replicates out of three give the outlier warning, however close the third is.** Weigh
   510553 µg with 25000, 25000 and 25001 µL. It's what Grubbs's test says, but a warning about 0.004%
   may teach analysts to pass over a real one.
4. **One very long sample name widens every row of `results` for good,** even once it's withdrawn. With
   5,000 assays, a name of 300 characters takes the table from 0.5 MB to 2 MB, and one of 100,000 to 500 MB.
