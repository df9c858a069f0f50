# titrant

`titrant` keeps a lab's journal of titrant standardizations. You enter each replicate's mass of
primary standard and volume of titrant. It works out their concentrations, drops outliers by Grubbs's
test, and records the mean. When you standardize again, it corrects the assays since the previous
standardization for drift, by interpolating between the two in time. The original values stay beside
the corrected ones, for an auditor.

## Standardizing and assaying
Build the program with `stet build -o tmp/titrant`, and put it on your PATH. The examples run from
top to bottom in one empty folder, and each is followed by what its last command prints.

Add a titrant, weigh at least three replicates, and standardize. The equivalent mass is the grams of
standard that react with a mole of titrant. Masses are whole micrograms, and volumes are whole
microlitres.

```sh
titrant add NaOH --standard KHP --equivalent-mass 204.2212
titrant weigh NaOH 512300 25060 --at 2026-12-01T09:00:00Z
titrant weigh NaOH 508900 24900 --at 2026-12-01T09:10:00Z
titrant weigh NaOH 515100 24310 --at 2026-12-01T09:20:00Z
titrant weigh NaOH 510700 24980 --at 2026-12-01T09:30:00Z
titrant standardize NaOH --at 2026-12-01T10:00:00Z
```
```text
#5 2026-12-01T10:00:00Z standardized: 0.10009578 mol/L, the mean of #1 #2 #4
  Grubbs's test of 4: G = 1.499957 for #3, critical 1.481250, dropped
  Grubbs's test of 3: G = 1.130387 for #2, critical 1.154305, no outlier
```

Log each assay as you run it. The next standardization corrects it, and `results` shows both values.

```sh
titrant assay NaOH vinegar-7 18420 --at 2026-12-02T10:00:00Z
titrant weigh NaOH 511000 25110 --at 2026-12-03T09:00:00Z
titrant weigh NaOH 509400 25040 --at 2026-12-03T09:10:00Z
titrant weigh NaOH 513200 25210 --at 2026-12-03T09:20:00Z
titrant standardize NaOH --at 2026-12-03T10:00:00Z
titrant results NaOH
```
```text
entry  time                  sample        µL       mol/L      µmol  corrected mol/L  corrected µmol
#6     2026-12-02T10:00:00Z  vinegar-7  18420  0.10009578  1843.764       0.09987206        1839.643
```

`titrant list` prints each titrant's concentration, and `titrant audit NaOH` prints every entry. The
journal is kept in ./journal, or in the folder that `--journal` names. Without `--at`, an entry has
the current time. Standardize right after the last replicate, since drift is measured to the time of
the standardization's own entry.

If you ran a blank, give the burette's reading as the volume, and add `--blank` to that `weigh` or
`assay`. Every figure then comes from the *net volume*, which is the reading less the blank.

```sh
titrant assay NaOH vinegar-8 18455 --blank 35 --at 2026-12-04T10:00:00Z
```
```text
#11 2026-12-04T10:00:00Z assay of vinegar-8: 18420 µL (read 18455, blank 35), 0.09964834 mol/L, 1835.522 µmol
```

## Putting a mistake right
A replicate *waits* until a standardization uses it, and until then you can `void` it. An assay or a
standardization *stands* until you `withdraw` it. A withdrawal is final, so check the number with
`audit` first. Say that the standard was damp for #10 above.

```sh
titrant withdraw NaOH 10 'the KHP was damp' --at 2026-12-04T15:00:00Z
```
```text
#12 2026-12-04T15:00:00Z withdrew #10: the KHP was damp
  uncorrected #6
  uncorrected #11, suspect
```

Standardize again from new replicates, and both assays are corrected afresh. Here one replicate is
mistyped and voided along the way.

```sh
titrant weigh NaOH 511500 25060 --at 2026-12-05T09:00:00Z
titrant weigh NaOH 50830 24900 --at 2026-12-05T09:10:00Z
titrant void NaOH 14 'a digit is missing' --at 2026-12-05T09:11:00Z
titrant weigh NaOH 508300 24900 --at 2026-12-05T09:12:00Z
titrant weigh NaOH 509800 24980 --at 2026-12-05T09:20:00Z
titrant standardize NaOH --at 2026-12-05T10:00:00Z
titrant results NaOH
```
```text
entry  time                  sample        µL       mol/L      µmol  corrected mol/L  corrected µmol
#6     2026-12-02T10:00:00Z  vinegar-7  18420  0.10009578  1843.764       0.10005822        1843.072
#11    2026-12-04T10:00:00Z  vinegar-8  18420  0.09964834  1835.522       0.09998310        1841.689
```

| Corrected columns | Meaning |
|-|-|
| Numbers | They're interpolated between the nearest standing standardizations on either side |
| `-` | No standardization stands after the assay yet |
| `suspect` | It has no correction, and the standardization that it used was withdrawn |
| `withdrawn` | The assay was withdrawn |

## Refusals and warnings
- `standardize` is refused if the replicates that Grubbs's test kept differ by more than 2% of their
  mean. They all stay waiting, so void a mistaken one or weigh another. A smaller slip can pass.
- `standardize` warns of a change of more than 5% from the previous standing standardization. A fresh
  batch of titrant needs a name of its own, or the old batch's assays are corrected toward it.
- `weigh` warns if a waiting replicate has the same mass and net volume, and is refused if it has the
  same time too.

Those two warnings go to standard error, and the entry is still recorded. The audit doesn't keep them.

| Exit code | Meaning |
|-|-|
| 0 | It's done, and any entry is on disk |
| 1 | It was refused, and nothing was recorded |
| 2 | The command line is wrong |
| 3 | The journal can't be read or written. The message says if the entry may have been recorded |
| 4 | It's done, but the output was lost |

Back up the journal's whole folder. If a command says that the journal is damaged, restore that backup,
or move the folder away to start again. NOTES.md has the finer rules and the limits, including the
damage that can't be noticed.

## What's proved
- A weighing, void, assay, standardization or withdrawal is accepted just when it meets the rules for
  its kind and its time, and the entry has the values that were given. A replicate whose mass or net
  volume isn't above zero is refused before its concentration is worked out.
- A replicate's concentration is worked out exactly and then rounded. So are means and amounts, from
  the rounded concentrations. No whole-number arithmetic overflows.
- An assay takes the concentration of the latest standing standardization.
- A standardization tests every waiting replicate once. Each pass of Grubbs's test drops at most the one
  that's farthest from the mean, and at least three are kept. Their mean is what's saved, and only if
  no two of them differ by more than 2% of it.
- A standardization corrects each standing assay since the previous standing one, and no other.
- After any order of entries and withdrawals, a standing assay's correction is the interpolation
  between the nearest standing standardizations on either side, and there's none if either is missing.
  This doesn't cover a journal that something else wrote or edited.
- The table of results has one row for each assay, with its original values, and its correction or
  the mark that's described above.
- An entry is found to need one of the two warnings just in the cases above.
- A record adds one titrant or one entry, and changes nothing earlier. No entry counts twice.
- A command appends at most one record to the log, in bytes that read back as that record. If it
  records something, it succeeds only once the log has confirmed it. If it's refused, it appends nothing.

## What's only tested
- Grubbs's score and its critical value use floating point, and are tested against the textbook's
  formula and separately computed values.
- The proofs stop at the calls to the log, which is the library server/wal. That entries survive
  kills, power cuts and failing disks, and that overlapping commands take turns, is tested on a
  simulated machine. The built program is also killed as it writes, and run many times at once.
- Tests show that every record is replayed, that damage and lost files are noticed, and that journals
  from earlier builds can still be used.
- Reading the command line and the clock, choosing the folder and the titrant to report on, and telling
  which names look alike are only tested. So are the layout of the output, most of its wording, and
  that the command prints it, including the examples above.

The program also checks as it runs that the log's checksums, titrants and times fit together, and that
a new record reads back into the journal before it's saved.

## The code
| Where | What it has |
|-|-|
| src/statistics/ | Concentrations, Grubbs's test and interpolation |
| src/journal/ | The saved records, and the rules for what may be recorded |
| src/storage/ | The write-ahead log, its lock, and which folders are refused as damaged |
| src/main.stet, src/reports.stet | The command and its output |
| src/scenes/ | Tests of the command on a simulated machine, by topic |
| test/ | Scripts that try the built program |

`stet prove --list-claims` prints all that's proved, and `stet test --scripts` runs the tests. Every
command replays the whole journal, which takes a few tenths of a second with 200,000 entries.
