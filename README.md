# titrant

A journal of titrant standardizations. It works out each replicate's concentration from a weighing
of a primary standard, drops outliers by Grubbs's test, and records the mean. Each new
standardization corrects the assays since the previous one, by interpolating between the two in
time. The original values stay beside the corrected ones.

## Using it
Build it with `stet build -o tmp/titrant`, and put tmp/titrant on your PATH. Masses are whole
micrograms, and volumes are whole microlitres. The equivalent mass is the grams of standard that
react with a mole of titrant.

```sh
titrant add NaOH --standard KHP --equivalent-mass 204.2212

titrant weigh NaOH 512300 25060 --at 2026-12-01T09:00:00Z
titrant weigh NaOH 508900 24900 --at 2026-12-01T09:10:00Z
titrant weigh NaOH 515100 24310 --at 2026-12-01T09:20:00Z
titrant weigh NaOH 510700 24980 --at 2026-12-01T09:30:00Z
titrant standardize NaOH --at 2026-12-01T10:00:00Z    # drops #3 as an outlier

titrant assay NaOH vinegar-7 18420 --at 2026-12-02T10:00:00Z

titrant weigh NaOH 511000 25110 --at 2026-12-03T09:00:00Z
titrant weigh NaOH 50940 25040 --at 2026-12-03T09:10:00Z
titrant void NaOH 8 'a digit is missing' --at 2026-12-03T09:11:00Z
titrant weigh NaOH 509400 25040 --at 2026-12-03T09:12:00Z
titrant weigh NaOH 513200 25210 --at 2026-12-03T09:20:00Z
titrant standardize NaOH --at 2026-12-03T10:00:00Z    # corrects the assay

titrant list          # each titrant's concentration
titrant audit NaOH    # every entry, with each pass of the test and each correction
titrant results NaOH
```
```text
entry  time                  sample        µL       mol/L      µmol  corrected mol/L  corrected µmol
#6     2026-12-02T10:00:00Z  vinegar-7  18420  0.10009578  1843.764       0.09987206        1839.643
```

Without `--at`, an entry has the current time. The journal is kept in ./journal, or in the folder
that `--journal` names.

| Exit code | Meaning |
|-|-|
| 0 | It's done, and any entry is on disk |
| 1 | It was refused, and nothing was recorded |
| 2 | The command line is wrong |
| 3 | The journal can't be read or written. The message says if the entry may have been recorded |
| 4 | It's done, but the output was lost |

## What's proved
- A replicate with a mass or a volume of zero or less is refused before its concentration is worked out.
- A replicate's concentration, a standardization's mean and an assay's amount are the exact values,
  rounded once. No whole-number arithmetic overflows.
- Every pass of Grubbs's test but the last drops one replicate, and at least three are kept. One is
  dropped just when its score is above the critical value and more than three are left.
- A standardization keeps only replicates that were weighed since the previous one.
- It corrects each assay of its titrant since the previous one exactly once, and nothing else. Each
  correction is the interpolation by time, and lies between the two concentrations.
- No record changes or removes an earlier entry, and the program only writes to the journal by
  opening its log and appending. A command appends at most one record, and only succeeds once the
  log has confirmed it.

## What's only tested
- The choice of the suspect, its score and the critical value, against the textbook's formula and
  separately computed values.
- That a standardization leaves out the voided replicates and no others, and that the results match
  each correction to its assay, against a plain model.
- That entries survive kills, power cuts and failing disks, and that overlapping commands take
  turns. These run on a simulated machine, and kills and overlaps on the built program too.
- Reading the command line, and what's printed.

Each record is checked as it's saved, by reading its bytes back into the journal first.

## The code
| Layer | What it does |
|-|-|
| src/statistics/ | Concentrations, Grubbs's test and interpolation |
| src/journal/ | The saved records, and the rules for what may be recorded |
| src/storage/ | The write-ahead log, and the lock on it |
| src/main.stet, src/reports.stet | The command and its output |

Every command replays the whole journal. With 200,000 entries, one takes under 0.2 s and up to
about 120 MB.
