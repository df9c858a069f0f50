// Runs the built program on a journal far larger than a lab's: 200,000 assays that one
// standardization has to correct, and 2,000 replicates that it has to screen. Withdrawals then
// correct them all again, and leave them all suspect.
import error
import exec
import ./fixture { check, write_journal }

const assay_count = 200_000
const replicate_count = 2000

fn main() {
  write_journal(assay_count, replicate_count)
  program = Env.get("PROGRAM") else fail error.other("PROGRAM isn't set")

  standardized = exec.output("{program} standardize NaOH --at 1970-01-01T00:04:00Z", timeout: 1m)
  check(standardized.contains("standardized: 0.09600000 mol/L"), "the mean has no outlier in it")
  check(standardized.count(", dropped\n") == replicate_count / 100, "each outlier is dropped")

  results = exec.output("{program} results NaOH", timeout: 1m)
  check(results.count(" 1980.000") == assay_count, "the results have every correction")

  audit = exec.output("{program} audit NaOH", timeout: 1m)
  check(audit.count("2000.000 µmol to 0.09900000 mol/L") == assay_count, "the audit has them too")
  check(audit.count("(read 20035, blank 35)") == assay_count / 2, "the audit has each blank")

  assay = exec.output("{program} assay NaOH last 1000 --at 1970-01-01T00:04:00Z", timeout: 1m)
  check(assay.contains("96.000 µmol"), "the journal can still be added to")

  for (mass, volume) in [(240_000, 25_000), (192_000, 20_000), (288_000, 30_000)] {
    _ = exec.output("{program} weigh NaOH {mass} {volume} --at 1970-01-01T00:08:00Z", timeout: 1m)
  }

  _ = exec.output("{program} standardize NaOH --at 1970-01-01T00:08:00Z", timeout: 1m)
  second = 4 + assay_count + replicate_count + 1
  corrected = exec.output("{program} withdraw NaOH {second} damp", timeout: 1m)
  check(corrected.count(" 1990.000 µmol\n") == assay_count, "a withdrawal corrects each afresh")

  uncorrected = exec.output("{program} withdraw NaOH 4 damp", timeout: 1m)
  check(uncorrected.count(", suspect\n") == assay_count + 1, "another leaves each suspect")
  suspect = exec.output("{program} results NaOH", timeout: 1m)
  check(suspect.count(" suspect\n") == assay_count + 1, "the results say so")
}
