// Journals that earlier builds wrote still read the same, and can be added to.
import server/scenarios { CommandResult, run_command }
import ../main {
  Example, jump_warning, misleading_journal, ok, ordinary_journal, weigh_all, with_saved_journal,
}

test "a journal that an earlier build wrote can be read and added to" with scenarios {
  with_saved_journal(ordinary_journal, () => {
    expect ok("results NaOH") == """
      entry  time                  sample        µL       mol/L      µmol  corrected mol/L  corrected µmol
      #6     2026-12-02T10:00:00Z  vinegar-7  18420  0.10009578  1843.764       0.09987206        1839.643

      """
    expect ok("assay NaOH wine 1000 --at 2026-12-04T09:00:00Z")
      == "#13 2026-12-04T09:00:00Z assay of wine: 1000 µL, 0.09964834 mol/L, 99.648 µmol\n"
  })
}

test "the entries that an earlier build recorded can be withdrawn" with scenarios {
  with_saved_journal(ordinary_journal, () => {
    before = ok("audit NaOH")
    at = "--at 2026-12-04T09:00:00Z"
    expect ok("withdraw NaOH 12 damp {at}").ends_with("#12: damp\n  uncorrected #6\n")
    expect ok("results NaOH").ends_with("1843.764                -               -\n")
    expect ok("withdraw NaOH 5 damp {at}").ends_with("#5: damp\n  uncorrected #6, suspect\n")
    expect ok("withdraw NaOH 6 typo {at}") == "#15 2026-12-04T09:00:00Z withdrew #6: typo\n"
    expect ok("audit NaOH").starts_with(before)
  })
}

test "a blank can be entered in an earlier build's journal, and changes no earlier entry"
    with scenarios {
  with_saved_journal(ordinary_journal, () => {
    before = ok("audit NaOH")
    expect not before.contains("blank")
    assay = ok("assay NaOH wine 1035 --blank 35 --at 2026-12-04T09:00:00Z")
    expect assay.ends_with("wine: 1000 µL (read 1035, blank 35), 0.09964834 mol/L, 99.648 µmol\n")
    expect ok("audit NaOH").starts_with(before + assay)
  })
}

test "misleading entries that an earlier build recorded read as they did" with scenarios {
  with_saved_journal(misleading_journal, () => {
    expect ok("list") == """
      titrant  mol/L       standardized          replicates waiting
      NaOH     0.07000000  2026-12-03T09:00:00Z  0
      naoh     -           never                 0
      NaOH     -           never                 0
      \u{200b}         -           never                 0

      """
    expect ok("results NaOH") == """
      entry  time                  sample    µL       mol/L     µmol  corrected mol/L  corrected µmol
      #5     2026-12-02T09:00:00Z  \u{200b}        1000  0.10000000  100.000       0.08500000          85.000

      """
    audit = ok("audit NaOH")
    expect audit.contains("voided #6: \u{200b}\n")
    expect audit.contains("standardized: 0.07000000 mol/L, the mean of #7 #8 #9\n")
    expect ok("audit \u{200b}") == "\u{200b}, standardized against \u{200b} at 20 g/mol\n"
  })
}

test "each titrant with a misleading name takes new entries under that exact name" with scenarios {
  // Their equivalent masses differ, so the concentration shows which was reached.
  (name, concentration) = each(
    ("NaOH", "0.10000000"),
    ("naoh", "0.20000000"),
    ("'NaOH '", "0.40000000"),
    ("\u{200b}", "0.50000000"),
  )

  with_saved_journal(misleading_journal, () => {
    at = "--at 2026-12-04T09:00:00Z"
    weigh_all([250_000; 4], "2026-12-04T09:00:00Z", name)
    _ = ok("void {name} {if name == "NaOH" { 12 } else { 1 }} spilled {at}")
    result = run_command("standardize {name} {at}")
    stderr = if name == "NaOH" { jump_warning("0.07000000", concentration) } else { "" }
    expect result == CommandResult { stdout: result.stdout, stderr }
    expect result.stdout.contains("standardized: {concentration} mol/L")
    _ = ok("assay {name} wine 1000 {at}")
    expect ok("results {name}").contains("wine    1000  {concentration}")
    _ = ok(Example.add.arguments)
  })
}
