// Withdrawing an assay or a standardization.
import server/scenarios { run_command }
import ../main {
  ok, refused, standardize_from, to_the_second, with_damp_standard, with_history, with_titrant,
}

test "a withdrawn assay keeps its row, and is never corrected again" with scenarios {
  with_titrant(() => {
    _ = standardize_from([250_000, 250_000, 250_000], "2027-01-01T09:00:00Z")
    _ = ok("assay NaOH a 20000 --at 2027-01-02T09:00:00Z")
    _ = standardize_from([240_000, 240_000, 240_000], "2027-01-03T09:00:00Z")
    for sample in ["b", "c"] { _ = ok("assay NaOH {sample} 1000 --at 2027-01-04T09:00:00Z") }

    before = ok("audit NaOH")
    withdrawal = ok("withdraw NaOH 5 'wrong sample' --at 2027-01-04T10:00:00Z")
    expect withdrawal == "#12 2027-01-04T10:00:00Z withdrew #5: wrong sample\n"
    expect ok("audit NaOH").starts_with(before + withdrawal)

    _ = ok("withdraw NaOH 10 typo --at 2027-01-04T10:00:00Z")
    standardization = standardize_from([250_000, 250_000, 250_000], "2027-01-05T09:00:00Z")
    expect standardization.count("corrected") == 1 and standardization.contains("corrected #11")
    expect ok("results NaOH") == """
      entry  time                  sample     µL       mol/L      µmol  corrected mol/L  corrected µmol
      #5     2027-01-02T09:00:00Z  a       20000  0.10000000  2000.000        withdrawn       withdrawn
      #10    2027-01-04T09:00:00Z  b        1000  0.09600000    96.000        withdrawn       withdrawn
      #11    2027-01-04T09:00:00Z  c        1000  0.09600000    96.000       0.09800000          98.000

      """
  })
}

test "withdrawing a standardization corrects afresh between its neighbors" with scenarios {
  with_damp_standard(() => {
    expect ok("withdraw NaOH 9 'damp KHP' --at 2026-12-06T10:00:00Z") == """
      #15 2026-12-06T10:00:00Z withdrew #9: damp KHP
        corrected #5 from 0.10000000 mol/L, 2000.000 µmol to 0.09975000 mol/L, 1995.000 µmol
        corrected #10 from 0.10400000 mol/L, 2080.000 µmol to 0.09925000 mol/L, 1985.000 µmol

      """
    expect ok("results NaOH") == """
      entry  time                  sample     µL       mol/L      µmol  corrected mol/L  corrected µmol
      #5     2026-12-02T10:00:00Z  a       20000  0.10000000  2000.000       0.09975000        1995.000
      #10    2026-12-04T10:00:00Z  b       20000  0.10400000  2080.000       0.09925000        1985.000

      """
    expect run_command("withdraw NaOH 9 again")
      == refused("#9 isn't an assay or a standardization that still stands")
  })
}

test "once the latest is withdrawn, the one before it is used, and no replicate is freed"
    with scenarios {
  with_damp_standard(() => {
    at = "--at 2026-12-05T10:00:00Z"
    _ = ok("weigh NaOH 125000 12500 {at}")
    expect ok("withdraw NaOH 14 'wrong bottle' {at}")
      == "#16 2026-12-05T10:00:00Z withdrew #14: wrong bottle\n  uncorrected #10\n"
    expect ok("list").ends_with("NaOH     0.10400000  2026-12-03T10:00:00Z  1\n")
    expect ok("assay NaOH c 1000 {at}").contains("0.10400000 mol/L")
    expect run_command("void NaOH 13 typo {at}")
      == refused("#13 isn't a replicate that's waiting to be used")

    // The next one may have the withdrawn one's time.
    expect standardize_from([250_000, 250_000], "2026-12-05T10:00:00Z") == """
      #20 2026-12-05T10:00:00Z standardized: 0.10000000 mol/L, the mean of #15 #18 #19
        Grubbs's test of 3: G = 0.000000 for #15, critical 1.154305, no outlier
        corrected #10 from 0.10400000 mol/L, 2080.000 µmol to 0.10200000 mol/L, 2040.000 µmol
        corrected #17 from 0.10400000 mol/L, 104.000 µmol to 0.10000000 mol/L, 100.000 µmol

      """
  })
}

test "an assay that loses its correction is suspect if it used a withdrawn standardization"
    with scenarios {
  with_damp_standard(() => {
    _ = ok("withdraw NaOH 9 'damp KHP' --at 2026-12-06T10:00:00Z")
    before = ok("audit NaOH")
    withdrawal = ok("withdraw NaOH 14 'wrong bottle' --at 2026-12-06T11:00:00Z")
    expect withdrawal == """
      #16 2026-12-06T11:00:00Z withdrew #14: wrong bottle
        uncorrected #5
        uncorrected #10, suspect

      """
    expect ok("results NaOH") == """
      entry  time                  sample     µL       mol/L      µmol  corrected mol/L  corrected µmol
      #5     2026-12-02T10:00:00Z  a       20000  0.10000000  2000.000                -               -
      #10    2026-12-04T10:00:00Z  b       20000  0.10400000  2080.000          suspect         suspect

      """

    // The audit keeps those lines, though #5 becomes suspect and #10 is withdrawn.
    _ = ok("withdraw NaOH 10 typo --at 2026-12-06T12:00:00Z")
    expect ok("withdraw NaOH 4 damp --at 2026-12-06T12:00:00Z")
      == "#18 2026-12-06T12:00:00Z withdrew #4: damp\n  uncorrected #5, suspect\n"
    expect ok("audit NaOH").starts_with(before + withdrawal)
  })
}

test "an assay is suspect by which standardization it used, though their values are equal"
    with scenarios {
  with_titrant(() => {
    for day in [1, 2] {
      _ = standardize_from([250_000, 250_000, 250_000], "2027-01-0{day}T09:00:00Z")
      _ = ok("assay NaOH a 1000 --at 2027-01-0{day}T10:00:00Z")
    }

    expect ok("withdraw NaOH 9 damp --at 2027-01-03T09:00:00Z")
      .ends_with("damp\n  uncorrected #5\n  uncorrected #10, suspect\n")

    // This one comes after #9, but uses #4.
    _ = ok("assay NaOH a 1000 --at 2027-01-03T10:00:00Z")
    expect ok("results NaOH") == """
      entry  time                  sample    µL       mol/L     µmol  corrected mol/L  corrected µmol
      #5     2027-01-01T10:00:00Z  a       1000  0.10000000  100.000                -               -
      #10    2027-01-02T10:00:00Z  a       1000  0.10000000  100.000          suspect         suspect
      #12    2027-01-03T10:00:00Z  a       1000  0.10000000  100.000                -               -

      """
    expect standardize_from([250_000, 250_000, 250_000], "2027-01-04T09:00:00Z").count("corrected")
      == 3
    expect not ok("results NaOH").contains("suspect")
  })
}

test "an assay whose only standardization is withdrawn stays suspect" with scenarios {
  with_titrant(() => {
    _ = ok("add KOH --standard KHP --equivalent-mass 204.2212")
    _ = ok("weigh KOH 531400 25110 --at 2026-12-08T09:00:00Z")
    _ = ok("weigh KOH 529800 25040 --at 2026-12-08T09:10:00Z")
    _ = ok("weigh KOH 533700 25210 --at 2026-12-08T09:20:00Z")
    _ = ok("standardize KOH --at 2026-12-08T09:30:00Z")
    _ = ok("assay KOH vinegar-7 18420 --at 2026-12-08T14:00:00Z")
    expect ok("withdraw KOH 4 'the KHP was damp' --at 2026-12-09T08:00:00Z")
      == "#6 2026-12-09T08:00:00Z withdrew #4: the KHP was damp\n  uncorrected #5, suspect\n"

    suspect = """
      entry  time                  sample        µL       mol/L      µmol  corrected mol/L  corrected µmol
      #5     2026-12-08T14:00:00Z  vinegar-7  18420  0.10363142  1908.891          suspect         suspect

      """
    expect ok("results KOH") == suspect
    _ = standardize_from([511_000; 3], "2027-01-07T09:00:00Z", "KOH", 25_110)
    expect ok("results KOH") == suspect
  })
}

test "with none standing, a titrant is as if never standardized" with scenarios {
  with_damp_standard(() => {
    for number in [9, 4, 14] {
      _ = ok("withdraw NaOH {number} damp --at 2026-12-06T10:00:00Z")
    }

    expect ok("list").ends_with("NaOH     -      never         0\n")
    expect run_command("assay NaOH c 1000") == refused("the titrant hasn't been standardized yet")
    for day in [7, 8] {
      expect not standardize_from([250_000, 250_000, 250_000], "2026-12-0{day}T10:00:00Z")
        .contains("corrected")
    }
  })
}

test "only an entry that stands can be withdrawn, and only at a time that's in order"
    with scenarios {
  with_history(() => {
    _ = ok("void NaOH 6 typo --at 2027-01-06T09:00:00Z")
    expect run_command("withdraw NaOH 5 typo --at 2027-01-08T00:00:00Z")
      == refused("that time is in the future")
    expect run_command("withdraw NaOH 5 typo --at 2027-01-05T09:00:00Z")
      == refused("that's earlier than the titrant's latest entry, at 2027-01-06T09:00:00Z")
    expect to_the_second(ok("withdraw NaOH 5 typo"))
      == "#11 2027-01-07T12:00:00Z withdrew #5: typo\n"

    // These are replicates, a withdrawn assay, a void, a withdrawal and numbers of no entry.
    before = ok("audit NaOH")
    for number in [1, 6, 7, 5, 10, 11, 12, 0, -1, Int.min_value(), Int.max_value()] {
      expect run_command("withdraw NaOH {number} again")
        == refused("#{number} isn't an assay or a standardization that still stands")
    }

    expect ok("audit NaOH") == before
  })
}
