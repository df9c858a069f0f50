// Assays, their corrections for drift, and the table of results.
import server/scenarios { run_command }
import ../main { jump_warning, ok, refused, standardize_from, weigh_all, with_titrant }

test "an assay is logged against the latest standardization" with scenarios {
  with_titrant(() => {
    expect run_command("assay NaOH vinegar 18420")
      == refused("the titrant hasn't been standardized yet")
    _ = standardize_from([250_000, 250_250, 250_500], "2027-01-04T09:00:00Z")
    expect run_command("assay NaOH vinegar 0") == refused("the volume has to be more than zero")
    expect ok("assay NaOH 'vinegar 7' 18420 --at 2027-01-04T15:00:00Z")
      == "#5 2027-01-04T15:00:00Z assay of vinegar 7: 18420 µL, 0.10010000 mol/L, 1843.842 µmol\n"
    expect ok("assay NaOH sea 9223372036854775807").ends_with(" 923259540889163058.281 µmol\n")
  })
}

test "an audit shows an assay as it was logged, and its correction" with scenarios {
  with_titrant(() => {
    _ = standardize_from([250_000, 250_000, 250_000], "2027-01-01T09:00:00Z")
    assay = ok("assay NaOH vinegar 20000 --at 2027-01-02T09:00:00Z")
    weigh_all([240_000, 240_000, 240_000], "2027-01-05T09:00:00Z")
    before = ok("audit NaOH")
    standardization = ok("standardize NaOH --at 2027-01-05T09:00:00Z")
    expect standardization == """
      #9 2027-01-05T09:00:00Z standardized: 0.09600000 mol/L, the mean of #6 #7 #8
        Grubbs's test of 3: G = 0.000000 for #6, critical 1.154305, no outlier
        corrected #5 from 0.10000000 mol/L, 2000.000 µmol to 0.09900000 mol/L, 1980.000 µmol

      """
    expect before.contains(assay) and ok("audit NaOH").starts_with(before + standardization)
  })
}

test "results show both values, and one titrant's drift doesn't touch another's" with scenarios {
  with_titrant(() => {
    _ = ok("add HCl --standard base --equivalent-mass 50")
    _ = standardize_from([250_000, 250_000, 250_000], "2027-01-01T09:00:00Z", "HCl")
    _ = ok("assay HCl soda 500 --at 2027-01-02T09:00:00Z")

    _ = standardize_from([250_000, 250_000, 250_000], "2027-01-01T09:00:00Z")
    _ = ok("assay NaOH vinegar 20000 --at 2027-01-02T09:00:00Z")
    _ = standardize_from([240_000, 240_000, 240_000], "2027-01-05T09:00:00Z")
    _ = ok("assay NaOH wine 5000 --at 2027-01-06T09:00:00Z")

    expect ok("results NaOH") == """
      entry  time                  sample      µL       mol/L      µmol  corrected mol/L  corrected µmol
      #5     2027-01-02T09:00:00Z  vinegar  20000  0.10000000  2000.000       0.09900000        1980.000
      #10    2027-01-06T09:00:00Z  wine      5000  0.09600000   480.000                -               -

      """
    expect ok("results HCl") == """
      entry  time                  sample   µL       mol/L     µmol  corrected mol/L  corrected µmol
      #5     2027-01-02T09:00:00Z  soda    500  0.20000000  100.000                -               -

      """
  })
}

test "each assay keeps the correction from the standardization that followed it" with scenarios {
  with_titrant(() => {
    _ = standardize_from([250_000, 250_000, 250_000], "2027-01-01T09:00:00Z")
    _ = ok("assay NaOH a 20000 --at 2027-01-01T21:00:00Z")
    _ = ok("assay NaOH b 10 --at 2027-01-02T21:00:00Z")
    _ = standardize_from([240_000, 240_000, 240_000], "2027-01-03T09:00:00Z")
    _ = ok("assay NaOH c 1000 --at 2027-01-04T09:00:00Z")
    weigh_all([270_000, 270_000, 270_000], "2027-01-06T09:00:00Z")
    expect run_command("standardize NaOH --at 2027-01-06T09:00:00Z").stderr
      == jump_warning("0.09600000", "0.10800000")
    _ = ok("assay NaOH d 1000 --at 2027-01-06T09:00:00Z")

    expect ok("results NaOH") == """
      entry  time                  sample     µL       mol/L      µmol  corrected mol/L  corrected µmol
      #5     2027-01-01T21:00:00Z  a       20000  0.10000000  2000.000       0.09900000        1980.000
      #6     2027-01-02T21:00:00Z  b          10  0.10000000     1.000       0.09700000           0.970
      #11    2027-01-04T09:00:00Z  c        1000  0.09600000    96.000       0.10000000         100.000
      #16    2027-01-06T09:00:00Z  d        1000  0.10800000   108.000                -               -

      """
  })
}

test "a day's work with an offset, a spared outlier, a tie in rounding and a withdrawal"
    with scenarios {
  with_titrant(() => {
    expect ok("add HCl --standard 'sodium carbonate' --equivalent-mass 52.9940")
      == "HCl, standardized against sodium carbonate at 52.994 g/mol\n"
    expect ok("weigh HCl 132485 25000 --at 2026-12-14T10:00:00+01:00")
      == "#1 2026-12-14T09:00:00Z replicate: 132485 µg, 25000 µL, 0.10000000 mol/L\n"
    expect ok("weigh HCl 105988 20000 --at 2026-12-14T09:10:00Z")
      == "#2 2026-12-14T09:10:00Z replicate: 105988 µg, 20000 µL, 0.10000000 mol/L\n"
    expect ok("weigh HCl 132500 25000 --at 2026-12-14T09:20:00Z")
      == "#3 2026-12-14T09:20:00Z replicate: 132500 µg, 25000 µL, 0.10001132 mol/L\n"
    expect ok("standardize HCl --at 2026-12-14T09:30:00Z") == """
      #4 2026-12-14T09:30:00Z standardized: 0.10000377 mol/L, the mean of #1 #2 #3
        Grubbs's test of 3: G = 1.154701 for #3, critical 1.154305, WARNING: an outlier, but kept to leave three

      """

    // The exact amount is 5000.1885 µmol.
    expect ok("assay HCl 'soda ash 3' 50000 --at 2026-12-14T09:30:00Z")
      == "#5 2026-12-14T09:30:00Z assay of soda ash 3: 50000 µL, 0.10000377 mol/L, 5000.188 µmol\n"
    expect ok("withdraw HCl 5 'the end point was overshot' --at 2026-12-14T11:00:00Z")
      == "#6 2026-12-14T11:00:00Z withdrew #5: the end point was overshot\n"
    expect ok("results HCl") == """
      entry  time                  sample         µL       mol/L      µmol  corrected mol/L  corrected µmol
      #5     2026-12-14T09:30:00Z  soda ash 3  50000  0.10000377  5000.188        withdrawn       withdrawn

      """
  })
}
