// Subtracting a blank from a burette's reading.
import server/scenarios { run_command }
import ../main { add, ok, refused, standardize_from, with_titrant }

// Adds KOH, whose replicates #1 to #3 have a blank of 40, no blank and a blank of 0. #4 is their
// standardization.
fn with_blanks(scene: fn()) {
  with_titrant(() => {
    _ = ok(add("KOH"))
    expect ok("weigh KOH 512300 25100 --blank 40 --at 2026-12-10T09:00:00Z")
      == "#1 2026-12-10T09:00:00Z replicate: 512300 µg, 25060 µL (read 25100, blank 40), 0.10010193 mol/L\n"
    expect run_command("weigh KOH 508900 24900 --blank -40 --at 2026-12-10T09:10:00Z")
      == refused("the blank can't be negative")
    expect ok("weigh KOH 508900 24900 --at 2026-12-10T09:10:00Z")
      == "#2 2026-12-10T09:10:00Z replicate: 508900 µg, 24900 µL, 0.10007654 mol/L\n"
    expect ok("weigh KOH 510700 24980 --blank 0 --at 2026-12-10T09:20:00Z")
      == "#3 2026-12-10T09:20:00Z replicate: 510700 µg, 24980 µL (read 24980, blank 0), 0.10010888 mol/L\n"
    expect ok("standardize KOH --at 2026-12-10T10:00:00Z") == """
      #4 2026-12-10T10:00:00Z standardized: 0.10009578 mol/L, the mean of #1 #2 #3
        Grubbs's test of 3: G = 1.130387 for #2, critical 1.154305, no outlier

      """
    scene()
  })
}

test "the audit shows each replicate's own reading and blank, if it had one" with scenarios {
  with_blanks(() => {
    expect ok("audit KOH").lines().filter(line => line.contains("replicate")).join("\n") == """
      #1 2026-12-10T09:00:00Z replicate: 512300 µg, 25060 µL (read 25100, blank 40), 0.10010193 mol/L
      #2 2026-12-10T09:10:00Z replicate: 508900 µg, 24900 µL, 0.10007654 mol/L
      #3 2026-12-10T09:20:00Z replicate: 510700 µg, 24980 µL (read 24980, blank 0), 0.10010888 mol/L
      """
  })
}

test "an assay's amount comes from its net volume, and its blank doesn't carry over"
    with scenarios {
  with_blanks(() => {
    at = "--at 2026-12-10T14:00:00Z"
    assay = ok("assay KOH vinegar-7 2000 --blank 35 {at}")
    expect assay
      == "#5 2026-12-10T14:00:00Z assay of vinegar-7: 1965 µL (read 2000, blank 35), 0.10009578 mol/L, 196.688 µmol\n"
    expect ok("results KOH") == """
      entry  time                  sample       µL       mol/L     µmol  corrected mol/L  corrected µmol
      #5     2026-12-10T14:00:00Z  vinegar-7  1965  0.10009578  196.688                -               -

      """
    expect ok("audit KOH").contains(assay)
    expect ok("assay KOH wine 2000 {at}")
      .ends_with("wine: 2000 µL, 0.10009578 mol/L, 200.192 µmol\n")
    expect ok("assay KOH wine 2000 --blank 0 {at}")
      .ends_with("wine: 2000 µL (read 2000, blank 0), 0.10009578 mol/L, 200.192 µmol\n")
  })
}

test "a standardization and a withdrawal each correct an assay by its net volume" with scenarios {
  with_blanks(() => {
    assay = ok("assay KOH vinegar-7 2000 --blank 35 --at 2026-12-10T14:00:00Z")

    // The assay is halfway to #9, and a quarter of the way to #13. Each gives it 0.099 mol/L.
    standardization = standardize_from([19_994_117; 3], "2026-12-10T18:00:00Z", "KOH", 1_000_000)
    _ = standardize_from([19_546_554; 3], "2026-12-11T02:00:00Z", "KOH", 1_000_000)

    correction =
      "  corrected #5 from 0.10009578 mol/L, 196.688 µmol to 0.09900000 mol/L, 194.535 µmol\n"
    results = """
      entry  time                  sample       µL       mol/L     µmol  corrected mol/L  corrected µmol
      #5     2026-12-10T14:00:00Z  vinegar-7  1965  0.10009578  196.688       0.09900000         194.535

      """
    expect standardization.ends_with(correction) and ok("results KOH") == results
    expect ok("withdraw KOH 9 damp").ends_with(correction) and ok("results KOH") == results
    expect ok("audit KOH").contains(assay) and ok("audit KOH").count(correction) == 2
  })
}

test "a blank that's negative, too large or not a whole number records nothing" with scenarios {
  command = each("weigh KOH 512300 2000", "assay KOH vinegar-7 2000")
  with_blanks(() => {
    before = ok("audit KOH")
    for blank in [-1, Int.min_value()] {
      expect run_command("{command} --blank {blank}") == refused("the blank can't be negative")
    }

    for blank in [2000, 2001, Int.max_value()] {
      expect run_command("{command} --blank {blank}")
        == refused("the blank has to be less than the volume that was read")
    }

    for blank in ["0.5", "-0.5", "40.0", "4e1", "forty", "''", "", "9223372036854775808"] {
      expect run_command("{command} --blank {blank}").exit_code == 2
    }

    expect ok("audit KOH") == before
  })
}
