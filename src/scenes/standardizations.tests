// Grubbs's test, the limit on how far apart replicates may be, and the warning about a jump.
import server/scenarios { CommandResult, run_command, start_command }
import ../main {
  Example, jump_warning, ok, ordinary_journal, refused, standardize_from, weigh_all, with_history,
  with_saved_journal, with_titrant,
}

fn disagreement(kept: Str) -> CommandResult {
  refused(
    "the replicates disagree by more than 2% ({kept}), so void a mistaken one or weigh another"
  )
}

// Standardizes to exactly this many units of 10⁻⁸ mol/L, on a day in December.
fn standardize_to(units: Int, day: Int) -> CommandResult {
  at = "2026-12-{day.zero_pad(2)}T09:00:00Z"
  weigh_all([units; 3], at, volume: 1_000_000)
  run_command("standardize NaOH --at {at}")
}

// These are small and close together, so that a change is often near 5%.
type Units = Int where 36 <= it <= 44

test "a standardization shows each pass of Grubbs's test" with scenarios {
  with_titrant(() => {
    expect standardize_from([250_000, 260_000, 250_250, 250_500], "2027-01-04T09:00:00Z") == """
      #5 2027-01-04T09:00:00Z standardized: 0.10010000 mol/L, the mean of #1 #3 #4
        Grubbs's test of 4: G = 1.498687 for #2, critical 1.481250, dropped
        Grubbs's test of 3: G = 1.000000 for #1, critical 1.154305, no outlier

      """
    weigh_all([250_000, 250_000], "2027-01-04T09:00:00Z")
    expect run_command("standardize NaOH --at 2027-01-04T09:00:00Z")
      == refused("a standardization needs 3 replicates, and the titrant has 2 waiting")
    weigh_all([253_000], "2027-01-04T09:00:00Z")
    expect run_command("standardize NaOH --at 2027-01-04T09:00:00Z")
      == refused("a standardization has to be later than the previous one")
    expect ok("standardize NaOH --at 2027-01-05T09:00:00Z") == """
      #9 2027-01-05T09:00:00Z standardized: 0.10040000 mol/L, the mean of #6 #7 #8
        Grubbs's test of 3: G = 1.154701 for #8, critical 1.154305, WARNING: an outlier, but kept to leave three

      """
  })
}

test "a missing digit among three replicates is refused, until a fourth outweighs it"
    with scenarios {
  with_titrant(() => {
    _ = ok("add KOH --standard KHP --equivalent-mass 204.2212")
    _ = ok("weigh KOH 511000 25110 --at 2026-12-03T09:00:00Z")
    _ = ok("weigh KOH 50940 25040 --at 2026-12-03T09:10:00Z")
    _ = ok("weigh KOH 513200 25210 --at 2026-12-03T09:20:00Z")
    expect run_command("standardize KOH --at 2026-12-03T09:30:00Z")
      == disagreement("#1 0.09964910 mol/L, #2 0.00996148 mol/L, #3 0.09968114 mol/L")

    expect ok("weigh KOH 509400 25040 --at 2026-12-03T09:25:00Z")
      == "#4 2026-12-03T09:25:00Z replicate: 509400 µg, 25040 µL, 0.09961478 mol/L\n"
    expect ok("standardize KOH --at 2026-12-03T09:30:00Z") == """
      #5 2026-12-03T09:30:00Z standardized: 0.09964834 mol/L, the mean of #1 #3 #4
        Grubbs's test of 4: G = 1.500000 for #2, critical 1.481250, dropped
        Grubbs's test of 3: G = 1.011254 for #4, critical 1.154305, no outlier

      """
  })
}

test "two slips that hide each other are refused, until they're voided" with scenarios {
  with_titrant(() => {
    for mass in [250_000, 250_100, 249_900, 25_000, 25_010] { _ = ok("weigh NaOH {mass} 12250") }
    good = "#1 0.20408163 mol/L, #2 0.20416327 mol/L, #3 0.20400000 mol/L"
    expect run_command("standardize NaOH")
      == disagreement("{good}, #4 0.02040816 mol/L, #5 0.02041633 mol/L")

    for number in [4, 5] { _ = ok("void NaOH {number} 'a digit is missing'") }
    expect ok("standardize NaOH").contains("0.20408163 mol/L, the mean of #1 #2 #3\n")
  })
}

test "replicates may be exactly 2% apart, and no more" with scenarios {
  with_titrant(() => {
    expect standardize_from([247_500, 250_000, 252_500], "2027-01-04T09:00:00Z")
      .contains("standardized: 0.10000000 mol/L")
    weigh_all([247_499, 250_000, 252_500], "2027-01-05T09:00:00Z")
    expect run_command("standardize NaOH --at 2027-01-05T09:00:00Z")
      == disagreement("#5 0.09899960 mol/L, #6 0.10000000 mol/L, #7 0.10100000 mol/L")
  })
}

test "replicates that disagree correct nothing, and even a dropped one still waits" with scenarios {
  with_titrant(() => {
    _ = standardize_from([250_000, 250_000, 250_000], "2027-01-01T09:00:00Z")
    _ = ok("assay NaOH vinegar 20000 --at 2027-01-02T09:00:00Z")
    weigh_all([240_000, 2_500_000, 250_000, 260_000], "2027-01-05T09:00:00Z")
    before = ok("audit NaOH") + ok("results NaOH")
    expect run_command("standardize NaOH --at 2027-01-05T09:00:00Z")
      == disagreement("#6 0.09600000 mol/L, #8 0.10000000 mol/L, #9 0.10400000 mol/L")
    expect ok("audit NaOH") + ok("results NaOH") == before
    expect ok("list").ends_with("  4\n")
    _ = ok("void NaOH 7 'a digit too many'")
  })
}

test "a tenfold jump is recorded with a warning, which the audit doesn't keep" with scenarios {
  with_saved_journal(ordinary_journal, () => {
    _ = ok("assay NaOH wine 2000 --at 2026-12-04T10:00:00Z")
    for mass in [511_000, 511_200, 510_900] {
      _ = ok("weigh NaOH {mass} 2511 --at 2026-12-05T09:00:00Z")
    }

    before = ok("audit NaOH")
    result = run_command("standardize NaOH --at 2026-12-05T10:00:00Z")
    expect result.exit_code == 0 and result.stderr == jump_warning("0.09964834", "0.99655596")
    expect result.stdout.ends_with(" 1096.204 µmol\n") and not result.stdout.contains("WARNING")
    expect ok("audit NaOH").starts_with(before + result.stdout)
    expect not ok("audit NaOH").contains("WARNING")
  })
}

test "exactly 5% gets no warning, and one unit more does" with scenarios {
  (units, stderr) = each(
    (10_500_000, ""),
    (9_500_000, ""),
    (10_500_001, jump_warning("0.10000000", "0.10500001")),
    (9_499_999, jump_warning("0.10000000", "0.09499999")),
  )

  with_titrant(() => {
    expect standardize_to(10_000_000, day: 1).stderr == ""
    result = standardize_to(units, day: 2)
    expect result.exit_code == 0 and result.stderr == stderr
  })
}

test "a standardization warns just if it's more than 5% from the previous one that stands" (
  history: [(Units, Bool); 4],
) with scenarios {
  with_titrant(() => {
    var standing: Int? = none
    for index, (units, is_withdrawn) in history {
      result = standardize_to(units, day: index + 1)
      expect result.exit_code == 0
      expect result.stderr
        == if standing is some(previous) and not (95 * previous <= 100 * units <= 105 * previous) {
          jump_warning("0.000000{previous}", "0.000000{units}")
        } else {
          ""
        }

      if is_withdrawn {
        number = result.stdout.cut(' ').0.trim_prefix("#")
        _ = ok("withdraw NaOH {number} damp --at 2026-12-0{index + 1}T10:00:00Z")
      } else {
        standing = units
      }
    }
  })
}

test "a warning is given even if the output is lost" with scenarios {
  with_history(() => {
    _ = ok(Example.standardize.arguments)
    for mass in [500_000, 500_100, 500_200] { _ = ok("weigh NaOH {mass} 25000") }
    process = start_command("standardize NaOH")
    process.close_output()
    expect process.wait_for_exit(1m) == 4
    expect process.stderr().ends_with(jump_warning("0.09606000", "0.20004000"))
  })
}
