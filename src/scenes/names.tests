// Titrants' names and their list, and the other text that an analyst types.
import server/scenarios { CommandResult, run_command }
import ../main {
  add, misleading_journal, ok, refused, standardize_from, with_history, with_saved_journal,
  with_titrant,
}

fn looks_like(existing: Str) -> CommandResult {
  refused("that name looks too much like that of the titrant \"{existing}\"")
}

// Each place where a command takes new text.
const text_commands: List<Text> = [
  "add 'TEXT' --standard KHP --equivalent-mass 1",
  "add HCl --standard 'TEXT' --equivalent-mass 1",
  "assay NaOH 'TEXT' 1000",
  "void NaOH 6 'TEXT'",
  "withdraw NaOH 5 'TEXT'",
]

test "the list shows where each titrant stands" with scenarios {
  with_titrant(() => {
    _ = ok("add HCl --standard base --equivalent-mass 50")
    _ = ok("weigh HCl 250000 25000")
    _ = standardize_from([250_000, 250_000, 250_000], "2027-01-01T09:00:00Z")
    expect ok("list") == """
      titrant  mol/L       standardized          replicates waiting
      NaOH     0.10000000  2027-01-01T09:00:00Z  0
      HCl      -           never                 1

      """
  })
}

test "a name that looks like a titrant's is refused, and doesn't reach it" with scenarios {
  name = each("naoh", "NaOH ", "naoh ", "Na\u{200b}OH")
  with_titrant(() => {
    before = ok("list")
    expect run_command(add(name)) == looks_like("NaOH")
    expect run_command("weigh '{name}' 1 1") == refused("the journal has no titrant named {name}")
    expect ok("list") == before
  })
}

test "a name is saved as it was typed, and a refusal gives it that way" with scenarios {
  with_titrant(() => {
    name = " Ce\u{301}rium\u{200b} "
    expect ok(add(name)) == "{name}, standardized against KHP at 204.2212 g/mol\n"
    expect run_command(add("c\u{e9}rium")) == looks_like(name)
    _ = ok("weigh '{name}' 250000 25000")
  })
}

test "of names that already look alike, a refusal gives the exact one or else the first"
    with scenarios {
  with_saved_journal(misleading_journal, () => {
    expect run_command(add("naoh")) == refused("there's already a titrant named naoh")
    expect run_command(add("NAOH")) == looks_like("NaOH")
  })
}

test "new text with nothing to see is refused as blank text is" with scenarios {
  command = each(text_commands)
  with_history(() => {
    before = ok("list") + ok("audit NaOH")
    for text in [" ", "\u{200b}", " \u{feff} \u{a0}\u{ad}", "\u{3164}\u{fe0f}\u{e0001}"] {
      failed = run_command(command.replace("TEXT", text))
      expect failed.exit_code == 2 and failed.stdout == ""
      expect failed.stderr.contains("has to be one line of text that isn't blank")
    }

    expect ok("list") + ok("audit NaOH") == before
  })
}

test "text with something to see keeps its invisible characters" with scenarios {
  command = each(text_commands)
  text = "\u{200b} x\u{200d}"
  with_history(() => { expect ok(command.replace("TEXT", text)).contains(text) })
}
