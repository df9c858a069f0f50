// The examples in README.md.
import server/scenarios { run_command }
import ../main { with_empty_disk }

const readme: Str = embed "../../README.md"

test "the examples run from top to bottom, and each one's last command prints what's shown"
    with scenarios {
  with_empty_disk(() => {
    var printed = "", shown_count = 0
    for block in readme.split_text("```") {
      if block.strip_prefix("sh\n") is some(commands) {
        for command in commands.lines() {
          result = run_command(command.trim_prefix("titrant "))
          expect result.exit_code == 0 and not result.stderr.contains("WARNING")
          printed = result.stdout
        }
      } else if block.strip_prefix("text\n") is some(shown) {
        expect printed == shown
        shown_count += 1
      }
    }

    expect shown_count > 0
  })
}
