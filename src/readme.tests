// Follows README.md's examples in order, as a newcomer would.
import server/scenarios
import ./testing/commands { litter, with_entries }

const readme: [u8] = embed "../README.md"

fn is_output(line: Str) -> Bool {
  line.is_empty() or (line.starts_with("    ") and not line.starts_with("    $ "))
}

// The output that these lines begin with.
fn shown_output(lines: [Str]) -> Text {
  end = lines.find_where(line => not is_output(line)) else lines.size
  lines[..end].map(line => line.trim_prefix("    ")).join("\n").trim_end()
}

test "each of the README's commands works, and prints what's shown" with scenarios {
  lines = (readme.utf8() else panic("it's text")).lines()
  with_entries([], () => {
    for at, line in lines {
      if line.strip_prefix("    litter ") is some(command) { _ = litter(command.cut('#').0) }
      if line.strip_prefix("    $ litter ") is some(command) {
        expect litter(command) == shown_output(lines[at + 1..])
      }
    }
  })
}
