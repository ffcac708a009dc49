// What README.md shows a new user.
import server/scenarios
import ../main { run_tool }

with scenarios

const readme: [u8] = embed "../../README.md"
const first_dig: [u8] = embed "../../scenarios/first-dig.txt"

// Whether the text is a whole indented block of README.md.
fn is_shown(text: Str) -> Bool {
  block = text.lines().map(line => if line.is_empty() { "" } else { "    {line}" }).join("\n")
  readme.contains("\n\n{block}\n\n")
}

test "the first run is as README.md shows it" {
  ended = run_tool("run -", first_dig)
  expect is_shown(first_dig.utf8_lossy())
  expect is_shown(ended.stdout) and ended.exit_code == 0
}
