// The examples in README.md run as shown.
import server/scenarios
import ../main { cells }

with scenarios

const readme: Str = embed "../../README.md"
const workload: Str = embed "../../examples/small.txt"

// Whether the text is one whole indented block of the page.
fn is_shown(text: Str) -> Bool {
  block = text.trim_end().lines().map(line => if line.is_empty() { "" } else { "    {line}" })
  readme.contains(":\n\n{block.join("\n")}\n\n")
}

test "the README shows the small workload, and each command's whole report" {
  (command, options) = each(("run", " --fail south@5"), ("compare", ""))
  expect is_shown(workload) and readme.contains("tmp/cells {command} examples/small.txt{options}")
  expect is_shown(cells("{command} -{options}", workload).stdout)
}

test "with a deadline, --rerun can deliver fewer forecasts" {
  input = """
    cell a cores=1 pages=9
    cell b cores=1 pages=9
    run long home=a tasks=1 pages=1 ticks=100
    run x home=b tasks=1 pages=1 ticks=10
    run y home=b tasks=1 pages=1 ticks=10
    run z home=b tasks=1 pages=1 ticks=10
    """
  command = "run - --fail a@1 --deadline 50 --policy {each("cautious", "sharing")}"
  expect cells(command, input).stdout.count(", result ") == 3
  expect cells("{command} --rerun", input).stdout.count(", result ") == 1
}
