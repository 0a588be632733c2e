// These tests run the real main on a simulated machine.
import server/scenarios { CommandResult, run_command }

const small = """
  cell east cores=2 pages=10
  cell west cores=2 pages=10
  run rain home=east tasks=2 pages=4 ticks=10
  run snow home=east tasks=2 pages=8 ticks=10
  run river home=east tasks=1 pages=2 ticks=5 reads=snow
  """

fn with_tool(scene: fn()) {
  scenarios.run(main, autostart: false, files: [("small", small)], scene)
}

test "a cycle with no failure" with scenarios {
  expected = """
    With free sharing

    run    tasks/pages         depends on  outcome
    rain   east 2/4            east        ran from 0 to 10, result 20fa2837
    snow   east 0/6, west 2/2  east west   ran from 0 to 10, result 42c8822d
    river  east 1/2            east west   ran from 10 to 15, result 5484c859

    Runs:  3 of 3 finished, the last at tick 15
    Pages: 3 owned + 17 free + 0 lost = 20

    """
  with_tool(() => {
    expect run_command("run small --policy sharing") == CommandResult { stdout: expected }
  })
}

test "both policies are reported unless one is chosen" with scenarios {
  with_tool(() => {
    cautious = run_command("run small --policy cautious").stdout
    sharing = run_command("run small --policy sharing").stdout
    expect run_command("run -", input: small) == CommandResult { stdout: "{cautious}\n{sharing}" }
  })
}

fn refusal(message: Str) -> CommandResult {
  CommandResult { exit_code: 2, stderr: "cells: {message}\n" }
}

test "a missing or mistaken workload is refused" with scenarios {
  with_tool(() => {
    expect run_command("run x") == refusal("\"x\": no such file or folder")
    expect run_command("run -", input: "cell a cores=1") == refusal("line 1: pages= is missing")
  })
}
