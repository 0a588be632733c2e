import ./workloads

const two_cells = "cell a cores=2 pages=10\ncell b cores=2 pages=10\n"

fn play_runs(runs: [Str], setup: Setup) -> Outcome {
  play(workloads.parse(two_cells + runs.join("\n")), setup)
}

fn timeline(outcome: Outcome) -> List<Text> {
  outcome.runs.map(run => match run.fate {
    :finished(start, end, _) => "{start}-{end} on {run.shares.map(share => share.cell)}"
    :no_room => "no room"
    :no_input(input) => "needs {input}"
  })
}

fn checksums(outcome: Outcome) -> List<Word> {
  outcome.runs.filter_map(run => if run.fate is :finished(_, _, word) { some(word) } else { none })
}

const crowded = [
  "run first home=a tasks=2 pages=4 ticks=10",
  "run second home=a tasks=2 pages=4 ticks=10",
  "run last home=b tasks=1 pages=2 ticks=5 reads=first,second",
]

test "sharing finishes sooner, with the same results" {
  cautious = play_runs(crowded, Setup { policy: :cautious })
  sharing = play_runs(crowded, Setup { policy: :sharing })
  expect timeline(cautious) == ["0-10 on [0]", "10-20 on [0]", "20-25 on [1]"]
  expect timeline(sharing) == ["0-10 on [0]", "0-10 on [0, 1]", "10-15 on [1]"]
  expect checksums(cautious) == checksums(sharing)
  expect sharing.ledger == Ledger { owned: 3, free: 17, lost: 0 }
}

test "a run that can never fit holds up only its readers" {
  runs = [
    "run huge home=a tasks=5 pages=1 ticks=1",
    "run reader home=b tasks=1 pages=1 ticks=1 reads=huge",
    "run small home=a tasks=1 pages=1 ticks=1",
  ]
  expect timeline(play_runs(runs, Setup { policy: each(Policy.all) }))
    == ["no room", "needs 0", "0-1 on [0]"]
}

test "a result keeps its page, so a cautious run may have to borrow one" {
  runs = ["run first home=a tasks=1 pages=10 ticks=3", "run second home=a tasks=1 pages=10 ticks=3"]
  expect timeline(play_runs(runs, Setup { policy: :cautious })) == ["0-3 on [0]", "0-3 on [0, 1]"]
}

test "a cell serves its own queue before it lends" {
  runs = [
    "run first home=a tasks=2 pages=1 ticks=5",
    "run second home=a tasks=2 pages=1 ticks=5",
    "run local home=b tasks=2 pages=1 ticks=9",
  ]
  expect timeline(play_runs(runs, Setup { policy: :sharing }))
    == ["0-5 on [0]", "5-10 on [0]", "0-9 on [1]"]
}
