import ./workloads

const two_cells = "cell a cores=2 pages=10\ncell b cores=2 pages=10\n"

fn play_runs(runs: [Str], setup: Setup) -> Outcome {
  play(workloads.parse(two_cells + runs.join("\n")), setup)
}

pub fn healthy(policy: Policy, settings: Settings = Settings {}) -> Setup {
  Setup { policy, faults: [], settings }
}

// By default, the lag is 3 and the pause is 2.
fn failing(policy: Policy, cell: Cell, tick: u32, settings: Settings = Settings {}) -> Setup {
  Setup { policy, faults: [Fault { cell, tick }], settings }
}

fn rerunning(policy: Policy, cell: Cell, tick: u32) -> Setup {
  failing(policy, cell, tick, Settings { rerun: true })
}

pub fn with_deadline(setup: Setup, deadline: u32?) -> Setup {
  Setup { ..setup, settings: Settings { ..setup.settings, deadline } }
}

fn timeline(outcome: Outcome) -> List<Text> {
  outcome.runs.map(run => match run.last().fate {
    :finished(start, end, _) => "{start}-{end} on {run.last().shares.map(share => share.cell)}"
    :lost(loss) => "lost to {loss.cell}, {loss.state_before.name}, {loss.cause}"
    :no_room => "no room"
    :no_input(input) => "needs {input}"
    :missed_running => "cut off on {run.last().shares.map(share => share.cell)}"
    :missed_waiting => "cut off waiting"
  })
}

fn checksums(outcome: Outcome) -> List<Word> {
  outcome.runs.filter_map(run => if run.last().fate is :finished(_, _, word) {
    some(word)
  } else {
    none
  })
}

const crowded = [
  "run first home=a tasks=2 pages=4 ticks=10",
  "run second home=a tasks=2 pages=4 ticks=10",
  "run last home=b tasks=1 pages=2 ticks=5 reads=first,second",
]

test "sharing finishes sooner, with the same results" {
  cautious = play_runs(crowded, healthy(:cautious))
  sharing = play_runs(crowded, healthy(:sharing))
  expect timeline(cautious) == ["0-10 on [0]", "10-20 on [0]", "20-25 on [1]"]
  expect timeline(sharing) == ["0-10 on [0]", "0-10 on [0, 1]", "10-15 on [1]"]
  expect checksums(cautious) == checksums(sharing)
  expect sharing.ledger == Ledger { owned: 3, free: 17, lost: 0 }
}

test "a run that can never fit holds up only its readers" {
  runs = [
    "run huge home=a tasks=5 pages=1 ticks=1",
    "run reader home=b tasks=1 pages=1 ticks=1 reads=huge",
    "run small home=a tasks=1 pages=1 ticks=1",
  ]
  expect timeline(play_runs(runs, healthy(each(Policy.all))))
    == ["no room", "needs 0", "0-1 on [0]"]
}

test "a result keeps its page, so a cautious run may have to borrow one" {
  runs = ["run first home=a tasks=1 pages=10 ticks=3", "run second home=a tasks=1 pages=10 ticks=3"]
  expect timeline(play_runs(runs, healthy(:cautious))) == ["0-3 on [0]", "0-3 on [0, 1]"]
}

test "a cell serves its own queue before it lends" {
  runs = [
    "run first home=a tasks=2 pages=1 ticks=5",
    "run second home=a tasks=2 pages=1 ticks=5",
    "run local home=b tasks=2 pages=1 ticks=9",
  ]
  expect timeline(play_runs(runs, healthy(:sharing))) == ["0-5 on [0]", "5-10 on [0]", "0-9 on [1]"]
}

test "a failure takes the borrower and its reader, and the survivor only pauses" {
  runs = [
    "run first home=a tasks=2 pages=4 ticks=10",
    "run second home=a tasks=2 pages=4 ticks=10",
    "run last home=a tasks=1 pages=2 ticks=5 reads=second",
  ]
  sharing = play_runs(runs, failing(:sharing, 1, 4))
  expect timeline(sharing)
    == ["0-12 on [0]", "lost to 1, running, hosted_tasks", "lost to 1, waiting, input(1)"]
  expect sharing.incidents == [
    Incident {
      fault: Fault { cell: 1, tick: 4 },
      damage: Damage { corrupted: 4, protected: 4 },
      paused_at: 7,
      recovery: Recovery { lost: 10, discarded: 4 },
    },
  ]
  expect sharing.ledger == Ledger { owned: 1, free: 9, lost: 10 }
  expect timeline(play_runs(runs, failing(:cautious, 1, 4)))
    == ["0-12 on [0]", "12-22 on [0]", "22-27 on [0]"]
}

test "a run that reads a corrupt result before the alarm doesn't survive" {
  runs = [
    "run source home=b tasks=1 pages=1 ticks=1",
    "run reader home=a tasks=1 pages=1 ticks=1 reads=source",
  ]
  expect timeline(play_runs(runs, failing(:cautious, 1, 1)))
    == ["lost to 1, finished, home", "lost to 1, finished, input(0)"]
}

test "until the alarm a faulty cell is still lent, and after it never" {
  runs = ["run wide home=a tasks=1 pages=11 ticks=9"]
  unnoticed = play_runs(runs, failing(:sharing, 1, 0))
  expect timeline(unnoticed) == ["lost to 1, running, lent_pages"]
  expect unnoticed.incidents[0].damage == Damage { corrupted: 1, protected: 10 }
  expect timeline(play_runs(runs, failing(:sharing, 1, 0, Settings { lag: 0 }))) == ["no room"]
}

test "a run that had no room gets the pages that a recovery frees" {
  text = """
    cell a cores=1 pages=2
    cell b cores=1 pages=1
    run source home=b tasks=1 pages=1 ticks=1
    run left home=a tasks=1 pages=1 ticks=1 reads=source
    run early home=a tasks=1 pages=1 ticks=5
    run late home=a tasks=1 pages=1 ticks=1 reads=early
    """
  workload = workloads.parse(text)
  expect timeline(play(workload, healthy(:cautious)))[3] == "no room"
  expect timeline(play(workload, failing(:cautious, 1, 5)))[3] == "10-11 on [0]"
}

test "a cell that fails during a pause is dealt with next" {
  faults = [Fault { cell: 1, tick: 6 }, Fault { cell: 0, tick: 1 }]
  outcome = play_runs(crowded, Setup {
    policy: :cautious,
    faults,
    settings: Settings { lag: 1, pause: 10 },
  })

  expect outcome.incidents.map(incident => (Int(incident.fault.cell), incident.paused_at))
    == [(0, 2), (1, 12)]
  expect outcome.ledger == Ledger { owned: 0, free: 0, lost: 20 }
}

fn cautious_timeline(text: Str) -> List<Text> {
  timeline(play(workloads.parse(text), healthy(:cautious)))
}

test "a cautious run waits for its home, whatever the runs beside it depend on" {
  text = """
    cell a cores=1 pages=4
    cell b cores=1 pages=4
    run w home=a tasks=1 pages=1 ticks=5
    run x home=b tasks=1 pages=1 ticks=1
    run y home=a tasks=1 pages=1 ticks=1
    """
  expect cautious_timeline(text) == ["0-5 on [0]", "0-1 on [1]", "5-6 on [0]"]
}

test "a cautious run doesn't wait when its input's lender has room" {
  text = """
    cell a cores=1 pages=4
    cell b cores=1 pages=4
    run wide home=a tasks=2 pages=1 ticks=1
    run slow home=a tasks=1 pages=1 ticks=5 reads=wide
    run quick home=a tasks=1 pages=1 ticks=1 reads=wide
    """
  expect cautious_timeline(text) == ["0-1 on [0, 1]", "1-6 on [0]", "1-2 on [0, 1]"]
}

test "after a recovery, nothing waits for the page that a running run will keep" {
  text = """
    cell a cores=2 pages=3
    cell b cores=1 pages=4
    cell c cores=1 pages=1
    run slow home=a tasks=1 pages=1 ticks=20
    run source home=a tasks=1 pages=1 ticks=6
    run reader home=a tasks=1 pages=2 ticks=1 reads=source
    """
  expect timeline(play(workloads.parse(text), failing(:cautious, 2, 0)))
    == ["0-22 on [0]", "0-8 on [0]", "8-9 on [0, 1]"]
}

test "a cell doesn't lend first just because a run in its queue can never fit" {
  runs = [
    "run first home=a tasks=2 pages=1 ticks=5",
    "run second home=a tasks=2 pages=1 ticks=5",
    "run huge home=b tasks=5 pages=1 ticks=1",
    "run local home=b tasks=2 pages=1 ticks=9",
  ]
  expect timeline(play_runs(runs, healthy(:sharing)))
    == ["0-5 on [0]", "5-10 on [0]", "no room", "0-9 on [1]"]
}

test "a run stops blocking its queue as soon as another's result leaves it no room" {
  text = """
    cell a cores=2 pages=4
    cell b cores=1 pages=4
    run busy home=a tasks=1 pages=2 ticks=50
    run big home=a tasks=1 pages=7 ticks=1
    run small home=a tasks=1 pages=1 ticks=1
    run wide home=b tasks=1 pages=5 ticks=50
    """
  expect timeline(play(workloads.parse(text), healthy(each(Policy.all))))
    == ["0-50 on [0]", "no room", "0-1 on [0]", "0-50 on [1, 0]"]
}

// The guest's result takes a page of a, which can then never hold the tight run.
test "a cautious run stops waiting as soon as waiting won't do" {
  text = """
    cell a cores=2 pages=5
    cell b cores=1 pages=1
    cell c cores=1 pages=3
    run source home=a tasks=1 pages=1 ticks=1
    run busy home=a tasks=1 pages=2 ticks=50
    run tight home=a tasks=1 pages=3 ticks=1 reads=source
    run filler home=b tasks=1 pages=1 ticks=1
    run guest home=b tasks=1 pages=1 ticks=50 reads=source
    """
  expect cautious_timeline(text)[2] == "1-2 on [0, 2]"
}

// The balanced cell is the most useful on its own, but the run needs both of the others anyway.
test "a cautious run isn't lost to a lender that it could do without" {
  text = """
    cell home cores=1 pages=1
    cell balanced cores=6 pages=6
    cell fast cores=10 pages=1
    cell roomy cores=1 pages=10
    run surge home=home tasks=11 pages=11 ticks=10
    """
  expect timeline(play(workloads.parse(text), failing(:cautious, 1, 3))) == ["0-12 on [0, 2, 3]"]
}

// The busy cell has the most to spare, but none of what the wide run is short of.
test "a cautious run borrows a free core, and doesn't wait for a busy one" {
  text = """
    cell home cores=8 pages=80
    cell busy cores=8 pages=80
    cell calm cores=8 pages=80
    run long home=busy tasks=8 pages=1 ticks=1000
    run light home=calm tasks=4 pages=70 ticks=1000
    run wide home=home tasks=10 pages=80 ticks=10
    """
  expect cautious_timeline(text)[2] == "0-10 on [0, 2]"
}

test "a cautious run doesn't wait for a larger lender if it would need as many anyway" {
  text = """
    cell home cores=8 pages=100
    cell busy cores=8 pages=100
    cell east cores=8 pages=98
    cell west cores=8 pages=98
    run long home=busy tasks=1 pages=90 ticks=1000
    run deep home=home tasks=1 pages=250 ticks=10
    """
  expect cautious_timeline(text)[1] == "0-10 on [0, 2, 3]"
}

test "lost runs are attempted again after the pause, and get the same results" {
  outcome = play_runs(crowded, rerunning(:sharing, 1, 4))
  expect timeline(outcome) == ["0-12 on [0]", "12-22 on [0]", "22-27 on [0]"]
  expect outcome.runs.map(run => run.attempts.size) == [1, 2, 2]
  expect outcome.incidents[0].reruns == Reruns { count: 2, new_home: 0 }
  expect checksums(outcome) == checksums(play_runs(crowded, healthy(:sharing)))
}

test "a new attempt goes ahead of a waiting run from later in the file" {
  runs = [
    "run first home=a tasks=2 pages=1 ticks=10",
    "run second home=a tasks=2 pages=1 ticks=10",
    "run third home=a tasks=2 pages=1 ticks=10",
  ]
  outcome = play_runs(runs, rerunning(:sharing, 1, 0))
  expect timeline(outcome) == ["0-12 on [0]", "12-22 on [0]", "22-32 on [0]"]
  expect outcome.incidents[0].reruns == Reruns { count: 1, new_home: none }
}

test "the new home has the most idle cores, then the most free pages, and then comes first" {
  (b, c, new_home) = each<(Str, Str, Cell)>(
    ("cores=1 pages=9", "cores=2 pages=1", 2),
    ("cores=2 pages=1", "cores=2 pages=2", 2),
    ("cores=2 pages=2", "cores=2 pages=2", 1),
  )
  text = "cell a cores=9 pages=9\ncell b {b}\ncell c {c}\nrun r home=a tasks=1 pages=1 ticks=9"
  expect play(workloads.parse(text), rerunning(:cautious, 0, 0)).incidents[0].reruns.new_home
    == new_home
}

// The failed cell has nothing free either, and comes first.
test "a cell that's full can be the new home" {
  runs = ["run mover home=a tasks=1 pages=1 ticks=5", "run full home=b tasks=2 pages=10 ticks=9"]
  expect timeline(play_runs(runs, rerunning(:cautious, 0, 0))) == ["11-16 on [1]", "0-11 on [1]"]
}

test "a lost attempt throws away its work, and not the pauses that it sat through" {
  workload = workloads.parse("""
    cell a cores=9 pages=9
    cell b cores=1 pages=1
    run done home=a tasks=2 pages=1 ticks=6
    run busy home=a tasks=3 pages=1 ticks=50
    run later home=a tasks=1 pages=1 ticks=1 reads=busy
    """)
  faults = [Fault { cell: 1, tick: 1 }, Fault { cell: 0, tick: 20 }]
  settings = Settings { lag: 0, pause: 10, rerun: true }
  outcome = play(workload, Setup { policy: :cautious, faults, settings })
  expect outcome.tally(workload).wasted == 2 * 6 + 3 * 10
}

test "a run may finish or start at the very tick of the deadline" {
  (deadline, expected) = each<(u32, List<Text>)>(
    (0, ["cut off on [0]", "cut off waiting", "cut off waiting"]),
    (9, ["cut off on [0]", "cut off waiting", "cut off waiting"]),
    (10, ["0-10 on [0]", "cut off on [0]", "cut off waiting"]),
    (24, ["0-10 on [0]", "10-20 on [0]", "cut off on [1]"]),
    (25, ["0-10 on [0]", "10-20 on [0]", "20-25 on [1]"]),
  )
  outcome = play_runs(crowded, healthy(:cautious, Settings { deadline }))
  expect timeline(outcome) == expected and outcome.end == deadline
}

// The pause is from 10 to 12.
test "a pause doesn't move the deadline, and nothing starts after one that crosses it" {
  (deadline, second) = each<(u32, Str)>((11, "cut off waiting"), (12, "cut off on [0]"))
  outcome = play_runs(crowded[..2], failing(:cautious, 1, 7, Settings { deadline }))
  expect timeline(outcome) == ["0-10 on [0]", "{second}"] and outcome.end == deadline
}

test "a cycle is cut off even if only its last pause is unfinished" {
  runs = ["run huge home=a tasks=5 pages=1 ticks=1"]
  (deadline, fate) =
    each<(u32, Str)>((2, "cut off waiting"), (4, "cut off waiting"), (5, "no room"))
  expect timeline(play_runs(runs, failing(:cautious, 1, 0, Settings { deadline }))) == ["{fate}"]
}

test "a failure that's due during a pause happens only if it's due by the deadline" {
  faults = [Fault { cell: 0, tick: 1 }, Fault { cell: 1, tick: 6 }]
  setup = Setup { policy: :cautious, faults, settings: Settings { lag: 1, pause: 10 } }
  expect play_runs(crowded, with_deadline(setup, 5)).late_faults == faults[1..]
  expect play_runs(crowded, with_deadline(setup, 6)).ledger.lost == 20
}

const sourced_from_b = [
  "run source home=b tasks=1 pages=1 ticks=1",
  "run reader home=a tasks=1 pages=1 ticks=1 reads=source",
  "run busy home=b tasks=1 pages=1 ticks=3",
  "run apart home=a tasks=1 pages=1 ticks=3",
]

test "a result that an unnoticed fault corrupted isn't delivered at the deadline" {
  outcome = play_runs(sourced_from_b, failing(:cautious, 1, 1, Settings { deadline: 2 }))
  expect timeline(outcome) == [
    "lost to 1, finished, home",
    "lost to 1, finished, input(0)",
    "lost to 1, running, home",
    "cut off on [0]",
  ]
  expect outcome.end == 2 and outcome.incidents.map(incident => incident.paused_at) == [4]
}

test "an attempt that's lost after the deadline worked only until then, and its rerun waits" {
  workload = workloads.parse(two_cells + sourced_from_b.join("\n"))
  outcome = play(workload, with_deadline(rerunning(:cautious, 1, 1), 2))
  expect timeline(outcome)
    == ["cut off waiting", "cut off waiting", "cut off waiting", "cut off on [0]"]
  expect outcome.tally(workload).wasted == 1 + 1 + 2
}
