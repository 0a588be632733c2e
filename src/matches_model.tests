// Plays generated cycles on the program and on the slow model, which have to agree on every attempt
// and every failure.
import ./drawn_cycles { Extras, draw_cycles }
import ./masks { Cell }
import ./placement { Policy }
import ./plain_cycle { plain_results, plain_tally, play_plainly }
import ./simulation { Fate, Setup, play }
import ./workloads { Workload }

fn check_against_plain_cycle(workload: Workload, setup: Setup) {
  outcome = play(workload, setup)
  plain = play_plainly(workload, setup)
  results = plain_results(workload)
  cells = List.filled_by(workload.cell_sizes.size, cell => Cell(cell))
  for run_id, run in workload.runs {
    attempts = outcome.runs[run_id].attempts
    expect attempts.size == plain.attempts(run_id).size
    unstarted = run.inputs.first_where(input => plain.latest[input].state is :waiting)
    for number, attempt in plain.attempts(run_id) {
      fate: Fate = if attempt.loss is some(loss) {
        :lost(loss)
      } else if attempt.state is :finished {
        :finished(attempt.start, attempt.end, results[run_id])
      } else if attempt.state is :running {
        :missed_running
      } else if plain.is_cut_off {
        :missed_waiting
      } else if unstarted is some(input) {
        :no_input(input)
      } else {
        :no_room
      }

      expect (attempts[number].fate, attempts[number].shares) == (fate, attempt.shares)
      expect attempts[number].depends_on.cells()
        == cells.filter(cell => plain.attempt_depends_on(run_id, number, cell))
    }
  }

  expect outcome.incidents == plain.incidents and outcome.end == plain.now
  expect outcome.tally(workload) == plain_tally(workload, setup)
}

fn check_drawn_cycles(seed: u64, policy: Policy, extras: Extras) {
  for (workload, setup) in draw_cycles(seed, policy, extras) {
    check_against_plain_cycle(workload, setup)
  }
}

// Each test gets a fixed allowance of work, so one test for all three would play a third as many.
test "a cycle goes as the plain one does" (seed: u64, policy: Policy) {
  check_drawn_cycles(seed, policy, :nothing)
}

test "a cycle with reruns goes as the plain one does" (seed: u64, policy: Policy) {
  check_drawn_cycles(seed, policy, :reruns)
}

test "a cycle with a deadline goes as the plain one does" (seed: u64, policy: Policy) {
  check_drawn_cycles(seed, policy, :deadline)
}
