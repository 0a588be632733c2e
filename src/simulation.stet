// Plays one forecast cycle on the kernel. The clock jumps from each event to the next.
import ./banks { Word }
import ./kernel { Kernel, result_page }
import ./masks { Mask }
import ./memory { Ledger }
import ./models
import ./placement { Policy }
import ./runs { RunId, Share }
import ./scheduler { Scheduler }
import ./workloads { Workload }

pub type Tick = Int

pub data Setup { policy: Policy }

pub type Fate =
  | finished(start: Tick, end: Tick, checksum: Word)
  | no_room          // It's alive, but the machine can't hold it.
  | no_input(RunId)  // It's alive, but this input could never start.

pub data RunReport { fate: Fate, shares: List<Share>, depends_on: Mask }
pub data Outcome { runs: List<RunReport>, ledger: Ledger }

// When the last surviving run finished, if any did.
pub fn Outcome.last_end(self) -> Tick? {
  @runs.filter_map(run => if run.fate is :finished(_, end, _) { some(end) } else { none }).max()
}

data Ending { tick: Tick, id: RunId }

fn is_sooner(a: Ending, b: Ending) -> Bool { (a.tick, a.id) < (b.tick, b.id) }

type Simulation {
  workload: read Workload,
  kernel: Kernel,
  scheduler: Scheduler,
  now: Tick = 0,
  endings: Heap<Ending> = Heap(),
  starts: List<Tick>,
  ends: List<Tick>,
}

pub fn play(workload: Workload, setup: Setup) -> Outcome {
  var kernel = Kernel.new(workload.cell_sizes)
  scheduler = Scheduler.new(setup.policy, workload, edit kernel)
  var simulation = Simulation {
    workload,
    kernel,
    scheduler,
    starts: List.filled(workload.jobs.size, 0),
    ends: List.filled(workload.jobs.size, 0),
  }

  loop {
    simulation.finish_runs()
    simulation.start_runs()
    simulation.now = simulation.endings.peek()?.tick else break
  }

  simulation.outcome()
}

fn Simulation.start_runs(edit self) {
  for id in @scheduler.start_runs(@workload, edit @kernel) {
    models.begin(edit @kernel, id)
    @starts[id] = @now
    @endings.push(Ending { tick: @now + @workload.jobs[id].ticks, id }, is_sooner)
  }
}

fn Simulation.finish_runs(edit self) {
  while @endings.peek() is some(ending) and ending.tick <= @now {
    @endings.pop(is_sooner)
    models.conclude(edit @kernel, ending.id)
    @kernel.finish(ending.id)
    @scheduler.note_finished(@kernel, ending.id)
    @ends[ending.id] = @now
  }
}

fn Simulation.outcome(self) -> Outcome {
  masks = @kernel.table.trace()
  runs = List.filled_by(masks.size, id => RunReport {
    fate: @fate(RunId(id)),
    shares: @kernel.table.runs[id].shares,
    depends_on: masks[id],
  })

  Outcome { runs, ledger: @kernel.memory.ledger() }
}

fn Simulation.fate(self, id: RunId) -> Fate {
  runs = @kernel.table.runs
  match runs[id].state {
    :finished => :finished(@starts[id], @ends[id], @kernel.read(id, result_page))
    :waiting => match runs[id].inputs.first_where(input => runs[input].state is :waiting) {
      some(input) => :no_input(input)
      none => :no_room
    }
    :running | :lost => panic("every run that started has finished")
  }
}
