// The tests in src/command/ run the real main on a simulated machine, and share what's here.
import server/scenarios { CommandResult, run_command }

pub const small = """
  cell east cores=2 pages=10
  cell west cores=2 pages=10
  run rain home=east tasks=2 pages=4 ticks=10
  run snow home=east tasks=2 pages=8 ticks=10
  run river home=east tasks=1 pages=2 ticks=5 reads=snow
  """

// Caution is done with these at tick 20, and sharing at 10.
pub const one_busy_home = """
  cell east cores=2 pages=10
  cell west cores=2 pages=10
  run rain home=east tasks=2 pages=4 ticks=10
  run snow home=east tasks=2 pages=8 ticks=10
  """

// The vast run has finished when its home fails, so all of its work is thrown away.
pub const vast_run = """
  cell a cores=4294967295 pages=1
  cell b cores=4294967295 pages=1
  run vast home=a tasks=4294967295 pages=1 ticks=4294967295
  """

// The river reads the snow's result, and the tide has the other cell to itself.
pub fn river_and_tide(river_ticks: Int, tide_ticks: Int) -> Text {
  """
    cell north cores=4 pages=100
    cell south cores=4 pages=100
    run snow home=north tasks=2 pages=30 ticks=12
    run river home=north tasks=2 pages=40 ticks={river_ticks} reads=snow
    run tide home=south tasks=2 pages=10 ticks={tide_ticks}
    """
}

pub const rivers = embed "../examples/rivers.txt"

// Runs one command, with `input` as its standard input and `small` in a file of that name.
pub fn cells(arguments: Str, input: [u8] = []) -> CommandResult {
  var result = CommandResult {}
  scenarios.run(main, autostart: false, files: [("small", small)], () => {
    result = run_command(arguments, input: input)
  })

  result
}
