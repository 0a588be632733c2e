// Reads the file that describes a machine and the runs of one forecast cycle:
//
//   cell north cores=8 pages=4096
//   run snowmelt home=north tasks=2 pages=1500 ticks=30
//   run upper-fork home=north tasks=6 pages=3000 ticks=40 reads=snowmelt  # a comment
import ./attempts { RunId }
import ./kernel { CellSize }
import ./masks { Cell, max_cells }

const byte_order_mark: [u8; 3] = [0xef, 0xbb, 0xbf]

// A simulated page takes real memory, so a much larger machine could get the program killed.
const max_pages = 50_000_000

pub type Count = u32 where it >= 1

pub data Run {
  name: Text,
  home: Cell,
  tasks: Count,
  pages: Count,
  ticks: Count,
  inputs: List<RunId>,
}

// A run's position is its RunId, and its inputs come before it.
pub data Workload { cell_names: List<Text>, cell_sizes: List<CellSize>, runs: List<Run> }

pub data Invalid { message: Text }

pub fn Workload.find_cell(self, name: Str) -> Cell? {
  Cell(try @cell_names.find_where(known => known == name))
}

pub fn Workload.total_pages(self) -> Int { @cell_sizes.sum(size => Int(size.pages)) }

pub fn parse(contents: [u8]) -> Workload {
  claim if succeeds { result.cell_sizes.sum(size => Int(size.pages)) <= 50_000_000 }

  var workload = Workload { cell_names: [], cell_sizes: [], runs: [] }
  var run_ids = Map<Text, RunId>(), line_number = 0
  for line in with_line_feeds(contents.strip_prefix(byte_order_mark) else contents).split('\n') {
    line_number += 1
    add_line(edit workload, edit run_ids, line) catch problem {
      fail Invalid { message: "line {line_number}: {problem.message}" }
    }
  }

  if workload.cell_names.is_empty() { fail Invalid { message: "the machine has no cells" } }
  workload
}

// A line ends at a line feed, a carriage return, or a carriage return and line feed together.
fn with_line_feeds(contents: [u8]) -> List<u8> {
  contents.replace("\r\n", "\n").replace("\r", "\n")
}

fn add_line(edit workload: Workload, edit run_ids: Map<Text, RunId>, line: [u8]) {
  text = line.cut('#').0.utf8() else fail Invalid { message: "it isn't UTF-8" }
  words = text.words().list()
  match words {
    [] => {}
    ["cell", name, ..] => add_cell(edit workload, name, words[2..])
    ["run", name, ..] => add_run(edit workload, edit run_ids, name, words[2..])
    else => fail Invalid { message: "expected 'cell NAME ...' or 'run NAME ...'" }
  }
}

fn add_cell(edit workload: Workload, name: Str, words: [Str]) {
  check_name(name)
  if workload.find_cell(name) is not none {
    fail Invalid { message: "there's already a cell named {name}" }
  }

  if workload.cell_names.size == max_cells {
    fail Invalid { message: "a machine can have at most {max_cells} cells" }
  }

  fields = Fields.parse(words, ["cores", "pages"])
  size = CellSize { cores: fields.count("cores"), pages: fields.count("pages") }
  if workload.total_pages() + size.pages > max_pages {
    fail Invalid { message: "a machine can have at most {max_pages} pages" }
  }

  workload.cell_sizes.push(size)
  workload.cell_names.push(name)
}

fn add_run(edit workload: Workload, edit run_ids: Map<Text, RunId>, name: Str, words: [Str]) {
  check_name(name)
  if run_ids.has(name) {
    fail Invalid { message: "there's already a run named {name}" }
  }

  fields = Fields.parse(words, ["home", "tasks", "pages", "ticks", "reads"])
  home_name = fields.required("home")
  home = workload.find_cell(home_name)
    else fail Invalid { message: "no cell named '{home_name}' comes before this line" }

  var inputs = List<RunId>()
  if fields.get("reads") is some(names) {
    for input in names.split(',') {
      run_id = run_ids.get(input)
        else fail Invalid { message: "no run named '{input}' comes before this line" }
      inputs.push(run_id)
    }
  }

  run_ids[name] = RunId(workload.runs.size)
  workload.runs.push(Run {
    name,
    home,
    tasks: fields.count("tasks"),
    pages: fields.count("pages"),
    ticks: fields.count("ticks"),
    inputs,
  })
}

// These characters separate a name from what follows it, here or on the command line.
fn check_name(name: Str) {
  for char in name.chars {
    if char is '=' | ',' | '@' or char.is_unsafe_to_print() {
      fail Invalid { message: "a name can't have '=', ',', '@' or a control character: {name}" }
    }
  }
}

// The KEY=VALUE words of one line.
type Fields { pairs: List<(Str, Str)> }

fn Fields.parse(words: [Str], keys: [Str]) -> Fields {
  var fields = Fields { pairs: [] }
  for word in words {
    (key, some(value)) = word.cut('=') else fail Invalid { message: "expected KEY=VALUE: {word}" }
    if not keys.has(key) {
      fail Invalid { message: "'{key}' isn't one of {keys.join(", ")}" }
    }

    if fields.get(key) is not none { fail Invalid { message: "{key} is given twice" } }
    fields.pairs.push((key, value))
  }

  fields
}

fn Fields.get(self, key: Str) -> Str? { (try @pairs.first_where(pair => pair.0 == key)).1 }

fn Fields.required(self, key: Str) -> Str {
  @get(key) else fail Invalid { message: "{key}= is missing" }
}

fn Fields.count(self, key: Str) -> Count {
  if @required(key).parse_digits(10) is some(number) and Count.of(number) is some(count) {
    return count
  }

  fail Invalid { message: "{key} has to be a whole number from 1 to {u32.max_value()}" }
}
