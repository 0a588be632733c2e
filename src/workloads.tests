const sample = """
  # Two cells, and a run that reads two others.
  cell north cores=8 pages=4096
  cell Rhône pages=1 cores=4294967295

  run rain home=north tasks=2 pages=1500 ticks=30
  run snow home=north tasks=1 pages=1 ticks=1
  run fork ticks=40 home=Rhône tasks=6 pages=3000 reads=snow,rain  # Keys go in any order.
  """

test "a file with every part of the format" {
  workload = parse(sample)
  expect workload.cell_names == ["north", "Rhône"] and workload.runs.size == 3
  expect workload.cell_sizes
    == [CellSize { cores: 8, pages: 4096 }, CellSize { cores: 4_294_967_295, pages: 1 }]
  expect workload.runs[2]
    == Run { name: "fork", home: 1, tasks: 6, pages: 3000, ticks: 40, inputs: [1, 0] }
}

test "a file from Windows reads the same" {
  expect parse(concat([byte_order_mark, sample.replace("\n", "\r\n")])) == parse(sample)
}

fn complaint(contents: [u8]) -> Text {
  _ = parse(contents) catch problem { return problem.message }
  "none"
}

test "a mistake is reported with its line" {
  (line, message) = each(
    ("core b", "expected 'cell NAME ...' or 'run NAME ...'"),
    ("cell", "expected 'cell NAME ...' or 'run NAME ...'"),
    ("cell a cores=1 pages=1", "there's already a cell named a"),
    ("cell cores=1 pages=1", "a name can't have '=', ',', '@' or a control character: cores=1"),
    ("cell b cores=1", "pages= is missing"),
    ("cell b cores 1", "expected KEY=VALUE: cores"),
    ("cell b cpus=1", "'cpus' isn't one of cores, pages"),
    ("cell b cores=1 cores=2", "cores is given twice"),
    ("cell b cores=0 pages=1", "cores has to be a whole number from 1 to 4294967295"),
    ("cell b cores=1 pages=4294967296", "pages has to be a whole number from 1 to 4294967295"),
    ("cell b cores=1 pages=-1", "pages has to be a whole number from 1 to 4294967295"),
    ("run r home=a tasks=1 pages=1 ticks=1", "there's already a run named r"),
    ("run s home=b tasks=1 pages=1 ticks=1", "no cell named 'b' comes before this line"),
    ("run s home=a tasks=1 pages=1 ticks=1 reads=s", "no run named 's' comes before this line"),
    ("run s home=a tasks=1 pages=1 ticks=1 reads=r,", "no run named '' comes before this line"),
  )
  start = "cell a cores=1 pages=1\nrun r home=a tasks=1 pages=1 ticks=1\n"
  expect complaint("{start}{line}") == "line 3: {message}"
}

table LineEnd | characters: Str {
  feed        | "\n"
  bare_return | "\r"
  both        | "\r\n"
}

data Line { has_run: Bool, has_comment: Bool, end: LineEnd }

test "every run is read, and every line counted, however the lines end" (lines: List<Line>) {
  var text = "cell a cores=1 pages=1\n", line_count = 1, names = List<Text>()
  for at, line in lines {
    if line.has_run {
      text.add("run r{at} home=a tasks=1 pages=1 ticks=1")
      names.push("r{at}")
    }

    if line.has_comment { text.add("# a comment") }
    completes_last_end = text.ends_with("\r") and line.end is :feed
    if not completes_last_end { line_count += 1 }
    text.add(line.end.characters)
  }

  expect parse(text).runs.map(run => run.name) == names
  expect complaint("{text}oops").starts_with("line {line_count + 1}: ")
}

test "a machine has from 1 to 64 cells" {
  lines = List.filled_by(65, n => "cell c{n} cores=1 pages=1")
  expect complaint("") == "the machine has no cells"
  expect complaint(lines[..64].join("\n")) == "none"
  expect complaint(lines.join("\n")) == "line 65: a machine can have at most 64 cells"
  expect complaint(lines[..64].join("\n") + "\ncell large cores=1 pages=50000000")
    == "line 65: a machine can have at most 64 cells"
}

test "a machine has at most 50,000,000 pages, and a line's other mistakes come first" {
  too_large = "a machine can have at most 50000000 pages"
  (line, message) = each(
    ("cell b cores=1 pages=1", "none"),
    ("cell b cores=1 pages=2", "line 2: {too_large}"),
    ("cell b cores=1 pages=4294967295", "line 2: {too_large}"),
    ("cell b cores=1 pages=2\noops", "line 2: {too_large}"),
    ("cell a cores=1 pages=2", "line 2: there's already a cell named a"),
    ("cell b pages=2", "line 2: cores= is missing"),
    ("cell b pages=2 cpus=1", "line 2: 'cpus' isn't one of cores, pages"),
  )
  expect complaint("cell a cores=1 pages=49999999\n{line}") == message
  expect complaint("cell a cores=1 pages=50000001") == "line 1: {too_large}"
}

expect complaint([0xff]) == "line 1: it isn't UTF-8"
