import random
import ./kernel { CellSize }
import ./simulation { Settings, play }
import ./workloads { Run }

// The second letter takes two columns, and the third takes one for its two code points.
fn draw_name(edit rng: random.Rng, number: Int) -> Text {
  letter = ["a", "川", "e\u{301}"][rng.below(3)]
  length = [rng.below(12), rng.between(26, 31), rng.between(54, 62), 200][rng.below(4)]
  "{letter.repeat(length)}{number}"
}

fn draw_workload(edit rng: random.Rng) -> Workload {
  var workload = Workload { cell_names: [], cell_sizes: [], runs: [] }
  for cell in 0..rng.between(1, 4) {
    workload.cell_names.push(draw_name(edit rng, cell))
    workload.cell_sizes.push(CellSize { cores: 2, pages: 20 })
  }

  for run_id in 0..rng.below(6) {
    workload.runs.push(Run {
      name: draw_name(edit rng, run_id),
      home: rng.below(workload.cell_names.size),
      tasks: u32(rng.between(1, 6)),
      pages: u32(rng.between(1, 12)),
      ticks: 5,
      inputs: [],
    })
  }

  workload
}

// No entry has two spaces in a row.
fn entries_of(line: Str) -> List<Text> {
  line.split_text("  ").filter(part => not part.is_blank()).map(part => "{part.trim()}")
}

test "a column is as wide as its widest entry of up to 60, so no row has a wide gap" (seed: u64) {
  var rng = random.new(seed)
  workload = draw_workload(edit rng)
  settings = Settings { lag: 0, pause: 0, rerun: rng.chance(0.5) }
  setup = Setup { policy: :sharing, faults: [Fault { cell: 0, tick: 1 }], settings }
  report = describe(workload, setup, play(workload, setup))
  expect not report.contains(" ".repeat(62))

  table = report.split_text("\n\n").first_where(part => part.starts_with("run  "))
    else panic("a report has a table")
  rows = table.lines().map(line => entries_of(line))
  expect rows.all(row => row.size == 4)
  expect workload.runs.all(run => rows.any(row => row[0] == run.name))
  for at, line in table.lines() {
    var expected = ""
    for column, entry in rows[at][..3] {
      expected.add(entry)
      var width = unicode.display_width(entry)
      while rows.any(row => width < unicode.display_width(row[column]) <= 60) {
        expected.add(" ")
        width += 1
      }

      expected.add("  ")
    }

    expect line == expected + rows[at][3]
  }
}

test "compare's table pads every row to a long name" {
  name = "n".repeat(70)
  workload = Workload {
    cell_names: [name],
    cell_sizes: [CellSize { cores: 1, pages: 1 }],
    runs: [],
  }

  report = contrast(workload, comparison.compare(workload, Settings {}, none))
  expect report.contains("\n(none){" ".repeat(66)}0 of 0 survive")
}
