import random

// Up to 64 cells of a few sizes, of which some are idle, some are busy and some have failed.
fn draw_machine(edit rng: random.Rng) -> Vacancies {
  sizes = List.filled_by(rng.between(1, 6), _ => {
    Room { cores: rng.between(1, 8), pages: rng.between(0, 20) }
  })

  (cell_count, busy_chance) = (rng.between(1, if rng.chance(0.5) { 8 } else { 64 }), rng.float())
  Vacancies.new(List.filled_by(cell_count, _ => {
    size = if rng.chance(0.1) { Room {} } else { sizes[rng.below(sizes.size)] }
    left = Room { cores: rng.between(0, size.cores), pages: rng.between(0, size.pages) }
    Vacancy { now: if rng.chance(busy_chance) { left } else { size }, when_idle: size }
  }))
}

fn draw_request(edit rng: random.Rng, machine: Vacancies) -> Request {
  home = rng.below(machine.by_cell.size)
  var depends_on = Mask.only(home)
  for _ in 0..rng.below(3) {
    depends_on = depends_on.plus(rng.below(machine.by_cell.size))
  }

  widths = [1, 2, machine.by_cell.size]
  need = Room {
    cores: rng.between(1, 5 * widths[rng.below(3)]),
    pages: rng.between(1, 12 * widths[rng.below(3)]),
  }

  Request { need, home, depends_on }
}

// Passes on each request with the shortcut's answer. Those on one machine share its rankings.
fn for_drawn_requests(seed: u64, check: fn(Vacancies, Request, Bool)) {
  var rng = random.new(seed)
  for _ in 0..20 {
    machine = draw_machine(edit rng)
    var shortcut = Shortcut.new(machine)
    for _ in 0..20 {
      request = draw_request(edit rng, machine)
      check(machine, request, shortcut.must_wait(request))
    }
  }
}

test "no run is told to wait that caution would start" (seed: u64) {
  for_drawn_requests(seed, (machine, request, must_wait) => {
    if must_wait { expect machine.place(:cautious, request) is not :start(_) }
  })
}

// This is what keeps caution quick, and unlike test/speed.sh it needs no clock.
test "a run that has to wait is told so, if it's short of just one thing or needs just one lender" (
  seed: u64,
) {
  for_drawn_requests(seed, (machine, request, must_wait) => {
    if machine.place(:cautious, request) is not :wait { return }
    own = machine.sum(request.depends_on)
    missing = own.now.shortfall(request.need)
    one_would_do = List.filled_by(machine.by_cell.size, cell => Cell(cell)).any(lender => {
      machine.sum(request.depends_on.plus(lender)).when_idle.covers(request.need)
    })

    if missing.cores == 0 or missing.pages == 0 or one_would_do { expect must_wait }
  })
}

test "a placer decides just as it would without the shortcut" (seed: u64, policy: Policy) {
  for_drawn_requests(seed, (machine, request, _) => {
    var placer = Placer.new(policy, machine)
    expect placer.place(request) == machine.place(policy, request)
  })
}
