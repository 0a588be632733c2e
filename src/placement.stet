// Chooses which cells give a run its cores and pages. The kernel checks what's chosen here, so a
// poor choice can cost time or risk, but can't break isolation.
part lenders

import ./attempts { Share, gives, pages_on, tasks_on }
import ./masks { Cell, Mask, max_cells }
import ./rooms { Room }

pub table Policy | title: Str {
  // A run waits for the cells that it depends on anyway, and only takes in others if those could
  // never hold it.
  cautious       | "cautious placement"

  // The run at the head of a queue starts as soon as the machine as a whole has room.
  sharing        | "free sharing"
}

// What a cell has free now, and what it will have once the runs that are under way have finished.
pub data Vacancy { now: Room, when_idle: Room }

// A failed cell has nothing to give, and any other has at least a core once it's idle.
fn Vacancy.has_failed(self) -> Bool { @when_idle == Room {} }

fn Vacancy.plus(self, other: Vacancy) -> Vacancy {
  Vacancy { now: @now.plus(other.now), when_idle: @when_idle.plus(other.when_idle) }
}

pub type Vacancies { pub readonly by_cell: List<Vacancy>, all_cells: Mask, total: Vacancy }
  claim @by_cell.size <= max_cells

pub fn Vacancies.new(take by_cell: List<Vacancy>) -> Vacancies {
  require by_cell.size <= max_cells
  claim result.by_cell == old by_cell

  var all_cells = Mask.empty(), total = Vacancy { now: Room {}, when_idle: Room {} }
  for cell, vacancy in by_cell {
    all_cells = all_cells.plus(cell)
    total = total.plus(vacancy)
  }

  Vacancies { by_cell, all_cells, total }
}

// `depends_on` has the run's home, and all the cells that its inputs depend on.
pub data Request { need: Room, home: Cell, depends_on: Mask } where depends_on.has(home)

// With no_room, waiting won't help.
pub type Decision = start(List<Share>) | wait | no_room

pub fn Vacancies.fits_at_home(self, request: Request) -> Bool {
  @by_cell[request.home].now.covers(request.need)
}

pub fn Vacancies.could_ever_hold(self, request: Request) -> Bool {
  @total.when_idle.covers(request.need)
}

pub fn Vacancies.could_hold_now(self, request: Request) -> Bool { @total.now.covers(request.need) }

// The shares add up to the need. Each is from a cell with something free, and none gives more
// than that.
pub spec fn meets_need(shares: [Share], need: Room, by_cell: [Vacancy]) -> Bool {
  shares.sum(share => Int(share.tasks)) == need.cores
    and shares.sum(share => Int(share.pages)) == need.pages
    and (every share in shares {
      share.cell < by_cell.size and by_cell[share.cell].now != Room {}
    })
    and every cell, vacancy in by_cell {
      tasks_on(shares, cell) <= vacancy.now.cores and pages_on(shares, cell) <= vacancy.now.pages
    }
}

// Adds up one amount over some of the cells.
pub spec fn total_of(by_cell: [Vacancy], cells: Mask, amount: fn(Vacancy) -> Int) -> Int {
  range_list(0, by_cell.size).sum(cell => {
    if cell < max_cells and cells.has(cell) { amount(by_cell[cell]) } else { 0 }
  })
}

proof fn total_without(by_cell: [Vacancy], cells: Mask, gone: Cell, amount: fn(Vacancy) -> Int) {
  require gone < by_cell.size, cells.has(gone)
  claim total_of(by_cell, cells, amount)
    == total_of(by_cell, cells.without(Mask.only(gone)), amount) + amount(by_cell[gone])

  rest = cells.without(Mask.only(gone))
  sum_differs_at(
    range_list(0, by_cell.size),
    gone,
    cell => if 0 <= cell < by_cell.size and cell < max_cells and cells.has(cell) {
      amount(by_cell[cell])
    } else {
      0
    },
    cell => if 0 <= cell < by_cell.size and cell < max_cells and rest.has(cell) {
      amount(by_cell[cell])
    } else {
      0
    },
  )
}

// These cells could meet the need by themselves, once the runs that are under way have finished.
pub spec fn waiting_would_do(by_cell: [Vacancy], cells: Mask, need: Room) -> Bool {
  total_of(by_cell, cells, vacancy => vacancy.when_idle.cores) >= need.cores
    and total_of(by_cell, cells, vacancy => vacancy.when_idle.pages) >= need.pages
}

// The run's own cells and its other lenders could meet the need without this one, once idle.
pub spec fn could_spare(
  by_cell: [Vacancy],
  request: Request,
  shares: [Share],
  lender: Cell,
) -> Bool {
  total_besides(by_cell, request.depends_on, shares, lender, vacancy => vacancy.when_idle.cores)
      >= request.need.cores
    and total_besides(
      by_cell,
      request.depends_on,
      shares,
      lender,
      vacancy => vacancy.when_idle.pages,
    ) >= request.need.pages
}

pub spec fn total_besides(
  by_cell: [Vacancy],
  own: Mask,
  shares: [Share],
  lender: Cell,
  amount: fn(Vacancy) -> Int,
) -> Int {
  range_list(0, by_cell.size).sum(cell => {
    is_kept = cell < max_cells and cell != lender and (own.has(cell) or gives(shares, cell))
    if is_kept { amount(by_cell[cell]) } else { 0 }
  })
}

proof fn fewer_have_less(
  by_cell: [Vacancy],
  request: Request,
  shares: [Share],
  allowed: Mask,
  lender: Cell,
) {
  require every cell: Cell {
    if request.depends_on.has(cell) { allowed.has(cell) }
  }

  require every share in shares { allowed.has(share.cell) }
  claim if could_spare(by_cell, request, shares, lender) {
    waiting_would_do(by_cell, allowed.without(Mask.only(lender)), request.need)
  }

  rest = allowed.without(Mask.only(lender))
  prove total_besides(
    by_cell,
    request.depends_on,
    shares,
    lender,
    vacancy => vacancy.when_idle.cores,
  ) <= total_of(by_cell, rest, vacancy => vacancy.when_idle.cores)
  prove total_besides(
    by_cell,
    request.depends_on,
    shares,
    lender,
    vacancy => vacancy.when_idle.pages,
  ) <= total_of(by_cell, rest, vacancy => vacancy.when_idle.pages)
}

// Places runs under one policy, for as long as the machine stays as it is.
pub type Placer {
  pub readonly policy: Policy,
  pub readonly vacancies: read Vacancies,
  shortcut: Shortcut,
}

pub fn Placer.new(policy: Policy, vacancies: Vacancies) -> Placer {
  Placer { policy, vacancies, shortcut: Shortcut.new(vacancies) }
}

// Gives the same answer as `Vacancies.place`, and sooner if a cautious run has to wait.
pub fn Placer.place(edit self, request: Request) -> Decision {
  if @policy is :cautious and @shortcut.must_wait(request) { return :wait }
  @vacancies.place(@policy, request)
}

fn Vacancies.place(self, policy: Policy, request: Request) -> Decision {
  claim if result is :start(shares) { meets_need(shares, request.need, @by_cell) }
  claim if policy is :cautious and result is :start(shares) {
    if waiting_would_do(@by_cell, request.depends_on, request.need) {
      every share in shares { request.depends_on.has(share.cell) }
    }
  }

  claim if policy is :cautious and result is :start(shares) {
    every share in shares {
      request.depends_on.has(share.cell) or not could_spare(@by_cell, request, shares, share.cell)
    }
  }

  if not @could_ever_hold(request) { return :no_room }
  if not @could_hold_now(request) { return :wait }
  allowed = match policy {
    :cautious => @widen(request.depends_on, request.need)
    :sharing => @all_cells
  }

  if not @sum(allowed).now.covers(request.need) { return :wait }
  shares = @divide(request, allowed)
  prove every share in shares {
    if policy is :cautious and not request.depends_on.has(share.cell) {
      not could_spare(@by_cell, request, shares, share.cell)
    }
  } by {
    fewer_have_less(@by_cell, request, shares, allowed, share.cell)
  }

  :start(shares)
}

fn Vacancies.sum(self, cells: Mask) -> Vacancy {
  claim every cell: Cell {
    if cells.has(cell) { cell < @by_cell.size }
  }

  claim result.when_idle.cores == total_of(@by_cell, cells, vacancy => vacancy.when_idle.cores)
  claim result.when_idle.pages == total_of(@by_cell, cells, vacancy => vacancy.when_idle.pages)

  var sum = Vacancy { now: Room {}, when_idle: Room {} }, rest = cells
  while rest.lowest() is some(cell) {
    invariant sum.when_idle.cores + total_of(@by_cell, rest, vacancy => vacancy.when_idle.cores)
      == total_of(@by_cell, cells, vacancy => vacancy.when_idle.cores)
    invariant sum.when_idle.pages + total_of(@by_cell, rest, vacancy => vacancy.when_idle.pages)
      == total_of(@by_cell, cells, vacancy => vacancy.when_idle.pages)

    sum = sum.plus(@by_cell[cell])
    proof total_without(@by_cell, rest, cell, vacancy => vacancy.when_idle.cores)
    proof total_without(@by_cell, rest, cell, vacancy => vacancy.when_idle.pages)
    rest = rest.without(Mask.only(cell))
  }

  sum
}

// Takes all that the home cell can give, and then goes to the most useful of the others.
fn Vacancies.divide(self, request: Request, allowed: Mask) -> List<Share> {
  claim meets_need(result, request.need, @by_cell)
  claim every share in result { share.cell == request.home or allowed.has(share.cell) }

  var shares = List<Share>(), missing = request.need, others = allowed, cell = request.home
  loop {
    invariant shares.sum(share => Int(share.tasks)) + missing.cores == request.need.cores
    invariant shares.sum(share => Int(share.pages)) + missing.pages == request.need.pages
    invariant every share in shares {
      share.cell < @by_cell.size and @by_cell[share.cell].now != Room {}
    }

    invariant cell == request.home or allowed.has(cell)
    invariant every other: Cell {
      if others.has(other) { allowed.has(other) }
    }

    invariant every share in shares { share.cell == request.home or allowed.has(share.cell) }
    invariant every giver, vacancy in @by_cell {
      is_unasked = giver == cell or (giver < max_cells and others.has(giver))
      room = if is_unasked { Room {} } else { vacancy.now }
      tasks_on(shares, giver) <= room.cores and pages_on(shares, giver) <= room.pages
    }

    room = @by_cell[cell].now
    tasks = u32(min(room.cores, missing.cores))
    pages = u32(min(room.pages, missing.pages))
    if tasks > 0 or pages > 0 { shares.push(Share { cell, tasks, pages }) }
    missing = room.shortfall(missing)
    if missing == Room {} { return shares }
    others = others.without(Mask.only(cell))
    cell = @best_of(others, vacancy => vacancy.now.help_toward(missing))
  }
}

// A tie goes to the lowest cell. This is the hottest loop while runs wait, so it makes no list.
fn Vacancies.best_of<S: Ordered + Plain>(self, cells: Mask, score: fn(Vacancy) -> S) -> Cell {
  claim cells.has(result)

  var best = cells.lowest() else panic("the cells were found to have enough between them")
  var best_score = score(@by_cell[best]), rest = cells.without(Mask.only(best))
  while rest.lowest() is some(cell) {
    invariant cells.has(best) and every other: Cell {
      if rest.has(other) { cells.has(other) }
    }

    cell_score = score(@by_cell[cell])
    if cell_score > best_score { (best, best_score) = (cell, cell_score) }
    rest = rest.without(Mask.only(cell))
  }

  best
}
