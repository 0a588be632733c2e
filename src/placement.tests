fn vacancy(cores: Size, pages: Size, idle_cores: Size, idle_pages: Size) -> Vacancy {
  Vacancy { now: Room { cores, pages }, when_idle: Room { cores: idle_cores, pages: idle_pages } }
}

// Cell 0 is half busy, cell 1 is busy, cell 2 has failed, and cells 3 and 4 are idle.
fn machine() -> Vacancies {
  Vacancies.new([
    vacancy(2, 50, 4, 100),
    vacancy(0, 0, 4, 100),
    vacancy(0, 0, 0, 0),
    vacancy(4, 100, 4, 100),
    vacancy(4, 100, 4, 100),
  ])
}

fn request(cores: Size, pages: Size) -> Request {
  Request { need: Room { cores, pages }, home: 0, depends_on: Mask.only(0) }
}

test "a run that fits at home stays there" {
  expect machine().place(each(Policy.all), request(2, 50))
    == :start([Share { cell: 0, tasks: 2, pages: 50 }])
}

test "sharing borrows where caution waits" {
  expect machine().place(:cautious, request(3, 60)) == :wait
  expect machine().place(:sharing, request(3, 60))
    == :start([Share { cell: 0, tasks: 2, pages: 50 }, Share { cell: 3, tasks: 1, pages: 10 }])
}

test "caution borrows from a cell that the run already depends on" {
  downstream = Request { ..request(2, 60), depends_on: Mask.only(0).plus(4) }
  expect machine().place(:cautious, downstream)
    == :start([Share { cell: 0, tasks: 2, pages: 50 }, Share { cell: 4, tasks: 0, pages: 10 }])
}

test "caution gives a run that's too large for its home one more cell, and picks an idle one" {
  expect machine().place(:cautious, request(5, 10))
    == :start([Share { cell: 0, tasks: 2, pages: 10 }, Share { cell: 3, tasks: 3, pages: 0 }])
  expect machine().place(:cautious, request(7, 10)) == :wait
}

test "a run that's larger than the surviving cells has no room" {
  expect machine().place(each(Policy.all), each(request(17, 1), request(1, 401))) == :no_room
  expect machine().place(each(Policy.all), request(16, 400)) == :wait
}

// In floating point, 1/2 + 5/6 is a little more than 2/2 + 2/6.
test "a tie between lenders goes to the lowest cell" {
  tied = Vacancies.new([vacancy(0, 0, 1, 1), vacancy(2, 2, 2, 2), vacancy(1, 5, 1, 5)])
  expect tied.place(:sharing, request(2, 6))
    == :start([Share { cell: 1, tasks: 2, pages: 2 }, Share { cell: 2, tasks: 0, pages: 4 }])
}

type Few = u8 where it <= 4
type Need = u8 where 1 <= it <= 9
data Load { cores: Few, pages: Few, busy_cores: Few, busy_pages: Few, is_depended_on: Bool }

fn vacancies_of(loads: [Load]) -> Vacancies {
  Vacancies.new(loads.map(load => {
    vacancy(load.cores, load.pages, load.cores + load.busy_cores, load.pages + load.busy_pages)
  }))
}

fn fits_now(loads: [Load], need: Room) -> Bool {
  loads.sum(load => Int(load.cores)) >= need.cores
    and loads.sum(load => Int(load.pages)) >= need.pages
}

fn fits_when_idle(loads: [Load], need: Room) -> Bool {
  loads.sum(load => Int(load.cores + load.busy_cores)) >= need.cores
    and loads.sum(load => Int(load.pages + load.busy_pages)) >= need.pages
}

test "any decision is exact, affordable and true to its policy" (
  policy: Policy,
  loads: [Load; 4],
  cores: Need,
  pages: Need,
) {
  var depends_on = Mask.only(1)
  for cell, load in loads {
    if load.is_depended_on { depends_on = depends_on.plus(cell) }
  }

  own = depends_on.cells().map(cell => loads[cell])
  need = Room { cores, pages }
  match vacancies_of(loads).place(policy, Request { need, home: 1, depends_on }) {
    :no_room => expect not fits_when_idle(loads, need)
    :wait => {
      expect fits_when_idle(loads, need)
        and loads.any(load => load.busy_cores + load.busy_pages > 0)
      expect not fits_now(if policy is :sharing { loads[..] } else { own[..] }, need)
    }
    :start(shares) => {
      expect shares.sum(share => Int(share.tasks)) == cores
      expect shares.sum(share => Int(share.pages)) == pages
      expect Set.of(shares.map(share => share.cell)).size == shares.size
      for share in shares {
        expect share.tasks <= loads[share.cell].cores and share.pages <= loads[share.cell].pages
        expect share.tasks + share.pages > 0
        if policy is :cautious and fits_when_idle(own, need) { expect depends_on.has(share.cell) }
      }
    }
  }
}

// Tries every set of lenders.
fn fewest_lenders(own: Load, others: [Load], fits: fn([Load]) -> Bool) -> Int? {
  var sets: List<List<Load>> = [[own]]
  for load in others { sets += sets.map(set => set + [load]) }
  sets.filter(set => fits(set)).map(set => set.size - 1).min()
}

test "caution takes the fewest lenders, and waits only if that spares it one" (
  own: Load,
  others: [Load; 5],
  cores: Need,
  pages: Need,
) {
  need = Room { cores, pages }
  when_idle = fewest_lenders(own, others, loads => fits_when_idle(loads, need))
  now = fewest_lenders(own, others, loads => fits_now(loads, need))

  // To make up both cores and pages from several cells is a knapsack problem, where greed can miss.
  lacks_both = own.cores < cores and own.pages < pages
  is_hard = lacks_both and when_idle is some(lenders) and lenders > 1
  match vacancies_of([own] + others).place(:cautious, request(cores, pages)) {
    :no_room => expect when_idle is none
    :wait => expect when_idle != now or is_hard
    :start(shares) => expect shares.count(share => share.cell != 0) == when_idle or is_hard
  }
}
