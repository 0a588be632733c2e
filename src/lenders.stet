// How a cautious run chooses its lenders, and then a shortcut that rests on just how it does.
part of placement

// The cells that a cautious run may use. Its lenders are chosen by what they'll have when idle, but
// if it would have to wait for them, and as few others have room now, it takes those.
// The shortcut below relies on its never taking more.
fn Vacancies.widen(self, own: Mask, need: Room) -> Mask {
  claim if waiting_would_do(@by_cell, own, need) { result == own }
  claim needs_each(@by_cell, result, own, need)
  claim every cell: Cell {
    if own.has(cell) { result.has(cell) }
  }

  patient = @gather(own, need, vacancy => vacancy.when_idle)
  if patient == own or @sum(patient).now.covers(need) { return patient }
  prompt = @gather(own, need, vacancy => vacancy.now)
  if prompt.count() <= patient.count() { prompt } else { patient }
}

// Adds cells, the most useful first, until their room could hold the run. Between equals, it takes
// the one that has more to spare now.
fn Vacancies.gather(self, own: Mask, need: Room, room_of: fn(Vacancy) -> Room) -> Mask {
  var cells = own, missing = room_of(@sum(own)).shortfall(need)
  if missing == Room {} { return own }
  while missing != Room {} {
    cell = @best_of(@all_cells.without(cells), vacancy => {
      (room_of(vacancy).help_toward(missing), vacancy.now.help_toward(need))
    })

    cells = cells.plus(cell)
    missing = room_of(@by_cell[cell]).shortfall(missing)
  }

  @trim(cells, own, need)
}

// Waiting wouldn't do without any one of these cells, apart from the run's own.
spec fn needs_each(by_cell: [Vacancy], cells: Mask, own: Mask, need: Room) -> Bool {
  every cell: Cell {
    if cells.has(cell) and not own.has(cell) {
      not waiting_would_do(by_cell, cells.without(Mask.only(cell)), need)
    }
  }
}

// Drops each lender that the rest could do without, beginning with the last in the file.
fn Vacancies.trim(self, cells: Mask, own: Mask, need: Room) -> Mask {
  claim needs_each(@by_cell, result, own, need)
  claim every cell: Cell {
    if own.has(cell) { result.has(cell) == cells.has(cell) }
  }

  claim if cells == own { result == own }

  var kept = cells, surplus = need.shortfall(@sum(cells).when_idle)
  for lender in reverse 0..@by_cell.size {
    invariant total_of(@by_cell, kept, vacancy => vacancy.when_idle.cores)
      <= need.cores + surplus.cores
    invariant total_of(@by_cell, kept, vacancy => vacancy.when_idle.pages)
      <= need.pages + surplus.pages
    invariant every cell: Cell {
      if kept.has(cell) { cells.has(cell) }
    }

    invariant every done in lender..@by_cell.size {
      if kept.has(done) and not own.has(done) { not surplus.covers(@by_cell[done].when_idle) }
    }

    room = @by_cell[lender].when_idle
    if kept.has(lender) and not own.has(lender) and surplus.covers(room) {
      proof total_without(@by_cell, kept, lender, vacancy => vacancy.when_idle.cores)
      proof total_without(@by_cell, kept, lender, vacancy => vacancy.when_idle.pages)
      kept = kept.without(Mask.only(lender))
      surplus = room.shortfall(surplus)
    }
  }

  kept
}

type Measure = cores_now | pages_now | cores_when_idle | pages_when_idle

table amount_of(measure: Measure, vacancy: Vacancy) -> Size {
  :cores_now       | _ => vacancy.now.cores
  :pages_now       | _ => vacancy.now.pages
  :cores_when_idle | _ => vacancy.when_idle.cores
  :pages_when_idle | _ => vacancy.when_idle.pages
}

data Offer { cell: Cell, amount: Size }

// Finds most of the cautious runs that have to wait, without choosing their lenders. Choosing takes
// a pass over the machine for each lender, which is too slow for every queue at every event.
//
// It never holds back a run that could start. That's only tested, and these are the reasons.
// 1. `widen` never allows more lenders than its patient picks, which are those that `gather` makes
//    by what the cells will have when idle.
// 2. `must_wait` finds a count that's no less than the number of those picks, and no more than the
//    working cells that could lend.
// 3. `is_too_few` shows that no set of that many lenders has enough free now. Then no smaller set
//    has, since more cells could be added to it. So the run waits, whichever `widen` allows.
type Shortcut {
  vacancies: read Vacancies,
  rankings: [List<Offer>; 4],  // for each measure, and empty until it's needed
}

fn Shortcut.new(vacancies: Vacancies) -> Shortcut {
  Shortcut { vacancies, rankings: [[], [], [], []] }
}

// If this is true, caution would have the run wait. If it's false, only placing it will tell.
fn Shortcut.must_wait(edit self, request: Request) -> Bool {
  (need, own) = (request.need, request.depends_on)
  if not @vacancies.could_hold_now(request) { return @vacancies.could_ever_hold(request) }

  // A run whose own cells will do picks no lender.
  supply = @vacancies.sum(own)
  if supply.when_idle.covers(need) { return not supply.now.covers(need) }
  (lacking, missing) = (supply.when_idle.shortfall(need), supply.now.shortfall(need))

  // One that lacks only cores, or only pages, picks the cells that have the most.
  if lacking.cores == 0 or lacking.pages == 0 {
    return @is_too_few(@count_for(lacking, own, :largest), missing, own)
  }

  // One that lacks both needs each pick that `trim` leaves, so it would take at least as many of
  // the smallest cells. Where the cells differ, that says little, and the picks have to be counted.
  if @is_too_few(@count_for(lacking, own, :smallest), missing, own) { return true }
  picks = @vacancies.gather(own, need, vacancy => vacancy.when_idle).without(own)
  @is_too_few(picks.count(), missing, own)
}

// Which cells are taken first.
type First = largest | smallest

// How many idle lenders it takes to make up the cores, or the pages if that takes more.
fn Shortcut.count_for(edit self, lacking: Room, own: Mask, first: First) -> Int {
  max(
    @draw_on(:cores_when_idle, lacking.cores, own, first).count,
    @draw_on(:pages_when_idle, lacking.pages, own, first).count,
  )
}

// How many lenders were taken, and what was still wanted once they had given all that they have.
data Drawn { count: Int, left: Size }

// Takes lenders in order of size, until there are `most` or they make up what's wanted.
inline fn Shortcut.draw_on(
  edit self,
  measure: Measure,
  wanted: Size,
  own: Mask,
  first: First,
  most: Int? = none,
) -> Drawn {
  if most == 0 or wanted == 0 { return Drawn { count: 0, left: wanted } }
  offers = @ranking(measure)
  var left: Int = wanted, count = 0
  for at in 0..offers.size {
    offer = offers[if first is :largest { at } else { offers.size - 1 - at }]
    if own.has(offer.cell) { continue }
    left -= offer.amount
    count += 1
    if left <= 0 or most == count { break }
  }

  Drawn { count, left: max(left, 0) }
}

// If this is true, no `count` lenders have enough free between them. Each would need at least what
// the best of the others would leave missing, and fewer than `count` cells have that much.
fn Shortcut.is_too_few(edit self, count: Int, missing: Room, own: Mask) -> Bool {
  least = Room {
    cores: @draw_on(:cores_now, missing.cores, own, :largest, most: count - 1).left,
    pages: @draw_on(:pages_now, missing.pages, own, :largest, most: count - 1).left,
  }

  by_cell = @vacancies.by_cell
  var found = 0
  for offer in @ranking(:cores_now) {
    if found == count or offer.amount < least.cores { break }
    if not own.has(offer.cell) and by_cell[offer.cell].now.covers(least) { found += 1 }
  }

  found < count
}

// The cells that haven't failed, the largest first.
fn Shortcut.ranking(edit self, measure: Measure) -> edit List<Offer> {
  edit offers = @rankings[Int(measure)]
  if offers.is_empty() {
    offers.reserve(@vacancies.by_cell.size)
    for cell, vacancy in @vacancies.by_cell {
      if vacancy.has_failed() { continue }
      offers.push(Offer { cell, amount: amount_of(measure, vacancy) })
    }

    offers.sort_by_int(offer => -offer.amount)
  }

  offers
}
