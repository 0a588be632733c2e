// Finds most of the cautious runs that have to wait, without choosing their lenders. Choosing takes
// a pass over the machine for each lender, which is too slow for every queue at every event.
import ./masks { Cell, Mask }
import ./placement { Request, Vacancies, Vacancy }
import ./rooms { Room }

type Measure = cores_now | pages_now | cores_when_idle | pages_when_idle

table amount_of(measure: Measure, vacancy: Vacancy) -> Size {
  :cores_now       | _ => vacancy.now.cores
  :pages_now       | _ => vacancy.now.pages
  :cores_when_idle | _ => vacancy.when_idle.cores
  :pages_when_idle | _ => vacancy.when_idle.pages
}

data Offer { cell: Cell, amount: Size }

pub type Lenders {
  vacancies: read Vacancies,
  rankings: [List<Offer>; 4],  // for each measure, and empty until it's needed
}

pub fn Lenders.new(vacancies: Vacancies) -> Lenders {
  Lenders { vacancies, rankings: [[], [], [], []] }
}

// If this is true, caution wouldn't start the run now. If it's false, only placing it will tell.
// It rests on one rule: a run takes no more lenders than it picks by what they'd have when idle.
pub fn Lenders.must_wait(edit self, request: Request) -> Bool {
  (need, own) = (request.need, request.depends_on)
  if not @vacancies.total.now.covers(need) { return true }
  supply = @vacancies.sum(own)
  if supply.when_idle.covers(need) { return not supply.now.covers(need) }
  (lacking, missing) = (supply.when_idle.shortfall(need), supply.now.shortfall(need))

  // A run that lacks only cores, or only pages, picks the cells that have the most.
  if lacking.cores == 0 or lacking.pages == 0 {
    return @is_too_few(@count_for(lacking, own, :largest), missing, own)
  }

  // One that lacks both needs each of its picks, so it would take at least as many of the smallest
  // cells. Where the cells differ, that says little, and the picks have to be counted.
  if @is_too_few(@count_for(lacking, own, :smallest), missing, own) { return true }
  picks = @vacancies.gather(own, need, vacancy => vacancy.when_idle).without(own)
  @is_too_few(picks.count(), missing, own)
}

// Which cells are taken first.
type First = largest | smallest

// How many idle lenders it takes to make up the cores, or the pages if that takes more.
fn Lenders.count_for(edit self, lacking: Room, own: Mask, first: First) -> Int {
  max(
    @count_by(:cores_when_idle, lacking.cores, own, first),
    @count_by(:pages_when_idle, lacking.pages, own, first),
  )
}

fn Lenders.count_by(edit self, measure: Measure, wanted: Size, own: Mask, first: First) -> Int {
  if wanted == 0 { return 0 }
  offers = @ranking(measure)
  var left: Int = wanted, count = 0
  for at in 0..offers.size {
    offer = offers[if first is :largest { at } else { offers.size - 1 - at }]
    if own.has(offer.cell) { continue }
    left -= offer.amount
    count += 1
    if left <= 0 { break }
  }

  count
}

// If this is true, no `count` lenders have enough free between them. Each would need at least what
// the best of the others would leave missing, and fewer than `count` cells have that much.
fn Lenders.is_too_few(edit self, count: Int, missing: Room, own: Mask) -> Bool {
  least = Room {
    cores: @left_after(count - 1, :cores_now, missing.cores, own),
    pages: @left_after(count - 1, :pages_now, missing.pages, own),
  }

  by_cell = @vacancies.by_cell
  var found = 0
  for offer in @ranking(:cores_now) {
    if found == count or offer.amount < least.cores { break }
    if not own.has(offer.cell) and by_cell[offer.cell].now.covers(least) { found += 1 }
  }

  found < count
}

// What's still wanted once the `count` largest lenders have given all that they have.
fn Lenders.left_after(edit self, count: Int, measure: Measure, wanted: Size, own: Mask) -> Size {
  if count == 0 or wanted == 0 { return wanted }
  var left: Int = wanted, taken = 0
  for offer in @ranking(measure) {
    if own.has(offer.cell) { continue }
    left -= offer.amount
    taken += 1
    if left <= 0 or taken == count { break }
  }

  max(left, 0)
}

// The cells that haven't failed, the largest first.
fn Lenders.ranking(edit self, measure: Measure) -> edit List<Offer> {
  edit offers = @rankings[Int(measure)]
  if offers.is_empty() {
    offers.reserve(@vacancies.by_cell.size)
    for cell, vacancy in @vacancies.by_cell {
      if vacancy.when_idle == Room {} { continue }
      offers.push(Offer { cell, amount: amount_of(measure, vacancy) })
    }

    offers.sort_by_int(offer => -offer.amount)
  }

  offers
}
