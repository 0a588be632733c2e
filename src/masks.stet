// Sets of cells, each in one machine word. Both the firewall and the dependency tracing use them.

pub const max_cells = 64

// A cell's position in the machine.
pub type Cell = Int where 0 <= it < max_cells

// Cell n is bit n.
pub type Mask { bits: u64 }

pub fn Mask.empty() -> Mask {
  claim every cell: Cell { not result.has(cell) }

  Mask { bits: 0 }
}

pub fn Mask.only(cell: Cell) -> Mask {
  claim every other: Cell { result.has(other) == (other == cell) }

  Mask { bits: u64(1) << cell }
}

pub fn Mask.has(self, cell: Cell) -> Bool { (@bits >> cell) & 1 == 1 }

pub fn Mask.union(self, other: Mask) -> Mask {
  claim every cell: Cell { result.has(cell) == (@has(cell) or other.has(cell)) }

  Mask { bits: @bits | other.bits }
}

pub fn Mask.plus(self, cell: Cell) -> Mask {
  claim every other: Cell { result.has(other) == (@has(other) or other == cell) }

  @union(Mask.only(cell))
}

pub fn Mask.without(self, other: Mask) -> Mask {
  claim every cell: Cell { result.has(cell) == (@has(cell) and not other.has(cell)) }

  Mask { bits: @bits & ~other.bits }
}

pub spec fn Mask.overlaps(self, other: Mask) -> Bool {
  any cell: Cell { @has(cell) and other.has(cell) }
}

pub fn Mask.count(self) -> Int { @bits.count_ones() }

pub fn Mask.lowest(self) -> Cell? {
  claim match result {
    some(cell) => @has(cell)
    none => every cell: Cell { not @has(cell) }
  }

  if @bits == 0 { none } else { @bits.trailing_zeros() }
}

// Lists the cells, lowest first.
pub fn Mask.cells(self) -> List<Cell> {
  claim every cell: Cell { result.has(cell) == @has(cell) }

  var cells = List<Cell>(), rest = self
  cells.reserve(@count())
  while rest.lowest() is some(next) {
    invariant every cell: Cell { (cells.has(cell) or rest.has(cell)) == @has(cell) }

    cells.push(next)
    rest = rest.without(Mask.only(next))
  }

  cells
}
