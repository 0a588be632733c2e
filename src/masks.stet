// Sets of cells, each in one machine word. Both the firewall and the dependency tracing use them.

pub const max_cells = 64

// A cell's position in the machine.
pub type Cell = Int where 0 <= it < max_cells

// Cell n is bit n.
pub type Mask { bits: u64 }

pub fn Mask.empty() -> Mask {
  claim every cell: Cell { not result.has(cell) }

  Mask { bits: 0 }
}

pub fn Mask.only(cell: Cell) -> Mask {
  claim every other: Cell { result.has(other) == (other == cell) }

  Mask { bits: u64(1) << cell }
}

pub fn Mask.has(self, cell: Cell) -> Bool { (@bits >> cell) & 1 == 1 }

pub fn Mask.union(self, other: Mask) -> Mask {
  claim every cell: Cell { result.has(cell) == (@has(cell) or other.has(cell)) }

  Mask { bits: @bits | other.bits }
}

pub fn Mask.plus(self, cell: Cell) -> Mask {
  claim every other: Cell { result.has(other) == (@has(other) or other == cell) }

  @union(Mask.only(cell))
}

pub fn Mask.without(self, other: Mask) -> Mask {
  claim every cell: Cell { result.has(cell) == (@has(cell) and not other.has(cell)) }

  Mask { bits: @bits & ~other.bits }
}

pub spec fn Mask.overlaps(self, other: Mask) -> Bool {
  any cell: Cell { @has(cell) and other.has(cell) }
}

pub fn Mask.count(self) -> Int { @bits.count_ones() }

// Visits the cells, lowest first.
pub inline fn Mask.each(self, visit: fn(Cell)) {
  var rest = @bits
  while rest != 0 {
    visit(rest.trailing_zeros())
    rest &= rest - 1  // This clears the lowest bit that's set.
  }
}

pub fn Mask.cells(self) -> List<Cell> {
  var cells = List<Cell>()
  @each(cell => cells.push(cell))
  cells
}
