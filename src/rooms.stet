// An amount of cores and pages, which is what a cell has to give and what a run needs.

pub data Room { cores: Size = 0, pages: Size = 0 }

pub fn Room.plus(self, other: Room) -> Room {
  Room { cores: @cores + other.cores, pages: @pages + other.pages }
}

pub fn Room.covers(self, need: Room) -> Bool { @cores >= need.cores and @pages >= need.pages }

// The part of a need that this room can't meet.
pub fn Room.shortfall(self, need: Room) -> Room {
  Room { cores: max(need.cores - @cores, 0), pages: max(need.pages - @pages, 0) }
}

// The fraction of the cores that this room can supply, plus the fraction of the pages. It's the
// numerator over their common denominator, since rounding would decide between equal rooms.
pub fn Room.help_toward(self, need: Room) -> i128 {
  i128(min(@cores, need.cores)) * max(need.pages, 1)
    + i128(min(@pages, need.pages)) * max(need.cores, 1)
}
