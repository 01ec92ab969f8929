// Where a trip leads: onto a cell, or to any of the four beside it.
import ./cell { Cell }

pub data Site { cell: Cell, is_beside: Bool }

pub fn Site.new(cell: Cell, is_beside: Bool = false) -> Site { Site { cell, is_beside } }

// Returns the cells where the trip may end. Some may be walls, or just off the map.
pub fn Site.places(self) -> List<Cell> {
  if @is_beside { copy @cell.neighbors()[..] } else { [@cell] }
}

pub inline fn Site.has(self, place: Cell) -> Bool {
  if @is_beside { @cell.neighbors().has(place) } else { place == @cell }
}
