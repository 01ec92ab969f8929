// A place on the grid, packed into one word.

// Cells up to this far outside the map can be named, so code near an edge needs no special case.
pub const margin = 32

// A coordinate and both of its margins have to fit in 16 bits.
pub const max_side = (1 << 16) - 2 * margin

pub type Side = Int where 1 <= it <= max_side

pub type Coordinate = Int where 0 <= it < 1 << 16

pub data Cell { packed: u32 }

const one_row: u32 = 1 << 16

pub inline fn Cell.new(x: Int, y: Int) -> Cell {
  require -margin <= x < max_side + margin, -margin <= y < max_side + margin
  claim result.x() == x and result.y() == y

  Cell { packed: u32((y + margin) * one_row + x + margin) }
}

pub inline fn Cell.x(self) -> Int { Int(@packed % one_row) - margin }

pub inline fn Cell.y(self) -> Int { Int(@packed / one_row) - margin }

// These two count from the outside of the margin, so they're never negative.
pub inline fn Cell.column(self) -> Coordinate { Int(@packed % one_row) }

pub inline fn Cell.row(self) -> Coordinate { Int(@packed / one_row) }

pub spec fn Cell.is_on_map(self, width: Side, height: Side) -> Bool {
  0 <= @x() < width and 0 <= @y() < height
}

// How many steps apart two cells would be with no walls.
pub spec fn Cell.steps_to(self, other: Cell) -> Int {
  (@x() - other.x()).abs() + (@y() - other.y()).abs()
}

pub inline fn Cell.moved(self, dx: Int, dy: Int) -> Cell {
  Cell { packed: u32(@packed + dy * one_row + dx) }
}

// Returns the cells to the east, south, west and north.
pub inline fn Cell.neighbors(self) -> [Cell; 4] {
  [
    Cell { packed: @packed + 1 },
    Cell { packed: @packed + one_row },
    Cell { packed: @packed - 1 },
    Cell { packed: @packed - one_row },
  ]
}
