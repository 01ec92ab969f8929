// A worker's way to its goal, cell by cell. Unlike a route, it has no times and no horizon.
import ./bitboard { Bitboard }
import ./cell { Cell }

// If a worker rejoins its way after a longer loop than this, that stays until the way is next
// traced.
const longest_loop = 256

pub type Way {
  // These run from the far end back to where the worker stands.
  pub readonly cells: List<Cell>,
  // The steps from the far end to the goal, if the allowance didn't cover following them all.
  pub readonly beyond: Size,
}

// The cells begin where the worker stands.
pub fn Way.new(take cells: List<Cell>, beyond: Size) -> Way {
  cells.reverse()
  Way { cells, beyond }
}

pub fn Way.length(self) -> Size { @cells.size - 1 + @beyond }

pub fn Way.steps_left_at(self, cell: Cell) -> Size {
  @beyond + (@cells.find(cell) else panic("the cell is on the way"))
}

// A worker that leaves its way lengthens it, so that it always leads on from where the worker is.
pub fn Way.follow(edit self, to: Cell) {
  first = max(@cells.size - longest_loop, 0)
  index = @cells[first..].find_last_where(at => at == to) else return @cells.push(to)
  @cells.truncate(first + index + 1)
}

// Takes the way round a cell that's no longer free, if there's floor right next to it for that.
pub fn Way.skirt(edit self, cell: Cell, free: Bitboard) {
  index = @cells.find(cell) else return
  round = @bypass_at(index, free) else return
  @cells = @cells[..index] + round + @cells[index + 1..]
}

pub fn Way.bypass_at(self, index: Size, free: Bitboard) -> List<Cell>? {
  bypass(try @cells.get(index - 1), @cells[index], try @cells.get(index + 1), free)
}

// The eight cells around one, clockwise from the east.
const ring = [(1, 0), (1, 1), (0, 1), (-1, 1), (-1, 0), (-1, -1), (0, -1), (1, -1)]

// Returns the free cells that lead round a cell from one of its neighbors to another.
pub fn bypass(from: Cell, cell: Cell, to: Cell, free: Bitboard) -> List<Cell>? {
  (first, last) = (2 * try cell.neighbors().find(from), 2 * try cell.neighbors().find(to))
  if first == last { return none }
  shorter = if (last - first).floor_mod(8) <= 4 { 1 } else { -1 }
  for turn in [shorter, -shorter] {
    between = List.filled_by((turn * (last - first)).floor_mod(8) - 1, step => {
      (dx, dy) = ring[(first + turn * (step + 1)).floor_mod(8)]
      cell.moved(dx, dy)
    })

    if between.all(at => free.has(at)) { return between }
  }

  none
}
