import ./cell { Cell }
import ./bitboard { Bitboard, Tile }
import ./reservations { Reservations, tile_in }
import ./route { Route, horizon, standing_at }

pub fn floor_where(width: Int, height: Int, is_floor: fn(Int, Int) -> Bool) -> Bitboard {
  var floor = Bitboard(width, height)
  for y in 0..height {
    for x in 0..width {
      if is_floor(x, y) { floor.add(Cell(x, y)) }
    }
  }

  floor
}

// Makes a route from steps such as "ee.s", where a period is a wait.
pub fn walk(x: Int, y: Int, steps: Str) -> Route {
  var cells = standing_at(Cell(x, y))
  for tick, step in steps.bytes {
    if "eswn".find(step) is some(side) { cells[tick + 1..].fill(cells[tick].neighbors()[side]) }
  }

  cells
}

// The rule in SPEC.md's words: one cell at one tick, or a swap.
pub fn collide(a: Route, b: Route) -> Bool {
  for tick in 0..=horizon {
    if a[tick] == b[tick] { return true }
    if tick > 0 and a[tick] == b[tick - 1] and b[tick] == a[tick - 1] { return true }
  }

  false
}

// The plain version keeps whole distances, for every cell that can be reached.
pub fn plain_distances(floor: Set<Cell>, goal: Cell, is_beside: Bool = false) -> Map<Cell, Int> {
  var distances = Map<Cell, Int>(), queue = Deque.of([(goal, 0)])
  if is_beside { queue = Deque.of(goal.neighbors().map(side => (side, 0))) }
  while queue.pop_front() is some((cell, distance)) {
    if not floor.has(cell) or distances.has(cell) { continue }
    distances[cell] = distance
    for next in cell.neighbors() { queue.push_back((next, distance + 1)) }
  }

  distances
}

// Returns every board of a map that fits in one tile, tick by tick.
pub fn boards_of(stack: Reservations) -> List<Tile> {
  page = stack.page_of(Cell(0, 0))
  List.filled_by(3 * (horizon + 1), index => tile_in(page, stack.slot(index / 3), index % 3))
}
