// The search in space and time. The cells that a worker can be on spread from each tick to the next
// by shifts, 64 to a word, and a route is then traced backward from the chosen end.
import ./bitboard { Bitboard, Window, middle, window_side }
import ./cell { Cell }
import ./reservations { Layer, Reservations }
import ./route { Route, Tick, horizon, standing_at }

// A set of cells in the window around the worker.
pub type Patch = [u64; window_side]

// Each tick's rows are followed by empty ones, so that the last row has one below it.
const rows_per_tick = window_side + 8

// How many rows are worked on at once.
const lanes = 8

// It's reused from one search to the next and never cleared, since a spread writes the same rows of
// each tick every time.
pub type Reach { pub readonly start: Cell, rows: List<u64> }
  where rows.size == (horizon + 1) * rows_per_tick

pub fn Reach.new() -> Reach {
  Reach { start: Cell(0, 0), rows: List.filled((horizon + 1) * rows_per_tick, u64(0)) }
}

// Finds where a worker can be at each tick, and returns false if it can't last to the horizon. If
// it can step on its goal at the first chance and still get clear, only those ways are kept. Any
// first steps, which have to be free of reservations, are taken as given.
pub fn Reach.spread(
  edit self,
  floor: Bitboard,
  reserved: Reservations,
  start: Cell,
  goal: Cell?,
  first_steps: [Cell] = [],
) -> Bool {
  @start = start
  @narrow(0, start)
  for tick in 1..=horizon {
    if first_steps.get(tick - 1) is some(step) {
      @narrow(tick, step)
    } else if not @spread_to(tick, floor, reserved.at(tick)) {
      return false
    }

    if goal is some(cell) and @has(tick, cell) {
      @narrow(tick, cell)
      return @spread_from(tick + 1, floor, reserved) or @spread_from(tick, floor, reserved)
    }
  }

  true
}

fn Reach.spread_from(edit self, first: Int, floor: Bitboard, reserved: Reservations) -> Bool {
  for tick in first..=horizon {
    if not @spread_to(tick, floor, reserved.at(tick)) { return false }
  }

  true
}

// Works out one tick's cells from those of the tick before, and says whether there are any.
simd fn Reach.spread_to(edit self, tick: Tick, floor: Bitboard, layer: Layer) -> Bool {
  require tick >= 1

  at = tick * rows_per_tick
  spread_rows(
    @rows[at - rows_per_tick..at],
    edit @rows[at..at + rows_per_tick],
    tick,
    floor.window(@start),
    layer.cells.window(@start),
    layer.east_borders.window(@start),
    layer.south_borders.window(@start),
  )
}

inline fn spread_rows(
  before: [u64],
  edit after: [u64],
  radius: Tick,
  floor: Window,
  taken: Window,
  east: Window,
  south: Window,
) -> Bool {
  require before.size == rows_per_tick, after.size == rows_per_tick

  // Only the rows within the radius can be reached. The last block may overlap the one before it.
  var any_cell = [u64(0); lanes]
  for next in middle - radius..=middle + radius by lanes {
    top = min(next, window_side - lanes)
    var from_north = [u64(0); lanes], cells = [u64(0); lanes]
    for k in 0..lanes {
      from_north[k] = before[top + k - 1] & ~south.row(top + k - 1)
    }

    for k in 0..lanes {
      row = top + k
      cells[k] = spread_row(
        here: before[row],
        from_north: from_north[k],
        from_south: before[row + 1] & ~south.row(row),
        crossed: east.row(row),
        free: floor.row(row) & ~taken.row(row),
      )
    }

    for k in 0..lanes { after[top + k] = cells[k] }
    for k in 0..lanes { any_cell[k] |= cells[k] }
  }

  any_cell != [0; lanes]
}

// A bit of `crossed` closes the border between its column and the next.
inline fn spread_row(here: u64, from_north: u64, from_south: u64, crossed: u64, free: u64) -> u64 {
  (here | from_north | from_south | ((here & ~crossed) <<% 1) | ((here >> 1) & ~crossed)) & free
}

fn Reach.narrow(edit self, tick: Tick, only: Cell) {
  (column, row) = @place_of(only)
  at = tick * rows_per_tick
  @rows[at..at + window_side].fill(0)
  @rows[at + row] = u64(1) << column
}

pub inline fn Reach.has(self, tick: Tick, cell: Cell) -> Bool {
  (column, row) = @place_of(cell)
  0 <= column < window_side
    and 0 <= row < window_side
    and (@rows[tick * rows_per_tick + row] >> column) & 1 == 1
}

inline fn Reach.place_of(self, cell: Cell) -> (Int, Int) {
  (cell.x() - @start.x() + middle, cell.y() - @start.y() + middle)
}

// Returns the cells where a route may end, of those that the worker can be on at the given tick.
pub simd fn Reach.ends_by(self, tick: Tick) -> Patch {
  var ends = [u64(0); window_side]
  for row in 0..window_side {
    ends[row] = @rows[tick * rows_per_tick + row] & @rows[horizon * rows_per_tick + row]
  }

  ends
}

// Returns one of the given ends that the worker can get to first.
pub simd fn Reach.soonest_end(self, ends: Patch, luck: u64) -> Cell? {
  for tick in 0..=horizon {
    reached = @rows[tick * rows_per_tick..][..window_side]
    var both = [u64(0); window_side], any_cell: u64 = 0
    for row in 0..window_side {
      both[row] = reached[row] & ends[row]
      any_cell |= both[row]
    }

    if any_cell != 0 { return @pick(both, luck) }
  }

  none
}

// Returns one of a patch's cells. Which one depends on `luck`, so that no direction is favored.
pub simd fn Reach.pick(self, patch: Patch, luck: u64) -> Cell? {
  rows = used_rows(patch)
  if rows == 0 { return none }
  row = set_bit_from(rows, Int(luck % 64))
  column = set_bit_from(patch[row], Int(luck / 64 % 64))
  Cell(@start.x() + column - middle, @start.y() + row - middle)
}

// Returns a bit for each row that isn't empty.
pub inline fn used_rows(patch: Patch) -> u64 {
  var rows: u64 = 0
  for row in 0..window_side {
    rows |= if patch[row] != 0 { u64(1) << row } else { 0 }
  }

  rows
}

fn set_bit_from(bits: u64, first: Int) -> Int {
  (bits.rotate_right(first).trailing_zeros() + first) % 64
}

// Traces a route back from an end, through the reservations that the spread was given. It waits
// wherever it can, which going backward means that the worker sets off early and never puts off its
// steps from one refresh to the next. Given a choice of steps, it avoids `shunned` cells too.
pub fn Reach.trace(self, end: Cell, reserved: Reservations, shunned: Reservations) -> Route {
  require @has(horizon, end)

  var cells = standing_at(end)
  for tick in reverse 0..horizon {
    to = cells[tick + 1]
    cells[tick] = if @has(tick, to) {
      to
    } else {
      @step_back(tick, to, reserved.at(tick + 1), shunned.at(tick).cells)
    }
  }

  cells
}

// Returns a cell that the worker can be on at a tick, and step to `to` from.
inline fn Reach.step_back(self, tick: Tick, to: Cell, next: Layer, shunned: Bitboard) -> Cell {
  [east, south, west, north] = to.neighbors()
  var possible: Cell? = none
  for from in [east, west, south, north] {
    if not @has(tick, from) or next.is_crossed(from, to) { continue }
    if not shunned.has(from) { return from }
    possible = from
  }

  possible else panic("every cell that's reached was reached from somewhere")
}
