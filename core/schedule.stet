// Every worker's route, kept in step with the reservations. No two booked routes ever conflict.
//
// Workers are numbered from 0, with no gaps.
import ./cell { Cell, Side }
import ./reservations { Reservations }
import ./route { Route, Tick, horizon, standing_at }

// Stands for a worker whose route is lifted. It's in the margin, where no route goes.
const nowhere = Cell { packed: 0 }

pub type Schedule {
  pub readonly reserved: Reservations,
  // A ring with a list for each tick, which has each worker's cell. A tick reads three of them
  // straight through, and finding who holds a cell is a vector scan of one.
  columns: List<List<Cell>>,
  present: Tick,
}

pub data Conflict { tick: Tick, worker: Size }

pub fn Schedule.new(width: Side, height: Side) -> Schedule {
  Schedule {
    reserved: Reservations(width, height),
    columns: List.filled(horizon + 1, List<Cell>()),
    present: 0,
  }
}

// Returns each worker's cell.
pub inline fn Schedule.cells_at(self, tick: Tick) -> [Cell] { @columns[@slot(tick)] }

inline fn Schedule.slot(self, tick: Tick) -> Tick { (@present + tick) % (horizon + 1) }

pub fn Schedule.has_route(self, worker: Size) -> Bool { @cells_at(0)[worker] != nowhere }

pub fn Schedule.route_of(self, worker: Size) -> Route {
  var cells = standing_at(nowhere)
  for tick in 0..=horizon { cells[tick] = @cells_at(tick)[worker] }
  cells
}

// Adds a worker on a cell that nobody is standing on. Routes that would have crossed it are cut
// short, and then so are those that would run into the workers who stop. It needs no search, and it
// ends because each cut takes a step out of some route.
pub fn Schedule.add(edit self, cell: Cell) -> Size {
  require not @reserved.has(0, cell)

  added = @cells_at(0).size
  for edit column in @columns { column.push(nowhere) }
  var unbooked: List<(Size, Route)> = [(added, standing_at(cell))]

  // The latest cut is always on top, so the steps that a route keeps are still free when it's
  // popped. Any conflict is someone walking into the cell where it stops.
  while unbooked.pop() is some((worker, kept)) {
    while @first_conflict(kept) is some(conflict) {
      unbooked.push((conflict.worker, stopped_before(@lift(conflict.worker), conflict.tick)))
    }

    @book(worker, kept)
  }

  added
}

fn stopped_before(take cells: Route, tick: Tick) -> Route {
  last = cells[tick - 1]
  cells[tick..].fill(last)
  cells
}

// The last worker takes the removed one's number.
pub fn Schedule.remove(edit self, worker: Size) {
  _ = @lift(worker)
  for edit column in @columns { column.swap_remove(worker) }
}

// Takes a worker's route off the boards. It has to be given one again before the next tick.
pub fn Schedule.lift(edit self, worker: Size) -> Route {
  lifted = @route_of(worker)
  @reserved.cancel(lifted)
  for edit column in @columns { column[worker] = nowhere }
  lifted
}

pub fn Schedule.book(edit self, worker: Size, cells: Route) {
  require not @has_route(worker)

  @reserved.book(cells)
  for tick, cell in cells { @columns[@slot(tick)][worker] = cell }
}

// Returns the earliest place where a route that isn't booked runs into one that is.
pub fn Schedule.first_conflict(self, cells: Route) -> Conflict? {
  for tick in 1..=horizon {
    [on_cell, oncoming] = @obstacles(tick, cells[tick - 1], cells[tick])
    if (on_cell else oncoming) is some(worker) { return Conflict { tick, worker } }
  }

  none
}

// Returns who is in the way of a step that ends at a tick: the worker who will be on that cell, and
// the one who will cross the other way, and so end up where the step began.
pub fn Schedule.obstacles(self, tick: Tick, from: Cell, to: Cell) -> [Size?; 2] {
  on_cell = @holder(tick, to)
  if not @reserved.is_crossed(tick, from, to) { return [on_cell, none] }
  behind = @holder(tick, from)
  [on_cell, if behind == @holder(tick - 1, to) { behind } else { none }]
}

pub fn Schedule.holder(self, tick: Tick, cell: Cell) -> Size? {
  if @reserved.has(tick, cell) { position_in(@cells_at(tick), cell.packed) } else { none }
}

simd fn position_in(column: [Cell], packed: u32) -> Size? {
  for worker, cell in column {
    if cell.packed == packed { return worker }
  }

  none
}

// Moves every worker one tick along its route, and holds its last cell for one tick more.
pub fn Schedule.advance(edit self) {
  (first, second, last) = (@slot(0), @slot(1), @slot(horizon))
  @reserved.roll(@columns[first], @columns[second], @columns[last])
  @columns.edit_two(first, last, (edit reused, edit ends) => reused.copy_from(ends))
  @present = second
}
