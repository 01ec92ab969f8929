// A change to several routes that's either kept whole or undone whole. That lets a worker try to
// move others out of its way, without ever leaving one of them with no safe route.
import ./bitboard { Bitboard }
import ./cell { Cell, Side }
import ./reservations { Reservations }
import ./route { Route, Tick, Ticks, ticks_on }
import ./schedule { Conflict, Schedule }

pub type Draft {
  // The routes that this change may not disturb. A search against these boards alone finds a way
  // through everyone else.
  pub readonly pinned: Reservations,
  pub readonly has_bystanders: Bool = false,
  // The workers whose routes have been lifted, and the routes that they had before the change.
  changed: List<Size> = [],
  originals: List<Route> = [],
  // Those from `next_to_place` on have no route at the moment, and these are the ones they had.
  displaced: List<Size> = [],
  displaced_routes: List<Route> = [],
  next_to_place: Size = 0,
  // Scratch space.
  conflicts: List<Conflict> = [],
}

pub fn Draft.new(width: Side, height: Side) -> Draft {
  Draft { pinned: Reservations(width, height) }
}

// Keeps a worker's route as it is for the rest of the change.
pub fn Draft.pin_bystander(edit self, booked: Schedule, worker: Size) {
  @has_bystanders = true
  if not @pinned.has(0, booked.routes[worker][0]) { @pinned.book(booked.routes[worker]) }
}

// Lifts a worker's route, and returns where it stands.
pub fn Draft.lift(edit self, edit booked: Schedule, worker: Size) -> Cell {
  cells = booked.lift(worker)
  if not @changed.has(worker) {
    @changed.push(worker)
    @originals.push(cells)
  }

  cells[0]
}

// Books and pins a route that's clear of the pinned ones, and displaces everyone in its way.
pub fn Draft.impose(edit self, edit booked: Schedule, worker: Size, cells: Route, floor: Bitboard) {
  booked.list_conflicts(cells, edit @conflicts)
  for index in 0..@conflicts.size {
    other = @conflicts[index].worker
    @displaced.push(other)
    @displaced_routes.push(booked.routes[other])
    _ = @lift(edit booked, other)
  }

  booked.book(worker, cells, floor)
  @pinned.book(cells)
}

// Workers are placed in the order that they were displaced, so a file backs away from its front.
pub fn Draft.next_displaced(edit self) -> (Size, Cell)? {
  worker = try @displaced.get(@next_to_place)
  @next_to_place += 1
  (worker, @displaced_routes[@next_to_place - 1][0])
}

// Returns who will be on a cell, taking those who are displaced to keep the routes that they had.
pub inline fn Draft.holder(self, booked: Schedule, tick: Tick, cell: Cell) -> Size? {
  booked.holder(tick, cell) else @displaced_from(tick, cell)
}

inline fn Draft.displaced_from(self, tick: Tick, cell: Cell) -> Size? {
  for index in @next_to_place..@displaced.size {
    if @displaced_routes[index][tick] == cell { return @displaced[index] }
  }

  none
}

// Returns the ticks at which a cell has a `holder`.
pub simd fn Draft.ticks_held(self, booked: Schedule, cell: Cell) -> Ticks {
  var ticks = booked.reserved.ticks_taken(cell)
  for cells in @displaced_routes[@next_to_place..] { ticks |= ticks_on(cells, cell) }
  ticks
}

pub fn Draft.keep(edit self) {
  require @next_to_place == @displaced.size

  @pinned.clear()
  @changed.clear()
  @originals.clear()
  @displaced.clear()
  @displaced_routes.clear()
  @next_to_place = 0
  @has_bystanders = false
}

pub fn Draft.undo(edit self, edit booked: Schedule, floor: Bitboard) {
  for worker in @changed {
    if booked.has_route(worker) { _ = booked.lift(worker) }
  }

  for index, worker in @changed { booked.book(worker, @originals[index], floor) }
  @next_to_place = @displaced.size
  @keep()
}
