// A change to several routes that's either kept whole or undone whole. That lets a worker try to
// move others out of its way, without ever leaving one of them with no safe route.
import ./cell { Cell, Side }
import ./reservations { Reservations }
import ./route { Route, Tick }
import ./schedule { Schedule }

pub type Draft {
  // The routes that this change may not disturb. A search against these boards alone finds a way
  // through everyone else.
  pub readonly pinned: Reservations,
  pub readonly has_bystanders: Bool = false,
  originals: Map<Size, Route> = Map(),
  // The workers who have no route at the moment, and the ones that they had.
  displaced: Deque<(Size, Route)> = Deque(),
}

pub fn Draft.new(width: Side, height: Side) -> Draft {
  Draft { pinned: Reservations(width, height) }
}

// Keeps a worker's route as it is for the rest of the change.
pub fn Draft.pin_bystander(edit self, booked: Schedule, worker: Size) {
  @has_bystanders = true
  if not @pinned.has(0, booked.cells_at(0)[worker]) { @pinned.book(booked.route_of(worker)) }
}

// Lifts a worker's route, and returns where it stands.
pub fn Draft.lift(edit self, edit booked: Schedule, worker: Size) -> Cell {
  cells = booked.lift(worker)
  if not @originals.has(worker) { @originals[worker] = cells }
  cells[0]
}

// Books and pins a route that's clear of the pinned ones, and displaces everyone in its way.
pub fn Draft.impose(edit self, edit booked: Schedule, worker: Size, cells: Route) {
  while booked.first_conflict(cells) is some(conflict) {
    @displaced.push_back((conflict.worker, booked.route_of(conflict.worker)))
    _ = @lift(edit booked, conflict.worker)
  }

  booked.book(worker, cells)
  @pinned.book(cells)
}

// Workers are placed in the order that they were displaced, so a file backs away from its front.
pub fn Draft.next_displaced(edit self) -> (Size, Cell)? {
  (worker, cells) = try @displaced.pop_front()
  (worker, cells[0])
}

// Returns who will be on a cell, taking those who are displaced to keep the routes that they had.
pub fn Draft.holder(self, booked: Schedule, tick: Tick, cell: Cell) -> Size? {
  booked.holder(tick, cell) else @displaced_from(tick, cell)
}

fn Draft.displaced_from(self, tick: Tick, cell: Cell) -> Size? {
  for (worker, cells) in @displaced {
    if cells[tick] == cell { return worker }
  }

  none
}

pub fn Draft.keep(edit self) {
  require @displaced.is_empty()

  @pinned.clear()
  @originals.clear()
  @has_bystanders = false
}

pub fn Draft.undo(edit self, edit booked: Schedule) {
  for worker, _ in @originals {
    if booked.has_route(worker) { _ = booked.lift(worker) }
  }

  for worker, cells in @originals { booked.book(worker, cells) }
  @displaced.clear()
  @keep()
}
