// A change to several routes that's either kept whole or undone whole. That lets a worker try to
// move others out of its way, without ever leaving one of them with no safe route.
import ./cell { Cell, Side }
import ./reservations { Reservations }
import ./route { Route }
import ./schedule { Schedule }

pub type Draft {
  // The routes that this change may not disturb. A search against these boards alone finds a way
  // through everyone else.
  pub readonly pinned: Reservations,
  pub readonly has_bystanders: Bool = false,
  pinned_routes: List<Route> = [],
  originals: Map<Size, Route> = Map(),
  // The workers who have no route at the moment, and where they stand.
  displaced: Deque<(Size, Cell)> = Deque(),
}

pub fn Draft.new(width: Side, height: Side) -> Draft {
  Draft { pinned: Reservations(width, height) }
}

// Keeps a worker's route as it is for the rest of the change.
pub fn Draft.pin_bystander(edit self, booked: Schedule, worker: Size) {
  @has_bystanders = true
  if not @pinned.at(0).cells.has(booked.cells_at(0)[worker]) { @pin(booked.route_of(worker)) }
}

fn Draft.pin(edit self, cells: Route) {
  @pinned.book(cells)
  @pinned_routes.push(cells)
}

// Lifts a worker's route, and returns where it stands.
pub fn Draft.lift(edit self, edit booked: Schedule, worker: Size) -> Cell {
  cells = booked.lift(worker)
  if not @originals.has(worker) { @originals[worker] = cells }
  cells[0]
}

// Books and pins a route that's clear of the pinned ones, and displaces everyone in its way.
pub fn Draft.impose(edit self, edit booked: Schedule, worker: Size, cells: Route) {
  while booked.first_conflict(cells) is some(conflict) {
    start = @lift(edit booked, conflict.worker)
    @displaced.push_back((conflict.worker, start))
  }

  booked.book(worker, cells)
  @pin(cells)
}

// Workers are placed in the order that they were displaced, so a file backs away from its front.
pub fn Draft.next_displaced(edit self) -> (Size, Cell)? { @displaced.pop_front() }

pub fn Draft.keep(edit self) {
  require @displaced.is_empty()

  for cells in @pinned_routes { @pinned.cancel(cells) }
  @pinned_routes.clear()
  @originals.clear()
  @has_bystanders = false
}

pub fn Draft.undo(edit self, edit booked: Schedule) {
  for worker, _ in @originals {
    if booked.has_route(worker) { _ = booked.lift(worker) }
  }

  for worker, cells in @originals { booked.book(worker, cells) }
  @displaced.clear()
  @keep()
}
