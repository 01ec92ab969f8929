// A change to several routes that's either kept whole or undone whole. That lets a worker try to
// move others out of its way, without ever leaving one of them with no safe route.
import ./cell { Cell, Side }
import ./reservations { Reservations }
import ./route { Route }
import ./schedule { Schedule }

pub type Draft {
  // The routes that this change may not disturb. A search against these boards alone finds a way
  // through everyone else.
  pub readonly pinned: Reservations,
  pinned_routes: List<Route> = [],
  originals: Map<Size, Route> = Map(),
  // The workers who have no route at the moment, and where they stand.
  displaced: Deque<(Size, Cell)> = Deque(),
}

pub fn Draft.new(width: Side, height: Side) -> Draft {
  Draft { pinned: Reservations(width, height) }
}

pub fn Draft.pin(edit self, cells: Route) {
  @pinned.book(cells)
  @pinned_routes.push(cells)
}

// Whether the worker who stands on a cell is pinned.
pub fn Draft.is_pinned(self, position: Cell) -> Bool { @pinned.at(0).cells.has(position) }

pub fn Draft.displace(edit self, edit booked: Schedule, worker: Size) {
  cells = booked.lift(worker)
  if not @originals.has(worker) { @originals[worker] = cells }
  @displaced.push_back((worker, cells[0]))
}

// Workers are placed in the order that they were displaced, so a file backs away from its front.
pub fn Draft.next_displaced(edit self) -> (Size, Cell)? { @displaced.pop_front() }

pub fn Draft.keep(edit self) {
  require @displaced.is_empty()

  for cells in @pinned_routes { @pinned.cancel(cells) }
  @pinned_routes.clear()
  @originals.clear()
}

pub fn Draft.undo(edit self, edit booked: Schedule) {
  for worker, _ in @originals {
    if booked.has_route(worker) { _ = booked.lift(worker) }
  }

  for worker, cells in @originals { booked.book(worker, cells) }
  @displaced.clear()
  @keep()
}
