// A change to several routes that's either kept whole or undone whole. That lets a worker try to
// move others out of its way, without ever leaving one of them with no safe route.
import ./bitboard { Bitboard }
import ./cell { Cell, Side }
import ./reservations { Reservations }
import ./route { Route, Tick, Ticks, ticks_on }
import ./schedule { Conflict, Schedule, is_lifted }

pub type Draft {
  // The routes that this change may not disturb. A search against these boards alone finds a way
  // through everyone else.
  pub readonly pinned: Reservations,
  pub readonly has_bystanders: Bool = false,
  // The workers whose routes have been lifted, and the routes that they had before the change.
  changed: List<Size> = [],
  originals: List<Route> = [],
  // Those from `next_to_place` on have no route at the moment, and these are the ones they had.
  displaced: List<Size> = [],
  displaced_routes: List<Route> = [],
  next_to_place: Size = 0,
  // Scratch space.
  conflicts: List<Conflict> = [],
}
  claim @next_to_place <= @displaced.size and @originals.size == @changed.size

// Whether each worker that has no route will get one, whether the change is kept or undone. One may
// be in hand, and the others are waiting to be placed.
pub spec fn Draft.accounts_for(self, booked: Schedule, in_hand: Size?) -> Bool {
  every worker in 0..booked.routes.size {
    if is_lifted(booked.routes[worker]) {
      @changed.has(worker)
        and (in_hand == worker
          or any index in @next_to_place..@displaced.size { @displaced[index] == worker })
    }
  }
}

pub spec fn Draft.can_undo(self, booked: Schedule) -> Bool {
  every worker in 0..booked.routes.size {
    @changed.has(worker) or not is_lifted(booked.routes[worker])
  }
}

pub fn Draft.new(width: Side, height: Side) -> Draft {
  Draft { pinned: Reservations(width, height) }
}

// Keeps a worker's route as it is for the rest of the change.
pub fn Draft.pin_bystander(edit self, booked: Schedule, worker: Size) {
  @has_bystanders = true
  if not @pinned.has(0, booked.routes[worker][0]) { @pinned.book(booked.routes[worker]) }
}

// Lifts a worker's route, and returns where it stands.
pub fn Draft.lift(edit self, edit booked: Schedule, worker: Size) -> Cell {
  claim @changed == if (old @changed).has(worker) { old @changed } else { old @changed + [worker] }
  claim @originals
    == if (old @changed).has(worker) {
      old @originals
    } else {
      old @originals + [(old booked.routes)[worker]]
    }

  claim booked.is_lift_of(old booked, worker)

  cells = booked.lift(worker)
  if not @changed.has(worker) {
    @changed.push(worker)
    @originals.push(cells)
  }

  cells[0]
}

// Books and pins a route that's clear of the pinned ones, and displaces everyone in its way.
pub fn Draft.impose(edit self, edit booked: Schedule, worker: Size, cells: Route, floor: Bitboard) {
  proved require @accounts_for(booked, worker)
  claim @accounts_for(booked, none) and booked.is_replan_of(old booked, floor)

  booked.list_conflicts(cells, edit @conflicts)
  for index in 0..@conflicts.size {
    invariant @accounts_for(booked, worker) and booked.is_replan_of(old booked, floor)

    other = @conflicts[index].worker
    @displaced.push(other)
    @displaced_routes.push(booked.routes[other])
    _ = @lift(edit booked, other)
  }

  booked.book(worker, cells, floor)
  @pinned.book(cells)
}

// Workers are placed in the order that they were displaced, so a file backs away from its front.
pub fn Draft.next_displaced(edit self) -> (Size, Cell)? {
  worker = try @displaced.get(@next_to_place)
  @next_to_place += 1
  (worker, @displaced_routes[@next_to_place - 1][0])
}

// Returns who will be on a cell, taking those who are displaced to keep the routes that they had.
pub inline fn Draft.holder(self, booked: Schedule, tick: Tick, cell: Cell) -> Size? {
  booked.holder(tick, cell) else @displaced_from(tick, cell)
}

inline fn Draft.displaced_from(self, tick: Tick, cell: Cell) -> Size? {
  for index in @next_to_place..@displaced.size {
    if @displaced_routes[index][tick] == cell { return @displaced[index] }
  }

  none
}

// Returns the ticks at which a cell has a `holder`.
pub simd fn Draft.ticks_held(self, booked: Schedule, cell: Cell) -> Ticks {
  var ticks = booked.reserved.ticks_taken(cell)
  for cells in @displaced_routes[@next_to_place..] { ticks |= ticks_on(cells, cell) }
  ticks
}

pub fn Draft.keep(edit self) {
  require @next_to_place == @displaced.size

  @pinned.clear()
  @changed.clear()
  @originals.clear()
  @displaced.clear()
  @displaced_routes.clear()
  @next_to_place = 0
  @has_bystanders = false
}

pub fn Draft.undo(edit self, edit booked: Schedule, floor: Bitboard) {
  proved require @can_undo(booked)
  claim booked.is_whole() and booked.is_replan_of(old booked, floor)
  claim every index, worker in old @changed { booked.routes.get(worker) == (old @originals)[index] }
  claim every worker, cells in booked.routes {
    (old @changed).has(worker) or cells == (old booked.routes)[worker]
  }

  for worker in @changed {
    if booked.has_route(worker) { _ = booked.lift(worker) }
  }

  for index, worker in @changed {
    invariant every other, cells in booked.routes {
      @changed.has(other) or cells == (old booked.routes)[other]
    }

    invariant every done in 0..index {
      booked.routes.get(@changed[done]) == @originals[done] and not is_lifted(@originals[done])
    }

    booked.book(worker, @originals[index], floor)
  }

  @next_to_place = @displaced.size
  @keep()
}
