// Pushing: a worker that's held up takes its way through others, who are routed out of it.
part of planner

type Push =
  // The worker has a better route, and everyone that it moved has a safe one.
  | done
  // Those that it may not move leave it nothing better.
  | blocked
  // Someone that it moved had nowhere to go, or the searches ran out.
  | jammed

// Looks for a route that's delayed less than the worker's present one. Nothing changes unless it's
// done.
fn Planner.push(edit self, pusher: Size, goal: Cell, delay: Int) -> Push {
  outcome = @draft_push(pusher, goal, delay)
  if outcome is :done { @draft.keep() } else { @draft.undo(edit @schedule) }
  outcome
}

fn Planner.draft_push(edit self, pusher: Size, goal: Cell, delay: Int) -> Push {
  @draft.displace(edit @schedule, pusher)
  while @draft.next_displaced() is some((worker, start)) {
    if worker != pusher and @polite_route(worker, start) is some(found) {
      @schedule.book(worker, found)
      continue
    }

    // One that's hemmed in pushes in turn, with the first one's rank, but only to get clear.
    heading = if worker == pusher { some(goal) } else { none }
    found = @forced_route(pusher, start, heading) else return :jammed
    if worker == pusher and @delay_of(found, goal) >= delay { return :blocked }
    while @schedule.first_conflict(found) is some(conflict) {
      @draft.displace(edit @schedule, conflict.worker)
    }

    @schedule.book(worker, found)
    @draft.pin(found)
  }

  :done
}

// A worker with no way to its goal is treated as idle, however long it has waited.
fn Planner.may_move(self, pusher: Size, other: Size) -> Bool {
  @agents[pusher].outranks(@agents[other]) or @heading(other, @position(other)) is none
}

// Finds a route that only runs into workers whom the pusher may move. The boards don't say whose a
// reservation is, so each of the others is pinned when a route runs into it, for the next search.
fn Planner.forced_route(edit self, pusher: Size, start: Cell, heading: Cell?) -> Route? {
  stride = @agents[pusher].stride()
  visit = if stride == horizon { heading } else { none }
  while @take_search() and @reach.spread(@atlas.floor, @draft.pinned, start, visit) {
    end = @end_toward(heading, stride) else @end_toward_room()
    found = @reach.trace(end, @draft.pinned, @schedule.reserved)
    var is_allowed = true
    for tick in 1..=horizon {
      for obstacle in @schedule.obstacles(tick, found[tick - 1], found[tick]) {
        other = obstacle else continue
        if @may_move(pusher, other) { continue }
        is_allowed = false
        if not @draft.is_pinned(@position(other)) { @draft.pin(@schedule.route_of(other)) }
      }
    }

    if is_allowed { return found }
  }

  none
}

// Picks the first place to stop on the way to the nearest cell that nobody is keeping. Whoever is
// there does the same, so in a crush a chain of workers each moves up by one.
fn Planner.end_toward_room(edit self) -> Cell {
  kept = @schedule.reserved.at(horizon).cells.window(@reach.start)
  var vacant = @reach.ends_by(horizon)
  for row, edit cells in vacant { cells &= ~kept.row(row) }
  room = @reach.soonest_end(vacant, @rng.next()) else return @nearest_end()
  way = @reach.trace(room, @draft.pinned, @schedule.reserved)
  way.first_where(at => @reach.has(horizon, at)) else panic("the room itself is an end")
}
