// Pushing: a worker that's held up takes its way through others, who are routed out of it.
part of planner

// An idle worker walks this far to keep out of everyone's way. Beyond that it nudges a neighbor
// instead, or it might back all the way down a corridor whose mouth is crowded.
const longest_sidestep = 6

// A pusher has to have failed this often before it drives anyone into a long corridor.
const gentle_attempts = 6

type Push =
  // The worker has a better route, and everyone that it moved has a safe one.
  | done
  | no_better
  | out_of_searches
  | jammed(Jam)

// Of the workers that a push moved: the first that was hemmed in, and the one that had no way out.
data Jam { first: Size, trapped: Size }

// Looks for a route that's delayed less than the worker's present one, and if there's none, decides
// what to try next.
fn Planner.push(edit self, pusher: Size, goal: Cell, delay: Int) {
  if @agents[pusher].rank is none { @agents[pusher].rank = Rank(@take_ticket()) }
  if @agents[pusher].is_queuing { return }
  outcome = @draft_push(pusher, goal, delay)
  has_met_senior = @draft.has_bystanders
  if outcome is :done { @draft.keep() } else { @draft.undo(edit @schedule) }

  should_retry = match outcome {
    :done | :no_better => false
    :out_of_searches => true
    :jammed(jam) => not @give_way(pusher, goal, jam, has_met_senior)
  }

  edit state = @agents[pusher]
  if outcome is :done {
    state.due = @now + min(state.stride(), refresh_period)
  } else if not has_met_senior and not state.is_queuing {
    state.rank = state.rank?.after_failure()
  }

  state.jams = if should_retry { state.jams + 1 } else { 0 }
  if should_retry { state.due = @now + 1 }
}

fn Planner.draft_push(edit self, pusher: Size, goal: Cell, delay: Int) -> Push {
  origin = @draft.lift(edit @schedule, pusher)
  wanted = @forced_route(pusher, origin, goal) else return :out_of_searches
  if @delay_of(wanted, goal) >= delay { return :no_better }
  @agents[pusher].is_queuing = @closed_entrance(wanted) is not none
  if @agents[pusher].is_queuing { return :no_better }
  @draft.impose(edit @schedule, pusher, wanted)

  var first_hemmed_in: Size? = none
  while @draft.next_displaced() is some((worker, start)) {
    if @polite_route(worker, start) is some(found)
        and not @is_long_sidestep(worker, found)
        and not @is_swept_away(worker, found) {
      @schedule.book(worker, found)
      continue
    }

    // One that's hemmed in pushes in turn, with the pusher's rank, but only to get clear.
    first = first_hemmed_in else worker
    first_hemmed_in = first
    escape = @forced_route(pusher, start, none) else {
      return if @searches_left == 0 {
        :out_of_searches
      } else {
        :jammed(Jam { first, trapped: worker })
      }
    }

    if @rank_of(pusher).failures < gentle_attempts and @is_swept_away(worker, escape) {
      return :jammed(Jam { first, trapped: worker })
    }

    @draft.impose(edit @schedule, worker, escape)
  }

  :done
}

fn Planner.is_long_sidestep(self, worker: Size, cells: Route) -> Bool {
  @agents[worker].goal is none and step_count(cells) > longest_sidestep
}

// Whether a route takes a worker into a long corridor, away from where it wants to go.
fn Planner.is_swept_away(edit self, worker: Size, cells: Route) -> Bool {
  target = @heading(worker, cells[0]) else return false
  @gain_toward(target, cells[0], cells[horizon]) < 0 and @corridor_entered_by(cells) is not none
}

// A worker that's queuing, or has no way to its goal, steps aside however long it has waited.
fn Planner.may_move(self, pusher: Size, other: Size) -> Bool {
  @agents[pusher].outranks(@agents[other])
    or @agents[other].is_queuing
    or @heading(other, @position(other)) is none
}

// Finds a route that only runs into workers whom the pusher may move. The boards don't say whose a
// reservation is, so each of the others is pinned when a route runs into it, for the next search.
fn Planner.forced_route(edit self, pusher: Size, start: Cell, heading: Cell?) -> Route? {
  stride = @agents[pusher].stride()
  visit = if stride == horizon { heading } else { none }
  while @take_search() and @reach.spread(@atlas.floor, @draft.pinned, start, visit) {
    end = @end_toward(heading, stride) else @end_toward_room()
    found = @reach.trace(end, @draft.pinned, @schedule.reserved)
    var is_allowed = true
    for tick in 1..=horizon {
      for obstacle in @schedule.obstacles(tick, found[tick - 1], found[tick]) {
        other = obstacle else continue
        if @may_move(pusher, other) { continue }
        is_allowed = false
        @draft.pin_bystander(@schedule, other)
      }
    }

    if is_allowed { return found }
  }

  none
}

// Picks the first place to stop on the way to the nearest cell that nobody is keeping. Whoever is
// there does the same, so in a crush a chain of workers each moves up by one.
fn Planner.end_toward_room(edit self) -> Cell {
  kept = @schedule.reserved.at(horizon).cells.window(@reach.start)
  var vacant = @reach.ends_by(horizon)
  for row, edit cells in vacant { cells &= ~kept.row(row) }
  room = @reach.soonest_end(vacant, @rng.next()) else return @nearest_end()
  way = @reach.trace(room, @draft.pinned, @schedule.reserved)
  way.first_where(at => @reach.has(horizon, at)) else panic("the room itself is an end")
}
