// Pushing: a worker that's held up takes its way through others, who are routed out of it.
part of planner

// An idle worker walks this far to keep out of everyone's way. Beyond that it nudges a neighbor
// instead, or it might back all the way down a corridor whose mouth is crowded.
const longest_sidestep = 6

// A pusher has to have failed this often before it makes anyone trespass at a corridor.
const gentle_attempts = 6

type Push =
  // The worker has a better route, and everyone that it moved has a safe one.
  | done
  | no_better
  | out_of_searches
  | jammed(Jam)

// Of the workers that a push moved: the first that was hemmed in, and the one that had no way out.
data Jam { first: Size, trapped: Size }

// Looks for a route that's delayed less than the worker's present one, and if there's none, decides
// what to try next.
fn Planner.push(edit self, pusher: Size, goal: Goal, delay: Int) {
  proved require @schedule.is_whole()
  claim @schedule.is_whole() and @schedule.is_replan_of(old @schedule, @atlas.floor)

  if @is_standing_by(pusher) { return }
  outcome = @draft_push(pusher, goal, delay)
  has_met_senior = @draft.has_bystanders
  if outcome is :done { @draft.keep() } else { @draft.undo(edit @schedule, @atlas.floor) }

  has_given_way = outcome is :jammed(jam) and @give_way(pusher, goal, jam, has_met_senior)
  if outcome is :jammed(jam) { @clear_if_kept_out(pusher, jam, has_given_way) }
  should_retry = outcome is :out_of_searches | :jammed(_) and not has_given_way

  // Giving way always counts, or a worker could go on lending its rank for ever.
  is_excused = (has_met_senior or @is_standing_by(pusher)) and not has_given_way
  edit state = @agents[pusher]
  if outcome is :done {
    state.due = @now + min(state.stride(), refresh_period)
  } else if not is_excused {
    state.rank = state.rank?.after_failure()
  }

  state.jams = if should_retry { state.jams + 1 } else { 0 }
  if should_retry { state.due = @now + 1 }
}

fn Planner.draft_push(edit self, pusher: Size, goal: Goal, delay: Int) -> Push {
  proved require @schedule.is_whole()
  claim @schedule.is_replan_of(old @schedule, @atlas.floor)
  claim if result is :done { @schedule.is_whole() } else { @draft.can_undo(@schedule) }

  booked = @schedule.routes[pusher]
  origin = @draft.lift(edit @schedule, pusher)
  wanted = @wanted_plan(pusher, booked, goal) else return :out_of_searches
  if wanted.entered.is_empty() and wanted.closed is not none {
    // One that's booked to go another way isn't coming to this corridor.
    if @agents[pusher].last_entry is none { @set_queue(pusher, wanted.closed) }
    if @is_in_open(origin) { return :no_better }
  }

  if wanted.trespass is not none or @delay_of(wanted.cells, goal) >= delay { return :no_better }
  @draft.impose(edit @schedule, pusher, wanted.cells, @atlas.floor)

  var plans: List<(Size, Plan)> = [(pusher, wanted)]
  var first_hemmed_in: Size? = none
  while @draft.next_displaced() is some((worker, start)) {
    invariant Reach.spread.calls.size <= old @searches_left - @searches_left
    invariant @atlas.floor == old @atlas.floor
    invariant @draft.accounts_for(@schedule, none)
    invariant @schedule.is_replan_of(old @schedule, @atlas.floor)

    if @polite_plan(worker, start, pusher) is some(found)
        and found.trespass is none
        and not @is_long_sidestep(worker, found.cells) {
      @schedule.book(worker, found.cells, @atlas.floor)
      plans.push((worker, found))
      continue
    }

    // One that's hemmed in pushes in turn, with the pusher's rank, but only to get clear.
    first = first_hemmed_in else worker
    first_hemmed_in = first
    escape = @escape_plan(pusher, worker, start) else {
      return if @searches_left == 0 {
        :out_of_searches
      } else {
        :jammed(Jam { first, trapped: worker })
      }
    }

    @draft.impose(edit @schedule, worker, escape.cells, @atlas.floor)
    plans.push((worker, escape))

    // Behind a queue, getting clear often means stopping, and it may be in another corridor.
    if wanted.closed is not none { @agents[worker].due = @now + 1 }
  }

  for (worker, plan) in plans {
    // One that's moved too far aside to see its entrance is still waiting for it.
    is_waiting = worker != pusher and @is_standing_by(worker)
    waited_for = if is_waiting { @agents[worker].queue?.entrance } else { none }
    @announce(worker, Plan { ..plan, closed: plan.closed else waited_for })
  }

  :done
}

// Finds the pusher's own route. One that has to get through a passage to reach a queue only pushes
// as far as the queue.
fn Planner.wanted_plan(edit self, pusher: Size, booked: Route, goal: Goal) -> Plan? {
  stride = @agents[pusher].stride()
  whole = try @pushed_plan(pusher, booked, goal, stride)
  entrance = whole.closed else return whole
  if whole.entered.is_empty() and @is_in_open(booked[0]) { return whole }
  steps = @steps_to_queue(goal, booked[0], entrance).clamp(1, stride)
  Plan { ..try @pushed_plan(pusher, booked, goal, steps), closed: entrance }
}

// A push keeps to the corridors that the worker has booked, if it goes that far.
fn Planner.pushed_plan(edit self, pusher: Size, booked: Route, goal: Goal, stride: Tick) -> Plan? {
  promised = @promised_steps(pusher, booked)
  limits = Limits { first_steps: booked[1..=if promised <= stride { promised } else { 0 }] }
  @judge(pusher, try @forced_route(pusher, booked[0], goal, stride, limits))
}

fn Planner.escape_plan(edit self, pusher: Size, worker: Size, start: Cell) -> Plan? {
  first = @judge(worker, try @forced_route(pusher, start, none), pusher)
  Trespass { cell, steps_out } = first.trespass else return first
  if @rank_of(pusher).failures >= gentle_attempts { return first }
  limits = Limits { first_steps: first.cells[1..=steps_out], barred: [cell] }
  second =
    @forced_route(pusher, start, none, limits: limits).map(cells => @judge(worker, cells, pusher))
  if second is some(plan) and plan.trespass is none { return plan }

  // With no floor to make way on, one that has just come out of a corridor steps back in.
  if steps_out > 0 { first } else { none }
}

fn Planner.is_long_sidestep(self, worker: Size, cells: Route) -> Bool {
  @agents[worker].active_goal() is none and step_count(cells) > longest_sidestep
}

// A worker that's queuing, or has no way to its goal, steps aside however long it has waited.
fn Planner.may_move(self, pusher: Size, other: Size) -> Bool {
  if @is_stepping_off(other) { return false }
  @agents[pusher].outranks(@agents[other])
    or @is_standing_by(other)
    or @heading(other, @position(other)) is none
}

// Finds a route that only runs into workers whom the pusher may move. The boards don't say whose a
// reservation is, so each of the others is pinned when a route runs into it, for the next search.
fn Planner.forced_route(
  edit self,
  pusher: Size,
  start: Cell,
  heading: Goal?,
  stride: Tick = horizon,
  limits: Limits = Limits {},
) -> Route? {
  visit = if stride == horizon { heading?.cell } else { none }
  while @take_search()
      and @atlas.search_without(
        limits.barred,
        free => @reach.spread(free, @draft.pinned, start, visit, limits.first_steps),
      ) {
    end = @end_toward(heading, stride) else @end_toward_room()
    found = @reach.trace_shunning(end, @draft.pinned, @schedule.reserved)
    var is_allowed = true
    @schedule.list_conflicts(found, edit @conflicts)
    for Conflict { worker, tick: _ } in @conflicts {
      if @may_move(pusher, worker) { continue }
      is_allowed = false
      @draft.pin_bystander(@schedule, worker)
    }

    if is_allowed { return found }
  }

  none
}

// Picks the first place to stop on the way to the nearest cell that nobody is keeping. Whoever is
// there does the same, so in a crush a chain of workers each moves up by one.
fn Planner.end_toward_room(edit self) -> Cell {
  room = @reach.soonest_vacant_end(@schedule.reserved, @rng.next()) else return @nearest_end()
  way = @reach.trace_shunning(room, @draft.pinned, @schedule.reserved)
  way.first_where(at => @reach.has(horizon, at)) else panic("the room itself is an end")
}
