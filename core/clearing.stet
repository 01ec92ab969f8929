// Clears a dead end for a worker who's being kept out of it. Cornered workers go first, so without
// this, those who are given one trip after another in there would never come out.
//
// It goes by the order of trips, since ranks are lent and lost in just these jams.
part of planner

// A clearing that hasn't worked in this many walks along its pocket, and this many horizons, is
// given up. Its waiter then lets the others work for as long again, since it may never get in.
const clearing_walks = 4

// While it lasts, later trips to the pocket are on hold. Those who have to leave borrow the rank.
data Clearing { pocket: Pocket, refuge: Goal, rank: Rank, deadline: Int }

// A pusher lets a cornered worker go first once. If it jams there again, it's being kept out.
fn Planner.clear_if_kept_out(edit self, pusher: Size, jam: Jam, has_given_way: Bool) {
  goal = @agents[pusher].goal else return
  is_first_time = has_given_way and @agents[pusher].clears_from is none
  if not is_first_time and not @agents[pusher].may_clear(@now) { return }
  found = @pocket_around(@position(jam.trapped), goal.cell)
  if is_first_time {
    // In a very deep dead end, giving way leaves too little of the allowance to look.
    if found is not none or @searches_left == 0 { @agents[pusher].clears_from = @now }
  } else if take found is some(pocket) {
    @begin_clearing(@earliest_kept_out(pocket, pusher), pocket, @rank_of(pusher))
  }
}

// Only the front of a file jams, and one that's behind it may have been kept out for longer.
fn Planner.earliest_kept_out(self, pocket: Pocket, pusher: Size) -> Size {
  var earliest = pusher
  for worker, agent in @agents {
    if agent.trip >= @agents[earliest].trip or not agent.may_clear(@now) { continue }
    if agent.goal is some(goal) and pocket.cells.has(goal.cell) { earliest = worker }
  }

  earliest
}

// Where pockets overlap, only the earliest trip has a clearing.
fn Planner.begin_clearing(edit self, waiter: Size, take pocket: Pocket, rank: Rank) {
  trip = @agents[waiter].trip
  rivals = Set.of(pocket.cells.filter_map(at => @cleared_for.get(at)))
  if rivals.any(rival => rival < trip) { return }
  for rival in rivals { @end_clearing(rival) }

  // One that's making for another side of its job's target may have a clearing elsewhere.
  @end_clearing(trip)
  for at in pocket.cells { @cleared_for[at] = trip }

  ticks = clearing_walks * (pocket.cells.size + horizon)
  @agents[waiter].clears_from = @now + 2 * ticks
  refuge = @atlas.acquire(Site(pocket.refuge))
  @clearings[trip] = Clearing { pocket, refuge, rank, deadline: @now + ticks }
}

fn Planner.end_clearing(edit self, trip: Size) {
  clearing = @clearings.swap_remove(trip) else return
  for at in clearing.pocket.cells { _ = @cleared_for.swap_remove(at) }
  @atlas.release(clearing.refuge)
}

// Brings the clearings and the holds up to date, before a tick's routes are planned.
fn Planner.update_clearings(edit self) {
  for worker in 0..@agents.size {
    if @agents[worker].held_for is some(trip) and not @is_still_held(worker, trip) {
      @end_hold(worker)
    }

    if @clearings.is_empty() or @agents[worker].held_for is not none { continue }
    if @has_clearing_failed(worker) { @end_clearing(@agents[worker].trip) }
    goal = @agents[worker].goal else continue
    if @cleared_for.get(goal.cell) is some(trip) and trip < @agents[worker].trip {
      @hold_if_in_way(worker, trip)
    }
  }
}

// One that's between trips stays on hold.
fn Planner.is_still_held(self, worker: Size, trip: Size) -> Bool {
  goal = @agents[worker].goal else return @clearings.has(trip)
  @cleared_for.get(goal.cell) == trip
}

fn Planner.has_clearing_failed(self, waiter: Size) -> Bool {
  clearing = @clearings.get(@agents[waiter].trip) else return false
  goal = @agents[waiter].goal else panic("a clearing ends with its trip")
  at = @position(waiter)
  is_walled_off = @atlas.is_measured(goal, at) and not @atlas.field_to(goal).covers(at)
  is_walled_off or clearing.deadline <= @now
}

// A worker who's far off carries on until it's about to go in.
fn Planner.hold_if_in_way(edit self, worker: Size, trip: Size) {
  clearing = @clearings.get(trip) else panic("cells are only kept for a clearing")
  cells = @schedule.routes[worker]
  steps = cells[..=refresh_period].find_where(at => clearing.pocket.way.has(at)) else return

  // It doesn't stop in a corridor if there's a room to wait in first.
  if not @is_in_open(cells[0]) and cells[..steps].any(at => @is_in_open(at)) { return }

  @agents[worker].held_for = trip
  @agents[worker].clears_from = @now
  @agents[worker].due = @now
  (rank, refuge) = (clearing.rank, clearing.pocket.refuge)
  if clearing.pocket.cells.has(cells[0]) { @let_go_first(worker, rank, refuge) }
}

fn Planner.end_hold(edit self, worker: Size) {
  @end_errand(worker)
  @agents[worker].held_for = none
  @agents[worker].due = @now
}
