// What to do when a push fails because those in the way have nowhere to go.
part of planner

// An errand is dropped after this many ticks without headway, and given again if it's still needed.
const errand_patience = 2 * horizon

// If letting workers out of dead ends has failed this often, the pusher tries other things.
const dead_end_attempts = 3

// Someone who is cornered can't give way, so after a jam the pusher may have to. Returns whether it
// does.
fn Planner.give_way(edit self, pusher: Size, goal: Goal, jam: Jam, has_met_senior: Bool) -> Bool {
  is_early = @rank_of(pusher).failures < dead_end_attempts
  if is_early and @mouth_of_dead_end(@position(jam.trapped), @position(pusher)) is some(mouth) {
    // There may be no room to pass at the mouth, so later attempts send the worker farther.
    farther = if @rank_of(pusher).failures > 0 { @place_behind(mouth, goal) } else { none }
    @let_go_first(jam.trapped, @rank_of(pusher), farther else mouth)
    return true
  }

  // If even one step jams, with nobody to wait for, then the space ahead is full.
  if has_met_senior or @agents[pusher].stride() > 1 { return false }
  refuge = @place_behind(@position(pusher), goal) else return false
  @let_go_first(jam.first, @rank_of(pusher), refuge)
  true
}

// Lends a worker a rank just above a pusher's. If it has nowhere to go, it's sent to the refuge.
fn Planner.let_go_first(edit self, worker: Size, rank: Rank, refuge: Cell) {
  if @heading(worker, @position(worker)) is none and not @is_errand_behind_scouts(worker) {
    errand = Errand { refuge: @atlas.acquire(Site(refuge), @worked_cells()) }
    @end_errand(worker)
    @agents[worker].errand = errand
  }

  @agents[worker].rank = rank.lent(@take_ticket())
  @agents[worker].due = @now
}

// With scouts in the queue, a field can take so long that an errand would always be replaced first.
fn Planner.is_errand_behind_scouts(self, worker: Size) -> Bool {
  @do_walkers_look_for_jobs()
    and @agents[worker].errand is some(errand)
    and @atlas.edition(errand.refuge) == 0
}

fn Planner.follow_errand(edit self, worker: Size, from: Cell, to: Cell) {
  refuge = @agents[worker].errand?.refuge else return
  gain = @gain_toward(refuge, from, to)
  if edit @agents[worker].errand is some(errand)
      and (to == refuge.cell or errand.progress.record(gain, errand_patience)) {
    @end_errand(worker)
  }
}

fn Planner.end_errand(edit self, worker: Size) {
  errand = @agents[worker].errand.take() else return
  @atlas.release(errand.refuge)
  @agents[worker].rank = none
}

fn Planner.rank_of(self, pusher: Size) -> Rank {
  @agents[pusher].rank else panic("a pusher has a rank")
}

// Returns the junction where a dead end begins, if the cell is in one. It doesn't count if the
// pusher is deeper in, since then it's the pusher who has to come out first.
fn Planner.mouth_of_dead_end(edit self, at: Cell, pusher_at: Cell) -> Cell? {
  if @exit_count(at) > 2 { return none }
  var is_dead_end = @exit_count(at) == 1, mouth: Cell? = none
  for next in at.neighbors() {
    if not @atlas.free.has(next) { continue }
    end = try @end_of_corridor(at, next)
    if @exit_count(end) == 1 { is_dead_end = not @trail.has(pusher_at) } else { mouth = end }
  }

  if is_dead_end { mouth } else { none }
}

// Picks a place that's up to three junctions farther from the goal. It's random so that, where one
// way of making room doesn't work, the next attempt is another.
fn Planner.place_behind(edit self, origin: Cell, goal: Goal) -> Cell? {
  var at = origin
  for _ in 0..=@rng.below(3) {
    ways = at.neighbors().filter(next => {
      @atlas.free.has(next) and @atlas.field_to(goal).gain(at, next) != 1
    })

    way = @rng.choice(ways) else break
    at = try @end_of_corridor(at, way)
  }

  at
}
