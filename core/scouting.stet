// Tries for a better way for a walker, by having a field measured that keeps off jobs. The walker
// carries on meanwhile, and only changes course if that field's way is no worse than its own.
part of planner

// The fewest ticks between one walker's tries at finding a better way.
const scouting_period = 2 * refresh_period

// A way that has jobs on it too is only worth taking if it will be free this many ticks sooner.
const least_saving = horizon

// A second try has the cells that it keeps off.
type Verdict = change_course | try_again(List<Cell>) | give_up

fn Planner.is_worth_scouting(
  self,
  worker: Size,
  goal: Goal,
  holdup: Holdup,
  hindrance: Hindrance?,
) -> Bool {
  if holdup.scouting.scout is not none or holdup.scouting.next_try > @now { return false }
  if holdup.is_only_place_taken() { return @is_field_outworn(worker, goal) }
  if holdup.has_no_way_round() { return holdup.scouting.tried_edition != @atlas.free_edition }
  hindrance == :lasting or @should_turn_back(holdup) or @is_field_outworn(worker, goal)
}

// A field has no distances where it kept off a job, though that may since have ended. A route
// may then leave the field, or a search take a short cut that the field says is a wrong turn.
fn Planner.is_field_outworn(self, worker: Size, goal: Goal) -> Bool {
  avoided = @atlas.avoided_by(goal)
  if avoided.is_empty() or not @atlas.is_measured(goal, @position(worker)) { return false }
  not @schedule.routes[worker].all(at => @atlas.field_to(goal).covers(at))
    or (@is_floundering(worker) and avoided.any(at => @atlas.free.has(at)))
}

// One that's nearly there doesn't turn back, since another may be counting on what it gave up.
fn Planner.should_turn_back(self, holdup: Holdup) -> Bool {
  holdup.way is some(way)
    and way.length() > horizon
    and holdup.scouting.shunned.any(at => @atlas.free.has(at))
}

// A job at the worker's own place is no reason to wait anywhere else.
fn Planner.begin_scouting(edit self, worker: Size, edit holdup: Holdup) {
  barred = @barred_places(worker, holdup.site)
  kept = holdup.kept_place()
  goal = @atlas.acquire(holdup.site, (@worked_cells() + barred).filter(at => at != kept))
  is_way_free = holdup.obstacle is none or holdup.is_only_place_taken()
  purpose: Purpose = if is_way_free { :renewal } else { :way_round }
  holdup.scouting.scout = Scout { goal, purpose, wall_changes: @atlas.change_count }
  holdup.scouting.tried_edition = if barred.is_empty() { @atlas.free_edition } else { none }
}

fn Planner.barred_places(self, worker: Size, site: Site) -> List<Cell> {
  site.places().filter(at => @atlas.free.has(at) and @must_defer(worker, at))
}

fn Planner.has_scouted(self, worker: Size, holdup: Holdup) -> Bool {
  holdup.scouting.scout is some(scout)
    and @atlas.is_measured(scout.goal, @position(worker))
    and @atlas.knows_of(scout.goal, scout.wall_changes)
}

// Acts on what a scout has found, and returns whether the worker changes course.
fn Planner.hear_scout(edit self, worker: Size, goal: Goal, edit holdup: Holdup) -> Bool {
  scout = holdup.scouting.scout.take() else panic("it has scouted")
  found = @trace_way(scout.goal, @position(worker))
  match @verdict_on(found, scout.purpose, worker, goal, holdup) {
    :change_course => {
      @change_course(worker, scout, found, edit holdup)
      return true
    }
    :try_again(avoided) => {
      @atlas.release(scout.goal)
      second = @atlas.acquire(holdup.site, avoided)
      holdup.scouting.scout = Scout { ..scout, goal: second, purpose: :second_try }
    }
    :give_up => {
      @atlas.release(scout.goal)
      holdup.rule_out_way_round()
      holdup.scouting.next_try = @now + scouting_period
    }
  }

  false
}

// With no way round every job, a second try looks for one that will be free well before the
// worker's own. A worker that has no way of its own takes whatever that finds.
fn Planner.verdict_on(
  self,
  found: Way?,
  purpose: Purpose,
  worker: Size,
  goal: Goal,
  holdup: Holdup,
) -> Verdict {
  is_on_field = @atlas.field_to(goal).covers(@position(worker))
  own = (if is_on_field { holdup.way } else { none }) else {
    if found is none and purpose is not :second_try { return :try_again([]) }
    return :change_course
  }

  if found is some(way) and @is_worth_taking(way, own, purpose) { return :change_course }
  if purpose is :second_try { return :give_up }
  site = holdup.site
  longest_wait = @wait_on(own.cells[Int(not site.is_beside)..]) - least_saving
  if longest_wait <= 0 { return :give_up }
  avoided = @worked_cells(longest_wait) + @barred_places(worker, site)
  :try_again(avoided.filter(cell => site.is_beside or cell != site.cell))
}

// A renewal's way may be longer, so long as it's free up to its end.
fn Planner.is_worth_taking(self, way: Way, own: Way, purpose: Purpose) -> Bool {
  @is_no_worse(way, own) or (purpose is :renewal and @wait_on(way.cells[1..]) == 0)
}

fn Planner.change_course(
  edit self,
  worker: Size,
  scout: Scout,
  take way: Way?,
  edit holdup: Holdup,
) {
  diversion = @diversion_to(way, scout.purpose, worker, holdup)
  if scout.purpose is :renewal { holdup.scouting.next_try = @now + scouting_period }
  holdup.scouting.shunned.retain(cell => @atlas.is_worked(cell))
  holdup.change_way(way, diversion)
  @atlas.release(@agents[worker].change_field(scout.goal))
}

fn Planner.diversion_to(
  self,
  way: Way?,
  purpose: Purpose,
  worker: Size,
  holdup: Holdup,
) -> Diversion {
  // One that has had no way at all has waited long enough.
  if purpose is :second_try or holdup.has_no_way_round() { return :final }

  // One that goes to a side near by keeps its turn.
  if holdup.is_place_taken() and way is some(new) and new.length() <= horizon { return :final }
  if purpose is :way_round or @should_turn_back(holdup) { return :counted }

  // Renewals drop a right of way too, so they can't go uncounted for one that's getting nowhere.
  if @has_waited(worker, floundering_after) { :counted } else { :uncounted }
}
