// The second half of a tick: everyone takes a step, which counts towards being stuck or not.
part of planner

// Brings each worker's progress up to date with its field, before its next step is counted.
fn Planner.take_in_measurements(edit self) {
  for worker, edit agent in @agents {
    goal = agent.goal else continue
    if agent.edition == @atlas.edition(goal) and agent.unmeasured.is_empty() { continue }
    at = @schedule.routes[worker][0]
    if not @atlas.is_measured(goal, at) { continue }
    agent.catch_up(@atlas.field_to(goal))
    agent.progress.measure(@atlas.field_to(goal).steps_from(at) else continue)
    agent.edition = @atlas.edition(goal)
  }
}

// Moves everyone by one tick, and returns those who have just arrived or become stuck.
pub fn Planner.advance(edit self, patience: Patience) -> List<(Size, News)> {
  proved require @is_safe()
  claim @is_safe() and @schedule.routes.size == old @schedule.routes.size
  claim every worker, cells in @schedule.routes {
    follows_on(cells, (old @schedule.routes)[worker])
  }

  claim every entry in result { entry.1 is :arrived | :stuck }

  // The stuck counter is fed the ground that each worker gains, and its reports are passed on.
  claim every worker in 0..min(@agents.size, old @agents.size) {
    every step: (Size, Size) {
      if (old self).is_stepping(worker, step) {
        is_recorded(
          (old @agents)[worker],
          @agents[worker],
          step.0 - step.1,
          patience,
          result.has((worker, :stuck)),
        )
      }
    }
  }

  @read_gains()
  news = @record_steps(patience)
  @schedule.advance()
  @now += 1
  news
}

// Whether a worker is on its way, and its field has it going from one distance to another in this
// tick.
spec fn Planner.is_stepping(self, worker: Size, step: (Size, Size)) -> Bool {
  opaque
  worker < min(@agents.size, @schedule.routes.size)
    and @is_under_way(worker)
    and @agents[worker].goal is some(goal)
    and @atlas.reading(goal, @schedule.routes[worker][0]) == step.0 % modulus
    and @atlas.reading(goal, @schedule.routes[worker][1]) == step.1 % modulus
    and (step.0 - step.1).abs() <= 1
}

spec fn Planner.is_under_way(self, worker: Size) -> Bool {
  worker < min(@agents.size, @schedule.routes.size)
    and @agents[worker].goal is some(goal)
    and goal.cell != @schedule.routes[worker][1]
}

// The fields are read in loops of their own, where their waits for memory can overlap.
fn Planner.read_gains(edit self) {
  claim @gains.size == @agents.size
  claim every worker in 0..@agents.size {
    every step: (Size, Size) {
      if (old self).is_stepping(worker, step) {
        @gains[worker] is some(gain) and gain == step.0 - step.1
      }
    }
  }

  @gains.clear()
  for worker, agent in @agents {
    if agent.goal is some(goal) { @atlas.field_to(goal).prefetch(@schedule.routes[worker][1]) }
  }

  for worker, agent in @agents {
    invariant @gains.size == worker
    invariant every done in 0..worker {
      every step: (Size, Size) {
        if (old self).is_stepping(done, step) {
          @gains[done] is some(gain) and gain == step.0 - step.1
        }
      }
    }

    (from, to) = (@position(worker), @schedule.routes[worker][1])
    @gains.push(
      if agent.goal is some(goal) and from != to {
        @atlas.field_to(goal).gain(from, to).map(gain => i8(gain))
      } else {
        0
      }
    )
  }
}

fn Planner.record_steps(edit self, patience: Patience) -> List<(Size, News)> {
  claim @agents.size == old @agents.size and every entry in result { entry.1 is :arrived | :stuck }
  claim every worker in 0..@agents.size {
    if (old self).is_under_way(worker) and @gains.get(worker) is some(some(gain)) {
      is_recorded(
        (old @agents)[worker],
        @agents[worker],
        gain,
        patience,
        result.has((worker, :stuck)),
      )
    }
  }

  var news = List<(Size, News)>()
  for worker in 0..@agents.size {
    invariant @agents.size == old @agents.size and every entry in news { entry.0 < worker }
    invariant every later in worker..@agents.size { @agents[later] == (old @agents)[later] }

    if @record_step(worker, patience) is some(event) { news.push((worker, event)) }
  }

  news
}

spec fn is_recorded(
  before: Agent,
  after: Agent,
  gain: Int,
  patience: Patience,
  is_reported: Bool,
) -> Bool {
  after.progress.follows(before.progress, gain, patience)
    and is_reported == (after.progress.is_stuck and not before.progress.is_stuck)
}

inline fn Planner.record_step(edit self, worker: Size, patience: Patience) -> News? {
  claim @has_other_agents_of(old self, worker) and result != :started and result != :finished
  claim if (old self).is_under_way(worker) and @gains.get(worker) is some(some(gain)) {
    is_recorded((old @agents)[worker], @agents[worker], gain, patience, result == :stuck)
  }

  (from, to) = (@position(worker), @schedule.routes[worker][1])
  if @agents[worker].errand is not none { @follow_errand(worker, from, to) }
  goal = try @agents[worker].goal
  if to == goal.cell and @jobs[worker] is none {
    @set_goal(worker, none)
    return :arrived
  }

  edit state = @agents[worker]
  if @gains[worker] is none { state.unmeasured.push((from, to)) }
  if state.record(@gains[worker] else 0, patience) { :stuck } else { none }
}

spec fn Planner.has_other_agents_of(self, before: Planner, worker: Size) -> Bool {
  @agents.size == before.agents.size
    and every other in 0..@agents.size { other == worker or @agents[other] == before.agents[other] }
}
