const plenty = Work { searches: 512, cells: 200_000 }

// Makes two rooms of 3 by 3, with a passage between them and a dead end to the east.
fn two_rooms(length: Size) -> Planner {
  var planner = Planner(length + 10, 3)
  for x in 0..length + 10 {
    if x < 3 or length + 3 <= x < length + 6 { continue }
    for y in [0, 2] { planner.set_wall(Cell(x, y), true) }
  }

  planner
}

fn Planner.tick(edit self) {
  _ = @plan(plenty)
  @start_jobs(may_cut: true)
  _ = @work()
  _ = @advance(100)
}

test "workers queue at a passage of 5 cells, and not at one of 4" {
  length = each(4, 5)
  var planner = two_rooms(length), has_queued = false
  (west, east) = (Cell(0, 1), Cell(length + 5, 1))
  for (from, to) in [(west, east), (east, west)] { planner.set_goal(planner.add(from), to) }
  for _ in 0..40 {
    planner.tick()
    has_queued = has_queued or not planner.signals.queue_sizes.is_empty()
  }

  expect has_queued == (length == 5) and planner.position(0) == east
}

test "a worker is backed up after 24 ticks in the queue for another corridor" {
  var planner = two_rooms(5)
  worker = planner.add(Cell(4, 1))
  planner.set_queue(worker, Cell(11, 1))
  for ticks in 1..30 {
    _ = planner.agents[worker].record(0, 100)
    expect planner.is_backed_up(worker, [Cell(3, 1), Cell(7, 1)]) == (ticks >= 24)
    expect not planner.is_backed_up(worker, [Cell(11, 1), Cell(14, 1)])
  }
}

test "queues hold just the workers who are waiting, and no field outlives its users" (seed: u32) {
  var rng = random.new(seed), planner = two_rooms(6)
  cells = List
    .filled_by(16 * 3, index => Cell(index % 16, index / 16))
    .filter(cell => planner.atlas.floor.has(cell))
  for _ in 0..120 {
    (at, goal) = (cells[rng.below(cells.size)], cells[rng.below(cells.size)])
    if planner.schedule.holder(0, at) is some(worker) {
      match rng.below(8) {
        0 => planner.remove(worker)
        1 => planner.set_goal(worker, none)
        else => planner.set_goal(worker, goal)
      }
    } else if planner.agents.size < 10 {
      _ = planner.add(at)
    }

    planner.tick()
    var waiting = Map<Cell, Size>()
    for agent in planner.agents {
      if agent.queue is some(queue) { waiting.get_or_insert(queue.entrance, 0) += 1 }
    }

    expect planner.signals.queue_sizes == waiting
  }

  while not planner.agents.is_empty() { planner.remove(0) }
  expect planner.signals.queue_sizes.is_empty()
  for cell in cells {
    goal = planner.atlas.acquire(Site(cell))
    expect not planner.atlas.field_to(goal).covers(cell)
  }
}

test "an idle worker that's removed during an errand leaves its queue, and frees its field" {
  var planner = two_rooms(40)
  (walker, idler) = (planner.add(Cell(2, 1)), planner.add(Cell(45, 0)))
  planner.set_goal(walker, Cell(45, 2))
  planner.agents[walker].rank = Rank(planner.take_ticket())
  planner.let_go_first(idler, planner.rank_of(walker), Cell(0, 0))
  planner.agents[walker].rank = none  // The idler wouldn't queue for one who's letting it by.
  for _ in 0..10 { planner.tick() }
  expect planner.agents[idler].queue is not none
  planner.remove(idler)

  // The first worker's turn is long over, so this one would wait for anyone in the far queue.
  for _ in 0..50 { planner.tick() }
  latecomer = planner.add(Cell(2, 1))
  planner.set_goal(latecomer, Cell(45, 0))
  for _ in 0..10 { planner.tick() }
  expect planner.position(latecomer) == Cell(12, 1)
  refuge = planner.atlas.acquire(Site(Cell(0, 0)))
  expect not planner.atlas.field_to(refuge).covers(refuge.cell)
}

test "the steps of a worker with no way to its goal don't pile up" {
  var planner = two_rooms(6)
  planner.set_wall(Cell(14, 1), true)
  planner.set_goal(planner.add(Cell(4, 1)), Cell(15, 1))
  planner.set_goal(planner.add(Cell(3, 1)), Cell(11, 1))
  for _ in 0..20 { planner.tick() }
  expect planner.position(0).x() > 8 and planner.agents[0].unmeasured.is_empty()
}

test "clearings keep just their own cells, and no hold or field outlives one" (seed: u32) {
  var rng = random.new(seed), planner = two_rooms(1)
  cells = List.filled_by(7, x => Cell(4 + x, 1))
  for _ in 0..300 {
    (at, goal) = (cells[rng.below(7)], cells[3 + rng.below(4)])
    if planner.schedule.holder(0, at) is some(worker) {
      match rng.below(20) {
        0 => planner.remove(worker)
        1 => planner.set_goal(worker, cells[rng.below(7)])
        else => planner.set_goal(worker, planner.agents[worker].goal?.cell else goal)
      }
    } else if planner.agents.size < 4 {
      _ = planner.add(at)
    }

    earlier = planner.clearings.keys()
    planner.tick()
    var kept = List<(Cell, Size)>()
    for trip, clearing in planner.clearings {
      expect planner.agents.any(agent => agent.trip == trip and agent.goal is not none)
      for cell in clearing.pocket.cells { kept.push((cell, trip)) }
    }

    expect planner.cleared_for == Map.of_pairs(kept) and planner.cleared_for.size == kept.size
    for agent in planner.agents {
      if agent.held_for is some(trip) { expect trip < agent.trip and earlier.has(trip) }
    }
  }

  while not planner.agents.is_empty() { planner.remove(0) }
  expect planner.clearings.is_empty()
  for x in 0..11 {
    for y in 0..3 {
      goal = planner.atlas.acquire(Site(Cell(x, y)))
      expect not planner.atlas.field_to(goal).covers(goal.cell)
    }
  }
}

test "just the cells of jobs are out of the free floor, and no holdup outlives its trip" (
  seed: u32,
) {
  var rng = random.new(seed), planner = two_rooms(6)
  all = List.filled_by(16 * 3, index => Cell(index % 16, index / 16))
  cells = all.filter(cell => planner.atlas.floor.has(cell))
  for _ in 0..200 {
    (at, goal) = (cells[rng.below(cells.size)], cells[rng.below(cells.size)])
    if planner.schedule.holder(0, at) is some(worker) {
      match rng.below(8) {
        0 => planner.remove(worker)
        1 => planner.end_job(worker)
        else => planner.assign(worker, Site(goal, rng.chance(0.5)), Length.of(rng.below(60)))
      }
    } else if planner.agents.size < 6 {
      _ = planner.add(at)
    }

    planner.tick()
    for cell in cells {
      is_worked =
        planner.schedule.holder(0, cell) is some(worker) and planner.jobs[worker]?.stage == :working
      expect planner.atlas.free.has(cell) != is_worked
    }

    for trip, holdup in planner.holdups {
      worker = planner.agents.find_where(agent => agent.trip == trip) else panic("it's over")
      way = holdup.way else continue
      expect way.cells.last() == planner.position(worker)
      for k in 1..way.cells.size { expect way.cells[k].neighbors().has(way.cells[k - 1]) }
    }
  }

  while not planner.agents.is_empty() { planner.remove(0) }
  expect planner.atlas.field_count() == 0 and planner.signals.queue_sizes.is_empty()
}

// A job beside a cell may be done in either of two dead ends, so its worker may have both cleared.
test "whatever is cleared for whom, just the cells of the clearings are kept" (
  steps: List<(Bool, Bool)>,
) {
  var planner = Planner(7, 1)
  for x in [2, 4] { planner.set_goal(planner.add(Cell(x, 0)), Cell(3, 0)) }
  for (is_second, is_east) in steps {
    cells = Set.of([Cell(if is_east { 6 } else { 0 }, 0)])
    pocket = Pocket { cells, way: cells, refuge: Cell(1, 0) }
    planner.begin_clearing(Size(Int(is_second)), pocket, Rank(0))
    expect planner.cleared_for.all(
      (at, trip) => planner.clearings.get(trip)?.pocket.cells.has(at) == true
    )
  }

  while not planner.agents.is_empty() { planner.remove(0) }
  expect planner.cleared_for.is_empty() and planner.atlas.field_count() == 0
}
