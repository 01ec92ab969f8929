// Finds a way off a cell: a file of workers who leave no gap behind them, and a cell at its end for
// them to move up to. With free floor next to it, the worker who was asked is the whole file.
part of planner

// Looking past this many workers is charged as one search.
const workers_per_search = 32

// With no room, it gives the cells of all who are shut in together.
type Look = found(WayOff) | no_room(List<Cell>) | out_of_searches

// The cells run from the far end back to the worker's own.
data WayOff { cells: List<Cell>, trouble: Trouble }

// What's wrong with a way, from the worst to the least.
data Trouble {
  // The ticks until every job that's on it is over.
  wait: Int = 0,
  trespasses: Bool = false,
  meets_senior: Bool = false,
  steps: Size = 0,
}

Trouble is Ordered

// These choose between the last steps of ways that are as much trouble, in this order.
data Drawbacks {
  is_occupied: Bool,
  // This is higher the sooner anyone is booked to be there.
  demand: Int,
  is_off_course: Bool,
  is_narrow: Bool,
  luck: u64,
}

Drawbacks is Ordered

data FileStep { from: Cell, to: Cell, trouble: Trouble, drawbacks: Drawbacks }

fn is_better(a: FileStep, b: FileStep) -> Bool {
  (a.trouble, a.drawbacks) < (b.trouble, b.drawbacks)
}

fn Planner.way_off(edit self, asked: Size, ticket: Size) -> Look {
  start = @position(asked)
  var came_from = Map<Cell, Cell>(), steps = Heap<FileStep>(), at = start, trouble = Trouble {}
  while @blocker_on(at) is some(mover) {
    if came_from.size % workers_per_search == 0 and not @take_search() { return :out_of_searches }
    for to in at.neighbors() {
      if not @atlas.floor.has(to) or @ticks_left_at(to) == for_good { continue }
      if to == start or came_from.has(to) { continue }
      further = Trouble {
        wait: max(trouble.wait, @ticks_left_at(to)),
        trespasses: trouble.trespasses or @judge_step(mover, at, to)?.trespass is not none,
        meets_senior: trouble.meets_senior or not @may_take(asked, ticket, to),
        steps: trouble.steps + 1,
      }

      drawbacks = @drawbacks(mover, to)
      steps.push(FileStep { from: at, to, trouble: further, drawbacks }, is_better)
    }

    while steps.peek() is some(step) and came_from.has(step.to) { steps.pop(is_better) }
    best = steps.pop(is_better) else return :no_room(came_from.keys() + [start])
    came_from[best.to] = best.from
    (at, trouble) = (best.to, best.trouble)
  }

  var cells: List<Cell> = [at]
  while came_from.get(cells[cells.size - 1]) is some(from) { cells.push(from) }
  :found(WayOff { cells, trouble })
}

// Returns the worker on a cell, if stopping whoever has that in the next tick wouldn't free it.
// Such a worker is standing still, or going round a full ring, which would stop as a whole.
fn Planner.blocker_on(self, at: Cell) -> Size? {
  leader = try @schedule.holder(0, at)
  var worker = try @follower_of(leader)
  while worker != leader { worker = try @follower_of(worker) }
  leader
}

// Returns whoever has a worker's cell in the next tick, which may be the worker itself.
fn Planner.follower_of(self, worker: Size) -> Size? {
  at = @position(worker)
  if @schedule.routes[worker][1] == at { worker } else { @schedule.holder(1, at) }
}

// Returns none unless the step is over the end of a passage.
fn Planner.judge_step(edit self, worker: Size, from: Cell, to: Cell) -> Plan? {
  if @is_way_in(from, to) or @is_way_in(to, from) {
    @judge(worker, one_step(from, to))
  } else {
    none
  }
}

// Whether whoever has a cell in the next tick has to give it up. A request ranks as a wait that
// began when it was made, but free floor next to its worker is taken whoever was coming.
fn Planner.may_take(self, asked: Size, ticket: Size, cell: Cell) -> Bool {
  other = @schedule.holder(1, cell) else return true
  if @must_keep_going(other) { return false }
  is_free_beside = @is_empty_floor(cell) and cell.neighbors().has(@position(asked))
  is_senior = @agents[other].rank is some(rank) and rank.waiting_since < ticket
  is_free_beside or not is_senior or @may_move(asked, other)
}

// Whether a worker is stepping off, or one who's following close behind it is.
fn Planner.must_keep_going(self, leader: Size) -> Bool {
  var worker = leader
  while not @is_stepping_off(worker) {
    worker = @follower_of(worker) else return false
    if worker == leader { return false }
  }

  true
}

fn Planner.drawbacks(edit self, mover: Size, to: Cell) -> Drawbacks {
  Drawbacks {
    is_occupied: @schedule.reserved.has(0, to),
    demand: -@schedule.reserved.ticks_taken(to).trailing_zeros(),
    is_off_course: not @wants_step(mover, @position(mover), to),
    is_narrow: not @is_in_open(to),
    luck: @rng.next(),
  }
}
