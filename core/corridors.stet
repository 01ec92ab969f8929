// What a search can't see, because a corridor may be far longer than the horizon.
part of planner

// Following a corridor this far is charged as one search, which takes about as long.
const steps_per_search = 256

// In a shorter corridor, routes meet in the boards early enough to sort themselves out.
const shortest_signaled = 16

// A queue keeps this many steps back from an entrance, to leave room for those coming out.
const queue_gap = 3

// Returns the entrance where a worker has to queue, if its route ends in a corridor that it may not
// enter yet.
fn Planner.closed_entrance(edit self, cells: Route) -> Cell? {
  corridor = try @corridor_entered_by(cells)
  if @signals.admit(corridor, @now) { none } else { corridor.entrance }
}

// Returns the long corridor that a route goes into and ends in, if there is one. It only counts if
// the worker and the mouth are in the open, since a queue in another corridor would block that one.
fn Planner.corridor_entered_by(edit self, cells: Route) -> Corridor? {
  outside = try cells.find_last_where(at => @exit_count(at) > 2)
  entrance = try cells.get(outside + 1)
  if not (@is_in_open(cells[0]) and @is_in_open(cells[outside])) { return none }
  _ = try @end_of_corridor(cells[outside], entrance)
  length = @trail.size - 2
  if length < shortest_signaled { return none }
  var has_oncoming = false
  for index in 1..=length {
    has_oncoming = has_oncoming or @is_anyone_heading(@trail[index], @trail[index - 1])
  }

  Corridor { entrance, exit: @trail[length], length, has_oncoming }
}

// Whether a worker that's on a cell now, or whose route ends there, wants to step to another.
fn Planner.is_anyone_heading(self, from: Cell, to: Cell) -> Bool {
  [0, horizon].any(tick => {
    @schedule.holder(tick, from) is some(worker)
      and @agents[worker].target() is some(target)
      and @gain_toward(target, from, to) == 1
  })
}

// Follows a corridor from a first step to a junction or a dead end, and leaves the cells in
// `trail`, including the start and the end. Returns none if it's a ring, or the allowance runs out.
fn Planner.end_of_corridor(edit self, start: Cell, first: Cell) -> Cell? {
  @trail.clear()
  @trail.extend([start, first])
  var previous = start, at = first
  while @exit_count(at) == 2 {
    if at == start or (@trail.size % steps_per_search == 0 and not @take_search()) { return none }
    next = at.neighbors().first_where(other => other != previous and @atlas.floor.has(other))
      else panic("it has two exits")
    (previous, at) = (at, next)
    @trail.push(at)
  }

  at
}

fn Planner.exit_count(self, at: Cell) -> Size {
  at.neighbors().count(next => @atlas.floor.has(next))
}

// Whether a cell is part of a square of floor, where workers can walk around each other.
fn Planner.is_in_open(self, at: Cell) -> Bool {
  sides = at.neighbors()
  for side, next in sides {
    turn = (side + 1) % 4
    if [next, next.neighbors()[turn], sides[turn]].all(other => @atlas.floor.has(other)) {
      return true
    }
  }

  false
}
