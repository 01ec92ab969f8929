// What a search can't see, because a corridor may be far longer than the horizon.
part of planner

// Following a corridor this far is charged as one search, which takes about as long.
const steps_per_search = 256

// Follows a corridor, from a first step to a junction or a dead end. Returns none if it's a ring,
// or the allowance runs out.
fn Planner.end_of_corridor(edit self, start: Cell, first: Cell) -> Cell? {
  var previous = start, at = first, steps = 0
  while @exit_count(at) == 2 {
    steps += 1
    if at == start or (steps % steps_per_search == 0 and not @take_search()) { return none }
    next = at.neighbors().first_where(other => other != previous and @atlas.floor.has(other))
      else panic("it has two exits")
    (previous, at) = (at, next)
  }

  at
}

fn Planner.exit_count(self, at: Cell) -> Size {
  at.neighbors().count(next => @atlas.floor.has(next))
}
