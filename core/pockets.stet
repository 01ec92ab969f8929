// Finds how much has to be cleared to let a worker to its goal in a dead end. That may have bends,
// alcoves, forks and small rooms, so it's searched outward until there's room to pass.
part of planner

// This many spare cells are enough however many workers there are. A room that's larger isn't part
// of a dead end, even if it's full.
const ample_room = 32

fn is_room_to_pass(spare: Int, workers: Int) -> Bool { spare > min(2 * (workers + 1), ample_room) }

data Pocket {
  // Every cell short of the mouth, which is the junction where there's room to pass.
  cells: Set<Cell>,
  // The cells from the back to the mouth and to the goal. A worker on any other isn't in the way.
  way: Set<Cell>,
  // Where those who come out go.
  refuge: Cell,
}

// A cell that the search has come to. `from` and `mouth` are the numbers of other visits: the one
// before it, and the latest junction that its way came out at.
data Visit { cell: Cell, steps: Size = 0, from: Size = 0, mouth: Size? = none }

// Returns none if the goal is elsewhere, there's nowhere to pass, or the allowance runs out.
fn Planner.pocket_around(edit self, cornered: Cell, goal: Cell) -> Pocket? {
  (visits, last) = try @search_for_room(@back_of_dead_end(cornered))
  mouth = try last.mouth
  cells = visits[..mouth].map(visit => visit.cell)
  var way = Set.of([visits[0].cell])
  for end in [mouth, try cells.find(goal)] {
    var index = end
    while index > 0 {
      way.add(visits[index].cell)
      index = visits[index].from
    }
  }

  refuge = if @is_in_open(visits[mouth].cell) { visits[mouth].cell } else { last.cell }
  Pocket { cells: Set.of(cells), way, refuge }
}

// Returns the last cell of the dead end where a worker is cornered, or else the worker's own. That
// can't be far, so this only looks as far as a corridor is followed for free.
fn Planner.back_of_dead_end(self, at: Cell) -> Cell {
  if @exit_count(at) != 2 { return at }
  for next in at.neighbors() {
    if not @atlas.free.has(next) { continue }
    var trail: List<Cell> = [at, next]
    @atlas.terrain.follow(edit trail, steps_per_search)
    end = trail[trail.size - 1]
    if @exit_count(end) == 1 { return end }
  }

  at
}

// Searches breadth first until the cells to the side of its way could hold twice the workers that
// it has passed, or there's no more floor. Returns its visits, and the one that it stopped at.
fn Planner.search_for_room(edit self, back: Cell) -> (List<Visit>, Visit)? {
  var visits: List<Visit> = [Visit { cell: back }]
  var seen = Set.of([back]), workers = 0, index = 0
  loop {
    here = visits[index]
    workers += Int(@schedule.holder(0, here.cell) is not none)
    for next in here.cell.neighbors() {
      if not @atlas.free.has(next) or seen.has(next) { continue }
      seen.add(next)
      is_mouth = @exit_count(next) > 2 and not @is_in_open(here.cell)
      mouth: Size? = if is_mouth { visits.size } else { here.mouth }
      visits.push(Visit { cell: next, steps: here.steps + 1, from: index, mouth })
    }

    has_room = is_room_to_pass(index - here.steps, workers)
    index += 1
    if has_room or index == visits.size { return (visits, here) }
    if index % steps_per_search == 0 and not @take_search() { return none }
  }
}
