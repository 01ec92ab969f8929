import random
import sim
import tasks
import ./helpers { boards_of, collide, floor_where, walk }

const open: Bitboard = floor_where(8, 8, (_, _) => true)

fn schedule_of(routes: [Route]) -> Schedule {
  var schedule = Schedule(8, 8)
  for cells in routes { _ = schedule.add(cells[0], open) }
  for worker in 0..routes.size { _ = schedule.lift(worker) }
  for worker, cells in routes { schedule.book(worker, cells, open) }
  schedule
}

test "a worker with no new plan keeps its last cell long after its route has run out" {
  var schedule = schedule_of([walk(0, 0, "ee")])
  for _ in 0..100 { schedule.advance() }
  expect schedule.routes[0] == standing_at(Cell(2, 0))
  expect schedule.first_conflict(walk(0, 0, "eee")) == Conflict { tick: 2, worker: 0 }
}

test "a swap is a conflict, and following is not" {
  schedule = schedule_of([walk(5, 5, ""), walk(1, 0, "e")])
  expect schedule.first_conflict(walk(2, 0, "w")) == Conflict { tick: 1, worker: 1 }
  expect schedule.first_conflict(walk(0, 0, "e")) is none
}

test "a file of workers pulls up behind one that's added in its way" {
  var schedule = schedule_of([walk(0, 0, "eeeeee"), walk(1, 0, "eeeeee"), walk(0, 1, "eeeeee")])
  expect schedule.add(Cell(4, 0), open) == 3
  expect schedule.routes
    == [walk(0, 0, "ee"), walk(1, 0, "ee"), walk(0, 1, "eeeeee"), walk(4, 0, "")]
}

test "routes never collide, and the boards hold just what the routes say" (seed: u16) {
  var rng = random.new(seed), schedule = Schedule(8, 8)
  for _ in 0..60 {
    cell = Cell(rng.below(4), rng.below(4))
    if schedule.holder(0, cell) is some(worker) {
      if rng.chance(0.5) { schedule.remove(worker) }
    } else {
      _ = schedule.add(cell, open)
    }

    routes = copy schedule.routes
    for worker, cells in routes {
      expect not routes[..worker].any(other => collide(cells, other))
    }

    rebuilt = schedule_of(routes)
    expect boards_of(schedule.reserved) == boards_of(rebuilt.reserved)

    for worker, before in routes {
      var wanted = standing_at(before[0])
      for tick in 1..5 {
        next = wanted[tick].neighbors()[rng.below(4)]
        if 0 <= next.x() < 4 and 0 <= next.y() < 4 { wanted[tick..].fill(next) }
      }

      _ = schedule.lift(worker)
      var conflicts = List<Conflict>()
      schedule.list_conflicts(wanted, edit conflicts)
      expect conflicts.size == schedule.routes.count(other => collide(wanted, other))
      expect conflicts.all(conflict => collide(wanted, schedule.routes[conflict.worker]))
      schedule.book(
        worker,
        if schedule.first_conflict(wanted) is none { wanted } else { before },
        open,
      )
    }

    schedule.advance()
  }
}

test "a cell's holder is found among many, though far cells share its tag" {
  var schedule = Schedule(600, 600)
  cells = List.filled_by(300, index => Cell(index % 2 * 256 + index / 4, 32 + index / 2 % 2))
  expect Set.of(cells.map(tag_of)).size < cells.size
  floor = floor_where(600, 40, (_, _) => true)
  for cell in cells { _ = schedule.add(cell, floor) }
  schedule.advance()
  for worker, cell in cells { expect schedule.holder(worker % 32, cell) == worker }
}

// Books a route for a worker on 1, 1, two cells west of a wall. It fails if that panics.
fn try_booking(cells: Route) {
  floor = floor_where(8, 8, (x, y) => (x, y) != (3, 1))
  tasks.isolated(() => {
    var schedule = Schedule(8, 8)
    _ = schedule.lift(schedule.add(Cell(1, 1), floor))
    schedule.book(0, cells, floor)
  })
}

test "a route is a panic if it starts elsewhere, jumps, leaves the map or enters a wall" {
  tick = each(2, 16, horizon)
  wait = ".".repeat(tick - 2)
  var jump = walk(1, 1, "")
  jump[tick..].fill(each(Cell(1, 3), Cell(2, 2), Cell(4, 1)))
  sim.allow_panics(4)
  expect try_booking(walk(1, 1, "{wait}es")) succeeds
  expect try_booking(walk(2, 1, "w")) fails _
  expect try_booking(jump) fails _
  expect try_booking(walk(1, 1, "{wait}nn")) fails _
  expect try_booking(walk(1, 1, "{wait}ee")) fails _
}
