// Workers are asked off their cells.
import crowds { Point, Worker }
import ./helpers { positions }
import ./job_helpers { Shift, on }

const middle = Point(2, 2)

fn room_with_idler() -> (Shift, Worker) {
  var shift = Shift(5, 5, (_, _) => false)
  idler = shift.crowd.add(middle)
  (shift, idler)
}

test "an idle worker takes one step off, and stays there" {
  var (shift, idler) = room_with_idler()
  shift.crowd.options.stuck_after = 1
  for _ in 0..2 { shift.crowd.ask_off(middle) }
  expect shift.crowd.position(idler) == middle
  expect shift.crowd.add_wall(middle) fails :occupied(_)

  shift.play_to(3)
  aside = shift.crowd.position(idler)
  expect (aside.x - 2).abs() + (aside.y - 2).abs() == 1
  for tick in 4..=50 {
    shift.play_to(tick)
    expect shift.crowd.position(idler) == aside and shift.crowd.goal(idler) is none
  }

  expect shift.log.is_empty()
  shift.crowd.add_wall(middle)
}

test "asking is refused off the map, and does nothing at a wall or an empty cell" {
  var (shift, idler) = room_with_idler()
  shift.crowd.add_wall(Point(4, 4))
  for point in [Point(5, 0), Point(0, -1)] { expect shift.crowd.ask_off(point) fails :off_map(_) }
  for point in [Point(4, 4), Point(0, 0)] { shift.crowd.ask_off(point) }
  for tick in 1..=10 {
    shift.play_to(tick)
    expect shift.crowd.position(idler) == middle
  }

  shift.crowd.send(idler, Point(0, 0))
  shift.play_to(50)
  expect shift.ends(idler) == [14] and shift.crowd.position(idler) == Point(0, 0)
}

test "a worker that's walled in steps off once the wall is down" {
  var shift = Shift(3, 1, (x, _) => x == 1)
  idler = shift.crowd.add(Point(0, 0))
  shift.crowd.ask_off(Point(0, 0))
  shift.play_to(each(200..208))
  expect shift.crowd.position(idler) == Point(0, 0) and shift.log.is_empty()
  shift.crowd.remove_wall(Point(1, 0))
  shift.play_to(shift.now + 3)
  expect shift.crowd.position(idler) == Point(1, 0)
}

test "a request waits for the allowance, and outlasts a stop" {
  var (shift, idler) = room_with_idler()
  shift.crowd.options.searches_per_tick = 0
  shift.crowd.ask_off(middle)
  shift.play_to(5)
  if each(false, true) { shift.crowd.stop(idler) }
  shift.play_to(200)
  expect shift.crowd.position(idler) == middle
  shift.crowd.options.searches_per_tick = each(1, 512)
  shift.play_to(201)
  expect shift.crowd.position(idler) != middle and shift.log.is_empty()
  expect shift.crowd.last_work.searches == 1
}

test "a worker with no way keeps its goal and its stuck count" {
  var shift = Shift(7, 3, (x, _) => x == 3)
  walker = shift.hire(Point(2, 1), :walk(Point(6, 1)))
  shift.play_to(20)
  shift.crowd.ask_off(Point(2, 1))
  shift.play_to(23)
  expect shift.crowd.position(walker) != Point(2, 1) and shift.crowd.goal(walker) == Point(6, 1)
  shift.play_to(120)
  shift.crowd.remove_wall(Point(3, 1))
  expect shift.sees_by(:arrived(walker), 150) and shift.ticks_of(:stuck(walker)) == [100]
}

test "a walker that's asked off every cell walks on as it would have" {
  var shift = Shift(20, 1, (_, _) => false)
  shift.crowd.options.searches_per_tick = each(1, 512)
  walker = shift.hire(Point(0, 0), :walk(Point(19, 0)))
  for tick in each(0, 1)..=18 {
    shift.play_to(tick)
    shift.crowd.ask_off(shift.crowd.position(walker))
  }

  shift.play_to(50)
  expect shift.ends(walker) == [19] and shift.crowd.position(walker) == Point(19, 0)
}

// Puts up the walls that it can before each tick, and asks where it can't. Returns whether they're
// all up by a tick.
fn builds_by(edit shift: Shift, walls: [Point], limit: Int) -> Bool {
  while shift.now < limit {
    for at in walls {
      shift.crowd.add_wall(at) catch :occupied(_) { shift.crowd.ask_off(at) }
    }

    shift.play_to(shift.now + 1)
  }

  not walls.any(at => shift.crowd.is_floor(at))
}

fn square(corner: Int, side: Size) -> List<Point> {
  List.filled_by(side * side, k => Point(corner + k % side, corner + k / side))
}

test "a house goes up though a worker stood on each of its walls" {
  var shift = Shift(30, 30, (_, _) => false)
  shift.crowd.options.searches_per_tick = each(1, 512)
  walls = square(10, 10).filter(at => at.x is 10 | 19 or at.y is 10 | 19)
  for at in walls { _ = shift.crowd.add(at) }
  expect builds_by(edit shift, walls, 60) and shift.log.is_empty()
}

test "a request goes with a worker that's removed, and stays with one that's renumbered" {
  var (shift, idler) = room_with_idler()
  last = shift.crowd.add(Point(0, 0))
  for at in [middle, Point(0, 0)] { shift.crowd.ask_off(at) }
  shift.crowd.remove(idler)
  newcomer = shift.crowd.add(middle)
  shift.play_to(10)
  expect shift.crowd.position(newcomer) == middle and shift.crowd.position(last) != Point(0, 0)
}

test "a worker that's waiting for its distances steps off meanwhile" {
  var (shift, walker) = room_with_idler()
  shift.crowd.options.cells_per_tick = 0
  shift.crowd.ask_off(middle)
  shift.crowd.send(walker, Point(4, 4))
  shift.play_to(3)
  expect shift.crowd.position(walker) != middle and shift.crowd.goal(walker) == Point(4, 4)
}

test "a worker steps off to where it holds nobody up" {
  var shift = Shift(20, 3, (x, y) => y > 0 and x != 10)
  idler = shift.crowd.add(Point(10, 1))
  walker = shift.hire(Point(0, 0), :walk(Point(19, 0)))
  shift.play_to(each(1..10))
  shift.crowd.ask_off(Point(10, 1))
  shift.play_to(19)
  expect shift.crowd.position(idler) == Point(10, 2) and shift.ends(walker) == [19]
}

test "a worker finishes its job before it steps off" {
  var (shift, cook) = room_with_idler()
  shift.crowd.assign(cook, on(2, 2, 20))
  shift.play_to(1)
  shift.crowd.ask_off(middle)
  shift.play_to(22)
  expect shift.ends(cook) == [21] and shift.crowd.position(cook) != middle
}

test "others make way for a worker that's hemmed in" {
  var shift = Shift(6, 1, (_, _) => false)
  shift.crowd.options.searches_per_tick = each(1, 2, 512)
  for x in 0..3 { _ = shift.crowd.add(Point(x, 0)) }
  shift.crowd.ask_off(Point(0, 0))
  shift.play_to(10)
  expect positions(shift.crowd) == [Point(1, 0), Point(2, 0), Point(3, 0)] and shift.log.is_empty()
}

test "a crowd makes way toward the nearest floor, and leaves the cell empty" {
  var shift = Shift(11, 11, (_, _) => false)
  block = square(1, 9)
  for at in block { _ = shift.crowd.add(at) }
  asked = each(block)
  shift.crowd.ask_off(asked)
  shift.play_to(3)
  after = positions(shift.crowd)
  depth = 5 - max((asked.x - 5).abs(), (asked.y - 5).abs())
  expect not after.has(asked)
  expect shift.crowd.workers().count(worker => after[worker.id] != block[worker.id]) == depth
}

test "a file moves up though it's longer than a route, and than the allowance" {
  var shift = Shift(201, 1, (_, _) => false)
  shift.crowd.options.searches_per_tick = 16
  for x in 0..200 { _ = shift.crowd.add(Point(x, 0)) }
  shift.crowd.ask_off(Point(80, 0))
  shift.play_to(30)
  expect shift.crowd.worker_at(Point(80, 0)) is none
}

test "a full room waits quietly, and makes way once it has a door" {
  var shift = Shift(6, 3, (x, _) => x == 3)
  for at in square(0, 3) { _ = shift.crowd.add(at) }
  shift.crowd.ask_off(Point(0, 0))
  var searches = 0
  for tick in 1..=80 {
    shift.play_to(tick)
    searches += shift.crowd.last_work.searches
  }

  expect positions(shift.crowd) == square(0, 3) and searches == 10
  shift.crowd.remove_wall(Point(3, 2))
  shift.play_to(88)
  expect shift.crowd.worker_at(Point(0, 0)) is none
}

test "those who are shut in together share one look for room" {
  var shift = Shift(8, 8, (_, _) => false), searches = 0
  for at in square(0, 8) {
    _ = shift.crowd.add(at)
    shift.crowd.ask_off(at)
  }

  for tick in 1..=80 {
    shift.play_to(tick)
    searches += shift.crowd.last_work.searches
  }

  expect searches == 20
}

test "requests that can't be met don't keep the allowance from a walker" {
  var shift = Shift(40, 3, (_, y) => y == 1)
  shift.crowd.options.searches_per_tick = 4
  for x in 0..40 {
    _ = shift.crowd.add(Point(x, 2))
    shift.crowd.ask_off(Point(x, 2))
  }

  walker = shift.hire(Point(0, 0), :walk(Point(39, 0)))
  expect shift.sees_by(:arrived(walker), 100)
}

test "a wall goes up through the middle of a packed crowd" {
  var shift = Shift(15, 15, (_, _) => false)
  for at in square(2, 11) { _ = shift.crowd.add(at) }
  walls = List.filled_by(7, k => Point(4 + k, 7))
  expect builds_by(edit shift, walls, walls.size + 1) and shift.log.is_empty()
}

test "an idle worker that was only dodging a walker doesn't go back once it's asked" {
  var shift = Shift(40, 2, (x, y) => y == 1 and x != 3)
  idler = shift.hire(Point(2, 0), :walk(Point(39, 0)))
  shift.play_to(1)
  shift.crowd.stop(idler)
  _ = shift.hire(Point(0, 0), :walk(Point(39, 0)))
  shift.crowd.ask_off(Point(3, 0))
  shift.play_to(50)
  expect shift.crowd.position(idler) == Point(3, 1)
}
