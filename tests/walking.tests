import crowds { Crowd, Options, Point, Worker }
import ./helpers { checked_tick, positions, scene, ticks_to_finish }

const first = Worker { id: 0 }

test "a lone worker takes the shortest way, though it leads away from the goal for a long time" {
  var crowd = scene("A{".".repeat(99)}\n{"#".repeat(99)}.\na{".".repeat(99)}")
  expect ticks_to_finish(edit crowd, 300) == 200
}

test "two workers cross a room without losing more than a sidestep" {
  var crowd = scene("""
    .........
    Ab.....aB
    """)

  expect ticks_to_finish(edit crowd, 20) == 9
}

test "a worker that's sent to its own cell arrives without moving" {
  var crowd = scene(".*.")
  crowd.send(first, Point(1, 0))
  expect checked_tick(edit crowd) == [:arrived(first)]
}

test "a worker that's stopped stays where it is" {
  var crowd = scene("A.......a")
  _ = checked_tick(edit crowd)
  crowd.stop(first)
  for _ in 0..10 { _ = checked_tick(edit crowd) }
  expect positions(crowd) == [Point(1, 0)] and crowd.last_work.searches == 0
}

test "a refused goal leaves the old one in place" {
  var crowd = scene("A.a#")
  expect crowd.send(first, Point(3, 0)) fails :wall(_)
  expect crowd.send(first, Point(4, 0)) fails :off_map(_)
  expect crowd.goal(first) == Point(2, 0)
}

test "a worker goes around a wall that's built across its route" {
  var crowd = scene("""
    A.....a
    .#####.
    .......
    """)

  _ = checked_tick(edit crowd)
  crowd.add_wall(Point(2, 0))
  expect ticks_to_finish(edit crowd, 20) is not none
}

test "with no allowance, workers finish their booked routes and then wait safely" {
  var crowd = scene("AB{".".repeat(60)}ab\nc{".".repeat(62)}C")
  _ = checked_tick(edit crowd)
  crowd.options = Options { searches_per_tick: 0, cells_per_tick: 0 }
  routes = crowd.workers().map(worker => crowd.route(worker))
  for tick in 1..100 {
    _ = checked_tick(edit crowd)
    expect positions(crowd) == routes.map(cells => cells[min(tick, 31)])
  }
}

test "the smallest allowance is shared out, so that everyone gets there in the end" {
  var crowd = Crowd(40, 12, Options { searches_per_tick: 1, cells_per_tick: 100 })
  for y in 0..12 { crowd.send(crowd.add(Point(0, y)), Point(39, y)) }
  expect ticks_to_finish(edit crowd, 130) is not none
}
