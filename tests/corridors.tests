import crowds { Crowd, Point }
import ./helpers { checked_tick, positions, scene, ticks_to_finish }
import ./traffic_helpers { Layout, Traffic }

test "two crowds change rooms without meeting in the corridor" {
  layout = Layout { length: each(5..=40), is_upright: each(false, true) }
  var traffic = Traffic(layout, layout.two_crowds())
  expect traffic.finishes_by(2 * layout.length + 60)
  expect traffic.meetings == 0 and traffic.retreats == 0 and traffic.stuck_reports == 0
  expect traffic.turns == 2
}

test "crowds still take turns on a very small allowance" {
  layout = Layout { length: each(5, 18, 40) }
  var traffic = Traffic(layout, layout.two_crowds())
  traffic.crowd.options.searches_per_tick = each(8, 4)  // With 2, nobody can be moved aside.
  expect traffic.finishes_by(600) and traffic.meetings == 0 and traffic.retreats == 0
}

test "nobody walks in because the allowance ran out partway along the corridor" {
  layout = Layout { length: 600 }
  var traffic = Traffic(layout, layout.two_crowds())
  traffic.crowd.options.searches_per_tick = each(16, 17)
  expect traffic.finishes_by(2600) and traffic.meetings == 0 and traffic.retreats == 0
}

test "a worker still crosses a corridor that's too long for a whole allowance to follow" {
  var crowd = Layout { length: 600 }.empty_crowd()
  crowd.options.searches_per_tick = each(1..=4)
  crowd.send(crowd.add(Point(0, 3)), Point(611, 3))
  expect ticks_to_finish(edit crowd, 700) == 611
}

test "crowds take turns at a corridor that bends" {
  var crowd = scene("""
    Aef.#...#.abE
    Bgh...#.#.cdF
    C...###.....G
    D...#####...H
    """)

  // Each worker should step once on each of the corridor's eight cells.
  var steps_inside = 0
  for _ in 0..50 {
    before = positions(crowd)
    _ = checked_tick(edit crowd)
    for index, at in positions(crowd) { steps_inside += Int(at != before[index] and 4 <= at.x < 9) }
  }

  expect ticks_to_finish(edit crowd, 0) == 0 and steps_inside == 8 * 8
}

test "an idle worker in the corridor doesn't hold up the crowds" {
  layout = Layout { length: 18 }
  var traffic = Traffic(layout, layout.two_crowds())
  _ = traffic.crowd.add(Point(15, 3))
  expect traffic.finishes_by(131)
}

test "two crowds get through a doorway without queuing" {
  layout = Layout { length: 1 }
  var traffic = Traffic(layout, layout.two_crowds())
  expect traffic.finishes_by(57)
}

test "a worker who's alone never waits, even to go straight back" {
  layout = Layout { length: each(5, 16, 18, 40) }
  var crowd = layout.empty_crowd()
  worker = crowd.add(Point(0, 3))
  for x in [layout.width() - 1, 5, layout.length + 6, 5, layout.length + 6] {
    distance = (x - crowd.position(worker).x).abs()
    crowd.send(worker, Point(x, 3))
    expect ticks_to_finish(edit crowd, 200) == distance
  }
}

type Departure = removed | stopped | sent_elsewhere | walled_off

test "nobody waits for a worker who has left the queue" {
  var crowd = Layout { length: 40 }.empty_crowd()
  (first, waiter) = (crowd.add(Point(5, 3)), crowd.add(Point(51, 0)))
  crowd.send(first, Point(51, 6))
  crowd.send(waiter, Point(0, 0))
  for _ in 0..35 { _ = checked_tick(edit crowd) }
  match each(Departure.all) {
    :removed => crowd.remove(waiter)
    :stopped => crowd.stop(waiter)
    :sent_elsewhere => crowd.send(waiter, Point(51, 0))
    :walled_off => crowd.add_wall(Point(0, 0))
  }

  for _ in 0..10 { _ = checked_tick(edit crowd) }
  second = crowd.add(Point(5, 3))
  crowd.send(second, Point(46, 3))
  for _ in 0..10 { _ = checked_tick(edit crowd) }
  expect crowd.position(second) == Point(15, 3)
}

test "crowds that go to and fro all keep finishing trips" {
  set_time_limit(120s)
  layout = Layout { length: 12 }
  var traffic = Traffic(layout, layout.two_crowds())
  traffic.shuttle(2000)
  expect traffic.arrivals.all(trips => trips >= 25)
  expect traffic.meetings == 0 and traffic.retreats == 0 and traffic.longest_turn <= 31
}

// A stream comes along a corridor from a junction, where there are no signals, and crowds round its
// goal. Returns how long a worker takes to go the other way.
fn ticks_against_stream(length: Int, side: Int, goal: Point) -> Int? {
  var crowd = Crowd(11 + length + side, side)
  for x in 8..11 + length {
    for y in 0..side {
      if y != 1 and x != 10 { crowd.add_wall(Point(x, y)) }
    }
  }

  loner = crowd.add(Point(crowd.width - 1, side - 1))
  for tick in -50..300 {
    if crowd.worker_at(Point(0, 0)) is none and crowd.workers().size < 15 {
      crowd.send(crowd.add(Point(0, 0)), Point(11 + length + goal.x, goal.y))
    }

    if tick == 0 { crowd.send(loner, Point(0, side - 1)) }
    for event in checked_tick(edit crowd) {
      :arrived(worker) = event else continue
      if worker == loner { return tick }
      crowd.remove(worker)
    }
  }

  none
}

// The wait is limited to twice the length plus 62 ticks, and then the worker has to push through.
fn expect_no_shutting_out(length: Int, side: Int, goal: Point) {
  expect ticks_against_stream(length, side, goal) is some(ticks) and ticks <= 3 * length + 62 + 40
}

test "a worker who's jostled in a queue doesn't have to start its wait again" {
  expect_no_shutting_out(20, 4, Point(2, 3))
}

test "a stream from a junction doesn't shut out the room, wherever it's going" {
  expect_no_shutting_out(each(8, 12), 5, Point(each(0..5), each(0..5)))
}
