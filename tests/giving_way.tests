import crowds { Crowd, Options, Point, Worker }
import ./helpers { checked_tick, positions, scene, ticks_to_finish }

test "an idle worker leaves a doorway in time, so the other doesn't lose a tick" {
  var crowd = scene("""
    ...#...
    A..*..a
    ...#...
    """)

  expect ticks_to_finish(edit crowd, 20) == 6
}

test "an idle worker in the open is walked around and left alone" {
  var crowd = scene("""
    A..*..a
    .......
    """)

  expect ticks_to_finish(edit crowd, 20) == 8 and positions(crowd)[1] == Point(3, 0)
}

test "an idle worker is moved if walking around it would cost more than 2 ticks" {
  var crowd = scene("""
    ####.##
    A..*..a
    ##.#.##
    ##...##
    """)

  expect ticks_to_finish(edit crowd, 20) == 6
}

test "a file of idle workers walks out of a corridor that's longer than the horizon" {
  wall = "#".repeat(80)
  var crowd = scene("{wall}...\nA.****{".".repeat(76)}a\n{wall}...")
  expect ticks_to_finish(edit crowd, 200) == 82
}

test "a worker gets through a room that's nearly full of idle ones" {
  var crowd = scene("""
    #.*****#.
    #******#.
    A*******a
    #******#.
    #*****.#.
    """)

  expect ticks_to_finish(edit crowd, 30) is not none
}

test "everyone who shares a goal gets a turn on it" {
  var crowd = scene("""
    ****.....
    ****.....
    ****.....
    """)

  for id in 0..12 { crowd.send(Worker { id }, Point(7, 1)) }
  expect ticks_to_finish(edit crowd, 100) is not none
}

// Two rooms that are 4 cells wide and 5 high, joined by a corridor along row 2.
fn two_rooms(corridor: Int, options: Options = Options {}) -> Crowd {
  side = "....{"#".repeat(corridor)}...."
  scene([side, side, ".".repeat(corridor + 8), side, side].join("\n"), options)
}

test "two workers who meet in a doorway take turns, and neither goes in twice" {
  var crowd = scene("""
    ..#..
    bA.Ba
    ..#..
    """)

  var in_doorway = List<Worker>()
  for _ in 0..7 {
    _ = checked_tick(edit crowd)
    if crowd.worker_at(Point(2, 1)) is some(worker) { in_doorway.push(worker) }
  }

  expect in_doorway.size == 2 and ticks_to_finish(edit crowd, 0) == 0
}

test "of two who meet deep in a corridor, the one who has waited longer never steps back" {
  var crowd = two_rooms(80)
  west = (crowd.add(Point(43, 2)), Point(87, 2))
  east = (crowd.add(Point(44, 2)), Point(0, 2))
  ((early, early_goal), (late, late_goal)) = each((west, east), (east, west))
  crowd.send(early, early_goal)
  _ = checked_tick(edit crowd)
  crowd.send(late, late_goal)
  for _ in 1..44 { _ = checked_tick(edit crowd) }
  expect crowd.position(early) == early_goal and ticks_to_finish(edit crowd, 100) is not none
}

test "two crowds change rooms through a corridor, even on a small allowance" {
  (corridor, searches_per_tick) = (each(1, 8, 40), each(16, 512))
  var crowd = two_rooms(corridor, Options { searches_per_tick })
  for y in 0..5 {
    for x in [0, 1, crowd.width - 2, crowd.width - 1] {
      crowd.send(crowd.add(Point(x, y)), Point(crowd.width - 1 - x, y))
    }
  }

  expect ticks_to_finish(edit crowd, 20 * (corridor + 4)) is not none
}

test "a long waiter whose goal is then walled off steps aside like an idle worker" {
  var crowd = two_rooms(8)
  (waiter, other) = (crowd.add(Point(6, 2)), crowd.add(Point(7, 2)))
  crowd.send(waiter, Point(15, 0))
  _ = checked_tick(edit crowd)
  crowd.add_wall(Point(15, 0))
  crowd.send(other, Point(0, 2))
  for _ in 0..40 { _ = checked_tick(edit crowd) }
  expect crowd.goal(other) is none
}

test "workers wait outside a long corridor, and nobody is driven back along it" {
  length = each(40, 80)
  var crowd = two_rooms(length)
  for y in 0..5 {
    for x in [0, crowd.width - 1] {
      crowd.send(crowd.add(Point(x, y)), Point(crowd.width - 1 - x, y))
    }
  }

  var steps_inside = 0
  for _ in 0..2 * length + 50 {
    before = positions(crowd)
    _ = checked_tick(edit crowd)
    for index, at in positions(crowd) {
      steps_inside += Int(at != before[index] and 4 <= at.x < length + 4)
    }
  }

  expect ticks_to_finish(edit crowd, 0) == 0 and steps_inside == 10 * length
}

test "an endless stream one way doesn't keep a worker from going the other" {
  length = each(1, 5, 10, 20, 40)
  var crowd = two_rooms(length)
  loner = crowd.add(Point(length + 7, 0))
  for tick in 0..20 + 2 * length + 60 {
    if crowd.worker_at(Point(0, 2)) is none and crowd.workers().size < 12 {
      crowd.send(crowd.add(Point(0, 2)), Point(length + 7, tick % 5))
    }

    if tick == 20 { crowd.send(loner, Point(0, 0)) }
    for event in checked_tick(edit crowd) {
      if event is :arrived(worker) and worker != loner { crowd.remove(worker) }
    }
  }

  expect crowd.goal(loner) is none
}

// One worker goes to and fro without a pause. Returns whether another gets to the first of its two
// cells within 30 ticks.
fn gets_a_turn(beat: (Point, Point), from: Point, is_added_first: Bool) -> Bool {
  var crowd = Crowd(5, 5)
  for at in if is_added_first { [from, beat.1] } else { [beat.1, from] } {
    crowd.send(crowd.add(at), beat.0)
  }

  pacer = Worker { id: Int(is_added_first) }
  for _ in 0..30 {
    for event in checked_tick(edit crowd) {
      if event != :arrived(pacer) { return event is :arrived(_) }
      crowd.send(pacer, if crowd.position(pacer) == beat.0 { beat.1 } else { beat.0 })
    }
  }

  false
}

test "a worker who's moved aside again and again still comes to go first" {
  expect gets_a_turn((Point(2, 2), Point(2, 3)), Point(0, 1), true)
}

test "no run of short trips keeps another worker from its goal" {
  beat = (Point(2, 2), each(Point(2, 3), Point(1, 2), Point(3, 3), Point(2, 0)))
  from = Point(each(0..5), each(0..5))
  if from != beat.1 { expect gets_a_turn(beat, from, each(false, true)) }
}
