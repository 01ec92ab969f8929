import crowds { Crowd, Options, Point, Worker }
import random
import ./helpers { checked_tick, room_with_dead_end, scene, ticks_to_finish }

test "a worker who came first still backs out, to let another leave a dead end" {
  depth = each(3, 50)
  var crowd = room_with_dead_end(3, depth)
  face = Point(depth + 2, 1)
  (entering, leaving) = (crowd.add(Point(depth + 1, 1)), crowd.add(face))
  crowd.send(entering, face)
  _ = checked_tick(edit crowd)
  crowd.send(leaving, Point(0, 0))
  expect ticks_to_finish(edit crowd, 2 * depth + 24) is not none
}

test "idle workers come out of a dead end, and the caller isn't told of their errands" {
  (depth, idlers) = (each(4, 40), each(1, 3))
  var crowd = room_with_dead_end(3, depth)
  for index in 0..idlers { _ = crowd.add(Point(depth + 2 - index, 1)) }
  crowd.send(crowd.add(Point(0, 0)), Point(depth + 2, 1))
  expect ticks_to_finish(edit crowd, (idlers + 1) * (2 * depth + 16)) is not none
}

test "an order takes the place of an errand, even one to the same cell" {
  var crowd = room_with_dead_end(3, 6)
  idler = crowd.add(Point(8, 1))
  crowd.send(crowd.add(Point(0, 0)), Point(8, 1))
  for _ in 0..3 { _ = checked_tick(edit crowd) }
  expect crowd.position(idler).x < 8 and crowd.goal(idler) is none
  crowd.send(idler, Point(2, 1))
  expect crowd.goal(idler) == Point(2, 1) and ticks_to_finish(edit crowd, 30) is not none
}

test "a worker gets to the back of a full room, at the end of a full corridor" {
  var crowd = scene("""
    ...###**
    A..*****
    ...#####
    """)

  crowd.send(Worker { id: 2 }, Point(7, 0))
  expect ticks_to_finish(edit crowd, 200) is not none
}

test "two who can never pass are reported, and don't hold up a latecomer for good" {
  var crowd = scene("b.....AB.....a*")
  for _ in 0..200 { _ = checked_tick(edit crowd) }
  expect crowd.is_stuck(Worker { id: 0 }) and crowd.is_stuck(Worker { id: 1 })
  latecomer = Worker { id: 2 }
  crowd.send(latecomer, Point(2, 0))
  for _ in 0..200 { _ = checked_tick(edit crowd) }
  expect crowd.goal(latecomer) is none
}

test "a worker whose own goal is walled off still comes out of a dead end" {
  var crowd = scene("""
    ...######
    A.....B#b
    ...######
    """)

  crowd.send(Worker { id: 0 }, Point(6, 1))
  for _ in 0..40 { _ = checked_tick(edit crowd) }
  expect crowd.goal(Worker { id: 0 }) is none and crowd.goal(Worker { id: 1 }) == Point(8, 1)
}

test "an idle worker is fetched from a dead end that takes several searches to follow" {
  var crowd = room_with_dead_end(3, 600, Options { searches_per_tick: 16 })
  _ = crowd.add(Point(602, 1))
  crowd.send(crowd.add(Point(601, 1)), Point(602, 1))
  expect ticks_to_finish(edit crowd, 1300) is not none
}

test "a ring that's full of idle workers turns as a whole" {
  var crowd = scene("***\n*#*\n***")
  crowd.send(Worker { id: 0 }, Point(2, 2))
  expect ticks_to_finish(edit crowd, 20) is not none
}

test "a worker gets into a full room, at the end of a corridor that has turns" {
  var crowd = scene("""
    ...#####**
    A.......**
    ...#######
    """)

  crowd.send(Worker { id: 2 }, Point(9, 0))
  expect ticks_to_finish(edit crowd, 100) is not none
}

test "everyone gets a turn on a goal in a back room that can't hold them all" {
  (length, width, height) = (each(1, 4, 5, 6, 12, 40), each(2, 3), each(2, 3))
  door = each(0, 1)
  var crowd = Crowd(5 + length + width, 5)
  for x in 5..crowd.width {
    for y in 0..5 {
      if y >= height or (x < 5 + length and y != door) { crowd.add_wall(Point(x, y)) }
    }
  }

  for index in 0..width * height + 2 {
    crowd.send(crowd.add(Point(index / 5, index % 5)), Point(crowd.width - 1, height - 1))
  }

  expect ticks_to_finish(edit crowd, 1000) is not none
}

test "idle workers that have come out of a dead end aren't pushed back in for ever" {
  var crowd = scene("""
    #####...##
    #####...##
    #####...##
    ######.###
    ######.###
    ######A###
    ######*###
    ######**##
    .a.....###
    """)

  expect ticks_to_finish(edit crowd, 500) is not none
}

test "a worker gets past idle ones in a dead end that has an alcove, wherever that is" {
  (depth, alcove, idlers) = (each(8, 12, 16, 20, 24), each(4..8), each(1..=3))
  var crowd = room_with_dead_end(3, depth)
  at = Point(alcove, each(0, 2))
  crowd.remove_wall(at)
  _ = crowd.add(at)
  for index in 0..idlers { _ = crowd.add(Point(depth + 2 - index, 1)) }
  crowd.send(crowd.add(Point(0, 0)), Point(depth + 2, 1))
  expect ticks_to_finish(edit crowd, 1000) is not none
}

// Miners go to and fro between a room and the end of a shaft. Returns the most ticks that pass with
// nobody arriving.
fn longest_lull(depth: Int, miners: Int, pile: Point) -> Int {
  var crowd = room_with_dead_end(7, depth), lull = 0, longest = 0
  face = Point(crowd.width - 1, 3)
  for index in 0..miners { crowd.send(crowd.add(Point(index / 7, index % 7)), face) }
  for _ in 0..1000 {
    lull += 1
    for event in checked_tick(edit crowd) {
      :arrived(miner) = event else continue
      crowd.send(miner, if crowd.position(miner) == face { pile } else { face })
      lull = 0
    }

    longest = max(longest, lull)
  }

  longest
}

test "miners who have filled a shaft don't shut one another in" {
  expect longest_lull(7, 10, Point(1, 2)) <= 300
}

test "a shaft keeps working, however deep and busy it is" {
  set_time_limit(120s)
  expect longest_lull(each(3, 6, 7, 10, 14), each(4, 10, 11), Point(1, each(0, 2))) <= 300
}

// The keeper is sent to the face again whenever it arrives, which it does on every tick.
test "a worker who keeps being sent to where it stands still comes out for another" (seed: u32) {
  set_time_limit(120s)
  var rng = random.new(seed)
  depth = 20 + rng.below(50)
  var crowd = room_with_dead_end(3, depth)
  face = Point(depth + 2, 1)
  (keeper, walker) = (crowd.add(face), crowd.add(Point(depth + 1, 1)))
  for x in rng.sample(List.filled_by(10, k => depth - k), 1 + rng.below(2)) {
    _ = crowd.add(Point(x, 1))
  }

  crowd.send(walker, face)
  var ticks = 0
  while crowd.goal(walker) is not none {
    expect ticks < 4 * depth + 124
    ticks += 1
    crowd.send(keeper, face)
    _ = checked_tick(edit crowd)
  }
}
