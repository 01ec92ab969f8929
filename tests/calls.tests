import crowds { Crowd, Point, Refusal, Worker }

test "a point off the map is refused" {
  var crowd = Crowd(4, 3)
  point = each(Point(-1, 0), Point(4, 0), Point(0, 3), Point(Int.max_value(), Int.min_value()))
  expect crowd.add(point) fails :off_map(_)
  expect crowd.add_wall(point) fails :off_map(_)
  expect crowd.remove_wall(point) fails :off_map(_)
  expect not crowd.is_floor(point) and crowd.worker_at(point) is none
}

test "a cell holds one worker or one wall" {
  var crowd = Crowd(4, 3)
  worker = crowd.add(Point(1, 1))
  crowd.add_wall(Point(2, 1))
  expect crowd.add(Point(1, 1)) fails :occupied(_)
  expect crowd.add_wall(Point(1, 1)) fails :occupied(_)
  expect crowd.add(Point(2, 1)) fails :wall(_)
  expect crowd.workers() == [worker] and crowd.is_floor(Point(1, 1))
  crowd.remove_wall(Point(2, 1))
  expect crowd.add(Point(2, 1)).id == 1
}

test "a removed worker is unknown for good, and the others keep their places" {
  var crowd = Crowd(4, 3)
  (first, second) = (crowd.add(Point(0, 0)), crowd.add(Point(3, 2)))
  crowd.remove(first)
  third = crowd.add(Point(0, 0))
  expect crowd.position(first) fails :unknown_worker(_)
  expect crowd.remove(first) fails :unknown_worker(_)
  expect crowd.position(second) == Point(3, 2) and crowd.worker_at(Point(0, 0)) == third
}

test "a refusal says what was wrong" {
  point = Point(2, -1)
  refusals: List<Refusal> = [
    :off_map(point),
    :wall(point),
    :occupied(point),
    :unknown_worker(Worker { id: 7 }),
  ]
  expect refusals.map(refusal => "{refusal}") == [
    "2, -1 is off the map",
    "2, -1 is a wall",
    "a worker is standing on 2, -1",
    "worker 7 isn't in this crowd",
  ]
}
