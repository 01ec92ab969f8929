// Workers who have to wait for a job, and jobs that have to wait for them.
import crowds { Point, Worker }
import random
import ./job_helpers { Order, Shift, beside, on }

const a = Worker { id: 0 }
const b = Worker { id: 1 }
const door = Point(3, 1)

fn one_door() -> Shift { Shift(7, 3, (x, y) => x == 3 and y != 1) }

test "a walker with no other way waits, is reported once, and carries on" {
  var shift = one_door()
  _ = shift.hire(door, :work(on(3, 1, 150)))
  expect shift.sees_by(:started(a), 1)
  _ = shift.hire(Point(0, 1), :walk(each(Point(6, 1), door)))
  expect shift.sees_by(:arrived(b), 160)
  expect shift.ticks_of(:finished(a)) == [151]
  expect shift.ticks_of(:stuck(b)) is [tick] and tick < 151
}

test "one job after another in a doorway lets a walker through" {
  var shift = one_door()
  ticks = each(20, 1, 2, 7, 15, 100)
  _ = shift.hire_for_good(door, [:work(on(3, 1, ticks))])
  shift.play_to(1)
  _ = shift.hire(Point(0, 1), :walk(Point(6, 1)))
  expect shift.sees_by(:arrived(b), ticks + 20)
  shift.play_to(400)
  expect shift.longest_gap(a) <= ticks + 30
}

// Whether each worker has one start between any two of another's, once all have had one.
fn takes_turns(shift: Shift) -> Bool {
  starts = shift.crowd.workers().map(worker => shift.ticks_of(:started(worker)))
  order = starts.flat_map(ticks => ticks.map(tick => (tick, ticks[0]))).sorted()
  starts.all(ticks => ticks.size >= 5)
    and List
      .filled_by(order.size - starts.size, k => order[k].1 == order[k + starts.size].1)
      .all(same => same)
}

test "those who want the same place get it in turn" {
  var shift = one_door()
  job = each(on(3, 1, 20), beside(3, 0, 20))
  if job.target is :beside(_) {
    for x in [2, 4] { shift.crowd.add_wall(Point(x, 0)) }
  }

  round: List<Order> = [:work(job)]
  _ = shift.hire_for_good(door, round)
  shift.play_to(1)
  for at in [Point(0, 1), Point(6, 0), Point(0, 2), Point(6, 2)][..each(1, 4)] {
    _ = shift.hire_for_good(at, round)
  }

  shift.play_to(1000)
  expect takes_turns(shift)
}

fn lone_rock() -> Shift { Shift(9, 9, (x, y) => x == 4 and y == 4) }

test "four workers take a side each, and the fifth waits for one" {
  var shift = lone_rock()
  crew = List.filled_by(5, x => shift.hire(Point(x, 0), :work(beside(4, 4, 100))))
  shift.play_to(40)
  [fifth] = crew.filter(worker => not shift.log.has(:started(worker))) else panic("four work")
  shift.play_to(280)
  ends = crew.flat_map(worker => shift.ends(worker)).sorted()
  expect ends.size == 5 and shift.ticks_of(:started(fifth))[0] > ends[0]
}

test "a crew that outnumbers a rock's sides gets them in turn" {
  var shift = lone_rock()
  ticks = each(10, 100)
  crew = List.filled_by(each(5, 8, 9), x => {
    shift.hire_for_good(Point(x, 0), [:work(beside(4, 4, ticks))])
  })

  // A worker may miss one round, if it leaves its side for another that an earlier one then takes.
  shift.play_to(1500)
  rounds = crew.size.ceil_div(4) + 1
  expect crew.all(worker => shift.longest_gap(worker) <= rounds * (ticks + 12))
}

test "a miner with one job after another and a hauler share the face" {
  var shift = Shift(12, 5, (x, y) => x >= 5 and (y != 2 or x == 11))
  miner = shift.hire_for_good(Point(10, 2), [:work(beside(11, 2, 20))])
  hauler = shift.hire_for_good(Point(0, 0), [:walk(Point(10, 2)), :walk(Point(0, 0))])
  shift.play_to(3000)
  expect shift.longest_gap(hauler) <= 300 and shift.longest_gap(miner) < 300
}

test "jobs that close two doors in turn don't lead a walker to and fro for good" {
  var shift = Shift(21, 101, (x, y) => x == 10 and 0 < y < 100)
  keepers = [0, 100].map(y => shift.crowd.add(Point(10, y)))
  walker = shift.hire(Point(8, 40), :walk(Point(12, 40)))
  while not shift.sees_by(:arrived(walker), shift.now + 1) {
    expect shift.now < 500
    for keeper in keepers {
      y = 100 * keeper.id
      if (shift.crowd.position(walker).y - y).abs() < 20 {
        shift.crowd.assign(keeper, on(10, y, 60))
      }
    }
  }
}

test "a job with no end in one door doesn't let those in the other go on for good" {
  var shift = Shift(21, 61, (x, y) => x == 10 and 0 < y < 60)
  _ = shift.hire(Point(10, 0), :work(on(10, 0, each(none, 5000))))
  _ = shift.hire_for_good(Point(10, 60), [:work(on(10, 60, each(1, 15, 100)))])
  shift.play_to(1)
  expect shift.sees_by(:arrived(shift.hire(Point(8, 0), :walk(Point(12, 0)))), 200)
}

test "a job isn't put off if it can be skirted, or its waiter couldn't pass yet" {
  var shift = Shift(21, 3, (x, y) => (x == 3 or x == 15) and y != 1)
  _ = shift.hire(door, :work(on(3, 1, each(none, 500))))
  shift.play_to(1)
  _ = shift.hire(Point(0, 1), :walk(Point(20, 1)))
  shift.play_to(50)
  in_open = shift.hire(Point(9, 1), :work(on(9, 1, none)))
  in_door = shift.hire_for_good(Point(15, 1), [:work(on(15, 1, 20))])
  shift.play_to(470)
  expect shift.ticks_of(:started(in_open)) == [51] and shift.ends(in_door).size == 20
}

test "a warehouse keeps working" {
  set_time_limit(120s)
  var shift = Shift(61, 31, (x, y) => x % 12 != 0 and y % 3 != 0), rng = random.new(each(0..3))
  floor = List.filled_by(61 * 31, k => Point(k % 61, k / 61)).filter(at => shift.crowd.is_floor(at))
  crew = rng.sample(floor, 60).map(start => {
    shift.hire_for_good(start, rng.sample(floor, 50).map(at => Order.work(on(at.x, at.y, 40))))
  })

  shift.play_to(2000)
  counts = crew.map(worker => shift.ends(worker).size)
  expect counts.sum() >= 800 and counts.all(count => count >= 5)
}

test "jobs behind a walker don't leave it without room to pass for good" {
  var shift = Shift(12, 5, (x, y) => x >= 5 and y != 2)
  for x in 5..each(6, 8) {
    _ = shift.hire_for_good(Point(x, 2), [:work(on(x, 2, each(1, 20)))])
  }

  _ = shift.crowd.add(Point(11, 2))
  shift.play_to(1)
  expect shift.sees_by(:arrived(shift.hire(Point(9, 2), :walk(Point(11, 2)))), 400)
  shift.play_to(500)
  expect shift.longest_gap(a) <= 200
}

test "a walker that has no room to pass doesn't stop the work for good" {
  // In the longest, the worker is driven to the end and back between jobs.
  (width, least) = each((7, 30), (12, 30), (60, 14))
  var shift = Shift(width, 1, (_, _) => false)
  _ = shift.hire_for_good(Point(3, 0), [:work(on(3, 0, 20))])
  shift.play_to(1)
  _ = shift.hire(Point(0, 0), :walk(Point(shift.crowd.width - 1, 0)))
  shift.play_to(2000)
  expect shift.ends(a).size >= least
}

test "a place isn't kept for a walker who's still far off" {
  var shift = Shift(200, 9, (x, y) => x == 5 and 0 < y < 8)
  _ = shift.hire_for_good(Point(199, 0), [:work(on(199, 0, 9))])
  _ = shift.hire(Point(5, 0), :work(on(5, 0, each(none, 35))))
  shift.play_to(1)
  expect shift.sees_by(:arrived(shift.hire(Point(0, 0), :walk(Point(199, 0)))), 240)
  expect shift.ends(a).first_items(18) == List.filled_by(18, k => 10 * (k + 1))
}

test "nobody loses its turn in a long queue for a target's one side" {
  var shift = Shift(20, 20, (x, y) => y == 0 and 9 <= x <= 11)
  crew =
    List.filled_by(70, k => shift.hire(Point(k % 10 * 2, 3 + k / 10 * 2), :work(beside(10, 0, 20))))
  shift.play_to(3000)
  starts = crew.flat_map(worker => shift.ticks_of(:started(worker)))
  expect starts.size == 70 and starts.filter(tick => tick > 10).is_sorted()
}

test "two short jobs that are out of step beside a corner let a third worker in" {
  var shift = Shift(9, 9, (_, _) => false)
  round: List<Order> = [:work(beside(0, 0, 1))]
  _ = shift.hire_for_good(Point(1, 0), round)
  for at in [Point(0, 1), Point(4, 4)] { _ = shift.crowd.add(at) }
  shift.play_to(1)
  shift.give(b, round[0])
  shift.rounds[b] = round
  shift.play_to(50)
  third = Worker { id: 2 }
  shift.give(third, each(Order.walk(Point(0, 0)), :work(on(0, 0, 3))))
  shift.play_to(200)
  expect shift.ends(third) is [tick] and tick <= 110 and not shift.log.has(:stuck(third))
  expect [a, b].all(worker => shift.ends(worker).count(end => end > 150) >= 10)
}
