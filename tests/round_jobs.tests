// Walkers who find a job in their way, and have another.
import crowds { Point, Worker }
import ./job_helpers { Shift, beside, on }

const a = Worker { id: 0 }
const b = Worker { id: 1 }

// A works in the near door, and B wants to get through. The other door is at the far end.
fn two_doors(height: Int, ticks: Int?) -> Shift {
  var shift = Shift(21, height, (x, y) => x == 10 and 0 < y < height - 1)
  _ = shift.hire(Point(10, 0), :work(on(10, 0, ticks)))
  shift.play_to(1)
  _ = shift.hire(Point(8, 0), :walk(Point(12, 0)))
  shift
}

test "a walker goes round a job however far, and isn't stuck" {
  height = each(41, 6, 700)
  var shift = two_doors(height, each(none, 5000))
  shift.crowd.options.stuck_after = each(60, 5)
  shift.crowd.options.searches_per_tick = each(512, 1)
  expect shift.sees_by(:arrived(b), 2 * height + 10) and shift.log.size == 2
}

test "it does so even if someone is working at its goal" {
  var shift = two_doors(41, 500)
  _ = shift.hire(Point(12, 0), :work(on(12, 0, each(none, 600))))
  shift.play_to(130)
  expect shift.crowd.position(b).x > 10 and shift.crowd.position(b).y <= 10
}

test "going round waits for the allowance" {
  var shift = two_doors(41, none)
  shift.play_to(2)
  shift.crowd.options.cells_per_tick = 0
  shift.play_to(150)
  expect shift.crowd.is_stuck(b) and shift.crowd.position(b) == Point(9, 0)
  shift.crowd.options.cells_per_tick = 20
  expect shift.sees_by(:arrived(b), 300)
}

test "a walker waits for a job that's nearly over, and turns back for one that ends" {
  (ticks, limit) = each((6, 18), (20, 55))
  var shift = two_doors(200, ticks)
  expect shift.sees_by(:arrived(b), limit)
}

test "crowds from both ends go round a job in a corridor" {
  var shift = Shift(24, 9, (x, y) => 6 <= x <= 17 and y != 1 and y != 7)
  shift.crowd.options.stuck_after = 60
  _ = shift.hire(Point(12, 1), :work(on(12, 1, none)))
  shift.play_to(1)
  for y in 0..=4 {
    for x in [0, 23] { _ = shift.hire(Point(x, y), :walk(Point(23 - x, y))) }
  }

  for id in 1..=10 { expect shift.sees_by(:arrived(Worker { id }), 300) }
}

test "a walker doesn't go into a long corridor that a job blocks" {
  var shift = Shift(160, 9, (x, y) => 6 <= x < 154 and y != 1 and y != 7)
  _ = shift.hire(Point(140, 1), :work(on(140, 1, none)))
  shift.play_to(1)
  expect shift.sees_by(:arrived(shift.hire(Point(0, 1), :walk(Point(159, 1)))), 175)
}

test "a walker goes round a long row of workers on open floor" {
  var shift = Shift(9, 50, (_, _) => false)
  for y in 0..49 { _ = shift.hire(Point(4, y), :work(on(4, y, none))) }
  shift.play_to(1)
  expect shift.sees_by(:arrived(shift.hire(Point(0, 0), :walk(Point(8, 0)))), 110)
}

test "a worker goes to a far side if the near one is taken, before or after it sets off" {
  var shift = Shift(21, 41, (x, y) => x == 10 and y < 40)
  _ = shift.hire(Point(9, 3), :work(beside(10, 0, none)))
  shift.play_to(each(0, 5))
  _ = shift.hire(Point(0, 0), :work(beside(10, 0, 5)))
  expect shift.sees_by(:started(b), 100) and shift.crowd.position(b) == Point(11, 0)
}

test "a walker that has no way takes the first door to come free" {
  var shift = two_doors(41, none)
  far = shift.hire(Point(10, 40), :work(on(10, 40, none)))
  shift.play_to(200)
  expect shift.crowd.is_stuck(b)
  if each(true, false) {
    shift.crowd.stop(each(a, far))
  } else {
    shift.crowd.remove_wall(Point(10, 30))
  }

  expect shift.sees_by(:arrived(b), 200 + 40 + 84)
}

test "a walker gets round the shortest of jobs, at a corridor's mouth" {
  var shift = Shift(19, 5, (x, y) => 5 <= x < 14 and y != 3 and (y != 0 or x < 9))
  _ = shift.hire_for_good(Point(14, 1), [:work(on(14, 1, each(1, 3, 7)))])
  _ = shift.hire_for_good(Point(10, 3), [:walk(Point(10, 3))])
  shift.play_to(each(1..9))
  expect shift.sees_by(:arrived(shift.hire(Point(14, 0), :walk(Point(10, 3)))), 80)
}
