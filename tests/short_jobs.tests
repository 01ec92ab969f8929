// Jobs that come and go faster than a walker can look for them.
import crowds { Point, Worker }
import random
import ./job_helpers { Order, Shift, beside, on }

fn Shift.hire_after(edit self, tick: Int, x: Int, y: Int, take round: List<Order>) -> Worker {
  @play_to(tick)
  @hire_for_good(Point(x, y), round)
}

// Each new way round lets the walker make a little headway, so it's never even reported.
test "a worker who goes between two jobs doesn't lead a walker to and fro for good" (seed: u32) {
  var rng = random.new(seed)
  var shift = Shift(8, 5, (x, y) => (x >= 5 and y != 2) or (x, y) == (3, 1))
  _ = shift.hire_after(0, 3, 3, [:work(on(3, 3, 2))])
  _ = shift.hire_after(0, rng.below(3), 2, [:work(on(2, 2, 1)), :work(on(4, 2, 1))])
  walker = shift.hire_after(rng.below(8), rng.below(5), 4, [:walk(Point(4, 2)), :work(on(3, 2, 1))])
  shift.play_to(400)
  expect shift.longest_gap(walker) <= 100
}

test "a worker whose place is only free when its way isn't still gets its turn" {
  var shift = Shift(11, 6, (x, y) => (x, y) == (8, 0))
  _ = shift.hire_after(0, 10, 1, [:work(on(10, 1, 1))])
  _ = shift.hire_after(1, 9, 0, [:work(on(9, 0, 1))])
  _ = shift.hire_after(3, 10, 2, [:work(beside(10, 1, 1))])
  _ = shift.hire_after(3, 10, 0, [:work(on(10, 0, 2))])
  last = shift.hire_after(5, 7, 1, [:work(on(10, 0, 1)), :work(beside(9, 0, 1))])
  shift.play_to(1000)
  expect shift.longest_gap(last) <= 200
}

// The third worker can never arrive, and the fourth only has to get as far as the short job.
test "a walker who's blocked for good doesn't keep others from the jobs in front" (seed: u32) {
  var rng = random.new(seed), shift = Shift(26, 5, (x, y) => 5 <= x < 21 and y != 2)
  _ = shift.hire(Point(10, 2), :work(on(10, 2, none)))
  _ = shift.hire_after(0, 12, 2, [:work(on(12, 2, 1 + rng.below(2)))])
  _ = shift.hire_after(rng.below(6), 22 + rng.below(3), 2, [:walk(Point(7, 2))])
  last = shift.hire_after(shift.now + rng.below(4), 25, rng.below(5), [:work(on(13, 2, 1))])
  expect shift.sees_by(:finished(last), 300)
}
