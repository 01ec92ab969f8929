// Giving jobs, getting to them and doing them.
import crowds { Crowd, JobStatus, Options, Point, Worker }
import ./job_helpers { Shift, beside, checked_job_tick, on }

const a = Worker { id: 0 }

// Plays the first 6 ticks of a game whose one job starts in tick 4.
fn begun_job() -> Shift {
  var shift = Shift(7, 3, (_, _) => false)
  shift.crowd.options.stuck_after = 1
  _ = shift.hire(Point(0, 1), :work(on(4, 1, 5)))
  expect shift.crowd.job(a) == JobStatus { job: on(4, 1, 5), has_started: false, ticks_left: 5 }
  shift.play_to(6)
  expect shift.crowd.job(a) == JobStatus { job: on(4, 1, 5), has_started: true, ticks_left: 3 }
  shift
}

type Meddling = nothing | same_job | no_allowance | walls | refused_calls

test "a job that's left alone finishes on time" {
  var shift = begun_job()
  match each(Meddling.all) {
    :nothing => {}
    :same_job => shift.crowd.assign(a, on(4, 1, 5))
    :no_allowance => {
      shift.crowd.options = Options { stuck_after: 1, searches_per_tick: 0, cells_per_tick: 0 }
    }
    :walls => {
      for (x, y) in [(3, 1), (5, 1), (4, 0), (4, 2)] { shift.crowd.add_wall(Point(x, y)) }
      shift.crowd.remove_wall(Point(4, 1))
    }
    :refused_calls => {
      expect shift.crowd.send(a, Point(7, 1)) fails :off_map(_)
      expect shift.crowd.assign(a, on(7, 1, 5)) fails :off_map(_)
      expect shift.crowd.add_wall(Point(4, 1)) fails :occupied(_)
    }
  }

  shift.play_to(30)
  expect shift.ticks_of(:started(a)) == [4] and shift.ticks_of(:finished(a)) == [9]
  expect shift.log.size == 2
}

type Ending = sent_back | sent_here | stopped | removed | other_job

test "a job that's ended isn't reported, and leaves its place free" {
  var shift = begun_job()
  ending = each(Ending.all)
  match ending {
    :sent_back => shift.crowd.send(a, Point(0, 1))
    :sent_here => shift.crowd.send(a, Point(4, 1))
    :stopped => shift.crowd.stop(a)
    :removed => shift.crowd.remove(a)
    :other_job => shift.crowd.assign(a, beside(4, 1, none))
  }

  expect shift.sees_by(:arrived(shift.hire(Point(6, 0), :walk(Point(4, 1)))), 12)
  shift.play_to(30)
  expect shift.ticks_of(:finished(a)) == []
  expect shift.log.has(:arrived(a)) == (ending is :sent_back | :sent_here)
}

test "a job of another length on the same cell starts afresh" {
  var shift = begun_job()
  ticks = each(1, 6, Int.max_value())
  shift.crowd.assign(a, on(4, 1, ticks))
  shift.play_to(30)
  expect shift.ticks_of(:started(a)) == [4, 7]
  expect shift.ticks_of(:finished(a)) == if ticks < 30 { [7 + ticks] } else { [] }
}

test "a worker that's sent to the place of its job arrives, and doesn't start" {
  var shift = Shift(7, 3, (_, _) => false)
  shift.crowd.send(shift.hire(Point(0, 1), :work(on(4, 1, 5))), Point(4, 1))
  expect shift.sees_by(:arrived(a), 4) and shift.log.size == 1
}

test "a lone worker on its place starts at once, whatever the allowance" {
  var shift = Shift(7, 3, (x, y) => x == 3 and y != 1)
  allowance = each(0, 1, 512)
  shift.crowd.options = Options {
    stuck_after: 1,
    searches_per_tick: allowance,
    cells_per_tick: allowance,
  }

  _ = shift.hire_for_good(Point(3, 1), [:work(each(on(3, 1, 20), beside(3, 0, 20)))])
  shift.play_to(90)
  expect shift.ticks_of(:finished(a)) == [21, 42, 63, 84] and shift.log.size == 2
}

fn hidden_rock() -> Shift {
  var shift = Shift(9, 5, (x, y) => (x == 3 and y != 4) or (x, y) == (4, 2) or (x, y) == (5, 1))
  _ = shift.hire(Point(2, 1), :work(beside(5, 1, 5)))
  shift
}

test "a job on a wall, off the map or for a stranger is refused" {
  var crowd = hidden_rock().crowd
  expect crowd.assign(a, on(5, 1, 5)) fails :wall(_)
  expect crowd.assign(a, beside(each(9, -1, Int.max_value()), 1, 5)) fails :off_map(_)
  expect crowd.assign(Worker { id: 1 }, on(0, 0, 5)) fails :unknown_worker(_)
  expect crowd.job(Worker { id: 1 }) fails :unknown_worker(_)
  expect crowd.job(a)?.job == beside(5, 1, 5)
}

test "a worker goes to the side that's nearest by walking" {
  var shift = hidden_rock()
  expect shift.sees_by(:started(a), 8) and shift.crowd.position(a) == Point(5, 2)
}

test "it goes to another if that one is walled" {
  var shift = hidden_rock()
  shift.play_to(2)
  shift.crowd.add_wall(Point(5, 2))
  expect shift.sees_by(:started(a), 30) and shift.crowd.position(a) == Point(6, 1)
}

test "a rock with no open side is waited for, until one is dug" {
  var shift = Shift(9, 9, (x, y) => (x - 4).abs() + (y - 4).abs() <= 1)
  _ = shift.hire(Point(0, 0), :work(beside(4, 4, 100)))
  shift.play_to(120)
  expect shift.ticks_of(:stuck(a)) == [100]
  shift.crowd.remove_wall(Point(4, 5))
  expect shift.sees_by(:started(a), 150) and shift.crowd.position(a) == Point(4, 5)
}

test "a walker who's following a worker to its place goes round it without a pause" {
  var shift = Shift(12, 3, (_, _) => false)
  _ = shift.hire(Point(2, 1), :work(on(5, 1, 50)))
  expect shift.sees_by(:arrived(shift.hire(Point(0, 1), :walk(Point(11, 1)))), 13)
}

test "a job beside the cell that a worker is working on is another job" {
  var shift = Shift(5, 1, (_, _) => false)
  _ = shift.hire(Point(0, 0), :work(on(0, 0, 10)))
  shift.play_to(5)
  shift.crowd.assign(a, beside(0, 0, 10))
  shift.play_to(6)
  expect shift.crowd.position(a) == Point(1, 0)
  shift.play_to(30)
  expect shift.ticks_of(:started(a)) == [1, 6] and shift.ticks_of(:finished(a)) == [16]
}

test "a worker whose target is walled keeps its job, and does it once the wall is down" {
  var shift = Shift { crowd: Crowd(7, 1, Options { stuck_after: 10 }) }
  _ = shift.hire(Point(0, 0), :work(on(6, 0, 3)))
  shift.crowd.add_wall(Point(6, 0))
  for tick in 1..=20 {
    shift.play_to(tick)
    expect shift.crowd.position(a) == Point(0, 0) and shift.crowd.job(a)?.job == on(6, 0, 3)
  }

  shift.crowd.remove_wall(Point(6, 0))
  shift.play_to(40)
  expect shift.ticks_of(:stuck(a)) == [10]
  expect shift.ticks_of(:started(a)) == [26] and shift.ticks_of(:finished(a)) == [29]
}

test "a tick reports arrivals and stuck workers first, and then starts and finishes" {
  var shift = Shift(3, 7, (x, y) => y % 2 == 1 or (x, y) == (1, 4))
  shift.crowd.options.stuck_after = 2
  [_, b, c, d] = [0, 2, 4, 6].map(y => shift.crowd.add(Point(0, y))) else panic("there are four")
  shift.give(a, :work(on(0, 0, 1)))
  shift.give(b, :work(on(2, 2, 5)))
  shift.give(c, :walk(Point(2, 4)))
  shift.give(d, :walk(Point(2, 6)))
  expect checked_job_tick(edit shift.crowd) == [:started(a)]
  expect checked_job_tick(edit shift.crowd) == [:stuck(c), :arrived(d), :finished(a), :started(b)]
}
