import crowds { Crowd, Event, Job, JobStatus, Length, Options, Point, Side, Target, Worker }
import ./helpers { checked_tick, positions }

pub fn on(x: Int, y: Int, ticks: Length?) -> Job { Job { target: :on(Point(x, y)), ticks } }

pub fn beside(x: Int, y: Int, ticks: Length?) -> Job { Job { target: :beside(Point(x, y)), ticks } }

fn is_place_for(target: Target, at: Point) -> Bool {
  match target {
    :on(point) => at == point
    :beside(point) => (at.x - point.x).abs() + (at.y - point.y).abs() == 1
  }
}

// Runs one tick, and judges it by the rules for jobs too.
pub fn checked_job_tick(edit crowd: Crowd) -> List<Event> {
  (jobs, before) = (crowd.workers().map(worker => crowd.job(worker)), positions(crowd))
  events = checked_tick(edit crowd)
  for index, worker in crowd.workers() {
    (starts, finishes) = (events.has(:started(worker)), events.has(:finished(worker)))
    status = jobs[index] else {
      expect not starts and not finishes and crowd.job(worker) is none
      continue
    }

    if status.has_started or starts {
      expect is_place_for(status.job.target, crowd.position(worker))
      expect not crowd.is_stuck(worker) and not events.has(:stuck(worker))
    }

    if not status.has_started {
      expect not finishes and crowd.job(worker) == JobStatus { ..status, has_started: starts }
      continue
    }

    expect crowd.position(worker) == before[index] and not starts
    expect finishes == (status.ticks_left == 1)
    expect crowd.job(worker)
      == if finishes {
        none
      } else {
        JobStatus { ..status, ticks_left: status.ticks_left.map(left => left - 1) }
      }
  }

  events
}

pub type Order = walk(Point) | work(Job)

// A game that keeps the ticks of its events. A worker with a round of orders goes round for ever.
pub data Shift {
  crowd: Crowd,
  now: Int = 0,
  log: Map<Event, List<Int>> = Map(),
  // The ticks in which each worker arrived or finished.
  end_ticks: Map<Worker, List<Int>> = Map(),
  rounds: Map<Worker, List<Order>> = Map(),
}

pub fn Shift.new(width: Side, height: Side, is_wall: fn(Int, Int) -> Bool) -> Shift {
  var crowd = Crowd(width, height)
  for y in 0..height {
    for x in 0..width {
      if is_wall(x, y) { crowd.add_wall(Point(x, y)) }
    }
  }

  Shift { crowd }
}

pub fn Shift.give(edit self, worker: Worker, order: Order) {
  match order {
    :walk(goal) => @crowd.send(worker, goal)
    :work(job) => @crowd.assign(worker, job)
  }
}

pub fn Shift.hire(edit self, at: Point, order: Order) -> Worker {
  worker = @crowd.add(at)
  @give(worker, order)
  worker
}

pub fn Shift.hire_for_good(edit self, at: Point, take round: List<Order>) -> Worker {
  worker = @hire(at, round[0])
  @rounds[worker] = round
  worker
}

pub fn Shift.ticks_of(self, event: Event) -> List<Int> { @log.get(event) else [] }

pub fn Shift.ends(self, worker: Worker) -> [Int] { @end_ticks.get(worker) else [] }

// The most ticks that a worker has gone without arriving or finishing.
pub fn Shift.longest_gap(self, worker: Worker) -> Int {
  ticks = [0] + @ends(worker) + [@now]
  List.filled_by(ticks.size - 1, index => ticks[index + 1] - ticks[index]).max() else 0
}

pub fn Shift.play_to(edit self, last: Int) {
  while @now < last {
    @now += 1
    for event in checked_job_tick(edit @crowd) {
      @log.get_or_insert(event, []).push(@now)
      if event is :arrived(worker) | :finished(worker) { @end_order(worker) }
    }
  }
}

fn Shift.end_order(edit self, worker: Worker) {
  @end_ticks.get_or_insert(worker, []).push(@now)
  round = @rounds.get(worker) else return
  @give(worker, round[@ends(worker).size % round.size])
}

// Plays until an event has happened, and returns whether that's by a tick.
pub fn Shift.sees_by(edit self, event: Event, limit: Int) -> Bool {
  while not @log.has(event) and @now < limit { @play_to(@now + 1) }
  @ticks_of(event).any(tick => tick <= limit)
}
