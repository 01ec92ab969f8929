// Keeps its own account of how near each worker has been, and judges stuck reports by that.
import crowds { Crowd, Event, Point, Worker }
import ./helpers { checked_tick, plain_distance }

// The walls have to stay as they are, and every goal has to be given through `send`.
pub type Referee { pub crowd: Crowd, records: Map<Worker, Record> = Map() }

data Record { nearest: Int?, waited: Int = 0 }

pub fn Referee.new(take crowd: Crowd) -> Referee { Referee { crowd } }

pub fn Referee.send(edit self, worker: Worker, goal: Point) {
  if @crowd.goal(worker) == goal { return }
  @crowd.send(worker, goal)
  @records[worker] = Record { nearest: plain_distance(@crowd, @crowd.position(worker), goal) }
}

pub fn Referee.tick(edit self) -> List<Event> {
  events = checked_tick(edit @crowd)
  for worker in copy @crowd.workers() {
    waited = @count_tick(worker)
    expect events.has(:stuck(worker)) == (waited == @crowd.options.stuck_after)
    expect @crowd.is_stuck(worker) == (waited >= @crowd.options.stuck_after)
  }

  events
}

// Returns how many ticks a worker has now gone without headway.
fn Referee.count_tick(edit self, worker: Worker) -> Int {
  goal = @crowd.goal(worker) else return 0
  distance = plain_distance(@crowd, @crowd.position(worker), goal)
  edit record = @records.get(worker) else panic("its goal wasn't given through the referee")
  if distance is some(steps) and record.nearest is some(least) and steps < least {
    record = Record { nearest: distance }
  } else {
    record.waited += 1
  }

  record.waited
}
