// Traffic lights for long corridors. Without them, workers who can't see the far end would walk in
// from both ends, and one side would be driven all the way back out.
import ./cell { Cell }
import ./route { horizon }

// Once an end has let a worker in, others may follow for this long.
const green_time = horizon

// A queue is forgotten if nobody in it has asked for this long.
const queue_memory = 2 * horizon

// A corridor, as a worker who's about to enter sees it. The entrance and exit are its own end
// cells.
pub data Corridor { entrance: Cell, exit: Cell, length: Size, has_oncoming: Bool }

type Signal = green_until(Int) | red(Queue)

data Queue { since: Int, last_asked: Int }

// An entrance has no signal until somebody comes to it.
pub type Signals { at: Map<Cell, Signal> }

pub fn Signals.new() -> Signals { Signals { at: Map() } }

// Says whether a worker may enter now, and if not, records that it's waiting.
pub fn Signals.admit(edit self, corridor: Corridor, now: Int) -> Bool {
  if @is_green(corridor.entrance, now) { return true }
  since = @waiting_since(corridor.entrance, now) else now
  is_far_ends_turn = @is_green(corridor.exit, now)
    or (@waiting_since(corridor.exit, now) is some(theirs)
      and (theirs, corridor.exit.packed) < (since, corridor.entrance.packed))

  // A corridor that workers live in may never clear. After twice the time that the far end's turn
  // should take, it's left to rank.
  is_overdue = now - since >= 2 * (corridor.length + green_time)
  if (corridor.has_oncoming or is_far_ends_turn) and not is_overdue {
    @at[corridor.entrance] = :red(Queue { since, last_asked: now })
    return false
  }

  @at[corridor.entrance] = :green_until(now + green_time)
  true
}

fn Signals.is_green(self, entrance: Cell, now: Int) -> Bool {
  @at.get(entrance) is some(:green_until(end)) and now < end
}

fn Signals.waiting_since(self, entrance: Cell, now: Int) -> Int? {
  some(:red(queue)) = @at.get(entrance) else return none
  if now - queue.last_asked < queue_memory { queue.since } else { none }
}
