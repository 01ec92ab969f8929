// Traffic lights for corridors. Without them, workers would walk in from both ends and drive each
// other back out, or the two sides would cross one worker at a time.
import ./cell { Cell }
import ./route { horizon }

// Once a worker has gone in, others may follow for this long even if the far end is waiting.
const green_time = horizon

// A corridor, as a worker who's about to enter sees it. The entrance and exit are its own end
// cells.
pub data Corridor {
  entrance: Cell,
  exit: Cell,
  length: Size,
  // If not, the far end is a junction or a dead end, and has no signals.
  leads_to_room: Bool = true,
  // Whether the allowance ran out before its real end was found.
  is_cut_off: Bool = false,
  has_oncoming: Bool,
  // When the worker would step on the entrance.
  entry: Int,
}

// A turn is forced if it began against oncoming workers.
data Turn { first_entry: Int, last_entry: Int, is_forced: Bool }

fn Turn.covers(self, time: Int) -> Bool { time < @first_entry + green_time }

// Both maps are by entrance. An end keeps its latest turn until the other end has one.
pub type Signals { turns: Map<Cell, Turn>, queue_sizes: Map<Cell, Size> }

pub fn Signals.new() -> Signals { Signals { turns: Map(), queue_sizes: Map() } }

// Says whether a worker may enter, after queuing for a number of ticks.
pub fn Signals.allows(self, corridor: Corridor, waited: Int, now: Int) -> Bool {
  if corridor.is_cut_off { return false }
  (own, far) = (@turns.get(corridor.entrance), @turns.get(corridor.exit))

  // A corridor that workers live in may never clear. After twice the time that the far end's turn
  // should take, it's left to rank.
  held_for = if far is some(turn) { min(waited, now - turn.first_entry) } else { waited }
  if held_for >= 2 * (corridor.length + green_time) { return true }

  if own is some(turn) and turn.covers(corridor.entry) {
    return turn.is_forced or not corridor.has_oncoming
  }

  if corridor.has_oncoming { return false }
  if not @queue_sizes.has(corridor.exit) { return true }
  if far is some(turn) { not turn.covers(now) } else { own is none }
}

// Records that a worker's way in has been booked.
pub fn Signals.enter(edit self, corridor: Corridor, now: Int) {
  Corridor { entrance, exit, length, has_oncoming, entry, .. } = corridor
  _ = @turns.swap_remove(exit)

  // An end only gets two turns in a row if it forces one, or the corridor has fallen out of use.
  if edit @turns.get(entrance) is some(turn)
      and (turn.covers(entry) or not has_oncoming)
      and (now < turn.last_entry + length or @queue_sizes.has(exit)) {
    turn.first_entry = min(turn.first_entry, entry)
    turn.last_entry = max(turn.last_entry, entry)
  } else {
    @turns[entrance] = Turn { first_entry: entry, last_entry: entry, is_forced: has_oncoming }
  }
}

pub fn Signals.join_queue(edit self, entrance: Cell) {
  @queue_sizes.get_or_insert(entrance, 0) += 1
}

pub fn Signals.leave_queue(edit self, entrance: Cell) {
  size = @queue_sizes.swap_remove(entrance) else panic("a worker leaves a queue that it joined")
  if size > 1 { @queue_sizes[entrance] = size - 1 }
}
