// What's kept for a worker that has been asked off its cell, until it has left.
import ./cell { Cell }

// The latest tick in which a worker was found to have no way off, and the cells of any that it will
// have once some jobs end.
pub data ShutIn { seen_at: Int, way: List<Cell> }

pub data Request {
  // It's from the same counter as ranks and trips, so it says which came first.
  ticket: Size,
  // The tick by which the worker should have left.
  deadline: Int,
  // Whether its own route took all the searches in its last turn, so that this has the next.
  has_next_turn: Bool = false,
  shut_in: ShutIn? = none,
}
