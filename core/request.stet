// What's kept for a worker that has been asked off its cell, until it has left.

pub data Request {
  // It's from the same counter as ranks and trips, so it says which came first.
  ticket: Size,
  // The tick by which the worker should have left.
  deadline: Int,
  // Whether its own route took all the searches in its last turn, so that this has the next.
  has_next_turn: Bool = false,
  // The latest tick in which it was found to have no room.
  shut_in_at: Int? = none,
}
