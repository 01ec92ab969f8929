// Who goes first. A worker takes a rank when it's first held up, and keeps it for the rest of its
// trip. If ranks rose and fell on the way, two workers could take turns at driving each other down
// a long corridor.

// A rank is lost after this many failures, or a worker that can never arrive would stand in the way
// of all who came after it.
const max_failures = 12

pub data Rank {
  // These two are tickets from one counter, so they say what happened first.
  waiting_since: Size,
  granted: Size,
  // Pushes that failed though no senior was in the way, since the worker last made headway.
  failures: Size,
}

pub fn Rank.new(ticket: Size) -> Rank {
  Rank { waiting_since: ticket, granted: ticket, failures: 0 }
}

// Each loan counts as a failure, so two workers can't keep a rank alive by lending it to and fro.
pub fn Rank.lent(self, ticket: Size) -> Rank {
  Rank { ..self, granted: ticket, failures: @failures + 1 }
}

pub fn Rank.after_failure(self) -> Rank? {
  if @failures + 1 < max_failures { Rank { ..self, failures: @failures + 1 } } else { none }
}

// The longer waiter goes first. Where a rank has been lent, the latest to be given it does.
pub fn Rank.is_above(self, other: Rank) -> Bool {
  (@waiting_since, other.granted) < (other.waiting_since, @granted)
}
