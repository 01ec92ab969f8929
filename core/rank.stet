// Who goes first. A worker takes a rank when it's first held up, and keeps it for the rest of its
// trip. If ranks rose and fell on the way, two workers could take turns at driving each other down
// a long corridor.

// A rank is lost after this many failures, or a worker that can never arrive would stand in the way
// of all who came after it.
const max_failures = 12

pub data Rank {
  // These two are tickets from one counter, so they say what happened first.
  waiting_since: Size,
  granted: Size,
  // Pushes that failed though no senior was in the way, since the worker last made headway.
  failures: Size,
}

pub fn Rank.new(ticket: Size) -> Rank {
  Rank { waiting_since: ticket, granted: ticket, failures: 0 }
}

// Each loan counts as a failure, so two workers can't keep a rank alive by lending it to and fro.
pub fn Rank.lent(self, ticket: Size) -> Rank {
  claim if ticket > @granted { result.is_above(self) }
  claim result.failures > @failures

  Rank { ..self, granted: ticket, failures: @failures + 1 }
}

pub fn Rank.after_failure(self) -> Rank? {
  claim (result is none) == (@failures + 1 >= 12)
  claim if result is some(kept) {
    kept.waiting_since == @waiting_since and kept.failures > @failures
  }

  if @failures + 1 < max_failures { Rank { ..self, failures: @failures + 1 } } else { none }
}

// The longer waiter goes first. Where a rank has been lent, the latest to be given it does.
pub fn Rank.is_above(self, other: Rank) -> Bool {
  claim if @waiting_since < other.waiting_since { result }

  (@waiting_since, other.granted) < (other.waiting_since, @granted)
}

pub proof fn ranks_never_go_in_a_circle(a: Rank, b: Rank, c: Rank) {
  claim not (a.is_above(b) and b.is_above(a))
  claim if a.is_above(b) and b.is_above(c) { a.is_above(c) }
  claim if a.granted != b.granted { a.is_above(b) or b.is_above(a) }
}
