import ./helpers { walk }

test "undoing puts back every route, whether it was replaced once, twice or not at all" {
  var booked = Schedule(8, 8), draft = Draft(8, 8)
  for x in 0..3 { _ = booked.add(Cell(x, 0)) }
  before = copy booked

  for (worker, steps) in [(0, "s"), (1, "s"), (1, "ss")] {
    draft.displace(edit booked, worker)
    expect draft.next_displaced() == (worker, Cell(worker, 0))
    booked.book(worker, walk(worker, 0, steps))
  }

  draft.pin(booked.route_of(0))
  draft.displace(edit booked, 2)
  draft.undo(edit booked)
  expect booked == before and draft.pinned == Reservations(8, 8)
  expect draft.next_displaced() is none
}
