import ./helpers { walk }

test "undoing puts back every route, whether it was replaced once, twice or not at all" {
  var booked = Schedule(8, 8), draft = Draft(8, 8)
  for x in 0..4 { _ = booked.add(Cell(x, 0)) }
  before = copy booked

  _ = draft.lift(edit booked, 0)
  draft.pin_bystander(booked, 3)
  draft.impose(edit booked, 0, walk(0, 0, "ee"))
  expect draft.next_displaced() == (1, Cell(1, 0)) and not booked.has_route(2)
  booked.book(1, walk(1, 0, "s"))
  _ = draft.lift(edit booked, 1)
  booked.book(1, walk(1, 0, "ss"))

  draft.undo(edit booked)
  expect booked.routes == before.routes and booked.reserved == before.reserved
  for x in 0..4 { expect booked.holder(31, Cell(x, 0)) == x }
  expect draft.pinned == Reservations(8, 8)
  expect draft.next_displaced() is none
}
