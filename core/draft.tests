import ./helpers { floor_where, walk }

test "undoing puts back every route, whether it was replaced once, twice or not at all" {
  floor = floor_where(8, 8, (_, _) => true)
  var booked = Schedule(8, 8), draft = Draft(8, 8)
  for x in 0..4 { _ = booked.add(Cell(x, 0), floor) }
  before = copy booked

  _ = draft.lift(edit booked, 0)
  draft.pin_bystander(booked, 3)
  draft.impose(edit booked, 0, walk(0, 0, "ee"), floor)
  expect draft.next_displaced() == (1, Cell(1, 0)) and not booked.has_route(2)
  booked.book(1, walk(1, 0, "s"), floor)
  _ = draft.lift(edit booked, 1)
  booked.book(1, walk(1, 0, "ss"), floor)

  draft.undo(edit booked, floor)
  expect booked.routes == before.routes and booked.reserved == before.reserved
  for x in 0..4 { expect booked.holder(31, Cell(x, 0)) == x }
  expect draft.pinned == Reservations(8, 8)
  expect draft.next_displaced() is none
}
