const west = Cell(0, 0)
const east = Cell(49, 0)
const eastward = Corridor { entrance: west, exit: east, length: 50, has_oncoming: false, entry: 0 }
const westward = Corridor { ..eastward, entrance: east, exit: west }
const against_traffic = Corridor { ..westward, has_oncoming: true }

// A worker asks, and if it's allowed, books a way in that's some steps ahead.
fn Signals.admit(edit self, way: Corridor, now: Int, waited: Int = 0, steps: Int = 0) -> Bool {
  corridor = Corridor { ..way, entry: now + steps }
  is_allowed = @allows(corridor, waited, now)
  if is_allowed { @enter(corridor, now) }
  is_allowed
}

test "a waiter stops the stream from the far end, and then each end has a turn" {
  var signals = Signals()
  expect signals.admit(eastward, 0) and not signals.admit(against_traffic, 1)
  signals.join_queue(east)
  expect signals.admit(eastward, 30) and not signals.admit(eastward, 31)
  signals.join_queue(west)
  expect signals.admit(westward, 50) and not signals.admit(eastward, 51)
  expect signals.admit(westward, 80) and not signals.admit(westward, 81)
  expect signals.admit(eastward, 100)
}

test "a turn is counted by when workers step in, whichever of them asks first" {
  var signals = Signals()
  expect signals.admit(eastward, 0, steps: 20) and signals.admit(eastward, 0, steps: 5)
  signals.join_queue(east)
  expect signals.admit(eastward, 10, steps: 25) and not signals.admit(eastward, 10, steps: 26)
}

test "an end gets a whole new turn at a corridor that has fallen out of use" {
  var signals = Signals()
  expect signals.admit(eastward, 0) and signals.admit(eastward, 50)
  signals.join_queue(east)
  expect signals.admit(eastward, 80) and not signals.admit(eastward, 81)
}

test "a waiter who has left is forgotten" {
  var signals = Signals()
  expect signals.admit(eastward, 0)
  for _ in 0..2 { signals.join_queue(east) }
  for _ in 0..2 {
    expect not signals.admit(eastward, 40)
    signals.leave_queue(east)
  }

  expect signals.admit(eastward, 40)
}

test "nobody waits for good at a corridor that never clears" {
  var signals = Signals()
  for now in 0..162 { expect not signals.admit(against_traffic, now, waited: now) }
  expect signals.admit(against_traffic, 162, waited: 162)

  // The rest of its queue follows, and the far end's patience starts again.
  expect signals.admit(against_traffic, 192) and not signals.admit(against_traffic, 193)
  head_on = Corridor { ..eastward, has_oncoming: true }
  expect not signals.admit(head_on, 323, waited: 323) and signals.admit(head_on, 324, waited: 324)
}
