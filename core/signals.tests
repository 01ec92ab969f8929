const eastward = Corridor {
  entrance: Cell(0, 0),
  exit: Cell(49, 0),
  length: 50,
  has_oncoming: false,
}

const westward = Corridor { ..eastward, entrance: eastward.exit, exit: eastward.entrance }
const against_traffic = Corridor { ..westward, has_oncoming: true }

test "a waiter stops the stream from the far end, and then each end has a turn" {
  var signals = Signals()
  expect signals.admit(eastward, 0) and not signals.admit(against_traffic, 1)
  expect signals.admit(eastward, 30) and not signals.admit(eastward, 31)
  expect signals.admit(westward, 50) and not signals.admit(eastward, 51)
  expect signals.admit(westward, 80) and not signals.admit(westward, 81)
  expect signals.admit(eastward, 100)
}

test "a waiter who has left is forgotten" {
  var signals = Signals()
  expect not signals.admit(against_traffic, 0)
  expect not signals.admit(eastward, 61) and signals.admit(eastward, 62)
}

test "nobody waits for good at a corridor that never clears" {
  var signals = Signals()
  for now in 0..162 { expect not signals.admit(against_traffic, now) }
  expect signals.admit(against_traffic, 162)
}
