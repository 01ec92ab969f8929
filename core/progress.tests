test "shuffling to and fro is reported once, and again after some headway" {
  var progress = Progress(), reported = List<Int>()
  for tick, gain in [1, -1, 1, -1, 1, -1, 1, 1, 0, 0, 0, 0, 0] {
    if progress.record(gain, 4) { reported.push(tick) }
  }

  expect reported == [4, 11]
}
