import crowds { Crowd, Event, Options, Point, Worker }
import ./helpers { checked_tick, scene }

const first = Worker { id: 0 }

// Returns each event with its tick, counting from 1.
fn events_in(edit crowd: Crowd, ticks: Int) -> List<(Int, Event)> {
  var events = List<(Int, Event)>()
  for tick in 1..=ticks {
    for event in checked_tick(edit crowd) { events.push((tick, event)) }
  }

  events
}

test "a walled-in worker is reported once, on the chosen tick, and goes on when it's let out" {
  stuck_after = each(1, 7)
  var crowd = scene("A#.a", Options { stuck_after })
  expect events_in(edit crowd, 20) == [(stuck_after, :stuck(first))]
  expect crowd.is_stuck(first) and crowd.last_work.searches == 0 and crowd.last_work.cells == 0
  crowd.remove_wall(Point(1, 0))
  expect events_in(edit crowd, 1).is_empty() and not crowd.is_stuck(first)
  expect events_in(edit crowd, 20) == [(2, :arrived(first))]
}

test "neither a walking worker nor an idle one is stuck" {
  var crowd = scene("*A{".".repeat(199)}a", Options { stuck_after: 1 })
  expect events_in(edit crowd, 220) == [(200, :arrived(Worker { id: 1 }))]
}

test "a worker that gets no allowance is reported too" {
  var crowd = scene("A..a", Options { stuck_after: 5, searches_per_tick: 0 })
  expect events_in(edit crowd, 20) == [(5, :stuck(first))]
}

test "repeating an order doesn't put off the report, and a new goal starts the count again" {
  var crowd = scene("A#.a", Options { stuck_after: 5 })
  _ = events_in(edit crowd, 3)
  (goal, ticks) = each((Point(3, 0), 2), (Point(2, 0), 5))
  crowd.send(first, goal)
  expect events_in(edit crowd, 20) == [(ticks, :stuck(first))]
}
