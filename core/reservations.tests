import sim
import tasks
import ./helpers { collide, walk }

fn Reservations.has_room_for(self, wanted: Route) -> Bool {
  @clashes(wanted) == Clashes { cells: 0, borders: 0 }
}

test "a booking shuts out exactly the routes that would collide with it" {
  steps = ["e", "s", "w", "n", "."]
  walks = steps.flat_map(first => steps.map(second => "{first}{second}"))
  for booked in walks.map(path => walk(3, 3, path)) {
    var stack = Reservations(8, 8)
    stack.book(booked)
    for (x, y) in [(3, 3), (4, 3), (3, 4), (2, 2), (5, 3), (3, 2)] {
      for wanted in walks.map(path => walk(x, y, path)) {
        expect stack.has_room_for(wanted) == not collide(booked, wanted)
      }
    }
  }
}

test "a route that has been rolled and canceled leaves nothing behind" {
  var stack = Reservations(8, 8)
  booked = walk(1, 1, "eswn")
  stack.book(booked)

  // With more pages than a route is worth, it's rolled by the route.
  for tile in 0..each(0, 2) { stack.add_page(tile) }
  stack.roll([booked])
  expect stack.has(0, Cell(2, 1)) and stack.has(horizon, Cell(1, 1))
  stack.cancel(walk(2, 1, "swn"))
  expect stack.pages.all(page => page.all(word => word == 0))
}

test "booking a shared cell or a swap is a panic" {
  second = each(walk(3, 1, "w"), walk(2, 1, "w"))
  sim.allow_panics(1)
  expect tasks.isolated(() => {
    var stack = Reservations(8, 8)
    stack.book(walk(1, 1, "e"))
    stack.book(second)
  }) fails _
}
