// Two routes collide just when they'd reserve the same place.
part of schedule

proof fn a_free_route_hits_nobody(reserved: Reservations, routes: [Route], cells: Route) {
  require holds_just(reserved, routes)
  require every place: Place { not (reserved.holds(place) and takes(cells, place)) }
  claim every other in routes {
    if not is_lifted(other) {
      not would_collide(cells, other) and not would_collide(other, cells)
    }
  } by {
    a_collision_shares_a_place(cells, other)
  }
}

proof fn a_collision_shares_a_place(a: Route, b: Route) {
  require every place: Place { not (takes(a, place) and takes(b, place)) }
  claim not would_collide(a, b) and not would_collide(b, a)

  prove every tick in 0..32 { a[tick] != b[tick] } by {
    prove takes(a, stood_on(a, tick)) and takes(b, stood_on(b, tick))
  }

  prove every tick in 1..32 { a[tick] != b[tick - 1] or b[tick] != a[tick - 1] } by {
    prove takes(a, crossed(a, tick)) and takes(b, crossed(a, tick))
  }
}

proof fn nobody_shares_with(routes: [Route], worker: Size, width: Side, height: Side) {
  require worker < routes.size, not is_lifted(routes[worker]), are_apart(routes)
  require every cells in routes { is_lifted(cells) or is_walk(cells, width, height) }
  claim every other in 0..routes.size {
    if other != worker and not is_lifted(routes[other]) {
      every place: Place {
        not (takes(routes[worker], place) and takes(routes[other], place))
      }
    }
  }
}

proof fn roll_together(
  reserved: Reservations,
  rolled: Reservations,
  routes: [Route],
  advanced: [Route],
) {
  require holds_just(reserved, routes), advanced.size == routes.size
  require every place: Place { rolled.holds(place) == reserved.will_hold(place) }
  require every worker in 0..routes.size {
    follows_on(advanced[worker], routes[worker])
      and not is_lifted(routes[worker])
      and not is_lifted(advanced[worker])
  }

  claim holds_just(rolled, advanced)

  prove every place: Place {
    rolled.holds(place) == any worker in 0..advanced.size {
      not is_lifted(advanced[worker]) and takes(advanced[worker], place)
    }
  } by {
    prove every worker in 0..routes.size {
      takes(advanced[worker], place)
        == (place.can_be_rolled_to() and takes(routes[worker], place.before_roll()))
    }
  }
}

proof fn whoever_is_there_holds_it(booked: Schedule, tick: Tick, cell: Cell) {
  require cell.is_on_map(booked.width, booked.height)
  claim booked.reserved.tiling.covers(cell)
  claim every cells in booked.routes {
    cells[tick] != cell
      or booked.reserved.holds(Place { tick, board: reservations.taken_cells, cell })
  }
}
