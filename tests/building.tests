// Workers keep setting off while the walls change all the time.
import crowds { Crowd, Options, Point }
import ./helpers { checked_tick }

fn tick_while_building(edit crowd: Crowd, site: Point) {
  if crowd.is_floor(site) { crowd.add_wall(site) } else { crowd.remove_wall(site) }
  _ = checked_tick(edit crowd)
}

test "a far worker sets off at once, though nearer ones share its goal" {
  var crowd = Crowd(200, 9)
  goal = Point(0, 4)
  for y in 1..=8 {
    crowd.send(crowd.add(Point(100, y)), goal)
    tick_while_building(edit crowd, Point(0, 0))
  }

  far = crowd.add(Point(199, 4))
  crowd.send(far, goal)
  for _ in 0..50 { tick_while_building(edit crowd, Point(0, 0)) }
  expect crowd.position(far) == Point(149, 4)
}

test "short trips don't each wait for the renewal of a long one" {
  var crowd = Crowd(4000, 4)
  for y in 1..=2 { crowd.send(crowd.add(Point(3999, y)), Point(0, y)) }
  _ = checked_tick(edit crowd)

  // A long trip's field now takes 9 ticks, and the short ones take 5 between them.
  crowd.options.cells_per_tick = 2000
  for _ in 0..10 { tick_while_building(edit crowd, Point(0, 0)) }
  nearby = List.filled_by(30, index => crowd.add(Point(10 * index, 3)))
  for index, worker in nearby { crowd.send(worker, Point(10 * index + 4, 3)) }
  for _ in 0..30 { tick_while_building(edit crowd, Point(0, 0)) }
  expect nearby.count(worker => crowd.goal(worker) is none) == 30
}
