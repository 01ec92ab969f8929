// Workers keep setting off while the walls change all the time.
import crowds { Crowd, Point }
import ./helpers { checked_tick }

fn tick_while_building(edit crowd: Crowd, site: Point) {
  if crowd.is_floor(site) { crowd.add_wall(site) } else { crowd.remove_wall(site) }
  _ = checked_tick(edit crowd)
}

test "a far worker sets off at once, though nearer ones share its goal" {
  var crowd = Crowd(200, 9)
  goal = Point(0, 4)
  for y in 1..=8 {
    crowd.send(crowd.add(Point(100, y)), goal)
    tick_while_building(edit crowd, Point(0, 0))
  }

  far = crowd.add(Point(199, 4))
  crowd.send(far, goal)
  for _ in 0..50 { tick_while_building(edit crowd, Point(0, 0)) }
  expect crowd.position(far) == Point(149, 4)
}
