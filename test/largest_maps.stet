// Two workers change ends on the widest map, the tallest, and a large square one.
import crowds { Crowd, Point }

fn main() {
  for (width, height) in [(65_472, 2), (2, 65_472), (2048, 2048)] {
    var crowd = Crowd(width, height), arrivals = 0
    (near, far) = (Point(0, 0), Point(width - 1, height - 1))
    crowd.send(crowd.add(near), far)
    crowd.send(crowd.add(far), near)

    // The spare ticks are for measuring the map and for passing each other.
    for _ in 0..width + height + 60 {
      for event in crowd.tick() {
        if event is :stuck(_) { panic("a worker is stuck") }
        arrivals += 1
      }
    }

    if arrivals != 2 {
      panic("a worker didn't cross the map of {width} by {height}")
    }
  }
}
