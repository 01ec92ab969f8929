// Asking workers off at full size: the longest file, a large crowd, a full map and a crush.
import crowds { Crowd, Point, Worker }

fn square(corner: Int, side: Size) -> List<Point> {
  List.filled_by(side * side, k => Point(corner + k % side, corner + k / side))
}

// Asks at some points once, and expects everyone there to have left within a number of ticks.
fn expect_all_leave(edit crowd: Crowd, points: [Point], ticks: Int) {
  var asked = Map<Point, Worker>()
  for at in points {
    crowd.ask_off(at)
    if crowd.worker_at(at) is some(worker) { asked[at] = worker }
  }

  for _ in 0..ticks {
    _ = crowd.tick()
    asked.retain((at, worker) => crowd.position(worker) == at)
    if asked.is_empty() { return }
  }

  panic("{asked.size} didn't leave in {ticks} ticks, on a map of {crowd.width} by {crowd.height}")
}

fn longest_file() {
  var crowd = Crowd(65_472, 1)
  crowd.options.searches_per_tick = 4096
  for x in 0..crowd.width - 1 { _ = crowd.add(Point(x, 0)) }
  expect_all_leave(edit crowd, [Point(0, 0)], 30)
}

fn large_crowd() {
  var crowd = Crowd(2048, 2048)
  for at in square(1000, 100) { _ = crowd.add(at) }
  expect_all_leave(edit crowd, [Point(1050, 1050)], 1)
  expect_all_leave(edit crowd, square(1000, 100), 50)
}

fn full_map() {
  var crowd = Crowd(40, 40)
  for at in square(0, 40) {
    _ = crowd.add(at)
    crowd.ask_off(at)
  }

  for _ in 0..200 { _ = crowd.tick() }
  crowd.remove(Worker { id: 0 })
  expect_all_leave(edit crowd, square(0, 40), 50)
}

fn crush() {
  var crowd = Crowd(40, 40)
  for k in 0..300 { crowd.send(crowd.add(Point(k % 40, k / 40)), Point(20, 20)) }
  for _ in 0..100 { _ = crowd.tick() }
  expect_all_leave(edit crowd, square(15, 11), 50)
}

fn main() {
  longest_file()
  large_crowd()
  full_map()
  crush()
}
