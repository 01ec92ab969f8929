// Jobs at full size: the longest way round, the deepest dead end, a large map and a crush.
import crowds { Crowd, Event, Job, Point }

const width = 65_472

fn expect_by(edit crowd: Crowd, event: Event, ticks: Int) {
  for _ in 0..ticks {
    if crowd.tick().has(event) { return }
  }

  panic("{event} didn't come in {ticks} ticks, on a map of {crowd.width} by {crowd.height}")
}

fn longest_way_round() {
  var crowd = Crowd(width, 3)
  for x in 1..width - 1 { crowd.add_wall(Point(x, 1)) }
  crowd.assign(crowd.add(Point(0, 1)), Job { target: :on(Point(0, 1)), ticks: none })
  walker = crowd.add(Point(1, 0))
  crowd.send(walker, Point(1, 2))
  expect_by(edit crowd, :arrived(walker), 2 * width + 40)
}

fn deepest_dead_end() {
  var crowd = Crowd(width, 3)
  crowd.options.searches_per_tick = 540
  for x in 3..width {
    for y in [0, 2] { crowd.add_wall(Point(x, y)) }
  }

  face = Point(width - 1, 1)
  (miner, hauler) = (crowd.add(face), crowd.add(Point(width - 20, 1)))
  crowd.send(hauler, face)
  for _ in 0..2 * width + 500 {
    crowd.assign(miner, Job { target: :beside(Point(width - 1, 0)), ticks: 20 })
    if crowd.tick().has(:arrived(hauler)) { return }
  }

  panic("the hauler was kept out")
}

fn large_map() {
  var crowd = Crowd(2048, 2048)
  miner = crowd.add(Point(0, 0))
  crowd.assign(miner, Job { target: :beside(Point(2047, 2047)), ticks: 1 })
  expect_by(edit crowd, :finished(miner), 4200)
}

fn one_stove() {
  var crowd = Crowd(40, 40)
  for k in 0..300 {
    crowd.assign(crowd.add(Point(k % 40, k / 40)), Job { target: :on(Point(20, 20)), ticks: 5 })
  }

  for _ in 0..300 * 30 { _ = crowd.tick() }
  if crowd.workers().any(worker => crowd.job(worker) is not none) { panic("a cook had no turn") }
}

fn main() {
  longest_way_round()
  deepest_dead_end()
  large_map()
  one_stove()
}
