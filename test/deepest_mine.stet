// A hauler gets past a busy miner in the deepest straight dead end that a map can hold, whichever
// way that runs. It starts near the face, to save the first walk in.
import crowds { Crowd, Options, Point }

const width = 65_472

fn point(steps_from_face: Int, y: Int, runs_east: Bool) -> Point {
  Point(if runs_east { width - 1 - steps_from_face } else { steps_from_face }, y)
}

fn hauler_arrives(runs_east: Bool) -> Bool {
  // Moving a worker out of a corridor follows it twice, which is 510 searches here.
  var crowd = Crowd(width, 3, Options { searches_per_tick: 540 })
  for steps in 0..width - 3 {
    for y in [0, 2] { crowd.add_wall(point(steps, y, runs_east)) }
  }

  (face, pile) = (point(0, 1, runs_east), point(4, 1, runs_east))
  (miner, hauler) = (crowd.add(face), crowd.add(point(20, 1, runs_east)))
  crowd.send(miner, pile)
  crowd.send(hauler, face)
  for _ in 0..2 * width + 500 {
    events = crowd.tick()
    if events.has(:arrived(hauler)) { return true }
    if events.has(:arrived(miner)) {
      crowd.send(miner, if crowd.position(miner) == face { pile } else { face })
    }
  }

  false
}

fn main() {
  for runs_east in [true, false] {
    if not hauler_arrives(runs_east) { panic("the hauler was kept out") }
  }
}
