// A tick only uses the searches that its workers need, however many are allowed.
import crowds { Point }
import random
import ./helpers { scene }
import ./job_helpers { Shift, on }

fn Shift.play_thriftily_to(edit self, last: Int) {
  while @now < last {
    @play_to(@now + 1)
    expect @crowd.last_work.searches <= 16
  }
}

test "a worker that's asked off beside a job in the door of a small room takes a few searches" {
  var shift = Shift { crowd: scene("..##..\n......\n##....") }
  shift.crowd.options.searches_per_tick = each(512, 1_000_000)
  _ = shift.hire(Point(2, 1), :work(on(2, 1, 50)))
  asked = shift.crowd.add(Point(3, 1))
  shift.play_thriftily_to(1)
  shift.crowd.send(asked, Point(0, 0))
  shift.crowd.ask_off(Point(3, 1))
  while shift.crowd.position(asked) == Point(3, 1) {
    expect shift.now < 4
    shift.play_thriftily_to(shift.now + 1)
  }

  shift.play_thriftily_to(70)
  expect shift.log.has(:arrived(asked))
}

test "so does one whose goal is walled in while others have the cells" {
  walls = [(5, 2), (6, 2), (7, 3), (7, 4), (5, 5), (6, 5), (4, 4)]
  var shift = Shift(1024, 1024, (x, y) => walls.has((x, y)))
  _ = shift.hire(Point(0, 0), :walk(Point(6, 4)))
  shift.play_thriftily_to(1)
  shift.crowd.add_wall(Point(4, 3))
  for k in 0..3 {
    _ = shift.hire(Point(20 + k, 20), :walk(Point(1000 + k, 1000)))
  }

  shift.play_thriftily_to(30)
}

test "so does one whose old distances lead through a new wall, into a ring" {
  drawing =
    each("A...###\n.....a#\n...#..#\n...####", "A...####\n.......#\n...#.#a#\n...#...#\n...#####")

  var shift = Shift { crowd: scene(drawing) }
  shift.play_thriftily_to(1)
  shift.crowd.options.cells_per_tick = 0
  shift.crowd.add_wall(Point(3, 1))
  shift.play_thriftily_to(30)
}

// The door's two sides are 126 steps apart, and it's opened when only one has been measured.
test "so does one that looks along distances that were measured as a door was opened" {
  var shift = Shift(100, 3, (x, y) => y == 1 and x < 99)
  _ = shift.hire(Point(10, 2), :work(on(10, 2, 500)))
  shift.play_thriftily_to(1)
  shift.crowd.options.cells_per_tick = 10
  _ = shift.hire(Point(0, 2), :walk(Point(0, 0)))
  shift.play_thriftily_to(each(2..20))
  shift.crowd.remove_wall(Point(37, 1))
  shift.play_thriftily_to(60)
}

// A room's corner leads to a few more cells. Walls and jobs keep coming and going, mostly in that
// corner, and the distances are often out of date.
test "no tick of a small game comes near a large allowance" (seed: u32) {
  set_time_limit(120s)
  var rng = random.new(seed)
  var shift = Shift(6 + rng.below(2), 3, (x, y) => (x, y) == (3, 0) or (x > 3 and y == 2))
  shift.crowd.options.searches_per_tick = 10_000
  crew = [0, 1].map(y => shift.crowd.add(Point(0, y)))
  for tick in 1..=100 {
    at = if rng.chance(0.4) {
      Point(3, 1)
    } else {
      Point(rng.below(shift.crowd.width), rng.below(shift.crowd.height))
    }

    worker = crew[rng.below(2)]
    if not shift.crowd.is_floor(at) {
      shift.crowd.remove_wall(at)
    } else if rng.chance(0.3) {
      shift.crowd.add_wall(at) catch :occupied(_) { shift.crowd.ask_off(at) }
    } else {
      shift.give(worker, if rng.chance(0.7) { :walk(at) } else { :work(on(at.x, at.y, 9)) })
    }

    shift.crowd.options.cells_per_tick = rng.below(60)
    shift.play_to(tick)
    expect shift.crowd.last_work.searches <= 16 * crew.size
  }
}
