const goal = Goal { cell: Cell(0, 0), number: 0 }
const near = Cell(2, 0)
const far = Cell(99, 0)
const plenty = 10_000

fn requested_atlas() -> Atlas {
  var atlas = Atlas(100, 3)
  expect atlas.acquire(goal.cell) == goal
  atlas.request(goal, near)
  atlas
}

test "a shared field is measured once, and grows for a worker that's beyond it" {
  var atlas = requested_atlas()
  expect atlas.measure(plenty) > 0 and not atlas.field_to(goal).covers(far)
  expect atlas.acquire(goal.cell) == goal
  atlas.request(goal, Cell(5, 1))
  expect atlas.measure(plenty) == 0
  atlas.request(goal, far)
  expect atlas.measure(plenty) > 0 and atlas.field_to(goal).covers(far)

  atlas.release(goal)
  expect atlas.field_to(goal).covers(near)
  atlas.release(goal)
  expect atlas.numbers.is_empty() and atlas.entries.all(entry => entry.field.blocks.is_empty())
}

test "a new wall renews a field, even if it's built in the middle of the survey" {
  var atlas = requested_atlas()
  _ = atlas.measure(each(20, plenty))
  atlas.set_wall(Cell(1, 0), true)
  _ = atlas.measure(plenty)
  expect atlas.field_to(goal).gain(near, Cell(3, 0)) == -1  // The stale field is still in use.
  atlas.request(goal, near)
  _ = atlas.measure(plenty)
  expect atlas.field_to(goal).ideal_gain(near) == 4
}

test "a goal that's walled in isn't measured again until a wall near it changes" {
  var atlas = requested_atlas()
  for cell in [Cell(1, 0), Cell(0, 1)] { atlas.set_wall(cell, true) }
  _ = atlas.measure(plenty)
  atlas.set_wall(far, true)
  atlas.request(goal, near)
  expect atlas.measure(plenty) == 0 and not atlas.field_to(goal).covers(near)
  atlas.set_wall(Cell(1, 0), false)
  atlas.request(goal, near)
  expect atlas.measure(plenty) > 0 and atlas.field_to(goal).covers(near)
}

type Step = acquire(Bool) | release(Bool) | request(Bool, Bool) | measure(u8) | wall(Bool)

test "goals can come and go at any point in a survey" (steps: List<Step>) {
  var atlas = Atlas(100, 3), held = List<Goal>()
  for step in steps {
    match step {
      :acquire(which) => held.push(atlas.acquire(Cell(0, Int(which))))
      :release(which) => if held.find_where(one => one.cell.y() == Int(which)) is some(at) {
        atlas.release(held.remove(at))
      }
      :request(which, is_far) => if held.first_where(one => one.cell.y() == Int(which))
          is some(one) {
        atlas.request(one, if is_far { far } else { near })
      }
      :measure(allowance) => _ = atlas.measure(allowance)
      :wall(is_wall) => atlas.set_wall(Cell(1, 0), is_wall)
    }
  }

  _ = atlas.measure(plenty)
  for target in held {
    atlas.request(target, far)
    _ = atlas.measure(plenty)
    expect atlas.field_to(target).covers(far)
  }

  expect atlas.numbers.size == Set.of(held.map(one => one.cell)).size
  expect atlas.numbers.size + atlas.vacancies.size == atlas.entries.size
}
