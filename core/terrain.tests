import random

test "each cell's shape is that of the floor around it, as walls come and go" (seed: u16) {
  var rng = random.new(seed)
  (width, height) = (1 + rng.below(7), 1 + rng.below(7))
  var floor = Bitboard(width, height)
  cells = List.filled_by(width * height, index => Cell(index % width, index / width))
  for cell in cells { floor.add(cell) }
  var terrain = Terrain(floor, width, height)
  for _ in 0..rng.below(40) {
    cell = cells[rng.below(cells.size)]
    if floor.has(cell) { floor.remove(cell) } else { floor.add(cell) }
    terrain.update_around(floor, cell)
  }

  for at in cells {
    exits = at.neighbors().count(next => floor.has(next))
    is_in_open = [(1, 1), (1, -1), (-1, 1), (-1, -1)].any(((dx, dy)) => {
      [(dx, 0), (0, dy), (dx, dy)].all(((x, y)) => floor.has(Cell(at.x() + x, at.y() + y)))
    })

    shape = terrain.at(at)
    expect shape.is_floor() == floor.has(at)
    expect shape.exit_count() == exits and shape.is_in_open() == is_in_open
    scenery = terrain.along(route.standing_at(at))
    expect (scenery.junctions != 0) == (exits > 2) and (scenery.in_open != 0) == is_in_open
    expect (scenery.passages != 0) == (exits == 2 and floor.has(at) and not is_in_open)
  }
}
