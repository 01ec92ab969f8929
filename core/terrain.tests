import random

test "each cell's shape is that of the free floor around it, as walls come and go" (seed: u16) {
  var rng = random.new(seed)
  (width, height) = (1 + rng.below(7), 1 + rng.below(7))
  var free = Bitboard(width, height)
  cells = List.filled_by(width * height, index => Cell(index % width, index / width))
  for cell in cells { free.add(cell) }
  var terrain = Terrain(free, width, height)
  for _ in 0..rng.below(40) {
    cell = cells[rng.below(cells.size)]
    if free.has(cell) { free.remove(cell) } else { free.add(cell) }
    terrain.update_around(free, cell)
  }

  for at in cells {
    exits = at.neighbors().count(next => free.has(next))
    is_in_open = [(1, 1), (1, -1), (-1, 1), (-1, -1)].any(((dx, dy)) => {
      [(dx, 0), (0, dy), (dx, dy)].all(((x, y)) => free.has(Cell(at.x() + x, at.y() + y)))
    })

    shape = terrain.at(at)
    expect shape.is_free() == free.has(at)
    expect shape.exit_count() == exits and shape.is_in_open() == is_in_open
    scenery = terrain.along(route.standing_at(at))
    expect (scenery.junctions != 0) == (exits > 2) and (scenery.in_open != 0) == is_in_open
    expect (scenery.passages != 0) == (exits == 2 and free.has(at) and not is_in_open)
  }
}
