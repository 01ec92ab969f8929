import random

test "a board holds just the cells that were added, across tiles and past the edges" (seed: u8) {
  width = each(1, 64, 65, 150)
  var rng = random.new(seed), board = Bitboard(width, 40), model = Set<(Int, Int)>()
  for _ in 0..300 {
    (x, y) = (rng.below(width), rng.below(40))
    if rng.chance(0.7) {
      board.add(Cell(x, y))
      model.add((x, y))
    } else {
      board.remove(Cell(x, y))
      _ = model.swap_remove((x, y))
    }

    expect board.has(Cell(x, y)) == model.has((x, y))
  }

  for y in -margin..40 + margin {
    for x in -margin..width + margin { expect board.has(Cell(x, y)) == model.has((x, y)) }
  }
}

test "the far corner of the widest and of the tallest map has its margin" {
  (width, height) = each((cell.max_side, 1), (1, cell.max_side))
  var board = Bitboard(width, height)
  corner = Cell(width - 1, height - 1)
  board.add(corner)
  expect board.has(corner) and not board.has(Cell(width + margin - 1, height + margin - 1))
  expect corner.neighbors().all(neighbor => not board.has(neighbor))
}
