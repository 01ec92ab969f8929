// The shape of the free floor around each cell, which tells corridors from rooms without looking at
// a cell's neighbors. A cell is free if it isn't a wall and nobody is working on it.
import masks
import ./bitboard { Bitboard }
import ./cell { Cell, Side }
import ./route { Route, Ticks, horizon }

// The low four bits say which neighbors are free: east, south, west and north.
pub data Shape { bits: u8 }

const exit_bits: u8 = 15
const free_bit: u8 = 16
const open_bit: u8 = 32
const junction_bit: u8 = 64
const passage_bit: u8 = 128

pub inline fn Shape.is_free(self) -> Bool { @bits & free_bit != 0 }

pub inline fn Shape.exits(self) -> u8 { @bits & exit_bits }

pub inline fn Shape.exit_count(self) -> Size { (0x4332_3221_3221_2110 >> (4 * Int(@exits()))) & 15 }

// Whether the cell is part of a square of free cells, where workers can walk around each other.
pub inline fn Shape.is_in_open(self) -> Bool { @bits & open_bit != 0 }

fn shape_at(free: Bitboard, at: Cell) -> Shape {
  var shape = Shape { bits: if free.has(at) { free_bit } else { 0 } }
  sides = at.neighbors()
  for side, next in sides {
    if not free.has(next) { continue }
    turn = (side + 1) % 4
    shape.bits |= u8(1) << side
    if free.has(sides[turn]) and free.has(next.neighbors()[turn]) { shape.bits |= open_bit }
  }

  if shape.exit_count() > 2 { shape.bits |= junction_bit }
  if shape.exit_count() == 2 and shape.is_free() and not shape.is_in_open() {
    shape.bits |= passage_bit
  }

  shape
}

pub type Terrain { width: Side, height: Side, shapes: List<u8> }

// Makes the terrain of a map whose cells are all still free.
pub fn Terrain.new(free: Bitboard, width: Side, height: Side) -> Terrain {
  shapes = List.filled(width * height, exit_bits | free_bit | open_bit | junction_bit)
  var terrain = Terrain { width, height, shapes }
  for x in 0..width {
    for y in [0, height - 1] { terrain.update(free, Cell(x, y)) }
  }

  for y in 0..height {
    for x in [0, width - 1] { terrain.update(free, Cell(x, y)) }
  }

  terrain
}

// Takes in a change to whether one cell is free.
pub fn Terrain.update_around(edit self, free: Bitboard, at: Cell) {
  for y in max(at.y() - 1, 0)..min(at.y() + 2, @height) {
    for x in max(at.x() - 1, 0)..min(at.x() + 2, @width) { @update(free, Cell(x, y)) }
  }
}

fn Terrain.update(edit self, free: Bitboard, at: Cell) {
  @shapes[@index_of(at)] = shape_at(free, at).bits
}

inline fn Terrain.index_of(self, at: Cell) -> Int { at.y() * @width + at.x() }

// The cell has to be on the map.
pub inline fn Terrain.at(self, cell: Cell) -> Shape { Shape { bits: @shapes[@index_of(cell)] } }

// The ticks at which a route is on each kind of cell. A junction has more than two exits, and a
// passage has two and isn't in the open.
pub data Scenery { junctions: Ticks, in_open: Ticks, passages: Ticks }

pub simd fn Terrain.along(self, cells: Route) -> Scenery {
  var shapes = [u8(0); horizon + 1]
  for tick in 0..=horizon { shapes[tick] = @at(cells[tick]).bits }
  Scenery {
    junctions: masks.bitmask_x32(tick => shapes[tick] & junction_bit != 0),
    in_open: masks.bitmask_x32(tick => shapes[tick] & open_bit != 0),
    passages: masks.bitmask_x32(tick => shapes[tick] & passage_bit != 0),
  }
}

// Adds to a trail of at least two cells for as long as its last has two exits. It stops short if
// that brings it back to its first cell, or it reaches the given size.
pub fn Terrain.follow(self, edit trail: List<Cell>, size: Size) {
  // From a wall or a job, it could be led into a ring that never brings it back.
  require @at(trail[0]).is_free()
  claim if old trail.size <= size { trail.size <= size }

  (start, previous) = (trail[0], trail[trail.size - 2])
  var at = trail[trail.size - 1], index = @index_of(at)
  var back = at.neighbors().find(previous) else panic("a trail goes a step at a time")
  (steps, cell_steps) = ([1, @width, -1, -@width], [1, 1 << 16, -1, -(1 << 16)])
  loop {
    shape = Shape { bits: @shapes[index] }
    if shape.exit_count() != 2 or at == start or trail.size == size { return }
    side = (shape.exits() & ~(u8(1) << back)).trailing_zeros()
    back = side ^ 2

    // Along a straight stretch, no step has to wait to see where the last one went.
    straight = free_bit | passage_bit | (u8(1) << side) | (u8(1) << back)
    loop {
      index += steps[side]
      at = Cell { packed: u32(at.packed + cell_steps[side]) }
      trail.push(at)
      if @shapes[index] != straight or at == start or trail.size == size { break }
    }
  }
}
