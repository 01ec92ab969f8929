// What is known about the map: its floor, and a field for each goal that some worker has. This file
// keeps the floor, entries.stet stores the fields, measuring.stet measures them, and backlog.stet
// decides whose is next.
part entries
part measuring

import ./backlog { Backlog, Need }
import ./bitboard { Bitboard }
import ./cell { Cell, Side }
import ./field { Distances, Field, Findings }
import ./flood { Flood }
import ./mending { Mender, Order }
import ./patterns { Block, Patterns }
import ./site { Site }
import ./survey { Bill, Survey, Sweep }
import ./terrain { Terrain }

pub type Atlas {
  pub readonly floor: Bitboard,
  // The floor where nobody is working. Routes are found on this, and the terrain is its shape.
  pub readonly free: Bitboard,
  // How many times that has changed.
  pub readonly free_edition: Size = 0,
  pub readonly terrain: Terrain,
  // How many times a wall has come or gone.
  pub readonly change_count: Size = 0,
  // These four are the stored fields. An entry with no users is vacant.
  entries: List<Entry> = [],
  vacancies: List<u32> = [],
  numbers: Map<Course, u32> = Map(),
  patterns: Patterns = Patterns(),
  // The rest are for measuring.
  backlog: Backlog = Backlog(),
  in_hand: InHand = :nothing,
  survey: Survey,
  mender: Mender,
  flood: Flood,
  // The latest cells whose walls came or went.
  changes: List<Cell> = [],
  // Scratch space.
  mended_blocks: List<Block> = [],
}

pub fn Atlas.new(width: Side, height: Side) -> Atlas {
  claim result.floor.tiling.spans(width, height)

  var floor = Bitboard(width, height)
  for y in 0..height {
    for x in 0..width { floor.add(Cell(x, y)) }
  }

  terrain = Terrain(floor, width, height)
  flood = Flood(floor)
  Atlas {
    floor,
    free: floor,
    terrain,
    flood,
    survey: Survey(width, height),
    mender: Mender(width, height),
  }
}

pub fn Atlas.set_wall(edit self, cell: Cell, is_wall: Bool) {
  claim every other: Cell {
    if @floor.tiling.covers(cell) and @floor.tiling.covers(other) {
      @floor.holds(other) == if other == cell { not is_wall } else { (old @floor).holds(other) }
    }
  } by {
    bitboard.each_cell_has_its_own_bit(@floor.tiling, cell, other)
  }

  if @floor.has(cell) != is_wall { return }
  @note_wall_for_measuring(cell, is_wall)
  @mark_stale_around(cell)
  if is_wall { @floor.remove(cell) } else { @floor.add(cell) }
  @set_free(cell, not is_wall)
  @change_count += 1
}

pub fn Atlas.set_worked(edit self, cell: Cell, is_worked: Bool) { @set_free(cell, not is_worked) }

pub inline fn Atlas.is_worked(self, cell: Cell) -> Bool { not @free.has(cell) and @floor.has(cell) }

fn Atlas.set_free(edit self, cell: Cell, is_free: Bool) {
  if is_free { @free.add(cell) } else { @free.remove(cell) }
  @terrain.update_around(@free, cell)
  @free_edition += 1
}

// Runs a search on the free floor, as it would be without some of its cells.
pub fn Atlas.search_without(edit self, barred: [Cell], search: fn(Bitboard) -> Bool) -> Bool {
  claim @floor == old @floor and @free == old @free

  if not barred.all(cell => @free.has(cell)) { panic("putting a barred wall back would open it") }
  @free.remove_all(barred)
  is_found = search(@free)
  @free.add_all(barred)
  proof bitboard.same_bits_make_the_same_board(@free, old @free)
  is_found
}
