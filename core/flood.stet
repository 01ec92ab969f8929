// Measures a whole field at once, by spreading its cells through the floor's tiles by shifts. That
// gives just what a survey would, several times as fast, but it can't stop part of the way.
import masks
import cpu/simd512
import ./bitboard {
  Bitboard, Tile, bit_of, blocks_of, blocks_per_tile, cell_count, empty_tile, has_any, has_cell,
  rows_down, rows_up, tile_height, tile_width,
}
import ./cell { Cell, margin }
import ./field { Area, Census, Extent, Field, Findings, longest_exact, place_in_block }
import ./patterns { Block, Marks, Patterns, block_side, block_size, empty_block, no_distance }
import ./route { horizon }
import ./site { Site }

// The tiles to work on are chosen once for this many rings.
const rings_per_round = 8

// Where rings have fewer cells than this, as along one corridor, a survey is faster. A flood gives
// up once that has gone on for long enough to matter.
const narrow_ring = 3
const longest_narrow = 256

// Even the smallest allowance is worth spreading this many tiles.
const least_budget = 256

// A tile's cells before a round, and after each of its rings.
type History = [Tile; rings_per_round + 1]

// Each tile has one bit of every cell's distance less 1, starting with the lowest.
type Planes = [Tile; plane_count]

const plane_count = 14

// These say that a tile has cells in the latest ring, and the sides that they could leave by in a
// round.
const in_ring: u8 = 1
const near_north: u8 = 2
const near_south: u8 = 4
const near_west: u8 = 8
const near_east: u8 = 16

pub type Flood {
  // How many more times this tick's floods may spread a tile. The rest is scratch space.
  pub readonly tick_budget: Size = 0,
  // For each tile, the cells that have been reached. Rings go from one to the other and back, and
  // the spare one may be behind for a tile that's no longer in play.
  reached: List<Tile>,
  spare: List<Tile>,
  // For each tile, its place in `planes` and `touched`, counted from 1.
  places: List<u32>,
  planes: List<Planes> = [],
  touched: List<u32> = [],
  // These start a row and a tile early, and have room to read a vector beyond the end.
  flags: List<u8>,
  in_play: List<u32> = [],
  histories: List<History> = [],
  // The blocks of a row of tiles that have any cells, where they go in the field, and once packed.
  band: List<Marks> = [],
  destinations: List<Size> = [],
  packed: List<Block> = [],
}

pub fn Flood.new(floor: Bitboard) -> Flood {
  size = floor.tiles.size
  Flood {
    reached: List.filled(size, empty_tile),
    spare: List.filled(size, empty_tile),
    places: List.filled(size, u32(0)),
    flags: List.filled(size + 2 * Int(floor.tiling.columns) + 2 + 64, u8(0)),
  }
}

// A flood that gives up isn't billed, so a tick's floods have a limit of their own. Spreading a
// tile by one ring takes about as long as surveying a cell.
pub fn Flood.begin_tick(edit self, allowance: Size) { @tick_budget = max(allowance, least_budget) }

// Finds what `Survey.begin` would go on to, for `field` to collect. Returns none if it would cover
// more than the given number of cells, runs out of budget, or is better left to a survey.
pub simd fn Flood.run(
  edit self,
  floor: Bitboard,
  goal: Site,
  wanted: Cell,
  least_radius: Size,
  most_cells: Size,
) -> Findings? {
  claim spread_tile.calls.size <= old @tick_budget - @tick_budget
  claim if result is some(found) { found.census.covered <= most_cells }

  simd512.enable()
  @clear()
  places = open_places(floor, goal)
  if places.is_empty() { return none }
  @seed(floor, places)

  stride = Int(floor.tiling.columns)
  var census = Census { covered: places.size, farthest: 0, at_farthest: places.size }
  var radius: Size? = if places.has(wanted) { least_radius } else { none }
  for rings in 0..longest_exact - rings_per_round by rings_per_round {
    invariant spread_tile.calls.size <= old @tick_budget - @tick_budget

    @choose_tiles(floor)
    @tick_budget = try Size.of(@tick_budget - rings_per_round * @in_play.size)
    count = if radius is some(known) {
      min(known + horizon - rings, rings_per_round)
    } else {
      rings_per_round
    }

    @spread_round(floor, count)
    (added, in_last_ring) = @record_round(rings / rings_per_round, stride)
    census.covered += added
    is_narrow = rings >= longest_narrow and census.covered < narrow_ring * rings
    if census.covered > most_cells or is_narrow { return none }
    if radius is none and @distance_to(floor, wanted) is some(steps) {
      radius = max(least_radius, steps)
    }

    if in_last_ring > 0 {
      (census.farthest, census.at_farthest) = (rings + rings_per_round, in_last_ring)
      continue
    }

    for ring in reverse 1..rings_per_round {
      size = @ring_size(ring)
      if size == 0 { continue }
      (census.farthest, census.at_farthest) = (rings + ring, size)
      break
    }

    is_exhaustive = radius is none or census.farthest < (radius else 0) + horizon
    return Findings { radius: radius else least_radius, is_exhaustive, census }
  }

  none
}

fn open_places(floor: Bitboard, goal: Site) -> List<Cell> {
  goal.places().filter(place => floor.has(place))
}

// Makes some cells the first ring.
inline fn Flood.seed(edit self, floor: Bitboard, cells: [Cell]) {
  for cell in cells {
    tile = floor.tiling.tile_of(cell)
    @reached[tile][cell.row() % tile_height] |= bit_of(cell)
    _ = @place_of(tile)
    @flags[tile + floor.tiling.columns + 1] = flags_of(@reached[tile])
    @in_play.push_unique(u32(tile))
  }

  @in_play.sort()
}

inline fn Flood.clear(edit self) {
  for tile in @touched {
    (@reached[tile], @spare[tile], @places[tile]) = (empty_tile, empty_tile, 0)
  }

  @touched.clear()
  @planes.clear()
  @in_play.clear()
}

inline fn Flood.place_of(edit self, tile: Size) -> Size {
  if @places[tile] == 0 {
    @planes.push([empty_tile; plane_count])
    @touched.push(u32(tile))
    @places[tile] = u32(@touched.size)
  }

  @places[tile] - 1
}

inline fn flags_of(ring: Tile) -> u8 {
  claim every y in 0..16 {
    every x in 0..32 {
      if has_cell(ring, x, y) {
        result & in_ring != 0
          and (y >= rings_per_round or result & near_north != 0)
          and (y + rings_per_round < tile_height or result & near_south != 0)
          and (x >= rings_per_round or result & near_west != 0)
          and (x + rings_per_round < tile_width or result & near_east != 0)
      }
    }
  }

  rows = masks.bitmask_x16(k => ring[k] != 0)
  west = masks.bitmask_x16(k => ring[k] & 0xff != 0)
  east = masks.bitmask_x16(k => ring[k] & 0xff00_0000 != 0)
  u8(Int(rows != 0)) * in_ring
    + u8(Int(rows & 0xff != 0)) * near_north
    + u8(Int(rows >> 8 != 0)) * near_south
    + u8(Int(west != 0)) * near_west
    + u8(Int(east != 0)) * near_east
}

// Puts in play each tile that the next round could add cells to, and clears the flags.
simd fn Flood.choose_tiles(edit self, floor: Bitboard) {
  simd512.enable()
  stride = Int(floor.tiling.columns)
  (first, last) = (Int(@in_play[0]), Int(@in_play[@in_play.size - 1]))
  @in_play.clear()
  for start in first - stride - 1..=last + stride + 1 by 64 {
    above = @flags[start..][..66]
    level = @flags[start + stride..][..66]
    below = @flags[start + 2 * stride..][..66]
    var found = masks.bitmask_x64(k => {
      from_sides = (level[k + 1] & in_ring) | (level[k] & near_east) | (level[k + 2] & near_west)
      from_above = (above[k + 1] & near_south)
        | corner(above[k], near_south | near_east)
        | corner(above[k + 2], near_south | near_west)
      from_below = (below[k + 1] & near_north)
        | corner(below[k], near_north | near_east)
        | corner(below[k + 2], near_north | near_west)
      from_sides | from_above | from_below != 0
    })

    var count = @in_play.size
    @in_play.grow_by(found.count_ones(), 0)
    while found != 0 {
      tile = start + found.trailing_zeros()
      found &= found - 1
      @in_play[count] = u32(tile)
      count += Int(has_any(difference(@reached[tile], floor.tiles[tile])))
    }

    @in_play.truncate(count)
  }

  @flags[first + stride + 1..=last + stride + 1].fill(0)
}

inline fn corner(flags: u8, both: u8) -> u8 {
  if flags & both == both { both } else { 0 }
}

inline fn difference(a: Tile, b: Tile) -> Tile {
  var rows = empty_tile
  for k in 0..tile_height { rows[k] = a[k] ^ b[k] }
  rows
}

// Adds some rings to the tiles in play. If that's less than a round, the rest are left empty.
simd fn Flood.spread_round(edit self, floor: Bitboard, count: Int) {
  proved require count <= rings_per_round
  claim spread_tile.calls.size <= rings_per_round * @in_play.size

  simd512.enable()
  @histories.grow_to(@in_play.size, [empty_tile; rings_per_round + 1])
  edit histories = @histories[..@in_play.size]
  for index, tile in @in_play { histories[index][0] = @reached[tile] }
  (tiles, stride) = (floor.tiles, floor.tiling.columns)
  for ring in 1..=count {
    invariant spread_tile.calls.size <= (ring - 1) * @in_play.size

    if ring % 2 == 1 {
      spread_ring(@reached, edit @spare, tiles, stride, @in_play, edit histories, ring)
    } else {
      spread_ring(@spare, edit @reached, tiles, stride, @in_play, edit histories, ring)
    }
  }

  if count == rings_per_round { return }
  for index, edit history in histories {
    last = history[count]
    history[count..].fill(last)
    @reached[@in_play[index]] = last
  }
}

inline fn spread_ring(
  before: [Tile],
  edit after: [Tile],
  floor: [Tile],
  stride: u16,
  tiles: [u32],
  edit histories: [History],
  ring: Int,
) {
  require after.size == before.size, floor.size == before.size, histories.size == tiles.size
  require 1 <= ring <= rings_per_round
  claim spread_tile.calls.size <= tiles.size

  for index, number in tiles {
    tile = Int(number)
    next = spread_tile(
      here: before[tile],
      west: before[tile - 1],
      east: before[tile + 1],
      above: before[tile - stride],
      below: before[tile + stride],
      floor: floor[tile],
    )

    after[tile] = next
    histories[index][ring] = next
  }
}

// Adds the floor that's next to a tile's cells, or to those of the tiles around it.
inline fn spread_tile(
  here: Tile,
  west: Tile,
  east: Tile,
  above: Tile,
  below: Tile,
  floor: Tile,
) -> Tile {
  claim every y in 0..16 {
    every x in 0..32 {
      has_cell(result, x, y)
        == (has_cell(floor, x, y)
          and (has_cell(here, x, y)
            or has_cell(here, x - 1, y)
            or has_cell(here, x + 1, y)
            or has_cell(here, x, y - 1)
            or has_cell(here, x, y + 1)
            or has_cell(west, x + 31, y)
            or has_cell(east, x - 31, y)
            or has_cell(above, x, y + 15)
            or has_cell(below, x, y - 15)))
    }
  }

  (north, south) = (rows_down(above, here), rows_up(here, below))
  var next = empty_tile
  for k in 0..tile_height {
    across = (here[k] <<% 1) | (west[k] >> 31)
    back = (here[k] >> 1) | (east[k] <<% 31)
    next[k] = (here[k] | across | back | north[k] | south[k]) & floor[k]
  }

  next
}

// Notes the distances of the cells that a round has added, and flags its last ring. Returns how
// many cells it added, and how many of them are in that ring.
simd fn Flood.record_round(edit self, round: Size, stride: Int) -> (Size, Size) {
  simd512.enable()
  var added: Size = 0, in_last_ring: Size = 0
  for index in 0..@in_play.size {
    tile = @in_play[index]
    place = @place_of(tile)
    edit planes = @planes[place]
    [before, a, b, c, d, e, f, g, h] = @histories[index]
    for k in 0..tile_height {
      planes[0][k] |= a[k] ^ b[k] ^ c[k] ^ d[k] ^ e[k] ^ f[k] ^ g[k] ^ h[k]
    }

    for k in 0..tile_height { planes[1][k] |= b[k] ^ d[k] ^ f[k] ^ h[k] }
    for k in 0..tile_height { planes[2][k] |= d[k] ^ h[k] }
    (fresh, last_ring) = (difference(before, h), difference(g, h))
    var bits = round
    while bits != 0 {
      edit plane = planes[3 + bits.trailing_zeros()]
      for k in 0..tile_height { plane[k] |= fresh[k] }
      bits &= bits - 1
    }

    added += cell_count(fresh)
    in_last_ring += cell_count(last_ring)
    @flags[tile + stride + 1] = flags_of(last_ring)
  }

  (added, in_last_ring)
}

inline fn Flood.ring_size(self, ring: Int) -> Size {
  var size: Size = 0
  for history in @histories[..@in_play.size] {
    size += cell_count(difference(history[ring - 1], history[ring]))
  }

  size
}

// The cell can't be in the first ring.
fn Flood.distance_to(self, floor: Bitboard, cell: Cell) -> Size? {
  (tile, row) = (floor.tiling.tile_of(cell), cell.row() % tile_height)
  if @reached[tile][row] & bit_of(cell) == 0 { return none }
  var steps: Size = 1
  for bit, plane in @planes[@places[tile] - 1] {
    steps += Int(plane[row] & bit_of(cell) != 0) << bit
  }

  steps
}

// Returns the field that the latest run found, given an area that holds all of it.
pub simd fn Flood.field(
  edit self,
  floor: Bitboard,
  goal: Site,
  census: Census,
  area: Area,
  edit patterns: Patterns,
) -> Field {
  simd512.enable()
  extent = area.extent()
  var found = Field { goal, extent, blocks: List.filled(extent.size(), empty_block), area }
  (first, last) = (extent.corner(0, 0), extent.corner(extent.columns - 1, extent.rows - 1))
  places = open_places(floor, goal)
  @band.grow_to(2 * Int(extent.columns), [0; block_size])
  for row in first.row() / tile_height..=last.row() / tile_height {
    @destinations.clear()
    for column in first.column() / tile_width..=last.column() / tile_width {
      corner = Cell(column * tile_width - margin, row * tile_height - margin)
      @unslice(floor.tiling.tile_of(corner), corner, census.farthest.bit_width(), extent)
    }

    for place in places {
      if place.row() / tile_height != row { continue }
      index = @destinations.find_where(block => block == extent.block_of(place))
        else panic("the goal is covered")
      @band[index][place_in_block(place)] = 0
    }

    @packed.clear()
    is_exact = patterns.pack(@band[..@destinations.size], edit @packed)
    for index, block in @packed { found.blocks[@destinations[index]] = block }
    if is_exact { continue }
    for index, block in @destinations {
      corner = extent.corner(block % extent.columns, block / extent.columns)
      found.add_milestones(corner, @band[index])
    }
  }

  if found.milestones is none { found.census = census }
  found
}

// Adds a tile's blocks to the band, by turning its planes into marks. The goal's comes out as 1.
inline fn Flood.unslice(edit self, tile: Size, corner: Cell, planes_used: Int, extent: Extent) {
  if @places[tile] == 0 { return }
  planes = @planes[@places[tile] - 1]
  covered = blocks_of(@reached[tile])
  var bits = [[u64(0); blocks_per_tile]; plane_count], occupied: u8 = 0
  for plane in 0..8 { bits[plane] = blocks_of(planes[plane]) }
  for plane in 8..planes_used { bits[plane] = blocks_of(planes[plane]) }
  for k in 0..blocks_per_tile {
    occupied |= if covered[k] != 0 { u8(1) << k } else { 0 }
  }

  while occupied != 0 {
    block = occupied.trailing_zeros()
    occupied &= occupied - 1
    var low = [u8(0); block_size], high = [u8(0); block_size]
    for plane in 0..8 { set_where(edit low, bits[plane][block], u8(1) << plane) }
    for plane in 8..planes_used {
      set_where(edit high, bits[plane][block], u8(1) << (plane - 8))
    }

    mask = covered[block]
    edit marks = @band[@destinations.size]
    for k in 0..block_size {
      steps = ((u16(high[k]) << 8) | u16(low[k])) +% 1
      marks[k] = if (mask >> k) & 1 == 1 { steps } else { no_distance }
    }

    at = corner.moved(block % 4 * block_side, block / 4 * block_side)
    @destinations.push(extent.block_of(at) else panic("the area holds the whole field"))
  }
}

inline fn set_where(edit bytes: [u8; block_size], mask: u64, bit: u8) {
  for k in 0..block_size {
    bytes[k] = if (mask >> k) & 1 == 1 { bytes[k] | bit } else { bytes[k] }
  }
}
