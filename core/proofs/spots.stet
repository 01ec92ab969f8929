// Where the pages keep the bit for each place.
part of reservations

// A bit of a tile's page.
spec data Spot { tile: Int, word: Int, column: Int }

spec fn spot_of(tiling: Tiling, present: Tick, place: Place) -> Spot {
  opaque

  claim result.tile == tiling.tile_of(place.cell)
  claim 0 <= result.word < page_size and 0 <= result.column < tile_width

  Spot {
    tile: tiling.tile_of(place.cell),
    word: (present + place.tick) % (horizon + 1) * layer_size
      + place.board * tile_height
      + place.cell.row() % tile_height,
    column: place.cell.column() % tile_width,
  }
}

spec fn is_set(pages: [Page], numbers: [u32], spot: Spot) -> Bool {
  0 <= spot.tile < numbers.size
    and numbers[spot.tile] < pages.size
    and 0 <= spot.word < page_size
    and has_bit32(pages[numbers[spot.tile]][spot.word], spot.column)
}

proof fn each_place_has_its_own_spot(tiling: Tiling, present: Tick, a: Place, b: Place) {
  about spot_of(tiling, present, a), spot_of(tiling, present, b)
  claim if tiling.covers(a.cell)
      and tiling.covers(b.cell)
      and spot_of(tiling, present, a) == spot_of(tiling, present, b) {
    a == b
  }
}

spec fn Bits.points_to(self, tick: Tick, spot: Spot) -> Bool {
  @tiles[tick] == spot.tile
    and @words[tick] == spot.word
    and 0 <= spot.column < 32
    and @bits[tick] == u32(1) << spot.column
}

spec fn Bits.agrees_at(self, tick: Tick, other: Bits) -> Bool {
  @tiles[tick] == other.tiles[tick]
    and @words[tick] == other.words[tick]
    and @bits[tick] == other.bits[tick]
}

spec fn Spot.is_in(self, tile: Int, word: Int, bits: u32) -> Bool {
  @tile == tile and @word == word and has_bit32(bits, @column)
}

spec fn Bits.has(self, tick: Tick, spot: Spot) -> Bool {
  spot.is_in(@tiles[tick], @words[tick], @bits[tick])
}

// Whether a spot is one of a route's, not counting the steps that are left.
spec fn is_among(spot: Spot, cells: Bits, borders: Bits, steps: Ticks, left: Ticks) -> Bool {
  any tick in 0..32 {
    cells.has(tick, spot)
      or (has_bit32(steps, tick) and not has_bit32(left, tick) and borders.has(tick, spot))
  }
}

spec fn has_page(numbers: [u32], tile: Int) -> Bool {
  0 <= tile < numbers.size and numbers[tile] != 0
}

spec fn is_paged(pages: [Page], numbers: [u32]) -> Bool {
  pages.size > 0
    and (every word in 0..page_size { pages[0][word] == 0 })
    and every a in 0..numbers.size {
      every b in 0..numbers.size { a == b or numbers[a] == 0 or numbers[a] != numbers[b] }
    }
}

spec fn share_a_tile(a: Cell, b: Cell) -> Bool {
  a.row() / tile_height == b.row() / tile_height
    and a.column() / tile_width == b.column() / tile_width
}

spec fn are_steps(steps: Ticks, route: Route) -> Bool {
  every tick in 0..32 {
    has_bit32(steps, tick) == (tick > 0 and route[tick] != route[tick - 1])
  }
}

proof fn stays_put(route: Route) {
  require are_steps(0, route)
  claim every tick in 0..32 { route[tick] == route[0] }
}

spec fn Place.is_on(self, cell: Cell) -> Bool { @board == taken_cells and @cell == cell }

// Whether the next tick leaves it behind.
spec fn Place.is_past(self) -> Bool {
  @tick == if @board == taken_cells { 0 } else { 1 }
}

// What either way to roll leaves, before the ring turns.
spec fn Reservations.holds_once_rolled(self, place: Place) -> Bool {
  if place.is_past() {
    place.board == taken_cells and @holds(place.at(horizon))
  } else {
    @holds(place)
  }
}

spec fn is_rolled(page: Page, before: Page, first: Tick, second: Tick, last: Tick) -> Bool {
  every word in 0..page_size {
    page[word]
      == if 0 <= word - first * layer_size < tile_height {
        before[word + (last - first) * layer_size]
      } else if tile_height <= word - second * layer_size < layer_size {
        0
      } else {
        before[word]
      }
  }
}

proof fn finds_what_it_takes(
  tiling: Tiling,
  present: Tick,
  route: Route,
  cells: Bits,
  borders: Bits,
  steps: Ticks,
) {
  require fits(route, tiling), are_steps(steps, route)
  require every tick in 0..32 {
    cells.points_to(tick, spot_of(tiling, present, stood_on(route, tick)))
  }

  require every tick in 0..32 {
    borders.points_to(tick, spot_of(tiling, present, crossed(route, tick)))
  }

  claim every place: Place {
    takes(route, place)
      == (tiling.covers(place.cell)
        and is_among(spot_of(tiling, present, place), cells, borders, steps, 0))
  }
}

proof fn turns_back(slots: u32, present: Tick) {
  claim every tick in 0..32 {
    has_bit32(slots.rotate_right(present), tick) == has_bit32(slots, (present + tick) % 32)
  } by bits
}
